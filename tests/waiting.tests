// Waits in the general engine, where one may release anything from one piece to thousands.

import streamalloc { Allocator }
import ./helpers { event, four_units, get_block }

// Stream 0 fills the region, and uses each block in its own piece of work. Then all are freed.
fn far_behind() -> Allocator {
  var memory = Allocator(12_800_000, 16, alignment: 256, id: 1)
  blocks = List.filled_by(50_000, _ => get_block(edit memory, 0, 256))
  for block in blocks { memory.use(0, [block]) }
  for block in blocks { memory.free(block) }
  memory
}

test "a wait for a stream that's far behind releases all of its blocks" {
  set_time_limit(120s)
  var memory = far_behind()
  for stream in 1..16 { memory.wait(stream, event(0, 50_000)) }
  expect get_block(edit memory, 15, 12_800_000).offset == 0
}

test "a wait for half of that work releases half of them, and to no other stream" {
  set_time_limit(120s)
  var memory = far_behind()
  memory.wait(1, event(0, 25_000))
  expect memory.allocate(1, 6_400_001) == :wait_for([event(0, 25_001)])
  expect memory.allocate(2, 256) == :wait_for([event(0, 1)])
  expect get_block(edit memory, 1, 6_400_000).offset == 0
}

fn freed_after_three_uses() -> Allocator {
  var memory = four_units(16)
  block = get_block(edit memory, 0, 1024)
  for stream in 0..3 { memory.use(stream, [block]) }
  memory.free(block)
  memory
}

test "waiting twice for one use doesn't count for another" {
  var memory = freed_after_three_uses()
  for stream in [0, 0, 1] { memory.wait(15, event(stream, 1)) }
  expect memory.allocate(15, 256) == :wait_for([event(2, 1)])
  memory.complete(event(2, 1))
  expect memory.allocate(14, 256) == :wait_for([event(0, 1), event(1, 1)])
  expect get_block(edit memory, 15, 1024).offset == 0
}

test "nor does completing a use that was waited for" {
  var memory = freed_after_three_uses()
  memory.wait(1, event(0, 1))
  memory.complete(event(0, 1))
  expect memory.allocate(1, 256) == :wait_for([event(2, 1)])
  memory.wait(1, event(2, 1))
  expect memory.allocate(2, 256) == :wait_for([event(1, 1)])
  expect get_block(edit memory, 1, 1024).offset == 0
}
