// The packed engine hands over to the general one when it's outgrown. Most of these tests give it
// small limits, to get there sooner.

import streamalloc { Allocator, Event, Problem, has_handed_over, with_limits }
import ../packed/packed { Limits }
import ./helpers { get_block, use_once }

test "blocks and restrictions carry over when the packed engine is outgrown" {
  var memory = with_limits(100, 2, each(Limits { leaves: 1 }, Limits { stamp: 200 }))
  blocks = List.filled_by(100, _ => get_block(edit memory, 0, 1))
  events = blocks[..50].map(block => memory.use(0, [block]))
  for block in blocks[..40] { memory.free(block) }

  expect has_handed_over(memory)
  memory.free(blocks[40])
  expect memory.allocate(1, 41) == :wait_for([events[40]])
  memory.wait(1, events[9])
  expect get_block(edit memory, 1, 10).offset == 0
    and memory.allocate(1, 1) == :wait_for([events[10]])
}

test "it hands over if searches keep going through a stalled stream's pieces" {
  var memory = with_limits(2001, 3, Limits { excess_misses: 100 })
  blocks = List.filled_by(2000, _ => get_block(edit memory, 0, 1))
  stalled = memory.use(0, blocks)
  for index in 0..1000 { memory.free(blocks[2 * index]) }

  expect not has_handed_over(memory)
  is_refused = each(true, false)
  for round in 0..20 {
    stream = 1 + round % 2
    if is_refused { expect memory.allocate(stream, 2) fails :out_of_memory }
    block = get_block(edit memory, stream, 1)
    expect block.offset == 2000
    memory.complete(memory.use(stream, [block]))
    memory.free(block)
  }

  expect has_handed_over(memory)
  expect get_block(edit memory, 1, 1).offset == 2000
    and memory.allocate(1, 1) == :wait_for([stalled])
}

test "it also hands over while a stream only waits and asks again" {
  var memory = with_limits(2002, 3, Limits { excess_misses: 100 })
  blocks = List.filled_by(2000, _ => get_block(edit memory, 0, 1))
  memory.use(0, blocks)
  early = List.filled_by(20, _ => memory.use(1, []))
  last = use_once(edit memory, 1, 2)
  for index in 0..1000 { memory.free(blocks[2 * index]) }

  expect not has_handed_over(memory)
  for event in early {
    memory.wait(2, event)
    expect memory.allocate(2, 2) == :wait_for([last])
  }

  expect has_handed_over(memory)
  memory.wait(2, last)
  expect get_block(edit memory, 2, 2).offset == 2000
}

test "it also hands over if searches keep following a long run that's just too short" {
  var memory = with_limits(1001, 2, Limits { excess_misses: 1000 })
  blocks = List.filled_by(1001, _ => get_block(edit memory, 0, 1))
  for block in blocks[..1000] {
    memory.use(0, [block])
    memory.free(block)
  }

  for _ in 0..20 {
    expect memory.allocate(0, 1001) fails :out_of_memory
    first = get_block(edit memory, 0, 1)
    expect memory.allocate(0, 1000) fails :out_of_memory
    memory.free(first)
  }

  expect has_handed_over(memory)
  expect get_block(edit memory, 0, 1000).offset == 0
}

test "blocks and events keep their id across a handover, and another's are still refused" {
  limits = each(Limits { leaves: 1 }, Limits { stamp: 200 })
  var memory = with_limits(100, 2, limits, id: -5), other = Allocator(100, 2, id: 2)
  (kept, foreign) = (get_block(edit memory, 0, 1), get_block(edit other, 0, 1))
  (early, foreign_event) = (memory.use(0, [kept]), other.use(0, [foreign]))
  expect not has_handed_over(memory)
  for block in List.filled_by(99, _ => get_block(edit memory, 0, 1)) {
    memory.use(0, [block])
    memory.free(block)
  }

  expect has_handed_over(memory)
  expect memory.free(foreign) fails :wrong_allocator(2)
  expect memory.use(0, [foreign]) fails :wrong_allocator(2)
  expect memory.wait(1, foreign_event) fails :wrong_allocator(2)
  expect memory.complete(foreign_event) fails :wrong_allocator(2)
  expect memory.has(kept) and not memory.has(foreign)

  memory.wait(1, early)
  memory.complete(early)
  expect memory.use(1, [kept]) == Event { stream: 1, number: 1, allocator: -5 }
  memory.free(kept)
  last = Event { stream: 0, number: 100, allocator: -5 }
  expect memory.allocate(1, 100) == :wait_for([last])
  block = get_block(edit memory, 0, 99)
  expect block.allocator == -5
  expect memory.use(1, [block]) fails Problem.must_wait([last])
}

test "blocks and restrictions carry over when the region grows too large for the packed engine" {
  var memory = Allocator(1000, 2, alignment: 256)
  (kept, event) = (get_block(edit memory, 0, 256), use_once(edit memory, 0, 512))
  too_large = ((1 << 31) - 1) * 256
  memory.grow(too_large - 1)
  expect not has_handed_over(memory)
  memory.grow(too_large)
  expect has_handed_over(memory) and memory.has(kept)
  expect memory.allocate(1, too_large - 256) == :wait_for([event])
  expect get_block(edit memory, 1, too_large - 768).offset == 768
}

test "an extended block's own uses and its added bytes' uses are told apart after a handover" {
  var memory = Allocator(100, 3)
  block = get_block(edit memory, 0, 10)
  (own, earlier) = (memory.use(0, [block]), use_once(edit memory, 1, 10))
  larger = memory.extend(block, 15)
  memory.grow(1 << 31)
  expect has_handed_over(memory) and memory.has(larger) and not memory.has(block)
  expect memory.use(2, [larger]) fails Problem.must_wait([earlier])
  memory.free(larger)
  expect memory.shrink(0) fails Problem.must_complete([own, earlier])
}

test "growing hands over if the new bytes take one leaf too many" {
  var memory = with_limits(32, 1, Limits { leaves: 1 })
  blocks = List.filled_by(32, _ => get_block(edit memory, 0, 1))
  for index in 0..16 { memory.free(blocks[2 * index]) }

  expect not has_handed_over(memory)
  memory.grow(34)
  expect has_handed_over(memory) and get_block(edit memory, 0, 2).offset == 32
}

test "a lone stream's bytes each wait for their own use, even once stamps are recounted" {
  var memory = with_limits(1000, 1, Limits { stamp: 20_000 })
  blocks = List.filled_by(1000, _ => get_block(edit memory, 0, 1))

  // With this much done beforehand, the stamps run out just after the blocks are freed.
  done = each(0, 1490)
  for _ in 0..done { memory.complete(memory.use(0, [])) }
  for block in reverse blocks { memory.use(0, [block]) }
  for block in blocks { memory.free(block) }
  more_work = each(0, 20, 3000)
  for _ in 0..more_work { memory.use(0, []) }
  expect has_handed_over(memory) == (more_work == 3000)
  expect memory.smallest_capacity() == 1000

  memory.complete(Event { stream: 0, number: done + 40 })
  expect memory.smallest_capacity() == 960
  last = Event { stream: 0, number: done + 100 }
  expect memory.shrink(900) fails Problem.must_complete([last])
}
