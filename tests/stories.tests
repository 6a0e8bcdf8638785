// Short jobs that each mix several features. Three streams take the packed engine, and nine the
// general one.

import streamalloc { Allocator, Capacities, Event, Problem }
import ./helpers { event, four_units, get_block, use_once }

test "work on both a buffer and its neighbor is an earlier use once it's extended over that" {
  var memory = four_units(each(3, 9))
  (x, n) = (get_block(edit memory, 0, 256), get_block(edit memory, 0, 256))
  memory.use(0, [x, n])
  memory.free(n)
  y = memory.extend(x, 512)
  expect memory.use(1, [y]) fails Problem.must_wait([event(0, 1)])
  expect memory.use(0, [y]) == event(0, 2)
}

test "a refused shrink names the uses themselves, though a later event is enough" {
  var memory = four_units(each(3, 9))
  blocks = [get_block(edit memory, 0, 512), get_block(edit memory, 1, 512)]
  for stream, block in blocks { memory.use(stream, [block]) }
  for block in blocks { memory.free(block) }
  for stream in 0..2 { memory.wait(2, event(stream, 1)) }
  expect memory.use(2, []) == event(2, 1)
  expect memory.shrink(0) fails Problem.must_complete([event(0, 1), event(1, 1)])
  memory.complete(event(2, 1))
  memory.shrink(0)
}

test "a wait reserves nothing" {
  var memory = four_units(each(3, 9))
  use_once(edit memory, 0, 1024)
  expect memory.allocate(1, 1024) == :wait_for([event(0, 1)])
  expect get_block(edit memory, 0, 256).offset == 0
  memory.wait(1, event(0, 1))
  expect memory.allocate(1, 1024) fails :out_of_memory
  expect get_block(edit memory, 1, 768).offset == 256
}

test "repeated and needless reports do no harm" {
  var memory = four_units(each(3, 9))
  x = get_block(edit memory, 0, 1024)
  expect memory.use(0, [x, x]) == event(0, 1)
  memory.wait(0, event(0, 1))
  memory.free(x)
  expect memory.allocate(1, 256) == :wait_for([event(0, 1)])

  for _ in 0..2 { memory.complete(event(0, 1)) }
  memory.wait(2, event(0, 1))
  y = get_block(edit memory, 1, 1024)
  expect y.offset == 0 and memory.use(1, [y]) == event(1, 1)
}

test "a unit that a shrink cuts is given back whole" {
  var memory = Allocator(10, each(3, 9), alignment: 3)
  x = get_block(edit memory, 0, 7)
  expect (x.offset, x.size) == (0, 9)
  expect memory.shrink(8) fails :still_allocated(9)
  memory.shrink(9)

  used = Event { stream: 0, number: 1 }
  memory.use(0, [x])
  memory.free(x)
  expect memory.shrink(8) fails Problem.must_complete([used])
  memory.complete(used)
  memory.shrink(8)

  expect memory.allocate(0, 7) fails :out_of_memory
  expect memory.capacity_for(0, 7) == Capacities { at_once: 9, after_wait: 9 }
  expect get_block(edit memory, 1, 6).offset == 0
}

test "a wait from before a handover counts for a block that's freed after it" {
  var memory = four_units(each(3, 9))
  x = get_block(edit memory, 0, 1024)
  memory.use(0, [x])
  memory.wait(1, event(0, 1))
  memory.grow(1 << 56)
  memory.shrink(1024)
  memory.free(x)

  expect memory.allocate(2, 256) == :wait_for([event(0, 1)])
  expect get_block(edit memory, 1, 256).offset == 0
  memory.complete(event(0, 1))
  expect get_block(edit memory, 2, 768).offset == 256
}
