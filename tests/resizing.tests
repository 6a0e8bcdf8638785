// A job moves its region's end. Two streams take the packed engine, and nine the general one.

import streamalloc { Allocator, Capacities, Problem }
import ./helpers { event, four_units, get_block, use_once }

fn capacities(at_once: Size, after_wait: Size) -> Capacities { Capacities { at_once, after_wait } }

test "new bytes are handed out once they fill their units" {
  var memory = four_units(each(2, 9))
  x = get_block(edit memory, 0, 1024)
  expect memory.capacity_for(1, 300) == capacities(1536, 1536)
  memory.grow(1535)
  expect memory.capacity == 1535
  expect memory.allocate(1, 300) fails :out_of_memory
  memory.grow(1536)
  block = get_block(edit memory, 1, 300)
  expect (block.offset, block.size) == (1024, 512) and memory.has(x)
}

test "a use of some of a new block's bytes counts as a use of them all" {
  var memory = four_units(each(2, 9))
  x = get_block(edit memory, 0, 256)
  use_once(edit memory, 1, 256)
  memory.free(x)
  whole = get_block(edit memory, 1, 1024)
  expect whole.offset == 0

  memory.free(whole)
  expect memory.shrink(512) fails Problem.must_complete([event(1, 1)])
  expect memory.allocate(0, 256) == :wait_for([event(1, 1)])
  expect get_block(edit memory, 1, 256).offset == 0
}

test "new bytes join the free ones at the old end, which keep their restrictions" {
  var memory = four_units(each(2, 9))
  _ = get_block(edit memory, 0, 512)
  use_once(edit memory, 0, 512)
  expect memory.capacity_for(0, 512) == capacities(1024, 1024)
  expect memory.capacity_for(1, 512) == capacities(1536, 1024)
  expect memory.capacity_for(0, 1024) == capacities(1536, 1536)
  expect memory.capacity_for(1, 1024) == capacities(2048, 1536)

  memory.grow(1536)
  expect memory.allocate(1, 1024) == :wait_for([event(0, 1)])
  block = get_block(edit memory, 0, 1024)
  expect block.offset == 512
  expect memory.use(1, [block]) fails Problem.must_wait([event(0, 1)])
}

test "old bytes that didn't fill a unit are used once they do" {
  var memory = Allocator(1000, each(2, 9), alignment: 256)
  memory.grow(1023)
  expect memory.allocate(0, 1000) fails :out_of_memory
  memory.grow(1024)
  expect get_block(edit memory, 0, 1000).offset == 0
}

test "a capacity that's out of range is refused, and the present one is accepted" {
  var memory = four_units(each(2, 9))
  for capacity in [1023, (1 << 56) + 1, -1, Int.min_value(), Int.max_value()] {
    expect memory.grow(capacity) fails Problem.bad_capacity(capacity)
  }

  for capacity in [1025, -1, Int.min_value(), Int.max_value()] {
    expect memory.shrink(capacity) fails Problem.bad_capacity(capacity)
  }

  memory.grow(1024)
  memory.shrink(1024)
  expect memory.capacity == 1024
}

test "a shrink is held up by the blocks and the work above the new end, and by nothing else" {
  var memory = four_units(each(2, 9))
  _ = get_block(edit memory, 0, 256)
  (y, z) = (get_block(edit memory, 0, 256), get_block(edit memory, 1, 512))
  for stream, block in [y, z] {
    memory.use(stream, [block])
    memory.free(block)
  }

  expect memory.smallest_capacity() == 1024
  expect memory.shrink(0) fails :still_allocated(256)
  expect memory.shrink(256) fails Problem.must_complete([event(0, 1), event(1, 1)])
  expect memory.shrink(512) fails Problem.must_complete([event(1, 1)])

  memory.complete(event(1, 1))
  expect memory.smallest_capacity() == 512
  expect memory.shrink(511) fails Problem.must_complete([event(0, 1)])
  memory.shrink(600)
  expect memory.capacity == 600
  expect memory.allocate(0, 512) fails :out_of_memory
  memory.complete(event(0, 1))
  expect memory.smallest_capacity() == 256
}

test "a wait is never enough to give bytes back" {
  var memory = four_units(each(2, 9))
  x = get_block(edit memory, 0, 1024)
  memory.use(0, [x])
  memory.free(x)
  memory.wait(1, event(0, 1))
  expect memory.shrink(0) fails Problem.must_complete([event(0, 1)])
  y = get_block(edit memory, 1, 512)
  expect y.offset == 0
  memory.use(1, [y])
  memory.free(y)
  expect memory.shrink(0) fails Problem.must_complete([event(1, 1)])
  expect memory.shrink(512) fails Problem.must_complete([event(0, 1)])

  memory.complete(event(1, 1))
  memory.shrink(0)
  expect memory.allocate(0, 1) fails :out_of_memory
  memory.grow(1024)
  expect get_block(edit memory, 0, 1024).offset == 0
  expect memory.free(x) fails Problem.not_allocated(x)
}

test "the region grows to the largest size and comes back, with its restrictions" {
  var memory = four_units(each(2, 9))
  use_once(edit memory, 0, 1024)
  memory.grow(1 << 56)
  block = get_block(edit memory, 1, 1 << 55)
  expect block.offset == 1024
  expect memory.capacity_for(1, 1 << 55) fails :out_of_memory
  memory.free(block)
  memory.shrink(1024)
  expect memory.shrink(768) fails Problem.must_complete([event(0, 1)])
}

test "a wait is still found when the newest block ended past the end of the region" {
  var memory = four_units(each(2, 9))
  blocks = List.filled_by(2, _ => get_block(edit memory, 0, 256))
  memory.free(get_block(edit memory, 0, 512))
  for block in blocks {
    memory.use(0, [block])
    memory.free(block)
  }

  memory.shrink(512)
  expect memory.allocate(1, 256) == :wait_for([event(0, 1)])
  memory.grow(768)
  expect memory.allocate(1, 512) == :wait_for([event(0, 2)])
}

test "an empty region says how far to grow, and its duplicate grows alone" {
  memory = Allocator(0, 2, alignment: 256)
  expect memory.smallest_capacity() == 0 and memory.capacity_for(0, 1) == capacities(256, 256)
  expect memory.capacity_for(2, 0) fails :unknown_stream(2)
  expect memory.capacity_for(0, 0) fails :bad_size(0)

  var twin = memory.duplicate()
  twin.grow(256)
  expect get_block(edit twin, 0, 1).offset == 0 and memory.capacity == 0
}

test "no capacity is named that a region couldn't have" {
  var memory = four_units(each(2, 9))
  expect memory.capacity_for(0, 1 << 56) == capacities(1 << 56, 1 << 56)
  expect memory.capacity_for(0, each((1 << 56) + 1, Int.max_value())) fails :out_of_memory
  expect Allocator(0, 1, alignment: 3).capacity_for(0, 1 << 56) fails :out_of_memory

  // A wait would be enough here, but the first figure has to fit too.
  use_once(edit memory, 0, 1024)
  expect memory.capacity_for(1, 1 << 56) fails :out_of_memory
  expect memory.capacity_for(1, (1 << 56) - 1024) == capacities(1 << 56, (1 << 56) - 1024)
}
