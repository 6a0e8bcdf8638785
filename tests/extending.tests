// A job makes a block larger where it stands. Two streams take the packed engine, and nine the
// general one.

import streamalloc { Allocator, Problem }
import ./helpers { event, four_units, get_block, use_once }

test "the larger block replaces the old one" {
  var memory = four_units(each(2, 9))
  x = get_block(edit memory, 0, 256)
  y = memory.extend(x, 600)
  expect (y.offset, y.size, y.allocator) == (0, 768, 1) and memory.allocated_bytes == 768
  expect memory.has(y) and not memory.has(x)
  expect memory.free(x) fails Problem.not_allocated(x)
  expect memory.extend(x, 1024) fails Problem.not_allocated(x)
  expect memory.use(0, [x]) fails Problem.not_allocated(x)
  expect get_block(edit memory, 1, 1).offset == 768
  memory.free(y)
  expect memory.allocated_bytes == 256
}

test "another block is in the way until it's freed, and a block that's large enough comes back" {
  var memory = four_units(each(2, 9))
  [x, y, _] = List.filled_by(3, _ => get_block(edit memory, 0, 256)) else panic("there are three")
  expect memory.extend(x, 257) fails :no_room(256)
  memory.free(y)
  expect memory.extend(x, 513) fails :no_room(512)
  expect memory.has(x)
  w = memory.extend(x, 512)
  expect (w.offset, w.size) == (0, 512)
  expect memory.extend(w, 1) == w and memory.extend(w, 512) == w
  expect memory.has(w) and memory.allocated_bytes == 768
}

test "the region's last whole unit is the limit" {
  var memory = four_units(each(2, 9))
  x = get_block(edit memory, 0, 512)
  for size in [1025, Int.max_value()] { expect memory.extend(x, size) fails :no_room(1024) }
  memory.grow(1535)
  expect memory.extend(x, 1281) fails :no_room(1280)
  expect memory.extend(x, 1280).size == 1280
  expect memory.shrink(1024) fails :still_allocated(1280)
}

test "a buffer's uses stay its own, and hold up all of its bytes once it's freed" {
  var memory = four_units(each(2, 9))
  x = get_block(edit memory, 0, 256)
  memory.use(0, [x])
  y = memory.extend(x, 1024)
  expect memory.use(1, [y]) == event(1, 1)
  memory.free(y)
  expect memory.allocate(1, 256) == :wait_for([event(0, 1)])
  expect memory.shrink(768) fails Problem.must_complete([event(0, 1), event(1, 1)])
}

test "a foreign or freed block is a problem before a bad size is" {
  streams = each(2, 9)
  var memory = four_units(streams), other = Allocator(1024, streams, alignment: 256, id: 2)
  x = get_block(edit memory, 0, 256)
  size = each(0, -1, Int.min_value())
  expect memory.extend(x, size) fails Problem.bad_size(size)
  expect other.extend(x, size) fails :wrong_allocator(1)
  memory.free(x)
  expect memory.extend(x, size) fails Problem.not_allocated(x)
}

test "even the buffer's own stream has to come after other work on the added bytes" {
  var memory = four_units(each(2, 9))
  x = get_block(edit memory, 0, 256)
  memory.use(0, [x])
  use_once(edit memory, 1, 256)
  y = memory.extend(x, 1024)
  expect memory.use(0, [y]) fails Problem.must_wait([event(1, 1)])
  expect memory.use(1, [y]) == event(1, 2)
  if each(true, false) { memory.wait(0, event(1, 1)) } else { memory.complete(event(1, 1)) }
  expect memory.use(0, [y]) == event(0, 2)
}

test "an extended block keeps the restrictions of both parts, even if it's freed unused" {
  var memory = four_units(each(3, 9))
  for stream in 0..2 { use_once(edit memory, stream, 512) }
  y = memory.extend(get_block(edit memory, 0, 512), 768)
  both = [event(0, 1), event(1, 1)]
  expect memory.use(2, [y]) fails Problem.must_wait(both)
  memory.free(y)
  expect memory.allocate(2, 256) == :wait_for(both)

  // The bytes that it stopped short of have only their own.
  expect get_block(edit memory, 1, 256).offset == 768
}

test "a use of some of the added bytes counts as a use of the whole extended block" {
  var memory = four_units(each(2, 9))
  x = get_block(edit memory, 0, 256)
  use_once(edit memory, 1, 256)
  expect memory.smallest_capacity() == 512

  y = memory.extend(x, 1024)
  expect memory.use(0, [y]) fails Problem.must_wait([event(1, 1)])
  memory.free(y)
  expect memory.smallest_capacity() == 1024
  expect memory.shrink(512) fails Problem.must_complete([event(1, 1)])
  expect memory.allocate(0, 256) == :wait_for([event(1, 1)])
  memory.complete(event(1, 1))
  memory.shrink(0)
}

test "work on the bytes beyond the new end holds nothing up" {
  var memory = four_units(each(2, 9))
  (x, gap) = (get_block(edit memory, 0, 256), get_block(edit memory, 0, 256))
  use_once(edit memory, 1, 512)
  memory.free(gap)
  expect memory.use(0, [memory.extend(x, 512)]) == event(0, 1)
}

test "the search for a wait starts where it did" {
  var memory = four_units(each(2, 9))
  blocks = List.filled_by(4, _ => get_block(edit memory, 0, 256))
  for index in [0, 2, 3] {
    memory.use(0, [blocks[index]])
    memory.free(blocks[index])
  }

  _ = memory.extend(blocks[1], 512)
  expect memory.allocate(1, 256) == :wait_for([event(0, 1)])
}

test "a block can fill the largest region of either engine" {
  (capacity, alignment) = each((1 << 56, 1), (1 << 56, 3), (((1 << 31) - 1) * 256 - 1, 256))
  var memory = Allocator(capacity, 2, alignment)
  _ = get_block(edit memory, 0, 1)
  x = get_block(edit memory, 0, 1)
  most = capacity - capacity % alignment - alignment
  for size in [most + 1, Int.max_value()] {
    expect memory.extend(x, size) fails Problem.no_room(most)
  }

  y = memory.extend(x, most - alignment + 1)
  expect (y.offset, y.size) == (alignment, most)
  expect memory.extend(y, most + 1) fails Problem.no_room(most)
}
