import ./packed/packed { Limits, Packed }
import ./tests/helpers { get_block, use_once }

// These two are for tests/handover.tests, which can't see the engine.
pub fn with_limits(capacity: Size, streams: Positive, limits: Limits, id: Int = 0) -> Allocator {
  var memory = Allocator(capacity, streams, id: id)
  memory.engine = :packed(Packed(capacity, streams, 1, limits) else panic("it should fit"))
  memory
}

pub fn has_handed_over(memory: Allocator) -> Bool { memory.engine is :general(_) }

test "a freed block is reused at once on its own stream" {
  var memory = Allocator(100, 2)
  use_once(edit memory, 0, 60)
  expect get_block(edit memory, 0, 60).offset == 0
}

test "another stream gets it after the wait, or after the completion" {
  var memory = Allocator(100, 2)
  event = use_once(edit memory, 0, 60)
  expect memory.allocate(1, 60) == :wait_for([event])
  if each(true, false) { memory.wait(1, event) } else { memory.complete(event) }
  expect get_block(edit memory, 1, 60).offset == 0
}

test "a safe block is preferred, even if it touches a lower one that needs a wait" {
  var memory = Allocator(100, 2)
  use_once(edit memory, 0, 60)
  expect get_block(edit memory, 1, 40).offset == 60
}

test "a block that was used on two streams is safe for neither" {
  var memory = Allocator(100, 3)
  block = get_block(edit memory, 0, 100)
  (first, second) = (memory.use(0, [block]), memory.use(1, [block]))
  memory.free(block)
  expect memory.allocate(0, 1) == :wait_for([second])
  expect memory.allocate(1, 1) == :wait_for([first])
  expect memory.allocate(2, 1) == :wait_for([first, second])
}

test "a merged block keeps the restrictions of both halves, even if it's freed unused" {
  var memory = Allocator(100, 3)
  (low, high) = (use_once(edit memory, 0, 50), use_once(edit memory, 1, 50))
  expect memory.allocate(2, 100) == :wait_for([low, high])
  memory.wait(2, low)
  expect memory.allocate(2, 100) == :wait_for([high])
  memory.wait(2, high)
  memory.free(get_block(edit memory, 2, 100))
  expect memory.allocate(0, 100) == :wait_for([high])
  expect memory.allocate(1, 100) == :wait_for([low])
}

test "a reused block can't be passed to a stream that could overtake its earlier uses" {
  var memory = Allocator(100, 2)
  earlier = use_once(edit memory, 0, 100)
  block = get_block(edit memory, 0, 100)
  expect memory.use(1, [block]) fails Problem.must_wait([earlier])
  memory.wait(1, earlier)
  expect memory.use(1, [block]) == Event { stream: 1, number: 1 }
}

test "buffers that are reused in turn wait for the oldest" {
  var memory = Allocator(30, 2), reads = List<Event>()
  for round in 0..9 {
    if round >= 3 {
      expect memory.allocate(0, 10) == :wait_for([reads[round - 3]])
      memory.wait(0, reads[round - 3])
    }

    block = get_block(edit memory, 0, 10)
    memory.wait(1, memory.use(0, [block]))
    reads.push(memory.use(1, [block]))
    memory.free(block)
  }
}

test "sizes are rounded up, and a partial unit at the region's end isn't used" {
  var memory = Allocator(1000, 1, alignment: 256)
  (small, large) = (get_block(edit memory, 0, 1), get_block(edit memory, 0, 257))
  expect (small.offset, small.size, large.offset, large.size) == (0, 256, 256, 512)
  expect memory.allocated_bytes == 768
  expect memory.allocate(0, 1) fails :out_of_memory
}

test "the largest region works to its last byte, and an empty one has none" {
  var memory = Allocator(1 << 56, 2)
  event = use_once(edit memory, 0, (1 << 56) - 1)
  expect memory.allocate(1, 1 << 56) == :wait_for([event])
  expect get_block(edit memory, 1, 1).offset == (1 << 56) - 1
  expect memory.allocate(0, Int.max_value()) fails :out_of_memory

  var empty = Allocator(0, 1)
  expect empty.allocate(0, 1) fails :out_of_memory
}

test "a freed block is refused, even after its bytes are allocated again" {
  var memory = Allocator(100, 1)
  freed = get_block(edit memory, 0, 100)
  memory.free(freed)
  expect memory.free(freed) fails Problem.not_allocated(freed)
  block = get_block(edit memory, 0, 100)
  expect memory.free(freed) fails Problem.not_allocated(freed)
  expect memory.use(0, [block, freed]) fails Problem.not_allocated(freed)
  expect memory.has(block) and memory.use(0, []).number == 1
}

test "the slots of freed blocks are reused" {
  var memory = Allocator(100, 1)
  for _ in 0..3 {
    blocks = List.filled_by(4, _ => get_block(edit memory, 0, 1))
    expect blocks.map(block => block.slot).sorted() == [0, 1, 2, 3]
    for index in [2, 0, 3, 1] { memory.free(blocks[index]) }
  }
}

test "streams, events and sizes that don't exist are refused" {
  streams = each(2, 9)
  var memory = Allocator(100, streams)
  event = memory.use(0, [])
  stream = each(-1, streams)
  expect memory.allocate(stream, 1) fails Problem.unknown_stream(stream)
  expect memory.use(stream, []) fails Problem.unknown_stream(stream)
  expect memory.wait(stream, event) fails Problem.unknown_stream(stream)

  future = Event { stream: 0, number: 2 }
  expect memory.wait(1, future) fails Problem.unknown_event(future)
  expect memory.complete(future) fails Problem.unknown_event(future)

  size = each(0, Int.min_value())
  expect memory.allocate(0, size) fails Problem.bad_size(size)
}

test "an event that was refused releases nothing" {
  streams = each(2, 9)
  var memory = Allocator(100, streams)
  event = use_once(edit memory, 0, 100)
  (stream, number) =
    each((0, 2), (0, Int.max_value()), (0, 0), (0, Int.min_value()), (-1, 1), (streams, 1))
  unknown = Event { stream, number }
  expect memory.wait(1, unknown) fails Problem.unknown_event(unknown)
  expect memory.complete(unknown) fails Problem.unknown_event(unknown)
  expect memory.allocate(1, 100) == :wait_for([event])
}

test "a problem says what was wrong" {
  var memory = Allocator(100, 1)
  event = Event { stream: 1, number: 7 }
  problems: List<Problem> = [
    :out_of_memory,
    :no_room(512),
    :must_wait([event]),
    :must_wait([Event { ..event, allocator: 2 }]),
    :must_complete([event]),
    :still_allocated(256),
    :not_allocated(get_block(edit memory, 0, 1)),
    :bad_size(0),
    :bad_capacity(-1),
    :unknown_stream(3),
    :unknown_event(event),
    :wrong_allocator(-5),
  ]

  expect problems.map(problem => "{problem}") == [
    "no stretch of free bytes is large enough",
    "the block has room for only 512 bytes",
    "the stream first has to wait for [Event \{ stream: 1, number: 7 }]",
    "the stream first has to wait for [Event \{ stream: 1, number: 7, allocator: 2 }]",
    "the bytes are busy until [Event \{ stream: 1, number: 7 }] complete",
    "a block that ends at 256 is still allocated",
    "the block at offset 0 isn't allocated",
    "a block can't have 0 bytes",
    "this call can't make the region -1 bytes",
    "there's no stream 3",
    "stream 1 hasn't queued work number 7",
    "the block or event belongs to allocator -5",
  ]
}

test "a size that only fits until it's rounded up is out of memory, however large the region" {
  (capacity, alignment) = each(
    (1 << 56, 3),
    (1 << 56, (1 << 25) + 1),
    (1 << 56, (1 << 56) - 1),
    (((1 << 31) - 1) * 256 - 1, 256),  // The packed engine's largest.
  )

  var memory = Allocator(capacity, each(1, 9), alignment)
  expect memory.allocate(0, capacity) fails :out_of_memory
  expect get_block(edit memory, 0, capacity - capacity % alignment).offset == 0
}

test "a new allocator has room for its whole units, and no more" (capacity: Size, unit: Positive) {
  usable = capacity - capacity % unit
  var memory = Allocator(capacity, each(1, 9), alignment: unit)
  expect memory.allocate(0, usable + 1) fails :out_of_memory
  if usable > 0 {
    expect get_block(edit memory, 0, usable - unit + 1).size == usable
  }

  expect memory.allocate(0, 1) fails :out_of_memory
}

test "an id is any integer, and is 0 if it's left out" {
  id = each(1, -5, Int.min_value(), Int.max_value())
  expect Allocator(100, 2, id: id).id == id and Allocator(100, 2, 4, id).id == id
  expect Allocator(100, 2).id == 0
}
