import ./packed/packed { Packed }
import ./tests/helpers { get_block, use_once }

test "a freed block is reused at once on its own stream" {
  var memory = Allocator(100, 2)
  use_once(edit memory, 0, 60)
  expect get_block(edit memory, 0, 60).offset == 0
}

test "another stream gets it after the wait, or after the completion" {
  var memory = Allocator(100, 2)
  event = use_once(edit memory, 0, 60)
  expect memory.allocate(1, 60) == :wait_for([event])
  if each(true, false) { memory.wait(1, event) } else { memory.complete(event) }
  expect get_block(edit memory, 1, 60).offset == 0
}

test "a safe block is preferred, even if it touches a lower one that needs a wait" {
  var memory = Allocator(100, 2)
  use_once(edit memory, 0, 60)
  expect get_block(edit memory, 1, 40).offset == 60
}

test "a block that was used on two streams is safe for neither" {
  var memory = Allocator(100, 3)
  block = get_block(edit memory, 0, 100)
  (first, second) = (memory.use(0, [block]), memory.use(1, [block]))
  memory.free(block)
  expect memory.allocate(0, 1) == :wait_for([second])
  expect memory.allocate(1, 1) == :wait_for([first])
  expect memory.allocate(2, 1) == :wait_for([first, second])
}

test "a merged block keeps the restrictions of both halves, even if it's freed unused" {
  var memory = Allocator(100, 3)
  (low, high) = (use_once(edit memory, 0, 50), use_once(edit memory, 1, 50))
  expect memory.allocate(2, 100) == :wait_for([low, high])
  memory.wait(2, low)
  expect memory.allocate(2, 100) == :wait_for([high])
  memory.wait(2, high)
  memory.free(get_block(edit memory, 2, 100))
  expect memory.allocate(0, 100) == :wait_for([high])
  expect memory.allocate(1, 100) == :wait_for([low])
}

test "a reused block can't be passed to a stream that could overtake its earlier uses" {
  var memory = Allocator(100, 2)
  earlier = use_once(edit memory, 0, 100)
  block = get_block(edit memory, 0, 100)
  expect memory.use(1, [block]) fails Problem.must_wait([earlier])
  memory.wait(1, earlier)
  expect memory.use(1, [block]) == Event { stream: 1, number: 1 }
}

test "buffers that are reused in turn wait for the oldest" {
  var memory = Allocator(30, 2), reads = List<Event>()
  for round in 0..9 {
    if round >= 3 {
      expect memory.allocate(0, 10) == :wait_for([reads[round - 3]])
      memory.wait(0, reads[round - 3])
    }

    block = get_block(edit memory, 0, 10)
    memory.wait(1, memory.use(0, [block]))
    reads.push(memory.use(1, [block]))
    memory.free(block)
  }
}

test "sizes are rounded up, and a partial unit at the region's end isn't used" {
  var memory = Allocator(1000, 1, alignment: 256)
  (small, large) = (get_block(edit memory, 0, 1), get_block(edit memory, 0, 257))
  expect (small.offset, small.size, large.offset, large.size) == (0, 256, 256, 512)
  expect memory.allocated_bytes == 768
  expect memory.allocate(0, 1) fails :out_of_memory
}

test "the largest region works to its last byte, and an empty one has none" {
  var memory = Allocator(1 << 56, 2)
  event = use_once(edit memory, 0, (1 << 56) - 1)
  expect memory.allocate(1, 1 << 56) == :wait_for([event])
  expect get_block(edit memory, 1, 1).offset == (1 << 56) - 1
  expect memory.allocate(0, Int.max_value()) fails :out_of_memory

  var empty = Allocator(0, 1)
  expect empty.allocate(0, 1) fails :out_of_memory
}

test "a freed block is refused, even after its bytes are allocated again" {
  var memory = Allocator(100, 1)
  freed = get_block(edit memory, 0, 100)
  memory.free(freed)
  expect memory.free(freed) fails Problem.not_allocated(freed)
  block = get_block(edit memory, 0, 100)
  expect memory.free(freed) fails Problem.not_allocated(freed)
  expect memory.use(0, [block, freed]) fails Problem.not_allocated(freed)
  expect memory.has(block) and memory.use(0, []).number == 1
}

test "the slots of freed blocks are reused" {
  var memory = Allocator(100, 1)
  for _ in 0..3 {
    blocks = List.filled_by(4, _ => get_block(edit memory, 0, 1))
    expect blocks.map(block => block.slot).sorted() == [0, 1, 2, 3]
    for index in [2, 0, 3, 1] { memory.free(blocks[index]) }
  }
}

test "streams, events and sizes that don't exist are refused" {
  streams = each(2, 9)
  var memory = Allocator(100, streams)
  event = memory.use(0, [])
  stream = each(-1, streams)
  expect memory.allocate(stream, 1) fails Problem.unknown_stream(stream)
  expect memory.use(stream, []) fails Problem.unknown_stream(stream)
  expect memory.wait(stream, event) fails Problem.unknown_stream(stream)

  future = Event { stream: 0, number: 2 }
  expect memory.wait(1, future) fails Problem.unknown_event(future)
  expect memory.complete(future) fails Problem.unknown_event(future)

  size = each(0, Int.min_value())
  expect memory.allocate(0, size) fails Problem.bad_size(size)
}

test "an event that was refused releases nothing" {
  streams = each(2, 9)
  var memory = Allocator(100, streams)
  event = use_once(edit memory, 0, 100)
  (stream, number) =
    each((0, 2), (0, Int.max_value()), (0, 0), (0, Int.min_value()), (-1, 1), (streams, 1))
  unknown = Event { stream, number }
  expect memory.wait(1, unknown) fails Problem.unknown_event(unknown)
  expect memory.complete(unknown) fails Problem.unknown_event(unknown)
  expect memory.allocate(1, 100) == :wait_for([event])
}

test "a problem says what was wrong" {
  var memory = Allocator(100, 1)
  event = Event { stream: 1, number: 7 }
  problems: List<Problem> = [
    :out_of_memory,
    :no_room(512),
    :must_wait([event]),
    :must_wait([Event { ..event, allocator: 2 }]),
    :must_complete([event]),
    :still_allocated(256),
    :not_allocated(get_block(edit memory, 0, 1)),
    :bad_size(0),
    :bad_capacity(-1),
    :unknown_stream(3),
    :unknown_event(event),
    :wrong_allocator(-5),
  ]

  expect problems.map(problem => "{problem}") == [
    "no stretch of free bytes is large enough",
    "the block has room for only 512 bytes",
    "the stream first has to wait for [Event \{ stream: 1, number: 7 }]",
    "the stream first has to wait for [Event \{ stream: 1, number: 7, allocator: 2 }]",
    "the bytes are busy until [Event \{ stream: 1, number: 7 }] complete",
    "a block that ends at 256 is still allocated",
    "the block at offset 0 isn't allocated",
    "a block can't have 0 bytes",
    "this call can't make the region -1 bytes",
    "there's no stream 3",
    "stream 1 hasn't queued work number 7",
    "the block or event belongs to allocator -5",
  ]
}

test "blocks and restrictions carry over when the packed engine is outgrown" {
  var memory = Allocator(100, 2)
  limits = each(packed.Limits { leaves: 1 }, packed.Limits { stamp: 200 })
  memory.engine = :packed(Packed(100, 2, 1, limits) else panic("it should fit"))
  blocks = List.filled_by(100, _ => get_block(edit memory, 0, 1))
  events = blocks[..50].map(block => memory.use(0, [block]))
  for block in blocks[..40] { memory.free(block) }

  expect memory.engine is :general(_)
  memory.free(blocks[40])
  expect memory.allocate(1, 41) == :wait_for([events[40]])
  memory.wait(1, events[9])
  expect get_block(edit memory, 1, 10).offset == 0
    and memory.allocate(1, 1) == :wait_for([events[10]])
}

test "the general engine takes over if searches keep going through a stalled stream's pieces" {
  var memory = Allocator(2001, 3)
  limits = packed.Limits { excess_misses: 100 }
  memory.engine = :packed(Packed(2001, 3, 1, limits) else panic("it should fit"))
  blocks = List.filled_by(2000, _ => get_block(edit memory, 0, 1))
  stalled = memory.use(0, blocks)
  for index in 0..1000 { memory.free(blocks[2 * index]) }

  expect memory.engine is :packed(_)
  is_refused = each(true, false)
  for round in 0..20 {
    stream = 1 + round % 2
    if is_refused { expect memory.allocate(stream, 2) fails :out_of_memory }
    block = get_block(edit memory, stream, 1)
    expect block.offset == 2000
    memory.complete(memory.use(stream, [block]))
    memory.free(block)
  }

  expect memory.engine is :general(_)
  expect get_block(edit memory, 1, 1).offset == 2000
    and memory.allocate(1, 1) == :wait_for([stalled])
}

test "it also takes over while a stream only waits and asks again" {
  var memory = Allocator(2002, 3)
  limits = packed.Limits { excess_misses: 100 }
  memory.engine = :packed(Packed(2002, 3, 1, limits) else panic("it should fit"))
  blocks = List.filled_by(2000, _ => get_block(edit memory, 0, 1))
  memory.use(0, blocks)
  early = List.filled_by(20, _ => memory.use(1, []))
  last = use_once(edit memory, 1, 2)
  for index in 0..1000 { memory.free(blocks[2 * index]) }

  expect memory.engine is :packed(_)
  for event in early {
    memory.wait(2, event)
    expect memory.allocate(2, 2) == :wait_for([last])
  }

  expect memory.engine is :general(_)
  memory.wait(2, last)
  expect get_block(edit memory, 2, 2).offset == 2000
}

test "it also takes over if searches keep following a long run that's just too short" {
  var memory = Allocator(1001, 2)
  limits = packed.Limits { excess_misses: 1000 }
  memory.engine = :packed(Packed(1001, 2, 1, limits) else panic("it should fit"))
  blocks = List.filled_by(1001, _ => get_block(edit memory, 0, 1))
  for block in blocks[..1000] {
    memory.use(0, [block])
    memory.free(block)
  }

  for _ in 0..20 {
    expect memory.allocate(0, 1001) fails :out_of_memory
    first = get_block(edit memory, 0, 1)
    expect memory.allocate(0, 1000) fails :out_of_memory
    memory.free(first)
  }

  expect memory.engine is :general(_)
  expect get_block(edit memory, 0, 1000).offset == 0
}

test "a size that only fits until it's rounded up is out of memory, however large the region" {
  (capacity, alignment) = each(
    (1 << 56, 3),
    (1 << 56, (1 << 25) + 1),
    (1 << 56, (1 << 56) - 1),
    (((1 << 31) - 1) * 256 - 1, 256),  // The packed engine's largest.
  )

  var memory = Allocator(capacity, each(1, 9), alignment)
  expect memory.allocate(0, capacity) fails :out_of_memory
  expect get_block(edit memory, 0, capacity - capacity % alignment).offset == 0
}

test "a new allocator has room for its whole units, and no more" (capacity: Size, unit: Positive) {
  usable = capacity - capacity % unit
  var memory = Allocator(capacity, each(1, 9), alignment: unit)
  expect memory.allocate(0, usable + 1) fails :out_of_memory
  if usable > 0 {
    expect get_block(edit memory, 0, usable - unit + 1).size == usable
  }

  expect memory.allocate(0, 1) fails :out_of_memory
}

test "an id is any integer, and is 0 if it's left out" {
  id = each(1, -5, Int.min_value(), Int.max_value())
  expect Allocator(100, 2, id: id).id == id and Allocator(100, 2, 4, id).id == id
  expect Allocator(100, 2).id == 0
}

test "blocks and events keep their id across a handover, and another's are still refused" {
  var memory = Allocator(100, 2, id: -5), other = Allocator(100, 2, id: 2)
  limits = each(packed.Limits { leaves: 1 }, packed.Limits { stamp: 200 })
  memory.engine = :packed(Packed(100, 2, 1, limits) else panic("it should fit"))
  (kept, foreign) = (get_block(edit memory, 0, 1), get_block(edit other, 0, 1))
  (early, foreign_event) = (memory.use(0, [kept]), other.use(0, [foreign]))
  expect memory.engine is :packed(_)
  for block in List.filled_by(99, _ => get_block(edit memory, 0, 1)) {
    memory.use(0, [block])
    memory.free(block)
  }

  expect memory.engine is :general(_)
  expect memory.free(foreign) fails :wrong_allocator(2)
  expect memory.use(0, [foreign]) fails :wrong_allocator(2)
  expect memory.wait(1, foreign_event) fails :wrong_allocator(2)
  expect memory.complete(foreign_event) fails :wrong_allocator(2)
  expect memory.has(kept) and not memory.has(foreign)

  memory.wait(1, early)
  memory.complete(early)
  expect memory.use(1, [kept]) == Event { stream: 1, number: 1, allocator: -5 }
  memory.free(kept)
  last = Event { stream: 0, number: 100, allocator: -5 }
  expect memory.allocate(1, 100) == :wait_for([last])
  block = get_block(edit memory, 0, 99)
  expect block.allocator == -5
  expect memory.use(1, [block]) fails Problem.must_wait([last])
}

test "blocks and restrictions carry over when the region grows too large for the packed engine" {
  var memory = Allocator(1000, 2, alignment: 256)
  (kept, event) = (get_block(edit memory, 0, 256), use_once(edit memory, 0, 512))
  too_large = ((1 << 31) - 1) * 256
  memory.grow(too_large - 1)
  expect memory.engine is :packed(_)
  memory.grow(too_large)
  expect memory.engine is :general(_) and memory.has(kept)
  expect memory.allocate(1, too_large - 256) == :wait_for([event])
  expect get_block(edit memory, 1, too_large - 768).offset == 768
}

test "an extended block's own uses and its added bytes' uses are told apart after a handover" {
  var memory = Allocator(100, 3)
  block = get_block(edit memory, 0, 10)
  (own, earlier) = (memory.use(0, [block]), use_once(edit memory, 1, 10))
  larger = memory.extend(block, 15)
  memory.grow(1 << 31)
  expect memory.engine is :general(_) and memory.has(larger) and not memory.has(block)
  expect memory.use(2, [larger]) fails Problem.must_wait([earlier])
  memory.free(larger)
  expect memory.shrink(0) fails Problem.must_complete([own, earlier])
}

test "growing hands over if the new bytes take one leaf too many" {
  var memory = Allocator(32, 1)
  memory.engine = :packed(Packed(32, 1, 1, packed.Limits { leaves: 1 }) else panic("it should fit"))
  blocks = List.filled_by(32, _ => get_block(edit memory, 0, 1))
  for index in 0..16 { memory.free(blocks[2 * index]) }

  expect memory.engine is :packed(_)
  memory.grow(34)
  expect memory.engine is :general(_) and get_block(edit memory, 0, 2).offset == 32
}

test "a lone stream's bytes each wait for their own use, even once stamps are counted afresh" {
  var memory = Allocator(1000, 1)
  memory.engine = :packed(Packed(1000, 1, 1, packed.Limits { stamp: 20_000 }) else panic("it fits"))
  blocks = List.filled_by(1000, _ => get_block(edit memory, 0, 1))

  // With this much done beforehand, the stamps run out just after the blocks are freed.
  done = each(0, 1490)
  for _ in 0..done { memory.complete(memory.use(0, [])) }
  for block in reverse blocks { memory.use(0, [block]) }
  for block in blocks { memory.free(block) }
  more_work = each(0, 20, 3000)
  for _ in 0..more_work { memory.use(0, []) }
  expect (memory.engine is :general(_)) == (more_work == 3000)
  expect memory.smallest_capacity() == 1000

  memory.complete(Event { stream: 0, number: done + 40 })
  expect memory.smallest_capacity() == 960
  last = Event { stream: 0, number: done + 100 }
  expect memory.shrink(900) fails Problem.must_complete([last])
}
