// Times the allocator under several loads. Each load checks its own answers too.

import random
import streamalloc { Allocator, Block, Event }

const rounds = 1_000_000

fn allocate(edit memory: Allocator, stream: Int, size: Int) -> Block {
  match memory.allocate(stream, size) {
    :ready(block) => return block
    :wait_for(events) => for event in events { memory.wait(stream, event) }
  }

  :ready(block) = memory.allocate(stream, size) else panic("the wait wasn't enough")
  block
}

fn time(name: Str, count: Int, work: fn(Int) fails streamalloc.Problem) {
  start = Clock.monotonic()
  for round in 0..count { work(round) }
  Console.print("{name}: {(Clock.monotonic() - start).micros() * 1000 / count} ns")
}

// One stream allocates, uses and frees a scratch buffer, and nothing ever completes.
fn scratch() {
  var memory = Allocator(1 << 34, streams: 4, alignment: 256)
  time("scratch buffer, 4 streams", rounds, _ => {
    block = allocate(edit memory, 0, 4096)
    if block.offset != 0 { panic("the buffer wasn't reused") }
    memory.use(0, [block])
    memory.free(block)
  })
}

// Each round frees a random block, and allocates and uses another on a random stream. A quarter are
// passed to a second stream, and work completes 64 rounds after it's queued.
fn churn(streams: Int, live: Int) {
  var memory = Allocator(1 << 40, streams, alignment: 256), rng = random.new(1)
  var blocks = List.filled_by(live, _ => allocate(edit memory, 0, 1 + rng.below(65_536)))
  var running = Deque<Event>()
  time("churn, {streams} streams, {live} blocks", rounds, _ => {
    (index, stream) = (rng.below(live), rng.below(streams))
    memory.free(blocks[index])
    blocks[index] = allocate(edit memory, stream, 1 + rng.below(65_536))
    var event = memory.use(stream, [blocks[index]])
    if rng.below(4) == 0 {
      reader = rng.below(streams)
      memory.wait(reader, event)
      event = memory.use(reader, [blocks[index]])
    }

    running.push_back(event)
    if running.size > 64 and running.pop_front() is some(oldest) { memory.complete(oldest) }
  })

  for block in blocks { memory.free(block) }
  for event in running { memory.complete(event) }
  if memory.allocate(0, memory.capacity) is not :ready(_) { panic("some bytes were lost") }
}

// The whole region is free but held up, by two streams in turn, so a search that went through the
// pieces would never find two in a row that are safe.
fn checkerboard(pieces: Int) {
  var memory = Allocator(256 * pieces, streams: 4, alignment: 256)
  blocks = List.filled_by(pieces, index => allocate(edit memory, index % 2, 256))
  for index, block in blocks {
    memory.use(index % 2, [block])
    memory.free(block)
  }

  time("finding a wait among {pieces} pieces", rounds, round => {
    if memory.allocate(round % 4, 512) is :ready(_) { panic("no block is safe") }
  })

  time("finding a wait that spans all {pieces} pieces", 10, _ => {
    if memory.allocate(3, memory.capacity) is :ready(_) { panic("no block is safe") }
  })

  time("waiting for and taking two of {pieces} pieces", pieces / 2, round => {
    if allocate(edit memory, 2, 512).offset != 512 * round { panic("it isn't the oldest pair") }
  })
}

// A stalled stream holds up many pieces, while two others keep passing a block above them.
fn stalled(pieces: Int) {
  var memory = Allocator(3 * (2 * pieces + 10), streams: 4, alignment: 3)
  blocks = List.filled_by(2 * pieces, _ => allocate(edit memory, 0, 3))
  memory.use(0, blocks)
  for index in 0..pieces { memory.free(blocks[2 * index]) }

  time("passing a block above {pieces} stalled pieces", rounds / 10, round => {
    block = allocate(edit memory, 1 + round % 2, 3)
    if block.offset != 6 * pieces { panic("the block wasn't reused") }
    event = memory.use(1 + round % 2, [block])
    memory.free(block)
    memory.complete(event)
  })
}

// Stream 0 has fallen far behind, and holds up every block with its own piece of work. Each of the
// other streams then releases them all with one wait.
fn far_behind(streams: Int, pieces: Int) {
  var memory = Allocator(256 * pieces, streams, alignment: 256)
  blocks = List.filled_by(pieces, _ => allocate(edit memory, 0, 256))
  for block in blocks { memory.use(0, [block]) }
  for block in blocks { memory.free(block) }

  time("a wait that releases {pieces} pieces, {streams} streams", streams - 1, round => {
    memory.wait(1 + round, Event { stream: 0, number: pieces })
  })

  if memory.allocate(streams - 1, memory.capacity) is not :ready(_) { panic("it's all safe") }
}

// Each stream waits for the one before it, and reuses its buffer. Nothing ever completes, so the
// buffer is held up by every stream at once.
fn ring(streams: Int) {
  var memory = Allocator(1 << 34, streams, alignment: 256)
  var latest = memory.use(0, [])
  time("passing a buffer round {streams} streams", 3000, round => {
    stream = round % streams
    memory.wait(stream, latest)
    block = allocate(edit memory, stream, 4096)
    if block.offset != 0 { panic("the buffer wasn't reused") }
    latest = memory.use(stream, [block])
    memory.free(block)
  })
}

// Each round runs out of memory, grows for a block, uses and frees it, and gives it back once
// that's complete. Below it are many blocks, with some gaps between them that are too small.
fn resizing(streams: Int, live: Int, gaps: Int) {
  var memory = Allocator(256 * live, streams, alignment: 256)
  blocks = List.filled_by(live, _ => allocate(edit memory, 0, 256))
  for index in 0..gaps { memory.free(blocks[2 * index]) }

  name = "growing and shrinking, {streams} streams, {live - gaps} blocks, {gaps} gaps"
  time(name, rounds / 10, round => {
    stream = round % streams
    _ = memory.allocate(stream, 512) catch :out_of_memory {
      memory.grow(memory.capacity_for(stream, 512).at_once)
    }

    block = allocate(edit memory, stream, 512)
    event = memory.use(stream, [block])
    memory.free(block)
    if memory.smallest_capacity() != memory.capacity { panic("the bytes are still busy") }
    memory.complete(event)
    memory.shrink(memory.smallest_capacity())
    if memory.capacity != 256 * live { panic("the bytes weren't given back") }
  })
}

// A cache gains a row in each round, above many blocks with some gaps between them.
fn extending(live: Int, gaps: Int) {
  var memory = Allocator(256 * (live + 1 + rounds), streams: 4, alignment: 256)
  blocks = List.filled_by(live, _ => allocate(edit memory, 0, 256))
  var cache = allocate(edit memory, 0, 256)
  for index in 0..gaps { memory.free(blocks[2 * index]) }

  time("extending a cache above {live - gaps} blocks, {gaps} gaps", rounds, _ => {
    cache = memory.extend(cache, cache.size + 256)
    memory.complete(memory.use(0, [cache]))
  })

  if cache.offset + cache.size != memory.capacity { panic("the cache should fill the region") }
}

// All the bytes after a block are free, in pieces that two streams hold up in turn.
fn extending_over(pieces: Int) {
  var memory = Allocator(256 * (1 + pieces), streams: 4, alignment: 256)
  var cache = allocate(edit memory, 0, 256)
  blocks = List.filled_by(pieces, index => allocate(edit memory, index % 2, 256))
  for index, block in blocks {
    memory.use(index % 2, [block])
    memory.free(block)
  }

  time("refusing to extend past {pieces} pieces", rounds / 100, _ => {
    most = memory.extend(cache, Int.max_value()).size catch :no_room(size) { size }
    if most != memory.capacity { panic("there's room up to the region's end") }
  })

  time("extending over one of {pieces} pieces", pieces / 2, _ => {
    cache = memory.extend(cache, cache.size + 256)
  })

  time("extending over {pieces / 2} pieces at once", 1, _ => {
    cache = memory.extend(cache, memory.capacity)
  })
}

fn tiny() {
  time("a new allocator and its first block", rounds / 10, _ => {
    var memory = Allocator(1024, streams: 2, alignment: 256)
    if allocate(edit memory, 0, 1).offset != 0 { panic("it isn't the lowest block") }
  })
}

fn main() {
  tiny()
  for pieces in [100, 10_000] { stalled(pieces) }
  for streams in [9, 16, 64] { far_behind(streams, 50_000) }
  scratch()
  for streams in [64, 600] { ring(streams) }
  for (streams, live) in [(4, 1000), (16, 1000), (64, 1000), (4, 1_000_000)] {
    churn(streams, live)
  }

  checkerboard(1_000_000)
  for gaps in [0, 1000, 15_000, 500_000] { resizing(4, 1_000_000, gaps) }
  resizing(16, 1_000_000, 0)
  for gaps in [0, 15_000, 500_000] { extending(1_000_000, gaps) }
  for pieces in [15_000, 1_000_000] { extending_over(pieces) }
}
