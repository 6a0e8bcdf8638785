// A job with two devices has an allocator for each, and passes one of them what the other gave out.

import random
import streamalloc { Allocator, Block, Event, Problem }
import ./helpers { get_block }

// An allocator whose bytes are all in one block of stream 0. Nine streams take the general engine.
fn filled(id: Int, streams: Int) -> (Allocator, Block) {
  var memory = Allocator(1024, streams, id: id)
  block = get_block(edit memory, 0, 1024)
  (memory, block)
}

test "freeing another allocator's block doesn't free its twin" {
  streams = each(2, 9)
  var (a, x) = filled(1, streams)
  (b, y) = filled(2, streams)
  expect a.free(y) fails :wrong_allocator(2)
  expect (x.offset, x.allocator, y.offset, y.allocator) == (0, 1, 0, 2)
  expect x != y and not a.has(y)
  expect a.has(x) and b.has(y) and a.allocated_bytes == 1024
  expect a.allocate(1, 1) fails :out_of_memory
}

test "another allocator's event releases nothing" {
  streams = each(2, 9)
  var (a, x) = filled(1, streams)
  var (b, _) = filled(2, streams)
  ours = a.use(0, [x])
  a.free(x)
  theirs = b.use(0, [])
  expect ours == Event { stream: 0, number: 1, allocator: 1 }
  expect theirs == Event { stream: 0, number: 1, allocator: 2 }
  expect a.complete(theirs) fails :wrong_allocator(2)
  expect a.wait(1, theirs) fails :wrong_allocator(2)
  expect a.allocate(1, 1024) == :wait_for([ours])
  a.wait(1, ours)
  expect get_block(edit a, 1, 1024).offset == 0
}

test "a replacement with a new id refuses the old allocator's late events and blocks" {
  streams = each(2, 9)
  var first = Allocator(1024, streams, alignment: 256, id: 1)
  x = get_block(edit first, 0, 1024)
  late = first.use(0, [x])

  var replacement = Allocator(1024, streams, alignment: 256, id: 2)
  y = get_block(edit replacement, 0, 1024)
  replacement.use(0, [y])
  replacement.free(y)
  expect replacement.complete(late) fails :wrong_allocator(1)
  expect replacement.free(x) fails :wrong_allocator(1)
  expect replacement.allocate(1, 1024) == :wait_for([Event { stream: 0, number: 1, allocator: 2 }])
}

test "an unknown stream is the first problem, and then the first bad block" {
  streams = each(2, 9)
  var (a, x) = filled(1, streams)
  (_, y) = filled(2, streams)
  expect a.use(0, [x, y]) fails :wrong_allocator(2)
  expect a.use(99, [y]) fails :unknown_stream(99)
  expect a.use(0, []) == Event { stream: 0, number: 1, allocator: 1 }
  a.free(x)
  expect a.use(0, [x, y]) fails Problem.not_allocated(x)
  expect a.use(0, [y, x]) fails :wrong_allocator(2)
}

test "what's foreign is a problem before a needed wait is, and before an unknown event" {
  streams = each(2, 9)
  var (a, x) = filled(1, streams)
  (_, y) = filled(2, streams)
  a.use(0, [x])
  a.free(x)
  z = get_block(edit a, 0, 1024)
  used = Event { stream: 0, number: 1, allocator: 1 }
  expect a.use(1, [z, y]) fails :wrong_allocator(2)
  expect a.use(1, [z]) fails Problem.must_wait([used])

  future = Event { stream: 0, number: 7, allocator: 1 }
  expect a.complete(Event { stream: 0, number: 1 }) fails :wrong_allocator(0)
  expect a.complete(Event { ..future, allocator: 2 }) fails :wrong_allocator(2)
  expect a.complete(future) fails Problem.unknown_event(future)
  a.complete(used)
  expect a.use(1, [z]) == Event { stream: 1, number: 1, allocator: 1 }
}

test "calls on a duplicate or on its original leave the other alone" {
  var (a, x) = filled(1, each(2, 9))
  var d = a.duplicate()
  expect d.id == 1 and d.allocated_bytes == 1024
  d.free(x)
  low = get_block(edit d, 1, 512)
  expect low.offset == 0 and a.has(x) and not a.has(low)
  expect a.allocate(1, 512) fails :out_of_memory

  used = a.use(0, [x])
  a.free(x)
  expect d.complete(used) fails Problem.unknown_event(used)
  expect d.has(low) and get_block(edit d, 1, 512).offset == 512
}

// Both allocators get the same calls, but `ours` is first offered what `theirs` gave out. That has
// to change nothing, so their answers stay the same. Each pair has ours first.
type Twins {
  ours: Allocator,
  theirs: Allocator,
  blocks: List<(Block, Block)> = [],  // The freed ones stay here too.
  events: List<(Event, Event)> = [],
}

fn Twins.add_events(edit self, ours: [Event], theirs: [Event]) {
  expect ours.size == theirs.size
  for index, event in ours {
    twin = theirs[index]
    @refuse(twin)
    expect event.stream == twin.stream and event.number == twin.number and event != twin
    expect event.allocator == @ours.id and twin.allocator == @theirs.id
    @events.push((event, twin))
  }
}

// Offers one of their events in every call that takes one, and then does the same with events of
// theirs that don't exist.
fn Twins.refuse(edit self, twin: Event) {
  id = @theirs.id
  for event in [twin, Event { ..twin, number: Int.max_value() }, Event { ..twin, stream: -1 }] {
    expect @ours.complete(event) fails Problem.wrong_allocator(id)
    expect @ours.wait(-1, event) fails :unknown_stream(-1)
    for stream in 0..2 {
      expect @ours.wait(stream, event) fails Problem.wrong_allocator(id)
    }
  }
}

fn Twins.allocate(edit self, stream: Int, size: Int) {
  theirs = @theirs.allocate(stream, size) catch :out_of_memory {
    expect @ours.allocate(stream, size) fails :out_of_memory
    return
  }

  match (@ours.allocate(stream, size), theirs) {
    (:ready(block), :ready(twin)) => {
      expect block.offset == twin.offset and block.size == twin.size and block != twin
      expect block.allocator == @ours.id and twin.allocator == @theirs.id
      @blocks.push((block, twin))
    }
    (:wait_for(events), :wait_for(twins)) => @add_events(events, twins)
    else => panic("only one of them gave a block")
  }
}

// The work's event, or else the events that it has to wait for.
fn events_of_use(edit memory: Allocator, stream: Int, blocks: [Block]) -> List<Event> {
  [memory.use(stream, blocks)] catch :must_wait(events) { events }
}

fn Twins.use(edit self, stream: Int, pairs: [(Block, Block)]) {
  // Whichever block is swapped for its twin is refused, unless a freed one comes before it.
  (ours, theirs, id) = (pairs.map(pair => pair.0), pairs.map(pair => pair.1), @theirs.id)
  for index, twin in theirs {
    var mixed = copy ours
    mixed[index] = twin
    expect @ours.use(-1, mixed) fails :unknown_stream(-1)
    if ours[..index].first_where(block => not @ours.has(block)) is some(freed) {
      expect @ours.use(stream, mixed) fails Problem.not_allocated(freed)
    } else {
      expect @ours.use(stream, mixed) fails Problem.wrong_allocator(id)
    }
  }

  if not theirs.all(twin => @theirs.has(twin)) { return }
  @add_events(events_of_use(edit @ours, stream, ours), events_of_use(edit @theirs, stream, theirs))
}

fn Twins.free(edit self, block: Block, twin: Block) {
  id = @theirs.id
  expect @ours.free(twin) fails Problem.wrong_allocator(id)
  expect not @ours.has(twin) and @ours.has(block) == @theirs.has(twin)
  if @ours.has(block) {
    @ours.free(block)
    @theirs.free(twin)
  }
}

// The larger block, if there's room.
fn extended(edit memory: Allocator, block: Block, size: Int) -> Block {
  memory.extend(block, size) catch :no_room(_) { block }
}

fn Twins.extend(edit self, block: Block, twin: Block, size: Int) {
  id = @theirs.id
  expect @ours.extend(twin, size) fails Problem.wrong_allocator(id)
  if not @theirs.has(twin) { return }

  (ours, theirs) = (extended(edit @ours, block, size), extended(edit @theirs, twin, size))
  expect ours.size == theirs.size and ours.allocator == @ours.id and theirs.allocator == id
  if ours != block { @blocks.push((ours, theirs)) }
}

fn Twins.wait(edit self, stream: Int, event: Event, twin: Event) {
  @ours.wait(stream, event)
  @theirs.wait(stream, twin)
}

fn Twins.complete(edit self, event: Event, twin: Event) {
  @ours.complete(event)
  @theirs.complete(twin)
}

test "whatever is mixed up is refused, and changes no later answer" (seed: u32, id: Int) {
  var rng = random.new(seed)
  streams = [2, 8, 9][rng.below(3)]

  // The ids may differ in just one bit, and either may be 0.
  ids = rng.sample(Set.of([id, id ^ (1 << rng.below(63)), ~id, 0]).keys(), 2)
  var twins = Twins {
    ours: Allocator(64, streams, id: ids[0]),
    theirs: Allocator(64, streams, id: ids[1]),
  }

  for _ in 0..300 {
    stream = rng.below(streams)
    (blocks, events) = (twins.blocks.last_items(8), twins.events.last_items(8))
    match rng.below(13) {
      0..=2 => twins.allocate(stream, 1 + rng.below(16))
      3..=5 => twins.use(stream, rng.sample(blocks, min(rng.below(4), blocks.size)))
      6..=9 => if rng.choice(blocks) is some((block, twin)) { twins.free(block, twin) }
      10 => if rng.choice(events) is some((event, twin)) { twins.wait(stream, event, twin) }
      11 => if rng.choice(blocks) is some((block, twin)) {
        twins.extend(block, twin, 1 + rng.below(24))
      }
      else => if rng.choice(events) is some((event, twin)) { twins.complete(event, twin) }
    }

    expect twins.ours.allocated_bytes == twins.theirs.allocated_bytes
  }
}
