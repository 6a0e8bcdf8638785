// Compares the allocator with a model that has no clocks and no pieces. It keeps a set of uses for
// each byte, and for each piece of work the set of all the work that comes before it.

import random
import streamalloc { Allocator, Block, Capacities, Event, Problem }

data Byte { is_free: Bool = true, uses: Set<Event> = Set() }

// An allocated block, and the uses that its bytes had when they became its own.
data Held { block: Block, earlier: Set<Event> }

type Model {
  id: Int,
  alignment: Int,
  bytes: List<Byte>,
  queued: List<Set<Event>>,  // For each stream, the work that it has queued or waited for.
  up_to: Map<Event, Set<Event>> = Map(),  // Each event, with all that comes before it.
  finished: Set<Event> = Set(),
  held: List<Held> = [],
  newest_end: Int = 0,  // Where the newest block ended when it was allocated.
}

fn Model.is_after(self, stream: Int, uses: Set<Event>) -> Bool {
  uses.all(event => @queued[stream].has(event) or @finished.has(event))
}

fn Model.lowest_run(self, size: Int, from: Int, fits: fn(Byte) -> Bool) -> Int? {
  var run = 0
  for offset, byte in @bytes {
    run = if offset >= from and byte.is_free and fits(byte) { run + 1 } else { 0 }
    if run == size { return offset + 1 - size }
  }

  none
}

fn Model.safe_offset(self, stream: Int, size: Int) -> Int? {
  @lowest_run(size, 0, byte => @is_after(stream, byte.uses))
}

// The bytes that a wait is for.
fn Model.awaited_offset(self, size: Int) -> Int? {
  @lowest_run(size, @newest_end, _ => true) else @lowest_run(size, 0, _ => true)
}

fn Model.uses_of(self, offset: Int, size: Int) -> Set<Event> {
  var uses = Set<Event>()
  for byte in @bytes[offset..offset + size] { uses.add_all(byte.uses) }
  uses
}

fn Model.wait(edit self, stream: Int, event: Event) { @queued[stream].add_all(@before(event)) }

fn Model.before(self, event: Event) -> Set<Event> { @up_to.get(event) else panic("no such event") }

// Checks that the stream needs each of these events, and returns the model as it'd be after them.
fn Model.after_waits(self, stream: Int, events: [Event]) -> Model {
  var after = copy self
  for event in events {
    expect not @is_after(stream, Set.of([event]))
    expect events.count(other => @before(other).has(event)) == 1
    after.wait(stream, event)
  }

  after
}

fn allocate(edit memory: Allocator, edit model: Model, stream: Int, asked: Int) {
  size = asked.round_up(model.alignment)
  awaited = model.awaited_offset(size) else {
    expect memory.allocate(stream, asked) fails :out_of_memory
    return
  }

  match memory.allocate(stream, asked) {
    :ready(block) => {
      expect block.offset == model.safe_offset(stream, size) and block.size == size
      expect block.allocator == model.id
      earlier = model.uses_of(block.offset, size)
      model.bytes[block.offset..block.offset + size].fill(Byte { is_free: false, uses: earlier })
      model.held.push(Held { block, earlier })
      model.newest_end = block.offset + size
    }
    :wait_for(events) => {
      expect model.safe_offset(stream, size) is none
      uses = model.uses_of(awaited, size)
      expect events.all(event => uses.has(event))
      expect model.after_waits(stream, events).is_after(stream, uses)
      expect memory.allocate(stream, asked) == :wait_for(events)

      var trial = memory.duplicate()
      for event in events { trial.wait(stream, event) }
      expect trial.allocate(stream, asked) is :ready(_)
    }
  }
}

fn extend(edit memory: Allocator, edit model: Model, index: Int, asked: Int) {
  block = model.held[index].block
  if asked < 1 {
    expect memory.extend(block, asked) fails Problem.bad_size(asked)
    return
  }

  if asked <= block.size {
    expect memory.extend(block, asked) == block
    return
  }

  (end, size) = (block.offset + block.size, asked.round_up(model.alignment))
  free_bytes = model.bytes[end..].find_where(byte => not byte.is_free) else model.bytes.size - end
  most = block.size + free_bytes - free_bytes % model.alignment
  if size > most {
    expect memory.extend(block, asked) fails Problem.no_room(most)
    return
  }

  larger = memory.extend(block, asked)
  expect (larger.offset, larger.size, larger.allocator) == (block.offset, size, model.id)
  expect memory.free(block) fails Problem.not_allocated(block)
  model.held[index].block = larger
  model.held[index].earlier.add_all(model.uses_of(end, size - block.size))
  uses = model.uses_of(block.offset, size)
  model.bytes[block.offset..block.offset + size].fill(Byte { is_free: false, uses })
}

fn use(edit memory: Allocator, edit model: Model, stream: Int, held: [Held]) {
  event = memory.use(stream, held.map(one => one.block)) catch problem {
    :must_wait(events) = problem else panic("{problem}")
    after = model.after_waits(stream, events)
    expect not held.all(one => model.is_after(stream, one.earlier))
    expect held.all(one => after.is_after(stream, one.earlier))
    expect events.all(needed => held.any(one => one.earlier.has(needed)))
    return
  }

  expect held.all(one => model.is_after(stream, one.earlier))
  number = 1 + model.up_to.count((old_event, _) => old_event.stream == stream)
  expect event == Event { stream, number, allocator: model.id }
  model.queued[stream].add(event)
  model.up_to[event] = model.queued[stream]
  for Held { block, .. } in held {
    for edit byte in model.bytes[block.offset..block.offset + block.size] { byte.uses.add(event) }
  }
}

fn free(edit memory: Allocator, edit model: Model, index: Int) {
  block = model.held.remove(index).block
  memory.free(block)
  expect memory.free(block) fails Problem.not_allocated(block)
  for edit byte in model.bytes[block.offset..block.offset + block.size] { byte.is_free = true }
}

fn grow(edit memory: Allocator, edit model: Model, capacity: Int) {
  if capacity < model.bytes.size {
    expect memory.grow(capacity) fails Problem.bad_capacity(capacity)
    return
  }

  memory.grow(capacity)
  model.bytes.grow_to(capacity, Byte {})
}

// Where the last byte of some kind ends.
fn Model.end_of_last(self, is_kind: fn(Byte) -> Bool) -> Int {
  (@bytes.find_last_where(is_kind) else -1) + 1
}

fn Model.smallest_capacity(self) -> Int {
  @end_of_last(byte => not byte.is_free or not @finished.has_all(byte.uses))
}

fn shrink(edit memory: Allocator, edit model: Model, capacity: Int) {
  if not 0 <= capacity <= model.bytes.size {
    expect memory.shrink(capacity) fails Problem.bad_capacity(capacity)
    return
  }

  highest = model.end_of_last(byte => not byte.is_free)
  if highest > capacity {
    expect memory.shrink(capacity) fails Problem.still_allocated(highest)
    return
  }

  kept = capacity - capacity % model.alignment
  running = model.uses_of(kept, model.bytes.size - kept).difference(model.finished).keys()
  if not running.is_empty() {
    last = running.filter(event => running.count(other => model.before(other).has(event)) == 1)
    events = last.sorted_by(event => event.stream)
    expect memory.shrink(capacity) fails Problem.must_complete(events)

    var trial = memory.duplicate()
    for event in events { trial.complete(event) }
    trial.shrink(capacity)
    return
  }

  memory.shrink(capacity)
  model.bytes.truncate(kept)
  model.bytes.grow_to(capacity, Byte {})
}

// Tries one capacity after another.
fn check_capacity_for(memory: Allocator, model: Model, stream: Int, asked: Int) {
  size = asked.round_up(model.alignment)
  var grown = copy model
  while grown.awaited_offset(size) is none { grown.bytes.push(Byte {}) }
  after_wait = grown.bytes.size
  while grown.safe_offset(stream, size) is none { grown.bytes.push(Byte {}) }
  expect memory.capacity_for(stream, asked) == Capacities { at_once: grown.bytes.size, after_wait }
}

fn resize(edit memory: Allocator, edit model: Model, edit rng: random.Rng) {
  capacity = model.bytes.size
  match rng.below(4) {
    0 | 1 => grow(edit memory, edit model, min(capacity + rng.between(-1, 12), 48))
    2 => shrink(edit memory, edit model, rng.between(-1, capacity + 1))
    else => shrink(edit memory, edit model, model.smallest_capacity() + rng.between(-4, 4))
  }
}

fn take_step(
  edit memory: Allocator,
  edit model: Model,
  edit rng: random.Rng,
  stream: Int,
  completions: Int,
) {
  recent = model.up_to.keys()
  match rng.below(20 + completions) {
    0..=5 => allocate(
      edit memory,
      edit model,
      stream,
      1 + rng.below(1 + rng.below(max(model.bytes.size, 1))),
    )
    6..=11 => {
      held = model.held.filter(_ => rng.below(3) == 0)
      use(edit memory, edit model, stream, held)
    }
    12..=15 => if model.held.size > 0 { free(edit memory, edit model, rng.below(model.held.size)) }
    16..=19 => if rng.choice(recent.last_items(10)) is some(event) {
      memory.wait(stream, event)
      model.wait(stream, event)
    }
    else => if rng.choice(recent.last_items(20)) is some(event) {
      memory.complete(event)
      model.finished.add_all(model.before(event))
    }
  }
}

test "the allocator agrees with a model that tracks every byte" (seed: u32, id: Int) {
  set_time_limit(120s)
  var rng = random.new(seed)
  (capacity, alignment) = (1 + rng.below(48), 1 + rng.below(3))

  // Half of the runs have too many streams for the packed engine. Any of them may be at work.
  streams = [rng.between(1, 8), rng.between(9, 20)][rng.below(2)]
  var working = List.filled_by(streams, stream => stream)
  rng.shuffle(edit working)
  working.truncate([rng.between(1, 5), streams][rng.below(2)])

  var memory = Allocator(capacity, streams, alignment, id)
  var model = Model {
    id,
    alignment,
    bytes: List.filled(capacity, Byte {}),
    queued: List.filled(streams, Set<Event>()),
  }

  // In some runs nothing ever completes, so that restrictions pile up, and some never resize or
  // extend.
  completions = rng.below(4)
  (resizes, extensions) = (rng.below(3), rng.below(3))
  for _ in 0..200 {
    stream = working[rng.below(working.size)]
    if rng.below(8) == 0 { check_capacity_for(memory, model, stream, 1 + rng.below(20)) }
    if rng.below(8) < resizes { resize(edit memory, edit model, edit rng) }
    if rng.below(8) < extensions and model.held.size > 0 {
      index = rng.below(model.held.size)
      extend(edit memory, edit model, index, model.held[index].block.size + rng.between(-2, 8))
    }

    take_step(edit memory, edit model, edit rng, stream, completions)
    expect memory.capacity == model.bytes.size
    expect memory.smallest_capacity() == model.smallest_capacity()
    expect memory.allocated_bytes == model.bytes.count(byte => not byte.is_free)
  }

  // No byte has been lost.
  for held in model.held { memory.free(held.block) }
  for event in model.up_to.keys() { memory.complete(event) }
  usable = memory.capacity - memory.capacity % alignment
  if usable > 0 { expect memory.allocate(0, usable) is :ready(_) }
}
