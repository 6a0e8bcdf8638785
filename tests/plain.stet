// A plain version of the allocator that's quick enough for a real job. It keeps the region as a
// list of stretches, which it scans from the start. Its clocks are whole, and are never shortened.
//
// `Checked` makes each call on both, and panics if their answers differ.

import random
import streamalloc { Allocation, Allocator, Block, Capacities, Event, Problem }

// The allocator's id. It isn't the default, so that a block or event that lost it would show.
const id = -5

// For each stream, a number of pieces of work.
type Clock = List<Int>

// `uses` is the work that has touched these bytes. For a block, `earlier` is the part of it that
// came before the bytes were its own.
data Stretch { start: Int, end: Int, is_free: Bool, uses: Clock, earlier: Clock = [] }

type Plain {
  stretches: List<Stretch>,
  known: List<Clock>,  // For each stream, the work that ends before it starts anything more.
  finished: Clock,
  up_to: Map<Event, Clock> = Map(),  // Each event, with all that comes before it.
  newest_end: Int = 0,
}

fn Plain.new(usable: Int, streams: Int) -> Plain {
  nothing = List.filled(streams, 0)
  var plain = Plain { stretches: [], known: List.filled(streams, nothing), finished: nothing }

  plain.move_end(usable)
  plain
}

fn Plain.move_end(edit self, end: Int) {
  @stretches.retain(one => one.start < end)
  if edit @stretches.last() is some(last) { last.end = min(last.end, end) }
  start = @end_of_last(_ => true)
  if start < end {
    @stretches.push(Stretch { start, end, is_free: true, uses: List.filled(@known.size, 0) })
  }
}

// Where the last stretch of some kind ends.
fn Plain.end_of_last(self, is_kind: fn(Stretch) -> Bool) -> Int {
  @stretches.last_where(is_kind)?.end else 0
}

fn add(edit clock: Clock, other: Clock) {
  for stream, count in other { clock[stream] = max(clock[stream], count) }
}

fn covers(known: Clock, uses: Clock) -> Bool {
  every stream, count in uses { count <= known[stream] }
}

fn Plain.is_after(self, stream: Int, uses: Clock) -> Bool { covers(@known[stream], uses) }

fn Plain.clock_of(self, event: Event) -> Clock { @up_to.get(event) else panic("no such event") }

fn Plain.lowest_run(self, size: Int, from: Int, fits: fn(Stretch) -> Bool) -> Int? {
  var start = from
  for stretch in @stretches {
    if not (stretch.is_free and fits(stretch)) { start = max(stretch.end, from) }
    if stretch.end - start >= size { return start }
  }

  none
}

fn Plain.index_at(self, offset: Int) -> Int { @stretches.partition_point(one => one.end <= offset) }

fn Plain.uses_of(self, start: Int, end: Int) -> Clock {
  var uses = List.filled(@known.size, 0)
  for stretch in @stretches[@index_at(start)..=@index_at(end - 1)] { add(edit uses, stretch.uses) }
  uses
}

// The uses that a clock doesn't have, less those that another of them comes after.
fn Plain.missing(self, known: Clock, uses: Clock) -> List<Event> {
  latest =
    List.filled_by(uses.size, other => Event { stream: other, number: uses[other], allocator: id })
  unknown = latest.filter(event => event.number > known[event.stream])
  unknown.filter(event => unknown.count(one => @clock_of(one)[event.stream] >= event.number) == 1)
}

// A safe run starts where a stretch does, so only its last stretch can be split.
fn Plain.take_run(edit self, start: Int, end: Int) {
  uses = @uses_of(start, end)
  @stretches.remove_range(@index_at(start), @index_at(end))
  at = @index_at(end)
  if edit @stretches.get(at) is some(next) { next.start = end }
  @stretches.insert(at, Stretch { start, end, is_free: false, uses, earlier: uses })
  @newest_end = end
}

// Moves the end of the block at `start`, over free bytes.
fn Plain.extend(edit self, start: Int, end: Int) {
  at = @index_at(start)
  added = @uses_of(@stretches[at].end, end)
  @stretches.remove_range(at + 1, @index_at(end))
  if edit @stretches.get(at + 1) is some(next) { next.start = end }
  edit block = @stretches[at]
  block.end = end
  add(edit block.uses, added)
  add(edit block.earlier, added)
}

pub type Checked {
  memory: Allocator,
  plain: Plain,
  pub readonly blocks: List<Block> = [],
  pub readonly events: List<Event> = [],
  pub readonly waits_offered: Int = 0,
}

pub fn Checked.new(capacity: Size, streams: Int, alignment: Int) -> Checked {
  Checked {
    memory: Allocator(capacity, streams, alignment, id),
    plain: Plain(capacity - capacity % alignment, streams),
  }
}

// How many free stretches have a block right after them. No engine can join two of those.
pub fn Checked.gaps(self) -> Int {
  stretches = @plain.stretches
  var count = 0
  for at in 1..stretches.size {
    count += Int(stretches[at - 1].is_free and not stretches[at].is_free)
  }

  count
}

// Returns none if the region is out of memory.
pub fn Checked.allocate(edit self, stream: Int, asked: Int) -> ignorable Allocation? {
  size = asked.round_up(@memory.alignment)
  _ = @capacity_for(stream, asked)
  answer: Allocation? = @memory.allocate(stream, asked) catch :out_of_memory { none }
  if @plain.lowest_run(size, 0, one => @plain.is_after(stream, one.uses)) is some(start) {
    some(:ready(block)) = answer else panic("the bytes at {start} are safe")
    if (block.offset, block.size) != (start, size) { panic("{block.offset} should be {start}") }
    if block.allocator != id { panic("the block has the id {block.allocator}") }
    @plain.take_run(start, start + size)
    @blocks.push(block)
    return answer
  }

  awaited =
    @plain.lowest_run(size, @plain.newest_end, _ => true) else @plain.lowest_run(size, 0, _ => true)
  if awaited is some(start) {
    events = @plain.missing(@plain.known[stream], @plain.uses_of(start, start + size))
    if answer != :wait_for(events) { panic("the stream should wait for {events}") }
    @waits_offered += 1
  } else if answer is not none {
    panic("no {size} bytes in a row are free")
  }

  answer
}

// The largest size that `blocks[index]` could be given.
pub fn Checked.room_for(self, index: Int) -> Int {
  offset = @blocks[index].offset
  next = @plain.stretches[@plain.index_at(offset) + 1..].first_where(one => not one.is_free)
  (next?.start else @plain.end_of_last(_ => true)) - offset
}

// Replaces `blocks[index]`, if there's room.
pub fn Checked.extend(edit self, index: Int, asked: Int) {
  (block, most) = (@blocks[index], @room_for(index))
  size = max(asked.round_up(@memory.alignment), block.size)
  larger = @memory.extend(block, asked) catch :no_room(told) {
    if size <= most or told != most { panic("there's room for {most} bytes, and not {told}") }
    return
  }

  if size > most { panic("there's only room for {most} bytes") }
  if (larger.offset, larger.size, larger.allocator) != (block.offset, size, id) {
    panic("the block should have {size} bytes at {block.offset}")
  }

  if @memory.has(block) != (size == block.size) { panic("the old block has the wrong state") }
  if size > block.size { @plain.extend(block.offset, block.offset + size) }
  @blocks[index] = larger
}

// Waits first, if the use is refused.
pub fn Checked.use(edit self, stream: Int, blocks: [Block]) -> ignorable Event {
  var earlier = List.filled(@plain.known.size, 0)
  for block in blocks {
    add(edit earlier, @plain.stretches[@plain.index_at(block.offset)].earlier)
  }

  needed = @plain.missing(@plain.known[stream], earlier)
  if not needed.is_empty() {
    told: List<Event> = {
      _ = @memory.use(stream, blocks)
      []
    } catch :must_wait(events) {
      events
    }

    if told != needed { panic("the use should wait for {needed}, and not {told}") }
    for event in needed { @wait(stream, event) }
  }

  event = @queue(stream, blocks)
  @plain.up_to[event] = @plain.known[stream]
  @events.push(event)
  for block in blocks {
    @plain.stretches[@plain.index_at(block.offset)].uses[stream] = event.number
  }

  event
}

// Queues work that uses no block, and that no later call names.
pub fn Checked.keep_busy(edit self, stream: Int, count: Int) {
  for _ in 0..count { _ = @queue(stream, []) }
}

fn Checked.queue(edit self, stream: Int, blocks: [Block]) -> Event {
  @plain.known[stream][stream] += 1
  event = Event { stream, number: @plain.known[stream][stream], allocator: id }
  if @memory.use(stream, blocks) != event { panic("the work should be {event}") }
  event
}

// Frees `blocks[index]`, whose place the last block takes.
pub fn Checked.free(edit self, index: Int) {
  block = @blocks.swap_remove(index)
  @memory.free(block)
  @plain.stretches[@plain.index_at(block.offset)].is_free = true
}

pub fn Checked.wait(edit self, stream: Int, event: Event) {
  @memory.wait(stream, event)
  clock = @plain.clock_of(event)
  add(edit @plain.known[stream], clock)
}

pub fn Checked.complete(edit self, event: Event) {
  @memory.complete(event)
  clock = @plain.clock_of(event)
  for edit known in @plain.known { add(edit known, clock) }
  add(edit @plain.finished, clock)
}

pub fn Checked.grow(edit self, capacity: Int) {
  @memory.grow(capacity)
  @plain.move_end(capacity - capacity % @memory.alignment)
}

// Returns the problem, if it's refused.
pub fn Checked.shrink(edit self, capacity: Int) -> ignorable Problem? {
  (kept, end) = (capacity - capacity % @memory.alignment, @plain.end_of_last(_ => true))
  highest = @plain.end_of_last(one => not one.is_free)
  events = if kept < end { @plain.missing(@plain.finished, @plain.uses_of(kept, end)) } else { [] }
  expected: Problem? = if highest > capacity {
    :still_allocated(highest)
  } else if not events.is_empty() {
    :must_complete(events)
  } else {
    none
  }

  answer: Problem? = {
    @memory.shrink(capacity)
    none
  } catch problem {
    problem
  }

  if answer != expected { panic("the shrink to {capacity} gave the wrong answer") }
  if answer is none { @plain.move_end(kept) }
  answer
}

pub fn Checked.smallest_capacity(self) -> Int {
  smallest = @plain.end_of_last(one => not (one.is_free and covers(@plain.finished, one.uses)))
  if @memory.smallest_capacity() != smallest { panic("the smallest capacity is {smallest}") }
  smallest
}

// Returns none if no region would be large enough.
pub fn Checked.capacity_for(self, stream: Int, asked: Int) -> Capacities? {
  size = asked.round_up(@memory.alignment)
  at_once = @capacity_with_run(size, one => @plain.is_after(stream, one.uses))
  expected: Capacities? = if at_once <= 1 << 56 {
    Capacities { at_once, after_wait: @capacity_with_run(size, _ => true) }
  } else {
    none
  }

  answer: Capacities? = @memory.capacity_for(stream, asked) catch :out_of_memory { none }
  if answer != expected { panic("the capacities for {asked} bytes are wrong") }
  answer
}

fn Checked.capacity_with_run(self, size: Int, fits: fn(Stretch) -> Bool) -> Int {
  if @plain.lowest_run(size, 0, fits) is not none { return @memory.capacity }
  @plain.end_of_last(one => not (one.is_free and fits(one))) + size
}

// What a random job is like. Blocks have up to `largest` bytes, and most are far smaller. Waits and
// completions are for one of the last `lag` events, and each is that many calls in 100. So are
// resizes and extensions, which come on top of those.
pub data Job {
  largest: Int,
  lag: Int = 50,
  waits: Int = 10,
  completions: Int = 2,
  resizes: Int = 0,
  extensions: Int = 0,
}

// Grows for a request, or tries to shrink to somewhere near the highest block or the last busy
// byte.
fn Checked.resize(edit self, edit rng: random.Rng, job: Job) {
  if rng.below(2) == 0 {
    needed = @capacity_for(rng.below(@plain.known.size), 1 + rng.below(job.largest)) else return
    return @grow([needed.at_once, needed.after_wait][rng.below(2)])
  }

  (highest, smallest) = (@plain.end_of_last(one => not one.is_free), @smallest_capacity())
  near = [highest, rng.between(highest, smallest), smallest][rng.below(3)]
  capacity = (near + rng.between(-1, 2 * @memory.alignment)).clamp(0, @memory.capacity)
  if @shrink(capacity) is some(:must_complete(events)) and rng.below(4) == 0 {
    for event in events { @complete(event) }
    if @shrink(capacity) is not none { panic("the completions weren't enough") }
  }
}

// Asks for a little more than a block has, for about all of its room, or for anything up to that.
fn Checked.extend_any(edit self, edit rng: random.Rng, job: Job) {
  index = rng.below(@blocks.size)
  most = @room_for(index)
  little_more = @blocks[index].size + rng.below(1 + job.largest / 64)
  @extend(index, [little_more, most + rng.below(2), 1 + rng.below(most)][rng.below(3)])
}

// Makes random calls, which steer the number of blocks toward `goal`.
pub fn Checked.run(edit self, edit rng: random.Rng, job: Job, goal: Int, calls: Int) {
  for _ in 0..calls {
    if job.resizes > 0 and rng.below(100) < job.resizes { @resize(edit rng, job) }
    if job.extensions > 0 and @blocks.size > 0 and rng.below(100) < job.extensions {
      @extend_any(edit rng, job)
    }

    stream = rng.below(@plain.known.size)
    choice = rng.below(100)
    if choice < job.waits + job.completions {
      event = rng.choice(@events.last_items(job.lag)) else continue
      if choice < job.waits { @wait(stream, event) } else { @complete(event) }
    } else if choice >= 70 {
      @use(stream, List.filled_by(rng.below(4), _ => rng.choice(@blocks)).filter_map(one => one))
    } else if @blocks.size > 0 and rng.below(4) < (if @blocks.size < goal { 1 } else { 3 }) {
      index = rng.below(@blocks.size)
      if rng.below(4) > 0 { @use(stream, [@blocks[index]]) }
      @free(index)
    } else {
      size = 1 + rng.below(max(job.largest >> [0, 3, 5, 5, 6, 6, 6, 6][rng.below(8)], 1))
      if @allocate(stream, size) is some(:wait_for(events)) and rng.below(2) == 0 {
        for event in events { @wait(stream, event) }
        if @allocate(stream, size) is not some(:ready(_)) { panic("the wait wasn't enough") }
      }
    }
  }
}

// Frees and completes everything, after which the whole region has to fit in one block.
pub fn Checked.finish(edit self) {
  while @blocks.size > 0 { @free(@blocks.size - 1) }
  for stream in 0..@plain.known.size { @complete(@use(stream, [])) }
  usable = @memory.capacity - @memory.capacity % @memory.alignment
  if @smallest_capacity() > 0 { panic("some bytes are still busy") }
  if usable > 0 and @allocate(0, usable) is not some(:ready(_)) { panic("some bytes were lost") }
}
