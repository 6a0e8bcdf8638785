// Shares one region of bytes among streams, which are queues that each run their work in order. A
// block can be freed while work that uses it is still queued. Its bytes then go only to a stream
// that's sure to run after that work.
//
// The allocator deals in offsets, and never touches the bytes or runs any work. It knows only what
// the caller reports with `use`, `free`, `wait` and `complete`. The region's end moves only when
// the caller says so, with `grow` and `shrink`.
//
// When `allocate` or `extend` makes a block, each use of any of its bytes becomes a use of them
// all. So a wait or a refused shrink can name work that never touched the bytes in question.

pub module

import ./engine { Engine }
import ./history { History }
import ./slots { Slots }
import ./snapshots { Snapshot }
import ./timeline

// The end of one piece of work, in the allocator whose id is `allocator`. Each stream numbers its
// work from 1.
pub data Event { stream: Int, number: Int, allocator: Int = 0 }

// An event prints as it's written, so an id of 0 is left out.
Event is Shown {
  fn text(self) -> LogLine {
    if @allocator == 0 { return "Event \{ stream: {@stream}, number: {@number} }" }
    "Event \{ stream: {@stream}, number: {@number}, allocator: {@allocator} }"
  }
}

// The engines and the history only ever see one allocator's events, so theirs have no id.
fn Event.without_id(self) -> timeline.Event {
  claim result.stream == @stream and result.number == @number

  timeline.Event { stream: @stream, number: @number }
}

fn with_id(events: [timeline.Event], allocator: Int) -> List<Event> {
  events.map(event => Event { stream: event.stream, number: event.number, allocator })
}

pub type Positive = Size where it >= 1

const max_capacity = 1 << 56

// The bytes of a region that can be handed out.
fn whole_units(capacity: Size, alignment: Positive) -> Size { capacity - capacity % alignment }

// The bytes `offset..offset + size` of the allocator whose id is `allocator`.
pub type Block = slots.Block

// Either a block that's safe for the stream, or the events that would make one safe. To get that
// block, report each event to `wait` or to `complete`, and ask again.
pub type Allocation = ready(Block) | wait_for(List<Event>)

// The smallest capacities at which a request would get a block, and either a block or a wait.
pub data Capacities { at_once: Size, after_wait: Size }

// A call that fails has changed nothing.
pub type Problem =
  | out_of_memory
  | no_room(Int)  // The largest size that the block could be given.
  | must_wait(List<Event>)
  | must_complete(List<Event>)
  | still_allocated(Int)  // Where the highest block ends.
  | not_allocated(Block)
  | bad_size(Int)
  | bad_capacity(Int)
  | unknown_stream(Int)
  | unknown_event(Event)
  | wrong_allocator(Int)  // The id of the block or event that was passed in.

Problem is Shown {
  fn text(self) -> Text {
    match self {
      :out_of_memory => "no stretch of free bytes is large enough"
      :no_room(most) => "the block has room for only {most} bytes"
      :must_wait(events) => "the stream first has to wait for {events}"
      :must_complete(events) => "the bytes are busy until {events} complete"
      :still_allocated(end) => "a block that ends at {end} is still allocated"
      :not_allocated(block) => "the block at offset {block.offset} isn't allocated"
      :bad_size(size) => "a block can't have {size} bytes"
      :bad_capacity(capacity) => "this call can't make the region {capacity} bytes"
      :unknown_stream(stream) => "there's no stream {stream}"
      :unknown_event(event) => "stream {event.stream} hasn't queued work number {event.number}"
      :wrong_allocator(id) => "the block or event belongs to allocator {id}"
    }
  }
}

// It's unique because a copy would hand out the same bytes. See `duplicate`.
pub unique type Allocator {
  pub readonly id: Int,
  pub readonly capacity: Size,
  pub readonly alignment: Positive,
  pub readonly allocated_bytes: Int = 0,
  streams: Positive,
  engine: Engine,
  slots: Slots,

  // Where the search for a wait starts, which is after the newest block. Buffers that are reused in
  // turn then wait for the oldest of them, and not always for the lowest. It may be past the
  // region's end, or inside a block that has been extended.
  cursor: Int = 0,
  history: ProofOnly<History>,
}
  claim @engine.is_for(@capacity, @streams, @alignment) and @slots.allocator == @id
  claim every method { @id == old @id }
  claim every method except [grow, shrink] { @capacity == old @capacity }

  // No call leaves the packed engine in charge once it has found that it's outgrown.
  claim not @engine.is_outgrown()

  // No two blocks share a byte.
  claim every block: Block, other: Block, offset: Int {
    if @slots.has(block) and @slots.has(other) and block.has(offset) and other.has(offset) {
      block == other
    }
  }

  // No byte is lost: each is either free or in a block, and never both.
  claim every offset in 0..@capacity - @capacity % @alignment {
    @engine.is_free(offset) or any block: Block { @slots.has(block) and block.has(offset) }
  }
  claim every block: Block, offset: Int {
    if @slots.has(block) and block.has(offset) { not @engine.is_free(offset) }
  }

  // Nothing is outside the region's whole units.
  claim every offset: Int {
    if @engine.is_free(offset) { 0 <= offset < @capacity - @capacity % @alignment }
  }
  claim every block: Block {
    if @slots.has(block) {
      0 <= block.offset < block.offset + block.size <= @capacity - @capacity % @alignment
    }
  }

  // The packed engine can only take back whole units.
  claim every block: Block {
    if @slots.has(block) and @engine is :packed(_) {
      block.offset % @alignment == 0 and (block.offset + block.size) % @alignment == 0
    }
  }

  // The engine's clocks say no more than the waits and completions imply.
  claim @history.streams == @streams
  claim every stream in 0..@streams { @engine.queued(stream) == @history.queued(stream) }
  claim every snapshot: Snapshot {
    if @history.leads_to(snapshot) { @engine.agrees_with(snapshot) }
  }

  // No use of a byte is forgotten while it could still matter, whether the byte is free or has gone
  // to another block since, alone or merged with others.
  claim every used: Block, offset: Int, snapshot: Snapshot {
    if @history.leads_to(snapshot) and @history.is_busy(used, snapshot) and used.has(offset) {
      if @engine.is_free(offset) { @engine.is_held_up(offset, snapshot) }
    }
  }
  claim every used: Block, offset: Int, snapshot: Snapshot, block: Block {
    if @history.leads_to(snapshot) and @history.is_busy(used, snapshot) and used.has(offset) {
      if @slots.has(block) and block.has(offset) {
        @engine.awaits_any(block.slot, snapshot)
          and (block.continues(used) or @engine.awaits_earlier(block.slot, snapshot))
      }
    }
  }

  // No work can touch a byte that has been given back. So it's safe for every stream if it returns.
  claim every used: Block, offset: Int, snapshot: Snapshot {
    if @history.leads_to(snapshot) and @history.is_busy(used, snapshot) and used.has(offset) {
      0 <= offset < @capacity - @capacity % @alignment
    }
  }

  // A new block is never taken for one that was used before.
  claim every block: Block {
    if @history.has_used(block) { block.serial < @slots.next_serial }
  }

// The streams are numbered from 0. Each block's offset and size are multiples of `alignment`.
// An allocator needs an `id` that no other has had whose blocks or events may still turn up, so one
// that replaces another needs a new id.
pub fn Allocator.new(
  capacity: Size,
  streams: Positive,
  alignment: Positive = 1,
  id: Int = 0,
) -> Allocator {
  claim result.id == id
  claim result.capacity == capacity and result.streams == streams and result.alignment == alignment
  claim every block: Block { not result.has(block) }
  claim identical(result.history, History { streams })

  Allocator {
    id,
    capacity,
    alignment,
    streams,
    engine: Engine(whole_units(capacity, alignment), streams, alignment),
    slots: Slots(id),
    history: proof_only(History { streams }),
  }
}

// A copy with the same id, blocks and answers, for trying calls on. Only one of the two may drive a
// device, since both hand out the same bytes.
pub fn Allocator.duplicate(self) -> Allocator {
  claim identical(result, self)

  Allocator {
    id: @id,
    capacity: @capacity,
    alignment: @alignment,
    allocated_bytes: @allocated_bytes,
    streams: @streams,
    engine: @engine,
    slots: @slots,
    cursor: @cursor,
    history: @history,
  }
}

// Finds at least `size` bytes for a stream: the lowest that are safe for it, or else a wait. A wait
// reserves nothing. If no wait could help until more is freed or the region grows, this fails with
// `:out_of_memory`.
pub fn Allocator.allocate(edit self, stream: Int, size: Int) -> Allocation fails Problem {
  // A block is large enough and new, and the others stay allocated.
  claim if succeeds and result is :ready(block) {
    size <= block.size < size + @alignment
      and not (old self).has(block)
      and every other: Block { @has(other) == ((old self).has(other) or other == block) }
  } else {
    identical(self, Allocator { ..old self, engine: @engine })
  }

  // Whatever it gives out has this allocator's id.
  claim if succeeds {
    match result {
      :ready(block) => block.allocator == @id
      :wait_for(events) => every event in events { event.allocator == @id }
    }
  }

  // It's a new buffer, and the stream is sure to run after every use that any of its bytes has ever
  // had.
  claim identical(@history, old @history)
  claim if succeeds and result is :ready(block) {
    (every used: Block {
      if @history.has_used(used) { used.serial != block.serial }
    }) and not @history.could_overtake(stream, block)
  }

  if not @has_stream(stream) { fail :unknown_stream(stream) }
  if size < 1 { fail :bad_size(size) }
  if size > @capacity { fail :out_of_memory }  // Rounding it up could overflow.
  rounded = size.round_up(@alignment)
  if rounded > @capacity { fail :out_of_memory }

  found = @engine.take_safe(stream, rounded, @slots.next_slot)
  @engine.hand_over_if_outgrown()
  offset = found else {
    events = @engine.wait_for_run(stream, rounded, @cursor) else fail :out_of_memory
    return :wait_for(with_id(events, @id))
  }

  prove (old @engine).is_free(offset) and (old @engine).is_free(offset + rounded - 1)
  @allocated_bytes += rounded
  @cursor = offset + rounded
  :ready(@slots.add(offset, rounded))
}

// Makes a block at least `size` bytes where it stands, and returns the block that replaces it. It's
// still the same buffer, with the same uses. Other blocks' work may still be queued on the added
// bytes, so touch them only in work that `use` has accepted.
pub fn Allocator.extend(edit self, block: Block, size: Int) -> Block fails Problem {
  claim if block.allocator != @id {
    fails :wrong_allocator(block.allocator)
  } else if not (old self).has(block) {
    fails :not_allocated(block)
  } else if size < 1 {
    fails :bad_size(size)
  } else if size <= block.size {
    succeeds and result == block
  } else {
    (succeeds and size <= result.size < size + @alignment) or fails :no_room(_)
  }

  claim if fails or size <= block.size { identical(self, old self) }
  claim identical(@history, old @history) and @cursor == old @cursor

  // The block stays where it is and replaces the old one, and the others stay allocated.
  claim if succeeds {
    result.offset == block.offset
      and result.allocator == @id
      and result.continues(block)
      and @allocated_bytes == old @allocated_bytes + result.size - block.size
      and every other: Block {
        @has(other) == (((old self).has(other) and other != block) or other == result)
      }
  }

  if not @has(block) { fail @problem_with(block) }
  if size < 1 { fail :bad_size(size) }
  if size <= block.size { return block }

  // The size is cut to the region's first, since rounding it up could overflow.
  wanted = min(size, whole_units(@capacity, @alignment) - block.offset).round_up(@alignment)
  end = block.offset + block.size
  reached = @engine.end_of_free(end, block.offset + wanted)
  if reached - block.offset < size { fail :no_room(reached - block.offset) }

  @engine.extend(end, block.offset + wanted, block.slot)
  @allocated_bytes += wanted - block.size
  @slots.extend(block, wanted)
}

// Reports one piece of work on a stream, with the blocks that it uses, if any, and returns the
// event of its end. Call this before you queue the work, because it fails with `:must_wait` if the
// stream could overtake the uses that a block's bytes had before they were its own. On the stream
// that the block was allocated for, that can only happen once it has been extended.
pub fn Allocator.use(edit self, stream: Int, blocks: [Block]) -> ignorable Event fails Problem {
  claim if fails { identical(self, old self) }
  claim identical(@slots, old @slots)
  claim if succeeds {
    result.stream == stream
      and result.number == (old @history).queued(stream) + 1
      and identical(@history, (old @history).with_work(stream, blocks))
  }

  // The work is sure to run after every use that its bytes had as part of other buffers.
  claim if succeeds {
    every block in blocks {
      @has(block) and not (old @history).could_overtake(stream, block)
    }
  }

  // Whatever it gives out has this allocator's id.
  claim if succeeds { result.allocator == @id }
  claim if fails :must_wait(events) {
    every event in events { event.allocator == @id }
  }

  // An unknown stream comes first, then the first bad block, and a needed wait last.
  claim if not 0 <= stream < @streams {
    fails :unknown_stream(stream)
  } else if blocks.first_where(block => not (old self).has(block)) is some(bad) {
    if bad.allocator == @id {
      fails :not_allocated(bad)
    } else {
      fails :wrong_allocator(bad.allocator)
    }
  } else {
    succeeds or fails :must_wait(_)
  }

  if not @has_stream(stream) { fail :unknown_stream(stream) }
  for block in blocks {
    if not @has(block) { fail @problem_with(block) }
  }

  number = @engine.use(stream, blocks.size, index => blocks[index].slot) else {
    events = @engine.wait_for_use(stream, blocks.map(block => block.slot))
    fail :must_wait(with_id(events, @id))
  }

  @engine.hand_over_if_outgrown()
  @history = proof_only(@history.with_work(stream, blocks))
  Event { stream, number, allocator: @id }
}

// Gives a block back. The work that uses it needn't have run, but it must all have been reported.
pub fn Allocator.free(edit self, block: Block) fails Problem {
  claim succeeds == (old self).has(block) and (succeeds or identical(self, old self))
  claim every other: Block { @has(other) == ((old self).has(other) and other != block) }
  claim identical(@history, old @history)
  claim if block.allocator == @id {
    succeeds or fails :not_allocated(block)
  } else {
    fails :wrong_allocator(block.allocator)
  }

  if not @has(block) { fail @problem_with(block) }
  @engine.free(block.offset, block.offset + block.size, block.slot)
  @engine.hand_over_if_outgrown()
  @slots.remove(block)
  @allocated_bytes -= block.size
}

// Reports that whatever is queued on a stream from now on starts only after the event.
pub fn Allocator.wait(edit self, stream: Int, event: Event) fails Problem {
  claim if fails { identical(self, old self) }
  claim identical(@slots, old @slots)
  claim if not 0 <= stream < @streams {
    fails :unknown_stream(stream)
  } else if event.allocator != @id {
    fails :wrong_allocator(event.allocator)
  } else if not (old @history).has_event(event.without_id()) {
    fails :unknown_event(event)
  } else {
    succeeds and identical(@history, (old @history).with_wait(stream, event.without_id()))
  }

  if not @has_stream(stream) { fail :unknown_stream(stream) }
  if event.allocator != @id { fail :wrong_allocator(event.allocator) }
  if not @engine.wait(stream, event.without_id()) { fail :unknown_event(event) }
  @history = proof_only(@history.with_wait(stream, event.without_id()))
}

// Reports that an event has happened, and so has the work before it on its stream and all that
// this work waited for. The allocator keeps a little for each event and wait until then.
pub fn Allocator.complete(edit self, event: Event) fails Problem {
  claim if fails { identical(self, old self) }
  claim identical(@slots, old @slots)
  claim if event.allocator != @id {
    fails :wrong_allocator(event.allocator)
  } else if not (old @history).has_event(event.without_id()) {
    fails :unknown_event(event)
  } else {
    succeeds and identical(@history, (old @history).with_completion(event.without_id()))
  }

  if event.allocator != @id { fail :wrong_allocator(event.allocator) }
  if not @engine.complete(event.without_id()) { fail :unknown_event(event) }
  @history = proof_only(@history.with_completion(event.without_id()))
}

// Makes the region exactly this large. Map the new bytes first, since any stream may have them at
// once.
pub fn Allocator.grow(edit self, capacity: Int) fails Problem {
  claim if old @capacity <= capacity <= 1 << 56 {
    succeeds and @capacity == capacity
  } else {
    fails :bad_capacity(capacity)
  }

  claim if fails or capacity == old @capacity { identical(self, old self) }
  claim identical(self, Allocator { ..old self, capacity: @capacity, engine: @engine })

  if not @capacity <= capacity <= max_capacity { fail :bad_capacity(capacity) }
  @engine.grow(whole_units(@capacity, @alignment), whole_units(capacity, @alignment))
  @capacity = capacity
}

// Makes the region exactly this large, if no block has the bytes above that and all of their uses
// are known to be complete. A unit that the new end cuts counts among them. Unmap them afterward.
pub fn Allocator.shrink(edit self, capacity: Int) fails Problem {
  claim if 0 <= capacity <= old @capacity {
    (succeeds and @capacity == capacity) or fails :still_allocated(_) or fails :must_complete(_)
  } else {
    fails :bad_capacity(capacity)
  }

  claim if fails { identical(self, old self) }
  claim if capacity == old @capacity { succeeds and identical(self, old self) }
  claim identical(self, Allocator { ..old self, capacity: @capacity, engine: @engine })

  // No block has a byte that's given back, and every use that the byte has ever had is complete.
  claim if succeeds {
    every offset in capacity - capacity % @alignment..old @capacity {
      not (old @history).could_touch(offset)
        and every block: Block { not ((old self).has(block) and block.has(offset)) }
    }
  }

  // Whatever it gives out has this allocator's id.
  claim if fails :must_complete(events) {
    every event in events { event.allocator == @id }
  }

  if not 0 <= capacity <= @capacity { fail :bad_capacity(capacity) }
  (kept, end) = (whole_units(capacity, @alignment), whole_units(@capacity, @alignment))
  if kept < end {
    smallest = @engine.start_of_idle(end)
    if kept < smallest {
      highest = @engine.start_of_free(end)
      if kept < highest { fail :still_allocated(highest) }
      fail :must_complete(with_id(@engine.unfinished(kept, end), @id))
    }

    // An engine can't take bytes from the middle of a piece, so the idle ones all go, and those
    // that are kept come back as one.
    @engine.give_back(smallest, end)
    @engine.grow(smallest, kept)
  }

  @capacity = capacity
}

// The smallest capacity that `shrink` would accept now.
pub fn Allocator.smallest_capacity(self) -> Size {
  @engine.start_of_idle(whole_units(@capacity, @alignment))
}

// How far the region has to grow for a request, if at all. It fails with `:out_of_memory` if no
// region could be large enough to give it a block at once.
pub fn Allocator.capacity_for(self, stream: Int, size: Int) -> Capacities fails Problem {
  claim if not 0 <= stream < @streams {
    fails :unknown_stream(stream)
  } else if size < 1 {
    fails :bad_size(size)
  } else {
    succeeds or fails :out_of_memory
  }

  claim if succeeds {
    result.at_once >= @capacity and result.after_wait >= @capacity
  }

  if not @has_stream(stream) { fail :unknown_stream(stream) }
  if size < 1 { fail :bad_size(size) }
  if size > max_capacity { fail :out_of_memory }  // Rounding it up could overflow.
  rounded = size.round_up(@alignment)
  if rounded > max_capacity { fail :out_of_memory }

  needed = @engine.needed_ends(stream, rounded, whole_units(@capacity, @alignment))
  if needed.at_once > max_capacity { fail :out_of_memory }
  Capacities {
    at_once: max(needed.at_once, @capacity),
    after_wait: max(needed.after_wait, @capacity),
  }
}

// Whether a block is this allocator's, and is still allocated.
pub fn Allocator.has(self, block: Block) -> Bool {
  claim if result { block.allocator == @id }

  @slots.has(block)
}

// No block is accepted on two devices, since `free` and `use` take only those that `has` finds.
pub proof fn no_block_has_two_allocators(first: Allocator, second: Allocator, block: Block) {
  require first.id != second.id
  claim not (first.has(block) and second.has(block))
}

fn Allocator.has_stream(self, stream: Int) -> Bool { 0 <= stream < @streams }

// Why a block that this allocator doesn't have is refused.
fn Allocator.problem_with(self, block: Block) -> Problem {
  if block.allocator == @id { :not_allocated(block) } else { :wrong_allocator(block.allocator) }
}
