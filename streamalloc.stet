// Shares one region of bytes among streams, which are queues that each run their work in order. A
// block can be freed while work that uses it is still queued. Its bytes then go only to a stream
// that's sure to run after that work.
//
// The allocator deals in offsets, and never touches the bytes or runs any work. It knows only what
// the caller reports with `use`, `free`, `wait` and `complete`.

pub module

import ./general { General }
import ./packed/packed { Packed }
import ./timeline

// The end of one piece of work, as `Event { stream, number }`. Each stream numbers its work from 1.
pub type Event = timeline.Event

pub type Positive = Size where it >= 1

// The bytes `offset..offset + size`. Use a block only with the allocator that it came from.
pub type Block { pub readonly offset: Int, pub readonly size: Int, slot: Int, serial: Int }

Block is Equal

// Either a block that's safe for the stream, or the events that would make one safe. To get that
// block, report each event to `wait` or to `complete`, and ask again.
pub type Allocation = ready(Block) | wait_for(List<Event>)

// A call that fails has changed nothing.
pub type Problem =
  | out_of_memory
  | must_wait(List<Event>)
  | not_allocated(Block)
  | bad_size(Int)
  | unknown_stream(Int)
  | unknown_event(Event)

Problem is Shown {
  fn text(self) -> Text {
    match self {
      :out_of_memory => "no stretch of free bytes is large enough"
      :must_wait(events) => "the stream first has to wait for {events}"
      :not_allocated(block) => "the block at offset {block.offset} isn't allocated"
      :bad_size(size) => "a block can't have {size} bytes"
      :unknown_stream(stream) => "there's no stream {stream}"
      :unknown_event(event) => "stream {event.stream} hasn't queued work number {event.number}"
    }
  }
}

// An allocated block. A vacant slot's serial is `vacant`, and its offset is the next vacant slot.
type Slot { offset: Int, size: Int, serial: Int }

const vacant = -1

// Both give the same answers. The packed one is used for as long as everything fits it.
type Engine = packed(Packed) | general(General)

spec fn Engine.streams(self) -> Int {
  match self {
    :packed(fast) => fast.order.streams
    :general(slow) => slow.timeline.streams
  }
}

pub type Allocator {
  pub readonly capacity: Size,
  pub readonly alignment: Positive,
  pub readonly allocated_bytes: Int = 0,
  streams: Positive,
  engine: Engine,
  slots: List<Slot> = [],
  next_slot: Int = 0,  // The first vacant slot, or else `slots.size`.

  // Tells a freed block from a later one in the same slot.
  next_serial: Int = 0,

  // Where the search for a wait starts, which is after the newest block. Buffers that are reused in
  // turn then wait for the oldest of them, and not always for the lowest.
  cursor: Int = 0,
}
  claim @engine.streams() == @streams

// The streams are numbered from 0. Each block's offset and size are multiples of `alignment`.
pub fn Allocator.new(capacity: Size, streams: Positive, alignment: Positive = 1) -> Allocator {
  engine: Engine = match Packed(capacity, streams, alignment) {
    some(fast) => :packed(fast)
    none => :general(General(capacity, streams))
  }

  Allocator { capacity, alignment, streams, engine }
}

// Finds at least `size` bytes for a stream: the lowest that are safe for it, or else a wait. A wait
// reserves nothing. If no wait could help until more is freed, this fails with `:out_of_memory`.
pub fn Allocator.allocate(edit self, stream: Int, size: Int) -> Allocation fails Problem {
  if not @has_stream(stream) { fail :unknown_stream(stream) }
  if size < 1 { fail :bad_size(size) }
  if size > @capacity { fail :out_of_memory }

  rounded = size.round_up(@alignment)
  slot = @next_slot
  taken = match edit @engine {
    :packed(fast) => fast.take_safe(stream, rounded, slot)
    :general(slow) => slow.take_safe(stream, rounded, slot)
  }

  offset = taken else return :wait_for(@wait_for_run(stream, rounded) else fail :out_of_memory)
  if slot == @slots.size {
    @slots.push(Slot { offset: slot + 1, size: 0, serial: vacant })
  }

  serial = @next_serial
  @next_slot = replace(edit @slots[slot], Slot { offset, size: rounded, serial }).offset
  @next_serial += 1
  @allocated_bytes += rounded
  @cursor = offset + rounded
  :ready(Block { offset, size: rounded, slot, serial })
}

// Reports one piece of work on a stream, with the blocks that it uses, if any, and returns the
// event of its end. Call this before you queue the work, because it fails with `:must_wait` if the
// stream could overtake the uses that a block's bytes had before it was allocated. That never
// happens on the stream that the block was allocated for.
pub fn Allocator.use(edit self, stream: Int, blocks: [Block]) -> ignorable Event fails Problem {
  if not @has_stream(stream) { fail :unknown_stream(stream) }
  for block in blocks {
    if not @has(block) { fail :not_allocated(block) }
  }

  queued = match edit @engine {
    :packed(fast) => fast.use(stream, blocks.size, index => blocks[index].slot)
    :general(slow) => slow.use(stream, blocks.size, index => blocks[index].slot)
  }

  number = queued else fail :must_wait(@wait_for_use(stream, blocks))
  @widen_if_outgrown()
  Event { stream, number }
}

// Gives a block back. The work that uses it needn't have run, but it must all have been reported.
pub fn Allocator.free(edit self, block: Block) fails Problem {
  if not @has(block) { fail :not_allocated(block) }
  match edit @engine {
    :packed(fast) => fast.free(block.offset, block.offset + block.size, block.slot)
    :general(slow) => slow.free(block.offset, block.offset + block.size, block.slot)
  }

  @widen_if_outgrown()
  @slots[block.slot] = Slot { offset: @next_slot, size: 0, serial: vacant }
  @next_slot = block.slot
  @allocated_bytes -= block.size
}

// Reports that whatever is queued on a stream from now on starts only after the event.
pub fn Allocator.wait(edit self, stream: Int, event: Event) fails Problem {
  if not @has_stream(stream) { fail :unknown_stream(stream) }
  is_known = match edit @engine {
    :packed(fast) => fast.wait(stream, event)
    :general(slow) => slow.wait(stream, event)
  }

  if not is_known { fail :unknown_event(event) }
}

// Reports that an event has happened, and so has the work before it on its stream and all that
// this work waited for. The allocator keeps a little for each event and wait until then.
pub fn Allocator.complete(edit self, event: Event) fails Problem {
  is_known = match edit @engine {
    :packed(fast) => fast.complete(event)
    :general(slow) => slow.complete(event)
  }

  if not is_known { fail :unknown_event(event) }
}

// Whether a block is still allocated.
pub fn Allocator.has(self, block: Block) -> Bool {
  @slots.get(block.slot) == Slot { offset: block.offset, size: block.size, serial: block.serial }
}

fn Allocator.has_stream(self, stream: Int) -> Bool { 0 <= stream < @streams }

fn Allocator.wait_for_run(edit self, stream: Int, size: Int) -> List<Event>? {
  match edit @engine {
    :packed(fast) => fast.wait_for_run(stream, size, @cursor)
    :general(slow) => slow.wait_for_run(stream, size, @cursor)
  }
}

fn Allocator.wait_for_use(self, stream: Int, blocks: [Block]) -> List<Event> {
  slots = blocks.map(block => block.slot)
  match @engine {
    :packed(fast) => fast.wait_for_use(stream, slots)
    :general(slow) => slow.wait_for_use(stream, slots)
  }
}

inline fn Allocator.widen_if_outgrown(edit self) {
  if @engine is :packed(fast) and fast.is_outgrown { @engine = :general(fast.widened(@capacity)) }
}
