// Shares one region of bytes among streams, which are queues that each run their work in order. A
// block can be freed while work that uses it is still queued. Its bytes then go only to a stream
// that's sure to run after that work.
//
// The allocator deals in offsets, and never touches the bytes or runs any work. It knows only what
// the caller reports with `use`, `free`, `wait` and `complete`.

pub module

import ./clocks { ClockTable }
import ./free_space { FreeSpace }
import ./timeline { Timeline }

// The end of one piece of work, as `Event { stream, number }`. Each stream numbers its work from 1.
pub type Event = timeline.Event

pub type Positive = Size where it >= 1

// The bytes `offset..offset + size`. Use a block only with the allocator that it came from.
pub type Block { pub readonly offset: Int, pub readonly size: Int, slot: Int, serial: Int }

Block is Equal

// Either a block that's safe for the stream, or the events that would make one safe. To get that
// block, report each event to `wait` or to `complete`, and ask again.
pub type Allocation = ready(Block) | wait_for(List<Event>)

// A call that fails has changed nothing.
pub type Problem =
  | out_of_memory
  | must_wait(List<Event>)
  | not_allocated(Block)
  | bad_size(Int)
  | unknown_stream(Int)
  | unknown_event(Event)

Problem is Shown {
  fn text(self) -> Text {
    match self {
      :out_of_memory => "no stretch of free bytes is large enough"
      :must_wait(events) => "the stream first has to wait for {events}"
      :not_allocated(block) => "the block at offset {block.offset} isn't allocated"
      :bad_size(size) => "a block can't have {size} bytes"
      :unknown_stream(stream) => "there's no stream {stream}"
      :unknown_event(event) => "stream {event.stream} hasn't queued work number {event.number}"
    }
  }
}

pub type Allocator {
  pub readonly capacity: Size,
  pub readonly alignment: Positive,
  pub readonly allocated_bytes: Int = 0,
  timeline: Timeline,
  space: FreeSpace,

  // A slot holds an allocated block, and has a row in each table. `earlier_uses` is the work that
  // touched its bytes before it was handed out, and `all_uses` adds the work since.
  slots: List<Block?> = [],
  earlier_uses: ClockTable,
  all_uses: ClockTable,
  vacant_slots: List<Int> = [],

  // Tells a freed block from a later one in the same slot.
  next_serial: Int = 0,

  // Where the search for a wait starts, which is after the newest block. Buffers that are reused in
  // turn then wait for the oldest of them, and not always for the lowest.
  cursor: Int = 0,
  restriction: List<Int>,  // Scratch space for one clock.
}

// The streams are numbered from 0. Each block's offset and size are multiples of `alignment`.
pub fn Allocator.new(capacity: Size, streams: Positive, alignment: Positive = 1) -> Allocator {
  order = Timeline(streams)
  Allocator {
    capacity,
    alignment,
    space: FreeSpace(capacity, order),
    timeline: order,
    earlier_uses: ClockTable(streams),
    all_uses: ClockTable(streams),
    restriction: List.filled(streams, 0),
  }
}

// Finds at least `size` bytes for a stream: the lowest that are safe for it, or else a wait. A wait
// reserves nothing. If no wait could help until more is freed, this fails with `:out_of_memory`.
pub fn Allocator.allocate(edit self, stream: Int, size: Int) -> Allocation fails Problem {
  if not @timeline.has_stream(stream) { fail :unknown_stream(stream) }
  if size < 1 { fail :bad_size(size) }
  if size > @capacity { fail :out_of_memory }

  rounded = size.round_up(@alignment)
  @restriction.fill(0)
  offset = @space.take_safe(stream, rounded, edit @restriction) else {
    needed = @space.restriction_of_run(rounded, @cursor) else fail :out_of_memory
    return :wait_for(@timeline.missing(stream, needed))
  }

  // The search trusts its index, so this checks its answer against the clocks themselves.
  if not clocks.covers(@timeline.clock(stream), @restriction) { panic("the block isn't safe") }

  block = Block { offset, size: rounded, slot: @take_slot(), serial: @next_serial }
  @slots[block.slot] = block
  @earlier_uses.row(block.slot).copy_from(@restriction)
  @all_uses.row(block.slot).copy_from(@restriction)
  @next_serial += 1
  @allocated_bytes += rounded
  @cursor = offset + rounded
  :ready(block)
}

// Reports one piece of work on a stream, with the blocks that it uses, if any, and returns the
// event of its end. Call this before you queue the work, because it fails with `:must_wait` if the
// stream could overtake the uses that a block's bytes had before it was allocated. That never
// happens on the stream that the block was allocated for.
pub fn Allocator.use(edit self, stream: Int, blocks: [Block]) -> ignorable Event fails Problem {
  if not @timeline.has_stream(stream) { fail :unknown_stream(stream) }
  @restriction.fill(0)
  for block in blocks {
    if not @has(block) { fail :not_allocated(block) }
    clocks.merge(edit @restriction, @earlier_uses.row(block.slot))
  }

  if not clocks.covers(@timeline.clock(stream), @restriction) {
    fail :must_wait(@timeline.missing(stream, @restriction))
  }

  event = @timeline.submit(stream)
  for block in blocks { @all_uses.row(block.slot)[stream] = event.number }
  event
}

// Gives a block back. The work that uses it needn't have run, but it must all have been reported.
pub fn Allocator.free(edit self, block: Block) fails Problem {
  if not @has(block) { fail :not_allocated(block) }
  @space.add(block.offset, block.offset + block.size, @all_uses.row(block.slot), @timeline)
  @slots[block.slot] = none
  @vacant_slots.push(block.slot)
  @allocated_bytes -= block.size
}

// Reports that whatever is queued on a stream from now on starts only after the event.
pub fn Allocator.wait(edit self, stream: Int, event: Event) fails Problem {
  if not @timeline.has_stream(stream) { fail :unknown_stream(stream) }
  if not @timeline.has_event(event) { fail :unknown_event(event) }
  @timeline.wait(stream, event)
  @space.after_wait(stream, @timeline)
}

// Reports that an event has happened, and so has the work before it on its stream and all that
// this work waited for. The allocator keeps a little for each event and wait until then.
pub fn Allocator.complete(edit self, event: Event) fails Problem {
  if not @timeline.has_event(event) { fail :unknown_event(event) }
  @timeline.complete(event)
  @space.after_completion(@timeline)
}

// Whether a block is still allocated.
pub fn Allocator.has(self, block: Block) -> Bool {
  block.slot < @slots.size and @slots[block.slot] == block
}

fn Allocator.take_slot(edit self) -> Int {
  if @vacant_slots.pop() is some(slot) { return slot }
  @slots.push(none)
  @earlier_uses.grow_to(@slots.size)
  @all_uses.grow_to(@slots.size)
  @slots.size - 1
}
