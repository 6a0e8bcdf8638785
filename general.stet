// Keeps track of which bytes are safe for which stream, in a region of any size with any number of
// streams and free pieces.
//
// The caller has checked each stream, event and block, and names an allocated block by its slot.

import ./clocks { ClockTable }
import ./free_space { FreeSpace }
import ./timeline { Event, Timeline }

pub type General {
  timeline: Timeline,
  space: FreeSpace,

  // Each slot has a row in both tables. `earlier_uses` is the work that touched its block's bytes
  // before it was handed out, and `all_uses` adds the work since.
  earlier_uses: ClockTable,
  all_uses: ClockTable,
  restriction: List<Int>,  // Scratch space for one clock.
}

pub fn General.new(capacity: Size, streams: Size) -> General {
  order = Timeline(streams)
  General.resume(order, FreeSpace(capacity, order))
}

// Takes over from another engine. Pass each of its slots to `set_uses`.
pub fn General.resume(take order: Timeline, take space: FreeSpace) -> General {
  streams = order.streams
  General {
    space,
    timeline: order,
    earlier_uses: ClockTable(streams),
    all_uses: ClockTable(streams),
    restriction: List.filled(streams, 0),
  }
}

pub fn General.set_uses(edit self, slot: Int, earlier: [Int], all: [Int]) {
  @earlier_uses.grow_to(slot + 1)
  @all_uses.grow_to(slot + 1)
  @earlier_uses.set_row(slot, earlier)
  @all_uses.set_row(slot, all)
}

// Gives a slot the lowest `size` bytes in a row that are safe for a stream, and returns their
// offset.
pub fn General.take_safe(edit self, stream: Int, size: Int, slot: Int) -> Int? {
  @restriction.fill(0)
  offset = try @space.take_safe(stream, size, edit @restriction)

  // The search trusts its index, so this checks its answer against the clocks themselves.
  if not clocks.covers(@timeline.clock(stream), @restriction) { panic("the block isn't safe") }

  @earlier_uses.grow_to(slot + 1)
  @all_uses.grow_to(slot + 1)
  @earlier_uses.set_row(slot, @restriction)
  @all_uses.set_row(slot, @restriction)
  offset
}

// The events that would make `size` free bytes safe for a stream, at or after `from` if it can.
pub fn General.wait_for_run(self, stream: Int, size: Int, from: Int) -> List<Event>? {
  @timeline.missing(stream, try @space.restriction_of_run(size, from))
}

// Queues work that uses `count` blocks, and returns its number. If the stream could overtake their
// earlier uses, this returns none and changes nothing.
pub fn General.use(edit self, stream: Int, count: Int, slot_of: fn(Int) -> Int) -> Int? {
  for index in 0..count {
    if not clocks.covers(@timeline.clock(stream), @earlier_uses.row(slot_of(index))) { return none }
  }

  number = @timeline.submit(stream).number
  for index in 0..count { @all_uses.set(slot_of(index), stream, number) }
  number
}

// The events that a stream has to wait for before it can use the blocks in these slots.
pub fn General.wait_for_use(self, stream: Int, slots: [Int]) -> List<Event> {
  var needed = List.filled(@timeline.streams, 0)
  for slot in slots { clocks.merge(edit needed, @earlier_uses.row(slot)) }
  @timeline.missing(stream, needed)
}

pub fn General.free(edit self, start: Int, end: Int, slot: Int) {
  @space.add(start, end, @all_uses.row(slot), @timeline)
}

// Returns false, and changes nothing, if the event hasn't been queued.
pub fn General.wait(edit self, stream: Int, event: Event) -> Bool {
  if not @timeline.has_event(event) { return false }
  @timeline.wait(stream, event)
  @space.after_wait(stream, @timeline)
  true
}

// Returns false, and changes nothing, if the event hasn't been queued.
pub fn General.complete(edit self, event: Event) -> Bool {
  if not @timeline.has_event(event) { return false }
  @timeline.complete(event)
  @space.after_completion(@timeline)
  true
}
