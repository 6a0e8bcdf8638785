// Keeps track of which bytes are safe for which stream, in a region of any size with any number of
// streams and free pieces.
//
// The caller has checked each stream and block, and names an allocated block by its slot. Events
// are checked here, since only the engine knows what has been queued.

import ./clocks { ClockTable }
import ./free_space { FreeSpace }
import ./snapshots { Snapshot }
import ./timeline { Event, Timeline }

// Each slot has a row in both tables. `earlier` is the work that touched its block's bytes before
// they were its own, and `all` adds the work since.
type Uses { earlier: ClockTable, all: ClockTable }

inline fn Uses.set(edit self, slot: Int, earlier: [Int], all: [Int]) {
  @earlier.grow_to(slot + 1)
  @all.grow_to(slot + 1)
  @earlier.set_row(slot, earlier)
  @all.set_row(slot, all)
}

// Where the region would have to end to have enough bytes in a row that are safe for a stream, and
// to have enough that are free. Either may be past the largest region's end.
pub data NeededEnds { at_once: Int, after_wait: Int }

pub type General {
  pub readonly timeline: Timeline,
  pub readonly space: FreeSpace,
  uses: Uses,

  // Scratch space, so that the common calls needn't allocate a clock.
  restriction: List<Int>,
  clock_before_wait: List<Int>,
}
  claim @space.streams == @timeline.streams
  claim @restriction.size == @timeline.streams
  claim @uses.earlier.streams == @timeline.streams and @uses.all.streams == @timeline.streams

// Whether a snapshot lacks some of the work that a slot's bytes had before they were its own.
pub spec fn General.awaits_earlier(self, slot: Int, snapshot: Snapshot) -> Bool {
  not @uses.earlier.is_within(slot, snapshot)
}

// The same, with the work since.
pub spec fn General.awaits_any(self, slot: Int, snapshot: Snapshot) -> Bool {
  not @uses.all.is_within(slot, snapshot)
}

// Whether a slot still has the restrictions that it had before.
pub spec fn General.keeps_slot(self, before: General, slot: Int, snapshot: Snapshot) -> Bool {
  (if before.awaits_earlier(slot, snapshot) { @awaits_earlier(slot, snapshot) })
    and if before.awaits_any(slot, snapshot) { @awaits_any(slot, snapshot) }
}

pub spec fn General.has_slots_of(self, before: General) -> Bool { identical(@uses, before.uses) }

pub fn General.new(capacity: Size, streams: Size) -> General {
  claim result.timeline.streams == streams
  claim every stream in 0..streams { result.timeline.queued(stream) == 0 }
  claim every snapshot: Snapshot { result.timeline.agrees_with(snapshot) }
  claim every offset: Int { result.space.has(offset) == (0 <= offset < capacity) }

  var general = General.of(Timeline(streams), FreeSpace(streams))
  if capacity > 0 { general.grow(0, capacity) }
  general
}

// Starts with no slots. In a handover, pass each of the packed engine's to `set_uses`.
pub fn General.of(take timeline: Timeline, take space: FreeSpace) -> General {
  proved require space.streams == timeline.streams
  claim identical(result.timeline, timeline) and identical(result.space, space)

  streams = timeline.streams
  General {
    space,
    timeline,
    uses: Uses { earlier: ClockTable(streams), all: ClockTable(streams) },
    restriction: List.filled(streams, 0),
    clock_before_wait: List.filled(streams, 0),
  }
}

pub fn General.set_uses(edit self, slot: Int, earlier: [Int], all: [Int]) {
  claim identical(@timeline, old @timeline) and identical(@space, old @space)
  claim every snapshot: Snapshot {
    @awaits_earlier(slot, snapshot) == not snapshot.covers(earlier)
      and @awaits_any(slot, snapshot) == not snapshot.covers(all)
  }

  claim every other: Int, snapshot: Snapshot {
    other == slot or @keeps_slot(old self, other, snapshot)
  }

  @uses.set(slot, earlier, all)
}

// Gives a slot the lowest `size` bytes in a row that are safe for a stream, and returns their
// offset.
pub fn General.take_safe(edit self, stream: Int, size: Int, slot: Int) -> Int? {
  proved require @timeline.has_stream(stream)
  claim identical(@timeline, old @timeline)
  claim if result is none { identical(@space, old @space) and @has_slots_of(old self) }
  claim every other: Int, snapshot: Snapshot {
    other == slot or @keeps_slot(old self, other, snapshot)
  }

  // The bytes were free, and no longer are. The slot gets the restrictions of them all.
  claim if result is some(start) {
    (every offset in start..start + size { (old @space).has(offset) }) and every offset: Int {
      @space.has(offset) == ((old @space).has(offset) and not start <= offset < start + size)
    }
  }

  claim if result is some(start) {
    every offset: Int, snapshot: Snapshot {
      if (old @space).is_held_up(offset, snapshot) {
        if start <= offset < start + size {
          @awaits_earlier(slot, snapshot) and @awaits_any(slot, snapshot)
        } else {
          @space.is_held_up(offset, snapshot)
        }
      }
    }
  }

  // The stream comes after those restrictions.
  claim every snapshot: Snapshot {
    if result is not none
        and @timeline.agrees_with(snapshot)
        and @timeline.has_moved_on(stream, snapshot) {
      not @awaits_earlier(slot, snapshot)
    }
  }

  @restriction.fill(0)
  offset = try @space.take_safe(stream, size, edit @restriction)

  // The search trusts its index, so this checks its answer against the clocks themselves.
  if not clocks.covers(@timeline.clock(stream), @restriction) { panic("the block isn't safe") }

  @uses.set(slot, @restriction, @restriction)
  offset
}

// Adds the free bytes right after a slot's block to it. They needn't be safe for any stream, since
// their uses join the block's earlier ones, which `use` looks at.
pub fn General.extend(edit self, start: Int, end: Int, slot: Int) {
  claim identical(@timeline, old @timeline)
  claim every other: Int, snapshot: Snapshot { @keeps_slot(old self, other, snapshot) }

  // The bytes were free, and no longer are. The slot gains the restrictions of them all.
  claim every offset in start..end { (old @space).has(offset) }
  claim every offset: Int {
    @space.has(offset) == ((old @space).has(offset) and not start <= offset < end)
  }

  claim every offset: Int, snapshot: Snapshot {
    if (old @space).is_held_up(offset, snapshot) {
      if start <= offset < end {
        @awaits_earlier(slot, snapshot) and @awaits_any(slot, snapshot)
      } else {
        @space.is_held_up(offset, snapshot)
      }
    }
  }

  @restriction.fill(0)
  @space.take_run(start, end, edit @restriction)
  @uses.earlier.merge_into(slot, @restriction)
  @uses.all.merge_into(slot, @restriction)
}

// The events that would make `size` free bytes safe for a stream, at or after `from` if it can.
pub fn General.wait_for_run(self, stream: Int, size: Int, from: Int) -> List<Event>? {
  @timeline.missing(stream, try @space.restriction_of_run(size, from))
}

// Queues work that uses `count` blocks, and returns its number. If the stream could overtake their
// earlier uses, this returns none and changes nothing.
pub fn General.use(edit self, stream: Int, count: Int, slot_of: fn(Int) -> Int) -> Int? {
  spec before = old self
  proved require @timeline.has_stream(stream)
  claim if result is none { identical(self, before) }
  claim identical(@space, before.space)
  claim every slot: Int, snapshot: Snapshot { @keeps_slot(before, slot, snapshot) }
  claim every snapshot: Snapshot {
    if before.timeline.agrees_with(snapshot) { @timeline.agrees_with(snapshot) }
  }

  claim if result is some(number) {
    number == before.timeline.queued(stream) + 1 and every lane in 0..@timeline.streams {
      @timeline.queued(lane) == before.timeline.queued(lane) + Int(lane == stream)
    }
  }

  // The work comes after each block's earlier uses, and is added to its restriction.
  claim if result is some(number) {
    every index in 0..count, snapshot: Snapshot {
      if number > snapshot.count(stream) {
        @awaits_any(slot_of(index), snapshot)
      } else {
        not (before.timeline.agrees_with(snapshot)
          and before.awaits_earlier(slot_of(index), snapshot))
      }
    }
  }

  for index in 0..count {
    invariant every done in 0..index, lane in 0..@timeline.streams {
      @uses.earlier.at(slot_of(done), lane) <= @timeline.count(stream, lane)
    }

    if not clocks.covers(@timeline.clock(stream), @uses.earlier.row(slot_of(index))) { return none }
  }

  number = @timeline.submit(stream).number
  for index in 0..count {
    invariant every done in 0..index { @uses.all.at(slot_of(done), stream) >= number }

    slot = slot_of(index)
    @uses.all.set(slot, stream, max(@uses.all.row(slot)[stream], number))
  }

  number
}

// The events that a stream has to wait for before it can use the blocks in these slots.
pub fn General.wait_for_use(self, stream: Int, slots: [Int]) -> List<Event> {
  var needed = List.filled(@timeline.streams, 0)
  for slot in slots { clocks.merge(edit needed, @uses.earlier.row(slot)) }
  @timeline.missing(stream, needed)
}

pub fn General.free(edit self, start: Int, end: Int, slot: Int) {
  proved require every offset in start..end { not @space.has(offset) }
  claim identical(@timeline, old @timeline) and @has_slots_of(old self)
  claim every offset: Int {
    @space.has(offset) == ((old @space).has(offset) or start <= offset < end)
  }

  claim every offset: Int, snapshot: Snapshot {
    if @timeline.agrees_with(snapshot)
        and ((old @space).is_held_up(offset, snapshot)
          or (start <= offset < end and @awaits_any(slot, snapshot))) {
      @space.is_held_up(offset, snapshot)
    }
  }

  @space.add(start, end, @uses.all.row(slot), @timeline)
}

// Adds bytes that no work can touch.
pub fn General.grow(edit self, start: Int, end: Int) {
  proved require every offset in start..end { not @space.has(offset) }
  claim identical(@timeline, old @timeline) and @has_slots_of(old self)
  claim every offset: Int {
    @space.has(offset) == ((old @space).has(offset) or start <= offset < end)
  }

  claim every offset: Int, snapshot: Snapshot {
    if (old @space).is_held_up(offset, snapshot) { @space.is_held_up(offset, snapshot) }
  }

  @restriction.fill(0)
  @space.add(start, end, @restriction, @timeline)
}

// These four answer the questions that an Engine's do.
pub fn General.end_of_free(self, start: Int, limit: Int) -> Int { @space.end_of_free(start, limit) }

pub fn General.start_of_free(self, end: Int) -> Int { @space.start_of_free(end) }

pub fn General.start_of_idle(self, end: Int) -> Int { @space.start_of_idle(end) }

pub fn General.needed_ends(self, stream: Int, size: Int, end: Int) -> NeededEnds {
  NeededEnds {
    at_once: @space.end_to_fit(stream, size, end),
    after_wait: @space.end_to_fit(@space.whole_view(), size, end),
  }
}

// Removes the bytes from `start_of_idle(end)` on.
pub fn General.give_back(edit self, start: Int, end: Int) {
  claim identical(@timeline, old @timeline) and @has_slots_of(old self)

  // The bytes were free, and no longer are. Nothing held them up but finished work.
  claim every offset in start..end { (old @space).has(offset) }
  claim every offset: Int {
    @space.has(offset) == ((old @space).has(offset) and not start <= offset < end)
  }

  claim every offset: Int, snapshot: Snapshot {
    if @timeline.agrees_with(snapshot) and (old @space).is_held_up(offset, snapshot) {
      @space.is_held_up(offset, snapshot)
    }
  }

  @restriction.fill(0)
  @space.take_run(start, end, edit @restriction)
  if not clocks.covers(@timeline.finished(), @restriction) { panic("the bytes aren't idle") }
}

// The fewest events that finish the uses of some free bytes.
pub fn General.unfinished(self, start: Int, end: Int) -> List<Event> {
  @timeline.unfinished(@space.restriction_of_run(end - start, start) else panic("they aren't free"))
}

// Returns false, and changes nothing, if the event hasn't been queued.
pub fn General.wait(edit self, stream: Int, event: Event) -> Bool {
  proved require @timeline.has_stream(stream)
  claim result == (old @timeline).has_event(event) and (result or identical(self, old self))
  claim @has_slots_of(old self) and @space.keeps(old @space, @timeline)
  claim every lane in 0..@timeline.streams {
    @timeline.queued(lane) == (old @timeline).queued(lane)
  }

  claim every snapshot: Snapshot {
    if (old @timeline).agrees_with(snapshot)
        and (snapshot.has(event) or not @timeline.has_moved_on(stream, snapshot)) {
      @timeline.agrees_with(snapshot)
    }
  }

  if not @timeline.has_event(event) { return false }
  @clock_before_wait.copy_from(@timeline.clock(stream))
  @timeline.wait(stream, event)
  @space.after_wait(stream, @clock_before_wait, @timeline)
  true
}

// Returns false, and changes nothing, if the event hasn't been queued.
pub fn General.complete(edit self, event: Event) -> Bool {
  claim result == (old @timeline).has_event(event) and (result or identical(self, old self))
  claim @has_slots_of(old self) and @space.keeps(old @space, @timeline)
  claim every lane in 0..@timeline.streams {
    @timeline.queued(lane) == (old @timeline).queued(lane)
  }

  claim every snapshot: Snapshot {
    if (old @timeline).agrees_with(snapshot) and snapshot.has(event) {
      @timeline.agrees_with(snapshot)
    }
  }

  if not @timeline.has_event(event) { return false }
  @timeline.complete(event)
  @space.after_completion(@timeline)
  true
}
