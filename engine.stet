// Passes each call to the engine that's in charge. The spec functions give the allocator's proofs
// one set of words for both.
//
// An engine has only the region's whole units, and is told where they end when it needs to know.

import ./general { General, NeededEnds }
import ./packed/packed { Packed }
import ./snapshots { Snapshot }
import ./timeline { Event }

// Both give the same answers. The packed one is used for as long as everything fits it.
pub type Engine = packed(Packed) | general(General)

pub spec fn Engine.is_for(self, capacity: Int, streams: Int, alignment: Int) -> Bool {
  match self {
    :packed(fast) =>
      fast.order.streams == streams and fast.alignment == alignment and fast.reaches(capacity)
    :general(slow) => slow.timeline.streams == streams
  }
}

pub spec fn Engine.is_outgrown(self) -> Bool { self is :packed(fast) and fast.is_outgrown }

pub spec fn Engine.streams(self) -> Int {
  match self {
    :packed(fast) => fast.order.streams
    :general(slow) => slow.timeline.streams
  }
}

// The packed engine only deals in whole units.
pub spec fn Engine.is_aligned(self, bytes: Int) -> Bool {
  if self is :packed(fast) { bytes % fast.alignment == 0 }
}

pub spec fn Engine.is_free(self, offset: Int) -> Bool {
  match self {
    :packed(fast) => fast.is_free(offset)
    :general(slow) => slow.space.has(offset)
  }
}

pub spec fn Engine.queued(self, stream: Int) -> Int {
  match self {
    :packed(fast) => if 0 <= stream < @streams() { fast.order.queued(stream) } else { 0 }
    :general(slow) => slow.timeline.queued(stream)
  }
}

pub spec fn Engine.agrees_with(self, snapshot: Snapshot) -> Bool {
  match self {
    :packed(fast) => fast.order.agrees_with(snapshot)
    :general(slow) => slow.timeline.agrees_with(snapshot)
  }
}

pub spec fn Engine.is_held_up(self, offset: Int, snapshot: Snapshot) -> Bool {
  match self {
    :packed(fast) => fast.is_held_up(offset, snapshot)
    :general(slow) => slow.space.is_held_up(offset, snapshot)
  }
}

pub spec fn Engine.awaits_earlier(self, slot: Int, snapshot: Snapshot) -> Bool {
  match self {
    :packed(fast) => fast.awaits_earlier(slot, snapshot)
    :general(slow) => slow.awaits_earlier(slot, snapshot)
  }
}

pub spec fn Engine.awaits_any(self, slot: Int, snapshot: Snapshot) -> Bool {
  match self {
    :packed(fast) => fast.awaits_any(slot, snapshot)
    :general(slow) => slow.awaits_any(slot, snapshot)
  }
}

pub fn Engine.new(capacity: Size, streams: Size, alignment: Size) -> Engine {
  match Packed(capacity, streams, alignment) {
    some(fast) => :packed(fast)
    none => :general(General(capacity, streams))
  }
}

pub inline fn Engine.take_safe(edit self, stream: Int, size: Int, slot: Int) -> Int? {
  proved require 0 <= stream < @streams() and @is_aligned(size)

  match edit self {
    :packed(fast) => fast.take_safe(stream, size, slot)
    :general(slow) => slow.take_safe(stream, size, slot)
  }
}

// Moves the end of a slot's block up, from `start` to `end`, over bytes that are all free.
pub fn Engine.extend(edit self, start: Size, end: Size, slot: Int) {
  proved require @is_aligned(start) and @is_aligned(end)

  match edit self {
    :packed(fast) => fast.extend(start, end, slot)
    :general(slow) => slow.extend(start, end, slot)
  }
}

pub fn Engine.wait_for_run(edit self, stream: Int, size: Int, from: Int) -> List<Event>? {
  match edit self {
    :packed(fast) => fast.wait_for_run(stream, size, from)
    :general(slow) => slow.wait_for_run(stream, size, from)
  }
}

pub inline fn Engine.use(edit self, stream: Int, count: Int, slot_of: fn(Int) -> Int) -> Int? {
  proved require 0 <= stream < @streams()

  match edit self {
    :packed(fast) => fast.use(stream, count, slot_of)
    :general(slow) => slow.use(stream, count, slot_of)
  }
}

pub fn Engine.wait_for_use(self, stream: Int, slots: [Int]) -> List<Event> {
  match self {
    :packed(fast) => fast.wait_for_use(stream, slots)
    :general(slow) => slow.wait_for_use(stream, slots)
  }
}

pub inline fn Engine.free(edit self, start: Int, end: Int, slot: Int) {
  proved require start < end and @is_aligned(start) and @is_aligned(end)
  proved require if self is :packed(fast) { fast.reaches(end) }
  proved require every offset in start..end { not @is_free(offset) }

  match edit self {
    :packed(fast) => fast.free(start, end, slot)
    :general(slow) => slow.free(start, end, slot)
  }
}

pub inline fn Engine.wait(edit self, stream: Int, event: Event) -> Bool {
  proved require 0 <= stream < @streams()

  match edit self {
    :packed(fast) => fast.wait(stream, event)
    :general(slow) => slow.wait(stream, event)
  }
}

pub inline fn Engine.complete(edit self, event: Event) -> Bool {
  match edit self {
    :packed(fast) => fast.complete(event)
    :general(slow) => slow.complete(event)
  }
}

// Moves the region's end up, from `start` to `end`.
pub fn Engine.grow(edit self, start: Size, end: Size) {
  proved require start <= end and @is_aligned(start) and @is_aligned(end)
  proved require every offset in start..end { not @is_free(offset) }

  if start == end { return }
  if self is :packed(fast) and not packed.fits(end, fast.alignment) {
    self = :general(fast.hand_over())
  }

  match edit self {
    :packed(fast) => fast.grow(start, end)
    :general(slow) => slow.grow(start, end)
  }

  @hand_over_if_outgrown()
}

// Where the free bytes after a block end, or `limit` if they reach it. The block ends at `start`.
pub fn Engine.end_of_free(self, start: Size, limit: Size) -> Size {
  match self {
    :packed(fast) => fast.end_of_free(start, limit)
    :general(slow) => slow.end_of_free(start, limit)
  }
}

// Where the free bytes at the region's end start, which is where the highest block ends.
pub fn Engine.start_of_free(self, end: Size) -> Size {
  match self {
    :packed(fast) => fast.start_of_free(end)
    :general(slow) => slow.start_of_free(end)
  }
}

// The same, for the *idle* bytes, which are free and whose work has all finished.
pub fn Engine.start_of_idle(self, end: Size) -> Size {
  match self {
    :packed(fast) => fast.start_of_idle(end)
    :general(slow) => slow.start_of_idle(end)
  }
}

// How far the region, which ends at `end`, has to grow for a request.
pub fn Engine.needed_ends(self, stream: Int, size: Size, end: Size) -> NeededEnds {
  match self {
    :packed(fast) => fast.needed_ends(stream, size, end)
    :general(slow) => slow.needed_ends(stream, size, end)
  }
}

// Moves the region's end down, from `end` to `start`, which has to be `start_of_idle(end)`.
pub fn Engine.give_back(edit self, start: Size, end: Size) {
  proved require @is_aligned(start) and @is_aligned(end)

  match edit self {
    :packed(fast) => fast.give_back(start, end)
    :general(slow) => slow.give_back(start, end)
  }
}

pub fn Engine.unfinished(self, start: Size, end: Size) -> List<Event> {
  match self {
    :packed(fast) => fast.unfinished(start, end)
    :general(slow) => slow.unfinished(start, end)
  }
}

pub inline fn Engine.hand_over_if_outgrown(edit self) {
  if self is :packed(fast) and fast.is_outgrown { self = :general(fast.hand_over()) }
}
