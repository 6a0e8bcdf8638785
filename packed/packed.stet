// Does general.stet's job, with the same answers, in 32-bit vector lanes. That takes at most eight
// streams and fewer than 2^31 units of the alignment. If it outgrows its `Limits` later on, it
// hands over to the general engine.
//
// The caller has checked each stream and block, and names an allocated block by its slot.

part handover, recounting

import ../free_space { FreeSpace }
import ../general { General, NeededEnds }
import ../snapshots { Snapshot }
import ../timeline { Event, Timeline }
import ./leaves { Leaf, Units, max_units }
import ./order { Order }
import ./outlook { View, whole_view }
import ./pieces { Pieces }
import ./stamps { Stamp, Stamps, Stream, max_stamp, max_streams }

// `earlier` is the work that touched a block's bytes before they were its own, and `all` adds the
// work since. A use stands for all that it came after, so that work may be left out.
type Uses { earlier: Stamps, all: Stamps }
  claim stamps.is_clock(@earlier) and stamps.is_clock(@all)

// Tests pass small ones.
pub data Limits {
  // A search's worst case and a split both take time for each leaf, where a tree's wouldn't.
  leaves: Int = 2048,

  // If a stalled stream holds up many leaves while others run, each search looks in them all again.
  excess_misses: Int = 1 << 17,

  // Stamps are recounted when one passes this, and a stream's unfinished work has to fit in
  // half.
  stamp: Int = max_stamp - 2 * max_streams,
}

pub type Packed {
  // Once this is true, the next call has to be `hand_over`.
  pub readonly is_outgrown: Bool = false,
  limits: Limits,
  pub readonly alignment: Size,
  shift: Int?,  // Divides by the alignment, if that's a power of two.
  pub readonly order: Order,
  pieces: Pieces,
  slots: List<Uses> = [],
}
  claim @alignment >= 1
  claim if @shift is some(shift) { 0 <= shift < 63 and @alignment == 1 << shift }

// The unit that a byte is in.
spec fn unit_of(offset: Int, alignment: Int) -> Int {
  opaque

  claim -1 <= result <= max(offset, -1) and (result < 0) == (offset < 0)

  if offset < 0 { -1 } else { offset / max(alignment, 1) }
}

// The bytes below a unit's first are those of the lower units.
proof fn units_keep_order(unit: Int, alignment: Int) {
  require unit >= 0 and alignment >= 1
  claim every offset: Int {
    (offset < unit * alignment) == (unit_of(offset, alignment) < unit)
  }
}

pub spec fn Packed.reaches(self, offset: Int) -> Bool { offset < max_units * @alignment }

pub spec fn Packed.is_free(self, offset: Int) -> Bool {
  @pieces.inventory.has(unit_of(offset, @alignment))
}

// Whether a byte is free, and its restriction has work that a snapshot lacks.
pub spec fn Packed.is_held_up(self, offset: Int, snapshot: Snapshot) -> Bool {
  any stamp: Stamp {
    @pieces.inventory.awaits(unit_of(offset, @alignment), stamp)
      and @order.is_pending(stamp, snapshot)
  }
}

// These three mean what a General's do.
pub spec fn Packed.awaits_earlier(self, slot: Int, snapshot: Snapshot) -> Bool {
  @slots.get(slot) is some(uses) and not @order.is_within(uses.earlier, snapshot)
}

pub spec fn Packed.awaits_any(self, slot: Int, snapshot: Snapshot) -> Bool {
  @slots.get(slot) is some(uses) and not @order.is_within(uses.all, snapshot)
}

pub spec fn Packed.keeps_slot(self, before: Packed, slot: Int, snapshot: Snapshot) -> Bool {
  (if before.awaits_earlier(slot, snapshot) { @awaits_earlier(slot, snapshot) })
    and if before.awaits_any(slot, snapshot) { @awaits_any(slot, snapshot) }
}

// Whether this has the same free bytes as before, and the same clocks and restrictions apart from
// finished work.
pub spec fn Packed.keeps(self, before: Packed) -> Bool {
  @alignment == before.alignment
    and @order.streams == before.order.streams
    and (every offset: Int { @is_free(offset) == before.is_free(offset) })
    and every snapshot: Snapshot {
      if before.order.agrees_with(snapshot) {
        @order.agrees_with(snapshot)
          and (every slot: Int { @keeps_slot(before, slot, snapshot) })
          and every offset: Int {
            if before.is_held_up(offset, snapshot) { @is_held_up(offset, snapshot) }
          }
      }
    }
}

// Whether a region of this size fits the lanes.
pub fn fits(capacity: Size, alignment: Size) -> Bool {
  claim result == (capacity < max_units * alignment)

  capacity / alignment < max_units
}

// Returns none if the region or the number of streams is too large.
pub fn Packed.new(
  capacity: Size,
  streams: Size,
  alignment: Size,
  limits: Limits = Limits {},
) -> Packed? {
  claim if result is some(fast) {
    fast.alignment == alignment
      and fast.reaches(capacity)
      and fast.order.streams == streams
      and (every stream in 0..streams { fast.order.queued(stream) == 0 })
      and (every snapshot: Snapshot { fast.order.agrees_with(snapshot) })
      and every offset: Int {
        fast.is_free(offset) == (0 <= offset < capacity - capacity % alignment)
      }
  }

  if streams > max_streams or not fits(capacity, alignment) { return none }
  Packed {
    limits,
    alignment,
    shift: if alignment.is_power_of_two() { alignment.trailing_zeros() } else { none },
    order: Order(streams),
    pieces: Pieces(i32(capacity / alignment)),
  }
}

// Gives a slot the lowest `size` bytes in a row that are safe for a stream, and returns their
// offset.
pub simd fn Packed.take_safe(edit self, stream: Stream, size: Size, slot: Int) -> Int? {
  spec before = old self
  proved require stream < @order.streams and size % @alignment == 0
  claim @alignment == before.alignment and identical(@order, before.order)
  claim if result is none { @keeps(before) }
  claim every other: Int, snapshot: Snapshot {
    other == slot or @keeps_slot(before, other, snapshot)
  }

  // The bytes were free, and no longer are. The slot gets the restrictions of them all.
  claim if result is some(start) {
    start % @alignment == 0
      and (every offset in start..start + size { before.is_free(offset) })
      and every offset: Int {
        @is_free(offset) == (before.is_free(offset) and not start <= offset < start + size)
      }
  }

  claim if result is some(start) {
    every offset: Int, snapshot: Snapshot {
      if before.is_held_up(offset, snapshot) {
        if start <= offset < start + size {
          @awaits_earlier(slot, snapshot) and @awaits_any(slot, snapshot)
        } else {
          @is_held_up(offset, snapshot)
        }
      }
    }
  }

  // The stream comes after those restrictions.
  claim every snapshot: Snapshot {
    if result is not none
        and @order.agrees_with(snapshot)
        and @order.has_moved_on(stream, snapshot) {
      not @awaits_earlier(slot, snapshot)
    }
  }

  if @pieces.excess_misses > @limits.excess_misses { @is_outgrown = true }
  known = @order.clock(stream)
  (start, restriction) = try @pieces.take_safe(stream, known, @units(size))

  // The search trusts what it saw earlier, so this checks its answer against the clocks themselves.
  if not stamps.covers(known, restriction) { panic("the block isn't safe") }

  uses = Uses { earlier: restriction, all: restriction }
  if slot == @slots.size { @slots.push(uses) } else { @slots[slot] = uses }
  proof units_keep_order(start, @alignment)
  proof units_keep_order(start + @units(size), @alignment)
  Int(start) * @alignment
}

// Adds the free bytes right after a slot's block to it. They needn't be safe for any stream, since
// their uses join the block's earlier ones, which `use` looks at.
pub fn Packed.extend(edit self, start: Size, end: Size, slot: Int) {
  spec before = old self
  proved require start % @alignment == 0 and end % @alignment == 0
  claim identical(self, Packed { ..before, pieces: @pieces, slots: @slots })
  claim every other: Int, snapshot: Snapshot { @keeps_slot(before, other, snapshot) }

  // The bytes were free, and no longer are. The slot gains the restrictions of them all.
  claim every offset in start..end { before.is_free(offset) }
  claim every offset: Int {
    @is_free(offset) == (before.is_free(offset) and not start <= offset < end)
  }

  claim every offset: Int, snapshot: Snapshot {
    if before.is_held_up(offset, snapshot) {
      if start <= offset < end {
        @awaits_earlier(slot, snapshot) and @awaits_any(slot, snapshot)
      } else {
        @is_held_up(offset, snapshot)
      }
    }
  }

  proof units_keep_order(@units(start), @alignment)
  proof units_keep_order(@units(end), @alignment)
  restriction = @pieces.take_run(@units(start), @units(end))
  edit uses = @slots[slot]
  uses = Uses {
    earlier: stamps.merged(uses.earlier, restriction),
    all: stamps.merged(uses.all, restriction),
  }
}

// The events that would make `size` free bytes safe for a stream, at or after `from` if it can.
pub fn Packed.wait_for_run(edit self, stream: Stream, size: Size, from: Size) -> List<Event>? {
  claim @keeps(old self) and identical(@order, old @order)

  @order.missing(stream, try @pieces.restriction_of_run(@units(size), @units(from)))
}

// Queues work that uses `count` blocks, and returns its number. If the stream could overtake their
// earlier uses, this returns none and changes nothing.
pub simd fn Packed.use(edit self, stream: Stream, count: Int, slot_of: fn(Int) -> Int) -> Int? {
  spec before = old self
  proved require stream < @order.streams
  claim if result is none { identical(self, before) }
  claim @keeps(before)
  claim if result is some(number) {
    number == before.order.queued(stream) + 1 and every lane in 0..@order.streams {
      @order.queued(lane) == before.order.queued(lane) + Int(lane == stream)
    }
  }

  // The work comes after each block's earlier uses, and is added to its restriction.
  claim if result is some(number) {
    every index in 0..count, snapshot: Snapshot {
      if before.order.agrees_with(snapshot) {
        if number > snapshot.count(stream) {
          @awaits_any(slot_of(index), snapshot)
        } else {
          not before.awaits_earlier(slot_of(index), snapshot)
        }
      }
    }
  }

  known = @order.clock(stream)
  for index in 0..count {
    invariant every done in 0..index, snapshot: Snapshot {
      if @order.is_within(known, snapshot) { not @awaits_earlier(slot_of(done), snapshot) }
    }

    if not stamps.covers(known, @slots[slot_of(index)].earlier) { return none }
  }

  stamp = @order.submit(stream)
  spec submitted = self
  prove every snapshot: Snapshot {
    if before.order.agrees_with(snapshot) and @order.has_happened(stamp, snapshot) {
      @order.is_within(known, snapshot)
    }
  }

  for index in 0..count {
    invariant identical(self, Packed { ..submitted, slots: @slots })
    invariant every slot: Int, snapshot: Snapshot {
      if before.order.agrees_with(snapshot) { @keeps_slot(submitted, slot, snapshot) }
    }

    invariant every done in 0..index, snapshot: Snapshot {
      @order.has_happened(stamp, snapshot) or @awaits_any(slot_of(done), snapshot)
    }

    @add_use(slot_of(index), stamp, known)
  }

  prove @keeps(before)
  number = @order.event(stamp).number
  if stamp > @limits.stamp { @recount() }
  number
}

// Adds work to a slot's restriction, in place of the work in `known`, which it comes after.
inline fn Packed.add_use(edit self, slot: Int, stamp: Stamp, known: Stamps) {
  proved require stamp % max_streams < @order.streams
  claim identical(self, Packed { ..old self, slots: @slots })
  claim every snapshot: Snapshot {
    @order.has_happened(stamp, snapshot) or @awaits_any(slot, snapshot)
  }

  claim every other: Int, snapshot: Snapshot {
    if @order.is_within(known, snapshot) or not @order.has_happened(stamp, snapshot) {
      @keeps_slot(old self, other, snapshot)
    }
  }

  edit all = @slots[slot].all
  all = stamps.merged(stamps.beyond(known, all), stamps.only(stamp))
}

// The events that a stream has to wait for before it can use the blocks in these slots.
pub fn Packed.wait_for_use(self, stream: Stream, slots: [Int]) -> List<Event> {
  var needed = stamps.nothing
  for slot in slots { needed = stamps.merged(needed, @slots[slot].earlier) }
  @order.missing(stream, needed)
}

pub simd fn Packed.free(edit self, start: Size, end: Size, slot: Int) {
  proved require start % @alignment == 0 and end % @alignment == 0 and start < end and @reaches(end)
  proved require every offset in start..end { not @is_free(offset) }

  @add(start, end, @slots[slot].all)
}

// Adds bytes that no work can touch.
pub fn Packed.grow(edit self, start: Size, end: Size) {
  proved require start % @alignment == 0 and end % @alignment == 0 and start < end and @reaches(end)
  proved require every offset in start..end { not @is_free(offset) }

  @add(start, end, stamps.nothing)
}

// These four answer the questions that an Engine's do.
pub fn Packed.end_of_free(self, start: Size, limit: Size) -> Size {
  Int(@pieces.end_of_free(@units(start), @units(limit))) * @alignment
}

pub fn Packed.start_of_free(self, end: Size) -> Size { @start_of_run(stamps.everything, end) }

pub fn Packed.start_of_idle(self, end: Size) -> Size { @start_of_run(@order.finished, end) }

pub fn Packed.needed_ends(self, stream: Stream, size: Size, end: Size) -> NeededEnds {
  at_once = @end_to_fit(stream, @order.clock(stream), size, end)
  if at_once == end { return NeededEnds { at_once, after_wait: end } }
  NeededEnds { at_once, after_wait: @end_to_fit(whole_view, stamps.everything, size, end) }
}

// Removes the bytes from `start_of_idle(end)` on.
pub fn Packed.give_back(edit self, start: Size, end: Size) {
  spec before = old self
  proved require start % @alignment == 0 and end % @alignment == 0
  claim identical(self, Packed { ..before, pieces: @pieces })

  // The bytes were free, and no longer are. Nothing held them up but finished work.
  claim every offset in start..end { before.is_free(offset) }
  claim every offset: Int {
    @is_free(offset) == (before.is_free(offset) and not start <= offset < end)
  }

  claim every offset: Int, snapshot: Snapshot {
    if @order.agrees_with(snapshot) and before.is_held_up(offset, snapshot) {
      @is_held_up(offset, snapshot)
    }
  }

  proof units_keep_order(@units(end), @alignment)
  restriction = @pieces.take_run(@units(start), @units(end))
  if not stamps.covers(@order.finished, restriction) { panic("the bytes aren't idle") }
}

// The fewest events that finish the uses of some free bytes.
pub fn Packed.unfinished(self, start: Size, end: Size) -> List<Event> {
  @order.unfinished(@pieces.restriction(@units(start), @units(end)))
}

// Frees some bytes, which the work in `uses` may still touch.
inline fn Packed.add(edit self, start: Size, end: Size, uses: Stamps) {
  spec before = old self
  proved require stamps.is_clock(uses)
  proved require start % @alignment == 0 and end % @alignment == 0 and start < end and @reaches(end)
  proved require every offset in start..end { not @is_free(offset) }
  claim @alignment == before.alignment
    and identical(@order, before.order)
    and identical(@slots, before.slots)
  claim every offset: Int {
    @is_free(offset) == (before.is_free(offset) or start <= offset < end)
  }

  claim every offset: Int, snapshot: Snapshot {
    if @order.agrees_with(snapshot)
        and (before.is_held_up(offset, snapshot)
          or (start <= offset < end and not @order.is_within(uses, snapshot))) {
      @is_held_up(offset, snapshot)
    }
  }

  proof units_keep_order(@units(start), @alignment)
  prove every unit in @units(start)..@units(end) { not @pieces.inventory.has(unit) } by {
    // If a unit were free, its first byte would be.
    prove unit_of(unit * @alignment, @alignment) == unit
    prove start <= unit * @alignment < end

    // But no byte in that range is.
    prove not @is_free(unit * @alignment)
  }

  @pieces.add(@units(start), @units(end), uses, @order.finished)
  @is_outgrown |= @pieces.leaf_count() > @limits.leaves
}

// Returns false, and changes nothing, if the event hasn't been queued.
pub inline fn Packed.wait(edit self, stream: Stream, event: Event) -> Bool {
  proved require stream < @order.streams

  @order.wait(stream, @order.stamp(event) else return false)
  true
}

// Returns false, and changes nothing, if the event hasn't been queued.
pub inline fn Packed.complete(edit self, event: Event) -> Bool {
  claim every snapshot: Snapshot {
    if (old @order).agrees_with(snapshot) and snapshot.has(event) { @order.agrees_with(snapshot) }
  }

  @order.complete(@order.stamp(event) else return false)
  true
}

// The lowest end at which a view would have a run of `size` bytes, if the region grew from `end`.
fn Packed.end_to_fit(self, view: View, known: Stamps, size: Size, end: Size) -> Int {
  if size <= end and @pieces.has_room(view, known, @units(size)) { return end }
  @start_of_run(known, end) + size
}

// The start of the run that a clock covers and that reaches the region's end, or else that end.
fn Packed.start_of_run(self, known: Stamps, end: Size) -> Size {
  claim result % @alignment == 0

  Int(@pieces.start_of_run(known, @units(end))) * @alignment
}

inline fn Packed.units(self, bytes: Size) -> Units {
  claim result * @alignment == bytes - bytes % @alignment

  i32(if @shift is some(shift) { bytes >> shift } else { bytes / @alignment })
}
