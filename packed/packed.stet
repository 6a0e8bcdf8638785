// Does general.stet's job, with the same answers, in 32-bit vector lanes. That takes at most eight
// streams and fewer than 2^31 units of the alignment. If it outgrows its `Limits` later on, it
// hands over to the general engine.
//
// The caller has checked each stream and block, and names an allocated block by its slot.

import ../free_space { FreeSpace }
import ../general { General }
import ../timeline { Event }
import ./leaves { Units, max_units }
import ./order { Order }
import ./pieces { Pieces }
import ./stamps { Stamp, Stamps, Stream, max_stamp, max_streams }

// `earlier` is the work that touched a block's bytes before it was handed out. `latest` adds the
// work since, and leaves out whatever that work came after.
type Uses { earlier: Stamps, latest: Stamps }

// Tests pass small ones.
pub data Limits {
  // A search's worst case and a split both take time for each leaf, where a tree's wouldn't.
  leaves: Int = 2048,

  // If a stalled stream holds up many leaves while others run, each search looks in them all again.
  excess_misses: Int = 1 << 17,

  // Stamps are counted afresh when one passes this, and a stream's unsettled work has to fit in
  // half.
  stamp: Int = max_stamp - 2 * max_streams,
}

pub type Packed {
  // If this is true after a `use` or a `free`, the next call has to be `widened`.
  pub readonly is_outgrown: Bool = false,
  limits: Limits,
  alignment: Size,
  shift: Int?,  // Divides by the alignment, if that's a power of two.
  order: Order,
  pieces: Pieces,
  slots: List<Uses> = [],
}

// Returns none if the region or the number of streams is too large.
pub fn Packed.new(
  capacity: Size,
  streams: Size,
  alignment: Size,
  limits: Limits = Limits {},
) -> Packed? {
  if streams > max_streams or capacity / alignment >= max_units { return none }
  Packed {
    limits,
    alignment,
    shift: if alignment.is_power_of_two() { alignment.trailing_zeros() } else { none },
    order: Order(streams),
    pieces: Pieces(i32(capacity / alignment)),
  }
}

// Gives a slot the lowest `size` bytes in a row that are safe for a stream, and returns their
// offset.
pub simd fn Packed.take_safe(edit self, stream: Stream, size: Size, slot: Int) -> Int? {
  if @pieces.excess_misses > @limits.excess_misses { @is_outgrown = true }
  known = @order.clock(stream)
  (start, restriction) = try @pieces.take_safe(stream, known, @units(size))

  // The search trusts what it saw earlier, so this checks its answer against the clocks themselves.
  if not stamps.covers(known, restriction) { panic("the block isn't safe") }

  uses = Uses { earlier: restriction, latest: restriction }
  if slot == @slots.size { @slots.push(uses) } else { @slots[slot] = uses }
  Int(start) * @alignment
}

// The events that would make `size` free bytes safe for a stream, at or after `from` if it can.
pub fn Packed.wait_for_run(edit self, stream: Stream, size: Size, from: Size) -> List<Event>? {
  @order.missing(stream, try @pieces.restriction_of_run(@units(size), @units(from)))
}

// Queues work that uses `count` blocks, and returns its number. If the stream could overtake their
// earlier uses, this returns none and changes nothing.
pub simd fn Packed.use(edit self, stream: Stream, count: Int, slot_of: fn(Int) -> Int) -> Int? {
  known = @order.clock(stream)
  for index in 0..count {
    if not stamps.covers(known, @slots[slot_of(index)].earlier) { return none }
  }

  stamp = @order.submit(stream)
  for index in 0..count {
    edit latest = @slots[slot_of(index)].latest
    latest = stamps.merged(stamps.beyond(known, latest), stamps.only(stamp))
  }

  number = @order.event(stamp).number
  if stamp > @limits.stamp { @rebase() }
  number
}

// The events that a stream has to wait for before it can use the blocks in these slots.
pub fn Packed.wait_for_use(self, stream: Stream, slots: [Int]) -> List<Event> {
  var needed = stamps.nothing
  for slot in slots { needed = stamps.merged(needed, @slots[slot].earlier) }
  @order.missing(stream, needed)
}

pub simd fn Packed.free(edit self, start: Size, end: Size, slot: Int) {
  @pieces.add(@units(start), @units(end), @slots[slot].latest, () => @order.settled())
  @is_outgrown |= @pieces.leaf_count() > @limits.leaves
}

// Returns false, and changes nothing, if the event hasn't been queued.
pub inline fn Packed.wait(edit self, stream: Stream, event: Event) -> Bool {
  @order.wait(stream, @order.stamp(event) else return false)
  true
}

// Returns false, and changes nothing, if the event hasn't been queued.
pub inline fn Packed.complete(edit self, event: Event) -> Bool {
  @order.complete(@order.stamp(event) else return false)
  true
}

// The general engine, in the same state.
pub fn Packed.widened(self, capacity: Size) -> General {
  timeline = @order.widened()
  var space = FreeSpace.empty(capacity, timeline)
  for node in @pieces.inventory.nodes {
    leaf = node.leaf
    for k in 0..leaf.count() {
      uses = @order.numbers(@pieces.inventory.holds.clock(leaf.holds[k]))
      space.add(Int(leaf.starts[k]) * @alignment, Int(leaf.ends[k]) * @alignment, uses, timeline)
    }
  }

  var general = General.resume(timeline, space)
  for slot, uses in @slots {
    general.set_uses(slot, @order.numbers(uses.earlier), @order.numbers(uses.latest))
  }

  general
}

fn Packed.rebase(edit self) {
  origin = @order.rebase()
  @pieces.rebase(origin)
  for edit uses in @slots {
    stamps.rebase(edit uses.earlier, origin)
    stamps.rebase(edit uses.latest, origin)
  }

  for stream in 0..@order.streams {
    @is_outgrown |= @order.clock(stream)[stream] > @limits.stamp / 2
  }
}

inline fn Packed.units(self, bytes: Size) -> Units {
  i32(if @shift is some(shift) { bytes >> shift } else { bytes / @alignment })
}
