// The free pieces in one stretch of the region, with a vector lane for each. A leaf doesn't record
// which pieces are safe for whom, since working that out from a clock takes a few instructions.
//
// A `for` over the lanes compiles to a few vector instructions, but only if it's simple enough. So
// a step that moves values between lanes has a loop of its own, often of one line, and works on
// local copies of the arrays. Time bench/training.stet before you merge any of those loops.

import masks { Lane16 }
import ./holds { Hold, Holds }
import ./stamps { Stamp, Stamps, max_streams }

pub const max_units = (1 << 31) - 1

// An offset or a size, in units of the alignment. Every piece ends before `max_units`.
pub type Units = i32 where 0 <= it <= max_units

pub const lanes = 16

const half = lanes / 2

// The pieces are in order. Each lane after them has an empty piece at `max_units`, with no hold.
pub type Leaf {
  pub readonly starts: [Units; lanes] = [max_units; lanes],
  pub readonly ends: [Units; lanes] = [max_units; lanes],
  pub readonly holds: [Hold; lanes] = [0; lanes],
}
  claim @is_orderly()

spec fn Leaf.is_orderly(self) -> Bool {
  (every k in 0..lanes { @starts[k] < @ends[k] < max_units or @is_blank(k) })
    and every k in 0..lanes, j in 0..k { @ends[j] <= @starts[k] }
}

spec fn Leaf.is_blank(self, k: Lane16) -> Bool {
  @starts[k] == max_units and @ends[k] == max_units and @holds[k] == 0
}

spec fn Leaf.is_copy(self, k: Lane16, other: Leaf, j: Lane16) -> Bool {
  @starts[k] == other.starts[j] and @ends[k] == other.ends[j] and @holds[k] == other.holds[j]
}

pub spec fn Leaf.is_in(self, k: Lane16, unit: Int) -> Bool { @starts[k] <= unit < @ends[k] }

pub spec fn Leaf.has(self, unit: Int) -> Bool {
  any k in 0..lanes { @is_in(k, unit) }
}

// Whether the leaf has a unit, with a restriction that includes a stamp's work.
pub spec fn Leaf.awaits(self, table: Holds, unit: Int, stamp: Stamp) -> Bool {
  claim if result { @has(unit) }

  any k in 0..lanes { @is_in(k, unit) and table.includes(@holds[k], stamp) }
}

pub spec fn Leaf.is_backed_by(self, table: Holds) -> Bool {
  every k in 0..lanes { table.backs(@holds[k], @ends[k]) }
}

// Whether a change to the table has left alone the rows of other leaves.
pub spec fn Leaf.spares_others(self, before: Holds, after: Holds) -> Bool {
  every hold: Hold { @has(before.owner(hold) - 1) or after.keeps(before, hold) }
}

pub spec fn Leaf.means_the_same(self, before: Holds, after: Holds) -> Bool {
  @is_backed_by(after) and every unit: Int, stamp: Stamp {
    @awaits(after, unit, stamp) == @awaits(before, unit, stamp)
  }
}

// All that a leaf depends on in the table is its own rows.
pub proof fn rows_are_enough(leaf: Leaf, before: Holds, after: Holds) {
  require leaf.is_backed_by(before)
  require every hold: Hold {
    if leaf.has(before.owner(hold) - 1) { after.keeps(before, hold) }
  }

  claim leaf.means_the_same(before, after)
}

// What a stream finds in a leaf. For each piece, `starts` has the start of the run of safe pieces
// that it ends, or its end if it isn't safe. `shortfalls` is above 0 for those that aren't.
pub data Runs { starts: [Units; lanes], shortfalls: [Hold; lanes] }

pub inline fn Leaf.new() -> Leaf {
  claim (every unit: Int { not result.has(unit) })
    and every table: Holds { result.is_backed_by(table) }

  Leaf {}
}

pub inline fn Leaf.count(self) -> Int {
  claim 0 <= result <= lanes and every k in 0..lanes { @is_blank(k) == (k >= result) }

  @ending_by(max_units - 1)
}

pub inline fn Leaf.is_empty(self) -> Bool { @starts[0] == max_units }

pub inline fn Leaf.has_at_most(self, count: Int) -> Bool { @starts[count] == max_units }

pub inline fn Leaf.is_full(self) -> Bool { @starts[lanes - 1] != max_units }

// Finds the runs that a clock covers. One from earlier leaves covers `run_start..low`.
pub inline fn Leaf.runs(self, table: Holds, known: Stamps, run_start: Units, low: Units) -> Runs {
  (starts, ends, holds) = (@starts, @ends, @holds)
  var shortfalls: [Hold; lanes] = [0; lanes]
  for k in 0..lanes {
    shortfalls[k] = max(holds[k], 0) - known[Int(holds[k] & (max_streams - 1))]
  }

  var in_table = masks.bitmask_x16(k => holds[k] < 0)
  while in_table != 0 {
    lane = in_table.trailing_zeros()
    shortfall = table.shortfall(@holds[lane], known)
    for k in 0..lanes {
      shortfalls[k] = if i32(k) == i32(lane) { shortfall } else { shortfalls[k] }
    }

    in_table &= in_table - 1
  }

  var previous_ends: [Units; lanes] = [0; lanes]
  for k in 0..lanes { previous_ends[k] = ends[max(k - 1, 0)] }
  for k in 0..lanes {
    previous_ends[k] = if k == 0 { low } else { previous_ends[k] }
  }

  // A gap breaks the run at the next piece's start, and a piece that isn't safe at its own end. Any
  // other lane gets `run_start`, which comes before every break.
  var breaks: [Units; lanes] = [0; lanes]
  for k in 0..lanes {
    breaks[k] = if starts[k] == previous_ends[k] { run_start } else { starts[k] }
  }

  for k in 0..lanes {
    breaks[k] = if shortfalls[k] > 0 { ends[k] } else { breaks[k] }
  }

  Runs { starts: running_max(breaks), shortfalls }
}

// Gives each lane the highest value so far. Each step doubles the lanes that it has seen, and
// fills a new array, since a lane reads one below it.
inline fn running_max(values: [Units; lanes]) -> [Units; lanes] {
  var of_2 = values, of_4 = values, of_8 = values, of_16 = values
  for k in 0..lanes { of_2[k] = max(values[k], values[max(k - 1, 0)]) }
  for k in 0..lanes { of_4[k] = max(of_2[k], of_2[max(k - 2, 0)]) }
  for k in 0..lanes { of_8[k] = max(of_4[k], of_4[max(k - 4, 0)]) }
  for k in 0..lanes { of_16[k] = max(of_8[k], of_8[max(k - 8, 0)]) }
  of_16
}

pub inline fn Leaf.add(edit self, start: Units, end: Units, hold: Hold) {
  proved require not @is_full() and start < end < max_units
  proved require every unit in start..end { not @has(unit) }
  claim every unit: Int { @has(unit) == ((old self).has(unit) or start <= unit < end) }
  claim every table: Holds {
    if (old self).is_backed_by(table) and table.backs(hold, end) { @is_backed_by(table) }
  }

  claim every table: Holds, unit: Int, stamp: Stamp {
    if (old self).awaits(table, unit, stamp)
        or (start <= unit < end and table.includes(hold, stamp)) {
      @awaits(table, unit, stamp)
    }
  }

  prove every k in 0..lanes { @ends[k] <= start or end <= @starts[k] } by {
    prove not @is_in(k, max(start, @starts[k])) or end <= @starts[k]
  }

  spec at = @ending_by(start)
  (starts, ends, holds) = (@starts, @ends, @holds)
  var lower = Leaf {}
  for k in 0..lanes {
    lower.starts[k] = if k == 0 { 0 } else { starts[max(k - 1, 0)] }
  }

  for k in 0..lanes {
    lower.ends[k] = if k == 0 { 0 } else { ends[max(k - 1, 0)] }
  }

  for k in 0..lanes { lower.holds[k] = holds[max(k - 1, 0)] }

  // Each lane gets the middle one of its own piece, the new one and the one from the lane below.
  for k in 0..lanes { @starts[k] = min(starts[k], max(lower.starts[k], start)) }
  for k in 0..lanes { @ends[k] = min(ends[k], max(lower.ends[k], end)) }
  for k in 0..lanes {
    moved = if lower.starts[k] > start { lower.holds[k] } else { hold }
    @holds[k] = if starts[k] < start { holds[k] } else { moved }
  }

  prove every k in 0..at { @is_copy(k, old self, k) }
  prove @starts[at] == start and @ends[at] == end and @holds[at] == hold
  prove every k in at..lanes - 1 { @is_copy(k + 1, old self, k) }
}

// Whether all of `start..end` is free, and a piece starts where it does.
pub inline fn Leaf.can_cut(self, start: Units, end: Units) -> Bool {
  claim if result {
    @starts.has(start) and start < end and every unit in start..end { @has(unit) }
  }

  (starts, ends) = (@starts, @ends)
  var next_starts = starts
  for k in 0..lanes { next_starts[k] = starts[min(k + 1, lanes - 1)] }
  firsts = masks.bitmask_x16(k => starts[k] == start)
  gaps = masks.bitmask_x16(k => (ends[k] > start) & (ends[k] < end) & (next_starts[k] != ends[k]))
  firsts != 0 and gaps == 0 and start < end
}

// The end of the touching pieces that start at `start`, or else `start`.
pub inline fn Leaf.end_of_free(self, start: Units) -> Units {
  var reached = start
  for k in 0..lanes {
    if @starts[k] == reached { reached = @ends[k] }
  }

  reached
}

// The merged restrictions of the pieces that overlap `start..end`, of which there must be one.
pub inline fn Leaf.restriction(self, table: Holds, start: Units, end: Units) -> Stamps {
  claim stamps.is_clock(result)
  claim every unit in start..end, stamp: Stamp {
    if @awaits(table, unit, stamp) { stamps.includes(result, stamp) }
  }

  first = @ending_by(start)
  last = @starting_before(end) - 1

  // Most blocks span at most three pieces, and reading one twice is cheaper than a branch.
  var clock = stamps.merged(table.clock(@holds[first]), table.clock(@holds[last]))
  clock = stamps.merged(clock, table.clock(@holds[min(first + 1, last)]))
  for lane in first + 2..last {
    invariant every k in first..=last, stamp: Stamp {
      if (k < lane or k == last) and table.includes(@holds[k], stamp) {
        stamps.includes(clock, stamp)
      }
    }

    clock = stamps.merged(clock, table.clock(@holds[lane]))
  }

  clock
}

// Removes the free units in `start..end`.
pub inline fn Leaf.cut(edit self, edit table: Holds, start: Units, end: Units) {
  proved require @starts.has(start) and start < end < max_units and @is_backed_by(table)
  claim every unit: Int {
    @has(unit) == ((old self).has(unit) and not start <= unit < end)
  }

  claim @is_backed_by(table) and (old self).spares_others(old table, table)
  claim every unit: Int, stamp: Stamp {
    if (old self).awaits(old table, unit, stamp) {
      start <= unit < end or @awaits(table, unit, stamp)
    }
  }

  @release_rows(edit table, start, end)
  @close_up(start, end)
}

// Releases the holds of the pieces that end in `start + 1..=end`.
inline fn Leaf.release_rows(self, edit table: Holds, start: Units, end: Units) {
  proved require @is_backed_by(table)
  claim @spares_others(old table, table)
  claim every k in 0..lanes { start < @ends[k] <= end or table.keeps(old table, @holds[k]) }

  (ends, holds) = (@ends, @holds)
  gone = masks.bitmask_x16(k => (ends[k] > start) & (ends[k] <= end))
  var in_table = gone & masks.bitmask_x16(k => holds[k] < 0)
  while in_table != 0 {
    invariant every k in 0..lanes {
      if has_bit(in_table, k) { start < ends[k] <= end and holds[k] < 0 }
    }

    invariant every k in 0..lanes {
      if has_bit(in_table, k) or not start < ends[k] <= end { table.keeps(old table, holds[k]) }
    }

    lane = in_table.trailing_zeros()
    table.release(@holds[lane])
    in_table &= in_table - 1
  }
}

inline fn Leaf.close_up(edit self, start: Units, end: Units) {
  spec before = old self
  spec first = before.ending_by(start)
  spec gone = before.ending_by(end) - first
  proved require @starts.has(start) and start < end < max_units
  claim every k in 0..first { @is_copy(k, before, k) }
  claim every k in first..lanes - gone {
    @starts[k] == max(before.starts[k + gone], end)
      and @ends[k] == before.ends[k + gone]
      and @holds[k] == before.holds[k + gone]
  }

  claim every k in lanes - gone..lanes { @is_blank(k) }

  (starts, ends, holds) = (@starts, @ends, @holds)
  shift = i32(@ending_by(end) - @ending_by(start))
  prove 0 <= first <= first + gone <= lanes and shift == gone
  var sources = [i32(0); lanes], moved = Leaf {}
  for k in 0..lanes {
    sources[k] = if ends[k] <= start { i32(k) } else { i32(k) + shift }
  }

  prove every k in 0..lanes {
    sources[k] == if k < first { k } else { k + gone }
  }

  prove every k in 0..lanes {
    sources[k] >= lanes or (sources[k] & (lanes - 1)) == sources[k]
  }

  for k in 0..lanes { moved.starts[k] = starts[Int(sources[k] & (lanes - 1))] }
  for k in 0..lanes { moved.ends[k] = ends[Int(sources[k] & (lanes - 1))] }
  for k in 0..lanes { moved.holds[k] = holds[Int(sources[k] & (lanes - 1))] }
  for k in 0..lanes {
    kept_start = if ends[k] <= start { starts[k] } else { max(moved.starts[k], end) }
    moved.starts[k] = if sources[k] < lanes { kept_start } else { max_units }
    moved.ends[k] = if sources[k] < lanes { moved.ends[k] } else { max_units }
    moved.holds[k] = if sources[k] < lanes { moved.holds[k] } else { 0 }
  }

  prove every k in 0..lanes, j in 0..k { moved.ends[j] <= moved.starts[k] }
  self = moved
}

// Drops the finished work from each hold, and joins neighbors whose holds are then the same.
// Joining any others would make a stream wait for units that are safe for it.
pub inline fn Leaf.tidy(edit self, edit table: Holds, finished: Stamps) {
  proved require @is_backed_by(table)
  claim every unit: Int { @has(unit) == (old self).has(unit) }
  claim @is_backed_by(table) and (old self).spares_others(old table, table)
  claim every unit: Int, stamp: Stamp {
    if (old self).awaits(old table, unit, stamp) {
      stamps.includes(finished, stamp) or @awaits(table, unit, stamp)
    }
  }

  var tidied = Leaf {}, count = 0, last_end: Units = max_units, last_hold: Hold = 0
  var start: Units = 0
  for lane in 0..@count() {
    invariant 0 <= count <= lane
      and tidied.is_orderly()
      and every k in count..lanes { tidied.is_blank(k) }
    invariant if lane == 0 {
      last_end == max_units
    } else {
      count > 0
        and last_end == @ends[lane - 1]
        and tidied.starts[count - 1] == start
        and tidied.ends[count - 1] == last_end
        and tidied.holds[count - 1] == last_hold
    }

    invariant every unit: Int {
      tidied.has(unit) == any k in 0..lane { @is_in(k, unit) }
    }

    invariant tidied.is_backed_by(table) and @spares_others(old table, table)
    invariant every k in lane..lanes { table.keeps(old table, @holds[k]) }
    invariant every k in 0..lane, unit: Int, stamp: Stamp {
      if @is_in(k, unit) and (old table).includes(@holds[k], stamp) {
        stamps.includes(finished, stamp) or tidied.awaits(table, unit, stamp)
      }
    }

    prove @is_in(lane, @ends[lane] - 1)
    hold = table.without(@holds[lane], @ends[lane], finished)
    is_new = (@starts[lane] != last_end) | (hold != last_hold)
    count += Int(is_new)
    start = if is_new { @starts[lane] } else { start }
    (last_end, last_hold) = (@ends[lane], hold)
    tidied.starts[count - 1] = start
    tidied.ends[count - 1] = last_end
    tidied.holds[count - 1] = hold
  }

  self = tidied
}

pub spec fn Leaf.is_recounted(self, before: Leaf, origin: Stamps) -> Bool {
  @starts == before.starts and @ends == before.ends and every k in 0..lanes {
    hold = before.holds[k]
    @holds[k]
      == if hold > 0 { stamps.lane_after_recount(hold, hold % max_streams, origin) } else { hold }
  }
}

// Whether this leaf and its table say what two others did, but recounted from `origin`.
pub spec fn Leaf.stands_for(
  self,
  table: Holds,
  before: Leaf,
  old_table: Holds,
  origin: Stamps,
) -> Bool {
  @is_backed_by(table)
    and (every unit: Int { @has(unit) == before.has(unit) })
    and every unit: Int, stamp: Stamp {
      if before.awaits(old_table, unit, stamp) {
        @awaits(table, unit, stamps.after_recount(origin, stamp))
      }
    }
}

pub proof fn recounting_keeps(
  leaf: Leaf,
  table: Holds,
  before: Leaf,
  old_table: Holds,
  origin: Stamps,
) {
  require stamps.is_full_clock(origin) and before.is_backed_by(old_table)
  require leaf.is_recounted(before, origin) and table.is_recounted(old_table, origin)
  claim leaf.stands_for(table, before, old_table, origin)
}

// Recounts the stamps from `origin`, apart from those in the table.
pub fn Leaf.recount(edit self, origin: Stamps) {
  claim @is_recounted(old self, origin)

  for edit hold in @holds {
    if hold > 0 { hold = stamps.recounted(hold, origin) }
  }
}

// Whether another leaf's pieces all come after this one's, and there's room for them.
pub inline fn Leaf.can_append(self, next: Leaf) -> Bool {
  count = @count()
  count + next.count() <= lanes and (count == 0 or @ends[count - 1] <= next.starts[0])
}

// Whether this has the pieces of two others.
pub spec fn Leaf.is_union(self, lower: Leaf, upper: Leaf) -> Bool {
  (every unit: Int { @has(unit) == (lower.has(unit) or upper.has(unit)) })
    and (every table: Holds {
      @is_backed_by(table) == (lower.is_backed_by(table) and upper.is_backed_by(table))
    })
    and every table: Holds, unit: Int, stamp: Stamp {
      @awaits(table, unit, stamp)
        == (lower.awaits(table, unit, stamp) or upper.awaits(table, unit, stamp))
    }
}

// A leaf that has one's first `count` lanes, and then another's, is their union.
proof fn lanes_in_turn(whole: Leaf, lower: Leaf, upper: Leaf, count: Int) {
  require 0 <= count <= lanes
  require every k in 0..count { whole.is_copy(k, lower, k) }
  require every k in 0..lanes - count { whole.is_copy(k + count, upper, k) }
  require every k in count..lanes { lower.is_blank(k) }
  require every k in lanes - count..lanes { upper.is_blank(k) }
  claim whole.is_union(lower, upper)
}

pub inline fn Leaf.append(edit self, next: Leaf) {
  proved require @can_append(next)
  claim @is_union(old self, next)

  count = i32(@count())
  (starts, ends, holds) = (next.starts, next.ends, next.holds)
  var moved = Leaf {}
  for k in 0..lanes {
    moved.starts[k] = starts[Int((i32(k) - count) & (lanes - 1))]
  }

  for k in 0..lanes { moved.ends[k] = ends[Int((i32(k) - count) & (lanes - 1))] }
  for k in 0..lanes { moved.holds[k] = holds[Int((i32(k) - count) & (lanes - 1))] }
  for k in 0..lanes {
    @starts[k] = if i32(k) < count { @starts[k] } else { moved.starts[k] }
    @ends[k] = if i32(k) < count { @ends[k] } else { moved.ends[k] }
    @holds[k] = if i32(k) < count { @holds[k] } else { moved.holds[k] }
  }

  proof lanes_in_turn(self, old self, next, count)
}

// Removes the upper half of the lanes, and returns them as a leaf.
pub inline fn Leaf.split(edit self) -> Leaf {
  claim (old self).is_union(self, result)
  claim every unit: Int { not (@has(unit) and result.has(unit)) }

  var upper = Leaf {}
  upper.starts[..half].copy_from(@starts[half..])
  upper.ends[..half].copy_from(@ends[half..])
  upper.holds[..half].copy_from(@holds[half..])
  @starts[half..].fill(max_units)
  @ends[half..].fill(max_units)
  @holds[half..].fill(0)
  upper
}

inline fn Leaf.ending_by(self, offset: Units) -> Int {
  claim 0 <= result <= lanes and every k in 0..lanes { (@ends[k] <= offset) == (k < result) }

  count_of_first(masks.bitmask_x16(k => @ends[k] <= offset))
}

inline fn Leaf.starting_before(self, offset: Units) -> Int {
  claim 0 <= result <= lanes and every k in 0..lanes { (@starts[k] < offset) == (k < result) }

  count_of_first(masks.bitmask_x16(k => @starts[k] < offset))
}

// The number of lanes in a mask that has just the first few.
inline fn count_of_first(mask: u16) -> Int {
  proved require every k in 1..lanes { has_bit(mask, k - 1) or not has_bit(mask, k) }
  claim 0 <= result <= lanes and every k in 0..lanes { has_bit(mask, k) == (k < result) } by bits

  mask.count_ones()
}
