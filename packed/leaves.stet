// The free pieces in one stretch of the region, with a vector lane for each. A leaf doesn't record
// which pieces are safe for whom, since working that out from a clock takes a few instructions.

import masks
import ./holds { Hold, Holds }
import ./stamps { Stamps, max_streams }

pub const max_units = (1 << 31) - 1

// An offset or a size, in units of the alignment. Every piece ends before `max_units`.
pub type Units = i32 where 0 <= it <= max_units

pub const lanes = 16

const half = lanes / 2

// The pieces are in order. Each lane after them has an empty piece at `max_units`, with no hold.
pub type Leaf {
  pub readonly starts: [Units; lanes] = [max_units; lanes],
  pub readonly ends: [Units; lanes] = [max_units; lanes],
  pub readonly holds: [Hold; lanes] = [0; lanes],
}

// What a stream finds in a leaf. For each piece, `starts` has the start of the run of safe pieces
// that it ends, or its end if it isn't safe. `shortfalls` is above 0 for those that aren't.
pub data Runs { starts: [Units; lanes], shortfalls: [Hold; lanes] }

pub inline fn Leaf.new() -> Leaf { Leaf {} }

pub inline fn Leaf.count(self) -> Int { @ending_by(max_units - 1) }

pub inline fn Leaf.is_empty(self) -> Bool { @starts[0] == max_units }

pub inline fn Leaf.has_at_most(self, count: Int) -> Bool { @starts[count] == max_units }

pub inline fn Leaf.is_full(self) -> Bool { @starts[lanes - 1] != max_units }

// Finds the runs that a clock covers. One from earlier leaves covers `run_start..low`.
pub inline fn Leaf.runs(self, table: Holds, known: Stamps, run_start: Units, low: Units) -> Runs {
  (starts, ends, holds) = (@starts, @ends, @holds)
  var shortfalls: [Hold; lanes] = [0; lanes]
  for k in 0..lanes {
    shortfalls[k] = max(holds[k], 0) - known[Int(holds[k] & (max_streams - 1))]
  }

  var in_table = masks.bitmask_x16(k => holds[k] < 0)
  while in_table != 0 {
    lane = in_table.trailing_zeros()
    shortfall = table.shortfall(@holds[lane], known)
    for k in 0..lanes {
      shortfalls[k] = if i32(k) == i32(lane) { shortfall } else { shortfalls[k] }
    }

    in_table &= in_table - 1
  }

  // Mark where each piece breaks the run, and then give each lane the last break so far.
  var a: [Units; lanes] = [0; lanes], b: [Units; lanes] = [0; lanes]
  for k in 0..lanes { b[k] = ends[max(k - 1, 0)] }
  for k in 0..lanes {
    b[k] = if k == 0 { low } else { b[k] }
  }

  for k in 0..lanes {
    b[k] = if starts[k] == b[k] { run_start } else { starts[k] }
  }

  for k in 0..lanes {
    a[k] = if shortfalls[k] > 0 { ends[k] } else { b[k] }
  }

  for k in 0..lanes { b[k] = max(a[k], a[max(k - 1, 0)]) }
  for k in 0..lanes { a[k] = max(b[k], b[max(k - 2, 0)]) }
  for k in 0..lanes { b[k] = max(a[k], a[max(k - 4, 0)]) }
  for k in 0..lanes { a[k] = max(b[k], b[max(k - 8, 0)]) }
  Runs { starts: a, shortfalls }
}

// Adds a piece, which mustn't overlap another. The leaf mustn't be full.
pub inline fn Leaf.add(edit self, start: Units, end: Units, hold: Hold) {
  (starts, ends, holds) = (@starts, @ends, @holds)
  var lower = Leaf {}
  for k in 0..lanes {
    lower.starts[k] = if k == 0 { 0 } else { starts[max(k - 1, 0)] }
  }

  for k in 0..lanes {
    lower.ends[k] = if k == 0 { 0 } else { ends[max(k - 1, 0)] }
  }

  for k in 0..lanes { lower.holds[k] = holds[max(k - 1, 0)] }

  // Each lane gets the middle one of its own piece, the new one and the one from the lane below.
  for k in 0..lanes { @starts[k] = min(starts[k], max(lower.starts[k], start)) }
  for k in 0..lanes { @ends[k] = min(ends[k], max(lower.ends[k], end)) }
  for k in 0..lanes {
    moved = if lower.starts[k] > start { lower.holds[k] } else { hold }
    @holds[k] = if starts[k] < start { holds[k] } else { moved }
  }
}

// The merged restrictions of the pieces that overlap `start..end`, of which there must be one.
pub inline fn Leaf.restriction(self, table: Holds, start: Units, end: Units) -> Stamps {
  first = @ending_by(start)
  last = masks.bitmask_x16(k => @starts[k] < end).count_ones() - 1

  // Most blocks span at most three pieces, and reading one twice is cheaper than a branch.
  var clock = stamps.merged(table.clock(@holds[first]), table.clock(@holds[last]))
  clock = stamps.merged(clock, table.clock(@holds[min(first + 1, last)]))
  for lane in first + 2..last { clock = stamps.merged(clock, table.clock(@holds[lane])) }
  clock
}

// Removes the free units in `start..end`. No piece may have units on both sides of `start`.
pub inline fn Leaf.cut(edit self, edit table: Holds, start: Units, end: Units) {
  (starts, ends, holds) = (@starts, @ends, @holds)
  gone = masks.bitmask_x16(k => (ends[k] > start) & (ends[k] <= end))
  var in_table = gone & masks.bitmask_x16(k => holds[k] < 0)
  while in_table != 0 {
    table.release(@holds[in_table.trailing_zeros()])
    in_table &= in_table - 1
  }

  shift = i32(gone.count_ones())
  var sources = [i32(0); lanes], moved = Leaf {}
  for k in 0..lanes {
    sources[k] = if ends[k] <= start { i32(k) } else { i32(k) + shift }
  }

  for k in 0..lanes { moved.starts[k] = starts[Int(sources[k] & (lanes - 1))] }
  for k in 0..lanes { moved.ends[k] = ends[Int(sources[k] & (lanes - 1))] }
  for k in 0..lanes { moved.holds[k] = holds[Int(sources[k] & (lanes - 1))] }
  for k in 0..lanes {
    kept_start = if ends[k] <= start { starts[k] } else { max(moved.starts[k], end) }
    moved.starts[k] = if sources[k] < lanes { kept_start } else { max_units }
    moved.ends[k] = if sources[k] < lanes { moved.ends[k] } else { max_units }
    moved.holds[k] = if sources[k] < lanes { moved.holds[k] } else { 0 }
  }

  self = moved
}

// Drops the settled work from each hold, and joins neighbors whose holds are then the same. Joining
// any others would make a stream wait for units that are safe for it.
pub inline fn Leaf.tidy(edit self, edit table: Holds, settled: Stamps) {
  var tidied = Leaf {}, count = 0, last_end: Units = max_units, last_hold: Hold = 0
  var start: Units = 0
  for lane in 0..@count() {
    hold = table.without(@holds[lane], settled)
    is_new = (@starts[lane] != last_end) | (hold != last_hold)
    count += Int(is_new)
    start = if is_new { @starts[lane] } else { start }
    (last_end, last_hold) = (@ends[lane], hold)
    tidied.starts[count - 1] = start
    tidied.ends[count - 1] = last_end
    tidied.holds[count - 1] = hold
  }

  self = tidied
}

// Counts the stamps from `origin`, apart from those in the table.
pub fn Leaf.rebase(edit self, origin: Stamps) {
  for edit hold in @holds {
    if hold > 0 { hold = stamps.rebased(hold, origin) }
  }
}

// Adds the pieces of the next leaf, for which there has to be room.
pub inline fn Leaf.append(edit self, next: Leaf) {
  count = i32(@count())
  (starts, ends, holds) = (next.starts, next.ends, next.holds)
  var moved = Leaf {}
  for k in 0..lanes {
    moved.starts[k] = starts[Int((i32(k) - count) & (lanes - 1))]
  }

  for k in 0..lanes { moved.ends[k] = ends[Int((i32(k) - count) & (lanes - 1))] }
  for k in 0..lanes { moved.holds[k] = holds[Int((i32(k) - count) & (lanes - 1))] }
  for k in 0..lanes {
    @starts[k] = if i32(k) < count { @starts[k] } else { moved.starts[k] }
    @ends[k] = if i32(k) < count { @ends[k] } else { moved.ends[k] }
    @holds[k] = if i32(k) < count { @holds[k] } else { moved.holds[k] }
  }
}

// Removes the upper half of the lanes, and returns them as a leaf.
pub inline fn Leaf.split(edit self) -> Leaf {
  var upper = Leaf {}
  upper.starts[..half].copy_from(@starts[half..])
  upper.ends[..half].copy_from(@ends[half..])
  upper.holds[..half].copy_from(@holds[half..])
  @starts[half..].fill(max_units)
  @ends[half..].fill(max_units)
  @holds[half..].fill(0)
  upper
}

inline fn Leaf.ending_by(self, offset: Units) -> Int {
  masks.bitmask_x16(k => @ends[k] <= offset).count_ones()
}
