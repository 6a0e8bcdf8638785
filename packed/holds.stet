// A free piece's restriction, in one number. Nearly always, one event comes after all the rest of a
// block's uses, and its stamp says it all. Otherwise the clock goes in a table.

import ./stamps { Stamp, Stamps, max_stamp, max_streams }

// A stamp, or else row `-1 - hold` of the table. A hold of 0 restricts nobody.
pub type Hold = i32 where -max_stamp <= it <= max_stamp

pub type Holds {
  clocks: List<Stamps>,
  spare_rows: List<Int>,

  // For each row, where the piece that has it ends, or else 0. So no two pieces share a row.
  owners: ProofOnly<List<Int>> = proof_only([]),
}
  claim @owners.size == @clocks.size and every clock in @clocks { stamps.is_clock(clock) }
  claim every row in @spare_rows { @owners.get(row) == 0 }
  claim every j in 0..@spare_rows.size, i in 0..j { @spare_rows[i] != @spare_rows[j] }

// Whether a hold's clock has a stamp's work.
pub spec fn Holds.includes(self, hold: Hold, stamp: Stamp) -> Bool {
  if hold >= 0 {
    stamp == 0 or (stamp <= hold and stamp % max_streams == hold % max_streams)
  } else {
    @clocks.get(-1 - hold) is some(clock) and stamps.includes(clock, stamp)
  }
}

pub spec fn Holds.owner(self, hold: Hold) -> Int { @owners.get(-1 - hold) else 0 }

// Whether the piece that ends at `end` may have this hold.
pub spec fn Holds.backs(self, hold: Hold, end: Int) -> Bool {
  hold >= 0 or (end > 0 and @owner(hold) == end)
}

// Whether a hold's row, if it was in use, is as it was before.
pub spec fn Holds.keeps(self, before: Holds, hold: Hold) -> Bool {
  before.owner(hold) == 0
    or (@owner(hold) == before.owner(hold)
      and @clocks.get(-1 - hold) == before.clocks.get(-1 - hold))
}

pub fn Holds.new() -> Holds { Holds { clocks: [], spare_rows: [] } }

// The hold for the piece that ends at `end`. Pass it to `release` when it's no longer needed.
pub inline fn Holds.of(edit self, clock: Stamps, end: Int) -> Hold {
  proved require stamps.is_clock(clock) and end > 0
  claim @backs(result, end) and every other: Hold { @keeps(old self, other) }
  claim every stamp: Stamp { @includes(result, stamp) == stamps.includes(clock, stamp) }

  var latest: Stamp = 0, count = 0
  for lane in 0..max_streams {
    latest = max(latest, clock[lane])
    count += Int(clock[lane] != 0)
  }

  if count <= 1 { latest } else { @store(clock, end) }
}

pub inline fn Holds.clock(self, hold: Hold) -> Stamps {
  claim stamps.is_clock(result)
  claim every stamp: Stamp { stamps.includes(result, stamp) == @includes(hold, stamp) }

  if hold >= 0 { stamps.only(hold) } else { @clocks[-1 - Int(hold)] }
}

// How far some lane of `known` has yet to go before it covers the hold, or at most 0 if it does.
pub inline fn Holds.shortfall(self, hold: Hold, known: Stamps) -> Hold {
  needed = @clock(hold)
  var most: Hold = 0
  for lane in 0..max_streams { most = max(most, needed[lane] - known[lane]) }
  most
}

pub fn Holds.release(edit self, hold: Hold) {
  proved require hold >= 0 or @owner(hold) != 0
  claim every other: Hold { other == hold or @keeps(old self, other) }

  if hold >= 0 { return }
  @spare_rows.push(-1 - Int(hold))
  @owners = proof_only(@owners.with_item_at(-1 - hold, 0))
}

// Replaces a hold with one that leaves out the work in `finished`.
pub inline fn Holds.without(edit self, hold: Hold, end: Int, finished: Stamps) -> Hold {
  proved require @backs(hold, end)
  claim @backs(result, end) and every other: Hold { other == hold or @keeps(old self, other) }
  claim every stamp: Stamp {
    if (old self).includes(hold, stamp) {
      @includes(result, stamp) or stamps.includes(finished, stamp)
    }
  }

  if hold >= 0 {
    return if hold > finished[stamps.stream_of(hold)] { hold } else { 0 }
  }

  left = stamps.beyond(finished, @clock(hold))
  @release(hold)
  @of(left, end)
}

pub spec fn Holds.is_recounted(self, before: Holds, origin: Stamps) -> Bool {
  (every hold: Hold { @owner(hold) == before.owner(hold) }) and every hold: Hold, stamp: Stamp {
    if hold < 0 and before.includes(hold, stamp) {
      @includes(hold, stamps.after_recount(origin, stamp))
    }
  }
}

// Recounts the table's stamps from `origin`.
pub fn Holds.recount(edit self, origin: Stamps) {
  proved require stamps.is_full_clock(origin)
  claim @is_recounted(old self, origin)

  for edit clock in @clocks { stamps.recount(edit clock, origin) }
}

fn Holds.store(edit self, clock: Stamps, end: Int) -> Hold {
  proved require stamps.is_clock(clock) and end > 0
  claim result < 0 and @owner(result) == end and @clocks.get(-1 - result) == clock
  claim every other: Hold { @keeps(old self, other) }

  row = @spare_rows.pop() else @clocks.size
  @owners =
    proof_only(if row < @owners.size { @owners.with_item_at(row, end) } else { @owners + [end] })
  @clocks.grow_to(row + 1, stamps.nothing)
  @clocks[row] = clock
  i32(-1 - row)
}
