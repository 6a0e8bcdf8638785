// A free piece's restriction, in one number. Nearly always, one event comes after all the rest of a
// block's uses, and its stamp says it all. Otherwise the clock goes in a table.

import ./stamps { Stamp, Stamps, max_stamp, max_streams }

// A stamp, or else row `-1 - hold` of the table. A hold of 0 restricts nobody.
pub type Hold = i32 where -max_stamp <= it <= max_stamp

pub type Holds { clocks: List<Stamps>, spare_rows: List<Int> }

pub fn Holds.new() -> Holds { Holds { clocks: [], spare_rows: [] } }

// The hold for a clock. Pass it to `release` when it's no longer needed.
pub inline fn Holds.of(edit self, clock: Stamps) -> Hold {
  var latest: Stamp = 0, count = 0
  for lane in 0..max_streams {
    latest = max(latest, clock[lane])
    count += Int(clock[lane] != 0)
  }

  if count <= 1 { latest } else { @store(clock) }
}

pub inline fn Holds.clock(self, hold: Hold) -> Stamps {
  if hold >= 0 { stamps.only(hold) } else { @clocks[-1 - Int(hold)] }
}

// How far some lane of `known` has yet to go before it covers the hold, or at most 0 if it does.
pub inline fn Holds.shortfall(self, hold: Hold, known: Stamps) -> Hold {
  needed = @clock(hold)
  var most: Hold = 0
  for lane in 0..max_streams { most = max(most, needed[lane] - known[lane]) }
  most
}

pub fn Holds.release(edit self, hold: Hold) {
  if hold < 0 { @spare_rows.push(-1 - Int(hold)) }
}

// Replaces a hold with one that leaves out the work in `settled`.
pub inline fn Holds.without(edit self, hold: Hold, settled: Stamps) -> Hold {
  if hold >= 0 {
    return if hold > settled[stamps.stream_of(hold)] { hold } else { 0 }
  }

  left = stamps.beyond(settled, @clock(hold))
  @release(hold)
  @of(left)
}

// Counts the table's stamps from `origin`.
pub fn Holds.rebase(edit self, origin: Stamps) {
  for edit clock in @clocks { stamps.rebase(edit clock, origin) }
}

fn Holds.store(edit self, clock: Stamps) -> Hold {
  row = @spare_rows.pop() else @clocks.size
  @clocks.grow_to(row + 1, stamps.nothing)
  @clocks[row] = clock
  i32(-1 - row)
}
