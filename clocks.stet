// Vector clocks. A clock has a counter for each stream, and a counter of n stands for that stream's
// first n pieces of work.
//
// A clock can say what's known to happen before a stream's next work, or what has to happen before
// some bytes may be reused. The bytes are safe for the stream if the first covers the second.

import ./snapshots { Snapshot }

// Whether all the work in `needed` is also in `known`.
pub fn covers(known: [Int], needed: [Int]) -> Bool {
  require known.size == needed.size
  claim result == every stream in 0..needed.size { needed[stream] <= known[stream] }

  for stream, count in needed {
    if count > known[stream] { return false }
  }

  true
}

// Adds the work in `other` to `clock`.
pub fn merge(edit clock: [Int], other: [Int]) {
  require clock.size == other.size
  claim every stream in 0..clock.size { clock[stream] == max((old clock)[stream], other[stream]) }

  for stream, count in other { clock[stream] = max(clock[stream], count) }
}

// Numbered clocks, side by side in one list so that none needs an allocation of its own.
pub type ClockTable { pub readonly streams: Size, counters: List<Int> }

// One counter. Those of the rows that the table has yet to grow are 0.
pub spec fn ClockTable.at(self, row: Int, stream: Int) -> Int {
  opaque
  if row >= 0 and 0 <= stream < @streams {
    @counters.get(row * @streams + stream) else 0
  } else {
    0
  }
}

// Whether a snapshot has all the work in a row.
pub spec fn ClockTable.is_within(self, row: Int, snapshot: Snapshot) -> Bool {
  every stream in 0..@streams { @at(row, stream) <= snapshot.count(stream) }
}

// Whether two tables are the same, apart from one row.
pub spec fn ClockTable.has_rows_of(self, other: ClockTable, changed: Int) -> Bool {
  @streams == other.streams
    and every row: Int, stream: Int { row == changed or @at(row, stream) == other.at(row, stream) }
}

// Every counter starts at 0.
pub fn ClockTable.new(streams: Size, rows: Size = 0) -> ClockTable {
  claim result.streams == streams
  claim every row: Int, stream: Int { result.at(row, stream) == 0 }

  ClockTable { streams, counters: List.filled(streams * rows, 0) }
}

pub fn ClockTable.row(self, number: Int) -> [Int] {
  claim result.size == @streams
  claim every stream in 0..@streams { result[stream] == @at(number, stream) }

  @counters[number * @streams..(number + 1) * @streams]
}

pub fn ClockTable.set(edit self, row: Int, stream: Int, count: Int) {
  claim @streams == old @streams and 0 <= stream < @streams and @at(row, stream) == count
  claim every other: Int, lane: Int {
    (other == row and lane == stream) or @at(other, lane) == (old self).at(other, lane)
  }

  @counters[row * @streams..(row + 1) * @streams][stream] = count
}

pub fn ClockTable.set_row(edit self, row: Int, clock: [Int]) {
  claim clock.size == @streams
  claim every stream in 0..@streams { @at(row, stream) == clock[stream] }
  claim @has_rows_of(old self, row)

  @counters[row * @streams..(row + 1) * @streams].copy_from(clock)
}

pub fn ClockTable.merge_into(edit self, row: Int, clock: [Int]) {
  claim clock.size == @streams
  claim every stream in 0..@streams {
    @at(row, stream) == max((old self).at(row, stream), clock[stream])
  }

  claim @has_rows_of(old self, row)

  merge(edit @counters[row * @streams..(row + 1) * @streams], clock)
}

// Adds clocks of zeros until there are at least `rows`.
pub fn ClockTable.grow_to(edit self, rows: Size) {
  claim @streams == old @streams
  claim every row: Int, stream: Int { @at(row, stream) == (old self).at(row, stream) }

  @counters.grow_to(rows * @streams, 0)
}
