// What each view last saw in each leaf, which lets a search skip most of them. There's a view for
// each stream, and one more that counts every piece as safe.
//
// A wait or a completion changes nothing here. Instead a view measures the *progress* of its clock,
// which grows by at least as much as any lane that could release a piece. What it saw *expires* at
// the progress that could first make another of the leaf's pieces safe. Until then, the leaf's runs
// can only shrink.

import masks
import ./holds { Hold }
import ./leaves { Units, max_units }
import ./stamps { Stamp, Stamps, Stream, max_stamp, max_streams }

pub const max_views = max_streams + 1

pub type View = Int where 0 <= it < max_views

// The view that counts every piece as safe.
pub const whole_view = max_streams

// A leaf has at least one unit, and takes up only a few columns.
pub type Column = Int where 0 <= it <= 4 * max_units

// A search looks at this many leaves at once.
pub const window = 32

// Columns are moved this many at a time, so at least this many unused ones come before the first.
const batch = 16

// The table has these rows, and then two for each view: the longest run, and when that expires.
const low_row = 0
const id_row = 1
const rows = 2 + 2 * max_views

type Row = Int where 0 <= it < rows

const never_expires = max_units

type Slack = i32 where it >= -max_stamp

// A view's clock as of its last search, in which a stream's own lane covers all that it could
// queue. `slack` is the progress less each lane, so a stamp can't be covered before
// `stamp + slack`.
type Sight { clock: Stamps, slack: [Slack; max_streams], progress: Units }

pub type Outlook {
  // Each leaf has a column, from `first` to `end` in order of offset, and a window of blank ones
  // follows. The low leaves change most, so they're the ones that move to make room.
  pub readonly first: Column,
  pub readonly end: Column,
  table: List<i32>,
  sights: [Sight; max_views],

  // The latest work that has held up any piece. A clock makes no progress by going beyond it.
  horizon: Stamps = stamps.nothing,
}

// Starts with one leaf, whose id is 0.
pub fn Outlook.new() -> Outlook {
  var outlook = Outlook {
    first: batch,
    end: batch + 1,
    table: blank_table(batch + 1),
    sights: first_sights,
  }

  outlook.set_low(batch, 0)
  outlook.expire(batch)
  outlook
}

pub inline fn Outlook.clock(self, view: View) -> Stamps { @sights[view].clock }

// Where a leaf's stretch of the region starts. The last one ends at `low(end)`, which is
// `max_units`.
pub inline fn Outlook.low(self, column: Column) -> Units { @cell(low_row, column) }

pub fn Outlook.set_low(edit self, column: Column, low: Units) { @cell(low_row, column) = low }

pub inline fn Outlook.id(self, column: Column) -> Int { Int(@cell(id_row, column)) }

// The column of the leaf whose stretch has this offset.
pub inline fn Outlook.column_at(self, offset: Units) -> Column {
  var at: Column = @first
  loop {
    lows = @cells(low_row, at)
    below = masks.bitmask_x32(k => lows[k] <= offset).count_ones()
    if below < window { return at + below - 1 }
    at += window
  }
}

// What a view's progress would be, if it were brought up to date with this clock.
pub inline fn Outlook.progress_by(self, view: View, known: Stamps) -> Units {
  var gain: Hold = 0
  for lane in 0..max_streams {
    gain = max(gain, min(known[lane], @horizon[lane]) - @sights[view].clock[lane])
  }

  @sights[view].progress + gain
}

// Brings a stream's view up to date with its clock.
pub inline fn Outlook.advance(edit self, stream: Stream, known: Stamps) {
  progress = @progress_by(stream, known)
  @sights[stream] = sight_of(stamps.merged(@sights[stream].clock, known), progress)
}

// A bit for each leaf of the window at `at` that may end a run of `size` units.
pub inline fn Outlook.candidates(self, view: View, at: Column, size: Units) -> u32 {
  @candidates_by(view, at, size, @sights[view].progress)
}

// The same, once the view's progress is `now`.
pub inline fn Outlook.candidates_by(self, view: View, at: Column, size: Units, now: Units) -> u32 {
  (longest, expiry) = (@cells(longest_row(view), at), @cells(expiry_row(view), at))
  masks.bitmask_x32(k => (longest[k] >= size) | (expiry[k] <= now))
}

// Records a leaf's longest run, and how far the clock is from making another of its pieces safe.
pub inline fn Outlook.record(
  edit self,
  view: View,
  column: Column,
  longest: Units,
  shortfall: Stamp,
) {
  @cell(expiry_row(view), column) = @sights[view].progress + shortfall
  @cell(longest_row(view), column) = longest
}

// Notes that a leaf has a new piece, which the work in `uses` holds up.
pub inline fn Outlook.note_piece(edit self, column: Column, uses: Stamps) {
  @horizon = stamps.merged(@horizon, uses)
  var stamp: Stamp = 0
  for used in uses { stamp = max(stamp, used) }
  lane = stamps.stream_of(stamp)
  @expire_for(whole_view, column)
  for stream in 0..max_streams {
    due = Int(@sights[stream].slack[lane]) + stamp
    edit expiry = @cell(expiry_row(stream), column)
    expiry = i32(min(Int(expiry), due))
  }
}

pub inline fn Outlook.expire_for(edit self, view: View, column: Column) {
  @cell(expiry_row(view), column) = 0
}

pub inline fn Outlook.expire(edit self, column: Column) {
  for view in 0..max_views { @expire_for(view, column) }
}

// Splits a leaf's stretch at `offset`, and gives the upper part to a new leaf. Lower columns move
// down.
pub simd fn Outlook.split(edit self, offset: Units, id: Int) {
  if @first == batch { @grow() }
  column = @column_at(offset)
  for left in reverse 1..=(column + 1 - @first).ceil_div(batch) {
    @move_batch(column + 1 - left * batch, -1)
  }

  @first -= 1
  @cell(low_row, column) = offset
  @cell(id_row, column) = i32(id)
  @expire(column - 1)
  @expire(column)
}

// Gives an empty leaf's stretch to a neighbor. Lower columns move up.
pub simd fn Outlook.remove(edit self, column: Column) {
  require @end - @first >= 2

  for done in 1..=(column - @first).ceil_div(batch) { @move_batch(column - done * batch, 1) }
  @first += 1
  @cell(low_row, @first) = 0
}

// Recounts stamps from `origin`. The views forget their clocks, and so all that they saw.
pub fn Outlook.recount(edit self, origin: Stamps) {
  stamps.recount(edit @horizon, origin)
  @sights = first_sights
  for column in @first..@end { @expire(column) }
}

inline fn Outlook.move_batch(edit self, from: Column, step: Int) {
  for row in 0..rows {
    var moved = [i32(0); batch]
    cells = @cells(row, from)
    for k in 0..batch { moved[k] = cells[k] }
    edit target = @cells(row, from + step)
    for k in 0..batch { target[k] = moved[k] }
  }
}

// Doubles the number of columns.
fn Outlook.grow(edit self) {
  var table = blank_table(2 * @end)
  for row in 0..rows {
    table.chunk(row, 2 * @end + window)[@end..2 * @end].copy_from(@row(row)[..@end])
  }

  (@first, @end, @table) = (@first + @end, 2 * @end, table)
}

fn blank_table(end: Size) -> List<i32> {
  var table = List<i32>.filled(rows * (end + window), 0)
  table.chunk(low_row, end + window).fill(max_units)
  for view in 0..max_views {
    table.chunk(expiry_row(view), end + window).fill(never_expires)
  }

  table
}

inline fn Outlook.row(self, row: Row) -> edit [i32] { @table.chunk(row, @end + window) }

inline fn Outlook.cell(self, row: Row, column: Column) -> edit i32 {
  @table[row * (@end + window) + column]
}

// A window of one row.
inline fn Outlook.cells(self, row: Row, at: Column) -> edit [i32] {
  start = row * (@end + window) + at
  @table[start..start + window]
}

inline fn longest_row(view: View) -> Row { 2 + 2 * view }

inline fn expiry_row(view: View) -> Row { 3 + 2 * view }

inline fn sight_of(clock: Stamps, progress: Units) -> Sight {
  var slack: [Slack; max_streams] = [0; max_streams]
  for lane in 0..max_streams { slack[lane] = progress - clock[lane] }
  Sight { clock, slack, progress }
}

const first_sights = starting_sights()

fn starting_sights() -> [Sight; max_views] {
  var sights = [sight_of([max_stamp; max_streams], 0); max_views]
  for stream in 0..max_streams {
    var clock = stamps.nothing
    clock[stream] = max_stamp
    sights[stream] = sight_of(clock, 0)
  }

  sights
}
