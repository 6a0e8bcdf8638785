// What each view last saw in each leaf, which lets a search skip most of them. There's a view for
// each stream, and one more that counts every piece as safe.
//
// A wait or a completion changes nothing here. Instead a view measures the *progress* of its clock,
// which grows by at least as much as any lane does, and what it saw *expires* at the progress that
// could first make another of the leaf's pieces safe. Until then, the leaf's runs can only shrink.

import masks
import ./holds { Hold }
import ./leaves { Units, max_units }
import ./stamps { Stamp, Stamps, max_stamp, max_streams }

pub const max_views = max_streams + 1

pub type View = Int where 0 <= it < max_views

// A search looks at this many leaves at once.
pub const window = 32

const never_expires = max_units

// The table has these rows, and then two for each view: the longest run, and when that expires.
const low_row = 0
const id_row = 1

pub type Outlook {
  streams: Size,

  // Each leaf has a column, from `first` to `end` in order of offset, and a window of blank ones
  // follows. The low leaves change most, so they're the ones that move to make room.
  pub readonly first: Size,
  pub readonly end: Size,
  table: List<Units>,

  // Each view's clock as of its last search. A stream's own lane covers all that it could queue.
  clocks: [Stamps; max_views],
  progress: [Units; max_views] = [0; max_views],
}

// Starts with one leaf, whose id is 0.
pub fn Outlook.new(streams: Size) -> Outlook {
  var outlook = Outlook { streams, first: 1, end: 1, table: [], clocks: first_clocks(streams) }
  outlook.table = outlook.blank_table(1)
  outlook.first = 0
  outlook.row(low_row)[0] = 0
  outlook.expire(0)
  outlook
}

// The view that counts every piece as safe.
pub inline fn Outlook.whole_view(self) -> View { @streams }

pub inline fn Outlook.clock(self, view: View) -> Stamps { @clocks[view] }

// Where a leaf's stretch of the region starts. The last one ends at `low(end)`, which is
// `max_units`.
pub inline fn Outlook.low(self, column: Int) -> Units { @row(low_row)[column] }

pub fn Outlook.set_low(edit self, column: Int, low: Units) { @row(low_row)[column] = low }

pub inline fn Outlook.id(self, column: Int) -> Int { Int(@row(id_row)[column]) }

// The column of the leaf whose stretch has this offset.
pub inline fn Outlook.column_at(self, offset: Units) -> Int {
  var at = @first
  loop {
    lows = @row(low_row)[at..at + window]
    below = masks.bitmask_x32(k => lows[k] <= offset).count_ones()
    at += below
    if below < window { return at - 1 }
  }
}

// Brings a stream's view up to date with its clock.
pub inline fn Outlook.advance(edit self, view: View, known: Stamps) {
  seen = @clocks[view]
  var gain: Hold = 0
  for lane in 0..max_streams { gain = max(gain, known[lane] - seen[lane]) }
  @clocks[view] = stamps.merged(seen, known)
  @progress[view] += gain
}

// A bit for each leaf of the window at `at` that may end a run of `size` units.
pub inline fn Outlook.candidates(self, view: View, at: Int, size: Units) -> u32 {
  longest = @row(longest_row(view))[at..at + window]
  expiry = @row(expiry_row(view))[at..at + window]
  now = @progress[view]
  masks.bitmask_x32(k => (longest[k] >= size) | (expiry[k] <= now))
}

// Records a leaf's longest run, and how far the clock is from making another of its pieces safe.
pub inline fn Outlook.record(edit self, view: View, column: Int, longest: Units, shortfall: Stamp) {
  @row(longest_row(view))[column] = longest
  @row(expiry_row(view))[column] = @progress[view] + shortfall
}

// Notes that a leaf has a new piece, which is safe for no stream that hasn't got to `stamp`.
pub inline fn Outlook.note_piece(edit self, column: Int, stamp: Stamp) {
  lane = stamps.stream_of(stamp)
  for view in 0..=@streams {
    due = @progress[view] + max(stamp - @clocks[view][lane], 0)
    edit expiry = @row(expiry_row(view))[column]
    expiry = min(expiry, due)
  }
}

pub inline fn Outlook.expire_for(edit self, view: View, column: Int) {
  @row(expiry_row(view))[column] = 0
}

// Splits a leaf's stretch at `low`, and gives the upper part to a new leaf. Lower columns move
// down.
pub fn Outlook.split(edit self, offset: Units, id: Int) {
  if @first == 0 { @grow() }
  column = @column_at(offset)
  for row in 0..@rows() {
    @row(row).copy_items(@first, @first - 1, column + 1 - @first)
  }

  @first -= 1
  @row(low_row)[column] = offset
  @row(id_row)[column] = i32(id)
  @expire(column - 1)
  @expire(column)
}

// Gives an empty leaf's stretch to a neighbor. Lower columns move up.
pub fn Outlook.remove(edit self, column: Int) {
  require @end - @first >= 2

  for row in 0..@rows() { @row(row).copy_items(@first, @first + 1, column - @first) }
  @first += 1
  @row(low_row)[@first] = 0
}

// Forgets the views' clocks, and so all that they saw.
pub fn Outlook.restart(edit self) {
  (@clocks, @progress) = (first_clocks(@streams), [0; max_views])
  for column in @first..@end { @expire(column) }
}

pub fn Outlook.expire(edit self, column: Int) {
  for view in 0..=@streams { @expire_for(view, column) }
}

// Doubles the number of columns.
fn Outlook.grow(edit self) {
  var table = @blank_table(2 * @end)
  for row in 0..@rows() {
    table.chunk(row, 2 * @end + window)[@end..2 * @end].copy_from(@row(row)[..@end])
  }

  (@first, @end, @table) = (@first + @end, 2 * @end, table)
}

fn Outlook.blank_table(self, end: Size) -> List<Units> {
  var table = List<Units>.filled(@rows() * (end + window), 0)
  table.chunk(low_row, end + window).fill(max_units)
  for view in 0..=@streams {
    table.chunk(expiry_row(view), end + window).fill(never_expires)
  }

  table
}

inline fn Outlook.rows(self) -> Int { longest_row(@streams + 1) }

inline fn Outlook.row(self, row: Size) -> edit [Units] { @table.chunk(row, @end + window) }

inline fn longest_row(view: Size) -> Size { 2 + 2 * view }

inline fn expiry_row(view: Size) -> Size { 3 + 2 * view }

fn first_clocks(streams: Size) -> [Stamps; max_views] {
  var clocks = [stamps.nothing; max_views]
  for stream in 0..streams { clocks[stream][stream] = max_stamp }
  clocks[streams].fill(max_stamp)
  clocks
}
