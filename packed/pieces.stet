// The region's free units, as a row of leaves. Each leaf has a stretch of the region, and no piece
// or block crosses from one stretch to the next, though a run of safe pieces may.

import masks
import ./holds { Hold }
import ./inventory { Inventory }
import ./leaves { Leaf, Runs, Units, lanes, max_units }
import ./outlook { Column, Outlook, View, window }
import ./stamps { Stamp, Stamps, Stream, max_stamp }

// A full leaf is split unless tidying leaves it with no more pieces than this.
const roomy = 12

// A leaf with no more pieces than this is joined to a neighbor, if they have at most `most_joined`.
const sparse = 5

// A joined leaf may be fuller than a roomy one, but can still take two pieces before it's full.
const most_joined = lanes - 2

// A search that looks in this many leaves in vain takes about as long as a tree's would.
const fair_misses = 32

// A run starts at `start`, and is long enough by the leaf in `column`.
data Fit { start: Units, column: Column, id: Int, is_across: Bool }

// What a leaf's runs come to. `shortfall` is how far the clock is from making another piece safe,
// and `onward` is the start of the run that reaches the next leaf, or else that leaf's own start.
data Summary { longest: Units, shortfall: Hold, onward: Units }

pub type Pieces {
  // Roughly how many leaves the searches have looked in to no purpose, less `fair_misses` for each.
  pub readonly excess_misses: Int = 0,
  pub readonly inventory: Inventory,
  outlook: Outlook,
}

// Starts with the whole region free, and safe for every stream.
pub fn Pieces.new(capacity: Units) -> Pieces {
  require capacity < max_units
  claim every unit: Int { result.inventory.has(unit) == (0 <= unit < capacity) }

  var whole = Inventory()
  if capacity > 0 { whole.add(0, 0, capacity, stamps.nothing) }
  Pieces { inventory: whole, outlook: Outlook() }
}

pub fn Pieces.leaf_count(self) -> Int { @outlook.end - @outlook.first }

// Frees a block, which the work in `uses` may still touch.
pub inline fn Pieces.add(edit self, start: Units, end: Units, uses: Stamps, finished: Stamps) {
  proved require stamps.is_clock(uses) and start < end < max_units
  proved require every unit in start..end { not @inventory.has(unit) }
  claim every unit: Int {
    @inventory.has(unit) == ((old @inventory).has(unit) or start <= unit < end)
  }

  claim every unit: Int, stamp: Stamp {
    if (old @inventory).awaits(unit, stamp)
        or (start <= unit < end and stamps.includes(uses, stamp)) {
      stamps.includes(finished, stamp) or @inventory.awaits(unit, stamp)
    }
  }

  var column: Column = @outlook.column_at(start)
  var id = @outlook.id(column)
  if @inventory.nodes[id].leaf.is_full() {
    column = @make_room(column, start, finished)
    id = @outlook.id(column)
  }

  @inventory.add(id, start, end, uses)
  @outlook.note_piece(column, uses)
}

// Takes the lowest `size` units in a row that are safe for a stream, whose clock is `known`. It
// returns their start and their merged restrictions.
pub inline fn Pieces.take_safe(
  edit self,
  stream: Stream,
  known: Stamps,
  size: Units,
) -> (Units, Stamps)? {
  claim match result {
    some((start, restriction)) => @inventory.lacks(old @inventory, start, start + size, restriction)
    none => @inventory.keeps(old @inventory)
  }

  @excess_misses = max(@excess_misses - fair_misses, 0)
  @outlook.advance(stream, known)
  fit = try @find(stream, size, 0, @outlook.first)
  (fit.start, @take_fit(fit, fit.start + size))
}

// Takes free units that start where a piece does, and returns their merged restrictions.
pub simd fn Pieces.take_run(edit self, start: Units, end: Units) -> Stamps {
  claim @inventory.lacks(old @inventory, start, end, result)

  // A shrink's units end in the last leaf, which `column_at` would be slowest to find.
  last = @outlook.end - 1
  column = if end > @outlook.low(last) { last } else { @outlook.column_at(end - 1) }

  // If a leaf starts right where an extended block ends, the block's own stretch has to grow too.
  is_across = start <= @outlook.low(column)
  @take_fit(Fit { start, column, id: @outlook.id(column), is_across }, end)
}

// Whether a view, whose clock is `known`, has a run of `size` units. This skips the leaves that
// `find` would, but it has to change nothing, so it follows each run instead of recording it.
pub simd fn Pieces.has_room(self, view: View, known: Stamps, size: Units) -> Bool {
  now = @outlook.progress_by(view, known)
  var column: Column = @outlook.first, run_start: Units? = none
  while column < @outlook.end {
    if run_start is none {
      candidates = @outlook.candidates_by(view, column, size, now)
      column += candidates.trailing_zeros()
      if candidates == 0 { continue }
    }

    (low, high) = (@outlook.low(column), @outlook.low(column + 1))
    leaf = @leaf(column)
    below = run_start else @run_below(column, known, low)
    runs = leaf.runs(@inventory.holds, known, below, low)
    Summary { longest, onward, .. } = summarize(leaf.ends, runs, high)
    if longest >= size { return true }
    run_start = if onward < high { onward } else { none }
    column += 1
  }

  false
}

// The start of the run that a clock covers and that reaches the region's end, or else that end.
pub simd fn Pieces.start_of_run(self, known: Stamps, end: Units) -> Units {
  @run_below(@outlook.end, known, end)
}

// Where the free units after a block end, or `limit` if they reach it. The block ends at `start`.
pub simd fn Pieces.end_of_free(self, start: Units, limit: Units) -> Units {
  var reached = start, column = @outlook.column_at(start)
  while @outlook.low(column) <= reached < limit {
    reached = @leaf(column).end_of_free(reached)
    column += 1
  }

  min(reached, limit)
}

// Looks for `size` free units in a row, safe or not, at or after `from` if it can, and returns
// their merged restrictions.
pub simd fn Pieces.restriction_of_run(edit self, size: Units, from: Units) -> Stamps? {
  claim @inventory.keeps(old @inventory)

  for lowest in [from, 0] {
    fit = @find(outlook.whole_view, size, lowest, @outlook.column_at(lowest)) else continue
    return @restriction(fit.start, fit.start + size)
  }

  none
}

// Recounts every stamp from `origin`, which each stream has to come after.
pub fn Pieces.recount(edit self, origin: Stamps) {
  proved require stamps.is_full_clock(origin)
  claim @inventory.has_units_of(old @inventory)
  claim every unit: Int, stamp: Stamp {
    if (old @inventory).awaits(unit, stamp) {
      @inventory.awaits(unit, stamps.after_recount(origin, stamp))
    }
  }

  @inventory.recount(origin)
  @outlook.recount(origin)
}

// Finds the view's lowest run of `size` units at or after `from`, which is in `first_column`.
inline fn Pieces.find(
  edit self,
  view: View,
  size: Units,
  from: Units,
  first_column: Column,
) -> Fit? {
  claim @inventory.keeps(old @inventory)

  // Every leaf that's looked in to no purpose is counted.
  claim @excess_misses == old @excess_misses + Pieces.record.calls.size

  known = @outlook.clock(view)
  var at: Column = first_column
  while at < @outlook.end {
    invariant @inventory.keeps(old @inventory)

    var candidates = @outlook.candidates(view, at, size)
    while candidates != 0 {
      bit = candidates.trailing_zeros()
      column = at + bit
      low = @outlook.low(column)
      id = @outlook.id(column)
      node = @inventory.nodes[id]
      ends = node.leaf.ends
      runs = node.leaf.runs(@inventory.holds, known, node.run_starts[view], low)
      fits = masks.bitmask_x16(k => ends[k] - max(runs.starts[k], from) >= size)
      if fits != 0 {
        start = max(runs.starts[fits.trailing_zeros()], from)
        if start >= low { return Fit { start, column, id, is_across: false } }
        if @confirm_run(view, start, column) { return Fit { start, column, id, is_across: true } }
        continue
      }

      @excess_misses += 1
      is_longer = @record(view, column, ends, runs)

      // A longer run makes the next leaf a candidate. After the window's last leaf, that bit falls
      // off the end, but `record` has expired the leaf, so the next window has it.
      next_leaf = u32.wrap(u64(Int(is_longer)) << (bit + 1))
      candidates = (candidates & (candidates - 1)) | next_leaf
    }

    at += window
  }

  none
}

// Records what a view found in a leaf, and returns whether a longer run now reaches the next one.
inline fn Pieces.record(
  edit self,
  view: View,
  column: Column,
  ends: [Units; lanes],
  runs: Runs,
) -> Bool {
  claim @inventory.keeps(old @inventory)

  Summary { longest, shortfall, onward } = summarize(ends, runs, @outlook.low(column + 1))
  @outlook.record(view, column, longest, shortfall)
  if column + 1 == @outlook.end { return false }
  next = @outlook.id(column + 1)
  earlier = @inventory.nodes[next].run_starts[view]
  @inventory.set_run_start(next, view, onward)
  if onward >= earlier { return false }

  @outlook.expire_for(view, column + 1)
  true
}

// Sums up the runs of a leaf whose stretch ends at `high`.
inline fn summarize(ends: [Units; lanes], runs: Runs, high: Units) -> Summary {
  var longest = i32(0), shortfall: Hold = max_stamp, onward = high
  for k in 0..lanes {
    longest = max(longest, ends[k] - runs.starts[k])
    shortfall = min(shortfall, if runs.shortfalls[k] > 0 { runs.shortfalls[k] } else { max_stamp })
    onward = min(onward, if ends[k] == high { runs.starts[k] } else { high })
  }

  Summary { longest, shortfall, onward }
}

// Whether the view still has a run from `start` to a later leaf. If not, it's corrected.
simd fn Pieces.confirm_run(edit self, view: View, start: Units, last_column: Column) -> Bool {
  claim @inventory.keeps(old @inventory)

  reached = @run_below(last_column, @outlook.clock(view), @outlook.low(last_column), start)
  if reached <= start { return true }

  // A leaf that kept the longer run wouldn't pass it on if the run grew back.
  var column = last_column
  while @outlook.low(column) >= reached {
    @inventory.set_run_start(@outlook.id(column), view, reached)
    column -= 1
  }

  false
}

// The start of the run that a clock covers and that reaches `end` from the leaves below a column,
// or else `end`. It goes no further down once the run has reached `floor`.
inline fn Pieces.run_below(
  self,
  above: Column,
  known: Stamps,
  end: Units,
  floor: Units = 0,
) -> Units {
  var reached = end
  for column in reverse @outlook.first..above {
    leaf = @leaf(column)
    low = @outlook.low(column)
    last = leaf.count() - 1
    if last < 0 or leaf.ends[last] != reached { break }
    reached = leaf.runs(@inventory.holds, known, low, low).starts[last]
    if reached > low or reached <= floor { break }
  }

  reached
}

// The merged restrictions of some units, which are all free.
pub inline fn Pieces.restriction(self, start: Units, end: Units) -> Stamps {
  var clock = stamps.nothing, column = @outlook.column_at(start)
  while @outlook.low(column) < end {
    clock = stamps.merged(clock, @leaf(column).restriction(@inventory.holds, start, end))
    column += 1
  }

  clock
}

// Takes a run up to `end`, and returns its merged restrictions.
inline fn Pieces.take_fit(edit self, fit: Fit, end: Units) -> Stamps {
  claim @inventory.lacks(old @inventory, fit.start, end, result)

  if fit.is_across { return @take_across(fit.start, end) }
  restriction = @inventory.take_run(fit.id, fit.start, end)
  if @inventory.nodes[fit.id].leaf.has_at_most(sparse) { @join(fit.column) }
  restriction
}

// Takes free units from several leaves, and returns their merged restrictions. The stretch that
// has the block's start then grows to hold them all.
simd fn Pieces.take_across(edit self, start: Units, end: Units) -> Stamps {
  claim @inventory.lacks(old @inventory, start, end, result)

  var column = @outlook.column_at(end - 1)
  var at = max(@outlook.low(column), start)
  var clock = @inventory.take_run(@outlook.id(column), at, end)
  if @leaf(column).is_empty() {
    @remove(column)
  } else {
    @outlook.set_low(column, end)
    @inventory.set_run_starts(@outlook.id(column), end)
    column -= 1
  }

  while at > start {
    invariant start <= at <= end and @inventory.lacks(old @inventory, at, end, clock)

    low = max(@outlook.low(column), start)
    clock = stamps.merged(clock, @inventory.take_run(@outlook.id(column), low, at))
    at = low
    if @leaf(column).is_empty() { @remove(column) }
  }

  clock
}

// Tidies or splits a full leaf, and returns the column that then has `offset`.
simd fn Pieces.make_room(edit self, column: Column, offset: Units, finished: Stamps) -> Column {
  claim @inventory.has_units_of(old @inventory)
  claim every unit: Int, stamp: Stamp {
    if (old @inventory).awaits(unit, stamp) {
      stamps.includes(finished, stamp) or @inventory.awaits(unit, stamp)
    }
  }

  @inventory.tidy(@outlook.id(column), finished)
  if @leaf(column).count() <= roomy { return column }

  id = @inventory.split(@outlook.id(column))
  @outlook.split(@inventory.nodes[id].leaf.starts[0], id)
  @outlook.column_at(offset)
}

// Joins a leaf to its emptier neighbor, if there's room.
simd fn Pieces.join(edit self, column: Column) {
  claim @inventory.keeps(old @inventory)

  if @leaf(column).is_empty() { return @remove(column) }
  below = if column > @outlook.first { @leaf(column - 1).count() } else { lanes }
  above = if column + 1 < @outlook.end { @leaf(column + 1).count() } else { lanes }
  if @leaf(column).count() + min(below, above) > most_joined { return }

  upper = column + Int(above < below)
  @inventory.join(@outlook.id(upper - 1), @outlook.id(upper))
  @outlook.expire(upper - 1)
  @remove(upper)
}

// Removes an empty leaf, unless it's the only one. The leaf before it, if any, takes its column.
fn Pieces.remove(edit self, column: Column) {
  claim @inventory.keeps(old @inventory)

  if @leaf_count() == 1 { return }
  @inventory.release(@outlook.id(column))
  @outlook.remove(column)
  @inventory.set_run_starts(@outlook.id(@outlook.first), 0)
}

inline fn Pieces.leaf(self, column: Column) -> read Leaf {
  @inventory.nodes[@outlook.id(column)].leaf
}
