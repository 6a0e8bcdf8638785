// The region's free units, as a row of leaves. Each leaf has a stretch of the region, and no piece
// or block crosses from one stretch to the next, though a run of safe pieces may.

import masks
import ./holds { Hold, Holds }
import ./leaves { Leaf, Runs, Units, lanes }
import ./outlook { Column, Outlook, View, window }
import ./stamps { Stamps, Stream, max_stamp }

// A full leaf is split unless tidying leaves it with no more pieces than this.
const roomy = 12

// A leaf with no more pieces than this is joined to a neighbor, if they'd still be roomy.
const sparse = 3

// A search that looks in this many leaves in vain takes about as long as a tree's would.
const fair_misses = 32

// For each view, `run_starts` has the start of the run that reaches this leaf from those before it,
// or this leaf's own start. A block may have been taken from that run since. It has a lane to spare
// for some views that don't exist, which makes a node four whole cache lines.
type Node { leaf: Leaf, run_starts: [Units; lanes] }

// A run starts at `start`, and is long enough by the leaf in `column`.
data Fit { start: Units, column: Column, id: Int, is_across: Bool }

pub type Pieces {
  // Roughly how many leaves the searches have looked in to no purpose, less `fair_misses` for each.
  pub readonly excess_misses: Int = 0,
  nodes: List<Node>,
  spare_ids: List<Int>,
  outlook: Outlook,
  holds: Holds,
}

// Starts with the whole region free, and safe for every stream.
pub fn Pieces.new(capacity: Units) -> Pieces {
  var leaf = Leaf()
  if capacity > 0 { leaf.add(0, capacity, 0) }
  nodes: List<Node> = [Node { leaf, run_starts: [0; lanes] }]
  Pieces { nodes, spare_ids: [], outlook: Outlook(), holds: Holds() }
}

pub fn Pieces.leaf_count(self) -> Int { @outlook.end - @outlook.first }

// Frees a block, which the work in `uses` may still touch. `settled` gives the work that every
// stream comes after.
pub inline fn Pieces.add(
  edit self,
  start: Units,
  end: Units,
  uses: Stamps,
  settled: fn() -> Stamps,
) {
  var column: Column = @outlook.column_at(start)
  var id = @outlook.id(column)
  if @nodes[id].leaf.is_full() {
    column = @make_room(column, start, settled())
    id = @outlook.id(column)
  }

  @nodes[id].leaf.add(start, end, @holds.of(uses))
  @outlook.note_piece(column, uses)
}

// Takes the lowest `size` units in a row that are safe for a stream, whose clock is `known`. It
// returns their start and their merged restrictions.
pub inline fn Pieces.take_safe(
  edit self,
  stream: Stream,
  known: Stamps,
  size: Units,
) -> (Units, Stamps)? {
  @excess_misses = max(@excess_misses - fair_misses, 0)
  @outlook.advance(stream, known)
  Fit { start, column, id, is_across } = try @find(stream, size, 0, @outlook.first)
  end: Units = start + size
  if is_across { return (start, @take_across(start, end)) }

  edit leaf = @nodes[id].leaf
  restriction = leaf.restriction(@holds, start, end)
  leaf.cut(edit @holds, start, end)
  if leaf.has_at_most(sparse) { @join(column) }
  (start, restriction)
}

// Looks for `size` free units in a row, safe or not, at or after `from` if it can, and returns
// their merged restrictions.
pub simd fn Pieces.restriction_of_run(edit self, size: Units, from: Units) -> Stamps? {
  for lowest in [from, 0] {
    fit = @find(outlook.whole_view, size, lowest, @outlook.column_at(lowest)) else continue
    return @restriction(fit.start, fit.start + size)
  }

  none
}

// Counts every stamp from `origin`, which each stream has to come after.
pub fn Pieces.rebase(edit self, origin: Stamps) {
  for edit node in @nodes { node.leaf.rebase(origin) }
  @holds.rebase(origin)
  @outlook.rebase(origin)
}

// Visits each piece's start, end and restriction.
pub fn Pieces.each(self, visit: fn(Units, Units, Stamps)) {
  for column in @outlook.first..@outlook.end {
    leaf = @leaf(column)
    for k in 0..leaf.count() {
      visit(leaf.starts[k], leaf.ends[k], @holds.clock(leaf.holds[k]))
    }
  }
}

// Finds the view's lowest run of `size` units at or after `from`, which is in `first_column`.
inline fn Pieces.find(
  edit self,
  view: View,
  size: Units,
  from: Units,
  first_column: Column,
) -> Fit? {
  known = @outlook.clock(view)
  var at: Column = first_column
  while at < @outlook.end {
    var candidates = @outlook.candidates(view, at, size)
    misses = candidates.count_ones()
    while candidates != 0 {
      bit = candidates.trailing_zeros()
      column = at + bit
      low = @outlook.low(column)
      id = @outlook.id(column)
      node = @nodes[id]
      ends = node.leaf.ends
      runs = node.leaf.runs(@holds, known, node.run_starts[view], low)
      fits = masks.bitmask_x16(k => ends[k] - max(runs.starts[k], from) >= size)
      if fits != 0 {
        start = max(runs.starts[fits.trailing_zeros()], from)
        if start >= low { return Fit { start, column, id, is_across: false } }
        if @confirm_run(view, start, column) { return Fit { start, column, id, is_across: true } }
        continue
      }

      is_longer = @record(view, column, ends, runs)
      candidates = (candidates & (candidates - 1)) | u32.wrap(u64(Int(is_longer)) << (bit + 1))
    }

    @excess_misses += misses
    at += window
  }

  none
}

// Records what a view found in a leaf, and returns whether a longer run now reaches the next one.
inline fn Pieces.record(
  edit self,
  view: View,
  column: Column,
  ends: [Units; lanes],
  runs: Runs,
) -> Bool {
  high = @outlook.low(column + 1)
  var longest = i32(0), shortfall: Hold = max_stamp, onward = high
  for k in 0..lanes {
    longest = max(longest, ends[k] - runs.starts[k])
    shortfall = min(shortfall, if runs.shortfalls[k] > 0 { runs.shortfalls[k] } else { max_stamp })
    onward = min(onward, if ends[k] == high { runs.starts[k] } else { high })
  }

  @outlook.record(view, column, longest, shortfall)
  if column + 1 == @outlook.end { return false }
  if onward >= replace(edit @nodes[@outlook.id(column + 1)].run_starts[view], onward) {
    return false
  }

  @outlook.expire_for(view, column + 1)
  true
}

// Whether the view still has a run from `start` to a later leaf. If not, it's corrected.
simd fn Pieces.confirm_run(edit self, view: View, start: Units, last_column: Column) -> Bool {
  var reached = @outlook.low(last_column), column = last_column
  while reached > start and reached == @outlook.low(column) {
    column -= 1
    leaf = @leaf(column)
    low = @outlook.low(column)
    last = leaf.count() - 1
    if leaf.ends[last] == reached {
      reached = leaf.runs(@holds, @outlook.clock(view), low, low).starts[last]
    }
  }

  if reached <= start { return true }

  // A leaf that kept the longer run wouldn't pass it on if the run grew back.
  for later in column + 1..=last_column { @nodes[@outlook.id(later)].run_starts[view] = reached }
  false
}

// The merged restrictions of some units, which are all free.
inline fn Pieces.restriction(self, start: Units, end: Units) -> Stamps {
  var clock = stamps.nothing, column = @outlook.column_at(start)
  while @outlook.low(column) < end {
    clock = stamps.merged(clock, @leaf(column).restriction(@holds, start, end))
    column += 1
  }

  clock
}

// Takes free units from several leaves, and returns their merged restrictions. The first leaf's
// stretch then grows to hold them all.
simd fn Pieces.take_across(edit self, start: Units, end: Units) -> Stamps {
  clock = @restriction(start, end)
  var column = @outlook.column_at(end - 1)
  @nodes[@outlook.id(column)].leaf.cut(edit @holds, start, end)
  if @leaf(column).is_empty() {
    @remove(column)
  } else {
    @outlook.set_low(column, end)
    @nodes[@outlook.id(column)].run_starts.fill(end)
    column -= 1
  }

  loop {
    is_first = @outlook.low(column) <= start
    @nodes[@outlook.id(column)].leaf.cut(edit @holds, start, end)
    if @leaf(column).is_empty() { @remove(column) }
    if is_first { return clock }
  }
}

// Tidies or splits a full leaf, and returns the column that then has `offset`.
simd fn Pieces.make_room(edit self, column: Column, offset: Units, settled: Stamps) -> Column {
  edit leaf = @nodes[@outlook.id(column)].leaf
  leaf.tidy(edit @holds, settled)
  if leaf.count() <= roomy { return column }

  upper = leaf.split()
  node = Node { leaf: upper, run_starts: [upper.starts[0]; lanes] }
  id = @spare_ids.pop() else @nodes.size
  if id == @nodes.size { @nodes.push(node) } else { @nodes[id] = node }
  @outlook.split(upper.starts[0], id)
  @outlook.column_at(offset)
}

// Joins a leaf to its emptier neighbor, if there's room.
simd fn Pieces.join(edit self, column: Column) {
  if @leaf(column).is_empty() { return @remove(column) }
  below = if column > @outlook.first { @leaf(column - 1).count() } else { lanes }
  above = if column + 1 < @outlook.end { @leaf(column + 1).count() } else { lanes }
  if @leaf(column).count() + min(below, above) > roomy + 2 { return }

  upper = column + Int(above < below)
  moved = copy @leaf(upper)
  @leaf(upper - 1).append(moved)
  @outlook.expire(upper - 1)
  @remove(upper)
}

// Removes an empty leaf, unless it's the only one. The leaf before it, if any, takes its column.
fn Pieces.remove(edit self, column: Column) {
  if @leaf_count() == 1 { return }
  @spare_ids.push(@outlook.id(column))
  @outlook.remove(column)
  @nodes[@outlook.id(@outlook.first)].run_starts.fill(0)
}

inline fn Pieces.leaf(self, column: Column) -> edit Leaf { @nodes[@outlook.id(column)].leaf }
