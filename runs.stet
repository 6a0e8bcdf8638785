// An index of disjoint pieces of the region, which finds a run of touching pieces that's large
// enough. It answers for several views at once. A piece has a number of *locks* for each view, and
// is open to the views for which it has none.
//
// It's a crit-bit tree, keyed by where each piece ends. So it needs no rebalancing, it's no deeper
// than an offset has bits, and a piece's start can move without changing its shape.

// A piece's number. The numbers stay small, since those of removed pieces are reused.
pub type Piece = Int

// How many locks a piece has for one view. It's narrow to save memory, and is at most the number of
// streams.
pub type LockCount = i32

// A piece's leaf is node `2 * piece`, and the odd nodes are branches.
type NodeId = Int

const no_parent = -1

// It has a higher bit than any Size does.
const past_every_region = 1 << 57

// A branch, or `no_parent`. So a change to a parent is never a change to a piece.
type BranchId = NodeId where it % 2 != 0

type Node {
  // From the start of the first piece under this node to the end of the last.
  start: Int = 0,
  end: Int = 0,
  parent: BranchId = no_parent,

  // For a branch: the highest bit in which the keys under it differ, which picks the child.
  bit: Int = 0,
  children: [NodeId; 2] = [0, 0],
}

// Views are kept in groups that fill a vector register.
const lanes = 4

// It's quicker to unlock this many pieces by levels, even if they're scattered over the region.
const many_pieces = 500

// What each view of a group sees under a node: the open bytes at its start and at its end, and its
// longest run.
type Runs {
  head: [Int; lanes] = [0; lanes],
  tail: [Int; lanes] = [0; lanes],
  longest: [Int; lanes] = [0; lanes],
}

// Adding a piece takes one leaf and one branch, and removing a piece gives back one of each.
type Spare { leaf: NodeId, branch: BranchId }

pub type RunTree {
  views: Size,
  groups: Size,
  root: NodeId,
  nodes: List<Node>,
  runs: List<Runs>,        // Each node has a row, with an item for each group.
  locks: List<LockCount>,  // Each piece has a row, with an item for each lane of those groups.
  spares: List<Spare>,
}
  claim @nodes.size % 2 == 0 and every spare in @spares { spare.leaf % 2 == 0 }

// The proofs treat the tree as a table of pieces, and take none of its searches on trust. A number
// that isn't in use has an empty piece.
pub spec fn RunTree.span(self, piece: Piece) -> (Int, Int) {
  if @nodes.get(2 * piece) is some(leaf) and leaf.start < leaf.end {
    (leaf.start, leaf.end)
  } else {
    (0, 0)
  }
}

pub spec fn RunTree.is_in(self, piece: Piece, offset: Int) -> Bool {
  @span(piece).0 <= offset < @span(piece).1
}

pub spec fn RunTree.has_pieces_of(self, other: RunTree) -> Bool {
  every piece: Piece { @span(piece) == other.span(piece) }
}

// The tree starts with an empty piece past any region's end, which touches nothing and is never
// removed. So there's always a root, and the real pieces are all under its lower child.
pub fn RunTree.new(views: Size) -> RunTree {
  claim every piece: Piece { result.span(piece) == (0, 0) }

  groups = views.ceil_div(lanes)
  RunTree {
    views,
    groups,
    root: 0,
    nodes: [Node { start: past_every_region, end: past_every_region }, Node {}],
    runs: List.filled(2 * groups, Runs {}),
    locks: List.filled(groups * lanes, 0),
    spares: [],
  }
}

pub fn RunTree.start(self, piece: Piece) -> Int { @nodes[2 * piece].start }

pub fn RunTree.end(self, piece: Piece) -> Int { @nodes[2 * piece].end }

// A piece's locks, with a count for each view.
pub fn RunTree.locks_of(self, piece: Piece) -> [LockCount] { @lock_row(piece) }

// Adds a piece, which mustn't overlap another.
pub simd fn RunTree.insert(edit self, start: Int, end: Int, locks: [LockCount]) -> Piece {
  require 0 <= start < end
  claim (old self).span(result) == (0, 0) and @span(result) == (start, end)
  claim every other: Piece { other == result or @span(other) == (old self).span(other) }

  var sibling = @root
  while is_branch(sibling) {
    node = @nodes[sibling]
    if (end ^ node.end) >> node.bit > 1 { break }
    sibling = node.children[(end >> node.bit) & 1]
  }

  Spare { leaf, branch } = @take_spare()
  bit = u64(end ^ @nodes[sibling].end).bit_width() - 1
  children = if end < @nodes[sibling].end { [leaf, sibling] } else { [sibling, leaf] }
  @nodes[leaf] = Node { start, end, parent: branch }
  @nodes[branch] = Node { bit, children }
  @put_in_place_of(sibling, branch)
  @nodes[sibling].parent = branch
  @lock_row(leaf / 2).copy_from(locks)
  @update_piece(leaf / 2)
  leaf / 2
}

pub fn RunTree.remove(edit self, piece: Piece) {
  claim @span(piece) == (0, 0)
  claim every other: Piece { other == piece or @span(other) == (old self).span(other) }

  leaf = 2 * piece
  @nodes[leaf].start = @nodes[leaf].end
  branch = @nodes[leaf].parent
  children = @nodes[branch].children
  sibling = children[Int(children[0] == leaf)]
  @put_in_place_of(branch, sibling)
  @spares.push(Spare { leaf, branch })
  @update_above(sibling)
}

// Shrinks a piece, or grows it over bytes that are in no other.
pub simd fn RunTree.set_start(edit self, piece: Piece, start: Int) {
  require 0 <= start < @end(piece)
  claim @span(piece) == (start, (old self).end(piece))
  claim every other: Piece { other == piece or @span(other) == (old self).span(other) }

  @nodes[2 * piece].start = start
  size = @end(piece) - start
  for edit runs in @row(2 * piece) { runs = leaf_runs(size, lane => runs.head[lane] > 0) }
  @update_above(2 * piece)
}

// Replaces a piece's locks, for every view at once.
pub simd fn RunTree.set_locks(edit self, piece: Piece, locks: [LockCount]) {
  require locks.size == @views
  claim @has_pieces_of(old self)

  var is_changed = false
  for view, edit count in @lock_row(piece) {
    is_changed |= (count == 0) != (locks[view] == 0)
    count = locks[view]
  }

  // The runs depend only on which views the piece is open to.
  if is_changed { @update_piece(piece) }
}

// Takes one of a view's locks off each of some pieces. Only the view's own group is touched, so
// this takes no longer with more views.
pub simd fn RunTree.unlock(edit self, pieces: [Piece], view: Size) {
  claim @has_pieces_of(old self)

  if pieces.size >= many_pieces { return @unlock_by_levels(pieces, view) }
  group = view / lanes
  for piece in pieces {
    if @unlock_leaf(piece, view) { @update_groups_above(2 * piece, group, group + 1) }
  }
}

// The piece that ends where this one starts.
pub fn RunTree.before(self, piece: Piece) -> Piece? { @neighbor(piece, 0) }

// The piece that starts where this one ends.
pub fn RunTree.after(self, piece: Piece) -> Piece? { @neighbor(piece, 1) }

// The piece that holds a byte, which has to be in one.
pub fn RunTree.piece_at(self, offset: Int) -> Piece { @leaf_after(offset) / 2 }

// The lowest offset of `size` bytes in a row that are all open to the view.
pub fn RunTree.find(self, view: Size, size: Int) -> Int? {
  require size >= 1

  @find_under(@root, view, size)
}

// The same, but only among the bytes at or after `from`, which may be past the region's end.
pub fn RunTree.find_from(self, view: Size, size: Int, from: Int) -> Int? {
  require size >= 1

  var id = @leaf_after(from)
  start = max(@nodes[id].start, from)
  if @longest(id, view) > 0 and @nodes[id].end - start >= size { return start }

  while id != @root {
    parent = @nodes[id].parent
    [low, high] = @nodes[parent].children
    if id == low {
      if @find_across(low, high, view, size, from) is some(offset) { return offset }
      if @find_under(high, view, size) is some(offset) { return offset }
    }

    id = parent
  }

  none
}

// The start of the view's run that reaches `end`, or else `end`. No piece may go past it.
pub fn RunTree.start_of_run(self, view: Size, end: Int) -> Int {
  if not is_branch(@root) { return end }
  all = @nodes[@root].children[0]
  if @nodes[all].end == end { end - @group(all, view).tail[view % lanes] } else { end }
}

// The end of the view's run that starts at `start`, or else `start`. No piece may cross it.
pub fn RunTree.end_of_run(self, view: Size, start: Int) -> Int {
  var id = @leaf_after(start)
  if @nodes[id].start != start { return start }

  var reached = start + @group(id, view).head[view % lanes]
  while id != @root {
    parent = @nodes[id].parent
    [low, high] = @nodes[parent].children
    if id == low {
      if @nodes[high].start != reached { break }
      reached += @group(high, view).head[view % lanes]
    }

    id = parent
  }

  reached
}

fn RunTree.find_under(self, top: NodeId, view: Size, size: Int) -> Int? {
  if @longest(top, view) < size { return none }
  var id = top
  while is_branch(id) {
    [low, high] = @nodes[id].children
    if @longest(low, view) >= size {
      id = low
    } else {
      if @find_across(low, high, view, size, 0) is some(offset) { return offset }
      id = high
    }
  }

  @nodes[id].start
}

// Tries the run that goes from the end of one child into the start of the other.
inline fn RunTree.find_across(
  self,
  low: NodeId,
  high: NodeId,
  view: Size,
  size: Int,
  from: Int,
) -> Int? {
  seam = @nodes[low].end
  if seam != @nodes[high].start { return none }
  offset = max(seam - @group(low, view).tail[view % lanes], from)
  if seam + @group(high, view).head[view % lanes] - offset >= size { offset } else { none }
}

// The first leaf that ends after an offset.
fn RunTree.leaf_after(self, offset: Int) -> NodeId {
  var id = @root
  while is_branch(id) {
    children = @nodes[id].children
    id = children[Int(offset >= @nodes[children[0]].end)]
  }

  id
}

fn RunTree.neighbor(self, piece: Piece, side: Int) -> Piece? {
  var id = 2 * piece
  while id != @root and @nodes[@nodes[id].parent].children[side] == id { id = @nodes[id].parent }
  if id == @root { return none }

  children = @nodes[@nodes[id].parent].children
  if @nodes[children[0]].end != @nodes[children[1]].start { return none }
  id = children[side]
  while is_branch(id) { id = @nodes[id].children[1 - side] }
  id / 2
}

// Unlocks all of the leaves first, and then goes up from them a level at a time. Where two paths
// meet, the second finds nothing to change and ends, so the branches above aren't worked out again
// for each piece.
simd fn RunTree.unlock_by_levels(edit self, pieces: [Piece], view: Size) {
  claim @has_pieces_of(old self)

  var stale = List<BranchId>()
  for piece in pieces {
    if @unlock_leaf(piece, view) { stale.push(@nodes[2 * piece].parent) }
  }

  group = view / lanes
  while not stale.is_empty() {
    var kept = 0
    for index in 0..stale.size {
      // The parent is kept only if the branch changes, which is too hard to predict for an `if`.
      id = stale[index]
      stale[kept] = @nodes[id].parent
      kept += Int(@update(id, group, group + 1) & (id != @root))
    }

    stale.truncate(kept)
  }
}

// Takes one lock off, and returns whether that opened the piece. If so, its ancestors are stale.
inline fn RunTree.unlock_leaf(edit self, piece: Piece, view: Size) -> Bool {
  claim @has_pieces_of(old self)

  edit count = @lock_row(piece)[view]
  count -= 1
  if count > 0 { return false }

  (group, size) = (view / lanes, @end(piece) - @start(piece))
  locks = @locks.chunk(piece * @groups + group, lanes)
  @runs[2 * piece * @groups + group] = leaf_runs(size, lane => locks[lane] == 0)
  true
}

// Brings a leaf up to date with its size and locks, and then its ancestors.
inline fn RunTree.update_piece(edit self, piece: Piece) {
  claim @has_pieces_of(old self)

  size = @end(piece) - @start(piece)
  locks = @locks.chunk(piece, @groups * lanes)
  for group, edit runs in @runs.chunk(2 * piece, @groups) {
    runs = leaf_runs(size, lane => locks[group * lanes + lane] == 0)
  }

  @update_above(2 * piece)
}

// Brings a node's ancestors up to date. Most changes stop showing within a few levels.
simd fn RunTree.update_above(edit self, changed: NodeId) {
  claim @has_pieces_of(old self)

  @update_groups_above(changed, 0, @groups)
}

// The same, if only the groups in `from..to` have changed.
inline fn RunTree.update_groups_above(edit self, changed: NodeId, from: Size, to: Size) {
  claim @has_pieces_of(old self)

  var id: BranchId = @nodes[changed].parent
  while id != no_parent and @update(id, from, to) { id = @nodes[id].parent }
}

// Works out a branch from its children, and returns whether that changed it.
inline fn RunTree.update(edit self, id: BranchId, from: Size, to: Size) -> Bool {
  claim @has_pieces_of(old self)

  [low, high] = @nodes[id].children
  (start, low_end) = (@nodes[low].start, @nodes[low].end)
  (high_start, end) = (@nodes[high].start, @nodes[high].end)
  edit node = @nodes[id]
  var changed_bits = (node.start ^ start) | (node.end ^ end)
  node.start = start
  node.end = end

  // A run goes on into the other child only if they touch, and reaches the far end only if it fills
  // its own.
  is_touching = low_end == high_start
  (low_size, high_size) = (low_end - start, end - high_start)
  (low_row, high_row, own_row) = (low * @groups, high * @groups, id * @groups)
  for group in from..to {
    (first, second) = (@runs[low_row + group], @runs[high_row + group])
    var joined = Runs {}
    for lane in 0..lanes {
      (head, tail) = (first.head[lane], second.tail[lane])
      longest = max(first.longest[lane], second.longest[lane])

      // This is at most the region's size, so it can't wrap. A guard would undo the vector code.
      across = first.tail[lane] +% second.head[lane]
      joined.head[lane] = if is_touching & (head == low_size) { across } else { head }
      joined.tail[lane] = if is_touching & (tail == high_size) { across } else { tail }
      joined.longest[lane] = if is_touching { max(longest, across) } else { longest }
    }

    edit runs = @runs[own_row + group]
    for lane in 0..lanes {
      changed_bits |= (runs.head[lane] ^ joined.head[lane])
        | (runs.tail[lane] ^ joined.tail[lane])
        | (runs.longest[lane] ^ joined.longest[lane])
    }

    runs = joined
  }

  changed_bits != 0
}

fn RunTree.put_in_place_of(edit self, replaced: NodeId, id: NodeId) {
  claim @has_pieces_of(old self)

  parent = @nodes[replaced].parent
  @nodes[id].parent = parent
  if parent == no_parent {
    @root = id
  } else {
    edit children = @nodes[parent].children
    children[Int(children[1] == replaced)] = id
  }
}

fn RunTree.take_spare(edit self) -> Spare {
  claim @has_pieces_of(old self)
  claim result.leaf % 2 == 0 and @span(result.leaf / 2) == (0, 0)

  if @spares.pop() is some(spare) {
    if @nodes[spare.leaf].start < @nodes[spare.leaf].end { panic("a spare leaf has a piece") }
    return spare
  }

  leaf = @nodes.size
  @nodes.grow_by(2, Node {})
  @runs.grow_by(2 * @groups, Runs {})
  @locks.grow_by(@groups * lanes, 0)
  Spare { leaf, branch: leaf + 1 }
}

fn RunTree.row(self, id: NodeId) -> edit [Runs] { @runs[id * @groups..(id + 1) * @groups] }

// This leaves out the last group's spare lanes, which stay at 0.
fn RunTree.lock_row(self, piece: Piece) -> edit [LockCount] {
  @locks.chunk(piece, @groups * lanes)[..@views]
}

fn RunTree.group(self, id: NodeId, view: Size) -> read Runs { @runs[id * @groups + view / lanes] }

fn RunTree.longest(self, id: NodeId, view: Size) -> Int { @group(id, view).longest[view % lanes] }

fn is_branch(id: NodeId) -> Bool { (id & 1) == 1 }

inline fn leaf_runs(size: Int, is_open: fn(Int) -> Bool) -> Runs {
  var open = [0; lanes]
  for lane in 0..lanes {
    open[lane] = if is_open(lane) { size } else { 0 }
  }

  Runs { head: open, tail: open, longest: open }
}
