// An index of disjoint pieces of the region, which finds a run of touching pieces that's large
// enough. It answers for several views at once, and each piece is open to only some of them.
//
// It's a crit-bit tree, keyed by where each piece ends. So it needs no rebalancing, it's no deeper
// than an offset has bits, and a piece's start can move without changing its shape.

// A piece's number. The numbers stay small, since those of removed pieces are reused.
pub type Piece = Int

// A piece's leaf is node `2 * piece`, and the odd nodes are branches.
type NodeId = Int

const no_parent = -1

type Node {
  // From the start of the first piece under this node to the end of the last.
  start: Int = 0,
  end: Int = 0,
  parent: NodeId = no_parent,

  // For a branch: the highest bit in which the keys under it differ, which picks the child.
  bit: Int = 0,
  children: [NodeId; 2] = [0, 0],
}

// What one view sees under a node: the open bytes at its start and at its end, and its longest run.
type Runs { head: Int = 0, tail: Int = 0, longest: Int = 0 }

// Adding a piece takes one leaf and one branch, and removing a piece gives back one of each.
type Spare { leaf: NodeId, branch: NodeId }

pub type RunTree {
  views: Size,
  root: NodeId,
  nodes: List<Node>,
  runs: List<Runs>,  // Each node has a row, with an item for each view.
  spares: List<Spare>,
}

// The tree starts with an empty piece past the region's end, which touches nothing and is never
// removed. So there's always a root, and every real piece has a parent.
pub fn RunTree.new(capacity: Size, views: Size) -> RunTree {
  RunTree {
    views,
    root: 0,
    nodes: [Node { start: capacity + 1, end: capacity + 1 }, Node {}],
    runs: List.filled(2 * views, Runs {}),
    spares: [],
  }
}

pub fn RunTree.start(self, piece: Piece) -> Int { @nodes[2 * piece].start }

pub fn RunTree.end(self, piece: Piece) -> Int { @nodes[2 * piece].end }

// Adds a piece, which mustn't overlap another. `is_open` has an item for each view.
pub fn RunTree.insert(edit self, start: Int, end: Int, is_open: [Bool]) -> Piece {
  require 0 <= start < end

  var sibling = @root
  while is_branch(sibling) {
    node = @nodes[sibling]
    if (end ^ node.end) >> node.bit > 1 { break }
    sibling = node.children[(end >> node.bit) & 1]
  }

  Spare { leaf, branch } = @take_spare()
  bit = u64(end ^ @nodes[sibling].end).bit_width() - 1
  children = if end < @nodes[sibling].end { [leaf, sibling] } else { [sibling, leaf] }
  @nodes[leaf] = Node { start, end, parent: branch }
  @nodes[branch] = Node { bit, children }
  @put_in_place_of(sibling, branch)
  @nodes[sibling].parent = branch
  @set_views(leaf / 2, is_open)
  leaf / 2
}

pub fn RunTree.remove(edit self, piece: Piece) {
  leaf = 2 * piece
  branch = @nodes[leaf].parent
  children = @nodes[branch].children
  sibling = children[Int(children[0] == leaf)]
  @put_in_place_of(branch, sibling)
  @spares.push(Spare { leaf, branch })
  @update_above(sibling)
}

// Shrinks a piece, or grows it over bytes that are in no other.
pub fn RunTree.set_start(edit self, piece: Piece, start: Int) {
  require 0 <= start < @end(piece)

  @nodes[2 * piece].start = start
  size = @end(piece) - start
  for edit runs in @row(2 * piece) {
    runs = whole(if runs.longest > 0 { size } else { 0 })
  }

  @update_above(2 * piece)
}

// Says which views a piece is open to.
pub fn RunTree.set_views(edit self, piece: Piece, is_open: [Bool]) {
  size = @end(piece) - @start(piece)
  for view, edit runs in @row(2 * piece) {
    runs = whole(if is_open[view] { size } else { 0 })
  }

  @update_above(2 * piece)
}

// The piece that ends where this one starts.
pub fn RunTree.before(self, piece: Piece) -> Piece? { @neighbor(piece, 0) }

// The piece that starts where this one ends.
pub fn RunTree.after(self, piece: Piece) -> Piece? { @neighbor(piece, 1) }

// The piece that holds a byte, which has to be in one.
pub fn RunTree.piece_at(self, offset: Int) -> Piece {
  var id = @root
  while is_branch(id) {
    children = @nodes[id].children
    id = children[Int(offset >= @nodes[children[0]].end)]
  }

  id / 2
}

// The lowest offset, at or after `from`, of `size` bytes in a row that are all open to the view.
pub fn RunTree.find(self, view: Int, size: Int, from: Int = 0) -> Int? {
  require size >= 1

  @find_under(@root, view, size, from)
}

// Only a node that spans `from` can pass the first test and still have no room, so this visits at
// most two paths.
fn RunTree.find_under(self, id: NodeId, view: Int, size: Int, from: Int) -> Int? {
  node = @nodes[id]
  if @row(id)[view].longest < size or node.end - from < size { return none }
  if not is_branch(id) { return max(node.start, from) }

  [low, high] = node.children
  if @find_under(low, view, size, from) is some(offset) { return offset }

  seam = @nodes[low].end
  offset = max(seam - @row(low)[view].tail, from)
  if seam == @nodes[high].start and seam + @row(high)[view].head - offset >= size { return offset }
  @find_under(high, view, size, from)
}

fn RunTree.neighbor(self, piece: Piece, side: Int) -> Piece? {
  var id = 2 * piece
  while id != @root and @nodes[@nodes[id].parent].children[side] == id { id = @nodes[id].parent }
  if id == @root { return none }

  children = @nodes[@nodes[id].parent].children
  if @nodes[children[0]].end != @nodes[children[1]].start { return none }
  id = children[side]
  while is_branch(id) { id = @nodes[id].children[1 - side] }
  id / 2
}

// Brings a node's ancestors up to date. Most changes stop showing within a few levels.
fn RunTree.update_above(edit self, changed: NodeId) {
  var id = @nodes[changed].parent
  while id != no_parent and @update(id) { id = @nodes[id].parent }
}

// Works out a branch from its children, and returns whether that changed it.
fn RunTree.update(edit self, id: NodeId) -> Bool {
  [low, high] = @nodes[id].children
  first = @nodes[low]
  second = @nodes[high]
  var has_changed = @nodes[id].start != first.start or @nodes[id].end != second.end
  @nodes[id].start = first.start
  @nodes[id].end = second.end

  for view in 0..@views {
    runs = joined(first, @row(low)[view], second, @row(high)[view])
    has_changed |= runs != @row(id)[view]
    @row(id)[view] = runs
  }

  has_changed
}

fn joined(first: Node, low: Runs, second: Node, high: Runs) -> Runs {
  longest = max(low.longest, high.longest)
  if first.end != second.start { return Runs { head: low.head, tail: high.tail, longest } }

  across = low.tail + high.head
  Runs {
    head: if low.head == first.end - first.start { across } else { low.head },
    tail: if high.tail == second.end - second.start { across } else { high.tail },
    longest: max(longest, across),
  }
}

fn RunTree.put_in_place_of(edit self, replaced: NodeId, id: NodeId) {
  parent = @nodes[replaced].parent
  @nodes[id].parent = parent
  if parent == no_parent {
    @root = id
  } else {
    edit children = @nodes[parent].children
    children[Int(children[1] == replaced)] = id
  }
}

fn RunTree.take_spare(edit self) -> Spare {
  if @spares.pop() is some(spare) { return spare }
  leaf = @nodes.size
  @nodes.grow_by(2, Node {})
  @runs.grow_by(2 * @views, Runs {})
  Spare { leaf, branch: leaf + 1 }
}

fn RunTree.row(self, id: NodeId) -> edit [Runs] { @runs[id * @views..(id + 1) * @views] }

fn is_branch(id: NodeId) -> Bool { (id & 1) == 1 }

fn whole(size: Int) -> Runs { Runs { head: size, tail: size, longest: size } }
