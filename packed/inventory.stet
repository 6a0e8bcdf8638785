// The leaves, by id, and the table of their holds. Every change to a free piece is made here.
//
// Nothing here knows the leaves' order, or takes a search on trust. Whatever leaf and units it's
// given, it either panics or keeps every unit and restriction accounted for.

import ./holds { Hold, Holds }
import ./leaves { Leaf, Units, lanes, max_units }
import ./stamps { Stamp, Stamps }

// For each view, `run_starts` has the start of the run that reaches this leaf from those before it,
// or this leaf's own start. A block may have been taken from that run since. It has a lane to spare
// for some views that don't exist, which makes a node four whole cache lines.
pub data Node { leaf: Leaf, run_starts: [Units; lanes] }

pub type Inventory {
  // A node whose id is spare has an empty leaf.
  pub readonly nodes: List<Node>,
  pub readonly holds: Holds,
  spare_ids: List<Int> = [],
}
  claim every node in @nodes { node.leaf.is_backed_by(@holds) }

  // No two leaves share a unit.
  claim every id in 0..@nodes.size, other in 0..@nodes.size, unit: Int {
    if @nodes[id].leaf.has(unit) and @nodes[other].leaf.has(unit) { id == other }
  }

pub spec fn Inventory.has(self, unit: Int) -> Bool {
  any id in 0..@nodes.size { @nodes[id].leaf.has(unit) }
}

// Whether a unit is free, with a restriction that includes a stamp's work.
pub spec fn Inventory.awaits(self, unit: Int, stamp: Stamp) -> Bool {
  any id in 0..@nodes.size { @nodes[id].leaf.awaits(@holds, unit, stamp) }
}

pub spec fn Inventory.has_units_of(self, before: Inventory) -> Bool {
  every unit: Int { @has(unit) == before.has(unit) }
}

// Whether this has the same units as it had before, and has dropped no restriction.
pub spec fn Inventory.keeps(self, before: Inventory) -> Bool {
  @has_units_of(before) and every unit: Int, stamp: Stamp {
    if before.awaits(unit, stamp) { @awaits(unit, stamp) }
  }
}

// Whether this is `before` less the units in `start..end`, whose restrictions are all in `taken`.
pub spec fn Inventory.lacks(self, before: Inventory, start: Int, end: Int, taken: Stamps) -> Bool {
  stamps.is_clock(taken)
    and (every unit in start..end { before.has(unit) })
    and (every unit: Int { @has(unit) == (before.has(unit) and not start <= unit < end) })
    and every unit: Int, stamp: Stamp {
      if before.awaits(unit, stamp) {
        if start <= unit < end { stamps.includes(taken, stamp) } else { @awaits(unit, stamp) }
      }
    }
}

// Starts with one empty leaf, whose id is 0.
pub fn Inventory.new() -> Inventory {
  claim every unit: Int { not result.has(unit) }

  Inventory { nodes: [Node { leaf: Leaf(), run_starts: [0; lanes] }], holds: Holds() }
}

pub inline fn Inventory.set_run_start(edit self, id: Int, view: Int, start: Units) {
  claim @keeps(old self)

  @nodes[id].run_starts[view] = start
}

pub inline fn Inventory.set_run_starts(edit self, id: Int, start: Units) {
  claim @keeps(old self)

  @nodes[id].run_starts = [start; lanes]
}

// Adds a piece to a leaf, which mustn't be full.
pub inline fn Inventory.add(edit self, id: Int, start: Units, end: Units, uses: Stamps) {
  proved require stamps.is_clock(uses) and start < end < max_units
  proved require every unit in start..end { not @has(unit) }
  claim every unit: Int { @has(unit) == ((old self).has(unit) or start <= unit < end) }
  claim every unit: Int, stamp: Stamp {
    if (old self).awaits(unit, stamp) or (start <= unit < end and stamps.includes(uses, stamp)) {
      @awaits(unit, stamp)
    }
  }

  if @nodes[id].leaf.is_full() { panic("the leaf is full") }
  hold = @holds.of(uses, end)
  proof every_leaf_is_kept(@nodes, old @holds, @holds, -1)
  @nodes[id].leaf.add(start, end, hold)
}

// Takes a run out of a leaf, and returns its merged restrictions.
pub inline fn Inventory.take_run(edit self, id: Int, start: Units, end: Units) -> Stamps {
  claim start < end and @lacks(old self, start, end, result)

  edit leaf = @nodes[id].leaf
  if not leaf.can_cut(start, end) { panic("the run isn't free") }
  restriction = leaf.restriction(@holds, start, end)
  leaf.cut(edit @holds, start, end)
  restriction
}

// Drops the finished work from a leaf's restrictions, which may leave it with fewer pieces.
pub inline fn Inventory.tidy(edit self, id: Int, finished: Stamps) {
  claim @has_units_of(old self)
  claim every unit: Int, stamp: Stamp {
    if (old self).awaits(unit, stamp) { stamps.includes(finished, stamp) or @awaits(unit, stamp) }
  }

  @nodes[id].leaf.tidy(edit @holds, finished)
}

// Moves the upper half of a leaf to a new one, and returns the new one's id.
pub inline fn Inventory.split(edit self, id: Int) -> Int {
  claim @keeps(old self)

  new_id = @empty_leaf()
  @move_upper_half(id, new_id)
  new_id
}

inline fn Inventory.empty_leaf(edit self) -> Int {
  claim @keeps(old self)

  if @spare_ids.pop() is some(id) { return id }
  @nodes.push(Node { leaf: Leaf(), run_starts: [0; lanes] })
  @nodes.size - 1
}

inline fn Inventory.move_upper_half(edit self, id: Int, new_id: Int) {
  claim @keeps(old self)

  if new_id == id or not @nodes[new_id].leaf.is_empty() { panic("the leaf is in use") }
  upper = @nodes[id].leaf.split()
  @nodes[new_id] = Node { leaf: upper, run_starts: [upper.starts[0]; lanes] }
}

// Moves all of one leaf's pieces to the end of another.
pub inline fn Inventory.join(edit self, lower: Int, upper: Int) {
  claim @keeps(old self)

  moved = replace(edit @nodes[upper].leaf, Leaf())
  if lower == upper or not @nodes[lower].leaf.can_append(moved) { panic("the leaves don't join") }
  @nodes[lower].leaf.append(moved)
}

// Lets `split` use an empty leaf's id again.
pub fn Inventory.release(edit self, id: Int) {
  claim @keeps(old self)

  @spare_ids.push(id)
}

// Recounts every stamp from `origin`.
pub fn Inventory.recount(edit self, origin: Stamps) {
  proved require stamps.is_full_clock(origin)
  claim @has_units_of(old self)
  claim every unit: Int, stamp: Stamp {
    if (old self).awaits(unit, stamp) { @awaits(unit, stamps.after_recount(origin, stamp)) }
  }

  for id in 0..@nodes.size { @nodes[id].leaf.recount(origin) }
  @holds.recount(origin)
  prove every id in 0..@nodes.size {
    @nodes[id].leaf.stands_for(@holds, (old @nodes)[id].leaf, old @holds, origin)
  } by {
    // Each hold was recounted once: in its leaf if it's a stamp, and otherwise in the table.
    leaves.recounting_keeps(@nodes[id].leaf, @holds, (old @nodes)[id].leaf, old @holds, origin)
  }
}

// A change to the rows of one leaf, or of none, doesn't show in the others.
proof fn every_leaf_is_kept(nodes: [Node], before: Holds, after: Holds, changed: Int) {
  require every node in nodes { node.leaf.is_backed_by(before) }
  require every id in 0..nodes.size, hold: Hold {
    if id != changed and nodes[id].leaf.has(before.owner(hold) - 1) { after.keeps(before, hold) }
  }

  claim every id in 0..nodes.size {
    id == changed or nodes[id].leaf.means_the_same(before, after)
  } by {
    // A row belongs to the leaf that has its owner's last unit.
    if id != changed { leaves.rows_are_enough(nodes[id].leaf, before, after) }
  }
}
