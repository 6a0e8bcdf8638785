import random

test "a run spans touching pieces, but only those that are open to the view" {
  var tree = RunTree(2)
  _ = tree.insert(0, 10, [0, 0])
  middle = tree.insert(10, 20, [0, 2])
  _ = tree.insert(20, 35, [0, 0])
  _ = tree.insert(36, 50, [0, 0])
  expect tree.find(0, 35) == 0 and tree.find(0, 36) is none
  expect tree.find(1, 11) == 20 and tree.find(1, 16) is none
  expect tree.find_from(0, 10, from: 25) == 25 and tree.find_from(0, 10, from: 26) == 36

  tree.unlock([middle], 1)
  expect tree.find(1, 16) is none
  tree.unlock([middle], 1)
  expect tree.find(1, 35) == 0
}

const capacity = 40
const view_count = 6

// What the model keeps for each byte that's in a piece.
data Byte { piece: Piece, locks: List<LockCount> }

fn Byte.is_open(self, view: Int) -> Bool { @locks[view] == 0 }

test "the tree agrees with a scan of every byte" (seed: u32) {
  var rng = random.new(seed), tree = RunTree(view_count)
  var bytes = List<Byte?>.filled(capacity, none)
  for _ in 0..100 {
    change_both(edit tree, edit bytes, edit rng)
    if rng.below(10) == 0 { unlock_several(edit tree, edit bytes, edit rng) }

    for offset, byte in bytes {
      Byte { piece, locks } = byte else continue
      expect tree.piece_at(offset) == piece and tree.locks_of(piece) == locks
      expect tree.before(piece) == piece_in(bytes, tree.start(piece) - 1)
      expect tree.after(piece) == piece_in(bytes, tree.end(piece))
    }

    for view in 0..view_count {
      size = 1 + rng.below(12)
      from = rng.below(capacity + 5)
      expect tree.find(view, size) == scan(bytes, view, size, 0)
      expect tree.find_from(view, size, from) == scan(bytes, view, size, from)
      closed = bytes.find_last_where(byte => not (byte is some(held) and held.is_open(view)))
      expect tree.start_of_run(view, capacity) == (closed else -1) + 1

      start = piece_in(bytes, from).map(piece => tree.start(piece)) else from
      var end = start
      while scan(bytes, view, 1, end) == end { end += 1 }
      expect tree.end_of_run(view, start) == end
    }
  }
}

// Picks a byte, and adds, removes, resizes or unlocks a piece there.
fn change_both(edit tree: RunTree, edit bytes: List<Byte?>, edit rng: random.Rng) {
  at = rng.below(capacity)
  piece = piece_in(bytes, at) else {
    if piece_in(bytes, at + 1) is some(next) and rng.below(2) == 0 {
      tree.set_start(next, at)
      bytes[at] = bytes[at + 1]
      return
    }

    var end = at + 1
    while end < capacity and bytes[end] is none and rng.below(3) > 0 { end += 1 }
    var locks = List<LockCount>.filled(view_count, 0)
    for view, percent in [100, 75, 50, 25, 90, 60] {
      if rng.below(100) >= percent { locks[view] = i32(rng.between(1, 3)) }
    }

    bytes[at..end].fill(Byte { piece: tree.insert(at, end, locks), locks })
    return
  }

  (start, end) = (tree.start(piece), tree.end(piece))
  var locks = copy bytes[at]?.locks else panic("it's in a piece")
  match rng.below(6) {
    0 => {
      tree.remove(piece)
      bytes[start..end].fill(none)
    }
    1 => {
      tree.set_start(piece, at)
      bytes[start..at].fill(none)
    }
    2 => {
      view = rng.below(view_count)
      if locks[view] == 0 { return }
      tree.unlock([piece], view)
      locks[view] -= 1
      bytes[start..end].fill(Byte { piece, locks })
    }
    3 => {
      locks.fill(0)
      tree.set_locks(piece, locks)
      bytes[start..end].fill(Byte { piece, locks })
    }
    else => {
      for edit count in locks { count -= i32(rng.between(0, count)) }
      tree.set_locks(piece, locks)
      bytes[start..end].fill(Byte { piece, locks })
    }
  }
}

// Picks a view, and unlocks some of the pieces that are closed to it, in either way.
fn unlock_several(edit tree: RunTree, edit bytes: List<Byte?>, edit rng: random.Rng) {
  view = rng.below(view_count)
  var closed = List<Piece>()
  for byte in bytes {
    if byte is some(held) and not held.is_open(view) { closed.push_unique(held.piece) }
  }

  pieces = rng.sample(closed, rng.between(0, closed.size))
  if rng.below(2) == 0 { tree.unlock(pieces, view) } else { tree.unlock_by_levels(pieces, view) }
  for edit byte in bytes {
    if edit byte is some(held) and pieces.has(held.piece) { held.locks[view] -= 1 }
  }
}

fn piece_in(bytes: [Byte?], offset: Int) -> Piece? { (try bytes.get(offset))?.piece }

fn scan(bytes: [Byte?], view: Int, size: Int, from: Int) -> Int? {
  for start in from..=bytes.size - size {
    if bytes[start..start + size].all(byte => byte is some(held) and held.is_open(view)) {
      return start
    }
  }

  none
}

test "the nodes of removed pieces are reused" {
  var tree = RunTree(1)
  for start in 0..50 {
    pieces = [tree.insert(start, start + 1, [0]), tree.insert(start + 2, start + 5, [0])]
    for piece in pieces { tree.remove(piece) }
  }

  expect tree.nodes.size == 6
}
