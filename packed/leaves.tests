fn leaf_of(listed: [(Int, Int, Int)]) -> Leaf {
  require listed.size <= lanes and listed.all(((start, end, _)) => 0 <= start < end < max_units)
  require every j in 0..listed.size, i in 0..j {
    listed[i].1 <= listed[j].0 or listed[j].1 <= listed[i].0
  }

  var leaf = Leaf()
  for (start, end, hold) in listed { leaf.add(i32(start), i32(end), i32(hold)) }
  leaf
}

fn Leaf.pieces(self) -> List<(Int, Int, Int)> {
  List.filled_by(@count(), lane => (Int(@starts[lane]), Int(@ends[lane]), Int(@holds[lane])))
}

// Stamps 8 and 16 are stream 0's, and 9 is stream 1's.
const pieces: List<(Int, Int, Int)> = [
  (10, 12, 8),
  (12, 15, 0),
  (15, 20, 9),
  (20, 22, 16),
  (30, 31, 0),
]

test "pieces are kept in order, however they're added" {
  expect leaf_of(pieces.reversed()).pieces() == pieces
  expect leaf_of([2, 0, 4, 1, 3].map(index => pieces[index])) == leaf_of(pieces)
}

test "a run ends at a gap or at a piece that isn't safe, and may come from an earlier leaf" {
  (leaf, table) = (leaf_of(pieces), Holds())
  expect leaf.runs(table, stamps.only(16), 4, 10).starts[..5] == [4, 4, 20, 20, 30]
  expect leaf.runs(table, stamps.only(16), 4, 9).starts[..5] == [10, 10, 20, 20, 30]
  runs = leaf.runs(table, stamps.only(9), 4, 10)
  expect runs.starts[..5] == [12, 12, 12, 22, 30]
  expect runs.shortfalls[..5].map(shortfall => max(shortfall, 0)) == [8, 0, 0, 16, 0]
}

test "a piece that two streams hold up is only safe after both" {
  var table = Holds()
  both = stamps.merged(stamps.only(8), stamps.only(9))
  var leaf = leaf_of([(0, 5, Int(table.of(both, 5)))])
  expect leaf.runs(table, stamps.only(each(i32(8), i32(9))), 0, 0).starts[0] == 5
  expect leaf.runs(table, both, 0, 0).starts[0] == 0 and leaf.restriction(table, 0, 1) == both

  leaf.cut(edit table, 0, 5)
  expect leaf.is_empty() and table.of(both, 5) == -1
}

test "a stretch has the restrictions of all its pieces, and of no others" {
  (leaf, table) = (leaf_of(pieces), Holds())
  expect leaf.restriction(table, 12, 15) == stamps.nothing
  expect leaf.restriction(table, 11, 16) == [8, 9, 0, 0, 0, 0, 0, 0]
  expect leaf.restriction(table, 10, 22) == [16, 9, 0, 0, 0, 0, 0, 0]
}

test "what's left of a cut piece keeps its hold" {
  var leaf = leaf_of(pieces), table = Holds()
  leaf.cut(edit table, 12, 21)
  expect leaf == leaf_of([(10, 12, 8), (21, 22, 16), (30, 31, 0)])
}

test "neighbors become one piece when their work is finished" {
  var leaf = leaf_of(pieces), table = Holds()
  leaf.tidy(edit table, stamps.only(16))
  expect leaf == leaf_of([(10, 15, 0), (15, 20, 9), (20, 22, 0), (30, 31, 0)])
}

test "a full leaf splits in half" {
  all = List.filled_by(lanes, index => (index, index + 1, 8 * index))
  var leaf = leaf_of(all)
  expect leaf.is_full()
  upper = leaf.split()
  expect leaf == leaf_of(all[..half]) and upper == leaf_of(all[half..])
}

test "a leaf can take over the next one's pieces" {
  at = each(0..=pieces.size)
  var leaf = leaf_of(pieces[..at])
  leaf.append(leaf_of(pieces[at..]))
  expect leaf == leaf_of(pieces)
}

test "a run has to start where a piece does, and have no gap" {
  leaf = leaf_of(pieces)
  expect leaf.can_cut(10, 22) and leaf.can_cut(12, 13) and leaf.can_cut(30, 31)
  (start, end) = each((11, 12), (20, 23), (20, 31), (30, 32), (12, 12))
  expect not leaf.can_cut(i32(start), i32(end))
}
