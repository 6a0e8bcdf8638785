test covers {
  [2, 5], [2, 5] => true
  [2, 5], [0, 0] => true
  [2, 5], [3, 0] => false
  [2, 5], [0, 6] => false
}

test "a merged clock has the later counter for each stream" {
  var clock = [3, 0, 7]
  merge(edit clock, [1, 4, 7])
  expect clock == [3, 4, 7]
}

test "a table's clocks are separate, and survive its growth" {
  var table = ClockTable(2, 2)
  table.set_row(1, [5, 6])
  table.grow_to(3)
  table.grow_to(1)
  expect table.row(0) == [0, 0] and table.row(1) == [5, 6] and table.row(2) == [0, 0]
}
