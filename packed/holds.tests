const two_streams: Stamps = [16, 0, 42, 0, 0, 0, 0, 0]

test "a hold gives back its clock, and only takes a row for several streams" {
  var holds = Holds()
  clock = each(stamps.nothing, stamps.only(42), two_streams)
  hold = holds.of(clock, 5)
  expect holds.clock(hold) == clock and holds.clocks.size == Int(clock == two_streams)
}

test "the shortfall is that of the lane that's furthest behind" {
  var holds = Holds()
  hold = holds.of(two_streams, 5)
  expect holds.shortfall(hold, stamps.only(34)) == 16
  expect holds.shortfall(hold, stamps.only(16)) == 42
  expect holds.shortfall(hold, two_streams) == 0
}

test "finished work is left out, and a row that's no longer needed is reused" {
  var holds = Holds()
  expect holds.without(holds.of(two_streams, 5), 5, stamps.only(16)) == 42
  expect holds.without(42, 5, stamps.only(34)) == 42 and holds.without(42, 5, stamps.only(42)) == 0
  expect holds.of(two_streams, 5) == -1
}
