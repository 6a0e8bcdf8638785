test "a stamp's clock has only its own stream's lane" {
  expect stream_of(19) == 3 and only(19) == [0, 0, 0, 19, 0, 0, 0, 0]
  expect only(0) == nothing
}

test "clocks are merged and compared a lane at a time" {
  (first, second) = (merged(only(16), only(9)), merged(only(8), only(23)))
  both = merged(first, second)
  expect both == [16, 9, 0, 0, 0, 0, 0, 23]
  expect covers(both, first) and covers(both, second) and not covers(first, second)
  expect beyond(first, both) == only(23) and beyond(both, first) == nothing
}
