fn Waitlists.listed(self, stream: Int, after: Int, through: Int) -> List<Piece> {
  var pieces = List<Piece>()
  @each(stream, after, through, piece => pieces.push(piece))
  pieces.sorted()
}

test "a piece is listed under its own event for each stream" {
  var lists = Waitlists(2)
  lists.add(7, Event { stream: 0, number: 3 })
  lists.add(7, Event { stream: 1, number: 1 })
  lists.add(2, Event { stream: 0, number: 1 })
  expect lists.listed(0, 0, 9) == [2, 7] and lists.listed(1, 0, 9) == [7]
  expect lists.listed(0, 1, 3) == [7] and lists.listed(0, 0, 2) == [2]
}

test "a piece can leave from anywhere in its list" {
  var lists = Waitlists(1)
  event = Event { stream: 0, number: 2 }
  for piece in 0..3 { lists.add(piece, event) }
  leaving = each(0..3)
  lists.remove(leaving, event)
  expect lists.listed(0, 0, 2) == [0, 1, 2].filter(piece => piece != leaving)
}

test "finished work gives up its pieces, and then its lists" {
  var lists = Waitlists(1)
  for piece, number in [2, 2, 5] { lists.add(piece, Event { stream: 0, number }) }
  expect lists.pop_finished(0, 1) is none
  expect lists.pop_finished(0, 4) == 1 and lists.pop_finished(0, 4) == 0
  expect lists.pop_finished(0, 4) is none and lists.listed(0, 0, 9) == [2]
  expect lists.pop_finished(0, 1000) == 2 and lists.pop_finished(0, 1000) is none

  lists.add(0, Event { stream: 0, number: 1001 })
  expect lists.queues[0].heads.size == 1
}

test "work that had already finished takes no room" {
  var lists = Waitlists(2)
  lists.start_after([0, 1000])
  lists.add(7, Event { stream: 1, number: 1001 })
  expect lists.listed(1, 0, 1001) == [7] and lists.queues[1].heads.size == 1
}
