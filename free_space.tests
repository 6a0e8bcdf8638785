// Three streams, of which the first two have queued one piece of work each. Bytes 0..10 are held up
// by the first, 10..20 by the second, and 20..30 by nothing.
fn three_pieces() -> (FreeSpace, Timeline) {
  var timeline = Timeline(3)
  var space = FreeSpace(3)
  space.add(0, 30, [0, 0, 0], timeline)
  _ = space.take_from(0, 20)
  for stream in 0..2 { _ = timeline.submit(stream) }
  space.add(0, 10, [1, 0, 0], timeline)
  space.add(10, 20, [0, 1, 0], timeline)
  (space, timeline)
}

fn FreeSpace.take_from(edit self, stream: Int, size: Int) -> (Int, List<Int>)? {
  var restriction = List.filled(@streams, 0)
  offset = try @take_safe(stream, size, edit restriction)
  (offset, restriction)
}

test "each stream can take just the pieces that are safe for it" {
  var (space, _) = three_pieces()
  expect space.take_from(0, 11) is none and space.take_from(2, 11) is none
  expect space.take_from(1, 15) == (10, [0, 1, 0])
  expect space.take_from(2, 5) == (25, [0, 0, 0])
}

test "what's left of a split piece keeps its restriction" {
  var (space, _) = three_pieces()
  expect space.take_from(0, 4) == (0, [1, 0, 0])
  expect space.take_from(2, 6) == (20, [0, 0, 0])
  expect space.take_from(0, 6) == (4, [1, 0, 0])
}

test "a run has the restrictions of all its pieces, and of no others" {
  (space, _) = three_pieces()
  expect space.restriction_of_run(10, 0) == [1, 0, 0]
  expect space.restriction_of_run(11, 0) == [1, 1, 0]
  expect space.restriction_of_run(11, 10) == [0, 1, 0]
  expect space.restriction_of_run(30, 10) == [1, 1, 0]
  expect space.restriction_of_run(31, 0) is none
}

test "a wait opens a piece to the stream that waited, and to no other" {
  var (space, timeline) = three_pieces()
  timeline.wait(1, Event { stream: 0, number: 1 })
  space.after_wait(1, before: [0, 1, 0], timeline: timeline)
  expect space.take_from(2, 11) is none
  expect space.take_from(1, 30) == (0, [1, 1, 0])
}

test "a piece opens once each of its uses has been waited for or is complete, or both" {
  var timeline = Timeline(3)
  var space = FreeSpace(3)
  events = [timeline.submit(0), timeline.submit(1)]
  space.add(0, 10, [1, 1, 0], timeline)
  for event in events {
    expect space.take_from(2, 1) is none
    for report in each(["wait"], ["complete"], ["wait", "complete"], ["complete", "wait"]) {
      if report == "wait" {
        before = copy timeline.clock(2)
        timeline.wait(2, event)
        space.after_wait(2, before, timeline)
      } else {
        timeline.complete(event)
        space.after_completion(timeline)
      }
    }
  }

  expect space.take_from(2, 10)?.0 == 0
}

test "free space that's made in a handover knows of the waits so far" {
  var timeline = Timeline(3)
  timeline.wait(1, timeline.submit(0))
  var space = FreeSpace.of(timeline)
  space.add(0, 10, [1, 0, 0], timeline)
  expect space.take_from(2, 1) is none and space.take_from(1, 10) == (0, [1, 0, 0])
}

test "pieces become one again when their work finishes" {
  var (space, timeline) = three_pieces()
  first = each(0, 1)
  for stream in [first, 1 - first] {
    timeline.complete(Event { stream, number: 1 })
    space.after_completion(timeline)
  }

  expect space.tree.piece_at(0) == space.tree.piece_at(29)
  expect space.take_from(2, 30) == (0, [0, 0, 0])
}

test "freed bytes join the neighbors that have the same restriction" {
  var (space, timeline) = three_pieces()
  expect space.take_from(0, 4) == (0, [1, 0, 0]) and space.take_from(2, 4) == (20, [0, 0, 0])
  space.add(0, 4, [1, 0, 0], timeline)
  space.add(20, 24, [0, 1, 0], timeline)
  expect space.tree.piece_at(0) == space.tree.piece_at(9)
  expect space.tree.piece_at(10) == space.tree.piece_at(23)
  expect space.tree.piece_at(23) != space.tree.piece_at(24)
}
