test "a wait passes on what the event had waited for" {
  var timeline = Timeline(3)
  timeline.wait(1, timeline.submit(0))
  timeline.wait(2, timeline.submit(1))
  expect timeline.clock(2) == [1, 1, 0] and timeline.finished() == [0, 0, 0]
}

test "a wait doesn't hold up work that was queued before it" {
  var timeline = Timeline(3)
  early = timeline.submit(1)
  timeline.wait(1, timeline.submit(0))
  timeline.wait(2, early)
  timeline.complete(early)
  expect timeline.clock(2) == [0, 1, 0] and timeline.finished() == [0, 1, 0]
}

test "a completion finishes what the event had waited for, and every stream learns of it" {
  var timeline = Timeline(3)
  timeline.wait(1, timeline.submit(0))
  _ = timeline.submit(0)
  timeline.complete(timeline.submit(1))
  expect timeline.finished() == [1, 1, 0]
  expect timeline.clock(0) == [2, 1, 0] and timeline.clock(2) == [1, 1, 0]
}

test "a late report of an older event undoes nothing" {
  var timeline = Timeline(3)
  events = [timeline.submit(0), timeline.submit(0), timeline.submit(0)]
  for event in reverse events { timeline.wait(1, event) }
  for event in reverse events[..2] { timeline.complete(event) }
  expect timeline.clock(1) == [3, 0, 0] and timeline.finished() == [2, 0, 0]
}

test "an event isn't missing if the stream or another missing event comes after it" {
  var timeline = Timeline(4)
  timeline.wait(1, timeline.submit(0))
  second = timeline.submit(1)
  third = timeline.submit(2)
  expect timeline.missing(3, [1, 1, 1, 0]) == [second, third]
  expect timeline.missing(2, [1, 1, 1, 0]) == [second]
  expect timeline.missing(1, [1, 1, 0, 0]).is_empty()
}

test "waits are forgotten once the work behind them finishes" {
  var timeline = Timeline(2)
  for _ in 0..100 {
    timeline.wait(1, timeline.submit(0))
    timeline.wait(0, timeline.submit(1))
  }

  timeline.complete(timeline.submit(0))
  expect timeline.epochs.all(epochs => epochs.is_empty())
}

test "only work that was queued has an event" {
  var timeline = Timeline(2)
  expect timeline.has_event(timeline.submit(1))
  (stream, number) = each((1, 0), (1, 2), (0, 1), (2, 1), (-1, 1))
  expect not timeline.has_event(Event { stream, number })
}
