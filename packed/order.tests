import random

test "it agrees with the general timeline" (seed: u32) {
  var rng = random.new(seed)
  streams = 1 + rng.below(max_streams)
  var order = Order(streams), timeline = Timeline(streams), queued = List<Stamp>()
  completions = rng.below(3)
  for _ in 0..300 {
    stream = rng.below(streams)
    stamp = rng.choice(queued.last_items(1 + rng.below(40)))
    match (rng.below(10 + completions), stamp) {
      (0..=4, _) | (_, none) => {
        queued.push(order.submit(stream))
        expect order.stamp(timeline.submit(stream)) == queued.last()
      }
      (5..=9, some(awaited)) => {
        order.wait(stream, awaited)
        timeline.wait(stream, order.event(awaited))
      }
      (_, some(finished)) => {
        order.complete(finished)
        timeline.complete(order.event(finished))
      }
    }

    var needed = stamps.nothing
    for some_work in rng.sample(queued.last_items(30), min(queued.size, 5)) {
      needed = stamps.merged(needed, stamps.only(some_work))
    }

    expect order.numbers(order.clock(stream)) == timeline.clock(stream)
    expect order.numbers(order.finished) == timeline.finished()
    expect order.missing(stream, needed) == timeline.missing(stream, order.numbers(needed))
    expect order.unfinished(needed) == timeline.unfinished(order.numbers(needed))
  }
}

test "work that every stream comes after hasn't finished until a completion says so" {
  var order = Order(2), stamp: Stamp = 0
  for _ in 0..100 {
    order.wait(1, order.submit(0))
    stamp = order.submit(1)
    order.wait(0, stamp)
  }

  expect order.numbers(order.finished) == [0, 0]
  order.complete(stamp)
  expect order.numbers(order.finished) == [100, 100]
}

test "waits are forgotten once the work behind them finishes, even if that's only implied" {
  var order = Order(2)
  for _ in 0..100 {
    order.wait(1, order.submit(0))
    order.wait(0, order.submit(1))
    order.complete(order.submit(0))
  }

  expect order.epochs.all(epochs => epochs.size <= epochs_between_sweeps)
}

test "only work that was queued has a stamp" {
  var order = Order(2)
  expect order.submit(1) == 9 and order.stamp(Event { stream: 1, number: 1 }) == 9
  (stream, number) = each((1, 0), (1, 2), (0, 1), (2, 1), (-1, 1), (1, Int.min_value()))
  expect order.stamp(Event { stream, number }) is none
}
