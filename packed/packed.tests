// Compares the packed engine with the general one, which has to give the same answer to every call.

import random
import ../general { General }

data Held { start: Int, end: Int, slot: Int }

type Pair {
  streams: Int,
  alignment: Int,
  fast: Packed,
  plain: General,
  held: List<Held> = [],
  slots: Int = 0,
  cursor: Int = 0,
  events: List<Event> = [],
}

fn Pair.allocate(edit self, stream: Int, size: Int) {
  offset = @plain.take_safe(stream, size, @slots)
  expect @fast.take_safe(stream, size, @slots) == offset
  start = offset else {
    expect @fast.wait_for_run(stream, size, @cursor) == @plain.wait_for_run(stream, size, @cursor)
    return
  }

  @held.push(Held { start, end: start + size, slot: @slots })
  (@slots, @cursor) = (@slots + 1, start + size)
}

fn Pair.use(edit self, stream: Int, slots: [Int]) {
  answer = @plain.use(stream, slots.size, index => slots[index])
  expect @fast.use(stream, slots.size, index => slots[index]) == answer
  expect @fast.wait_for_use(stream, slots) == @plain.wait_for_use(stream, slots)
  if answer is some(number) { @events.push(Event { stream, number }) }
}

fn Pair.step(edit self, edit rng: random.Rng, is_draining: Bool, waits: Int, completions: Int) {
  stream = rng.below(@streams)
  choice = rng.below(20 + waits + completions)
  if choice < 8 {
    @use(stream, rng.sample(@held, min(rng.below(5), @held.size)).map(held => held.slot))
  } else if choice < (if is_draining { 18 } else { 10 }) and @held.size > 0 {
    Held { start, end, slot } = @held.swap_remove(rng.below(@held.size))
    @fast.free(start, end, slot)
    @plain.free(start, end, slot)
  } else if choice < 20 {
    @allocate(stream, @alignment * (1 + rng.below([1, 1, 2, 2, 4, 16, 100][rng.below(7)])))
  } else if rng.choice(@events.last_items(1 + rng.below(60))) is some(event) {
    if choice < 20 + waits {
      expect @fast.wait(stream, event)
      @plain.wait(stream, event)
    } else {
      expect @fast.complete(event)
      @plain.complete(event)
    }
  }
}

test "it gives the general engine's answers" (seed: u32) {
  set_time_limit(120s)
  var rng = random.new(seed)
  (streams, alignment) = (1 + rng.below(max_streams), 1 + rng.below(4))
  capacity = alignment * 100 + rng.below(alignment * 300)
  fast = Packed(capacity, streams, alignment) else panic("it should fit")
  var pair = Pair { streams, alignment, fast, plain: General(capacity, streams) }
  (waits, completions) = (rng.below(5), rng.below(2))
  for round in 0..1500 {
    pair.step(edit rng, round / 300 % 2 == 1, waits, completions)
  }
}

test "it's only for what fits its lanes" {
  expect Packed(256 * max_units - 1, 8, 256) is not none
  expect Packed(256 * max_units, 8, 256) is none and Packed(100, 9, 1) is none
}
