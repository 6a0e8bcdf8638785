// Compares the packed engine with the general one, which has to give the same answer to every call.

import random

data Held { start: Int, end: Int, slot: Int }

type Pair {
  streams: Int,
  alignment: Int,
  fast: Packed,
  general: General,
  held: List<Held> = [],
  slots: Int = 0,
  cursor: Int = 0,
  events: List<Event> = [],
}

fn Pair.allocate(edit self, stream: Int, size: Int) {
  offset = @general.take_safe(stream, size, @slots)
  expect @fast.take_safe(stream, size, @slots) == offset
  start = offset else {
    expect @fast.wait_for_run(stream, size, @cursor) == @general.wait_for_run(stream, size, @cursor)
    return
  }

  @held.push(Held { start, end: start + size, slot: @slots })
  (@slots, @cursor) = (@slots + 1, start + size)
}

fn Pair.use(edit self, stream: Int, slots: [Int]) {
  answer = @general.use(stream, slots.size, index => slots[index])
  expect @fast.use(stream, slots.size, index => slots[index]) == answer
  expect @fast.wait_for_use(stream, slots) == @general.wait_for_use(stream, slots)
  if answer is some(number) { @events.push(Event { stream, number }) }
}

fn Pair.extend(edit self, index: Int, added: Int) {
  Held { end, slot, .. } = @held[index]
  reached = @general.end_of_free(end, end + added)
  expect @fast.end_of_free(end, end + added) == reached
  if reached == end { return }

  @fast.extend(end, reached, slot)
  @general.extend(end, reached, slot)
  @held[index].end = reached
}

fn Pair.complete(edit self, event: Event) {
  expect @fast.complete(event) and @general.complete(event)
}

fn Pair.step(edit self, edit rng: random.Rng, is_draining: Bool, waits: Int, completions: Int) {
  if @held.size > 0 and rng.below(10) == 0 {
    @extend(rng.below(@held.size), @alignment * (1 + rng.below([1, 2, 4, 40][rng.below(4)])))
  }

  stream = rng.below(@streams)
  choice = rng.below(20 + waits + completions)
  if choice < 8 {
    @use(stream, rng.sample(@held, min(rng.below(5), @held.size)).map(held => held.slot))
  } else if choice < (if is_draining { 18 } else { 10 }) and @held.size > 0 {
    Held { start, end, slot } = @held.swap_remove(rng.below(@held.size))
    limit = end + @alignment * rng.below(200)
    expect @fast.end_of_free(end, limit) == @general.end_of_free(end, limit)
    @fast.free(start, end, slot)
    @general.free(start, end, slot)
  } else if choice < 20 {
    @allocate(stream, @alignment * (1 + rng.below([1, 1, 2, 2, 4, 16, 100][rng.below(7)])))
  } else if rng.choice(@events.last_items(1 + rng.below(60))) is some(event) {
    if choice < 20 + waits {
      expect @fast.wait(stream, event) and @general.wait(stream, event)
    } else {
      @complete(event)
    }
  }
}

test "it gives the general engine's answers" (seed: u32) {
  set_time_limit(120s)
  var rng = random.new(seed)
  (streams, alignment) = (1 + rng.below(max_streams), 1 + rng.below(4))
  capacity = alignment * 100 + rng.below(alignment * 300)
  fast = Packed(capacity, streams, alignment) else panic("it should fit")
  whole_units = capacity - capacity % alignment
  var pair = Pair { streams, alignment, fast, general: General(whole_units, streams) }
  (waits, completions) = (rng.below(5), rng.below(2))

  // In half of the runs, the general engine is replaced by what the packed one hands over.
  handover = rng.below(3000)
  for round in 0..1500 {
    if round == handover { pair.general = pair.fast.hand_over() }
    pair.step(edit rng, round / 300 % 2 == 1, waits, completions)
  }
}

test "stamps are recounted as they run out, which changes no answer" (seed: u32) {
  set_time_limit(120s)
  var rng = random.new(seed)
  streams = 1 + rng.below(4)
  fast = Packed(200, streams, 1, Limits { stamp: 400 }) else panic("it should fit")
  var pair = Pair { streams, alignment: 1, fast, general: General(200, streams) }
  for round in 0..1500 {
    if round == 1200 { pair.general = pair.fast.hand_over() }
    pair.step(edit rng, round / 300 % 2 == 1, 2, 1)
    if pair.events.size > 20 { pair.complete(pair.events[pair.events.size - 20]) }
    expect not pair.fast.is_outgrown and pair.fast.order.clock(0)[0] <= 400
  }

  expect pair.events.any(event => event.number > 400 / max_streams)
}

test "it's outgrown by too much unfinished work, or by too many pieces" {
  var fast = Packed(100, 2, 1, Limits { leaves: 2, stamp: 400 }) else panic("it should fit")
  if each(true, false) {
    for _ in 0..50 { _ = fast.use(0, 0, _ => 0) }
    expect not fast.is_outgrown and fast.use(0, 0, _ => 0) == 51
  } else {
    for slot in 0..50 { _ = fast.take_safe(0, 1, slot) }
    for slot in 0..23 { fast.free(2 * slot, 2 * slot + 1, 2 * slot) }
    expect not fast.is_outgrown
    fast.free(46, 47, 46)
  }

  expect fast.is_outgrown
}

test "it's only for what fits its lanes" {
  expect Packed(256 * max_units - 1, 8, 256) is not none
  expect Packed(256 * max_units, 8, 256) is none and Packed(100, 9, 1) is none
}
