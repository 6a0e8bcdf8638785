const most_packed_units = (1 << 31) - 2

test "the allocator agrees with a list of stretches, in regions of every size" (seed: u32) {
  set_time_limit(120s)
  var rng = random.new(seed)
  alignment = [1, 3, 256, 1 << 25][rng.below(4)]

  // The last is one unit too many for the packed engine.
  units = [2000, 1 << 20, most_packed_units, most_packed_units, most_packed_units + 1][rng.below(5)]
  streams = [2, 3, 8, 8, 8, 9, 17, 70][rng.below(8)]
  capacity = units * alignment + rng.below(alignment)
  var checked = Checked(capacity, streams, alignment)
  job = Job { largest: capacity / 8, waits: rng.below(20), completions: rng.below(3) }
  for goal in [200, 20, 100] { checked.run(edit rng, job, goal, calls: 500) }
  checked.finish()
}

test "they also agree as the region grows and shrinks" (seed: u32) {
  set_time_limit(120s)
  var rng = random.new(seed)
  alignment = [1, 3, 256, 1 << 25][rng.below(4)]

  // The last two can grow too large for the packed engine, and at the last alignment for any.
  largest = alignment * [20, 1 << 17, most_packed_units / 8, most_packed_units][rng.below(4)]
  var checked = Checked(rng.below(largest), [1, 2, 3, 8, 8, 9, 17][rng.below(7)], alignment)
  job = Job { largest, waits: rng.below(20), completions: rng.below(3), resizes: 20 }
  for goal in [200, 0, 100] { checked.run(edit rng, job, goal, calls: 500) }
  checked.finish()
}

test "they also agree as blocks are extended" (seed: u32) {
  set_time_limit(120s)
  var rng = random.new(seed)
  alignment = [1, 3, 256, 1 << 25][rng.below(4)]
  capacity = alignment * [2000, 1 << 20, most_packed_units][rng.below(3)] + rng.below(alignment)
  var checked = Checked(capacity, [1, 2, 3, 8, 8, 9, 17][rng.below(7)], alignment)
  job = Job {
    largest: capacity / 8,
    waits: rng.below(20),
    completions: rng.below(3),
    resizes: 5 * rng.below(2),
    extensions: rng.between(2, 20),
  }

  // The first blocks are only allocated, so that the region has many before any can fill it.
  for _ in 0..200 { checked.allocate(0, 1 + rng.below(capacity / 200)) }
  for goal in [20, 200, 20] { checked.run(edit rng, job, goal, calls: 500) }
  checked.finish()
}

test "they also agree when a wait covers hundreds of pieces" (seed: u32) {
  set_time_limit(120s)
  var rng = random.new(seed)
  (streams, count) = (rng.between(9, 12), 1500)
  var checked = Checked(4 * count, streams, 1)
  for _ in 0..count { checked.allocate(0, rng.between(1, 4)) }

  // Stream 0 uses every block and stream 1 uses some, in any order. A few are never freed.
  (others_percent, kept) = ([0, 5, 60][rng.below(3)], rng.below(20))
  while checked.blocks.size > kept {
    index = rng.below(checked.blocks.size)
    checked.use(0, [checked.blocks[index]])
    if rng.below(100) < others_percent { checked.use(1, [checked.blocks[index]]) }
    checked.free(index)
  }

  for _ in 0..12 {
    stream = rng.below(streams)
    for _ in 0..2 {
      checked.wait(stream, checked.events[rng.below(checked.events.size)])
    }

    for shift in 0..12 { _ = checked.capacity_for(stream, 1 << shift) }
    checked.allocate(stream, rng.between(1, 40))
  }

  checked.finish()
}

test "the last units of the packed engine's largest region are handed out, held up and reused" {
  alignment = each(1, 3, 1 << 25)
  var checked = Checked(most_packed_units * alignment, 2, alignment)
  checked.allocate(0, (most_packed_units - 40) * alignment)
  for _ in 0..41 { checked.allocate(0, alignment) }
  expect checked.blocks.size == 41

  for index in reverse 1..41 {
    checked.use(index % 2, [checked.blocks[index]])
    checked.free(index)
  }

  expect checked.allocate(1, 40 * alignment) is some(:wait_for(_))
  checked.finish()
}
