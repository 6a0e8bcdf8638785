import random

const streams = 3
const all: Stamps = [max_stamp; 8]

// The restriction of each unit that's free.
type Model { units: List<Stamps?> }

fn Model.lowest_run(self, known: Stamps, size: Int, from: Int) -> Int? {
  var run = 0
  for offset in from..@units.size {
    run = if @units[offset] is some(needed) and stamps.covers(known, needed) { run + 1 } else { 0 }
    if run == size { return offset + 1 - size }
  }

  none
}

fn Model.restriction(self, start: Int, size: Int) -> Stamps {
  var clock = stamps.nothing
  for unit in @units[start..start + size] {
    clock = stamps.merged(clock, unit else panic("it isn't free"))
  }

  clock
}

// Mostly work that's a little ahead of the clock, and sometimes on two streams or on none.
fn any_uses(known: Stamps, edit rng: random.Rng) -> Stamps {
  var uses = stamps.nothing
  for _ in 0..[1, 1, 1, 1, 2, 0][rng.below(6)] {
    lane = rng.below(streams)
    count = max(Int(known[lane]) / 8 + rng.between(-2, 6), 1)
    uses = stamps.merged(uses, stamps.only(i32(8 * count + lane)))
  }

  uses
}

test "the leaves agree with a scan of every unit" (seed: u32) {
  set_time_limit(120s)
  var rng = random.new(seed)
  capacity = 40 + rng.below(160)
  var pieces = Pieces(i32(capacity)), blocks = List<(Int, Int)>()
  var model = Model { units: List<Stamps?>.filled(capacity, stamps.nothing) }

  // A stream's own work is always safe for it.
  var clocks = [stamps.nothing; streams]
  for stream in 0..streams { clocks[stream][stream] = max_stamp }

  // The region is filled with small blocks and drained in turn, so that leaves come and go.
  for round in 0..900 {
    stream = rng.below(streams)
    (next, last) = ((stream + 1) % streams, (stream + 2) % streams)
    var least = stamps.nothing
    for lane in 0..streams {
      least[lane] = min(clocks[0][lane], min(clocks[1][lane], clocks[2][lane]))
    }

    if rng.below(8) == 0 {
      lane = [next, last][rng.below(2)]
      clocks[stream][lane] = i32(Int(clocks[stream][lane]) / 8 * 8 + 8 * rng.between(1, 3) + lane)
    } else if blocks.size > 0 and rng.below(10) < [1, 8][round / 150 % 2] {
      (start, size) = blocks.swap_remove(rng.below(blocks.size))
      (end, limit) = (start + size, rng.between(start + size, capacity))
      free_units = model.units[end..limit].find_where(unit => unit is none) else limit - end
      expect pieces.end_of_free(i32(end), i32(limit)) == end + free_units

      uses = any_uses(least, edit rng)
      pieces.add(i32(start), i32(start + size), uses, least)
      model.units[start..start + size].fill(uses)
    } else {
      size = 1 + rng.below([1, 1, 1, 2, 2, 8, 60][rng.below(7)])
      expected = model.lowest_run(clocks[stream], size, 0)
      expect pieces.has_room(stream, clocks[stream], i32(size)) == (expected is not none)
      expect pieces.has_room(outlook.whole_view, all, i32(size))
        == (model.lowest_run(all, size, 0) is not none)
      taken = pieces.take_safe(stream, clocks[stream], i32(size))
      expect taken.map(((start, _)) => Int(start)) == expected
      if expected is some(start) and taken is some((_, restriction)) {
        expect stamps.beyond(least, restriction)
          == stamps.beyond(least, model.restriction(start, size))
        model.units[start..start + size].fill(none)
        blocks.push((start, size))
      } else {
        from = rng.below(capacity + 1)
        start = model.lowest_run(all, size, from) else model.lowest_run(all, size, 0)
        expect pieces.restriction_of_run(i32(size), i32(from)).map(run => stamps.beyond(least, run))
          == start.map(run => stamps.beyond(least, model.restriction(run, size)))
      }
    }
  }
}

test "a run across several leaves is found again after it's broken and grows back" {
  var pieces = Pieces(60)
  _ = pieces.take_safe(0, all, 60)
  for unit in 0..60 {
    pieces.add(i32(unit), i32(unit + 1), stamps.only(i32(8 * unit + 8)), stamps.nothing)
  }

  expect pieces.leaf_count() > 3 and pieces.take_safe(0, all, 61) is none
  expect pieces.take_safe(0, all, 1) is some((0, _)) and pieces.take_safe(0, all, 60) is none
  pieces.add(0, 1, stamps.nothing, stamps.nothing)
  expect pieces.take_safe(0, all, 60) is some((0, _))
}

test "a block is extended over any number of leaves, wherever one of them starts" {
  (start, added) = (i32(each(0..20)), i32(each(1, 8, 30)))
  var pieces = Pieces(60)
  _ = pieces.take_safe(0, all, 60)
  for unit in 0..60 {
    if unit == start { continue }
    pieces.add(i32(unit), i32(unit + 1), stamps.only(i32(8 * unit + 8)), stamps.nothing)
  }

  // The block has one unit. Leaves are split in half, so one may start just where it ends.
  if start == 8 { expect pieces.outlook.low(pieces.outlook.first + 1) == 9 }
  end = start + 1 + added
  expect pieces.take_run(start + 1, end) == stamps.only(8 * end)
  expect pieces.outlook.column_at(start) == pieces.outlook.column_at(end - 1)
  expect pieces.end_of_free(end, 60) == 60

  pieces.add(start, end, stamps.nothing, stamps.nothing)
  expect pieces.take_safe(0, all, 60) is some((0, _))
}

test "the leaves that are emptied are reused" {
  var pieces = Pieces(60), most = 0
  for _ in 0..5 {
    expect pieces.take_safe(0, all, 60) is some((0, _))
    for unit in 0..60 {
      pieces.add(i32(unit), i32(unit + 1), stamps.only(i32(8 * unit + 8)), stamps.nothing)
    }

    most = max(most, pieces.leaf_count())
  }

  expect most > 3 and pieces.inventory.nodes.size == most
}

test "growing and shrinking again and again takes no more leaves" {
  var pieces = Pieces(0), most = 0
  for round in 0..20 {
    for unit in 0..60 {
      pieces.add(i32(unit), i32(unit + 1), stamps.only(i32(8 * unit + 8)), stamps.nothing)
    }

    if round == 0 { most = pieces.leaf_count() }
    expect pieces.start_of_run(all, 60) == 0 and pieces.take_run(0, 60) == stamps.only(480)
  }

  expect most > 3 and pieces.inventory.nodes.size == most and pieces.leaf_count() == 1
}

test "growing a little at a time takes just one leaf" {
  var pieces = Pieces(0)
  for unit in 0..1000 {
    pieces.add(i32(unit), i32(unit + 1), stamps.nothing, stamps.nothing)
  }

  expect pieces.leaf_count() == 1 and pieces.has_room(0, stamps.nothing, 1000)
}
