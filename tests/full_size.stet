// Takes the packed engine to each of its real limits and past it, and compares every answer with
// the plain version's. It's too slow unless it's optimized, so test/full_size.sh builds it.

import random
import streamalloc { Allocator, Event, Problem }
import ./helpers { get_block }
import ./plain { Checked, Job }

// The largest region that the packed engine takes, at this alignment.
const alignment = 256
const capacity = ((1 << 31) - 2) * alignment

// A stamp has room for this much of one stream's work.
const stamp_room = 1 << 24

// A leaf has at most 16 pieces, so 3,200 gaps take at least 200 leaves.
fn hundreds_of_leaves(edit rng: random.Rng) {
  var checked = Checked(capacity, 8, alignment)
  job = Job { largest: capacity / 1000, lag: 500, waits: rng.between(2, 15) }
  for _ in 0..2 {
    checked.run(edit rng, job, goal: 14_000, calls: 55_000)
    for _ in 0..6000 { checked.free(rng.below(checked.blocks.size)) }
    if checked.gaps() < 3200 { panic("there are only {checked.gaps()} gaps") }
    checked.run(edit rng, job, goal: 8000, calls: 10_000)
    checked.run(edit rng, job, goal: 0, calls: 30_000)
  }

  if checked.waits_offered == 0 { panic("no wait was compared") }
  checked.finish()
}

// Streams run out of stamps in turn, while blocks are in use and pieces are held up. In the last
// round, no other stream comes after the busy one, so recounting doesn't help.
fn stamps_run_out(edit rng: random.Rng) {
  var checked = Checked(capacity, 8, alignment)
  job = Job { largest: capacity / 40 }
  for (stream, is_stalled) in [(7, false), (0, false), (7, false), (3, true)] {
    checked.keep_busy(stream, stamp_room - 3000)
    if not is_stalled { checked.complete(checked.use(stream, [])) }

    // Each piece of work near the limit comes right after a wait, which looks one stamp ahead.
    for _ in 0..4000 {
      checked.wait(stream, checked.use((stream + 1) % 8, []))
      checked.use(stream, [])
      if not is_stalled { checked.run(edit rng, job, goal: 500, calls: 1) }
    }

    checked.run(edit rng, job, goal: 500, calls: 5000)
    for other in 0..8 { checked.complete(checked.use(other, [])) }
  }

  checked.finish()
}

// Pieces with different restrictions stay apart, and these don't fit in 2,048 leaves.
fn too_many_leaves(edit rng: random.Rng) {
  var checked = Checked(capacity, 8, alignment)
  for _ in 0..36_000 { checked.allocate(0, capacity / 36_100) }
  for _ in 0..34_000 {
    index = rng.below(checked.blocks.size)
    for _ in 0..1 + rng.below(2) { checked.use(rng.below(8), [checked.blocks[index]]) }
    checked.free(index)
  }

  checked.run(edit rng, Job { largest: capacity / 3000, lag: 50_000 }, goal: 3000, calls: 5000)
  checked.finish()
}

// The region starts empty. It ends in hundreds of leaves of pieces with different restrictions,
// which are given back a few at a time and then all at once, while stamps run out.
fn resizing(edit rng: random.Rng) {
  var checked = Checked(0, 8, alignment)
  job = Job { largest: 1 << 20, lag: 5000, completions: 0, resizes: 10 }
  for _ in 0..3 {
    checked.keep_busy(0, stamp_room - 500)
    checked.complete(checked.use(0, []))
    checked.grow(checked.smallest_capacity() + (1 << 30))
    for _ in 0..5000 { checked.allocate(rng.below(8), 1 + rng.below(1 << 16)) }
    while checked.blocks.size > 500 {
      index = checked.blocks.size - 1 - rng.below(100)
      for _ in 0..rng.below(3) { checked.use(rng.below(8), [checked.blocks[index]]) }
      checked.free(index)
    }

    checked.run(edit rng, job, goal: 500, calls: 100)
    checked.run(edit rng, Job { ..job, completions: 1 }, goal: 3000, calls: 20_000)
    checked.run(edit rng, job, goal: 0, calls: 10_000)
    for stream in 0..8 { checked.complete(checked.use(stream, [])) }
    checked.shrink(checked.smallest_capacity())
  }

  checked.finish()
}

// A few blocks are left among hundreds of leaves of pieces with different restrictions, and each is
// extended over many of them. Then more come and go, while stamps run out.
fn extending(edit rng: random.Rng) {
  var checked = Checked(capacity, 8, alignment)
  job = Job { largest: capacity / 1000, lag: 5000, completions: 1, extensions: 10 }
  for _ in 0..3 {
    checked.keep_busy(0, stamp_room - 1500)
    checked.complete(checked.use(0, []))
    for _ in 0..6000 {
      checked.allocate(rng.below(8), 1 + rng.below(capacity / 6000))
    }

    while checked.blocks.size > 50 {
      index = rng.below(checked.blocks.size)
      for _ in 0..rng.below(3) { checked.use(rng.below(8), [checked.blocks[index]]) }
      checked.free(index)
    }

    checked.run(edit rng, Job { ..job, extensions: 100 }, goal: 50, calls: 100)
    checked.run(edit rng, job, goal: 3000, calls: 20_000)
    checked.run(edit rng, job, goal: 0, calls: 10_000)
  }

  checked.finish()
}

// A lone stream comes after all of its own work, but each byte still waits for its own use. With
// many bytes or much more work, the packed engine hands over on the way.
fn one_use_for_each_byte(bytes: Int, more_work: Int) {
  var memory = Allocator(bytes, 1)
  blocks = List.filled_by(bytes, _ => get_block(edit memory, 0, 1))
  for block in reverse blocks { memory.use(0, [block]) }
  for block in blocks { memory.free(block) }
  if memory.smallest_capacity() != bytes { panic("nothing is complete") }

  for _ in 0..more_work { memory.use(0, []) }
  memory.complete(Event { stream: 0, number: 40 })
  if memory.smallest_capacity() != bytes - 40 { panic("just 40 bytes are idle") }
  memory.shrink(bytes - 100) catch problem {
    if problem == Problem.must_complete([Event { stream: 0, number: 100 }]) { return }
  }

  panic("the shrink should wait for work 100")
}

// The argument is a seed, which is optional.
fn main() {
  seed = match Env.args().first() {
    some(arg) => arg.to_int() else panic("the argument is a seed")
    none => 1
  }

  var rng = random.new(seed)
  hundreds_of_leaves(edit rng)
  stamps_run_out(edit rng)
  too_many_leaves(edit rng)
  resizing(edit rng)
  extending(edit rng)
  for bytes in [1000, 100_000] {
    for more_work in [0, 20_000_000] { one_use_for_each_byte(bytes, more_work) }
  }
}
