// Times whole jobs in which hundreds of streams report on thousands of free pieces. Times mean
// little unless it's optimized, so test/time_whole_jobs.sh builds it.

import random
import streamalloc { Allocator, Block, Event, Problem }
import unix
import ./helpers { get_block }

const unit = 256

// Stream 0 fills a new region with blocks of one unit.
fn filled(streams: Int, count: Int) -> (Allocator, List<Block>) {
  var memory = Allocator(count * unit, streams, alignment: unit)
  blocks = List.filled_by(count, _ => get_block(edit memory, 0, unit))
  (memory, blocks)
}

// The first `users` of 256 streams use each block in a piece of work, and then all are freed.
fn used_and_freed(users: Int, count: Int) -> Allocator {
  var (memory, blocks) = filled(256, count)
  for stream in 0..users {
    for block in blocks { memory.use(stream, [block]) }
  }

  for block in blocks { memory.free(block) }
  memory
}

fn check_offset(edit memory: Allocator, stream: Int, size: Int, offset: Int) {
  if get_block(edit memory, stream, size).offset != offset { panic("it should be at {offset}") }
}

fn check_wait(edit memory: Allocator, stream: Int, size: Int, event: Event) {
  if memory.allocate(stream, size) != :wait_for([event]) { panic("it should wait for {event}") }
}

fn all_but_the_last_stream_complete() {
  var memory = used_and_freed(users: 256, count: 2000)
  for stream in 0..255 { memory.complete(Event { stream, number: 2000 }) }

  last = Event { stream: 255, number: 2000 }
  check_wait(edit memory, 0, 512_000, last)
  memory.shrink(0) catch problem {
    if problem == Problem.must_complete([last]) {
      return check_offset(edit memory, 255, 512_000, 0)
    }
  }

  panic("the shrink should wait for {last}")
}

fn streams_complete_from_the_last() {
  var memory = used_and_freed(users: 256, count: 2000)
  for stream in reverse 1..256 { memory.complete(Event { stream, number: 2000 }) }
  memory.complete(Event { stream: 0, number: 1000 })
  check_offset(edit memory, 1, 256_000, 0)
  check_wait(edit memory, 1, 256, Event { stream: 0, number: 1001 })
}

fn every_stream_waits_for_one() {
  var memory = used_and_freed(users: 1, count: 10_000)
  for stream in 1..255 { memory.wait(stream, Event { stream: 0, number: 10_000 }) }
  memory.wait(255, Event { stream: 0, number: 5000 })

  if memory.smallest_capacity() != 2_560_000 { panic("nothing is complete") }
  check_wait(edit memory, 255, 1_280_256, Event { stream: 0, number: 5001 })
  check_offset(edit memory, 255, 1_280_000, 0)
  check_offset(edit memory, 254, 1_280_000, 1_280_000)
}

// A kind of job, which can be run with any number of streams and blocks.
data Shape { users: Users, reports: Reports, stream_order: Order, block_order: Order, rounds: Int }

type Users = one | three | half | everyone
type Reports = completions | waits | both
type Order = rising | falling | shuffled

fn Users.among(self, streams: Int) -> Int {
  match self {
    :one => 1
    :three => 3
    :half => streams / 2
    :everyone => streams
  }
}

fn Order.numbers(self, count: Int, edit rng: random.Rng) -> List<Int> {
  var numbers = List.filled_by(count, number => number)
  match self {
    :rising => {}
    :falling => numbers.reverse()
    :shuffled => rng.shuffle(edit numbers)
  }

  numbers
}

fn draw_shape(users: Users, reports: Reports, edit rng: random.Rng) -> Shape {
  Shape {
    users,
    reports,
    stream_order: Order.all[rng.below(3)],
    block_order: Order.all[rng.below(3)],
    rounds: rng.between(1, 2),
  }
}

// Some streams use each block in a piece of work, and all are freed. Each user's work is then
// reported in a few rounds, and by the end the whole region has to be safe for every stream. One
// stream waits for the work that isn't completed, and then all the others wait for that stream.
fn run_job(shape: Shape, streams: Int, count: Int) {
  var (memory, blocks) = filled(streams, count)
  var rng = random.new(1)
  users = rng.sample(List.filled_by(streams, stream => stream), shape.users.among(streams)).sorted()
  for stream in users {
    for index in shape.block_order.numbers(count, edit rng) { memory.use(stream, [blocks[index]]) }
  }

  for block in blocks { memory.free(block) }
  for round in 1..=shape.rounds {
    events = shape.stream_order.numbers(users.size, edit rng)
      .map(index => Event { stream: users[index], number: count * round / shape.rounds })
    first = rng.below(streams)
    for index, event in events {
      if shape.reports == :completions or (shape.reports == :both and index % 2 == 1) {
        memory.complete(event)
      } else {
        memory.wait(first, event)
      }
    }

    barrier = memory.use(first, [])
    for stream in shape.stream_order.numbers(streams, edit rng) { memory.wait(stream, barrier) }
  }

  check_offset(edit memory, rng.below(streams), memory.capacity, 0)
}

// A job should take time in proportion to its blocks, times the streams that use each, times all
// the streams. So this runs it with 16 times the streams, and as few blocks as keep that product
// the same. One more factor of the streams would make it up to 16 times slower.
fn check_scaling(shape: Shape) {
  (few, many) = (64, 1024)
  (many_users, few_users) = (shape.users.among(many), shape.users.among(few))
  count = if many_users == few_users { 256 } else { 8 }
  with_few = time(() => run_job(shape, few, count * many_users * many / (few_users * few)))
  with_many = time(() => run_job(shape, many, count))
  Console.print("{shape}: {with_few.ms()} ms on {few} streams, {with_many.ms()} ms on {many}")
  if with_many > with_few * 4 { panic("the time grows too quickly with the streams") }
}

// A busy machine can slow any one try, so this takes the quickest of a few.
fn time(job: fn() fails Problem) -> Duration {
  var quickest = 1h
  for _ in 0..3 {
    start = processor_time()
    job()
    quickest = min(quickest, processor_time() - start)
  }

  quickest
}

// Unlike the clock's, this leaves out the time that other programs take.
fn processor_time() -> Duration {
  :ok(user, system, _) = Process.resource_usage() else panic("the time can't be read")
  1us * (user + system)
}

fn check_time(name: Str, job: fn() fails Problem) {
  taken = time(job)
  Console.print("{name}: {taken.ms()} ms")
  if taken > 5s { panic("that should take a few seconds at most") }
}

fn main() {
  check_time("all but the last stream complete", all_but_the_last_stream_complete)
  check_time("streams complete from the last", streams_complete_from_the_last)
  check_time("every stream waits for one", every_stream_waits_for_one)

  var rng = random.new(1)
  for reports in Reports.all {
    for users in Users.all {
      for _ in 0..2 { check_scaling(draw_shape(users, reports, edit rng)) }
    }
  }
}
