// Times whole jobs in which hundreds of streams report on thousands of free pieces. Times mean
// little unless it's optimized, so test/many_reports.sh builds it.

import streamalloc { Allocator, Block, Event, Problem }

const unit = 256

// Stream 0 fills a new region with blocks of one unit.
fn filled(streams: Int, count: Int) -> (Allocator, List<Block>) {
  var memory = Allocator(count * unit, streams, alignment: unit)
  blocks = List.filled_by(count, _ => get_block(edit memory, 0, unit))
  (memory, blocks)
}

fn get_block(edit memory: Allocator, stream: Int, size: Int) -> Block {
  :ready(block) = memory.allocate(stream, size) else panic("a safe block was expected")
  block
}

// The first `users` of 256 streams use each block in a piece of work, and then all are freed.
fn used_and_freed(users: Int, count: Int) -> Allocator {
  var (memory, blocks) = filled(256, count)
  for stream in 0..users {
    for block in blocks { memory.use(stream, [block]) }
  }

  for block in blocks { memory.free(block) }
  memory
}

fn check_offset(edit memory: Allocator, stream: Int, size: Int, offset: Int) {
  if get_block(edit memory, stream, size).offset != offset { panic("it should be at {offset}") }
}

fn check_wait(edit memory: Allocator, stream: Int, size: Int, event: Event) {
  if memory.allocate(stream, size) != :wait_for([event]) { panic("it should wait for {event}") }
}

fn all_but_the_last_stream_complete() {
  var memory = used_and_freed(users: 256, count: 2000)
  for stream in 0..255 { memory.complete(Event { stream, number: 2000 }) }

  last = Event { stream: 255, number: 2000 }
  check_wait(edit memory, 0, 512_000, last)
  memory.shrink(0) catch problem {
    if problem == Problem.must_complete([last]) {
      return check_offset(edit memory, 255, 512_000, 0)
    }
  }

  panic("the shrink should wait for {last}")
}

fn streams_complete_from_the_last() {
  var memory = used_and_freed(users: 256, count: 2000)
  for stream in reverse 1..256 { memory.complete(Event { stream, number: 2000 }) }
  memory.complete(Event { stream: 0, number: 1000 })
  check_offset(edit memory, 1, 256_000, 0)
  check_wait(edit memory, 1, 256, Event { stream: 0, number: 1001 })
}

// A busy machine can slow any one try, so this takes the quickest of a few.
fn time(job: fn() fails Problem) -> Duration {
  var quickest = 1h
  for _ in 0..3 {
    start = Clock.monotonic()
    job()
    quickest = min(quickest, Clock.monotonic() - start)
  }

  quickest
}

fn check_time(name: Str, job: fn() fails Problem) {
  taken = time(job)
  Console.print("{name}: {taken.ms()} ms")
  if taken > 5s { panic("that should take a few seconds at most") }
}

fn main() {
  check_time("all but the last stream complete", all_but_the_last_stream_complete)
  check_time("streams complete from the last", streams_complete_from_the_last)
}
