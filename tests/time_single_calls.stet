// Checks that no call takes longer than the square of the number of streams allows, however many of
// them hold up a piece. Times mean little unless it's optimized, so test/time_single_calls.sh
// builds it.

import random
import streamalloc { Allocator, Event, Problem }
import ./helpers { get_block }

const streams = 1000

// For each pair of streams. The slowest calls take about a thirtieth of this.
const nanoseconds_allowed = 100

// A busy machine can slow any one try, so there are several.
fn check_time(edit memory: Allocator, call: fn(edit Allocator) fails Problem) {
  for _ in 0..5 {
    var trial = memory.duplicate()
    start = Clock.monotonic()
    call(edit trial)
    if (Clock.monotonic() - start).micros() * 1000 <= nanoseconds_allowed * streams * streams {
      memory = trial
      return
    }
  }

  panic("the call is too slow")
}

// Most of the streams use the region's only block. Each may first wait for some of the others, so
// one event can come after anything from none of the uses to all of them.
fn run_job(edit rng: random.Rng) {
  var memory = Allocator(1, streams), events = List<Event>()
  block = get_block(edit memory, 0, 1)
  var users = List.filled_by(streams, stream => stream)
  rng.shuffle(edit users)
  waits = rng.below(4)
  for stream in users[..rng.between(streams / 2, streams)] {
    for event in rng.sample(events.last_items(waits + 1), min(waits, events.size)) {
      memory.wait(stream, event)
    }

    events.push(memory.use(stream, [block]))
  }

  check_time(edit memory, trial => trial.free(block))
  for _ in 0..5 {
    (stream, event) = (rng.below(streams), events[rng.below(events.size)])
    check_time(edit memory, trial => {
      if trial.allocate(stream, 1) is :ready(again) { trial.free(again) }
    })

    check_time(edit memory, trial => {
      trial.shrink(0) catch :must_complete(_) {}
      trial.grow(trial.capacity_for(stream, 1).after_wait)
    })

    if rng.below(2) == 0 {
      check_time(edit memory, trial => trial.wait(stream, event))
    } else {
      check_time(edit memory, trial => trial.complete(event))
    }
  }
}

fn main() {
  var rng = random.new(1)
  for _ in 0..20 { run_job(edit rng) }
}
