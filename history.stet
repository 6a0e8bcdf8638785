// The proofs' record of what the caller has reported. It has no clocks and forgets nothing, so it
// says what's safe without an engine's help. None of this is compiled.

import ./slots { Block }
import ./snapshots { Snapshot }
import ./timeline { Event }

pub spec data Work { stream: Int, number: Int, blocks: List<Block> }

// After its first `queued` pieces of work, the stream starts no more until the event has happened.
pub spec data Wait { stream: Int, queued: Int, event: Event }

pub spec data History {
  streams: Int,
  work: List<Work> = [],
  waits: List<Wait> = [],
  completions: List<Event> = [],
}

pub spec fn History.queued(self, stream: Int) -> Int { @work.count(work => work.stream == stream) }

pub spec fn History.has_event(self, event: Event) -> Bool {
  0 <= event.stream < @streams and 1 <= event.number <= @queued(event.stream)
}

pub spec fn History.with_work(self, stream: Int, blocks: [Block]) -> History {
  History { ..self, work: @work + [Work { stream, number: @queued(stream) + 1, blocks }] }
}

pub spec fn History.with_wait(self, stream: Int, event: Event) -> History {
  History { ..self, waits: @waits + [Wait { stream, queued: @queued(stream), event }] }
}

pub spec fn History.with_completion(self, event: Event) -> History {
  claim every snapshot: Snapshot {
    if result.leads_to(snapshot) { @leads_to(snapshot) and snapshot.has(event) }
  }

  History { ..self, completions: @completions + [event] }
}

// Whether the streams could be at a snapshot, now or later. It has every event that has happened,
// and no stream has gone past a wait that isn't over.
pub spec fn History.leads_to(self, snapshot: Snapshot) -> Bool {
  (every event in @completions { snapshot.has(event) }) and every wait in @waits {
    snapshot.count(wait.stream) <= wait.queued or snapshot.has(wait.event)
  }
}

// Whether they could, and the snapshot has the next work of this stream.
pub spec fn History.lets_run(self, stream: Int, snapshot: Snapshot) -> Bool {
  @leads_to(snapshot) and snapshot.count(stream) > @queued(stream)
}

pub spec fn History.has_used(self, block: Block) -> Bool {
  any work in @work { work.blocks.has(block) }
}

// Whether a snapshot lacks some of the work that uses a block, which may have been freed since.
pub spec fn History.is_busy(self, block: Block, snapshot: Snapshot) -> Bool {
  any work in @work {
    work.blocks.has(block) and work.number > snapshot.count(work.stream)
  }
}

// Whether a stream's next work could run before some use that a block's bytes had as part of
// another buffer. This is the harm that the allocator is there to prevent.
pub spec fn History.could_overtake(self, stream: Int, block: Block) -> Bool {
  any other: Block, offset: Int, snapshot: Snapshot {
    not block.continues(other)
      and other.has(offset)
      and block.has(offset)
      and @lets_run(stream, snapshot)
      and @is_busy(other, snapshot)
  }
}

// Whether some use that a byte has had could still be running, or be yet to run. Giving it back
// then is the other harm.
pub spec fn History.could_touch(self, offset: Int) -> Bool {
  any used: Block, snapshot: Snapshot {
    used.has(offset) and @leads_to(snapshot) and @is_busy(used, snapshot)
  }
}

// Tries the definitions above on three streams, since a slip in one could make anything look safe.
pub proof fn only_the_right_wait_helps(used: Block, block: Block) {
  spec (first, second) = (Event { stream: 0, number: 1 }, Event { stream: 0, number: 2 })
  spec busy = History { streams: 3 }.with_work(0, []).with_work(0, [used])

  require not block.continues(used) and used.has(0) and block.has(0)

  // Another stream could overtake the use, even after a wait or a completion that falls short, or
  // a wait by a third stream.
  claim busy.could_overtake(1, block)
  claim busy.with_wait(1, first).could_overtake(1, block)
  claim busy.with_completion(first).could_overtake(1, block)
  claim busy.with_wait(2, second).could_overtake(1, block)

  // A wait doesn't hold back the work that was queued before it.
  claim busy.with_work(2, [])
    .with_wait(2, second)
    .with_wait(1, Event { stream: 2, number: 1 })
    .could_overtake(1, block)

  claim not busy.could_overtake(0, block)
  claim not busy.with_wait(1, second).could_overtake(1, block)
  claim not busy.with_completion(second).could_overtake(1, block)

  spec early = Snapshot { counts: [1, 1, 0] }
  spec third =
    busy.with_work(2, []).with_wait(2, second).with_wait(1, Event { stream: 2, number: 1 })
  prove busy.lets_run(1, early) and busy.is_busy(used, early)
  prove busy.with_wait(1, first).lets_run(1, early)
  prove busy.with_completion(first).lets_run(1, early)
  prove busy.with_wait(2, second).lets_run(1, early)
  prove third.lets_run(1, Snapshot { counts: [1, 1, 1] })
}

// The same for an extended block. Work on the bytes that it gained counts, and its own doesn't.
pub proof fn only_a_neighbors_work_counts(block: Block, neighbor: Block, larger: Block) {
  require larger.continues(block) and not block.has(1) and neighbor.offset == 1
  require block.has(0) and neighbor.has(1) and larger.has(1)

  claim not History { streams: 2 }.with_work(0, [block]).could_overtake(1, larger)
  claim History { streams: 2 }.with_work(0, [neighbor]).could_overtake(1, larger)

  spec (busy, early) =
    (History { streams: 2 }.with_work(0, [neighbor]), Snapshot { counts: [0, 1] })
  prove busy.lets_run(1, early) and busy.is_busy(neighbor, early)
}

// The same for giving a byte back, which no wait is enough for.
pub proof fn only_a_completion_helps(used: Block) {
  spec (first, second) = (Event { stream: 0, number: 1 }, Event { stream: 0, number: 2 })
  spec busy = History { streams: 2 }.with_work(0, []).with_work(0, [used])
  spec waited = busy.with_wait(1, second).with_work(1, [])

  require used.has(0)

  claim busy.with_completion(first).could_touch(0)
  claim waited.could_touch(0)
  claim not busy.with_completion(second).could_touch(0)
  claim not waited.with_completion(Event { stream: 1, number: 1 }).could_touch(0)

  spec early = Snapshot { counts: [1, 0] }
  prove busy.with_completion(first).leads_to(early) and busy.is_busy(used, early)
  prove waited.leads_to(early) and waited.is_busy(used, early)
}
