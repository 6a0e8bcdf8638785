// Tracks which work must already have happened when each stream's next work starts.

import ./clocks { ClockTable }
import ./snapshots { Snapshot }

// The end of one piece of work. Each stream numbers its work from 1.
pub data Event { stream: Int, number: Int }

// A stream's clock as a wait left it, which holds for its work from number `first` on.
pub data Epoch { first: Int, clock: List<Int> }

pub type Timeline {
  pub readonly streams: Size,

  // Row s is the work that ends before stream s starts anything more. One more row, at the end, is
  // the work that has finished, and every other row covers it. A row that has some work also has
  // all that this work waited for.
  known: ClockTable,

  // For each stream, oldest first, the epochs in which no work has finished yet.
  pub readonly epochs: List<Deque<Epoch>>,
}
  claim is_orderly(@streams, @known, @epochs)

// No clock has work that hasn't been queued, and every stream comes after the finished work.
pub spec fn is_orderly(streams: Int, known: ClockTable, epochs: [Deque<Epoch>]) -> Bool {
  known.streams == streams
    and epochs.size == streams
    and (every row in 0..=streams, lane in 0..streams {
      0 <= known.at(streams, lane) <= known.at(row, lane) <= known.at(lane, lane)
    })
    and every stream in 0..streams, epoch in epochs[stream] {
      epoch.clock.size == streams
        and every lane in 0..streams { epoch.clock[lane] <= known.at(lane, lane) }
    }
}

// A counter of a stream's clock, or of the finished work's if `row` is the number of streams.
pub spec fn Timeline.count(self, row: Int, lane: Int) -> Int { @known.at(row, lane) }

// How much work a stream has queued.
pub spec fn Timeline.queued(self, stream: Int) -> Int { @count(stream, stream) }

// Whether a snapshot has the next work of this stream.
pub spec fn Timeline.has_moved_on(self, stream: Int, snapshot: Snapshot) -> Bool {
  snapshot.count(stream) > @queued(stream)
}

pub spec fn Timeline.is_finished_in(self, snapshot: Snapshot) -> Bool {
  every lane in 0..@streams { @count(@streams, lane) <= snapshot.count(lane) }
}

// Whether the snapshot bears out every clock: it has the finished work, and if it has some other
// work, it has all that this comes after.
pub spec fn Timeline.agrees_with(self, snapshot: Snapshot) -> Bool {
  @is_finished_in(snapshot) and every stream in 0..@streams {
    (if @has_moved_on(stream, snapshot) {
      every lane in 0..@streams { @count(stream, lane) <= snapshot.count(lane) }
    })
      and every epoch in @epochs[stream] {
        if epoch.first <= snapshot.count(stream) { snapshot.covers(epoch.clock) }
      }
  }
}

pub fn Timeline.new(streams: Size) -> Timeline {
  claim result.streams == streams and every stream in 0..streams { result.queued(stream) == 0 }
  claim every snapshot: Snapshot { result.agrees_with(snapshot) }

  Timeline {
    streams,
    known: ClockTable(streams, streams + 1),
    epochs: List.filled(streams, Deque<Epoch>()),
  }
}

// Starts from the clocks that the packed engine hands over.
pub fn Timeline.of(take known: ClockTable, take epochs: List<Deque<Epoch>>) -> Timeline {
  proved require is_orderly(known.streams, known, epochs)
  claim result.streams == known.streams
  claim every row: Int, lane: Int { result.count(row, lane) == known.at(row, lane) }
  claim identical(result.epochs, epochs)

  Timeline { streams: known.streams, known, epochs }
}

// The work that ends before whatever is queued next on `stream`.
pub fn Timeline.clock(self, stream: Int) -> [Int] { @known.row(stream) }

pub fn Timeline.finished(self) -> [Int] { @known.row(@streams) }

pub fn Timeline.has_stream(self, stream: Int) -> Bool { 0 <= stream < @streams }

pub fn Timeline.has_event(self, event: Event) -> Bool {
  @has_stream(event.stream) and 1 <= event.number <= @clock(event.stream)[event.stream]
}

// Queues one piece of work.
pub fn Timeline.submit(edit self, stream: Int) -> Event {
  proved require @has_stream(stream)
  claim result.stream == stream and result.number == (old self).queued(stream) + 1
  claim @streams == old @streams
  claim every lane in 0..@streams {
    @queued(lane) == (old self).queued(lane) + Int(lane == stream)
  }

  claim every snapshot: Snapshot {
    if (old self).agrees_with(snapshot) { @agrees_with(snapshot) }
  }

  number = @clock(stream)[stream] + 1
  @known.set(stream, stream, number)
  Event { stream, number }
}

// Orders the stream's later work after the event, and after all that the event comes after.
pub fn Timeline.wait(edit self, stream: Int, event: Event) {
  proved require @has_stream(stream) and @has_event(event)
  claim @streams == old @streams
  claim every lane in 0..@streams { @queued(lane) == (old self).queued(lane) }
  claim every snapshot: Snapshot {
    if (old self).agrees_with(snapshot)
        and (snapshot.has(event) or not @has_moved_on(stream, snapshot)) {
      @agrees_with(snapshot)
    }
  }

  if event.number <= @clock(stream)[event.stream] { return }
  @known.set(stream, event.stream, event.number)
  if epoch_of(@epochs[event.stream], event.number) is some(epoch) {
    @known.merge_into(stream, epoch.clock)
  }

  clock = @known.row(stream)
  first = clock[stream] + 1
  if edit @epochs[stream].last() is some(latest) and latest.first == first {
    latest.clock.copy_from(clock)
  } else {
    @epochs[stream].push_back(Epoch { first, clock: copy clock })
  }
}

// Marks the event as finished, along with all that it comes after.
pub fn Timeline.complete(edit self, event: Event) {
  proved require @has_event(event)
  claim @streams == old @streams
  claim every lane in 0..@streams { @queued(lane) == (old self).queued(lane) }
  claim every snapshot: Snapshot {
    if (old self).agrees_with(snapshot) and snapshot.has(event) { @agrees_with(snapshot) }
  }

  if epoch_of(@epochs[event.stream], event.number) is some(epoch) {
    for stream, number in epoch.clock { finish(edit @known, Event { stream, number }) }
  }

  finish(edit @known, event)

  // Once any of an epoch's work has finished, so has all that's in its clock.
  finished = @known.row(@streams)
  for stream in 0..@streams {
    edit epochs = @epochs[stream]
    while epochs.first() is some(oldest) and oldest.first <= finished[stream] { epochs.pop_front() }
  }
}

// The fewest events that `stream` has to wait for to come after all the work in `needed`.
pub fn Timeline.missing(self, stream: Int, needed: [Int]) -> List<Event> {
  @beyond(@clock(stream), needed)
}

// The fewest events that have to complete for all the work in `needed` to have finished.
pub fn Timeline.unfinished(self, needed: [Int]) -> List<Event> { @beyond(@finished(), needed) }

// The work in `needed` that isn't in `known`, less any that the rest comes after.
fn Timeline.beyond(self, known: [Int], needed: [Int]) -> List<Event> {
  var events = List<Event>()
  for stream, number in needed {
    if number > known[stream] { events.push(Event { stream, number }) }
  }

  events.filter(event => not events.any(later => later != event and @has_waited_for(later, event)))
}

// Whether `later` comes after `earlier`, which is unfinished work on another stream.
fn Timeline.has_waited_for(self, later: Event, earlier: Event) -> Bool {
  epoch_of(@epochs[later.stream], later.number) is some(epoch)
    and epoch.clock[earlier.stream] >= earlier.number
}

fn finish(edit known: ClockTable, event: Event) {
  spec last = old known.streams
  proved require every row in 0..=last {
    known.at(last, event.stream) <= known.at(row, event.stream)
  }

  claim known.streams == last
  claim every row in 0..=last, lane in 0..last {
    known.at(row, lane)
      == if lane == event.stream {
        max((old known).at(row, lane), event.number)
      } else {
        (old known).at(row, lane)
      }
  }

  if event.number <= known.row(known.streams)[event.stream] { return }
  for row in 0..known.streams + 1 {
    invariant every other in 0..=last, lane in 0..last {
      known.at(other, lane)
        == if lane == event.stream and other < row {
          max((old known).at(other, lane), event.number)
        } else {
          (old known).at(other, lane)
        }
    }

    known.set(row, event.stream, max(known.row(row)[event.stream], event.number))
  }
}

// The epoch that a stream's work was queued in, or none if all that it waited for has finished.
fn epoch_of(epochs: Deque<Epoch>, number: Int) -> read Epoch? {
  claim if result is some(epoch) { epoch.first <= number and epochs.items().has(epoch) }

  var low = 0, high = epochs.size
  while low < high {
    middle = low + (high - low) / 2
    if epochs[middle].first <= number { low = middle + 1 } else { high = middle }
  }

  epochs.get(low - 1)
}
