// Tracks which work must already have happened when each stream's next work starts.

import ./clocks { ClockTable }

// The end of one piece of work. Each stream numbers its work from 1.
pub data Event { stream: Int, number: Int }

// A stream's clock as a wait left it, which holds for its work from number `first` on.
type Epoch { first: Int, clock: List<Int> }

pub type Timeline {
  pub readonly streams: Size,

  // Row s is the work that ends before stream s starts anything more. One more row, at the end, is
  // the work that has finished, and every other row covers it. A row that has some work also has
  // all that this work waited for.
  known: ClockTable,

  // For each stream, oldest first, the epochs in which no work has finished yet.
  epochs: List<Deque<Epoch>>,
}

pub fn Timeline.new(streams: Size) -> Timeline {
  Timeline {
    streams,
    known: ClockTable(streams, streams + 1),
    epochs: List.filled(streams, Deque<Epoch>()),
  }
}

// The work that ends before whatever is queued next on `stream`.
pub fn Timeline.clock(self, stream: Int) -> [Int] { @known.row(stream) }

pub fn Timeline.finished(self) -> [Int] { @known.row(@streams) }

pub fn Timeline.has_stream(self, stream: Int) -> Bool { 0 <= stream < @streams }

pub fn Timeline.has_event(self, event: Event) -> Bool {
  @has_stream(event.stream) and 1 <= event.number <= @clock(event.stream)[event.stream]
}

// Queues one piece of work.
pub fn Timeline.submit(edit self, stream: Int) -> Event {
  edit clock = @known.row(stream)
  clock[stream] += 1
  Event { stream, number: clock[stream] }
}

// Orders the stream's later work after the event, and after all that the event comes after.
pub fn Timeline.wait(edit self, stream: Int, event: Event) {
  edit clock = @known.row(stream)
  if event.number <= clock[event.stream] { return }
  clock[event.stream] = event.number
  if epoch_of(@epochs[event.stream], event.number) is some(epoch) {
    clocks.merge(edit clock, epoch.clock)
  }

  @start_epoch(stream)
}

// Gives a stream the clock that it has had elsewhere, from its next work on. Its earlier clocks
// have to be given first.
pub fn Timeline.resume(edit self, stream: Int, clock: [Int]) {
  @known.row(stream).copy_from(clock)
  @start_epoch(stream)
}

fn Timeline.start_epoch(edit self, stream: Int) {
  clock = @known.row(stream)
  first = clock[stream] + 1
  if edit @epochs[stream].last() is some(latest) and latest.first == first {
    latest.clock.copy_from(clock)
  } else {
    @epochs[stream].push_back(Epoch { first, clock: copy clock })
  }
}

// Marks the event as finished, along with all that it comes after.
pub fn Timeline.complete(edit self, event: Event) {
  if epoch_of(@epochs[event.stream], event.number) is some(epoch) {
    for stream, number in epoch.clock { finish(edit @known, @streams, Event { stream, number }) }
  }

  finish(edit @known, @streams, event)

  // Once any of an epoch's work has finished, so has all that's in its clock.
  finished = @known.row(@streams)
  for stream in 0..@streams {
    edit epochs = @epochs[stream]
    while epochs.first() is some(oldest) and oldest.first <= finished[stream] { epochs.pop_front() }
  }
}

// The fewest events that `stream` has to wait for to come after all the work in `needed`.
pub fn Timeline.missing(self, stream: Int, needed: [Int]) -> List<Event> {
  var events = List<Event>()
  for other, number in needed {
    if number > @clock(stream)[other] { events.push(Event { stream: other, number }) }
  }

  events.filter(event => not events.any(later => later != event and @has_waited_for(later, event)))
}

// Whether `later` comes after `earlier`, which is unfinished work on another stream.
fn Timeline.has_waited_for(self, later: Event, earlier: Event) -> Bool {
  epoch_of(@epochs[later.stream], later.number) is some(epoch)
    and epoch.clock[earlier.stream] >= earlier.number
}

fn finish(edit known: ClockTable, streams: Size, event: Event) {
  if event.number <= known.row(streams)[event.stream] { return }
  for row in 0..=streams {
    edit clock = known.row(row)
    clock[event.stream] = max(clock[event.stream], event.number)
  }
}

// The epoch that a stream's work was queued in, or none if all that it waited for has finished.
fn epoch_of(epochs: Deque<Epoch>, number: Int) -> read Epoch? {
  var low = 0, high = epochs.size
  while low < high {
    middle = low + (high - low) / 2
    if epochs[middle].first <= number { low = middle + 1 } else { high = middle }
  }

  epochs.get(low - 1)
}
