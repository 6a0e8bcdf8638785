// Does timeline.stet's job in stamps: it tracks which work must already have happened when each
// stream's next work starts.

import ../timeline { Event, Timeline }
import ./stamps { Stamp, Stamps, Stream, max_stamp, max_streams }

// Old epochs are looked for whenever a stream has a multiple of this many.
const epochs_between_sweeps = 16

pub type Order {
  pub readonly streams: Size,

  // For each stream, the work that ends before it starts anything more. A clock that has some work
  // also has all that this work waited for. The streams that don't exist come after everything.
  known: [Stamps; max_streams],

  // A stamp counts its stream's work from here.
  bases: [Int; max_streams] = [0; max_streams],

  // For each stream, oldest first, its clock as each wait left it. The stream's own lane has the
  // first work that came after the wait.
  epochs: List<Deque<Stamps>>,
}

pub fn Order.new(streams: Size) -> Order {
  require streams <= max_streams

  var known: [Stamps; max_streams] = [[max_stamp; max_streams]; max_streams]
  for stream in 0..streams {
    for lane in 0..max_streams { known[stream][lane] = i32(lane) }
  }

  Order { streams, known, epochs: List.filled(streams, Deque<Stamps>()) }
}

// The work that ends before whatever is queued next on `stream`.
pub inline fn Order.clock(self, stream: Stream) -> Stamps { @known[stream] }

// The work that every stream comes after. It's as good as finished, since it can hold up nothing.
pub inline fn Order.settled(self) -> Stamps {
  var least = @known[0]
  for stream in 1..max_streams {
    for lane in 0..max_streams { least[lane] = min(least[lane], @known[stream][lane]) }
  }

  least
}

pub inline fn Order.event(self, stamp: Stamp) -> Event {
  stream = stamps.stream_of(stamp)
  Event { stream, number: @bases[stream] + Int(stamp) / max_streams }
}

// An event's stamp, or none if it hasn't been queued.
pub inline fn Order.stamp(self, event: Event) -> Stamp? {
  Event { stream, number } = event
  if not 0 <= stream < @streams or number < 1 { return none }
  count = number - @bases[stream]
  if count > Int(@known[stream][stream]) / max_streams { return none }
  i32(max(count, 0) * max_streams + stream)
}

// Queues one piece of work.
pub inline fn Order.submit(edit self, stream: Stream) -> Stamp {
  stamp: Stamp = @known[stream][stream] + max_streams
  @known[stream] = stamps.merged(@known[stream], stamps.only(stamp))
  stamp
}

// Orders the stream's later work after a stamp, and after all that the stamp comes after.
pub simd fn Order.wait(edit self, stream: Stream, stamp: Stamp) {
  before = @known[stream]
  if stamp <= before[stamps.stream_of(stamp)] { return }
  clock = stamps.merged(before, stamps.merged(@waited_for(stamp), stamps.only(stamp)))
  @known[stream] = clock

  first: Stamp = before[stream] + max_streams
  epoch = stamps.merged(clock, stamps.only(first))
  if edit @epochs[stream].last() is some(latest) and latest[stream] == first {
    latest = epoch
    return
  }

  @epochs[stream].push_back(epoch)
  if @epochs[stream].size % epochs_between_sweeps == 0 {
    _ = @drop_epochs(stream, @settled()[stream])
  }
}

// Orders every stream's later work after a stamp, and after all that the stamp comes after.
pub simd fn Order.complete(edit self, stamp: Stamp) {
  finished = stamps.merged(@drop_epochs(stamps.stream_of(stamp), stamp), stamps.only(stamp))
  for stream in 0..max_streams { @known[stream] = stamps.merged(@known[stream], finished) }
}

// The fewest events that `stream` has to wait for to come after all the work in `needed`.
pub fn Order.missing(self, stream: Stream, needed: Stamps) -> List<Event> {
  var left = stamps.beyond(@known[stream], needed)
  for lane, stamp in needed {
    if left[lane] == 0 { continue }
    left = stamps.beyond(@waited_for(stamp), left)
    left[lane] = stamp
  }

  left.filter(stamp => stamp != 0).map(stamp => @event(stamp))
}

// Counts each stream's stamps from its settled work, and returns the stamps that this had.
pub fn Order.rebase(edit self) -> Stamps {
  origin = @settled()
  for stream in 0..@streams {
    @bases[stream] = @event(origin[stream]).number
    _ = @drop_epochs(stream, origin[stream])
    for index in 0..@epochs[stream].size { stamps.rebase(edit @epochs[stream][index], origin) }
    stamps.rebase(edit @known[stream], origin)
    for lane in 0..max_streams { @known[stream][lane] |= i32(lane) }
  }

  origin
}

// A clock in the general form, with a number for each stream.
pub fn Order.numbers(self, clock: Stamps) -> List<Int> {
  List.filled_by(@streams, stream => @bases[stream] + Int(clock[stream]) / max_streams)
}

// The same order in the general form, with the settled work as finished.
pub fn Order.widened(self) -> Timeline {
  var wide = Timeline(@streams)
  for stream in 0..@streams {
    for epoch in @epochs[stream] {
      var clock = @numbers(epoch)
      clock[stream] -= 1
      wide.resume(stream, clock)
    }

    wide.resume(stream, @numbers(@known[stream]))
  }

  for stream, number in @numbers(@settled()) { wide.complete(Event { stream, number }) }
  wide
}

// The work that a stamp's stream had waited for by then, perhaps without what's settled.
inline fn Order.waited_for(self, stamp: Stamp) -> Stamps {
  stream = stamps.stream_of(stamp)
  epochs = @epochs[stream]
  latest = epochs.last() else return stamps.nothing
  if latest[stream] <= stamp { return latest }

  var low = 0, high = epochs.size - 1
  while low < high {
    middle = low + (high - low) / 2
    if epochs[middle][stream] <= stamp { low = middle + 1 } else { high = middle }
  }

  if low > 0 { epochs[low - 1] } else { stamps.nothing }
}

// Drops a stream's epochs that began by `stamp`, and returns the last of them.
inline fn Order.drop_epochs(edit self, stream: Stream, stamp: Stamp) -> Stamps {
  edit epochs = @epochs[stream]
  var last = stamps.nothing
  while epochs.first() is some(oldest) and oldest[stream] <= stamp {
    last = oldest
    epochs.pop_front()
  }

  last
}
