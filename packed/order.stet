// Does timeline.stet's job in stamps: it tracks which work must already have happened when each
// stream's next work starts.

import ../clocks { ClockTable }
import ../snapshots { Snapshot }
import ../timeline { Epoch, Event, Timeline }
import ./stamps { Stamp, Stamps, Stream, max_stamp, max_streams }

// Old epochs are looked for whenever a stream has a multiple of this many.
const epochs_between_sweeps = 16

// Each stream's stamp with a count of 0.
const no_work: Stamps = [0, 1, 2, 3, 4, 5, 6, 7]

pub type Order {
  pub readonly streams: Size,

  // For each stream, the work that ends before it starts anything more. A clock that has some work
  // also has all that this work waited for. The streams that don't exist come after everything.
  known: [Stamps; max_streams],

  // The work that's known to be complete. Work that every stream has waited for may still be
  // running, so it isn't here.
  pub readonly finished: Stamps = no_work,

  // A stamp counts its stream's work from here.
  pub readonly bases: [Int; max_streams] = [0; max_streams],

  // For each stream, oldest first, its clock as each wait left it. The stream's own lane has the
  // first work that came after the wait.
  epochs: List<Deque<Stamps>>,
}
  claim 1 <= @streams <= max_streams and @epochs.size == @streams
  claim every base in @bases { base >= 0 }
  claim every stream in @streams..max_streams, lane in 0..max_streams {
    @known[stream][lane] == max_stamp
  }

  // Every stream comes after the finished work.
  claim stamps.is_full_clock(@finished)
  claim every stream in 0..@streams, lane in 0..max_streams {
    @finished[lane] <= @known[stream][lane]
  }

  // No clock has work that hasn't been queued.
  claim every stream in 0..@streams {
    stamps.is_full_clock(@known[stream]) and is_queued(@known[stream], @known)
  }
  claim every stream in 0..@streams, epoch in @epochs[stream] { is_epoch(stream, epoch, @known) }

spec fn is_queued(clock: Stamps, known: [Stamps; max_streams]) -> Bool {
  every lane in 0..max_streams { clock[lane] <= known[lane][lane] }
}

spec fn is_epoch(stream: Int, epoch: Stamps, known: [Stamps; max_streams]) -> Bool {
  stamps.is_clock(epoch) and every lane in 0..max_streams {
    epoch[lane] <= known[lane][lane] + if lane == stream { max_streams } else { 0 }
  }
}

// The number of the work that a lane's stamp stands for.
pub spec fn Order.number(self, lane: Stream, stamp: Int) -> Int {
  @bases[lane] + stamp / max_streams
}

// Whether a snapshot has all the work in a clock.
pub spec fn Order.is_within(self, clock: Stamps, snapshot: Snapshot) -> Bool {
  every lane in 0..@streams { @number(lane, clock[lane]) <= snapshot.count(lane) }
}

// These three mean what a Timeline's do.
pub spec fn Order.queued(self, stream: Stream) -> Int { @number(stream, @known[stream][stream]) }

pub spec fn Order.has_moved_on(self, stream: Stream, snapshot: Snapshot) -> Bool {
  snapshot.count(stream) > @queued(stream)
}

pub spec fn Order.agrees_with(self, snapshot: Snapshot) -> Bool {
  @is_within(@finished, snapshot) and every stream in 0..@streams {
    (if @has_moved_on(stream, snapshot) { @is_within(@known[stream], snapshot) })
      and every epoch in @epochs[stream] {
        if @number(stream, epoch[stream]) <= snapshot.count(stream) { @is_within(epoch, snapshot) }
      }
  }
}

// Whether a snapshot has a stamp's work.
pub spec fn Order.has_happened(self, stamp: Stamp, snapshot: Snapshot) -> Bool {
  stream = Int(stamp) % max_streams
  @number(stream, stamp) <= snapshot.count(stream)
}

pub spec fn Order.is_pending(self, stamp: Stamp, snapshot: Snapshot) -> Bool {
  stamp % max_streams < @streams and not @has_happened(stamp, snapshot)
}

pub spec fn Order.has_stamp(self, stamp: Stamp) -> Bool {
  stream = Int(stamp) % max_streams
  stream < @streams and stamp <= @known[stream][stream]
}

pub fn Order.new(streams: Size) -> Order {
  require 1 <= streams <= max_streams
  claim result.streams == streams and every stream in 0..streams { result.queued(stream) == 0 }
  claim every snapshot: Snapshot { result.agrees_with(snapshot) }

  var known: [Stamps; max_streams] = [[max_stamp; max_streams]; max_streams]
  for stream in 0..streams { known[stream] = no_work }
  Order { streams, known, epochs: List.filled(streams, Deque<Stamps>()) }
}

// The work that ends before whatever is queued next on `stream`.
pub inline fn Order.clock(self, stream: Stream) -> Stamps { @known[stream] }

pub inline fn Order.event(self, stamp: Stamp) -> Event {
  stream = stamps.stream_of(stamp)
  Event { stream, number: @bases[stream] + Int(stamp) / max_streams }
}

// An event's stamp, or none if it hasn't been queued.
pub inline fn Order.stamp(self, event: Event) -> Stamp? {
  claim (result is not none)
    == (0 <= event.stream < @streams and 1 <= event.number <= @queued(event.stream))
  claim if result is some(stamp) {
    @has_stamp(stamp)
      and stamp % max_streams == event.stream
      and @number(event.stream, stamp) == max(event.number, @bases[event.stream])
  }

  Event { stream, number } = event
  if not 0 <= stream < @streams or number < 1 { return none }
  count = number - @bases[stream]
  if count > Int(@known[stream][stream]) / max_streams { return none }
  i32(max(count, 0) * max_streams + stream)
}

// Queues one piece of work.
pub inline fn Order.submit(edit self, stream: Stream) -> Stamp {
  proved require stream < @streams
  claim @streams == old @streams and @bases == old @bases
  claim result % max_streams == stream and @number(stream, result) == @queued(stream)
  claim every lane in 0..@streams {
    @queued(lane) == (old self).queued(lane) + Int(lane == stream)
  }

  claim every snapshot: Snapshot {
    if (old self).agrees_with(snapshot) { @agrees_with(snapshot) }
  }

  stamp: Stamp = @known[stream][stream] + max_streams
  @known[stream] = stamps.merged(@known[stream], stamps.only(stamp))
  stamp
}

// Orders the stream's later work after a stamp, and after all that the stamp comes after.
pub simd fn Order.wait(edit self, stream: Stream, stamp: Stamp) {
  proved require stream < @streams and @has_stamp(stamp)
  claim @streams == old @streams and @bases == old @bases
  claim every lane in 0..@streams { @queued(lane) == (old self).queued(lane) }
  claim every snapshot: Snapshot {
    if (old self).agrees_with(snapshot)
        and (@has_happened(stamp, snapshot) or not @has_moved_on(stream, snapshot)) {
      @agrees_with(snapshot)
    }
  }

  before = @known[stream]
  if stamp <= before[stamps.stream_of(stamp)] { return }
  clock = stamps.merged(before, stamps.merged(@waited_for(stamp), stamps.only(stamp)))
  @known[stream] = clock
  prove every snapshot: Snapshot {
    if (old self).agrees_with(snapshot)
        and (old self).has_happened(stamp, snapshot)
        and (old self).has_moved_on(stream, snapshot) {
      (old self).is_within(clock, snapshot)
    }
  }

  first: Stamp = before[stream] + max_streams
  epoch = stamps.merged(clock, stamps.only(first))
  if edit @epochs[stream].last() is some(latest) and latest[stream] == first {
    latest = epoch
    return
  }

  @epochs[stream].push_back(epoch)
  prove every snapshot: Snapshot {
    if (old self).agrees_with(snapshot)
        and (@has_happened(stamp, snapshot) or not @has_moved_on(stream, snapshot)) {
      @agrees_with(snapshot)
    }
  }

  if @epochs[stream].size % epochs_between_sweeps == 0 {
    _ = @drop_epochs(stream, @finished[stream])
  }
}

// Marks a stamp as finished, along with all that it comes after.
pub simd fn Order.complete(edit self, stamp: Stamp) {
  proved require @has_stamp(stamp)
  claim @streams == old @streams and @bases == old @bases
  claim every lane in 0..@streams { @queued(lane) == (old self).queued(lane) }
  claim every snapshot: Snapshot {
    if (old self).agrees_with(snapshot) and @has_happened(stamp, snapshot) {
      @agrees_with(snapshot)
    }
  }

  finished = stamps.merged(@drop_epochs(stamps.stream_of(stamp), stamp), stamps.only(stamp))
  for stream in 0..max_streams {
    invariant every row in 0..max_streams, lane in 0..max_streams {
      @known[row][lane]
        == if row < stream {
          max((old @known)[row][lane], finished[lane])
        } else {
          (old @known)[row][lane]
        }
    }

    @known[stream] = stamps.merged(@known[stream], finished)
  }

  @finished = stamps.merged(@finished, finished)
}

// The fewest events that `stream` has to wait for to come after all the work in `needed`.
pub fn Order.missing(self, stream: Stream, needed: Stamps) -> List<Event> {
  @beyond(@known[stream], needed)
}

// The fewest events that have to complete for all the work in `needed` to have finished.
pub fn Order.unfinished(self, needed: Stamps) -> List<Event> { @beyond(@finished, needed) }

// The work in `needed` that isn't in `known`, less any that the rest comes after.
fn Order.beyond(self, known: Stamps, needed: Stamps) -> List<Event> {
  var left = stamps.beyond(known, needed)
  for lane, stamp in needed {
    if left[lane] == 0 { continue }
    left = stamps.beyond(@waited_for(stamp), left)
    left[lane] = stamp
  }

  left.filter(stamp => stamp != 0).map(stamp => @event(stamp))
}

// Recounts each stream's stamps from its finished work, and returns the stamps that this had.
pub fn Order.recount(edit self) -> Stamps {
  claim @streams == old @streams and stamps.is_full_clock(result)
  claim every lane in 0..@streams {
    @bases[lane] == (old self).number(lane, result[lane])
      and @queued(lane) == (old self).queued(lane)
  }

  claim every snapshot: Snapshot {
    if (old self).agrees_with(snapshot) {
      @agrees_with(snapshot) and (old self).is_within(result, snapshot)
    }
  }

  origin = @finished
  for stream in 0..@streams { _ = @drop_epochs(stream, origin[stream]) }
  @recount_clocks(origin)
  origin
}

fn Order.recount_clocks(edit self, origin: Stamps) {
  proved require origin == @finished
  claim @streams == old @streams
  claim every lane in 0..@streams {
    @bases[lane] == (old self).number(lane, origin[lane])
      and @queued(lane) == (old self).queued(lane)
  }

  claim every snapshot: Snapshot {
    if (old self).agrees_with(snapshot) { @agrees_with(snapshot) }
  }

  recount_known(edit @known, @streams, origin)
  recount_epochs(edit @epochs, origin)
  for lane in 0..max_streams { @bases[lane] += Int(origin[lane]) / max_streams }
  @finished = no_work
}

fn recount_known(edit known: [Stamps; max_streams], streams: Size, origin: Stamps) {
  spec before = old known
  proved require streams <= max_streams and stamps.is_full_clock(origin)
  claim every stream in 0..max_streams, lane in 0..max_streams {
    known[stream][lane]
      == before[stream][lane] - if stream < streams { origin[lane] - lane } else { 0 }
  }

  for stream in 0..streams {
    for lane in 0..max_streams { known[stream][lane] -= origin[lane] - i32(lane) }
  }
}

fn recount_epochs(edit epochs: [Deque<Stamps>], origin: Stamps) {
  claim every stream in 0..epochs.size {
    is_recounted(epochs[stream], (old epochs)[stream], origin)
  }

  for stream in 0..epochs.size {
    edit queue = epochs[stream]
    for index in 0..queue.size {
      invariant every done in 0..index {
        stamps.is_recounted(queue[done], (old epochs)[stream][done], origin)
      }

      invariant every rest in index..queue.size { queue[rest] == (old epochs)[stream][rest] }

      stamps.recount(edit queue[index], origin)
    }
  }
}

spec fn is_recounted(after: Deque<Stamps>, before: Deque<Stamps>, origin: Stamps) -> Bool {
  after.size == before.size
    and every index in 0..after.size { stamps.is_recounted(after[index], before[index], origin) }
}

// A clock in the general form, with a number for each stream.
pub fn Order.numbers(self, clock: Stamps) -> List<Int> {
  claim result.size == @streams
  claim every lane in 0..@streams { result[lane] == @number(lane, clock[lane]) }

  List.filled_by(@streams, stream => @bases[stream] + Int(clock[stream]) / max_streams)
}

// The same order in the general form.
pub fn Order.hand_over(self) -> Timeline {
  claim result.streams == @streams
  claim every stream in 0..@streams { result.queued(stream) == @queued(stream) }
  claim every snapshot: Snapshot {
    if @agrees_with(snapshot) { result.agrees_with(snapshot) }
  }

  var known = ClockTable(@streams, @streams + 1), epochs = List<Deque<Epoch>>()
  known.set_row(@streams, @numbers(@finished))
  for stream in 0..@streams {
    invariant known.streams == @streams and epochs.size == stream
    invariant every lane in 0..@streams {
      known.at(@streams, lane) == @number(lane, @finished[lane])
    }

    invariant every row in 0..stream, lane in 0..@streams {
      known.at(row, lane) == @number(lane, @known[row][lane])
    }

    invariant every row in 0..stream { @are_handed_over(row, epochs[row]) }

    known.set_row(stream, @numbers(@known[stream]))
    epochs.push(@hand_over_epochs(stream))
  }

  Timeline.of(known, epochs)
}

spec fn Order.are_handed_over(self, stream: Stream, handed: Deque<Epoch>) -> Bool {
  stream < @streams and handed.size == @epochs[stream].size and every index in 0..handed.size {
    @is_handed_over(stream, @epochs[stream][index], handed[index])
  }
}

spec fn Order.is_handed_over(self, stream: Stream, epoch: Stamps, handed: Epoch) -> Bool {
  handed.first == @number(stream, epoch[stream])
    and handed.clock.size == @streams
    and every lane in 0..@streams {
      handed.clock[lane] == @number(lane, epoch[lane]) - Int(lane == stream)
    }
}

fn Order.hand_over_epochs(self, stream: Stream) -> Deque<Epoch> {
  claim @are_handed_over(stream, result)

  var handed = Deque<Epoch>()
  for index, epoch in @epochs[stream] {
    invariant handed.size == index

    var clock = @numbers(epoch)
    first = clock[stream]
    clock[stream] = first - 1
    handed.push_back(Epoch { first, clock })
  }

  handed
}

// The work that a stamp's stream had waited for by then, perhaps without what has finished.
inline fn Order.waited_for(self, stamp: Stamp) -> Stamps {
  spec own = Int(stamp) % max_streams
  claim result == stamps.nothing or (result[own] <= stamp and @epochs[own].items().has(result))

  stream = stamps.stream_of(stamp)
  epochs = @epochs[stream]
  latest = epochs.last() else return stamps.nothing
  if latest[stream] <= stamp { return latest }

  var low = 0, high = epochs.size - 1
  while low < high {
    middle = low + (high - low) / 2
    if epochs[middle][stream] <= stamp { low = middle + 1 } else { high = middle }
  }

  if low > 0 { epochs[low - 1] } else { stamps.nothing }
}

// Drops a stream's epochs that began by `stamp`, and returns the last of them.
inline fn Order.drop_epochs(edit self, stream: Stream, stamp: Stamp) -> Stamps {
  claim @streams == old @streams and @bases == old @bases
  claim @known == old @known and stream < @streams
  claim result == stamps.nothing
    or (result[stream] <= stamp and (old @epochs)[stream].items().has(result))
  claim every snapshot: Snapshot {
    if (old self).agrees_with(snapshot) { @agrees_with(snapshot) }
  }

  claim every other in 0..@streams, epoch in @epochs[other] {
    (old @epochs)[other].items().has(epoch)
  }

  edit epochs = @epochs[stream]
  var last = stamps.nothing
  while epochs.first() is some(oldest) and oldest[stream] <= stamp {
    last = oldest
    epochs.pop_front()
  }

  last
}
