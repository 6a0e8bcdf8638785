// The region's free bytes, as pieces. Each has a restriction, which is a clock of the unfinished
// work that may still touch it.
//
// Neighbors become one piece as soon as their restrictions are equal. Merging any others would make
// a stream wait for bytes that are safe for it, so those stay apart until a block spans them.

import ./clocks { ClockTable }
import ./runs { LockCount, Piece, RunTree }
import ./snapshots { Snapshot }
import ./timeline { Event, Timeline }
import ./waitlists { Waitlists }

pub type FreeSpace {
  pub readonly streams: Size,

  // View s has the pieces that are safe for stream s, and `whole_view` has them all.
  // A piece has a lock in view s for each counter of its restriction that s doesn't come after. So
  // a report only has to take off the locks of the counters that it covers.
  tree: RunTree,

  // A piece is on the waitlist for each counter of its restriction that isn't 0.
  restrictions: ClockTable,
  waitlists: Waitlists,

  // Row s says how much of stream s's work each other stream has waited for, though it may leave
  // out finished work. That's the timeline's column s, but a row is far quicker to read.
  seen: ClockTable,

  // Scratch space, for the locks that a piece is about to have and the pieces that a wait covers.
  locks: List<LockCount>,
  to_unlock: List<Piece>,
}
  claim @restrictions.streams == @streams

  // No two pieces share a byte.
  claim every piece: Piece, other: Piece, offset: Int {
    if @tree.is_in(piece, offset) and @tree.is_in(other, offset) { piece == other }
  }

pub spec fn FreeSpace.has(self, offset: Int) -> Bool {
  any piece: Piece { @tree.is_in(piece, offset) }
}

// Whether a byte is free, and its restriction has work that a snapshot lacks.
pub spec fn FreeSpace.is_held_up(self, offset: Int, snapshot: Snapshot) -> Bool {
  any piece: Piece {
    @tree.is_in(piece, offset) and not @restrictions.is_within(piece, snapshot)
  }
}

// Whether this has the same bytes as it had before, and has dropped no restriction but finished
// work.
pub spec fn FreeSpace.keeps(self, before: FreeSpace, timeline: Timeline) -> Bool {
  @streams == before.streams
    and (every offset: Int { @has(offset) == before.has(offset) })
    and every offset: Int, snapshot: Snapshot {
      if before.is_held_up(offset, snapshot) and timeline.is_finished_in(snapshot) {
        @is_held_up(offset, snapshot)
      }
    }
}

// The same, but with nothing dropped at all.
spec fn FreeSpace.keeps_all(self, before: FreeSpace) -> Bool {
  @streams == before.streams
    and (every offset: Int { @has(offset) == before.has(offset) })
    and every offset: Int, snapshot: Snapshot {
      if before.is_held_up(offset, snapshot) { @is_held_up(offset, snapshot) }
    }
}

// Starts with nothing free, before any work has been queued.
pub fn FreeSpace.new(streams: Size) -> FreeSpace {
  claim result.streams == streams and every offset: Int { not result.has(offset) }

  views = streams + 1
  FreeSpace {
    streams,
    tree: RunTree(views),
    restrictions: ClockTable(streams),
    waitlists: Waitlists(streams),
    seen: ClockTable(streams, streams),
    locks: List.filled(views, 0),
    to_unlock: [],
  }
}

// Starts with nothing free, but knows of a timeline's waits and completions so far.
pub fn FreeSpace.of(timeline: Timeline) -> FreeSpace {
  claim result.streams == timeline.streams and every offset: Int { not result.has(offset) }

  var space = FreeSpace(timeline.streams)
  space.waitlists.start_after(timeline.finished())
  for stream in 0..timeline.streams {
    for other, number in timeline.clock(stream) { space.seen.set(other, stream, number) }
  }

  space
}

// The view that has every piece. It comes after the streams' own, and is never locked.
pub fn FreeSpace.whole_view(self) -> Size { @streams }

// Frees some bytes, which the work in `uses` may still touch.
pub fn FreeSpace.add(edit self, start: Int, end: Int, uses: [Int], timeline: Timeline) {
  proved require uses.size == @streams and timeline.streams == @streams
  proved require every offset in start..end { not @has(offset) }
  claim @streams == old @streams
  claim every offset: Int {
    @has(offset) == ((old self).has(offset) or start <= offset < end)
  }

  claim every offset: Int, snapshot: Snapshot {
    if (old self).is_held_up(offset, snapshot) { @is_held_up(offset, snapshot) }
  }

  claim every offset in start..end, snapshot: Snapshot {
    if timeline.is_finished_in(snapshot) and not snapshot.covers(uses) {
      @is_held_up(offset, snapshot)
    }
  }

  @locks.fill(0)
  for stream, number in uses {
    if number <= timeline.finished()[stream] { continue }
    count_locks(edit @locks, Event { stream, number }, @seen, 1)
  }

  piece = @tree.insert(start, end, @locks)
  @restrictions.grow_to(piece + 1)
  for stream, number in uses {
    invariant every lane in 0..stream {
      @restrictions.at(piece, lane) == uses[lane] or uses[lane] <= timeline.count(@streams, lane)
    }

    is_pending = number > timeline.finished()[stream]
    @restrictions.set(piece, stream, if is_pending { number } else { 0 })
    if is_pending { @waitlists.add(piece, Event { stream, number }) }
  }

  @merge_with_equals(piece)
}

// Whether this is `before` less the bytes in `start..end`, whose restrictions are all in `taken`.
pub spec fn FreeSpace.lacks(self, before: FreeSpace, start: Int, end: Int, taken: [Int]) -> Bool {
  @streams == before.streams
    and (every offset in start..end { before.has(offset) })
    and (every offset: Int {
      @has(offset) == (before.has(offset) and not start <= offset < end)
    })
    and every offset: Int, snapshot: Snapshot {
      if before.is_held_up(offset, snapshot) {
        if start <= offset < end {
          not snapshot.covers(taken)
        } else {
          @is_held_up(offset, snapshot)
        }
      }
    }
}

// Takes the lowest `size` bytes in a row that are safe for the stream, and returns their offset.
// Their restrictions are merged into `restriction`.
pub fn FreeSpace.take_safe(edit self, stream: Int, size: Int, edit restriction: [Int]) -> Int? {
  claim @streams == old @streams
  claim if result is none { identical(self, old self) }
  claim if result is some(start) { @lacks(old self, start, start + size, restriction) }

  start = try @tree.find(stream, size)
  @take_run(start, start + size, edit restriction)
  start
}

// Takes free bytes that start where a piece does, and merges their restrictions into `restriction`.
pub fn FreeSpace.take_run(edit self, start: Int, end: Int, edit restriction: [Int]) {
  require start <= end
  claim @lacks(old self, start, end, restriction)

  var at = start
  while at < end {
    invariant start <= at <= end and @lacks(old self, start, at, restriction)

    piece = @tree.piece_at(at)
    if @tree.start(piece) != at or @tree.end(piece) <= at { panic("the run isn't free") }
    clocks.merge(edit restriction, @restrictions.row(piece))
    at = min(@tree.end(piece), end)
    if at == @tree.end(piece) { @remove(piece) } else { @tree.set_start(piece, at) }
  }
}

// The lowest end at which a view would have a run of `size` bytes, if the region grew from `end`.
pub fn FreeSpace.end_to_fit(self, view: Size, size: Int, end: Int) -> Int {
  if @tree.find(view, size) is none { @tree.start_of_run(view, end) + size } else { end }
}

// Where the free bytes after a block end, or `limit` if they reach it. The block ends at `start`.
pub fn FreeSpace.end_of_free(self, start: Int, limit: Int) -> Int {
  min(@tree.end_of_run(@whole_view(), start), limit)
}

// Where the free bytes at the region's end start.
pub fn FreeSpace.start_of_free(self, end: Int) -> Int { @tree.start_of_run(@whole_view(), end) }

// The same, for those whose work has all finished. They have equal restrictions, so they're one
// piece.
pub fn FreeSpace.start_of_idle(self, end: Int) -> Int {
  if @start_of_free(end) == end { return end }
  piece = @tree.piece_at(end - 1)
  if @restrictions.row(piece).all(number => number == 0) { @tree.start(piece) } else { end }
}

// Looks for `size` free bytes in a row, safe or not, at or after `from` if it can, and returns
// their merged restrictions.
pub fn FreeSpace.restriction_of_run(self, size: Int, from: Int) -> List<Int>? {
  start = try (@tree.find_from(@whole_view(), size, from) else @tree.find(@whole_view(), size))
  var restriction = List.filled(@streams, 0), piece = @tree.piece_at(start)
  loop {
    clocks.merge(edit restriction, @restrictions.row(piece))
    if @tree.end(piece) >= start + size { return restriction }
    piece = @tree.after(piece) else panic("a run has no gaps")
  }
}

// Takes off a stream's locks for the work that a wait has added to its clock, which was `before`.
pub fn FreeSpace.after_wait(edit self, stream: Int, before: [Int], timeline: Timeline) {
  claim @keeps(old self, timeline)

  for other, number in timeline.clock(stream) {
    invariant @tree.has_pieces_of(old @tree)

    if number == before[other] or other == stream { continue }
    @seen.set(other, stream, number)
    @to_unlock.clear()
    @waitlists.each(other, before[other], number, piece => @to_unlock.push(piece))
    @tree.unlock(@to_unlock, stream)
  }
}

// Drops the work that has finished from every restriction.
pub fn FreeSpace.after_completion(edit self, timeline: Timeline) {
  claim @keeps(old self, timeline)

  for stream, finished in timeline.finished() {
    invariant @keeps(old self, timeline)

    while @waitlists.pop_finished(stream, finished) is some(piece) {
      @drop_finished(piece, stream, timeline)
      @merge_with_equals(piece)
    }
  }
}

// The piece has just left the list for this stream's work. Any other finished work goes too, so
// that the tree is only updated once.
fn FreeSpace.drop_finished(edit self, piece: Piece, stream: Int, timeline: Timeline) {
  claim @keeps(old self, timeline)

  if @restrictions.row(piece)[stream] > timeline.finished()[stream] {
    panic("the work hasn't finished")
  }

  // If no work is left, neither is any lock, so there's no need to count them.
  is_idle = clocks.covers(timeline.finished(), @restrictions.row(piece))
  if is_idle { @locks.fill(0) } else { @locks.copy_from(@tree.locks_of(piece)) }
  for other, finished in timeline.finished() {
    event = Event { stream: other, number: @restrictions.row(piece)[other] }
    if not 0 < event.number <= finished { continue }
    if other != stream { @waitlists.remove(piece, event) }
    @restrictions.set(piece, other, 0)
    if not is_idle { count_locks(edit @locks, event, @seen, -1) }
  }

  @tree.set_locks(piece, @locks)
}

// Of two pieces that merge, the higher one stays, since the tree knows a piece by its end.
fn FreeSpace.merge_with_equals(edit self, piece: Piece) {
  claim @keeps_all(old self)

  if @tree.before(piece) is some(lower) { @merge_if_equal(lower, piece) }
  if @tree.after(piece) is some(higher) { @merge_if_equal(piece, higher) }
}

fn FreeSpace.merge_if_equal(edit self, lower: Piece, higher: Piece) {
  claim @keeps_all(old self)

  if @restrictions.row(lower) != @restrictions.row(higher) { return }
  start = @tree.start(lower)
  seam = @tree.end(lower)
  if seam != @tree.start(higher) or not start < seam < @tree.end(higher) {
    panic("the pieces don't touch")
  }

  @remove(lower)
  @tree.set_start(higher, start)
}

fn FreeSpace.remove(edit self, piece: Piece) {
  claim @streams == old @streams and identical(@restrictions, old @restrictions)
  claim every other: Piece {
    @tree.span(other) == if other == piece { (0, 0) } else { (old @tree).span(other) }
  }

  for stream, number in @restrictions.row(piece) {
    if number > 0 { @waitlists.remove(piece, Event { stream, number }) }
  }

  @tree.remove(piece)
}

// Adds `step`, which is 1 or -1, to the locks of each other stream that hasn't waited for an event.
simd fn count_locks(edit locks: [LockCount], event: Event, seen: ClockTable, step: LockCount) {
  (waited_for, own_locks) = (seen.row(event.stream), locks[event.stream])
  for stream, edit count in locks[..waited_for.size] {
    // This is at most the number of streams, so it can't wrap. A guard would double the time.
    count +%= if waited_for[stream] < event.number { step } else { 0 }
  }

  // A stream needn't wait for its own work. Putting its count back is quicker than skipping it.
  locks[event.stream] = own_locks
}
