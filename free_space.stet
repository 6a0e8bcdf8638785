// The region's free bytes, as pieces. Each has a restriction, which is a clock of the unfinished
// work that may still touch it.
//
// Neighbors become one piece as soon as their restrictions are equal. Merging any others would make
// a stream wait for bytes that are safe for it, so those stay apart until a block spans them.

import ./clocks { ClockTable }
import ./runs { Piece, RunTree }
import ./timeline { Event, Timeline }
import ./waitlists { Waitlists }

pub type FreeSpace {
  streams: Size,

  // View s has the pieces that are safe for stream s, and one more view, at the end, has them all.
  tree: RunTree,

  // A piece is on the waitlist for each counter of its restriction that isn't 0.
  restrictions: ClockTable,
  waitlists: Waitlists,

  // Each stream's clock as of its last wait, so that the next one only looks at what's new.
  seen: ClockTable,
  is_open: List<Bool>,  // Scratch space, with an item for each view.
}

// Starts with the whole region free, and safe for every stream.
pub fn FreeSpace.new(capacity: Size, timeline: Timeline) -> FreeSpace {
  var space = FreeSpace.empty(capacity, timeline)
  if capacity > 0 {
    space.add(0, capacity, List.filled(timeline.streams, 0), timeline)
  }

  space
}

// Starts with nothing free.
pub fn FreeSpace.empty(capacity: Size, timeline: Timeline) -> FreeSpace {
  streams = timeline.streams
  var space = FreeSpace {
    streams,
    tree: RunTree(capacity, streams + 1),
    restrictions: ClockTable(streams),
    waitlists: Waitlists(streams),
    seen: ClockTable(streams, streams),
    is_open: List.filled(streams + 1, true),
  }

  space.after_completion(timeline)
  space
}

// Frees some bytes, which the work in `uses` may still touch.
pub fn FreeSpace.add(edit self, start: Int, end: Int, uses: [Int], timeline: Timeline) {
  find_views(uses, timeline, edit @is_open)
  piece = @tree.insert(start, end, @is_open)
  @restrictions.grow_to(piece + 1)
  for stream, number in uses {
    is_pending = number > timeline.finished()[stream]
    @restrictions.set(piece, stream, if is_pending { number } else { 0 })
    if is_pending { @waitlists.add(piece, Event { stream, number }) }
  }

  @merge_with_equals(piece)
}

// Takes the lowest `size` bytes in a row that are safe for the stream, and returns their offset.
// Their restrictions are merged into `restriction`.
pub fn FreeSpace.take_safe(edit self, stream: Int, size: Int, edit restriction: [Int]) -> Int? {
  start = try @tree.find(stream, size)
  var at = start
  while at < start + size {
    piece = @tree.piece_at(at)
    clocks.merge(edit restriction, @restrictions.row(piece))
    at = @tree.end(piece)
    if at <= start + size { @remove(piece) } else { @tree.set_start(piece, start + size) }
  }

  start
}

// Looks for `size` free bytes in a row, safe or not, at or after `from` if it can, and returns
// their merged restrictions.
pub fn FreeSpace.restriction_of_run(self, size: Int, from: Int) -> List<Int>? {
  start = try (@tree.find_from(@streams, size, from) else @tree.find(@streams, size))
  var restriction = List.filled(@streams, 0), piece = @tree.piece_at(start)
  loop {
    clocks.merge(edit restriction, @restrictions.row(piece))
    if @tree.end(piece) >= start + size { return restriction }
    piece = @tree.after(piece) else panic("a run has no gaps")
  }
}

// Opens to a stream the pieces that its latest wait made safe.
pub fn FreeSpace.after_wait(edit self, stream: Int, timeline: Timeline) {
  for other, number in timeline.clock(stream) {
    seen = @seen.row(stream)[other]
    @seen.set(stream, other, number)
    if other == stream { continue }
    @waitlists.each(other, seen, number, piece => {
      find_views(@restrictions.row(piece), timeline, edit @is_open)
      @tree.set_views(piece, @is_open)
    })
  }
}

// Drops the work that has finished from every restriction.
pub fn FreeSpace.after_completion(edit self, timeline: Timeline) {
  for stream, finished in timeline.finished() {
    while @waitlists.pop_finished(stream, finished) is some(piece) {
      @restrictions.set(piece, stream, 0)
      find_views(@restrictions.row(piece), timeline, edit @is_open)
      @tree.set_views(piece, @is_open)
      @merge_with_equals(piece)
    }
  }
}

// Of two pieces that merge, the higher one stays, since the tree knows a piece by its end.
fn FreeSpace.merge_with_equals(edit self, piece: Piece) {
  if @tree.before(piece) is some(lower) { @merge_if_equal(lower, piece) }
  if @tree.after(piece) is some(higher) { @merge_if_equal(piece, higher) }
}

fn FreeSpace.merge_if_equal(edit self, lower: Piece, higher: Piece) {
  if @restrictions.row(lower) != @restrictions.row(higher) { return }
  start = @tree.start(lower)
  @remove(lower)
  @tree.set_start(higher, start)
}

fn FreeSpace.remove(edit self, piece: Piece) {
  for stream, number in @restrictions.row(piece) {
    if number > 0 { @waitlists.remove(piece, Event { stream, number }) }
  }

  @tree.remove(piece)
}

// Works out which views have a piece. This is `clocks.covers` for every stream at once, but it
// skips the counters that restrict nobody, which are usually all but one or two.
fn find_views(restriction: [Int], timeline: Timeline, edit is_open: [Bool]) {
  is_open.fill(true)
  for other, number in restriction {
    if number <= timeline.finished()[other] { continue }
    for stream in 0..timeline.streams { is_open[stream] &= number <= timeline.clock(stream)[other] }
  }
}
