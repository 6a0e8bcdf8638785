// For each unfinished piece of work, the free pieces of the region that it holds up. A wait or a
// completion then only has to look at the pieces that it could release.
//
// The lists are doubly linked, and a piece is on at most one list for each stream.

import ./runs { Piece }
import ./timeline { Event }

const no_piece = -1

type Link { previous: Piece = no_piece, next: Piece = no_piece }

// `heads[i]` starts the list for a stream's work number `first + i`. Later work holds up nothing.
type Queue { first: Int = 1, heads: Deque<Piece> = Deque() }

pub type Waitlists {
  queues: List<Queue>,
  links: List<Link>,  // Each piece has a row, with an item for each stream.
}

pub fn Waitlists.new(streams: Size) -> Waitlists {
  Waitlists { queues: List.filled(streams, Queue {}), links: [] }
}

// Skips the work that had finished before these lists were made, so that it needs no heads.
pub fn Waitlists.start_after(edit self, finished: [Int]) {
  require @links.is_empty()

  for stream, edit queue in @queues { queue.first = finished[stream] + 1 }
}

// Lists a piece as held up by an event, which mustn't have finished.
pub fn Waitlists.add(edit self, piece: Piece, event: Event) {
  @links.grow_to((piece + 1) * @queues.size, Link {})
  edit queue = @queues[event.stream]
  at = event.number - queue.first
  while queue.heads.size <= at { queue.heads.push_back(no_piece) }
  next = replace(edit queue.heads[at], piece)

  @link(piece, event.stream) = Link { next }
  if next != no_piece { @link(next, event.stream).previous = piece }
}

// Undoes `add`.
pub fn Waitlists.remove(edit self, piece: Piece, event: Event) {
  Link { previous, next } = @link(piece, event.stream)
  if next != no_piece { @link(next, event.stream).previous = previous }
  if previous != no_piece {
    @link(previous, event.stream).next = next
  } else {
    edit queue = @queues[event.stream]
    queue.heads[event.number - queue.first] = next
  }
}

// Visits the pieces that are held up by a stream's work, with a number in `after + 1..=through`.
pub fn Waitlists.each(self, stream: Int, after: Int, through: Int, visit: fn(Piece)) {
  queue = @queues[stream]
  for at in max(after + 1 - queue.first, 0)..min(through + 1 - queue.first, queue.heads.size) {
    var piece = queue.heads[at]
    while piece != no_piece {
      visit(piece)
      piece = @link(piece, stream).next
    }
  }
}

// Takes one piece off the lists for a stream's first `finished` pieces of work. By the time that it
// returns none, those lists have been dropped.
pub fn Waitlists.pop_finished(edit self, stream: Int, finished: Int) -> Piece? {
  edit queue = @queues[stream]
  while queue.first <= finished and queue.heads.first() == no_piece {
    queue.heads.pop_front()
    queue.first += 1
  }

  if queue.heads.is_empty() { queue.first = finished + 1 }
  if queue.first > finished { return none }

  piece = queue.heads[0]
  @remove(piece, Event { stream, number: queue.first })
  piece
}

fn Waitlists.link(self, piece: Piece, stream: Int) -> edit Link {
  @links[piece * @queues.size + stream]
}
