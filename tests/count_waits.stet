// The jobs whose work test/count_waits.sh counts.

import random
import streamalloc { Allocator, Event }
import ./helpers { get_block }

const streams = 9

pub type Order = rising | falling | shuffled

// The first `users` streams use each block in a piece of work of its own, in this order.
pub data Shape { order: Order = :rising, users: Int = 1, most_units: Int = 1 }

// Fills a region with blocks, uses them and frees them. Then the last stream may wait for the users
// and the others for it, so that the difference is the work of the waits.
pub fn run_job(shape: Shape, count: Int, has_waits: Bool) {
  var rng = random.new(1)
  sizes = List.filled_by(count, _ => 256 * rng.between(1, shape.most_units))
  var memory = Allocator(sizes.sum(), streams, alignment: 256)
  var blocks = sizes.map(size => get_block(edit memory, 0, size))
  match shape.order {
    :rising => {}
    :falling => blocks.reverse()
    :shuffled => rng.shuffle(edit blocks)
  }

  for stream in 0..shape.users {
    for block in blocks { memory.use(stream, [block]) }
  }

  for block in blocks { memory.free(block) }
  if not has_waits { return }

  for stream in 0..shape.users { memory.wait(streams - 1, Event { stream, number: count }) }
  barrier = memory.use(streams - 1, [])
  for stream in 0..streams {
    memory.wait(stream, barrier)
    if memory.capacity_for(stream, memory.capacity).at_once > memory.capacity {
      panic("the whole region should be safe")
    }
  }
}
