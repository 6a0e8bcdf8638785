// The job whose work test/count_waits.sh counts.

import streamalloc { Allocator, Event }
import ./helpers { get_block }

// Stream 0 uses each block in its own piece of work, and all are freed. Then the other streams may
// wait for that work, so that the difference is the work of the waits.
pub fn run_job(count: Int, has_waits: Bool) {
  var memory = Allocator(256 * count, streams: 16, alignment: 256)
  blocks = List.filled_by(count, _ => get_block(edit memory, 0, 256))
  for block in blocks { memory.use(0, [block]) }
  for block in blocks { memory.free(block) }
  if not has_waits { return }

  for stream in 1..16 { memory.wait(stream, Event { stream: 0, number: count }) }
  if memory.capacity_for(15, memory.capacity).at_once != memory.capacity { panic("it's all safe") }
}
