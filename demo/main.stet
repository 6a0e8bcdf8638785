// Uploads frames on one stream and processes them on another, in a region with room for two. Where
// this prints a line, a real program would queue the command on its device.

import streamalloc { Allocator, Block, Event }

const upload = 0
const compute = 1
const names: List<Text> = ["upload", "compute"]
const frame_size = 4096

fn wait(edit memory: Allocator, stream: Int, event: Event) {
  Console.print("{names[stream]}: wait for {names[event.stream]} #{event.number}")
  memory.wait(stream, event)
}

fn run(edit memory: Allocator, stream: Int, job: Str, block: Block) -> Event {
  event = memory.use(stream, [block])
  Console.print("{names[stream]} #{event.number}: {job} at offset {block.offset}")
  event
}

// The second time round always gets a block.
fn allocate(edit memory: Allocator, stream: Int, size: Int) -> Block {
  loop {
    match memory.allocate(stream, size) {
      :ready(block) => return block
      :wait_for(events) => for event in events { wait(edit memory, stream, event) }
    }
  }
}

fn main() {
  var memory = Allocator(2 * frame_size, streams: 2, alignment: 256)

  // Each frame is freed before any of its work has run, so the third has to wait for the first.
  for number in 1..=3 {
    frame = allocate(edit memory, upload, frame_size)
    uploaded = run(edit memory, upload, "write frame {number}", frame)
    wait(edit memory, compute, uploaded)
    _ = run(edit memory, compute, "read frame {number}", frame)
    memory.free(frame)
  }

  // The compute stream comes after every use so far, so it can merge both frames with no wait.
  totals = allocate(edit memory, compute, 2 * frame_size)
  summed = run(edit memory, compute, "add up totals", totals)
  memory.free(totals)

  // Once that has finished, no stream needs a wait.
  Console.print("host: compute #{summed.number} has finished")
  memory.complete(summed)
  _ = run(edit memory, upload, "write frame 4", allocate(edit memory, upload, frame_size))
}
