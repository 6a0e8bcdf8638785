// Times the calls that a training job makes for one accelerator. Each run prints a digest of every
// answer that it got, so that two builds can be compared.

import random
import streamalloc { Allocator, Block, Event }

const compute_streams = 4  // These come first, and then as many copy streams.
const streams = 2 * compute_streams
const weight_count = 2000
const layer_count = 3000
const completion_lag = 4000
const completion_batch = 32

// How closely the streams follow each other decides how long freed bytes are held up. So the job is
// timed in each of these shapes.
data Shape {
  // Whether a layer waits for the one before it, when that ran on another stream.
  is_chained: Bool = false,

  // Whether blocks go in both directions in both passes. If not, they're uploaded on the way
  // forward and downloaded on the way back.
  is_two_way: Bool = false,
  capacity_mib: Int = 8064,
}

// The last region is so small that requests get a wait in most steps, and some have to shrink.
const shapes: List<(Text, Shape)> = [
  ("plain", Shape {}),
  ("two-way", Shape { is_two_way: true }),
  ("chained", Shape { is_chained: true }),
  ("tight", Shape { capacity_mib: 7600 }),
]

data Layer { stream: Int, output: Block }

type Job {
  shape: Shape,
  memory: Allocator,
  rng: random.Rng = random.new(1),
  weights: List<Block> = [],
  layers: List<Layer> = [],
  running: Deque<Event> = Deque(),
  latest: Event? = none,  // The last layer's work.
  allocations: Int = 0,
  waits: Int = 0,
  digest: Int = 0,
}

fn Job.note(edit self, answer: Int) { @digest = @digest *% 1_000_003 +% answer }

fn Job.wait_for(edit self, stream: Int, events: [Event]) {
  for event in events {
    @note(event.number * streams + event.stream)
    @memory.wait(stream, event)
  }
}

// Sizes run from 256 bytes to 16 MiB, and each doubling is as likely as any other. If not even
// a wait would make room, the job makes do with half as much.
fn Job.allocate(edit self, stream: Int) -> Block {
  least = 256 << @rng.below(16)
  var size = least + @rng.below(least)
  @allocations += 1
  loop {
    answer = @memory.allocate(stream, size) catch :out_of_memory {
      size /= 2
      continue
    }

    match answer {
      :ready(block) => {
        @note(block.offset)
        return block
      }
      :wait_for(events) => {
        @waits += 1
        @wait_for(stream, events)
      }
    }
  }
}

fn Job.run(edit self, stream: Int, blocks: [Block]) -> Event {
  event = @memory.use(stream, blocks) catch :must_wait(events) {
    @wait_for(stream, events)
    @memory.use(stream, blocks)
  }

  @running.push_back(event)
  if @running.size == completion_lag + completion_batch { @report_completions() }
  event
}

// Reports each stream's newest work in the oldest batch.
fn Job.report_completions(edit self) {
  var newest = [0; streams]
  for _ in 0..completion_batch {
    if @running.pop_front() is some(event) { newest[event.stream] = event.number }
  }

  for stream, number in newest {
    if number > 0 { @memory.complete(Event { stream, number }) }
  }
}

fn Job.compute_stream(edit self) -> Int { max(@rng.below(10) - 6, 0) }

fn Job.copy_stream(edit self) -> Int { compute_streams + @rng.below(compute_streams) }

// Runs one layer's work, which makes a block from its inputs, and returns that block. In half of
// the layers, a copy stream fills the block first or reads it afterward.
fn Job.run_layer(edit self, stream: Int, index: Int, input: Block?) -> Block {
  has_copy = @rng.below(2) == 0
  is_upload = if @shape.is_two_way { @rng.below(2) == 0 } else { input is none }
  made = if has_copy and is_upload { @upload(stream) } else { @allocate(stream) }
  scratch = @allocate(stream)
  if @shape.is_chained and @latest is some(event) and event.stream != stream {
    @memory.wait(stream, event)
  }

  weights = @weights[index % weight_count]
  done = match input {
    some(block) => @run(stream, [weights, block, made, scratch])
    none => @run(stream, [weights, made, scratch])
  }

  @memory.free(scratch)
  @latest = done
  if has_copy and not is_upload {
    copier = @copy_stream()
    @memory.wait(copier, done)
    _ = @run(copier, [made])
  }

  made
}

fn Job.upload(edit self, reader: Int) -> Block {
  copier = @copy_stream()
  block = @allocate(copier)
  @memory.wait(reader, @run(copier, [block]))
  block
}

fn Job.step(edit self) {
  for index in 0..layer_count {
    stream = @compute_stream()
    @layers.push(Layer { stream, output: @run_layer(stream, index, none) })
  }

  while @layers.pop() is some(Layer { stream, output }) {
    gradient = @run_layer(stream, @layers.size, output)
    @memory.free(gradient)
    @memory.free(output)
  }
}

fn train(name: Str, shape: Shape, steps: Int) {
  start = Clock.monotonic()
  var job = Job { shape, memory: Allocator(shape.capacity_mib << 20, streams, alignment: 256) }
  for _ in 0..weight_count { job.weights.push(job.allocate(0)) }
  for _ in 0..steps { job.step() }

  nanoseconds = (Clock.monotonic() - start).micros() * 1000 / job.allocations
  Log.line("{name}: {nanoseconds} ns for each allocation")
  Console.print("{name}: {job.allocations} allocations, {job.waits} waits, digest {job.digest}")
}

// The arguments are the number of steps and the name of a shape, and both are optional.
fn main() {
  args = Env.args()
  steps = match args.first() {
    some(arg) => arg.to_int() else panic("the first argument is a number of steps")
    none => 1000
  }

  for (name, shape) in shapes {
    if args.size < 2 or args[1] == name { train(name, shape, steps) }
  }
}
