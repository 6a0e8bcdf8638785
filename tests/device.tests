// Looks for the harm itself, with no rule about what's safe. A simulated device runs the streams at
// the same time, in any order that their waits allow, and no work may find that a later block has
// already been at its bytes, or that they've been given back.

import random
import streamalloc { Allocator, Block, Event }

const capacity = 256

// Each byte has an age, which counts the allocations and extensions before it joined the buffer.
data Buffer { block: Block, ages: List<Int> }

type Command = run(Buffer) | wait(Event)

type Device {
  queues: List<Deque<Command>>,
  done: List<Int>,
  last_user: List<Int> = List.filled(capacity, 0),
}

fn Device.new(streams: Int) -> Device {
  Device { queues: List.filled(streams, Deque<Command>()), done: List.filled(streams, 0) }
}

// Runs a stream's next command, unless that's a wait which isn't over.
fn Device.step(edit self, stream: Int) {
  command = @queues[stream].first() else return
  match command {
    :wait(event) => if @done[event.stream] < event.number { return }
    :run(Buffer { block, ages }) => {
      for index, edit user in @last_user[block.offset..block.offset + block.size] {
        expect user <= ages[index]
        user = ages[index]
      }

      @done[stream] += 1
    }
  }

  @queues[stream].pop_front()
}

type Host { memory: Allocator, device: Device, buffers: List<Buffer> = [], allocations: Int = 0 }

fn Host.wait(edit self, stream: Int, events: [Event]) {
  for event in events {
    @device.queues[stream].push_back(:wait(event))
    @memory.wait(stream, event)
  }
}

fn Host.allocate(edit self, stream: Int, size: Int) {
  var answer = @memory.allocate(stream, size) catch :out_of_memory { return }
  if answer is :wait_for(events) {
    @wait(stream, events)
    answer = @memory.allocate(stream, size)
  }

  :ready(block) = answer else panic("the wait wasn't enough")
  @keep(block, [])
}

// Work that's already queued has only the old bytes.
fn Host.extend(edit self, index: Int, added: Int) {
  block = @buffers[index].block
  larger = @memory.extend(block, block.size + added) catch :no_room(_) { return }
  expect larger.offset == block.offset
  @keep(larger, @buffers.swap_remove(index).ages)
}

// Any of the block's bytes that don't have an age yet are new to it.
fn Host.keep(edit self, block: Block, take ages: List<Int>) {
  expect @buffers.all(Buffer { block: other, .. } => {
    other.offset + other.size <= block.offset or block.offset + block.size <= other.offset
  })

  ages.grow_to(block.size, @allocations)
  @buffers.push(Buffer { block, ages })
  @allocations += 1
}

fn Host.use(edit self, stream: Int, buffer: Buffer) {
  _ = @memory.use(stream, [buffer.block]) catch :must_wait(events) {
    @wait(stream, events)
    @memory.use(stream, [buffer.block])
  }

  @device.queues[stream].push_back(:run(buffer))
}

// Whoever gets the bytes writes to them at once, and is later than every block so far.
fn Host.shrink(edit self, end: Int) {
  before = @memory.capacity
  @memory.shrink(end) catch problem {
    expect problem is :still_allocated(_) | :must_complete(_)
    return
  }

  @device.last_user[end..before].fill(@allocations)
}

test "however the streams interleave, no work finds its bytes reused" (seed: u32) {
  // More than eight streams are too many for the packed engine, so those runs try the general one.
  var rng = random.new(seed)
  streams = [1, 2, 4, 8, 9, 13][rng.below(6)]
  var host = Host { memory: Allocator(capacity, streams), device: Device(streams) }

  // Streams run at very different speeds, and one with 0 stands still until the end.
  speeds = List.filled_by(streams, _ => rng.below(4))
  (resizes, extensions) = (2 * rng.below(2), rng.below(2))
  for _ in 0..1000 {
    if rng.below(8) < extensions and host.buffers.size > 0 {
      host.extend(rng.below(host.buffers.size), 1 + rng.below(16))
    }

    stream = rng.below(streams)
    match rng.below(12 + resizes) {
      0..=2 => host.allocate(stream, 1 + rng.below(48))
      3..=5 => if rng.choice(host.buffers) is some(buffer) { host.use(stream, buffer) }
      6..=8 => if host.buffers.size > 0 {
        host.memory.free(host.buffers.swap_remove(rng.below(host.buffers.size)).block)
      }
      9 => if host.device.done[stream] > 0 {
        host.memory.complete(Event { stream, number: host.device.done[stream] })
      }
      12 => host.shrink(host.memory.capacity - rng.below(1 + host.memory.capacity / 4))
      13 => host.memory.grow(rng.between(host.memory.capacity, capacity))
      else => for _ in 0..speeds[stream] { host.device.step(stream) }
    }
  }

  // The waits never deadlock: each round runs at least one of the commands that are left.
  for _ in 0..host.device.queues.sum(queue => queue.size) {
    for stream in 0..streams { host.device.step(stream) }
  }

  expect host.device.queues.all(queue => queue.is_empty()) and host.allocations > 0
}
