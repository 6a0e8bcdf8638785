# streamalloc

This package allocates memory for code that feeds an accelerator. Such code queues its work on *streams*, which each run in order, and frees a buffer long before the work that uses it has run. The allocator shares one region of bytes among the streams, and gives freed bytes to a stream only once it's sure to run after that work. So bytes that only one stream has used can go straight back to it, while another stream may be told to wait.

The allocator deals in offsets. It never touches the bytes or runs any work, and knows only what you report.

## Using it
Add the package with `stet add DIR gpu/streamalloc`, where DIR is this folder. Then allocate a block, report the work that uses it, free it, and report that work once it has finished.

```stet
import gpu/streamalloc { Allocator, Block, Event }

fn allocate(edit memory: Allocator, stream: Int, size: Int) -> Block {
  loop {
    match memory.allocate(stream, size) {
      :ready(block) => return block
      :wait_for(events) => for event in events {
        // Queue the same wait on your device here.
        Console.print("stream {stream} waits for work {event.number} of stream {event.stream}")
        memory.wait(stream, event)
      }
    }
  }
}

fn main() {
  var memory = Allocator(1024, streams: 2, alignment: 256)
  var running = Deque<Event>()
  for stream in [0, 0, 1, 1] {
    block = allocate(edit memory, stream, 1000)
    running.push_back(memory.use(stream, [block]))  // Then queue the work on your device.
    memory.free(block)                              // The work needn't have run yet.
    Console.print("stream {stream} got {block.size} bytes at {block.offset}")

    // Keep reporting completions, or the allocator's memory piles up.
    if running.size > 2 and running.pop_front() is some(oldest) {
      // Wait here until your device says that this work has finished.
      memory.complete(oldest)
      Console.print("work {oldest.number} of stream {oldest.stream} is complete")
    }
  }
}
```
```text
stream 0 got 1024 bytes at 0
stream 0 got 1024 bytes at 0
stream 1 waits for work 2 of stream 0
stream 1 got 1024 bytes at 0
work 1 of stream 0 is complete
stream 1 got 1024 bytes at 0
work 2 of stream 0 is complete
```
demo/main.stet is a longer program, with a pipeline of two streams.

| Call | What it does | How it can fail |
|-|-|-|
| `Allocator(capacity, streams, alignment = 1, id = 0)` | Makes an allocator whose streams are numbered from 0. Offsets and sizes are multiples of the alignment. | |
| `allocate(stream, size)` | Returns `:ready(block)`, with the lowest free bytes in a row that are safe for the stream. If there aren't enough, it returns `:wait_for(events)`: wait for those or complete them, and ask again. | `:unknown_stream`, `:bad_size`, `:out_of_memory` |
| `use(stream, blocks)` | Reports one piece of work, and returns the `Event` of its end. With no blocks, it just marks a point in the stream. | `:unknown_stream`, `:wrong_allocator` or `:not_allocated` for the first bad block, `:must_wait` |
| `free(block)` | Gives a block back. Report all of its uses first. | `:wrong_allocator`, `:not_allocated` |
| `wait(stream, event)` | Reports that the stream's later work starts only after the event. | `:unknown_stream`, `:wrong_allocator`, `:unknown_event` |
| `complete(event)` | Reports that the event has happened, and so has all that it came after. | `:wrong_allocator`, `:unknown_event` |
| `extend(block, size)` | Makes a block larger where it stands, and returns the block that replaces it. | `:wrong_allocator`, `:not_allocated`, `:bad_size`, `:no_room` |
| `grow(capacity)` | Raises the region's capacity to exactly this. No other call grows it. | `:bad_capacity` |
| `shrink(capacity)` | Lowers the capacity to exactly this. | `:bad_capacity`, `:still_allocated`, `:must_complete` |
| `capacity_for(stream, size)` | Says how far to grow for a request. | `:unknown_stream`, `:bad_size`, `:out_of_memory` |
| `smallest_capacity()` | Says how far `shrink` could go now. | |
| `has(block)`, `allocated_bytes`, `capacity`, `id` | Say whether a block is still allocated here, how many bytes are, how large the region is, and what its id is. | |
| `duplicate()` | Returns a separate copy with the same id, blocks and answers, for trying calls on. | |

A call fails with the first `Problem` in its row that applies, and then changes nothing.

| Problem | What it means |
|-|-|
| `:unknown_stream(stream)` | There's no such stream. |
| `:unknown_event(event)` | That work hasn't been queued. |
| `:wrong_allocator(id)` | The block or event has this id, which is another allocator's. |
| `:not_allocated(block)` | The block has been freed, or `extend` has replaced it. |
| `:bad_size(size)` | The size is below 1. |
| `:bad_capacity(capacity)` | The capacity is outside 0 to 2^56, or `grow` would lower it, or `shrink` would raise it. |
| `:out_of_memory` | No stretch of free bytes is large enough, so no wait could help. From `capacity_for`, it means that a block at once would take a region of over 2^56 bytes. |
| `:must_wait(events)` | The stream could overtake the uses that a block's bytes had before they were its own. Wait for these events, and try again. |
| `:no_room(most)` | Another block or the region's end is in the way, so the block can have at most this size. |
| `:still_allocated(end)` | A block reaches past the new end. This is where the highest block ends. |
| `:must_complete(events)` | Some uses of the bytes aren't known to be complete. These are the fewest of those uses that finish them all, in order of stream. |

A block may be used on any stream. Ordering your own uses of one block, such as a write and then a read, is up to you.

An allocator can be moved, stored and edited in place, but a program that copies one without `duplicate()` doesn't compile. Only one of an allocator and its duplicate may drive a device, since both hand out the same bytes.

### Report completions
**Report completions now and then,** but only of work that has really finished. Until you do, the allocator has to remember the work and the waits, even those that every stream comes after, and it may get several times slower. Passing one block between two streams 10 million times takes 590 MB with no completions, and under 2 MB with one every 1,000 rounds.

### What counts as a use of a byte
The allocator keeps track of uses by the block, so **a byte can count as used by work that never touched it.**
- Work that you report with a block is a use of every byte of that block. If the block is extended later, that includes the added bytes.
- When `allocate` or `extend` makes a block, each use of any of its bytes becomes a use of them all. That stays so once the block is freed or split up, even if it was never used.
- Nothing else counts. Free bytes get no uses from their neighbors, and the bytes that `grow` adds have none.

Bytes are *safe* for a stream if it's sure to run after all of their uses, and `shrink` can give them back once those are all complete.

For example, stream 1 uses bytes 256 to 511 and frees them. Then all 1,024 bytes become one block, which is freed unused. Now stream 0 has to wait for that work to get any of them, and `shrink(512)` is refused until it's complete.

### Choosing an id
Every block and event carries its allocator's id, as `allocator`, so that another allocator can refuse it. **An allocator needs an id that no other has had whose blocks or events may still turn up.** Otherwise a mix-up can go unnoticed, and bytes that are in use can be handed out again. A device's number won't do, since the allocator that replaces another after a reset needs a new id. Counting the allocators that you make is enough.

```stet
import gpu/streamalloc { Allocator }

// All the devices share one count, so no id is ever used twice.
fn new_allocator(edit last_id: Int) -> Allocator {
  last_id += 1
  Allocator(1024, streams: 2, id: last_id)
}

fn main() {
  var last_id = 0
  var devices = List.filled_by(2, _ => new_allocator(edit last_id))
  :ready(block) = devices[1].allocate(0, 1024) else panic("a new region is safe")
  before_reset = devices[1].use(0, [block])
  devices[0].free(block) catch problem { Console.print("refused a stray block: {problem}") }

  // Device 1 is reset. Its work is numbered from 1 again, so only the id tells the events apart.
  devices[1] = new_allocator(edit last_id)
  after_reset = devices[1].use(0, [])
  for event in [before_reset, after_reset] {
    devices[1].complete(event) catch problem {
      Console.print("refused a late event: {problem}")
      continue
    }

    Console.print("completed work {event.number} of allocator {event.allocator}")
  }
}
```
```text
refused a stray block: the block or event belongs to allocator 2
refused a late event: the block or event belongs to allocator 2
completed work 1 of allocator 3
```
An id is any integer, and the rule also applies to the default of 0. A duplicate has its original's id, so never pass one of them what the other has given out since the copy was made. If you write an event yourself, its id is 0 unless you give one, as in `Event { stream, number, allocator: memory.id }`.

## What's proved, and what's only tested
The numbers are those of the rules in NOTES.md. The claims are in streamalloc.stet, and history.stet and snapshots.stet define "sure to run after" and "complete" from what you reported. In the proofs, a byte's uses are just the work that could really touch it, which was reported with a block that had the byte at the time.

**These are proved, with the help of checks on every call.** The searches for free bytes aren't proved. So the allocator checks that the bytes it takes are free, and that those it hands out or gives back are safe, and panics if they aren't. Given those checks, these hold after any series of calls:
- If `allocate` returns a block, the stream is sure to run after every use that its bytes have ever had. `use` accepts work only if it's sure to run after every use that its bytes had as part of other buffers (1).
- No two allocated blocks share a byte, each is inside the region, and each byte of the region's whole units is either free or in a block (2).
- No use of a byte is forgotten until it's complete, even when blocks are merged or extended, or the region is resized (5).
- If `shrink` succeeds, no block has a byte that it gives back, and every use that those bytes have ever had is complete (8).

**These are also proved:**
- A new or newly extended block has at least the size that was asked for, and less than one unit of the alignment more. It stays allocated until it's freed, or `extend` replaces it.
- An extended block keeps its offset, and `allocated_bytes` rises by the added bytes. Extending and resizing leave the other blocks as they were (9). Only `grow` and `shrink` change the capacity, and they make it exactly what was asked for.
- An `extend`, `use`, `free`, `wait`, `complete`, `grow` or `shrink` that fails changes nothing. An `allocate` that gives no block leaves the blocks as they were (6).
- A block or an event with another id is always refused. Every one that an allocator gives out has its id, and nothing with that id is refused as foreign (7).
- `free`, `wait`, `complete` and `grow` fail exactly as the tables say. So do `use`, `extend`, `shrink` and `capacity_for`, when an argument is bad.
- A duplicate starts out identical to its original.

**The proofs stop there.** They take your reports as true, and your ids as well chosen. They're about calls that return, so they don't rule out a panic or an endless loop. And they don't say that `allocate` or `use` ever succeeds, that `extend` ever adds a byte, or that `shrink` ever gives one back.

**These are only tested:**
- `allocate` finds a safe block whenever there is one (3), it's the lowest, and it's aligned. If it gives no block, it names the right problem or wait, and changes no later answer (6).
- The events that a call names are enough (4), and none is needless.
- `use`, `extend` and `shrink` refuse only what they have to, and give the right problem, events and figures when they do.
- The figures of `smallest_capacity` and `capacity_for` are right (10), and so is `allocated_bytes` after calls other than `extend`.
- A block's bytes share their uses as described above, and get no others.
- No call panics or runs forever.

The tests compare random calls with a model that tracks every byte (tests/model.tests), and with a plain version that's quick enough for the real limits (tests/plain.stet). They also run the streams on a simulated device, where no work may find its bytes reused (tests/device.tests). The scripts in test/ run the largest loads, time jobs with up to 1,024 streams, count the work of large waits, and run this page's examples. `stet prove` checks the proofs, and `stet test --scripts` runs all of the tests.

## Extending a block
`extend` takes the free bytes right after a block, so a buffer that fills up needs no copy and no room for two. Pass the whole new size. If the block is already that large, it comes back and nothing changes.

**After `extend`, `use` can fail with `:must_wait` even on the block's own stream,** since another block's work may still be queued on the added bytes. So touch them only in work that `use` has accepted. The buffer's own uses so far are still yours to order.

```stet
import gpu/streamalloc { Allocator }

fn main() {
  var memory = Allocator(1 << 30, streams: 2, alignment: 256)
  :ready(small) = memory.allocate(0, 600 << 20) else panic("a new region is safe")
  :ready(scratch) = memory.allocate(1, 1 << 20) else panic("a new region is safe")
  memory.use(1, [scratch])
  memory.free(scratch)

  cache = memory.extend(small, 700 << 20)
  Console.print("the cache has {cache.size >> 20} MiB at {cache.offset}")

  // Stream 1 may still be at work on some of the added bytes.
  filled = memory.use(0, [cache]) catch :must_wait(events) {
    for event in events {
      // Queue the same wait on your device here.
      Console.print("stream 0 waits for work {event.number} of stream {event.stream}")
      memory.wait(0, event)
    }

    memory.use(0, [cache])
  }

  memory.complete(filled)  // Once your device says that the work has finished.

  _ = memory.extend(cache, 2 << 30) catch :no_room(most) {
    Console.print("there's room for {most >> 20} MiB")
    cache
  }
}
```
```text
the cache has 700 MiB at 0
stream 0 waits for work 1 of stream 1
there's room for 1024 MiB
```

## Growing and shrinking
Map memory before you grow, and unmap it after you shrink. `capacity_for` returns `Capacities { at_once, after_wait }`, which are the smallest capacities at which a request would get a block, and either a block or a wait. Neither is below the present capacity.

**A wait is never enough for a shrink,** because whoever gets the bytes next is on none of the streams. If the new end cuts a unit of the alignment, the whole unit counts as given back.

This pool starts empty, grows in 2 MiB pages, and gives pages back.

```stet
import gpu/streamalloc { Allocator, Block }

const page = 2 << 20

// Grows whenever no block is safe, so no stream ever has to wait.
fn allocate(edit pool: Allocator, stream: Int, size: Int) -> Block {
  needed = pool.capacity_for(stream, size).at_once.round_up(page)
  for number in pool.capacity / page..needed / page { Console.print("map page {number}") }
  pool.grow(needed)
  :ready(block) = pool.allocate(stream, size) else panic("the pool has grown enough")
  block
}

fn give_back(edit pool: Allocator) {
  mapped = pool.capacity
  pool.shrink(pool.smallest_capacity().round_up(page))
  for number in pool.capacity / page..mapped / page { Console.print("unmap page {number}") }
  Console.print("the pool has {pool.capacity >> 20} MiB")
}

fn main() {
  var pool = Allocator(0, streams: 2, alignment: 256)
  weights = allocate(edit pool, 0, 1 << 20)
  scratch = allocate(edit pool, 1, 4 << 20)
  done = pool.use(1, [weights, scratch])
  pool.free(scratch)
  give_back(edit pool)  // The work may still be running.
  pool.complete(done)
  give_back(edit pool)
}
```
```text
map page 0
map page 1
map page 2
the pool has 6 MiB
unmap page 1
unmap page 2
the pool has 2 MiB
```

## Time and memory
There are two engines, which give the same answers. The *packed* engine is the fast one, and is for up to 8 streams and fewer than 2^31 - 1 units of the alignment, which is about 512 GiB at 256 bytes. The *general* engine does everything else.

Both keep the free bytes as *pieces*. A piece is a stretch of free bytes that all have the same unfinished uses. So each block that you free may be a piece of its own until its work is complete, and stays one while the bytes on both sides are allocated.

The packed engine hands over to the general one for good, in one slower call, if any of these happens:
- The region grows too large for it.
- There come to be about 20,000 pieces, or searches keep going through many of them in vain.
- A stream gets 8 to 16 million pieces of work ahead of what's known to be complete.

### Time
These are rough times from one core of a shared server with AVX-512. To get your own, run `stet build bench/training.stet -o tmp/training && tmp/training`, and the same for bench/main.stet, which has many more loads.

| Load | Engine | Time |
|-|-|-:|
| An allocation in a training job on 8 streams, with its uses, free, waits and completions | packed | 0.3 µs |
| A similar round, with 1,000 blocks on 4, 16 and 64 streams | general | 2 µs, 3 µs, 7 µs |
| The same with a million blocks on 4 streams | general | 8 µs |
| Find a wait for a small block among a million held-up pieces | general | 0.9 µs |
| Find a wait for one block that spans all million of them | general | 50 ms |
| Report a wait that releases 50,000 pieces, on 16 streams | general | 5 ms |
| Extend a block by a little, use it and complete, above a million blocks | both | 0.1 to 0.3 µs |
| Grow, use a block and shrink again, above a million blocks | both | 0.3 to 2.4 µs |

The region's size doesn't slow a call, and only `duplicate` and the packed engine's rare housekeeping go through the allocated blocks. Beyond a quick search, a call takes time for each piece that it spans, or that the work it reports was holding up.
- The time for a piece grows with the number of streams. All of the waits and completions that release it take time in proportion to the streams that hold it up, times the streams that there are. If every stream holds up 2,000 pieces, completing them one at a time takes about half a second on 256 streams. If one holds up 50,000, having the others wait for it takes 1.5 s.
- A wait or a refused shrink pays for its pieces every time. So report all of its events before you ask again, or ask `smallest_capacity` before you shrink.
- In the packed engine, `shrink`, `smallest_capacity`, `capacity_for` and a refused `extend` may go through all of the pieces, which can take tens of microseconds.

### Memory
Add up these bytes, which were measured by hand. S is the number of streams, and the region's size doesn't matter. Count the most of each that there have ever been at once, since the allocator keeps their memory to reuse it. Go by the general engine if the packed one could hand over.

| For each | General engine | Packed engine |
|-|-:|-:|
| Allocated block | 16 S + 24 | 88 |
| Free piece | about 76 S + 320 | a few MB for all of them |
| Pair of streams | 16 | none |
| Piece of work that isn't complete | 8 to 16 | none |
| Wait, until work that was queued after it is complete | about 8 S + 60 | 32 to 64 |

For example, 50,000 blocks on 256 streams take 50,000 × 4,120 bytes, or 206 MB. If each is then used in its own piece of work and freed, the pieces add 50,000 × 19,776 bytes, for 1.2 GB in all.

## How it works
streamalloc.stet checks each call, slots.stet keeps the allocated blocks, and engine.stet passes the call to an engine. Both engines use vector clocks, which have a counter for each stream. They merge neighbors with different uses only when a block spans them, so a busy piece never makes a stream wait for the safe bytes beside it.

| Job | General engine | Packed engine, in packed/ |
|-|-|-|
| The engine's calls | general.stet | packed.stet |
| Vector clocks | clocks.stet | stamps.stet, recounting.stet |
| What each stream comes after | timeline.stet | order.stet |
| The free pieces and their uses | free_space.stet | inventory.stet, leaves.stet, holds.stet |
| The search for the lowest safe bytes | runs.stet | pieces.stet |
| Which pieces a report could release | waitlists.stet | outlook.stet |
| The handover | | handover.stet |

The general engine's search goes down a tree that's no deeper than an offset has bits. The packed engine keeps up to 16 pieces in each of up to 2,048 leaves, and skims 32 leaves at a time with vector code. packed/packed.tests checks that the two agree.
