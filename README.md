# streamalloc

An allocator for asynchronous work queues. It shares one region of bytes among *streams*, which are queues that each run their work in order, as an accelerator's do. You can free a block while the work that uses it is still queued. A stream gets its bytes only once it's sure to run after that work. So if one stream has had all of their uses, it can reuse them at once.

The allocator deals in offsets. It never touches the bytes or runs any work, and knows only what you report.

## Using it
Add the package with `stet add DIR gpu/streamalloc`, where DIR is this folder.

```stet
import gpu/streamalloc { Allocator, Block, Event }

fn allocate(edit memory: Allocator, stream: Int, size: Int) -> Block {
  loop {
    match memory.allocate(stream, size) {
      :ready(block) => return block
      :wait_for(events) => for event in events {
        // Queue the same wait on your device here.
        Console.print("stream {stream} waits for work {event.number} of stream {event.stream}")
        memory.wait(stream, event)
      }
    }
  }
}

fn main() {
  var memory = Allocator(1024, streams: 2, alignment: 256)
  var running = Deque<Event>()
  for stream in [0, 0, 1, 1] {
    block = allocate(edit memory, stream, 1000)
    running.push_back(memory.use(stream, [block]))  // Then queue the work on your device.
    memory.free(block)                              // The work needn't have run yet.
    Console.print("stream {stream} got {block.size} bytes at {block.offset}")

    // Keep reporting completions, or the allocator's memory piles up.
    if running.size > 2 and running.pop_front() is some(oldest) {
      // Wait here until your device says that this work has finished.
      memory.complete(oldest)
      Console.print("work {oldest.number} of stream {oldest.stream} is complete")
    }
  }
}
```
```text
stream 0 got 1024 bytes at 0
stream 0 got 1024 bytes at 0
stream 1 waits for work 2 of stream 0
stream 1 got 1024 bytes at 0
work 1 of stream 0 is complete
stream 1 got 1024 bytes at 0
work 2 of stream 0 is complete
```
demo/main.stet is a longer program, with a pipeline of two streams.

| Call | What it does |
|-|-|
| `Allocator(capacity, streams, alignment = 1, id = 0)` | Makes an allocator whose streams are numbered from 0. Offsets and sizes are multiples of the alignment. The `id` is any integer, and can be read back. See Several devices for how to choose it. |
| `allocate(stream, size)` | Returns `:ready(block)` if enough free bytes in a row are safe for the stream, and otherwise `:wait_for(events)`. Wait for those or complete them, and ask again. It fails with `:out_of_memory` if no wait could help, and never grows the region itself. |
| `extend(block, size)` | Makes a block larger where it stands, and returns the block that replaces it. |
| `use(stream, blocks)` | Reports one piece of work, and returns the `Event` of its end. With no blocks, it just marks a point in the stream. |
| `free(block)` | Gives a block back. Report all of its uses first. |
| `wait(stream, event)` | Reports that the stream's later work starts only after the event. |
| `complete(event)` | Reports that the event has happened, and so has all that it came after. |
| `grow(capacity)`, `shrink(capacity)` | Make the region exactly that large. Blocks never move. |
| `capacity_for(stream, size)`, `smallest_capacity()` | Say how far to grow for a request, and how far `shrink` could go now. |
| `has(block)`, `allocated_bytes`, `capacity` | Say whether a block is still allocated here, how many bytes are, and how large the region is now. |
| `duplicate()` | Returns a copy with the same id, blocks and answers, for trying calls on. Calls on either leave the other alone. |

- A block may be used on any stream. But if that stream could overtake the uses that the bytes had before they were the block's, `use` fails with `:must_wait(events)`. Ordering your own uses of one block, such as a write and then a read, is up to you.
- A freed block, an unknown stream, an event that wasn't queued, a block or event with another allocator's id, or a size below 1 fails with a `Problem`, and changes nothing. If several things are wrong, an unknown stream comes first, then the first block in the list that's foreign or freed, and a needed wait last.
- An allocator can be moved, stored and edited in place, but a program that copies one without `duplicate()` doesn't compile. Only one of an allocator and its duplicate may drive a device, since both hand out the same bytes.
- **Report completions now and then,** but only of work that has really finished. Until you do, the allocator may keep a word for each piece of work and a clock for each wait (see Memory), and it may get slower (see Speed). Passing one block between two streams 10 million times takes 590 MB with no completions, and under 2 MB with one every 1,000 rounds.

## What counts as a use of a byte
The allocator keeps track of uses by the block, so **a byte can count as used by work that never touched it.**
- Work that you report with a block is a use of every byte of that block. If the block is extended later, that includes the added bytes.
- When `allocate` or `extend` makes a block, each use of any of its bytes becomes a use of them all. That stays so once the block is freed or split up, even if it was never used, and a later block passes those uses on in the same way.
- Nothing else counts. Free bytes get no uses from their neighbors, and the bytes that `grow` adds have none.

Bytes are *safe* for a stream if it's sure to run after all of their uses, and can be given back once those are all complete. Waits, refused shrinks and the figures for resizing all go by this meaning.

For example, stream 1 uses bytes 256 to 511 and frees them. Then all 1,024 bytes become one block, by `allocate` or `extend`, which is freed unused. Now that work is a use of all 1,024. Stream 0 has to wait for it to get any of them, and `shrink(512)` is refused until it's complete.

## Extending a block
`extend(block, size)` takes the free bytes right after a block, so a buffer that fills up needs no copy and no room for two. `size` is the whole new size, and is rounded up as `allocate` rounds it.

```stet
import gpu/streamalloc { Allocator }

fn main() {
  var memory = Allocator(1 << 30, streams: 2, alignment: 256)
  :ready(small) = memory.allocate(0, 600 << 20) else panic("a new region is safe")
  :ready(scratch) = memory.allocate(1, 1 << 20) else panic("a new region is safe")
  memory.use(1, [scratch])
  memory.free(scratch)

  cache = memory.extend(small, 700 << 20)
  Console.print("the cache has {cache.size >> 20} MiB at {cache.offset}")

  // Stream 1 may still be at work on some of the added bytes.
  filled = memory.use(0, [cache]) catch :must_wait(events) {
    for event in events {
      // Queue the same wait on your device here.
      Console.print("stream 0 waits for work {event.number} of stream {event.stream}")
      memory.wait(0, event)
    }

    memory.use(0, [cache])
  }

  memory.complete(filled)  // Once your device says that the work has finished.

  _ = memory.extend(cache, 2 << 30) catch :no_room(most) {
    Console.print("there's room for {most >> 20} MiB")
    cache
  }
}
```
```text
the cache has 700 MiB at 0
stream 0 waits for work 1 of stream 1
there's room for 1024 MiB
```
- The returned block has the same offset, and the old one is treated as freed from then on. If the block is already large enough, it comes back and nothing changes.
- It's still the same buffer, so ordering its uses so far is still up to you. Once it's freed, all of its bytes count as having had them, and the added bytes' earlier uses too.
- **After `extend`, `use` can fail with `:must_wait` even on the block's own stream.** The added bytes are free, but another block's work may still be queued on them. So touch them only in work that `use` has accepted.
- It never moves a block or grows the region, and doesn't change where the search for a wait starts.
- It fails with the first of these that applies, and then changes nothing:
  1. `:wrong_allocator(id)` or `:not_allocated(block)`, as `free` does.
  2. `:bad_size(size)`, if that's below 1.
  3. `:no_room(most)`, if another block or the region's end is in the way. It holds the largest size that the block could be given now.

## Growing and shrinking
Map memory before you grow, and unmap it after you shrink. This pool starts empty, grows in 2 MiB pages, and gives pages back.

```stet
import gpu/streamalloc { Allocator, Block }

const page = 2 << 20

// Grows whenever no block is safe, so no stream ever has to wait.
fn allocate(edit pool: Allocator, stream: Int, size: Int) -> Block {
  needed = pool.capacity_for(stream, size).at_once.round_up(page)
  for number in pool.capacity / page..needed / page { Console.print("map page {number}") }
  pool.grow(needed)
  :ready(block) = pool.allocate(stream, size) else panic("the pool has grown enough")
  block
}

fn give_back(edit pool: Allocator) {
  mapped = pool.capacity
  pool.shrink(pool.smallest_capacity().round_up(page))
  for number in pool.capacity / page..mapped / page { Console.print("unmap page {number}") }
  Console.print("the pool has {pool.capacity >> 20} MiB")
}

fn main() {
  var pool = Allocator(0, streams: 2, alignment: 256)
  weights = allocate(edit pool, 0, 1 << 20)
  scratch = allocate(edit pool, 1, 4 << 20)
  done = pool.use(1, [weights, scratch])
  pool.free(scratch)
  give_back(edit pool)  // The work may still be running.
  pool.complete(done)
  give_back(edit pool)
}
```
```text
map page 0
map page 1
map page 2
the pool has 6 MiB
unmap page 1
unmap page 2
the pool has 2 MiB
```
- New bytes are safe for every stream. They join any free bytes at the old end, which keep their restrictions. `grow` fails with `:bad_capacity(capacity)` below the present capacity or above 2^56.
- `shrink` gives back the bytes above the new end, and counts a unit of the alignment that it cuts among them. It fails with the first of these that applies, and then changes nothing:
  1. `:bad_capacity(capacity)`, if that's negative or above the present one.
  2. `:still_allocated(end)`, if a block reaches past the new end. It holds where the highest block ends.
  3. `:must_complete(events)`, if a use of those bytes isn't known to be complete, including one that they only got by being in a block with other bytes. These are the fewest of those uses that finish them all, in order of stream. Report them to `complete` once they've happened, and the same call succeeds.
- **A wait is never enough for a shrink,** even if every stream has waited or there's only one. Whoever gets the bytes next is on none of the streams.
- `capacity_for` returns `Capacities { at_once, after_wait }`. These are the smallest capacities at which the request would get a block, and either a block or a wait, and neither is below the present one. It refuses a bad stream or size as `allocate` does, and fails with `:out_of_memory` if `at_once` would pass 2^56.

## Several devices, and resets
**An allocator needs an id that no other has had whose blocks or events may still turn up.** So a device's number won't do, since the allocator that replaces another after a reset needs a new id. Counting the allocators that you make is enough.

Every block and event has its allocator's id, as `allocator`. If that's another's, `free`, `extend`, `use`, `wait` and `complete` fail with `:wrong_allocator(id)`, which holds the id of what you passed in, and `has` is false.

```stet
import gpu/streamalloc { Allocator }

// All the devices share one count, so no id is ever used twice.
fn new_allocator(edit last_id: Int) -> Allocator {
  last_id += 1
  Allocator(1024, streams: 2, id: last_id)
}

fn main() {
  var last_id = 0
  var devices = List.filled_by(2, _ => new_allocator(edit last_id))
  :ready(block) = devices[1].allocate(0, 1024) else panic("a new region is safe")
  before_reset = devices[1].use(0, [block])
  devices[0].free(block) catch problem { Console.print("refused a stray block: {problem}") }

  // Device 1 is reset. Its work is numbered from 1 again, so only the id tells the events apart.
  devices[1] = new_allocator(edit last_id)
  after_reset = devices[1].use(0, [])
  for event in [before_reset, after_reset] {
    devices[1].complete(event) catch problem {
      Console.print("refused a late event: {problem}")
      continue
    }

    Console.print("completed work {event.number} of allocator {event.allocator}")
  }
}
```
```text
refused a stray block: the block or event belongs to allocator 2
refused a late event: the block or event belongs to allocator 2
completed work 1 of allocator 3
```
- **Two allocators with the same id can't be told apart,** even if one of them is gone. A mix-up between them often goes unnoticed, and then bytes that are in use can be handed out again.
- Leaving `id` out gives the id 0, and the same rule applies to it. A duplicate has its original's id, so never pass one of them what the other has given out since the copy was made.
- `Event { stream, number }` has the id 0. To write an event for any other allocator, use `Event { stream, number, allocator: memory.id }`.

## How it works
streamalloc.stet checks each call, slots.stet keeps the allocated blocks, and engine.stet passes the call to one of two engines, which give the same answers.

The *packed* engine is the fast one. It's for up to 8 streams and fewer than 2^31 - 1 units of the alignment, which is about 512 GiB at 256 bytes.

| File in packed/ | Its job |
|-|-|
| packed.stet | The engine's calls, and when it hands over |
| stamps.stet | Vector clocks that fit in a vector register |
| order.stet | What each stream comes after, through chains of waits and completions |
| holds.stet | A free piece's restriction, in one number |
| leaves.stet | Up to 16 free pieces, whose safe runs are found with vector code |
| inventory.stet | The leaves and their holds, where every change to a free piece is made |
| outlook.stet | What each stream last saw in each leaf, and when that could change |
| pieces.stet | The row of leaves, and the search for the lowest safe run |

The *general* engine does everything else. It also takes over, for good, if the region grows too large for the packed one, if there come to be more than 2,048 leaves, which is typically 20,000 free pieces, if a stream gets about 8 million pieces of work ahead of what's known to be complete, or if searches keep going through many leaves in vain. The call that hands over copies the state, so it's slower than the rest.

| File | Its job |
|-|-|
| general.stet | The engine's calls |
| clocks.stet | Vector clocks, which have a counter for each stream |
| timeline.stet | What each stream comes after, through chains of waits and completions |
| free_space.stet | Free pieces, each with a clock of the work that may still touch it |
| runs.stet | A tree that counts what keeps each stream from a piece, and knows its longest safe run |
| waitlists.stet | Which pieces each unfinished piece of work holds up |

Free neighbors with different restrictions are merged only when a block spans them. Until then, a busy piece never makes a stream wait for the safe bytes beside it.

## Speed
These are rough times from one core of a shared server with AVX-512. With only AVX2, the training job takes about a fifth longer. To get your own, run `stet build bench/training.stet -o tmp/training && tmp/training`, and the same for bench/main.stet.

| Load | Engine | Time |
|-|-|-:|
| A training job on 8 streams: an allocation, with its uses, free, waits and completions | packed | 0.3 µs |
| Allocate, use and free a scratch buffer | packed | 0.2 µs |
| Make an allocator, and allocate its first block | packed | 0.5 µs |
| Pass a block between two streams, above 10,000 pieces that a stalled one holds up | both | 1.8 µs |
| Free, allocate, use, sometimes wait, and complete, with 1,000 blocks on 4 streams in 1 TiB | general | 2.3 µs |
| The same on 16 streams, and on 64 | general | 3.4 µs, 7.4 µs |
| The same with a million blocks on 4 streams | general | 8.2 µs |
| Pass a buffer round 64 streams that all hold it up, and round 600 | general | 5 µs, 0.2 ms |
| Find a wait for a small block among a million held-up pieces | general | 0.9 µs |
| Find a wait for one block that spans all million of them | general | 50 ms |
| Run out of memory, grow, use a block and shrink again, above a million blocks | packed | 0.3 µs |
| The same with 15,000 gaps among them | packed | 2.4 µs |
| The same with 500,000 gaps | general | 1.3 µs |
| Extend a cache by a row, use it and complete, above a million blocks with up to 500,000 gaps | both | 0.1 to 0.3 µs |
| Extend a block over 500,000 held-up pieces at once | general | 0.3 s |

The packed engine's search skims a summary of 32 leaves at a time, and in the training job looks inside about three. The general engine's goes down a tree that's no deeper than an offset has bits. Beyond that, a call takes time for each piece that it spans, or that the work it reports was holding up. That time grows with the number of streams, and with its square if they all hold up the piece. A request that gets a wait pays for its pieces every time, so report all of the wait's events before you ask again.

All of the waits and completions that release a piece, in whatever order, take time in proportion to the streams that hold it up times the streams that there are:
- If every stream holds up 2,000 pieces, completing the streams one at a time takes 0.4 s on 256 streams, and 2 s on 512.
- If one stream holds up 50,000 pieces, having all the others wait for it takes 1 s on 64 streams, and 4 s on 256.

Resizing takes no time for each byte or allocated block, and can be repeated without piling up memory. A shrink takes time for each free piece that it would give back, whether or not it's refused. So retrying a large one after every completion is slow: complete all of its events first, or ask `smallest_capacity`. In the packed engine, `shrink` and `smallest_capacity` also go through the leaves of the free bytes at the region's end. And `capacity_for`, which changes nothing, looks again in each leaf that has changed since `allocate` last searched it. With 2,000 leaves, that can take 60 µs.

`extend` takes time for each free piece that it takes, and none for each byte or allocated block. To refuse, the packed engine goes through the leaves of the free bytes after the block, which takes about 30 µs for 15,000 pieces. The general one just climbs its tree.

**A job that never reports completions may get slower.** Work that every stream has waited for, which with one stream is all of it, still has to be remembered in case of a shrink. So free pieces stay apart, and the general engine takes over after about 16 million pieces of work on a stream. One stream that kept replacing 1,000 blocks then went from 0.15 µs to 0.8 µs for each, and had 300 MB after 30 million. Completing each stream's work now and then prevents that.

## Memory
Add up these bytes, where S is the number of streams. The region's size doesn't matter. Count the most of each that there have ever been at once, since the allocator keeps their memory to reuse it.

| For each | General engine | Packed engine |
|-|-:|-:|
| Allocated block | 16 S + 24 | 88 |
| Free piece | about 76 S + 300 | a few MB for all of them |
| Pair of streams | 16 | none |
| Piece of work that isn't complete | 8 to 16 | none |
| Wait, until work that was queued after it is complete | about 8 S + 60 | 32 to 64 |

A free piece is a stretch of free bytes that all have the same unfinished uses. So each block that you free may be a piece of its own until its work is complete, and stays one while the bytes on both sides are allocated. With up to 8 streams, go by the general engine if it could take over (see How it works).

For example, 50,000 blocks on 1,000 streams take 50,000 × 16,024 bytes, or 800 MB, and their pairs of streams up to 16 MB. On 256 streams they take 206 MB. If each is then used in its own piece of work and freed, the pieces add 50,000 × 19,756 bytes, for 1.2 GB in all. The training job's whole process peaks at about 1.4 MB.

## What's proved, checked and tested
The numbers are those of the rules in NOTES.md. In what's proved, a byte's uses are just the work that could really touch it, which was reported with a block that had the byte at the time.

**Proved, with the help of checks on every call.** The searches for free bytes aren't proved. So the allocator checks that the bytes it takes are free, and that those it hands out or gives back are safe, and panics if they aren't. Given those checks, these hold after any series of calls, with either engine:
- If `allocate` returns a block, the stream is sure to run after every use that its bytes have ever had (1).
- `use` accepts work only if it's sure to run after every use that its bytes had as part of other buffers (1). That includes the bytes that `extend` added. Ordering a buffer's own uses is up to you.
- No use of a byte is forgotten until it's complete, even when free blocks are merged, a block is extended over them or the region is resized (5).
- No two allocated blocks share a byte, each is inside the region, and each byte of the region's whole units is either free or in a block (2).
- If `shrink` succeeds, no block has a byte that it gives back, and every use that those bytes have ever had is complete (8).

**Also proved:**
- A new or newly extended block has at least the size that was asked for, and less than one unit more. It stays allocated until it's freed, or `extend` replaces it.
- An extended block keeps its offset and takes the old one's place, and the other blocks are as they were (9). `allocated_bytes` rises by the added bytes, and the search for a wait starts where it did. A block that's already large enough comes back with nothing changed.
- If `grow` or `shrink` succeeds, the region is exactly that large and the blocks are as they were. No other call changes the capacity, and passing the present one changes nothing.
- `grow` and `shrink` fail with `:bad_capacity` exactly when the capacity is out of range, and `grow` refuses nothing else.
- `capacity_for` refuses a bad stream or size, and neither of its figures is below the present capacity.
- `free` accepts exactly the allocated blocks. `wait` and `complete` accept exactly the streams that exist and the events that this allocator has queued.
- A block or an event with another id is always refused, and `has` is false for such a block (7).
- Every block and event that an allocator gives out has its id, which never changes. Nothing with that id is refused as foreign (7).
- If several things are wrong, `use`, `extend`, `free`, `wait` and `complete` name the first, in the orders given above.
- A duplicate starts out identical to its original.
- An `extend`, `use`, `free`, `wait`, `complete`, `grow` or `shrink` that fails changes nothing. An `allocate` that fails or offers a wait leaves the blocks as they were (6).

The claims are in streamalloc.stet. history.stet and snapshots.stet define "sure to run after" and "complete", from the work, waits and completions that you reported.

**Where the proofs stop:**
- They take your reports as true, and any block or event with this allocator's id as its own. Choosing ids by the rule above is up to you.
- They're about calls that return, and don't rule out a panic or an endless loop. The allocator also panics if an index or a sum is out of range, or if the general engine finds that its records disagree.
- They don't say that `allocate` or `use` ever succeeds, that `extend` ever adds a byte, or that `shrink` ever gives one back. An allocator that waited needlessly, or never found some free bytes, would meet them.

**Only tested:**
- `allocate` finds a safe block whenever there is one (3), and it's the lowest. Bytes that `grow` adds are safe at once.
- The wait that `allocate` offers is enough (4), is for the right stretch and names no needless event. An `allocate` that gives no block changes no later answer (6).
- `allocate`, `use`, `extend` and `shrink` refuse only what they have to. `allocate` names the right problem, and `shrink` puts `:still_allocated` before `:must_complete`.
- The events in `:must_wait` and `:must_complete` are right (4, 8), and so are the figures in `:still_allocated` and `:no_room`.
- The figures of `smallest_capacity` and `capacity_for` are right (10), and so is `allocated_bytes` after calls other than `extend`.
- A block's bytes share their uses, as What counts as a use of a byte says, and get no others. But a buffer's uses from before it was extended don't make `use` ask for a wait.
- The general engine's blocks are aligned.
- No call panics or runs forever.

**The tests:**
- tests/model.tests compares random calls, including resizes and extensions, with a model that keeps a set of uses for each byte, in up to 48 bytes and with up to 20 streams at work.
- tests/plain.tests compares every answer with a plain list of stretches, on up to 70 streams and in regions on both sides of the packed engine's largest, or that grow past it.
- test/full_size.sh does the same at the packed engine's real limits. It has hundreds of leaves, grows and shrinks, extends blocks across leaves, runs out of stamps, and hands over both for unfinished work and for too many leaves.
- packed/packed.tests checks that the two engines give the same answer to each of many random calls, including after a handover. test/training.sh checks the training job's answers against those that the general engine gave.
- tests/device.tests runs up to 13 streams at once on a simulated device, at different speeds, and checks that no work finds its bytes reused or given back, and that the waits never deadlock.
- tests/two_devices.tests gives two allocators the same random calls, and checks that one refuses each of the other's blocks and events, with no change to its later answers.
- test/copies.sh checks that nine ways to copy an allocator don't compile, and test/readme.sh runs this page's examples and checks that they report completions.
- test/scale.sh runs the benchmark's loads of a million blocks, with and without resizing and extending. test/time_single_calls.sh times single calls on a piece that up to a thousand streams hold up.
- test/time_whole_jobs.sh times whole jobs of waits and completions, and checks that from 64 streams to 1,024, random ones stay within four times the growth that Speed gives. The figures in Memory were measured by hand.
