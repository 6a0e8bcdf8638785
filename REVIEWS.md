# Reviews

## 2027-01-07, after `extend` was added
**No bug found.**

### What was tried
Each was a program that called the package as its users do. None is committed.
- About 60 million random calls, compared with a new model that was written from the documents and keeps sets of events in place of clocks. They mixed every call, with 1 to 33 streams, alignments from 1 to 2^50 + 1, regions up to 2^56 bytes, extreme sizes and ids, freed and replaced blocks, duplicates, late and repeated reports, and streams that pass 2^24 pieces of work. Every answer matched.
- Extending and resizing among 14,000 to 36,000 pieces, on both sides of the handover, against tests/plain.stet. Every answer matched.
- Extreme streams and event numbers, and 14 more ways to copy an allocator, forge a block or set a field. All were refused.
- Eight loads with up to a million free pieces, such as a cache that grows a row at a time, a pool that's given back from the top, and a stalled stream. The slow ones are below.

### For the owner to decide
README.md or NOTES.md names each of these gaps, so none is counted as a bug. The small cases use `Allocator(1024, 2, alignment: 256)`, and give the same answers with 9 streams.

1. **Two allocators whose `id` was left out still take each other's blocks.** A and B each allocate 1,024 bytes. `A.free(B's block)` succeeds, and A then gives stream 1 the bytes that its own block's holder still has. The ticket on ids accepted this, but it's what a caller gets by default. Should `id` be required?
2. **After `extend`, `use` can be refused on the block's own stream.** This is the open question in NOTES.md. Stream 0 allocates x and stream 1 allocates n, of 256 bytes each. Stream 1 uses n and frees it. After `extend(x, 512)`, using the new block on stream 0 fails with `:must_wait` for (1, 1). That's the safe answer, but a job that never had to handle this failure will stop on it.
3. **Extending a block can make idle bytes look busy.** With x and n as above, `smallest_capacity()` is 512. Extend x to 1,024 instead, and free it unused. Now that figure is 1,024, and `shrink(512)` fails with `:must_complete` for (1, 1), which never touched those bytes. It follows from the rule that every byte of a block gets the whole block's restrictions. But README.md doesn't give that rule, and both pages say that these events are uses of the bytes in question.
4. **Retrying a large shrink after each completion can take minutes.** On 8 streams, a million blocks are each used and freed. Completing one event and then trying `shrink(256)` took 55 ms each time, or 110 s for the first 2,000. The owner accepted this cost for `allocate`, but no ticket says so of `shrink`. A caller avoids it by asking `smallest_capacity()`, or by completing all of the named events first.
5. **With many streams, waits are slow and memory is high.** One stream's work holds up 50,000 free pieces, and every stream waits for it. That took 2.5 s on 64 streams, and 27 s on 256. README.md's only figure for the general engine's memory is 16 MB for a thousand streams. But on that many, 50,000 blocks took 770 MB, and 20,000 held-up pieces took 1.7 GB. On 8 streams, a million such pieces took 1 GB.

## 2027-01-07, a second look at the same code
**No bug found.**

### What was tried
This review looked where the one above didn't. None of its programs is committed.
- Using the package from another project, by `stet add` as README.md says. The first example ran there, and `stet release` passed.
- Other builds. The training job gave the same answers without AVX-512, with `--dev`, with `--min` and as JavaScript. ARM builds, but wasn't run.
- Calls in patterns, where the last review's were random: filling the region, freeing a range upward, downward or with a stride, releasing it an event at a time, extending or shrinking through it, and carrying on with a duplicate. About 900 million were compared with tests/plain.stet, half of them without AVX-512, and 50 million more as Wasm and JavaScript. Another 400 million ran on a copy whose packed engine had small limits, to reach recounts and handovers sooner. Every answer matched. As a check on these calls, a slip was planted in the search of another copy, and they caught it.
- The training job with extensions, growing on demand and shrinking at each step, for 180 million allocations in each of two shapes. It stayed near 0.3 µs for each, and under 14 MB.
- Four cores sharing one allocator behind a lock, on both engines, and the text of every `Problem`. Nothing was wrong.
- Twelve more loads, such as a paged cache, a ring of 500,000 pages, barriers among 256 streams and shuffled reports. The costly ones are below.

### For the owner to decide
README.md names each of these gaps, so none is counted as a bug. They come on top of the five above, which are still open.

1. **An allocator that replaces one with the same id accepts the old one's events and blocks.** On `Allocator(1024, 2, alignment: 256, id: 1)`, stream 0 allocates 1,024 bytes and uses them, giving event e. The device is reset, and gets a new allocator with the id 1. There stream 0 allocates 1,024 bytes, uses them and frees them, so stream 1 is told to wait. A late `complete(e)` is then accepted, and stream 1 gets the bytes at once, though the new work hasn't run. It's the same with 9 streams. README.md warns of equal ids, but its advice is an id for each device, and its example uses the device's number. Should it say that a replacement needs a new id?
2. **Completing many streams one at a time can take minutes.** Each of 2,000 blocks is used once by every stream, as shared weights are, and all are freed. Then each stream's last event is completed. That took 0.4 s on 64 streams, 22 s on 256 and 233 s on 512. README.md gives the square of the number of streams for one call, but here there's a call for each stream, so the job takes the cube. On 512 streams it took 0.3 s if the completions came before the frees, and 2 s if one stream waited for the rest and only its event was completed. Is that cost acceptable, and should README.md give those two ways round it?
3. **A job that copies README.md's first example piles up memory.** That example never calls `complete`. With its loop passing the one block back and forth between two streams, 10 million rounds took 580 MB, and 50 million took 3.4 GB in 25 s. README.md says to report completions, but its only figure is 300 MB after 30 million, for a job with no waits. With a completion every 1,000 rounds, 100 million stayed under 14 MB. Should the example report one?
