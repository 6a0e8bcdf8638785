# Notes

## Open questions
None.

## Rules that must always hold
README.md says what counts as a *use* of a byte, and when bytes are *safe* for a stream.

1. A stream never gets a block, or gets to use one, if it could run before the block's earlier uses finish. Those include the uses of the bytes that `extend` added, but never the buffer's own.
2. No two blocks that are in use share a byte, and no byte of the region is ever lost, whatever its capacity is at the time.
3. A stream is never told to wait when a large enough stretch of free bytes is already safe for it. So it can reuse at once a block whose bytes have had no use but its own.
4. The events that a call names are enough. Once a wait that's offered is reported, the same request gets a block. Once the events of a refused shrink are complete, the same shrink succeeds.
5. No restriction is ever lost. Merging free blocks, extending a block over them and resizing the region never make busy bytes look safe.
6. A call changes nothing if it's refused, is answered with a wait, or only asks a question.
7. A block or an event is refused as foreign exactly when it has another allocator's id, and every one that an allocator gives out has its own.
8. Bytes are given back only when no block has them and every use that they've ever had is complete. A wait is never enough, and work that isn't one of their uses never holds them up.
9. A block never moves, even when it's extended or the region is resized.
10. `smallest_capacity` and `capacity_for` agree exactly with what `shrink` and `allocate` would do.

## Other rules
- A wait is for the first large enough stretch of free bytes after where the newest block ended when it was allocated, or else for the lowest. Extending and resizing don't move that point. Buffers that are reused in turn then wait for the oldest, but it isn't always the shortest wait.
- A wait reserves nothing. If something else is allocated or extended, or the region shrinks, before the request is repeated, the answer may be another wait, or `:out_of_memory`.
- Work that used both a buffer and a neighbor is an earlier use once the buffer is extended over that neighbor's bytes.
- Completions and waits may be reported late, twice or out of order.
- Bytes at the region's end that don't fill a unit of the alignment aren't used until it grows enough to fill one.
- `:must_complete` never names a later event in place of the uses that it comes after, since that would also wait for other work.
- Making an allocator with a capacity outside 0 to 2^56, or with an alignment or a number of streams below 1, is the caller's bug, and panics.
- An event prints without its `allocator` if that's 0, as it can be written.
