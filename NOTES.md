# Notes

## Open questions
None.

## Rules that must always hold
A *use* of a byte needn't have touched it. Work that's reported with a block is a use of all of that block's bytes. When `allocate` or `extend` makes a block, each use of any of its bytes becomes a use of them all, and stays one even if the block is freed unused. Nothing else is a use. Bytes are *safe* for a stream if it's sure to run after all of their uses.

1. A stream never gets a block, or gets to use one, if it could run before the block's earlier uses finish. Those include the uses of the bytes that `extend` added, but never the buffer's own.
2. No two blocks that are in use share a byte, and no byte of the region is ever lost, whatever its capacity is at the time.
3. A stream is never told to wait when a large enough stretch of free bytes is already safe for it. So it can reuse at once a block whose bytes have had no use but its own.
4. A wait that's offered is enough: once it's reported, the same request gets a block.
5. A block that's merged from several free ones, or extended over them, keeps the restrictions of them all.
6. A call that's refused, or answered with a wait, changes nothing.
7. A block or an event with another allocator's id is always refused, and changes nothing.
8. Every block and event that an allocator gives out has its id, so it never refuses one of them as foreign.
9. Bytes are given back only when no block has them and every use that they've ever had is complete. A wait is never enough.
10. Resizing never makes busy bytes look safe, and never moves a block.
11. Only the uses of some bytes can hold up giving them back. The events that a refused shrink names are enough: once they're complete, the same call succeeds.
12. `smallest_capacity` and `capacity_for` change nothing, and agree exactly with what `shrink` and `allocate` would do.
13. An extended block keeps its offset, and shares no byte with another block. If `extend` is refused, the block stays allocated.

## Other rules
- Of the safe places, a block takes the lowest. So even if a block that was just freed is safe for its stream, lower safe bytes go first.
- A block whose bytes have a use on another stream is reused on its own stream only once that use has been waited for or is complete.
- A wait is for the first large enough stretch of free bytes after where the newest block ended when it was allocated, or else for the lowest, even if the region has been smaller since. Buffers that are reused in turn then wait for the oldest, but it isn't always the shortest wait.
- A wait reserves nothing. If something else is allocated or extended, or the region shrinks, before the request is repeated, the answer may be another wait, or `:out_of_memory`.
- Work that used both a buffer and a neighbor is an earlier use once the buffer is extended over that neighbor's bytes.
- Completions and waits may be reported late, twice or out of order.
- Bytes at the region's end that don't fill a unit of the alignment aren't used until it grows enough to fill one. A unit that a shrink cuts is treated as given back.
- The events of `:must_complete` are always uses of the bytes in question, in the sense above, so they may never have touched them. A later event that comes after several of them isn't named in their place, since it would also wait for other work.
- A region has 0 to 2^56 bytes, and the alignment and the number of streams are at least 1. Making an allocator with anything else is the caller's bug, and panics, but `grow` and `shrink` fail with `:bad_capacity`.
- An event prints without its `allocator` if that's 0, as it can be written.
