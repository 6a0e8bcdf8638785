# Notes

## Open questions
- **Does the package own the region's bytes?** It assumes not, since an accelerator's memory isn't the host's to touch. A block is an offset and a size.
- **Is a block that another stream also used still reused at once on its own stream?** It assumes not. Safety comes first, so its own stream needs that other use to be waited for or complete.
- **What if a block that was handed to one stream is then used on another?** That stream could overtake the block's earlier uses just as well, so the use is refused, with the wait that would make it safe.
- **Should a block or an event from another allocator be refused?** It assumes that callers keep them apart. Two allocators that get the same calls, as two devices in one job might, give out equal blocks and events. Freeing the wrong one then frees its twin, whose bytes are handed out while they're in use. To refuse it, the caller would have to give each allocator an id.
- **May an allocator be copied?** It assumes so, as any value may. But storing one and then using the original makes a copy without warning, and both hand out the same bytes. A `unique type` would rule that out, along with trying calls on a copy.
- **Should bytes get their own restrictions back if their block is freed unused?** It assumes not, since merged blocks keep those of both halves. So one busy byte can hold up a gigabyte that no work has touched.
- **Should a wait be the shortest, or reserve its bytes?** It assumes neither. A stream may be told to wait for another's thousandth piece of work where its first would do, and a busier stream can take the bytes first every time.
- **Will callers repeat a large request after every completion?** It assumes not. Each try goes through all the pieces that the request spans, so doing that over 50,000 of them takes 40 seconds in all. A clock in each node of the tree would avoid it, and slow the other calls.

## Rules that must always hold
1. A stream never gets a block, or gets to use one, if it could run before the block's earlier uses finish.
2. No two blocks that are in use share a byte, and no byte is ever lost.
3. A stream is never told to wait when a large enough stretch of free bytes is already safe for it. So it can reuse at once a block whose bytes only it has used.
4. A wait that's offered is enough: once it's reported, the same request gets a block.
5. A block that's merged from several free ones keeps the restrictions of them all.
6. A call that's refused, or answered with a wait, changes nothing.

## Other rules
- Of the safe places, a block takes the lowest. So a block that was just freed is open to its stream at once, but lower safe bytes go first.
- A wait is for the first large enough stretch of free bytes after the newest block, or else for the lowest. Buffers that are reused in turn then wait for the oldest, but it isn't always the shortest wait.
- A wait reserves nothing. If something else is allocated before the request is repeated, the answer may be another wait, or `:out_of_memory`.
- Every byte of a block gets the restrictions of the whole block, and keeps them if it's freed without being used.
- Completions and waits may be reported late, twice or out of order.
- Bytes at the region's end that don't fill a unit of the alignment are never used.
- A region has 0 to 2^56 bytes, and the alignment and the number of streams are at least 1. Anything else is the caller's bug, and panics.
- A block or an event from another allocator isn't always noticed.
