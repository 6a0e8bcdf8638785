# streamalloc

An allocator for asynchronous work queues. It reuses a freed block at once on its own queue, and elsewhere only once that's safe.
