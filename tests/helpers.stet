// The steps that many tests share. It isn't a .tests file, since the programs here use it too.

import streamalloc { Allocator, Block, Event }

// Allocates a block that has to be safe at once.
pub fn get_block(edit memory: Allocator, stream: Int, size: Int) -> Block {
  :ready(block) = memory.allocate(stream, size) else panic("a safe block was expected")
  block
}

// Allocates a block, uses it on the same stream and frees it, and returns the use's event.
pub fn use_once(edit memory: Allocator, stream: Int, size: Int) -> ignorable Event {
  block = get_block(edit memory, stream, size)
  used = memory.use(stream, [block])
  memory.free(block)
  used
}

// Up to eight streams take the packed engine, and more take the general one.
pub fn four_units(streams: Int) -> Allocator { Allocator(1024, streams, alignment: 256, id: 1) }

// An event of an allocator that `four_units` made.
pub fn event(stream: Int, number: Int) -> Event { Event { stream, number, allocator: 1 } }
