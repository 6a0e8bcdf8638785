// A job with two devices has an allocator for each, and passes one of them what the other gave out.

import streamalloc { Allocator, Block }

fn get_block(edit memory: Allocator, stream: Int, size: Int) -> Block {
  :ready(block) = memory.allocate(stream, size) else panic("a safe block was expected")
  block
}

// An allocator whose bytes are all in one block of stream 0. Nine streams take the general engine.
fn filled(id: Int, streams: Int) -> (Allocator, Block) {
  var memory = Allocator(1024, streams, id: id)
  block = get_block(edit memory, 0, 1024)
  (memory, block)
}

test "freeing another allocator's block doesn't free its twin" {
  streams = each(2, 9)
  var (a, x) = filled(1, streams)
  (b, y) = filled(2, streams)
  expect a.free(y) fails :wrong_allocator(2)
  expect x.offset == 0 and y.offset == 0 and x != y and not a.has(y)
  expect a.has(x) and b.has(y) and a.allocated_bytes == 1024
  expect a.allocate(1, 1) fails :out_of_memory
}
