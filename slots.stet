// The blocks that are allocated. Each has a slot, by which an engine knows it.

// The bytes `offset..offset + size` of the allocator whose id is `allocator`.
pub type Block {
  pub readonly offset: Int,
  pub readonly size: Int,
  pub readonly allocator: Int,
  internal readonly slot: Int,

  // How many blocks were allocated before it. This tells a freed block from a later one in the same
  // slot. An extended block keeps its serial, and its size tells it from the one that it replaced.
  internal readonly serial: Int,
}
  claim @serial >= 0

Block is Equal

pub spec fn Block.has(self, offset: Int) -> Bool { @offset <= offset < @offset + @size }

// Whether this is the other block, or what that was extended to.
pub spec fn Block.continues(self, other: Block) -> Bool {
  other.size <= @size and self == Block { ..other, size: @size }
}

// A vacant slot's serial is `vacant`, and its offset is the next vacant slot.
type Slot { offset: Int, size: Int, serial: Int }

const vacant = -1

pub type Slots {
  pub readonly allocator: Int,
  slots: List<Slot> = [],
  pub readonly next_slot: Int = 0,  // The first vacant slot, or else `slots.size`.
  pub readonly next_serial: Int = 0,
}
  claim @next_serial >= 0 and every slot in @slots { slot.serial < @next_serial }

  // The chain of vacant slots has no others in it, and never comes back to one.
  claim is_vacant(@slots, @next_slot)
  claim every slot in @slots {
    if slot.serial == vacant { is_vacant(@slots, slot.offset) and slot.offset != @next_slot }
  }
  claim every j in 0..@slots.size, i in 0..j {
    if @slots[i].serial == vacant and @slots[j].serial == vacant {
      @slots[i].offset != @slots[j].offset
    }
  }

spec fn is_vacant(slots: [Slot], index: Int) -> Bool {
  index == slots.size or (slots.get(index) is some(slot) and slot.serial == vacant)
}

pub fn Slots.new(allocator: Int) -> Slots {
  claim result.allocator == allocator
  claim result.next_serial == 0 and every block: Block { not result.has(block) }

  Slots { allocator }
}

pub inline fn Slots.has(self, block: Block) -> Bool {
  block.allocator == @allocator
    and @slots.get(block.slot)
      == Slot { offset: block.offset, size: block.size, serial: block.serial }
}

// Puts a new block in `next_slot`.
pub inline fn Slots.add(edit self, offset: Int, size: Int) -> Block {
  claim result.offset == offset and result.size == size and result.slot == old @next_slot
  claim result.serial == old @next_serial and @next_serial == result.serial + 1
  claim every block: Block { @has(block) == ((old self).has(block) or block == result) }
  claim every block: Block {
    if (old self).has(block) { block.slot != result.slot }
  }

  (slot, serial) = (@next_slot, @next_serial)
  if slot == @slots.size {
    @slots.push(Slot { offset: slot + 1, size: 0, serial: vacant })
  }

  @next_slot = replace(edit @slots[slot], Slot { offset, size, serial }).offset
  @next_serial += 1
  Block { offset, size, allocator: @allocator, slot, serial }
}

// Replaces a block with a larger one at the same offset.
pub fn Slots.extend(edit self, block: Block, size: Int) -> Block {
  proved require @has(block) and size > block.size
  claim result.continues(block) and result.size == size
  claim @next_serial == old @next_serial and result.serial < @next_serial
  claim every other: Block {
    @has(other) == (((old self).has(other) and other != block) or other == result)
  }

  @slots[block.slot].size = size
  Block { ..block, size }
}

pub inline fn Slots.remove(edit self, block: Block) {
  proved require @has(block)
  claim @next_serial == old @next_serial
  claim every other: Block { @has(other) == ((old self).has(other) and other != block) }

  @slots[block.slot] = Slot { offset: @next_slot, size: 0, serial: vacant }
  @next_slot = block.slot
}
