// The handover copies the packed engine's state into a general one, which answers every later call.
// engine.stet asks for it once the packed engine is outgrown, or the region is to grow too large.

part of packed

// The general engine, in the same state.
pub fn Packed.hand_over(self) -> General {
  claim result.timeline.streams == @order.streams
  claim every stream in 0..@order.streams {
    result.timeline.queued(stream) == @order.queued(stream)
  }

  claim every snapshot: Snapshot {
    if @order.agrees_with(snapshot) { result.timeline.agrees_with(snapshot) }
  }

  claim every offset: Int { result.space.has(offset) == @is_free(offset) }
  claim every offset: Int, snapshot: Snapshot {
    if @is_held_up(offset, snapshot) and result.timeline.agrees_with(snapshot) {
      result.space.is_held_up(offset, snapshot)
    }
  }

  claim every slot in 0..@slots.size { @has_handed_over_slot(slot, result) }

  timeline = @order.hand_over()
  var general = General.of(timeline, @hand_over_space(timeline))
  for slot, uses in @slots {
    invariant every done in 0..slot { @has_handed_over_slot(done, general) }

    general.set_uses(slot, @order.numbers(uses.earlier), @order.numbers(uses.all))
  }

  general
}

pub spec fn Packed.has_handed_over_slot(self, slot: Int, general: General) -> Bool {
  every snapshot: Snapshot {
    (if @awaits_earlier(slot, snapshot) { general.awaits_earlier(slot, snapshot) })
      and if @awaits_any(slot, snapshot) { general.awaits_any(slot, snapshot) }
  }
}

fn Packed.hand_over_space(self, timeline: Timeline) -> FreeSpace {
  spec nodes = @pieces.inventory.nodes
  spec holds = @pieces.inventory.holds
  proved require timeline.streams == @order.streams
  claim result.streams == @order.streams
  claim every offset: Int { result.has(offset) == @is_free(offset) }
  claim every offset: Int, snapshot: Snapshot {
    if @is_held_up(offset, snapshot) and timeline.is_finished_in(snapshot) {
      result.is_held_up(offset, snapshot)
    }
  }

  var space = FreeSpace.of(timeline)
  for id, node in @pieces.inventory.nodes {
    invariant every offset: Int {
      space.has(offset) == any done in 0..id { nodes[done].leaf.has(unit_of(offset, @alignment)) }
    }

    invariant every done in 0..id, offset: Int, stamp: Stamp, snapshot: Snapshot {
      if nodes[done].leaf.awaits(holds, unit_of(offset, @alignment), stamp)
          and @order.is_pending(stamp, snapshot)
          and timeline.is_finished_in(snapshot) {
        space.is_held_up(offset, snapshot)
      }
    }

    @hand_over_leaf(node.leaf, timeline, edit space)
  }

  space
}

fn Packed.hand_over_leaf(self, leaf: Leaf, timeline: Timeline, edit space: FreeSpace) {
  spec holds = @pieces.inventory.holds
  proved require timeline.streams == @order.streams and space.streams == @order.streams
  proved require every offset: Int {
    not (space.has(offset) and leaf.has(unit_of(offset, @alignment)))
  }

  claim space.streams == @order.streams
  claim every offset: Int {
    space.has(offset) == ((old space).has(offset) or leaf.has(unit_of(offset, @alignment)))
  }

  claim every offset: Int, snapshot: Snapshot {
    if (old space).is_held_up(offset, snapshot) { space.is_held_up(offset, snapshot) }
  }

  claim every offset: Int, stamp: Stamp, snapshot: Snapshot {
    if leaf.awaits(holds, unit_of(offset, @alignment), stamp)
        and @order.is_pending(stamp, snapshot)
        and timeline.is_finished_in(snapshot) {
      space.is_held_up(offset, snapshot)
    }
  }

  for lane in 0..leaf.count() {
    invariant every offset: Int {
      space.has(offset)
        == ((old space).has(offset)
          or any k in 0..lane { leaf.is_in(k, unit_of(offset, @alignment)) })
    }

    invariant every k in 0..lane, offset: Int, stamp: Stamp, snapshot: Snapshot {
      if leaf.is_in(k, unit_of(offset, @alignment))
          and holds.includes(leaf.holds[k], stamp)
          and @order.is_pending(stamp, snapshot)
          and timeline.is_finished_in(snapshot) {
        space.is_held_up(offset, snapshot)
      }
    }

    (start, end) = (Int(leaf.starts[lane]) * @alignment, Int(leaf.ends[lane]) * @alignment)
    prove every offset: Int {
      leaf.is_in(lane, unit_of(offset, @alignment)) == (start <= offset < end)
    }

    uses = @order.numbers(@pieces.inventory.holds.clock(leaf.holds[lane]))
    space.add(start, end, uses, timeline)
  }
}
