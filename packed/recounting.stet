// A stamp has room for only so much of a stream's work. When one passes its limit, every stamp is
// recounted from the finished work, which no restriction needs any more. If that leaves a stream
// with too little room, the engine is outgrown.

part of packed

fn Packed.recount(edit self) {
  spec before = old self
  claim @keeps(before)
  claim every stream in 0..@order.streams { @order.queued(stream) == before.order.queued(stream) }

  origin = @order.recount()
  @pieces.recount(origin)
  recount_slots(edit @slots, origin)
  prove every snapshot: Snapshot {
    if before.order.agrees_with(snapshot) { before.order.is_within(origin, snapshot) }
  }

  prove every stamp: Stamp, snapshot: Snapshot {
    if before.order.is_within(origin, snapshot) and before.order.is_pending(stamp, snapshot) {
      @order.is_pending(stamps.after_recount(origin, stamp), snapshot)
    }
  }

  prove every slot: Int, snapshot: Snapshot { @keeps_slot(before, slot, snapshot) }
  for stream in 0..@order.streams {
    @is_outgrown |= @order.clock(stream)[stream] > @limits.stamp / 2
  }
}

fn recount_slots(edit slots: [Uses], origin: Stamps) {
  proved require stamps.is_full_clock(origin)
  claim every slot, uses in slots {
    stamps.is_recounted(uses.earlier, (old slots)[slot].earlier, origin)
      and stamps.is_recounted(uses.all, (old slots)[slot].all, origin)
  }

  for edit uses in slots {
    stamps.recount(edit uses.earlier, origin)
    stamps.recount(edit uses.all, origin)
  }
}
