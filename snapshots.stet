// The proofs' picture of the device. None of this is compiled.
//
// Work `a` is sure to run before work `b` if every snapshot that has `b` also has `a`. So the
// claims are about any one snapshot, and need no chains of waits.

import ./timeline { Event }

// A point in some run of the streams: how many pieces of work each has run by then. It may include
// work that hasn't been queued yet.
pub spec data Snapshot { counts: List<u64> }

pub spec fn Snapshot.count(self, stream: Int) -> Int { @counts.get(stream) else 0 }

pub spec fn Snapshot.has(self, event: Event) -> Bool { event.number <= @count(event.stream) }

pub spec fn Snapshot.covers(self, clock: [Int]) -> Bool {
  every stream, count in clock { count <= @count(stream) }
}
