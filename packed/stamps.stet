// Events and vector clocks in 32-bit numbers, so that a whole clock fits in one vector register.

pub const max_streams = 8

pub type Stream = Int where 0 <= it < max_streams

pub const max_stamp = (1 << 27) - 1

// An event, as `count * max_streams + stream`. A count of 0 stands for no work at all.
pub type Stamp = i32 where 0 <= it <= max_stamp

// Lane s is a stamp of stream s, which stands for its work up to there, or else it's 0.
pub type Stamps = [Stamp; max_streams]

pub const nothing: Stamps = [0; max_streams]

pub const everything: Stamps = [max_stamp; max_streams]

pub spec fn is_clock(clock: Stamps) -> Bool {
  every lane in 0..max_streams { clock[lane] == 0 or clock[lane] % max_streams == lane }
}

pub inline fn stream_of(stamp: Stamp) -> Stream {
  claim result == stamp % max_streams

  Int(stamp & (max_streams - 1))
}

// Whether a clock has a stamp's work.
pub spec fn includes(clock: Stamps, stamp: Stamp) -> Bool {
  stamp <= clock[Int(stamp) % max_streams]
}

// The clock that has just this stamp.
pub inline fn only(stamp: Stamp) -> Stamps {
  claim every lane in 0..max_streams {
    result[lane] == if lane == stamp % max_streams { stamp } else { 0 }
  }

  var clock = nothing
  for lane in 0..max_streams {
    clock[lane] = if i32(lane) == stamp & (max_streams - 1) { stamp } else { 0 }
  }

  clock
}

// Whether all the work in `needed` is also in `known`.
pub inline fn covers(known: Stamps, needed: Stamps) -> Bool {
  claim result == every lane in 0..max_streams { needed[lane] <= known[lane] }

  var is_missing = false
  for lane in 0..max_streams { is_missing |= needed[lane] > known[lane] }
  not is_missing
}

// The work that's in either clock.
pub inline fn merged(first: Stamps, second: Stamps) -> Stamps {
  claim every lane in 0..max_streams { result[lane] == max(first[lane], second[lane]) }

  var clock = nothing
  for lane in 0..max_streams { clock[lane] = max(first[lane], second[lane]) }
  clock
}

// The part of `needed` that `known` doesn't cover.
pub inline fn beyond(known: Stamps, needed: Stamps) -> Stamps {
  claim every lane in 0..max_streams {
    result[lane] == if needed[lane] > known[lane] { needed[lane] } else { 0 }
  }

  var clock = nothing
  for lane in 0..max_streams {
    clock[lane] = if needed[lane] > known[lane] { needed[lane] } else { 0 }
  }

  clock
}

// A clock with a stamp of each stream, even where that stands for no work.
pub spec fn is_full_clock(clock: Stamps) -> Bool {
  every lane in 0..max_streams { clock[lane] % max_streams == lane }
}

// A stamp of this lane, recounted from `origin`.
pub spec fn lane_after_recount(stamp: Int, lane: Stream, origin: Stamps) -> Int {
  if stamp > origin[lane] { stamp - origin[lane] + lane } else { 0 }
}

// What `recounted` returns, if `origin` is a full clock.
pub spec fn after_recount(origin: Stamps, stamp: Stamp) -> Stamp {
  i32(min(lane_after_recount(stamp, stamp % max_streams, origin), stamp))
}

pub spec fn is_recounted(after: Stamps, before: Stamps, origin: Stamps) -> Bool {
  every lane in 0..max_streams {
    after[lane] == lane_after_recount(before[lane], lane, origin)
  }
}

// A stamp, recounted from `origin`. Work up to there becomes 0.
pub inline fn recounted(stamp: Stamp, origin: Stamps) -> Stamp {
  claim result == lane_after_recount(stamp, stamp % max_streams, origin)

  lane = stream_of(stamp)
  if stamp > origin[lane] { stamp - origin[lane] + i32(lane) } else { 0 }
}

pub fn recount(edit clock: Stamps, origin: Stamps) {
  claim is_recounted(clock, old clock, origin)

  for lane, edit stamp in clock {
    stamp = if stamp > origin[lane] { stamp - origin[lane] + i32(lane) } else { 0 }
  }
}
