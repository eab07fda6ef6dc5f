// The chance of getting somewhere, and how much of it there's time for.
import ./charts { max_time_limit }

// `within[n]` only counts the ways that take at most n minutes. Each goes through the same
// arithmetic as `overall`, so it's the very same float if every way fits. Adding up a chance for
// each minute instead could round to another percentage.
pub type Chance { pub readonly overall: F64, pub readonly within: [F64; max_time_limit + 1] }
  // More time never lowers it, and it's never above the overall chance.
  claim every less in 0..=max_time_limit {
    every more in less..=max_time_limit { 0.0 <= @within[less] <= @within[more] <= @overall }
  }

pub fn Chance.zero() -> Chance { Chance { overall: 0.0, within: [0.0; max_time_limit + 1] } }

// It's certain, and takes no time.
pub fn Chance.one() -> Chance { Chance { overall: 1.0, within: [1.0; max_time_limit + 1] } }

pub fn Chance.add(edit self, other: Chance, share: F64) {
  require 0.0 < share <= 1.0

  spec before = self
  @overall += other.overall * share
  for minutes in 0..@within.size {
    invariant every at in 0..=max_time_limit {
      identical(
        @within[at],
        if at < minutes { before.within[at] + other.within[at] * share } else { before.within[at] },
      )
    }

    @within[minutes] += other.within[minutes] * share
  }

  prove every less in 0..=max_time_limit {
    every more in less..=max_time_limit { 0.0 <= @within[less] <= @within[more] <= @overall }
  } by {
    keeps_order(
      before.within[less],
      before.within[more],
      other.within[less],
      other.within[more],
      share,
    )
    keeps_order(before.within[more], before.overall, other.within[more], other.overall, share)
  }
}

// Rounding never takes the smaller sum past the larger.
proof fn keeps_order(low: F64, high: F64, added_low: F64, added_high: F64, share: F64) {
  require 0.0 <= low <= high, 0.0 <= added_low <= added_high, 0.0 < share <= 1.0
  claim 0.0 <= low + added_low * share <= high + added_high * share

  prove 0.0 <= added_low * share <= added_high * share
  prove low + added_low * share <= high + added_low * share
  prove high + added_low * share <= high + added_high * share
}

// Makes each way take this much longer.
pub fn Chance.delay(edit self, minutes: Size) {
  claim identical(@overall, old @overall)
  claim every left in 0..=max_time_limit {
    @within[left] == if left < minutes { 0.0 } else { (old @within)[left - minutes] }
  }

  before = @within
  for left in 0..=max_time_limit {
    @within[left] = if left < minutes { 0.0 } else { before[left - minutes] }
  }
}
