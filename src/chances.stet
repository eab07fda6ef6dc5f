// The chance of getting somewhere, and how much of it there's time for.
import ./charts { max_time_limit }

pub type TimeLeft = Int where 0 <= it <= max_time_limit

// `within[n]` only counts the ways that take at most n minutes. Each goes through the same
// arithmetic as `overall`, so it's the very same float if every way fits. Adding up a chance for
// each minute instead could round to another percentage.
pub type Chance { pub readonly overall: F64, pub readonly within: [F64; max_time_limit + 1] }

pub fn Chance.zero() -> Chance { Chance { overall: 0.0, within: [0.0; max_time_limit + 1] } }

// It's certain, and takes no time.
pub fn Chance.one() -> Chance { Chance { overall: 1.0, within: [1.0; max_time_limit + 1] } }

pub fn Chance.add(edit self, other: Chance, share: F64) {
  @overall += other.overall * share
  for minutes in 0..=max_time_limit { @within[minutes] += other.within[minutes] * share }
}

// Makes each way take this much longer.
pub fn Chance.delay(edit self, minutes: Size) {
  before = @within
  for left in 0..=max_time_limit {
    @within[left] = if left < minutes { 0.0 } else { before[left - minutes] }
  }
}
