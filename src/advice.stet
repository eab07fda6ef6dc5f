// An estimate as the mechanic sees it.
import json { Json }
import ./charts { TimeLimit, max_time_limit }
import ./estimates { Estimate }

// A tow is recommended when the chance of a repair is under this.
pub data TowPolicy { below_percent: Threshold = 30 }
pub type Threshold = Int where 1 <= it <= 100

// A job's time limit, and the whole minutes that it has used, which may be more. `on_step` is how
// many of those it has used since its latest turn.
pub data Budget { limit: TimeLimit, used: Size, on_step: Size } where on_step <= used

// Whether a way fits in the time left. `way` is its minutes in full, of which `shown` are for the
// step that's shown.
spec fn Budget.fits(self, way: Int, shown: Int) -> Bool {
  still_charged = if shown == 0 { 0 } else { max(shown - @on_step, 1) }
  way - shown + still_charged <= max(@limit - @used, 0)
}

// Returns the minutes of the longest way that fits. Each begins with the step that's shown, so the
// time that's been spent on that is given back, short of its last minute.
fn Budget.longest_way(self, shown_minutes: Size) -> Size {
  claim every way: Int {
    if way >= shown_minutes { (way <= result) == @fits(way, shown_minutes) }
  }

  max(@limit - @used + min(@on_step, max(shown_minutes - 1, 0)), 0)
}

// The optional fields are only for a job that has a time limit.
pub data Advice is Json {
  repair_percent: Int,
  minutes_left: Int,
  minutes_used: Size? = none,
  in_time_percent: Int? = none,
  recommend_tow: Bool,
  limit_needed: TimeLimit? = none,
}

// It goes by the rounded chance, so the advice never disagrees with the figure beside it.
pub fn advise(estimate: Estimate, policy: TowPolicy, budget: Budget? = none) -> Advice {
  // With no chance of a repair, a mechanic is told so, and to call a tow.
  claim if estimate.repair.overall == 0.0 { result.repair_percent == 0 and result.recommend_tow }
  claim result.recommend_tow
    == ((result.in_time_percent else result.repair_percent) < policy.below_percent)

  // The chance in time is that of the ways that fit in what's left, and is only shown with a limit.
  claim result.repair_percent == percent(estimate.repair.overall)
  claim result.minutes_used == budget?.used
  claim if budget is some(time) {
    result.in_time_percent
      == some(percent(estimate.repair.within[time.longest_way(estimate.shown_minutes)]))
  } else {
    result.in_time_percent is none and result.limit_needed is none
  }

  claim if result.in_time_percent is some(in_time) { in_time <= result.repair_percent }

  repair_percent = percent(estimate.repair.overall)
  minutes_left = estimate.minutes_left.round().to_int() else panic("a guide's length is limited")
  some(time) = budget else return Advice {
    repair_percent,
    minutes_left,
    recommend_tow: repair_percent < policy.below_percent,
  }

  in_time_percent = percent_in_time(estimate, time)
  proof percent_keeps_order(chance_in_time(estimate, time), estimate.repair.overall)
  recommend_tow = in_time_percent < policy.below_percent
  Advice {
    repair_percent,
    minutes_left,
    minutes_used: time.used,
    in_time_percent,
    recommend_tow,
    limit_needed: if recommend_tow { limit_needed(estimate, policy, time) } else { none },
  }
}

// Returns the smallest limit at which no tow would be recommended.
fn limit_needed(estimate: Estimate, policy: TowPolicy, now: Budget) -> TimeLimit? {
  claim if result is some(limit) {
    percent_in_time(estimate, Budget { ..now, limit }) >= policy.below_percent
  }

  claim every limit in 1..(result else max_time_limit + 1) {
    percent_in_time(estimate, Budget { ..now, limit }) < policy.below_percent
  }

  for limit in 1..=max_time_limit {
    if percent_in_time(estimate, Budget { ..now, limit }) >= policy.below_percent { return limit }
  }

  none
}

fn chance_in_time(estimate: Estimate, budget: Budget) -> F64 {
  estimate.repair.within[budget.longest_way(estimate.shown_minutes)]
}

fn percent_in_time(estimate: Estimate, budget: Budget) -> Int {
  percent(chance_in_time(estimate, budget))
}

fn percent(chance: F64) -> Int {
  (chance * 100.0).round().to_int(0, 100) else panic("a chance is from 0 to 1")
}

proof fn percent_keeps_order(low: F64, high: F64) {
  require 0.0 <= low <= high
  claim if percent(low) returns lower and percent(high) returns higher { lower <= higher }

  prove low * 100.0 <= high * 100.0

  if high * 100.0 <= 1000.0 { prove (low * 100.0).round() <= (high * 100.0).round() }
}

// A higher limit, or less time used, never shows a lower chance or brings on a tow.
pub proof fn more_time_never_hurts(
  estimate: Estimate,
  policy: TowPolicy,
  less: Budget,
  more: Budget,
) {
  require less.limit - less.used <= more.limit - more.used, less.on_step <= more.on_step
  claim if advise(estimate, policy, less) returns hurried
      and advise(estimate, policy, more) returns relaxed {
    hurried.in_time_percent is some(lower)
      and relaxed.in_time_percent is some(higher)
      and lower <= higher
      and (hurried.recommend_tow or not relaxed.recommend_tow)
  }

  percent_keeps_order(chance_in_time(estimate, less), chance_in_time(estimate, more))
}

// Between two turns, the clock never raises the chance in time. Nor does it lower it while the step
// that's shown has a minute left.
pub proof fn clock_only_counts_overtime(
  estimate: Estimate,
  policy: TowPolicy,
  earlier: Budget,
  later: Budget,
) {
  require later.limit == earlier.limit
  require later.used - earlier.used == later.on_step - earlier.on_step, later.used >= earlier.used
  claim if advise(estimate, policy, earlier) returns first
      and advise(estimate, policy, later) returns second {
    first.in_time_percent is some(before)
      and second.in_time_percent is some(after)
      and if later.on_step < estimate.shown_minutes { after == before } else { after <= before }
  }

  percent_keeps_order(chance_in_time(estimate, later), chance_in_time(estimate, earlier))
}

// Another limit lifts the advice to tow exactly if it's at least the one that's said to be needed.
pub proof fn needed_limit_is_right(
  estimate: Estimate,
  policy: TowPolicy,
  now: Budget,
  limit: TimeLimit,
) {
  claim if advise(estimate, policy, now) returns shown
      and advise(estimate, policy, Budget { ..now, limit }) returns changed {
    if shown.recommend_tow {
      changed.recommend_tow == (limit < (shown.limit_needed else max_time_limit + 1))
    } else {
      shown.limit_needed is none
    }
  }

  prove every needed in 1..=limit {
    if percent_in_time(estimate, Budget { ..now, limit: needed }) returns lower
        and percent_in_time(estimate, Budget { ..now, limit }) returns higher {
      lower <= higher
    }
  } by {
    percent_keeps_order(
      chance_in_time(estimate, Budget { ..now, limit: needed }),
      chance_in_time(estimate, Budget { ..now, limit }),
    )
  }
}
