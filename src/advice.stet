// An estimate as the mechanic sees it.
import json { Json }
import ./chances { Chance }
import ./charts { TimeLimit, max_time_limit }
import ./estimates { Estimate }

// A tow is recommended when the chance of a repair is under this.
pub data TowPolicy { below_percent: Threshold = 30 }
pub type Threshold = Int where 1 <= it <= 100

// A job's time limit, and the whole minutes that it has used, which may be more.
pub data Budget { limit: TimeLimit, used: Size }

// The optional fields are only for a job that has a time limit.
pub data Advice is Json {
  repair_percent: Int,
  minutes_left: Int,
  minutes_used: Size? = none,
  in_time_percent: Int? = none,
  recommend_tow: Bool,
  limit_needed: TimeLimit? = none,
}

// It goes by the rounded chance, so the advice never disagrees with the figure beside it.
pub fn advise(estimate: Estimate, policy: TowPolicy, budget: Budget? = none) -> Advice {
  // With no chance of a repair, a mechanic is told so, and to call a tow.
  claim if estimate.repair.overall == 0.0 { result.repair_percent == 0 and result.recommend_tow }
  claim result.recommend_tow
    == ((result.in_time_percent else result.repair_percent) < policy.below_percent)

  repair_percent = percent(estimate.repair.overall)
  minutes_left = estimate.minutes_left.round().to_int() else panic("a guide's length is limited")
  some(time) = budget else return Advice {
    repair_percent,
    minutes_left,
    recommend_tow: repair_percent < policy.below_percent,
  }

  in_time_percent = percent_in_time(estimate.repair, time)
  recommend_tow = in_time_percent < policy.below_percent
  Advice {
    repair_percent,
    minutes_left,
    minutes_used: time.used,
    in_time_percent,
    recommend_tow,
    limit_needed: if recommend_tow {
      limit_needed(estimate.repair, policy, time.used)
    } else {
      none
    },
  }
}

// Returns the smallest limit at which no tow would be recommended.
fn limit_needed(repair: Chance, policy: TowPolicy, used: Size) -> TimeLimit? {
  for limit in 1..=max_time_limit {
    if percent_in_time(repair, Budget { limit, used }) >= policy.below_percent { return limit }
  }

  none
}

fn percent_in_time(repair: Chance, budget: Budget) -> Int {
  percent(repair.within[max(budget.limit - budget.used, 0)])
}

fn percent(chance: F64) -> Int {
  (chance * 100.0).round().to_int(0, 100) else panic("a chance is from 0 to 1")
}
