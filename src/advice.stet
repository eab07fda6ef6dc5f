// An estimate as the mechanic sees it.
import json { Json }
import ./estimates { Estimate }

// A tow is recommended when the chance of a repair is under this.
pub data TowPolicy { below_percent: Threshold = 30 }
pub type Threshold = Int where 1 <= it <= 100

pub data Advice is Json { repair_percent: Int, minutes_left: Int, recommend_tow: Bool }

// It goes by the rounded chance, so the advice never disagrees with the figure beside it.
pub fn advise(estimate: Estimate, policy: TowPolicy) -> Advice {
  // With no chance of a repair, a mechanic is told so, and to call a tow.
  claim if estimate.repair.overall == 0.0 { result.repair_percent == 0 and result.recommend_tow }
  claim result.recommend_tow == (result.repair_percent < policy.below_percent)

  repair_percent =
    (estimate.repair.overall * 100.0).round().to_int(0, 100) else panic("a chance is from 0 to 1")
  minutes_left = estimate.minutes_left.round().to_int() else panic("a guide's length is limited")
  Advice { repair_percent, minutes_left, recommend_tow: repair_percent < policy.below_percent }
}
