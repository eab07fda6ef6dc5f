import ./chances { Chance }

// Each way to a repair is its chance and its minutes.
fn estimate_of(ways: [(F64, Size)]) -> Estimate {
  var estimate = Estimate { minutes_left: 7.5 }
  for (share, minutes) in ways {
    var way = Chance.one()
    way.delay(minutes)
    estimate.repair.add(way, share)
  }

  estimate
}

expect advise(estimate_of([(0.296, 0)]), TowPolicy {})
  == Advice { repair_percent: 30, minutes_left: 8, recommend_tow: false }

expect advise(estimate_of([(0.294, 0)]), TowPolicy {}).recommend_tow
