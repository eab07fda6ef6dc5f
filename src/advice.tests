import ./chances { Chance }

// Each way to a repair is its chance and its minutes.
fn estimate_of(ways: [(F64, Size)]) -> Estimate {
  var estimate = Estimate { minutes_left: 7.5 }
  for (share, minutes) in ways {
    var way = Chance.one()
    way.delay(minutes)
    estimate.repair.add(way, share)
  }

  estimate
}

expect advise(estimate_of([(0.296, 0)]), TowPolicy {})
  == Advice { repair_percent: 30, minutes_left: 8, recommend_tow: false }

expect advise(estimate_of([(0.294, 0)]), TowPolicy {}).recommend_tow

// Returns the chance in time, whether to tow, and the limit that's needed.
fn timed(ways: [(F64, Size)], limit: TimeLimit, used: Size) -> (Int?, Bool, TimeLimit?) {
  advice = advise(estimate_of(ways), TowPolicy {}, Budget { limit, used, on_step: 0 })
  (advice.in_time_percent, advice.recommend_tow, advice.limit_needed)
}

test "the limit that's needed goes by the rounded chance, and counts from the opening" {
  ways: List<(F64, Size)> = [(0.294, 10), (0.002, 20), (0.5, 30)]
  expect timed(ways, 24, 5) == (29, true, 25)
  expect timed(ways, 25, 5) == (30, false, none)
  expect timed(ways, 1, 220) == (0, true, 240)
  expect timed(ways, 1, 221) == (0, true, none)
}

test "a way that takes no time fits however late the job is, and one of over 240 minutes never" {
  expect timed([(1.0, 0)], 1, 1_000_000) == (100, false, none)
  expect timed([(1.0, 240)], 240, 0) == (100, false, none)
  expect timed([(1.0, 241)], 240, 0) == (0, true, none)
}
