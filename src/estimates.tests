import ./samples { full_van }
import ./walks { Answer }

fn estimate_after(answers: [Answer], van: Set<Name>, past: [(Str, Str, Count)] = []) -> Estimate {
  var walk = Walk(samples.book())
  for answer in answers { walk.record(answer) }
  estimate(walk, van, Map.of(past, ((step, name, count)) => (Branch { step, result: name }, count)))
}

fn figures(repair_chance: F64, minutes_left: F64) -> Estimate {
  Estimate { repair_chance, minutes_left }
}

const to_starter: List<Answer> = [:safety("ignition-off"), :result("normal")]

test "with no past jobs, results are equally likely and take the editor's time" {
  // The first test takes 1 + 3. Half go on to the jump's 10, and a quarter to a second test's
  // 1 + 3. Three quarters get to the starter's 15, and a third of those switch the ignition off
  // again.
  expect estimate_after([], full_van()) == figures(0.5, 4.0 + 5.0 + 1.0 + 11.25 + 0.25)
  expect estimate_after(to_starter, full_van()) == figures(0.5, 15.0)
}

test "past jobs move the odds and the time" {
  silent = Count { jobs: 6, timed_jobs: 3, seconds: 3 * 35 * 60 }
  expect estimate_after(to_starter, full_van(), [("starter", "silent", silent)])
    == figures(0.125, 30.0)
}

test "a repair that often doesn't hold is worth less, and a guide's tow is never a repair" {
  past = [("running", "towed", Count { jobs: 3 }), ("tow", "repaired", Count { jobs: 99 })]
  expect estimate_after(to_starter, full_van(), past) == figures(0.125, 15.0)
}

test "a van takes the way round a check that it has no tools for, or gets no further" {
  expect estimate_after(to_starter, Set.of(["multimeter"])) == figures(0.0, 0.0)
  expect estimate_after([], Set()) == figures(0.0, 2.0)
  expect estimate_after([], Set.of(["spanners"])) == figures(0.25, 2.0 + 8.0)
}
