import ./samples { full_van }
import ./walks { Answer }

fn weigh(answers: [Answer], van: Set<Name>, past: [(Str, Str, Count)] = []) -> Estimate {
  var walk = Walk(samples.book())
  for answer in answers { walk.record(answer) }
  estimate(walk, van, Map.of(past, ((step, name, count)) => (Branch { step, result: name }, count)))
}

fn estimate_after(answers: [Answer], van: Set<Name>, past: [(Str, Str, Count)] = []) -> Figures {
  weighed = weigh(answers, van, past)
  figures(weighed.repair.overall, weighed.minutes_left)
}

data Figures { repair_chance: F64, minutes_left: F64 }

fn figures(repair_chance: F64, minutes_left: F64) -> Figures {
  Figures { repair_chance, minutes_left }
}

const to_starter: List<Answer> = [:safety("ignition-off"), :result("normal")]

test "with no past jobs, results are equally likely and take the editor's time" {
  // The first test takes 1 + 3. Half go on to the jump's 10, and a quarter to a second test's
  // 1 + 3. Three quarters get to the starter's 15, and a third of those switch the ignition off
  // again.
  expect estimate_after([], full_van()) == figures(0.5, 4.0 + 5.0 + 1.0 + 11.25 + 0.25)
  expect estimate_after(to_starter, full_van()) == figures(0.5, 15.0)
}

test "past jobs move the odds and the time" {
  silent = Count { jobs: 6, timed_jobs: 3, seconds: 3 * 35 * 60 }
  expect estimate_after(to_starter, full_van(), [("starter", "silent", silent)])
    == figures(0.125, 30.0)
}

test "a repair that often doesn't hold is worth less, and a guide's tow is never a repair" {
  past = [("running", "towed", Count { jobs: 3 }), ("tow", "repaired", Count { jobs: 99 })]
  expect estimate_after(to_starter, full_van(), past) == figures(0.125, 15.0)
}

test "a van takes the way round a check that it has no tools for, or gets no further" {
  expect estimate_after(to_starter, Set.of(["multimeter"])) == figures(0.0, 0.0)
  expect estimate_after([], Set()) == figures(0.0, 2.0)
  expect estimate_after([], Set.of(["spanners"])) == figures(0.25, 2.0 + 8.0)
}

// ## The chance in time

// Each time at which the chance of a repair rises, and what it rises to.
fn rises(weighed: Estimate) -> List<(Int, F64)> {
  var found = List<(Int, F64)>()
  for minutes, chance in weighed.repair.within {
    if chance != (found.last()?.1 else 0.0) { found.push((minutes, chance)) }
  }

  found
}

test "a safety step is charged on every way to a check, if any of them leaves it to do" {
  expect rises(weigh([], full_van())) == [(18, 0.125), (20, 0.375), (30, 0.5)]

  // Once the job is past the jump, no way undoes it.
  expect rises(weigh(to_starter, full_van())) == [(15, 0.5)]
}

test "a check that the van has no tools for takes no time" {
  expect rises(weigh([], Set.of(["jump-pack", "spanners"])))
    == [(15, 0.125), (18, 0.375), (29, 0.5)]
}

test "a check's usual time is charged to the nearest minute, with a half rounded up" {
  (seconds, charged) = each((14 * 60 - 1, 14), (14 * 60, 15), (16 * 60 - 1, 15), (16 * 60, 16))
  past = [("starter", "silent", Count { jobs: 2, timed_jobs: 1, seconds })]
  expect rises(weigh(to_starter, full_van(), past)) == [(charged, 0.25)]
}

fn check_of(minutes: charts.Minutes, results: [(Name, Name)]) -> Check {
  Check { text: "Check", minutes, results: Map.of(results, ((name, next)) => (name, next)) }
}

test "a way that's too unlikely for a float still makes a safety step unsure" {
  var steps = Map<Name, charts.Step>()
  steps["s0"] = :check(Check { ..check_of(0, [("on", "s1")]), safety: ["chocks"] })

  // Only 1 in 20 goes on at each of 300 checks, and then has the chocks taken away.
  for n in 1..=300 {
    results =
      List.filled_by(20, at => (Name("r{at}"), Name(if at == 0 { "s{n + 1}" } else { "fix" })))
    steps["s{n}"] = :check(check_of(0, results))
  }

  steps["s301"] = :check(Check { ..check_of(0, [("on", "fix")]), undoes: ["chocks"] })
  steps["fix"] = :check(Check { ..check_of(5, [("on", "done")]), safety: ["chocks"] })
  steps["done"] = :end(Ending { text: "Done", outcome: :repaired })
  book = Book.of(
    charts.Chart { title: "Long", start: "s0", steps },
    Map(),
    Map.of_pairs([("chocks", charts.SafetyStep { text: "Chocks", minutes: 2 })]),
  ) else panic("it's sound")

  weighed = estimate(Walk(book), Set(), Map())
  expect rises(weighed) == [(2 + 2 + 5, weighed.repair.overall)]
}
