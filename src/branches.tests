import ./walks { Answer }

fn at(step: Str, answer: Answer, seconds: Seconds?) -> Entry {
  Entry { turn: 1, step, answer: json.AsText(answer), seconds, recorded_at: Moment.epoch() }
}

test "a job counts on its results, its skips and its ending, with the times that it has" {
  standing = [at("a", :safety("chocks"), 5), at("a", :result("low"), 60), at("b", :skip, none)]
  expect tally(standing, "tow", :towed) == Map.of_pairs([
    (Branch { step: "a", result: "low" }, Count { jobs: 1, timed_jobs: 1, seconds: 60 }),
    (Branch { step: "b", result: "(skipped)" }, Count { jobs: 1 }),
    (Branch { step: "tow", result: "towed" }, Count { jobs: 1 }),
  ])
}

expect tally([], none, each(Outcome.all)).is_empty()
