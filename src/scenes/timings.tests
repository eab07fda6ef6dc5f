// How answers are timed.
import json
import server/scenarios { TestClient, wait }
import ../branches { Branch, Count }
import ../club {
  admin, answer, back, branch_counts, close, first_job, found, ignition_off, in_time, next_step,
  open_job, open_with_limit, outlook, publish, set_up, skip, timings, with_limit, with_minutes,
}
import ../guides { chain, needs_jack, one_check, wet_or_dry }
import ../main { with_server }

with main

test "an answer takes the time since the last one, unless the mechanic says how long" {
  with_server(() => {
    (ann, id) = first_job()
    wait(1m)
    _ = answer(ann, id, [ignition_off])
    wait(5m)
    _ = answer(ann, id, [found("low"), with_minutes(found("starts"), 7)])
    history = ann.get("/jobs/{id}/answers")
    expect history.int_at("items.1.seconds") == 300 and history.int_at("items.2.seconds") == 420
    expect history.text_at("items.1.step") == "first-test/voltage"
    expect history.text_at("items.1.answer.result") == "low"
  })
}

test "an answer that's sent again with other minutes is refused, since they can't be saved" {
  with_server(() => {
    (ann, id) = first_job()
    (mistyped, corrected) = (with_minutes(found("low"), 200), with_minutes(found("low"), 2))
    job = answer(ann, id, [ignition_off, mistyped])
    refusal = ann.put("/jobs/{id}/answers/2", corrected)
    expect refusal.status() == 409 and refusal.text_at("code") == "wrong_turn"
    expect ann.put("/jobs/{id}/answers/2", each(mistyped, found("low"))).body == job.body
  })
}

test "one forgotten job doesn't turn everyone's advice to a tow" {
  with_server(() => {
    (_, ann) = set_up("chain", chain([2]))
    _ = publish(admin(), "/guides/chain", with_limit(admin().get("/guides/chain").body, "20"))
    for id in 1..=10 {
      _ = open_job(ann, 1, "chain")
      _ = answer(ann, id, [with_minutes(found("done"), 2)])
      _ = close(ann, id, "repaired")
    }

    _ = open_job(ann, 1, "chain")
    wait(239m)
    _ = answer(ann, 11, [found("done")])
    _ = close(ann, 11, "repaired")

    job = open_job(ann, 1, "chain")
    expect job.int_at("estimate.minutes_left") == 2 and in_time(job) == (0, 100, false, none)
    expect timings(ann, 11) == [none]
    expect branch_counts("chain") == Map.of_pairs([
      (Branch { step: "c1", result: "done" }, Count { jobs: 11, timed_jobs: 10, seconds: 1_200 }),
      (Branch { step: "fixed", result: "repaired" }, Count { jobs: 11 }),
    ])
  })
}

test "answers that arrive together don't make checks look instant" {
  with_server(() => {
    (_, ann) = set_up("chain", chain([10, 10, 10]))
    _ = open_job(ann, 1, "chain")
    for gap in [1_800s, 1s, 1s] {
      wait(gap)
      _ = answer(ann, 1, [found("done")])
    }

    _ = close(ann, 1, "repaired")
    _ = open_with_limit(ann, "22", "chain")
    job = answer(ann, 2, [with_minutes(found("done"), 10)])
    expect job.int_at("estimate.minutes_left") == 20 and in_time(job) == (10, 0, true, 30)
    expect branch_counts("chain") == Map.of_pairs([
      (Branch { step: "c1", result: "done" }, Count { jobs: 1, timed_jobs: 1, seconds: 1_800 }),
      (Branch { step: "c2", result: "done" }, Count { jobs: 1 }),
      (Branch { step: "c3", result: "done" }, Count { jobs: 1 }),
      (Branch { step: "fixed", result: "repaired" }, Count { jobs: 1 }),
    ])
  })
}

test "the clock times a result or a skip only within its bounds, and minutes always count" {
  with_server(() => {
    (_, ann) = set_up()
    cases: List<(Int, Duration, Int?)> = [
      (2, 4s, none),
      (2, 5s, 5),
      (2, 960s, 960),
      (2, 961s, none),
      (0, 600s, 600),
      (0, 601s, none),
      (100, 14_400s, 14_400),
      (100, 14_401s, none),
    ]
    body = each(found("done"), skip)
    for (usual, gap, seconds) in cases {
      guide = one_check.replace(`"minutes": 5`, "\"if_skipped\": \"fixed\", \"minutes\": {usual}")
      expect publish(admin(), "/guides/short", guide).status() == 200
      for minutes in [none, some(0), some(239)] {
        id = open_job(ann, 1, "short").int_at("id")
        wait(gap)
        _ = answer(ann, id, [minutes.map(given => with_minutes(body, given)) else body])
        expect timings(ann, id) == [minutes.map(given => given * 60) else seconds]
      }
    }
  })
}

test "the longest timing goes by the editor's minutes in the job's own version" {
  with_server(() => {
    (_, ann) = set_up("chain", chain([2]))
    for _ in 1..=2 { _ = open_job(ann, 1, "chain") }
    _ = answer(ann, 1, [with_minutes(found("done"), 200)])
    _ = close(ann, 1, "repaired")
    longer = admin().get("/guides/chain").body.replace(`"minutes":2`, `"minutes":100`)
    _ = publish(admin(), "/guides/chain", longer)
    _ = open_job(ann, 1, "chain")

    wait(961s)
    for id in [2, 3] { _ = answer(ann, id, [found("done")]) }
    expect timings(ann, 2) == [none] and timings(ann, 3) == [961]
  })
}

test "a safety confirmation is timed by any gap of up to four hours" {
  with_server(() => {
    (ann, id) = first_job()
    seconds = each(2, 14_400)
    wait(1s * seconds)
    _ = answer(ann, id, [ignition_off])
    expect timings(ann, id) == [seconds]
  })
}

test "an instant confirmation matches a repeat with 0 minutes, and an untimed result doesn't" {
  with_server(() => {
    (ann, id) = first_job("chain", chain([10], safety: ["ignition-off"]))
    _ = answer(ann, id, [ignition_off, found("done")])
    expect timings(ann, id) == [0, none]

    before = ann.get("/jobs/{id}/answers")
    expect ann.put("/jobs/{id}/answers/1", with_minutes(ignition_off, 0)).status() == 200
    refusal = ann.put("/jobs/{id}/answers/2", with_minutes(found("done"), 0))
    expect refusal.status() == 409 and refusal.text_at("code") == "wrong_turn"
    expect ann.get("/jobs/{id}/answers").body == before.body
  })
}

test "the clock times a result that's given while a tool is missing" {
  with_server(() => {
    (ann, id) = first_job("tire", needs_jack)
    expect next_step(ann.get("/jobs/{id}")) == "1: missing_tools lift"
    wait(6s)
    _ = answer(ann, id, [found("done")])
    _ = close(ann, id, "repaired")
    expect branch_counts("tire") == Map.of_pairs([
      (Branch { step: "lift", result: "done" }, Count { jobs: 1, timed_jobs: 1, seconds: 6 }),
      (Branch { step: "fixed", result: "repaired" }, Count { jobs: 1 }),
    ])
  })
}

test "a skip's time is counted apart, and moves neither the odds nor the check's usual time" {
  with_server(() => {
    guide = `
      {"title": "A way round", "start": "mend", "steps": {
        "mend": {"type": "check", "text": "Mend", "minutes": 10, "if_skipped": "tow",
          "results": {"done": "fixed"}},
        "fixed": {"type": "end", "text": "Fixed", "outcome": "repaired"},
        "tow": {"type": "end", "text": "Tow", "outcome": "towed"}}}
      `
    (ann, id) = first_job("round", guide)
    _ = answer(ann, id, [with_minutes(skip, 30)])
    _ = close(ann, id, "towed")
    skipped = Count { jobs: 1, timed_jobs: 1, seconds: 1_800 }
    expect branch_counts("round") == Map.of_pairs([
      (Branch { step: "mend", result: "(skipped)" }, skipped),
      (Branch { step: "tow", result: "towed" }, Count { jobs: 1 }),
    ])
    expect outlook(open_job(ann, 1, "round")) == (100, 10)
  })
}

// ## After going back

// Gives each answer after its gap.
fn answer_after(mechanic: TestClient, job_id: Int, turns: [(Duration, Text)]) {
  for (gap, body) in turns {
    wait(gap)
    _ = answer(mechanic, job_id, [body])
  }
}

test "the clock times every answer but a back, and a result or skip where the job has gone back" {
  with_server(() => {
    (ann, id) = first_job()
    turns: List<(Text, Int?)> = [
      (ignition_off, 60),
      (back, none),
      (ignition_off, 60),
      (found("normal"), none),  // Only a confirmation has been taken back here.
      (back, none),
      (skip, none),
      (back, none),
      (ignition_off, 60),
      (found("low"), none),
      (found("starts"), 60),
      (skip, 60),  // This is the same check, under another call.
      (back, none),
      (with_minutes(skip, 3), 180),
    ]
    for at, (body, seconds) in turns {
      wait(1m)
      _ = answer(ann, id, [body])
      saved = ann.get("/jobs/{id}/answers").json_at("items.{at}")
      expect json.parse(saved).at("seconds").opt_int() == seconds
    }
  })
}

test "going back from a check doesn't make it look instant" {
  with_server(() => {
    (ann, id) = first_job("plug", wet_or_dry)
    answer_after(ann, id, [
      (0s, found("wet")),
      (120s, back),
      (10s, found("dry")),
      (10s, found("done")),
    ])
    _ = close(ann, id, "repaired")
    job = open_with_limit(ann, "1", "plug")
    expect job.int_at("estimate.minutes_left") == 2 and in_time(job) == (0, 0, true, 2)
    expect branch_counts("plug") == Map.of_pairs([
      (Branch { step: "look", result: "dry" }, Count { jobs: 1 }),
      (Branch { step: "swap", result: "done" }, Count { jobs: 1 }),
      (Branch { step: "fixed", result: "repaired" }, Count { jobs: 1 }),
    ])
  })
}

test "a check isn't timed after a back that only took back its safety confirmation" {
  with_server(() => {
    guide = wet_or_dry.replace(`"Swap",`, `"Swap", "safety": ["ignition-off"],`)
    (ann, id) = first_job("plug", guide)
    answer_after(ann, id, [
      (0s, found("wet")),
      (2s, ignition_off),
      (120s, back),
      (3s, ignition_off),
      (10s, found("done")),
    ])
    expect timings(ann, id) == [none, 2, none, 3, none]
  })
}

test "after going back, the clock still times a check that the job hasn't been at" {
  with_server(() => {
    wipe = `"wipe": {"type": "check", "text": "Wipe", "minutes": 2, "results": {"done": "fixed"}},`
    guide = wet_or_dry.replace(`"dry": "swap"}},`, `"dry": "wipe"}},` + wipe)
    (ann, id) = first_job("plug", guide)
    answer_after(ann, id, [
      (0s, found("wet")),
      (120s, back),
      (10s, found("dry")),
      (120s, found("done")),
    ])
    expect timings(ann, id) == [none, none, none, 120]
  })
}
