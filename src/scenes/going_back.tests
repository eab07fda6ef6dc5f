// Taking answers back. What that does to their timings is in timings.tests.
import tasks
import server/scenarios { wait }
import ../club {
  admin, answer, back, close, first_job, found, hire, ignition_off, in_time, jobs_by_branch,
  next_step, open_job, open_with_limit, outlook, race, set_up, skip, with_minutes,
}
import ../guides { lamps }
import ../main { with_server }

with main

test "going back from an ending returns to the last check, with the estimate from there" {
  with_server(() => {
    (ann, id) = first_job("lamps", lamps)
    expect next_step(answer(ann, id, [ignition_off, found("normal")])) == "3: end tow"
    returned = answer(ann, id, [back])
    expect next_step(returned) == "4: check test/voltage" and outlook(returned) == (25, 8)
    corrected = answer(ann, id, [found("low")])
    expect next_step(corrected) == "5: check charge" and outlook(corrected) == (50, 10)

    history = ann.get("/jobs/{id}/answers")
    expect history.int_at("items.size") == 4 and history.text_at("items.2.answer") == "back"
    expect history.text_at("items.2.step") == "test/voltage"
    expect not history.json_at("items.2").contains("seconds")
    expect history.json_at("items.1.taken_back") == "true"
    for at in [0, 2, 3] {
      expect not history.json_at("items.{at}").contains("taken_back")
    }
  })
}

test "an answer is listed as taken back, even if that was on a later page or the job is closed" {
  with_server(() => {
    (ann, id) = first_job("lamps", lamps)
    _ = answer(ann, id, [ignition_off, found("low"), skip, back, found("dead"), back, back, skip])
    if each(false, true) { _ = close(ann, id, "towed") }

    var after = "", taken_back = List<Int>()
    for turn in 1..=8 {
      page = ann.get("/jobs/{id}/answers?limit=1&after={after}")
      expect page.int_at("items.0.turn") == turn
      if page.contains("taken_back") { taken_back.push(turn) }
      if turn < 8 { after = page.text_at("next") }
    }

    expect taken_back == [2, 3, 5]
  })
}

test "each back takes back one more answer, until none stands" {
  with_server(() => {
    (ann, id) = first_job("lamps", lamps)
    _ = answer(ann, id, [ignition_off, found("low"), skip])
    expect next_step(answer(ann, id, [back])) == "5: check charge"
    expect next_step(answer(ann, id, [back])) == "6: check test/voltage"
    job = answer(ann, id, [back])
    expect next_step(job) == "7: safety test/voltage" and outlook(job) == (25, 9)
    expect job.text_at("next.name") == "ignition-off"

    for (at_start, turn) in [(id, 7), (open_job(ann, 1, "lamps").int_at("id"), 1)] {
      refusal = ann.put("/jobs/{at_start}/answers/{turn}", back)
      expect refusal.status() == 409 and refusal.text_at("code") == "nothing_to_take_back"
      expect ann.get("/jobs/{at_start}").int_at("next.turn") == turn
    }
  })
}

test "a back that's sent again, late or ten times at once takes back one answer" {
  with_server(() => {
    (ann, id) = first_job("lamps", lamps)
    job = answer(ann, id, [ignition_off, found("normal"), back, found("low")])
    for (turn, body) in [(3, back), (2, found("normal")[..])] {
      repeat = ann.put("/jobs/{id}/answers/{turn}", body)
      expect repeat.status() == 200 and repeat.body == job.body
    }

    for turn in [4, 6] {
      refusal = ann.put("/jobs/{id}/answers/{turn}", back)
      expect refusal.status() == 409 and refusal.text_at("code") == "wrong_turn"
    }

    for reply in tasks.map_index(10, _ => ann.put("/jobs/{id}/answers/5", back)) {
      expect reply.status() == 200 and next_step(reply) == "6: check test/voltage"
    }
  })
}

test "a back that's retried takes back one answer, whatever fails" {
  set_time_limit(5m)
  with_server(() => {
    (ann, id) = first_job("lamps", lamps)
    _ = answer(ann, id, [ignition_off, found("low"), skip])
    _ = simulate(() => tasks.map_index(2, _ => ann.put("/jobs/{id}/answers/4", back)))
    expect next_step(ann.put("/jobs/{id}/answers/4", back)) == "5: check charge"
  })
}

test "an answer that was taken back isn't counted, and nor is an ending that was left" {
  with_server(() => {
    (ann, id) = first_job("lamps", lamps)
    _ = answer(ann, id, [ignition_off, found("low"), found("dead"), back])
    job = close(ann, id, "towed")
    expect jobs_by_branch("lamps") == ["test/voltage low 1"]

    refusal = ann.put("/jobs/{id}/answers/5", back)
    expect refusal.status() == 409 and refusal.text_at("code") == "job_closed"
    expect ann.put("/jobs/{id}/answers/4", back).body == job.body
  })
}

test "a corrected job counts its second answer, without the time of either" {
  with_server(() => {
    (ann, id) = first_job("lamps", lamps)
    _ = answer(ann, id, [ignition_off, with_minutes(found("normal"), 7), back, found("low")])
    _ = answer(ann, id, [with_minutes(found("holds"), 12)])
    _ = close(ann, id, "repaired")
    expect admin().get("/guides/lamps/branches").json_at("items")
      == `[{"step":"charge","result":"holds","jobs":1,"timed_jobs":1,"seconds":720},`
        + `{"step":"fixed","result":"repaired","jobs":1,"timed_jobs":0,"seconds":0},`
        + `{"step":"test/voltage","result":"low","jobs":1,"timed_jobs":0,"seconds":0}]`
    expect outlook(open_job(ann, 1, "lamps")) == (44, 11)
  })
}

test "a back that races with the outcome either takes its answer out of the counts or is refused" {
  with_server(() => {
    (ann, id) = first_job("lamps", lamps)
    _ = answer(ann, id, [ignition_off, found("normal")])
    (answered, closed) =
      race(() => ann.put("/jobs/{id}/answers/3", back), () => close(ann, id, "towed"))
    expect closed.status() == 200
    if answered.status() == 200 {
      expect jobs_by_branch("lamps").is_empty()
    } else {
      expect answered.text_at("code") == "job_closed"
      expect jobs_by_branch("lamps") == ["test/voltage normal 1", "tow towed 1"]
    }
  })
}

test "the time of an answer that was taken back isn't used, but the clock runs on" {
  with_server(() => {
    (_, ann) = set_up("lamps", lamps)
    id = open_with_limit(ann, "20", "lamps").int_at("id")
    job = answer(ann, id, [with_minutes(ignition_off, 1), with_minutes(found("low"), 40)])
    expect in_time(job) == (41, 0, true, 51)
    expect in_time(answer(ann, id, [back])) == (1, 25, true, none)
    expect in_time(answer(ann, id, [with_minutes(found("low"), 4)])) == (5, 50, false, none)

    wait(12m)
    late = answer(ann, id, [back])
    expect late.int_at("estimate.minutes_used") == 12 and late.int_at("time_limit") == 20
  })
}

test "a back has no minutes, and nobody else can send it" {
  with_server(() => {
    (ann, id) = first_job("lamps", lamps)
    (before, path) = (answer(ann, id, [ignition_off]), "/jobs/{id}/answers/2")
    for minutes in [0, 1] {
      expect ann.put(path, with_minutes(back, minutes)).status() == 400
    }

    expect hire("bo", "mechanic").put(path, back).status() == 404
    expect hire("ed", "editor").put(path, back).status() == 403
    expect ann.get("/jobs/{id}").body == before.body
  })
}

test "going back to a check that started the engine asks for the ignition to be off again" {
  with_server(() => {
    (ann, id) = first_job()
    job = answer(ann, id, [ignition_off, found("low"), found("starts"), back])
    expect next_step(job) == "5: safety jump" and not job.contains("Connect the jump pack")
    expect ann.put("/jobs/{id}/answers/5", found("silent")).text_at("code") == "safety_first"
    expect next_step(answer(ann, id, [ignition_off])) == "6: check jump"
  })
}

test "results and returns that are named back and skip are like any others" {
  with_server(() => {
    procedure = `
      {"title": "Odd names", "start": "look", "steps": {
        "look": {"type": "check", "text": "Look", "minutes": 5,
          "results": {"back": "back", "skip": "skip"}},
        "back": {"type": "return"},
        "skip": {"type": "return"}}}
      `
    guide = `
      {"title": "Odd names", "start": "test", "steps": {
        "test": {"type": "call", "procedure": "odd", "results": {"back": "fixed", "skip": "tow"}},
        "fixed": {"type": "end", "text": "Fixed", "outcome": "repaired"},
        "tow": {"type": "end", "text": "Tow", "outcome": "towed"}}}
      `
    (eve, ann) = set_up()
    expect eve.put("/procedures/odd", procedure).status() == 200
    expect eve.put("/guides/odd", guide).status() == 200
    for name in ["back", "skip"] {
      expect eve.get("/procedures/odd").json_at("steps.{name}") == `{"type":"return"}`
    }

    id = open_job(ann, 1, "odd").int_at("id")
    expect next_step(answer(ann, id, [found("back")])) == "2: end fixed"
    expect next_step(answer(ann, id, [back])) == "3: check test/look"
    expect next_step(answer(ann, id, [found("skip")])) == "4: end tow"
    expect close(ann, id, "towed").status() == 200
    expect jobs_by_branch("odd") == ["test/look skip 1", "tow towed 1"]
  })
}
