// The advice on a job that has a time limit.
import server/scenarios { move_clock, wait }
import ../club {
  admin, answer, close, first_job, found, ignition_off, in_time, jobs_by_branch, next_step,
  open_job, open_with_limit, outlook, publish, remove_limit, set_limit, set_up, with_limit,
  with_minutes,
}
import ../guides { chain, long_repair, needs_jack, one_check }
import ../main { with_server }

with main

test "the advice goes by the repairs that fit in the limit" {
  with_server(() => {
    (_, ann) = set_up()
    job = open_with_limit(ann, "17")
    expect job.json_at("estimate")
      == `{"repair_percent":50,"minutes_left":22,"minutes_used":0,"in_time_percent":0,`
        + `"recommend_tow":true,"limit_needed":20}`

    id = job.int_at("id")
    for limit in ["18", "19"] {
      expect in_time(set_limit(ann, id, limit)) == (0, 13, true, 20)
    }

    for limit in ["20", "29"] {
      expect in_time(set_limit(ann, id, limit)) == (0, 38, false, none)
    }

    expect set_limit(ann, id, "30").json_at("estimate")
      == `{"repair_percent":50,"minutes_left":22,"minutes_used":0,"in_time_percent":50,`
        + `"recommend_tow":false}`
  })
}

test "answers use up the limit, which never changes the next step or refuses one" {
  with_server(() => {
    (_, ann) = set_up()
    id = open_with_limit(ann, "19").int_at("id")
    job = answer(ann, id, [with_minutes(ignition_off, 1), with_minutes(found("normal"), 4)])
    expect job.text_at("next.type") == "check" and job.text_at("next.step") == "starter"
    expect in_time(job) == (5, 0, true, 20)
    expect in_time(set_limit(ann, id, "20")) == (5, 50, false, none)
    expect in_time(answer(ann, id, [with_minutes(found("starts"), 30)])) == (35, 100, false, none)
    expect in_time(set_limit(ann, id, "1")) == (35, 100, false, none)
  })
}

test "a job that's towed for lack of time counts as far as it got" {
  with_server(() => {
    (_, ann) = set_up()
    id = open_with_limit(ann, "5").int_at("id")
    expect in_time(answer(ann, id, [ignition_off, found("normal")])) == (0, 0, true, 15)
    expect not close(ann, id, "towed").contains("estimate")
    expect jobs_by_branch() == ["first-test/voltage normal 1"]
  })
}

test "the chance in time goes by the van's tools" {
  with_server(() => {
    (ann, id) = first_job()
    _ = admin().put("/vans/1/tools", `{"tools":["jump-pack","spanners"]}`)
    job = set_limit(ann, id, "15")
    expect job.int_at("estimate.repair_percent") == 50 and in_time(job) == (0, 13, true, 18)

    _ = admin().put("/vans/1/tools", `{"tools":["jump-pack","multimeter"]}`)
    hopeless = set_limit(ann, id, "240")
    expect hopeless.int_at("estimate.repair_percent") == 13
    expect in_time(hopeless) == (0, 13, true, none)
  })
}

test "a guide's limit turns the advice to a tow, until the mechanic removes it" {
  with_server(() => {
    (_, ann) = set_up("long", with_limit(long_repair, "45"))
    expect admin().get("/guides/long").int_at("time_limit") == 45
    job = open_job(ann, 1, "long")
    expect job.int_at("time_limit") == 45 and in_time(job) == (0, 0, true, 65)
    expect job.int_at("estimate.repair_percent") == 50 and job.int_at("estimate.minutes_left") == 35

    _ = admin().put("/guides/long?replaces=1", with_limit(long_repair, "90"))
    expect ann.get("/jobs/{job.int_at("id")}").body == job.body
    expect in_time(open_job(ann, 1, "long")) == (0, 50, false, none)
    expect open_with_limit(ann, "10", "long").int_at("time_limit") == 10

    for _ in 0..2 {
      unlimited = remove_limit(ann, job.int_at("id"))
      expect unlimited.status() == 200 and not unlimited.contains("time_limit")
      expect unlimited.json_at("estimate")
        == `{"repair_percent":50,"minutes_left":35,"recommend_tow":false}`
    }
  })
}

test "a check is charged its usual time, against what the clock has left" {
  with_server(() => {
    (_, ann) = set_up("short", one_check)
    past = open_job(ann, 1, "short").int_at("id")
    _ = answer(ann, past, [with_minutes(found("done"), 6)])
    _ = close(ann, past, "repaired")
    expect in_time(open_with_limit(ann, "5", "short")) == (0, 0, true, 6)
    expect in_time(open_with_limit(ann, "6", "short")) == (0, 100, false, none)

    id = open_with_limit(ann, "10", "short").int_at("id")
    wait(270s)
    expect in_time(ann.get("/jobs/{id}")) == (4, 100, false, none)
    wait(1m)
    expect in_time(ann.get("/jobs/{id}")) == (5, 100, false, none)
    wait(5m)
    expect in_time(ann.get("/jobs/{id}")) == (10, 0, true, 11)
  })
}

test "the time used is the clock's or the answers', whichever is more, and is rounded once" {
  with_server(() => {
    (ann, id) = first_job()
    _ = set_limit(ann, id, "240")
    for body in [ignition_off, found("low")] {
      wait(40s)
      _ = answer(ann, id, [body])
    }

    job = answer(ann, id, [with_minutes(found("starts"), 7)])
    expect job.int_at("estimate.minutes_used") == 8

    // This gap is too long to be a timing, but the clock still has it.
    wait(5h)
    expect in_time(answer(ann, id, [ignition_off])) == (301, 0, true, none)
  })
}

test "no tow is advised during a repair that's on time" {
  with_server(() => {
    (_, ann) = set_up("chain", chain([10]))
    _ = open_with_limit(ann, "15", "chain")
    wait(390s)
    job = ann.get("/jobs/1")
    expect in_time(job) == (6, 100, false, none) and job.int_at("estimate.minutes_left") == 10
    wait(8m)
    expect in_time(ann.get("/jobs/1")) == (14, 100, false, none)
    wait(1m)
    expect in_time(ann.get("/jobs/1")) == (15, 0, true, 16)
  })
}

test "waiting doesn't make a check fit that didn't" {
  with_server(() => {
    (_, ann) = set_up("chain", chain([10]))
    _ = open_with_limit(ann, "9", "chain")
    for (time, used, needed) in [(30s, 0, 10), (6m, 6, 10), (4m, 10, 11)] {
      wait(time)
      expect in_time(ann.get("/jobs/1")) == (used, 0, true, needed)
    }
  })
}

test "a step is only charged less once the clock has caught up with the answers' minutes" {
  with_server(() => {
    (_, ann) = set_up("chain", chain([10, 10]))
    _ = open_with_limit(ann, "19", "chain")
    _ = answer(ann, 1, [with_minutes(found("done"), 10)])
    wait(390s)
    expect in_time(ann.get("/jobs/1")) == (10, 0, true, 20)
    wait(7m)
    expect in_time(ann.get("/jobs/1")) == (13, 0, true, 20)
  })
}

test "time at a safety step isn't taken off its check" {
  with_server(() => {
    (eve, ann) = set_up("chain", chain([10], safety: ["ignition-off"]))
    expect publish(eve, "/safety-steps/ignition-off", `{"text":"Off","minutes":5}`).status() == 200
    _ = open_with_limit(ann, "15", "chain")
    wait(270s)
    expect in_time(ann.get("/jobs/1")) == (4, 100, false, none)
    wait(3m)
    expect in_time(ann.get("/jobs/1")) == (7, 0, true, 18)

    // Once it's confirmed, it's no longer charged its last minute.
    expect in_time(answer(ann, 1, [ignition_off])) == (7, 0, true, 17)
    expect in_time(set_limit(ann, 1, "17")) == (7, 100, false, none)
  })
}

test "time at a check that the van has no tools for isn't taken off the way round" {
  with_server(() => {
    (ann, id) = first_job()
    _ = admin().put("/vans/1/tools", `{"tools":["jump-pack","spanners"]}`)
    expect in_time(set_limit(ann, id, "18")) == (0, 38, false, none)
    wait(90s)
    expect in_time(ann.get("/jobs/{id}")) == (1, 13, true, 19)
  })
}

test "a wait for a missing tool counts as work on the check that's then shown" {
  with_server(() => {
    (_, ann) = set_up("tire", needs_jack)
    _ = open_with_limit(ann, "11", "tire")
    wait(150s)
    expect in_time(ann.get("/jobs/1")) == (2, 0, true, none)

    _ = admin().put("/vans/1/tools", `{"tools":["jack"]}`)
    job = ann.get("/jobs/1")
    expect next_step(job) == "1: check lift" and outlook(job) == (100, 10)
    expect in_time(job) == (2, 100, false, none)
  })
}

test "a safety step that a check lists twice is charged and confirmed once" {
  with_server(() => {
    (eve, ann) = set_up("chain", chain([5], safety: ["ignition-off", "ignition-off"]))
    expect publish(eve, "/safety-steps/ignition-off", `{"text":"Off","minutes":2}`).status() == 200
    job = open_with_limit(ann, "6", "chain")
    expect outlook(job) == (100, 7) and in_time(job) == (0, 0, true, 7)
    expect next_step(answer(ann, 1, [ignition_off])) == "2: check c1"
  })
}

test "a clock that's set back doesn't charge a step more than its minutes" {
  with_server(() => {
    (_, ann) = set_up("chain", chain([10, 10]))
    _ = open_with_limit(ann, "15", "chain")
    wait(8m)
    _ = answer(ann, 1, [with_minutes(found("done"), 1)])
    move_clock(0s - 150s)
    expect in_time(ann.get("/jobs/1")) == (5, 100, false, none)
  })
}
