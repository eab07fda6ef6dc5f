// Opening a job, answering it and closing it.
import tasks
import server/scenarios { kill, start }
import ../club {
  admin, answer, close, counts_of_jump_starts, first_job, found, hire, ignition_off, jobs_by_branch,
  jump_start, open_job, race, set_up, skip,
}
import ../guides { guide_that_calls }
import ../main { with_server }
import ../samples { battery_json, no_crank_json }

with main

// ## Open jobs

test "a mechanic opens a job, and is told what to do first" {
  with_server(() => {
    (eve, ann) = set_up()
    job = open_job(ann, 1)
    expect job.status() == 201 and job.text_at("status") == "open"
    expect job.text_at("next.step") == "first-test/voltage" and job.text_at("next.type") == "safety"
    expect not job.contains("Measure across")
    expect ann.get("/jobs/{job.int_at("id")}").body == job.body
    expect ann.get("/jobs?status=open").int_at("items.size") == 1
    expect ann.get("/jobs?status=towed").int_at("items.size") == 0

    expect open_job(ann, 1, "battery").text_at("code") == "unknown_guide"
    expect open_job(ann, 2).text_at("code") == "unknown_van"
    expect open_job(eve, 1).status() == 403
    expect hire("bo", "mechanic").get("/jobs/{job.int_at("id")}").status() == 404
  })
}

test "a retry doesn't open a second job, even if a reply is lost" {
  with_server(() => {
    (_, ann) = set_up()
    retrying = ann.with_header("idempotency-key", "k")
    _ = simulate(only: [:lost_reply], () => open_job(retrying, 1))
    expect open_job(retrying, 1).status() == 201
    expect ann.get("/jobs").int_at("items.size") == 1
  })
}

test "a job goes through the same procedure twice, and outlasts a restart" {
  with_server(() => {
    (ann, id) = first_job()
    expect ann.put("/jobs/{id}/answers/1", found("low")).text_at("code") == "safety_first"
    expect answer(ann, id, [ignition_off]).json_at("next.results") == `["low","normal"]`
    expect answer(ann, id, [found("low")]).text_at("next.step") == "jump"
    job = answer(ann, id, [found("starts")])
    expect job.text_at("next.step") == "second-test/voltage"
      and job.text_at("next.type") == "safety"

    kill()
    start([])
    job_at_end = answer(ann, id, [ignition_off, found("normal")])
    expect job_at_end.text_at("next.step") == "running"
    expect job_at_end.text_at("next.expected") == "repaired"
  })
}

test "a repeated answer changes nothing, and can't confirm a safety step that has been undone" {
  with_server(() => {
    (ann, id) = first_job()
    job = answer(ann, id, [ignition_off, found("low"), found("starts")])
    expect ann.put("/jobs/{id}/answers/1", ignition_off).body == job.body
    expect ann.put("/jobs/{id}/answers/2", found("normal")).text_at("code") == "wrong_turn"
    expect ann.put("/jobs/{id}/answers/{each(-1, 0, 5)}", ignition_off).text_at("code")
      == "wrong_turn"
    expect ann.get("/jobs/{id}/answers").int_at("items.size") == 3
  })
}

test "of two different answers at once, only one is recorded" {
  with_server(() => {
    (ann, id) = first_job()
    _ = answer(ann, id, [ignition_off])
    answers = [found("low"), found("normal")]
    statuses = tasks.map_index(2, i => ann.put("/jobs/{id}/answers/2", answers[i]).status())
    expect statuses.sorted() == [200, 409]
    expected = if statuses[0] == 200 { "jump" } else { "starter" }
    expect ann.get("/jobs/{id}").text_at("next.step") == expected
  })
}

test "a van that lacks a tool is told so, and can take the way round" {
  with_server(() => {
    (ann, id) = first_job()
    _ = admin().put("/vans/1/tools", `{"tools":["spanners"]}`)
    job = ann.get("/jobs/{id}")
    expect job.text_at("next.type") == "missing_tools"
      and job.json_at("next.tools") == `["multimeter"]`
    expect answer(ann, id, [skip]).text_at("next.step") == "first-test/headlights"
  })
}

test "an open job keeps its guide, procedures and safety steps, and a new job gets the latest" {
  with_server(() => {
    (ann, id) = first_job()
    for (path, body) in [
      ("/safety-steps/ignition-off", samples.ignition_off_json.replace("Switch", "NEW")),
      ("/procedures/battery", battery_json.replace("Measure", "NEW")),
      ("/guides/no-crank", no_crank_json.replace("Connect", "NEW")),
    ] {
      expect admin().put("{path}?replaces=1", body).int_at("version") == 2
    }

    new_id = open_job(ann, 1).int_at("id")
    answers: List<List<Text>> = [[], [ignition_off], [found("low")]]
    for step in answers {
      (old_job, new_job) = (answer(ann, id, step), answer(ann, new_id, step))
      expect not old_job.contains("NEW") and old_job.int_at("guide_version") == 1
      expect new_job.contains("NEW") and new_job.int_at("guide_version") == 2
    }
  })
}

// The new version calls another procedure, so a job that mixed the two would have no way to start.
test "a job that's opened while an editor publishes gets one whole edition, and keeps it" {
  with_server(() => {
    (eve, ann) = set_up()
    expect eve.put("/procedures/cells", battery_json.replace("Measure", "NEW")).status() == 200
    new_guide = guide_that_calls("cells").replace("Connect", "NEW")

    (opened, published) =
      race(() => open_job(ann, 1), () => eve.put("/guides/no-crank?replaces=1", new_guide))
    expect opened.status() == 201 and published.status() == 200
    (id, version) = (opened.int_at("id"), opened.int_at("guide_version"))
    for body in [ignition_off, found("low")] {
      job = answer(ann, id, [body])
      expect job.int_at("guide_version") == version and job.contains("NEW") == (version == 2)
    }
  })
}

// ## Finished jobs

test "a job counts on its branches when it's finished, and can't be finished again" {
  with_server(() => {
    (ann, id) = first_job()
    _ = answer(ann, id, jump_start())
    expect jobs_by_branch().is_empty()

    job = close(ann, id, "repaired")
    expect job.text_at("status") == "repaired" and not job.contains("next")
    expect close(ann, id, "repaired").body == job.body
    expect close(ann, id, each("towed", "canceled")).text_at("code") == "job_closed"
    expect jobs_by_branch() == counts_of_jump_starts(1)
  })
}

test "a job that's towed early counts as far as it got, and a canceled one not at all" {
  with_server(() => {
    (ann, id) = first_job()
    _ = answer(ann, id, [skip, found("dim")])
    expect close(ann, id, "towed").status() == 200
    expect ann.put("/jobs/{id}/answers/3", ignition_off).text_at("code") == "job_closed"

    mistake = open_job(ann, 1).int_at("id")
    _ = answer(ann, mistake, jump_start())
    expect close(ann, mistake, "canceled").text_at("status") == "canceled"
    expect jobs_by_branch() == ["first-test/headlights dim 1", "first-test/voltage (skipped) 1"]
  })
}

test "jobs that are each finished twice at once count once, whatever fails" {
  set_time_limit(5m)
  with_server(() => {
    (ann, first) = first_job()
    ids = [first, open_job(ann, 1).int_at("id")]
    for id in ids { _ = answer(ann, id, jump_start()) }

    _ = simulate(() => tasks.map_index(4, i => close(ann, ids[i % 2], "repaired")))
    for id in ids { expect close(ann, id, "repaired").status() == 200 }
    expect jobs_by_branch() == counts_of_jump_starts(2)
  })
}

test "an answer that races with the outcome is either counted or refused" {
  with_server(() => {
    (ann, id) = first_job()
    _ = answer(ann, id, [ignition_off])
    closer = each(0, 1)
    statuses = tasks.map_index(2, i => {
      if i == closer { return close(ann, id, "towed").status() }
      ann.put("/jobs/{id}/answers/2", found("low")).status()
    })

    expect statuses[closer] == 200
    if statuses[1 - closer] == 200 {
      expect jobs_by_branch() == ["first-test/voltage low 1"]
    } else {
      expect statuses[1 - closer] == 409 and jobs_by_branch().is_empty()
    }
  })
}
