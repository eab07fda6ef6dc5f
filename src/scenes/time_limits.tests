// Setting a guide's or a job's time limit.
import server/scenarios { anonymous }
import ../club {
  admin, close, first_job, hire, open_job, open_with_limit, publish, publish_samples, race,
  remove_limit, set_limit, set_up, with_limit,
}
import ../main { with_server }
import ../samples { battery_json, no_crank_json }

with main

const bad_limits: List<Text> = ["0", "241", "1.5", "-1", "null", `"20"`]

test "a guide may have a time limit of 1 to 240 minutes, and a procedure may not" {
  with_server(() => {
    eve = publish_samples()
    expect not eve.get("/guides/no-crank").contains("time_limit")
    for limit in [1, 240] {
      expect publish(eve, "/guides/no-crank", with_limit(no_crank_json, "{limit}")).status() == 200
      expect publish(eve, "/guides/no-crank", eve.get("/guides/no-crank").body).status() == 200
      expect eve.get("/guides/no-crank").int_at("time_limit") == limit
    }

    for limit in bad_limits {
      expect publish(eve, "/guides/no-crank", with_limit(no_crank_json, limit)).status() == 400
    }

    for limit in bad_limits + ["45"] {
      expect publish(eve, "/procedures/battery", with_limit(battery_json, limit)).status() == 400
    }

    // A step's optional field may still be null.
    with_null = battery_json.replace(`"minutes": 2,`, `"minutes": 2, "if_skipped": null,`)
    expect publish(eve, "/procedures/battery", with_null).status() == 200
  })
}

test "a job takes its guide's limit as it opens, unless it's given one, and keeps it" {
  with_server(() => {
    (ann, unlimited) = first_job()
    _ = admin().put("/guides/no-crank?replaces=1", with_limit(no_crank_json, "45"))
    job = open_job(ann, 1)
    expect job.int_at("time_limit") == 45

    _ = admin().put("/guides/no-crank?replaces=2", with_limit(no_crank_json, "90"))
    expect ann.get("/jobs/{job.int_at("id")}").int_at("time_limit") == 45
    expect not ann.get("/jobs/{unlimited}").contains("time_limit")
    expect open_job(ann, 1).int_at("time_limit") == 90
    for limit in [1, 10, 240] {
      expect open_with_limit(ann, "{limit}").int_at("time_limit") == limit
    }

    for limit in bad_limits { expect open_with_limit(ann, limit).status() == 400 }
    expect ann.get("/jobs").int_at("items.size") == 6
  })
}

test "a job that's opened while an editor publishes gets the limit of its own version" {
  with_server(() => {
    (eve, ann) = set_up()
    _ = eve.put("/guides/no-crank?replaces=1", with_limit(no_crank_json, "20"))
    (job, _) = race(
      () => open_job(ann, 1),
      () => eve.put("/guides/no-crank?replaces=2", with_limit(no_crank_json, "30")),
    )
    expect job.int_at("time_limit") == 10 * job.int_at("guide_version")
  })
}

test "a mechanic sets or removes a job's limit, whatever its guide says, and may repeat either" {
  with_server(() => {
    (ann, other) = first_job()
    _ = admin().put("/guides/no-crank?replaces=1", with_limit(no_crank_json, "45"))
    id = open_job(ann, 1).int_at("id")
    for limit in [1, 240, 20, 20] {
      expect set_limit(ann, id, "{limit}").int_at("time_limit") == limit
    }

    for limit in bad_limits { expect set_limit(ann, id, limit).status() == 400 }
    expect ann.get("/jobs").int_at("items.0.time_limit") == 20
    expect not ann.get("/jobs/{other}").contains("time_limit")

    for _ in 0..2 {
      job = remove_limit(ann, id)
      expect job.status() == 200 and not job.contains("time_limit")
    }
  })
}

test "nobody else changes my job's limit" {
  with_server(() => {
    (ann, id) = first_job()
    before = set_limit(ann, id, "20")
    for (other, status) in [
      (hire("bo", "mechanic"), 404),
      (hire("ed", "editor"), 403),
      (admin(), 403),
      (anonymous(), 401),
    ] {
      expect set_limit(other, id, "30").status() == status
      expect remove_limit(other, id).status() == status
    }

    expect admin().put("/guides/no-crank?replaces=1", with_limit(no_crank_json, "45")).status()
      == 200
    expect ann.get("/jobs/{id}").body == before.body
  })
}

test "a closed job shows its limit, and refuses even a repeat of it" {
  with_server(() => {
    (ann, id) = first_job()
    retrying = ann.with_header("idempotency-key", "k")
    expect set_limit(retrying, id, "20").status() == 200
    expect close(ann, id, each("towed", "repaired", "canceled")).int_at("time_limit") == 20
    for refusal in ["20", "30", "0"].map(limit => set_limit(retrying, id, limit))
        + [remove_limit(ann, id)] {
      expect refusal.status() == 409 and refusal.text_at("code") == "job_closed"
    }

    expect ann.get("/jobs/{id}").int_at("time_limit") == 20
    expect ann.get("/jobs").int_at("items.0.time_limit") == 20
  })
}

test "a limit that races with the outcome is either kept or refused" {
  with_server(() => {
    (ann, id) = first_job()
    _ = set_limit(ann, id, "20")
    (changed, closed) = race(() => set_limit(ann, id, "30"), () => close(ann, id, "towed"))
    is_kept = changed.status() == 200
    expect is_kept or changed.text_at("code") == "job_closed"
    expect closed.int_at("time_limit") == if is_kept { 30 } else { 20 }
    expect ann.get("/jobs/{id}").body == closed.body
  })
}
