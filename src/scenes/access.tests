// Who may do what.
import sql
import tasks
import server/access_test { Customer }
import server/db
import server/scenarios { anonymous, wait }
import server/test_db
import server/two_worlds
import ../club {
  add_van, admin, answer, back, close, first_job, found, hire, ignition_off, jump_start, open_job,
  publish_samples, remove_limit, saved_work, set_limit, skip, with_minutes,
}
import ../main { with_server }
import ../samples { no_crank_json }

with main

// ## Other mechanics

fn set_up_mechanic(name: Str) -> Customer {
  (mechanic, van) = (hire(name, "mechanic"), add_van("A van for {name}"))
  (finished, open) = (open_job(mechanic, van).int_at("id"), open_job(mechanic, van).int_at("id"))
  _ = answer(mechanic, finished, jump_start())
  _ = close(mechanic, finished, "repaired")
  for outcome in ["towed", "canceled"] {
    _ = close(mechanic, open_job(mechanic, van).int_at("id"), outcome)
  }

  _ = answer(mechanic, open, [ignition_off, with_minutes(skip, 1), back])
  _ = remove_limit(mechanic, open)
  _ = set_limit(mechanic, open, "20")
  for list in ["/jobs", "/jobs/{open}/answers"] {
    _ = mechanic.get("{list}?after={mechanic.get("{list}?limit=1").text_at("next")}")
  }

  Customer {
    people: [mechanic],
    staff: [admin()],
    staff_only: ["/accounts/*", "/guides/:name/*", "/procedures/*", "/safety-steps/*"],
  }
}

// Jobs start at 1000, or the test takes one mechanic's job 3 for the other's account 3 or turn 3.
fn with_library(scene: fn()) {
  inserts: List<Sql> = ["alter sequence job_id_seq restart with 1000"]
  with_server(inserts: inserts, () => {
    _ = publish_samples()
    scene()
  })
}

// This finds each route by itself, and fails if one mechanic can see or change another's jobs.
test "each route keeps mechanics apart" {
  set_time_limit(5m)
  access_test.run(with_library, set_up_mechanic, [
    :shared("/vans/*"),
    :shared("GET /guides"),
    :shared_input("POST /jobs", "van_id"),
    :shared_input("POST /jobs", "guide"),
    :shared_table("branch_count"),
  ])
}

// Job numbers and finished jobs are the whole club's, so the secret is what happens in a job.
test "another mechanic can't tell what I've answered, or that I've canceled" {
  set_time_limit(5m)
  is_canceling = each(false, true)
  two_worlds.run(with_library, worlds => {
    (ann, bo, van) = (hire("ann", "mechanic"), hire("bo", "mechanic"), add_van("Van 7"))
    (id, own_id) = (open_job(ann, van).int_at("id"), open_job(bo, van).int_at("id"))
    _ = answer(ann, id, [ignition_off])
    _ = answer(bo, own_id, [ignition_off])
    _ = worlds.secretly_either(
      owner: ann,
      outsiders: [bo, anonymous()],
      () => ann.put("/jobs/{id}/answers/2", found("low")),
      () => if is_canceling {
        close(ann, id, "canceled")
      } else {
        ann.put("/jobs/{id}/answers/2", found("normal"))
      },
    )

    _ = bo.put("/jobs/{id}/answers/2", found("low"))
    _ = close(bo, id, "canceled")
  })
}

test "another mechanic can't read, answer or close my job" {
  with_server(() => {
    (ann, id) = first_job()
    (before, bo) = (answer(ann, id, [ignition_off]), hire("bo", "mechanic"))
    expect bo.get("/jobs/{id}/answers").status() == 404
    expect bo.put("/jobs/{id}/answers/2", found("low")).status() == 404
    expect close(bo, id, "towed").status() == 404
    expect ann.get("/jobs/{id}").body == before.body
  })
}

// ## Replaced tokens

// Holds a lock for two seconds, as a slow transaction would.
fn hold_up(lock: sql.Statement) {
  with db.Pool = db.new_pool(), db.Db = test_db.of_scene() {
    db.transaction(tx => {
      _ = tx.execute_and_count(lock)

      // A transaction can't sleep, but each statement's round trip takes simulated time.
      until = Clock.now() + 2s
      while Clock.now() < until { _ = tx.one<Int>("select 1") }
    })
  }
}

test "an editor whose token is replaced while they wait their turn doesn't publish" {
  with_server(() => {
    eve = publish_samples()
    _ = tasks.map_index(3, i => {
      wait(500ms * i)
      match i {
        0 => hold_up("select pg_advisory_xact_lock(hashtext('library'))")
        1 => expect eve.put("/guides/no-crank?replaces=1", no_crank_json).status() == 401
        else => expect admin().post("/accounts/2/token", "").status() == 201
      }
    })

    expect admin().get("/guides").int_at("items.0.version") == 1
  })
}

test "once a token's replacement is acknowledged, nothing more is saved with it" {
  with_server(() => {
    (ann, id) = first_job()
    _ = set_limit(ann, id, "20")
    (al, route) = (hire("al", "admin"), each(0..8))
    seen = tasks.map_index(3, i => {
      wait(500ms * i)
      match (i, route) {
        (0, _) => hold_up("lock table document, van, job in exclusive mode")
        (1, 0) => _ = open_job(ann, 1)
        (1, 1) => _ = ann.put("/jobs/{id}/answers/1", skip)
        (1, 2) => _ = close(ann, id, "towed")
        (1, 3) => _ = set_limit(ann, id, "30")
        (1, 4) => _ = remove_limit(ann, id)
        (1, 5) => _ = al.post("/vans", `{"name":"Van 8","tools":[]}`)
        (1, 6) => _ = al.put("/vans/1/tools", `{"tools":[]}`)
        (1, _) => _ = al.put("/guides/no-crank?replaces=1", no_crank_json)
        else =>
          expect admin().post("/accounts/{if route < 5 { 3 } else { 4 }}/token", "").status() == 201
      }

      saved_work()
    })

    expect saved_work() == seen[2]
  })
}
