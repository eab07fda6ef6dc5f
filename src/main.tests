// These tests run the real server beside an empty database, on a simulated network and clock.
import sql
import tasks
import server/access_test { Customer }
import server/db { Schema }
import server/scenarios { anonymous, wait }
import server/test_db
import server/two_worlds
import ./club {
  add_van, admin, answer, back, close, counts_of_jump_starts, first_job, found, hire, ignition_off,
  jobs_by_branch, jump_start, open_job, publish_samples, remove_limit, set_limit, skip,
  with_minutes,
}
import ./random_days
import ./samples { no_crank_json }

with main

// The migrations that a database has had before the server starts on it, and runs the rest.
pub table Release     | migrations: Size? {
  first_with_accounts | 3     // Up to create_account. The first admin could be given a token.
  before_time_limits  | 24    // Up to first_admin_has_no_stored_token.
  before_going_back   | 25    // Up to add_job_time_limit.
  current             | none  // All of them.
}

// `inserts` add the rows that the release left in its database.
pub fn with_server(
  release: Release = :current,
  inserts: [Sql] = [],
  settings: [Str] = [],
  scene: fn(),
) {
  steps = database.Migrations.steps
  migrated = steps[..(release.migrations else steps.size)]
  test_db.run(main, migrated, settings: settings, inserts: inserts, scene)
}

// ## The whole service

test "a random day at the club agrees with the model" (seed: u32) {
  set_time_limit(5m)
  with_server(() => random_days.play(seed))
}

// ## Who may do what

fn set_up_mechanic(name: Str) -> Customer {
  (mechanic, van) = (hire(name, "mechanic"), add_van("A van for {name}"))
  (finished, open) = (open_job(mechanic, van).int_at("id"), open_job(mechanic, van).int_at("id"))
  _ = answer(mechanic, finished, jump_start())
  _ = close(mechanic, finished, "repaired")
  for outcome in ["towed", "canceled"] {
    _ = close(mechanic, open_job(mechanic, van).int_at("id"), outcome)
  }

  _ = answer(mechanic, open, [ignition_off, with_minutes(skip, 1), back])
  _ = remove_limit(mechanic, open)
  _ = set_limit(mechanic, open, "20")
  for list in ["/jobs", "/jobs/{open}/answers"] {
    _ = mechanic.get("{list}?after={mechanic.get("{list}?limit=1").text_at("next")}")
  }

  Customer {
    people: [mechanic],
    staff: [admin()],
    staff_only: ["/accounts/*", "/guides/:name/*", "/procedures/*", "/safety-steps/*"],
  }
}

// Jobs start at 1000, or the test takes one mechanic's job 3 for the other's account 3 or turn 3.
fn with_library(scene: fn()) {
  inserts: List<Sql> = ["alter sequence job_id_seq restart with 1000"]
  with_server(inserts: inserts, () => {
    _ = publish_samples()
    scene()
  })
}

// This finds each route by itself, and fails if one mechanic can see or change another's jobs.
test "each route keeps mechanics apart" {
  set_time_limit(5m)
  access_test.run(with_library, set_up_mechanic, [
    :shared("/vans/*"),
    :shared("GET /guides"),
    :shared_input("POST /jobs", "van_id"),
    :shared_input("POST /jobs", "guide"),
    :shared_table("branch_count"),
  ])
}

// Job numbers and finished jobs are the whole club's, so the secret is what happens in a job.
test "another mechanic can't tell what I've answered, or that I've canceled" {
  set_time_limit(5m)
  is_canceling = each(false, true)
  two_worlds.run(with_library, worlds => {
    (ann, bo, van) = (hire("ann", "mechanic"), hire("bo", "mechanic"), add_van("Van 7"))
    (id, own_id) = (open_job(ann, van).int_at("id"), open_job(bo, van).int_at("id"))
    _ = answer(ann, id, [ignition_off])
    _ = answer(bo, own_id, [ignition_off])
    _ = worlds.secretly_either(
      owner: ann,
      outsiders: [bo, anonymous()],
      () => ann.put("/jobs/{id}/answers/2", found("low")),
      () => if is_canceling {
        close(ann, id, "canceled")
      } else {
        ann.put("/jobs/{id}/answers/2", found("normal"))
      },
    )

    _ = bo.put("/jobs/{id}/answers/2", found("low"))
    _ = close(bo, id, "canceled")
  })
}

test "another mechanic can't read, answer or close my job" {
  with_server(() => {
    (ann, id) = first_job()
    (before, bo) = (answer(ann, id, [ignition_off]), hire("bo", "mechanic"))
    expect bo.get("/jobs/{id}/answers").status() == 404
    expect bo.put("/jobs/{id}/answers/2", found("low")).status() == 404
    expect close(bo, id, "towed").status() == 404
    expect ann.get("/jobs/{id}").body == before.body
  })
}

// Holds a lock for two seconds, as a slow transaction would.
fn hold_up(lock: sql.Statement) {
  with db.Pool = db.new_pool(), db.Db = test_db.of_scene() {
    db.transaction(tx => {
      _ = tx.execute_and_count(lock)

      // A transaction can't sleep, but each statement's round trip takes simulated time.
      until = Clock.now() + 2s
      while Clock.now() < until { _ = tx.one<Int>("select 1") }
    })
  }
}

test "an editor whose token is replaced while they wait their turn doesn't publish" {
  with_server(() => {
    eve = publish_samples()
    _ = tasks.map_index(3, i => {
      wait(500ms * i)
      match i {
        0 => hold_up("select pg_advisory_xact_lock(hashtext('library'))")
        1 => expect eve.put("/guides/no-crank?replaces=1", no_crank_json).status() == 401
        else => expect admin().post("/accounts/2/token", "").status() == 201
      }
    })

    expect admin().get("/guides").int_at("items.0.version") == 1
  })
}

test "once a token's replacement is acknowledged, nothing more is saved with it" {
  with_server(() => {
    (ann, id) = first_job()
    _ = set_limit(ann, id, "20")
    (al, route) = (hire("al", "admin"), each(0..8))
    seen = tasks.map_index(3, i => {
      wait(500ms * i)
      match (i, route) {
        (0, _) => hold_up("lock table document, van, job in exclusive mode")
        (1, 0) => _ = open_job(ann, 1)
        (1, 1) => _ = ann.put("/jobs/{id}/answers/1", skip)
        (1, 2) => _ = close(ann, id, "towed")
        (1, 3) => _ = set_limit(ann, id, "30")
        (1, 4) => _ = remove_limit(ann, id)
        (1, 5) => _ = al.post("/vans", `{"name":"Van 8","tools":[]}`)
        (1, 6) => _ = al.put("/vans/1/tools", `{"tools":[]}`)
        (1, _) => _ = al.put("/guides/no-crank?replaces=1", no_crank_json)
        else =>
          expect admin().post("/accounts/{if route < 5 { 3 } else { 4 }}/token", "").status() == 201
      }

      saved_work()
    })

    expect saved_work() == seen[2]
  })
}

fn saved_work() -> List<List<Text?>> {
  test_db.rows("""
    select job::text from job union select entry::text from entry
    union select van::text from van union select document::text from document order by 1
    """)
}

// ## The database's own rules

// Returns the name of the rule that refused the statement, or none if it was committed.
fn rule_against(statement: sql.Statement) -> Text? {
  with db.Pool = db.new_pool(), db.Db = test_db.of_scene() {
    db.transaction(tx => tx.execute(statement)) catch e {
      return "{e}".trim_prefix("it broke the rule ")
    }
  }

  none
}

fn add_skip(turn: Int) -> Text? {
  rule_against("insert into entry values (1, {turn}, 'a', '\"skip\"', null, now())")
}

test "the database refuses to rewrite a job's past, whoever asks" {
  with_server(() => {
    (ann, _) = first_job()
    expect rule_against("delete from job") == "job_is_kept"
    _ = answer(ann, 1, [ignition_off])
    expect rule_against("update job set van_id = 1") is none
    expect rule_against("update job set mechanic_id = 1") == "job_keeps_its_mechanic"
    expect rule_against("update entry set answer = ''") == "entry_never_changes"
    expect rule_against("delete from entry") == "entry_is_kept"

    expect add_skip(3) == "entry_follows_the_last"
    expect add_skip(2) is none
    _ = close(ann, 1, "canceled")
    expect add_skip(3) == "entry_needs_open_job"
    expect rule_against("update job set status = 'open'") == "job_closes_once"
  })
}

test "the database refuses to change what a job's book is loaded from, whoever asks" {
  with_server(() => {
    _ = first_job()
    expect rule_against("update job set revision_ids = array[1]") == "job_keeps_its_guide"
    expect rule_against("update job set guide = 'other'") == "job_keeps_its_guide"
    expect rule_against("update job set guide_version = 2") == "job_keeps_its_guide"
    expect rule_against("update revision set content = ''") == "revision_never_changes"
    expect rule_against("delete from revision") == "revision_is_kept"
    expect rule_against("update document set title = 'Other'") is none
    expect rule_against("update document set name = name || '-2'") == "document_keeps_its_name"
    expect rule_against("update document set kind = 'guide'") == "document_keeps_its_name"
  })
}

test "the database only lets a count grow by one job at a time, whoever asks" {
  with_server(() => {
    (ann, id) = first_job()
    _ = answer(ann, id, jump_start())
    _ = close(ann, id, "repaired")
    expect rule_against("update branch_count set jobs = jobs + 1") is none
    expect rule_against("update branch_count set jobs = jobs + 2") == "count_grows_by_one"
    expect rule_against("update branch_count set jobs = 1") == "count_grows_by_one"
    expect rule_against("update branch_count set jobs = 3, guide = 'a'") == "count_grows_by_one"
    expect rule_against("insert into branch_count values ('a', 'b', 'c', 2, 0, 0)")
      == "count_starts_at_one"
    expect rule_against("delete from branch_count") == "count_is_kept"
    expect rule_against("""
      insert into job (mechanic_id, van_id, guide, guide_version, revision_ids, status)
      select mechanic_id, van_id, guide, guide_version, revision_ids, status from job
      """)
      == "job_starts_open"
  })
}

test "the database refuses to truncate what it keeps, whoever asks" {
  with_server(() => {
    (ann, id) = first_job()
    _ = answer(ann, id, jump_start())
    _ = close(ann, id, "repaired")
    before = saved_work()
    expect rule_against("truncate job cascade") is not none
    expect rule_against("truncate entry") is not none
    expect rule_against("truncate document cascade") is not none
    expect rule_against("truncate revision") is not none
    expect rule_against("truncate branch_count") is not none
    expect saved_work() == before and jobs_by_branch() == counts_of_jump_starts(1)
  })
}
