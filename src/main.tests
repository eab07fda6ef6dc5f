// These tests run the real server beside an empty database, on a simulated network and clock.
import json
import sql
import tasks
import server/access_test { Customer }
import server/db { Schema }
import server/scenarios { TestClient, anonymous, wait }
import server/test_db
import server/two_worlds
import ./branches { Branch, Count }
import ./club {
  add_van, admin, answer, back, branch_counts, close, counts_of_jump_starts, first_job, found, hire,
  ignition_off, in_time, jobs_by_branch, jump_start, next_step, open_job, open_with_limit, outlook,
  publish, publish_samples, race, remove_limit, set_limit, set_up, skip, timings, with_limit,
  with_minutes,
}
import ./guides { chain, lamps, one_check, wet_or_dry }
import ./random_days
import ./samples { no_crank_json }

with main

// The migrations that a database has had before the server starts on it, and runs the rest.
pub table Release     | migrations: Size? {
  first_with_accounts | 3     // Up to create_account. The first admin could be given a token.
  before_time_limits  | 24    // Up to first_admin_has_no_stored_token.
  before_going_back   | 25    // Up to add_job_time_limit.
  current             | none  // All of them.
}

// `inserts` add the rows that the release left in its database.
pub fn with_server(
  release: Release = :current,
  inserts: [Sql] = [],
  settings: [Str] = [],
  scene: fn(),
) {
  steps = database.Migrations.steps
  migrated = steps[..(release.migrations else steps.size)]
  test_db.run(main, migrated, settings: settings, inserts: inserts, scene)
}

// ## Going back

test "going back from an ending returns to the last check, with the estimate from there" {
  with_server(() => {
    (ann, id) = first_job("lamps", lamps)
    expect next_step(answer(ann, id, [ignition_off, found("normal")])) == "3: end tow"
    returned = answer(ann, id, [back])
    expect next_step(returned) == "4: check test/voltage" and outlook(returned) == (25, 8)
    corrected = answer(ann, id, [found("low")])
    expect next_step(corrected) == "5: check charge" and outlook(corrected) == (50, 10)

    history = ann.get("/jobs/{id}/answers")
    expect history.int_at("items.size") == 4 and history.text_at("items.2.answer") == "back"
    expect history.text_at("items.2.step") == "test/voltage"
    expect not history.json_at("items.2").contains("seconds")
    expect history.json_at("items.1.taken_back") == "true"
    for at in [0, 2, 3] {
      expect not history.json_at("items.{at}").contains("taken_back")
    }
  })
}

test "an answer is listed as taken back, even if that was on a later page or the job is closed" {
  with_server(() => {
    (ann, id) = first_job("lamps", lamps)
    _ = answer(ann, id, [ignition_off, found("low"), skip, back, found("dead"), back, back, skip])
    if each(false, true) { _ = close(ann, id, "towed") }

    var after = "", taken_back = List<Int>()
    for turn in 1..=8 {
      page = ann.get("/jobs/{id}/answers?limit=1&after={after}")
      expect page.int_at("items.0.turn") == turn
      if page.contains("taken_back") { taken_back.push(turn) }
      if turn < 8 { after = page.text_at("next") }
    }

    expect taken_back == [2, 3, 5]
  })
}

test "each back takes back one more answer, until none stands" {
  with_server(() => {
    (ann, id) = first_job("lamps", lamps)
    _ = answer(ann, id, [ignition_off, found("low"), skip])
    expect next_step(answer(ann, id, [back])) == "5: check charge"
    expect next_step(answer(ann, id, [back])) == "6: check test/voltage"
    job = answer(ann, id, [back])
    expect next_step(job) == "7: safety test/voltage" and outlook(job) == (25, 9)
    expect job.text_at("next.name") == "ignition-off"

    for (at_start, turn) in [(id, 7), (open_job(ann, 1, "lamps").int_at("id"), 1)] {
      refusal = ann.put("/jobs/{at_start}/answers/{turn}", back)
      expect refusal.status() == 409 and refusal.text_at("code") == "nothing_to_take_back"
      expect ann.get("/jobs/{at_start}").int_at("next.turn") == turn
    }
  })
}

test "a back that's sent again, late or ten times at once takes back one answer" {
  with_server(() => {
    (ann, id) = first_job("lamps", lamps)
    job = answer(ann, id, [ignition_off, found("normal"), back, found("low")])
    for (turn, body) in [(3, back), (2, found("normal")[..])] {
      repeat = ann.put("/jobs/{id}/answers/{turn}", body)
      expect repeat.status() == 200 and repeat.body == job.body
    }

    for turn in [4, 6] {
      refusal = ann.put("/jobs/{id}/answers/{turn}", back)
      expect refusal.status() == 409 and refusal.text_at("code") == "wrong_turn"
    }

    for reply in tasks.map_index(10, _ => ann.put("/jobs/{id}/answers/5", back)) {
      expect reply.status() == 200 and next_step(reply) == "6: check test/voltage"
    }
  })
}

test "a back that's retried takes back one answer, whatever fails" {
  set_time_limit(5m)
  with_server(() => {
    (ann, id) = first_job("lamps", lamps)
    _ = answer(ann, id, [ignition_off, found("low"), skip])
    _ = simulate(() => tasks.map_index(2, _ => ann.put("/jobs/{id}/answers/4", back)))
    expect next_step(ann.put("/jobs/{id}/answers/4", back)) == "5: check charge"
  })
}

test "an answer that was taken back isn't counted, and nor is an ending that was left" {
  with_server(() => {
    (ann, id) = first_job("lamps", lamps)
    _ = answer(ann, id, [ignition_off, found("low"), found("dead"), back])
    job = close(ann, id, "towed")
    expect jobs_by_branch("lamps") == ["test/voltage low 1"]

    refusal = ann.put("/jobs/{id}/answers/5", back)
    expect refusal.status() == 409 and refusal.text_at("code") == "job_closed"
    expect ann.put("/jobs/{id}/answers/4", back).body == job.body
  })
}

test "a corrected job counts its second answer, without the time of either" {
  with_server(() => {
    (ann, id) = first_job("lamps", lamps)
    _ = answer(ann, id, [ignition_off, with_minutes(found("normal"), 7), back, found("low")])
    _ = answer(ann, id, [with_minutes(found("holds"), 12)])
    _ = close(ann, id, "repaired")
    expect admin().get("/guides/lamps/branches").json_at("items")
      == `[{"step":"charge","result":"holds","jobs":1,"timed_jobs":1,"seconds":720},`
        + `{"step":"fixed","result":"repaired","jobs":1,"timed_jobs":0,"seconds":0},`
        + `{"step":"test/voltage","result":"low","jobs":1,"timed_jobs":0,"seconds":0}]`
    expect outlook(open_job(ann, 1, "lamps")) == (44, 11)
  })
}

test "the clock times every answer but a back, and a result or skip where the job has gone back" {
  with_server(() => {
    (ann, id) = first_job()
    turns: List<(Text, Int?)> = [
      (ignition_off, 60),
      (back, none),
      (ignition_off, 60),
      (found("normal"), none),  // Only a confirmation has been taken back here.
      (back, none),
      (skip, none),
      (back, none),
      (ignition_off, 60),
      (found("low"), none),
      (found("starts"), 60),
      (skip, 60),  // This is the same check, under another call.
      (back, none),
      (with_minutes(skip, 3), 180),
    ]
    for at, (body, seconds) in turns {
      wait(1m)
      _ = answer(ann, id, [body])
      saved = ann.get("/jobs/{id}/answers").json_at("items.{at}")
      expect json.parse(saved).at("seconds").opt_int() == seconds
    }
  })
}

test "a back that races with the outcome either takes its answer out of the counts or is refused" {
  with_server(() => {
    (ann, id) = first_job("lamps", lamps)
    _ = answer(ann, id, [ignition_off, found("normal")])
    (answered, closed) =
      race(() => ann.put("/jobs/{id}/answers/3", back), () => close(ann, id, "towed"))
    expect closed.status() == 200
    if answered.status() == 200 {
      expect jobs_by_branch("lamps").is_empty()
    } else {
      expect answered.text_at("code") == "job_closed"
      expect jobs_by_branch("lamps") == ["test/voltage normal 1", "tow towed 1"]
    }
  })
}

test "the time of an answer that was taken back isn't used, but the clock runs on" {
  with_server(() => {
    (_, ann) = set_up("lamps", lamps)
    id = open_with_limit(ann, "20", "lamps").int_at("id")
    job = answer(ann, id, [with_minutes(ignition_off, 1), with_minutes(found("low"), 40)])
    expect in_time(job) == (41, 0, true, 51)
    expect in_time(answer(ann, id, [back])) == (1, 25, true, none)
    expect in_time(answer(ann, id, [with_minutes(found("low"), 4)])) == (5, 50, false, none)

    wait(12m)
    late = answer(ann, id, [back])
    expect late.int_at("estimate.minutes_used") == 12 and late.int_at("time_limit") == 20
  })
}

test "a back has no minutes, and nobody else can send it" {
  with_server(() => {
    (ann, id) = first_job("lamps", lamps)
    (before, path) = (answer(ann, id, [ignition_off]), "/jobs/{id}/answers/2")
    for minutes in [0, 1] {
      expect ann.put(path, with_minutes(back, minutes)).status() == 400
    }

    expect hire("bo", "mechanic").put(path, back).status() == 404
    expect hire("ed", "editor").put(path, back).status() == 403
    expect ann.get("/jobs/{id}").body == before.body
  })
}

test "going back to a check that started the engine asks for the ignition to be off again" {
  with_server(() => {
    (ann, id) = first_job()
    job = answer(ann, id, [ignition_off, found("low"), found("starts"), back])
    expect next_step(job) == "5: safety jump" and not job.contains("Connect the jump pack")
    expect ann.put("/jobs/{id}/answers/5", found("silent")).text_at("code") == "safety_first"
    expect next_step(answer(ann, id, [ignition_off])) == "6: check jump"
  })
}

// ## Timings

test "an answer takes the time since the last one, unless the mechanic says how long" {
  with_server(() => {
    (ann, id) = first_job()
    wait(1m)
    _ = answer(ann, id, [ignition_off])
    wait(5m)
    _ = answer(ann, id, [found("low"), with_minutes(found("starts"), 7)])
    history = ann.get("/jobs/{id}/answers")
    expect history.int_at("items.1.seconds") == 300 and history.int_at("items.2.seconds") == 420
    expect history.text_at("items.1.step") == "first-test/voltage"
    expect history.text_at("items.1.answer.result") == "low"
  })
}

test "an answer that's sent again with other minutes is refused, since they can't be saved" {
  with_server(() => {
    (ann, id) = first_job()
    (mistyped, corrected) = (with_minutes(found("low"), 200), with_minutes(found("low"), 2))
    job = answer(ann, id, [ignition_off, mistyped])
    refusal = ann.put("/jobs/{id}/answers/2", corrected)
    expect refusal.status() == 409 and refusal.text_at("code") == "wrong_turn"
    expect ann.put("/jobs/{id}/answers/2", each(mistyped, found("low"))).body == job.body
  })
}

test "one forgotten job doesn't turn everyone's advice to a tow" {
  with_server(() => {
    (_, ann) = set_up("chain", chain([2]))
    _ = publish(admin(), "/guides/chain", with_limit(admin().get("/guides/chain").body, "20"))
    for id in 1..=10 {
      _ = open_job(ann, 1, "chain")
      _ = answer(ann, id, [with_minutes(found("done"), 2)])
      _ = close(ann, id, "repaired")
    }

    _ = open_job(ann, 1, "chain")
    wait(239m)
    _ = answer(ann, 11, [found("done")])
    _ = close(ann, 11, "repaired")

    job = open_job(ann, 1, "chain")
    expect job.int_at("estimate.minutes_left") == 2 and in_time(job) == (0, 100, false, none)
    expect timings(ann, 11) == [none]
    expect branch_counts("chain") == Map.of_pairs([
      (Branch { step: "c1", result: "done" }, Count { jobs: 11, timed_jobs: 10, seconds: 1_200 }),
      (Branch { step: "fixed", result: "repaired" }, Count { jobs: 11 }),
    ])
  })
}

test "answers that arrive together don't make checks look instant" {
  with_server(() => {
    (_, ann) = set_up("chain", chain([10, 10, 10]))
    _ = open_job(ann, 1, "chain")
    for gap in [1_800s, 1s, 1s] {
      wait(gap)
      _ = answer(ann, 1, [found("done")])
    }

    _ = close(ann, 1, "repaired")
    _ = open_with_limit(ann, "22", "chain")
    job = answer(ann, 2, [with_minutes(found("done"), 10)])
    expect job.int_at("estimate.minutes_left") == 20 and in_time(job) == (10, 0, true, 30)
    expect branch_counts("chain") == Map.of_pairs([
      (Branch { step: "c1", result: "done" }, Count { jobs: 1, timed_jobs: 1, seconds: 1_800 }),
      (Branch { step: "c2", result: "done" }, Count { jobs: 1 }),
      (Branch { step: "c3", result: "done" }, Count { jobs: 1 }),
      (Branch { step: "fixed", result: "repaired" }, Count { jobs: 1 }),
    ])
  })
}

test "the clock times a result or a skip only within its bounds, and minutes always count" {
  with_server(() => {
    (_, ann) = set_up()
    cases: List<(Int, Duration, Int?)> = [
      (2, 4s, none),
      (2, 5s, 5),
      (2, 960s, 960),
      (2, 961s, none),
      (0, 600s, 600),
      (0, 601s, none),
      (100, 14_400s, 14_400),
      (100, 14_401s, none),
    ]
    body = each(found("done"), skip)
    for (usual, gap, seconds) in cases {
      guide = one_check.replace(`"minutes": 5`, "\"if_skipped\": \"fixed\", \"minutes\": {usual}")
      expect publish(admin(), "/guides/short", guide).status() == 200
      for minutes in [none, some(0), some(239)] {
        id = open_job(ann, 1, "short").int_at("id")
        wait(gap)
        _ = answer(ann, id, [minutes.map(given => with_minutes(body, given)) else body])
        expect timings(ann, id) == [minutes.map(given => given * 60) else seconds]
      }
    }
  })
}

test "the longest timing goes by the editor's minutes in the job's own version" {
  with_server(() => {
    (_, ann) = set_up("chain", chain([2]))
    for _ in 1..=2 { _ = open_job(ann, 1, "chain") }
    _ = answer(ann, 1, [with_minutes(found("done"), 200)])
    _ = close(ann, 1, "repaired")
    longer = admin().get("/guides/chain").body.replace(`"minutes":2`, `"minutes":100`)
    _ = publish(admin(), "/guides/chain", longer)
    _ = open_job(ann, 1, "chain")

    wait(961s)
    for id in [2, 3] { _ = answer(ann, id, [found("done")]) }
    expect timings(ann, 2) == [none] and timings(ann, 3) == [961]
  })
}

test "a safety confirmation is timed by any gap of up to four hours" {
  with_server(() => {
    (ann, id) = first_job()
    seconds = each(2, 14_400)
    wait(1s * seconds)
    _ = answer(ann, id, [ignition_off])
    expect timings(ann, id) == [seconds]
  })
}

// Gives each answer after its gap.
fn answer_after(mechanic: TestClient, job_id: Int, turns: [(Duration, Text)]) {
  for (gap, body) in turns {
    wait(gap)
    _ = answer(mechanic, job_id, [body])
  }
}

test "going back from a check doesn't make it look instant" {
  with_server(() => {
    (ann, id) = first_job("plug", wet_or_dry)
    answer_after(ann, id, [
      (0s, found("wet")),
      (120s, back),
      (10s, found("dry")),
      (10s, found("done")),
    ])
    _ = close(ann, id, "repaired")
    job = open_with_limit(ann, "1", "plug")
    expect job.int_at("estimate.minutes_left") == 2 and in_time(job) == (0, 0, true, 2)
    expect branch_counts("plug") == Map.of_pairs([
      (Branch { step: "look", result: "dry" }, Count { jobs: 1 }),
      (Branch { step: "swap", result: "done" }, Count { jobs: 1 }),
      (Branch { step: "fixed", result: "repaired" }, Count { jobs: 1 }),
    ])
  })
}

test "a check isn't timed after a back that only took back its safety confirmation" {
  with_server(() => {
    guide = wet_or_dry.replace(`"Swap",`, `"Swap", "safety": ["ignition-off"],`)
    (ann, id) = first_job("plug", guide)
    answer_after(ann, id, [
      (0s, found("wet")),
      (2s, ignition_off),
      (120s, back),
      (3s, ignition_off),
      (10s, found("done")),
    ])
    expect timings(ann, id) == [none, 2, none, 3, none]
  })
}

test "after going back, the clock still times a check that the job hasn't been at" {
  with_server(() => {
    wipe = `"wipe": {"type": "check", "text": "Wipe", "minutes": 2, "results": {"done": "fixed"}},`
    guide = wet_or_dry.replace(`"dry": "swap"}},`, `"dry": "wipe"}},` + wipe)
    (ann, id) = first_job("plug", guide)
    answer_after(ann, id, [
      (0s, found("wet")),
      (120s, back),
      (10s, found("dry")),
      (120s, found("done")),
    ])
    expect timings(ann, id) == [none, none, none, 120]
  })
}

// ## The whole service

test "a random day at the club agrees with the model" (seed: u32) {
  set_time_limit(5m)
  with_server(() => random_days.play(seed))
}

// ## Who may do what

fn set_up_mechanic(name: Str) -> Customer {
  (mechanic, van) = (hire(name, "mechanic"), add_van("A van for {name}"))
  (finished, open) = (open_job(mechanic, van).int_at("id"), open_job(mechanic, van).int_at("id"))
  _ = answer(mechanic, finished, jump_start())
  _ = close(mechanic, finished, "repaired")
  for outcome in ["towed", "canceled"] {
    _ = close(mechanic, open_job(mechanic, van).int_at("id"), outcome)
  }

  _ = answer(mechanic, open, [ignition_off, with_minutes(skip, 1), back])
  _ = remove_limit(mechanic, open)
  _ = set_limit(mechanic, open, "20")
  for list in ["/jobs", "/jobs/{open}/answers"] {
    _ = mechanic.get("{list}?after={mechanic.get("{list}?limit=1").text_at("next")}")
  }

  Customer {
    people: [mechanic],
    staff: [admin()],
    staff_only: ["/accounts/*", "/guides/:name/*", "/procedures/*", "/safety-steps/*"],
  }
}

// Jobs start at 1000, or the test takes one mechanic's job 3 for the other's account 3 or turn 3.
fn with_library(scene: fn()) {
  inserts: List<Sql> = ["alter sequence job_id_seq restart with 1000"]
  with_server(inserts: inserts, () => {
    _ = publish_samples()
    scene()
  })
}

// This finds each route by itself, and fails if one mechanic can see or change another's jobs.
test "each route keeps mechanics apart" {
  set_time_limit(5m)
  access_test.run(with_library, set_up_mechanic, [
    :shared("/vans/*"),
    :shared("GET /guides"),
    :shared_input("POST /jobs", "van_id"),
    :shared_input("POST /jobs", "guide"),
    :shared_table("branch_count"),
  ])
}

// Job numbers and finished jobs are the whole club's, so the secret is what happens in a job.
test "another mechanic can't tell what I've answered, or that I've canceled" {
  set_time_limit(5m)
  is_canceling = each(false, true)
  two_worlds.run(with_library, worlds => {
    (ann, bo, van) = (hire("ann", "mechanic"), hire("bo", "mechanic"), add_van("Van 7"))
    (id, own_id) = (open_job(ann, van).int_at("id"), open_job(bo, van).int_at("id"))
    _ = answer(ann, id, [ignition_off])
    _ = answer(bo, own_id, [ignition_off])
    _ = worlds.secretly_either(
      owner: ann,
      outsiders: [bo, anonymous()],
      () => ann.put("/jobs/{id}/answers/2", found("low")),
      () => if is_canceling {
        close(ann, id, "canceled")
      } else {
        ann.put("/jobs/{id}/answers/2", found("normal"))
      },
    )

    _ = bo.put("/jobs/{id}/answers/2", found("low"))
    _ = close(bo, id, "canceled")
  })
}

test "another mechanic can't read, answer or close my job" {
  with_server(() => {
    (ann, id) = first_job()
    (before, bo) = (answer(ann, id, [ignition_off]), hire("bo", "mechanic"))
    expect bo.get("/jobs/{id}/answers").status() == 404
    expect bo.put("/jobs/{id}/answers/2", found("low")).status() == 404
    expect close(bo, id, "towed").status() == 404
    expect ann.get("/jobs/{id}").body == before.body
  })
}

// Holds a lock for two seconds, as a slow transaction would.
fn hold_up(lock: sql.Statement) {
  with db.Pool = db.new_pool(), db.Db = test_db.of_scene() {
    db.transaction(tx => {
      _ = tx.execute_and_count(lock)

      // A transaction can't sleep, but each statement's round trip takes simulated time.
      until = Clock.now() + 2s
      while Clock.now() < until { _ = tx.one<Int>("select 1") }
    })
  }
}

test "an editor whose token is replaced while they wait their turn doesn't publish" {
  with_server(() => {
    eve = publish_samples()
    _ = tasks.map_index(3, i => {
      wait(500ms * i)
      match i {
        0 => hold_up("select pg_advisory_xact_lock(hashtext('library'))")
        1 => expect eve.put("/guides/no-crank?replaces=1", no_crank_json).status() == 401
        else => expect admin().post("/accounts/2/token", "").status() == 201
      }
    })

    expect admin().get("/guides").int_at("items.0.version") == 1
  })
}

test "once a token's replacement is acknowledged, nothing more is saved with it" {
  with_server(() => {
    (ann, id) = first_job()
    _ = set_limit(ann, id, "20")
    (al, route) = (hire("al", "admin"), each(0..8))
    seen = tasks.map_index(3, i => {
      wait(500ms * i)
      match (i, route) {
        (0, _) => hold_up("lock table document, van, job in exclusive mode")
        (1, 0) => _ = open_job(ann, 1)
        (1, 1) => _ = ann.put("/jobs/{id}/answers/1", skip)
        (1, 2) => _ = close(ann, id, "towed")
        (1, 3) => _ = set_limit(ann, id, "30")
        (1, 4) => _ = remove_limit(ann, id)
        (1, 5) => _ = al.post("/vans", `{"name":"Van 8","tools":[]}`)
        (1, 6) => _ = al.put("/vans/1/tools", `{"tools":[]}`)
        (1, _) => _ = al.put("/guides/no-crank?replaces=1", no_crank_json)
        else =>
          expect admin().post("/accounts/{if route < 5 { 3 } else { 4 }}/token", "").status() == 201
      }

      saved_work()
    })

    expect saved_work() == seen[2]
  })
}

fn saved_work() -> List<List<Text?>> {
  test_db.rows("""
    select job::text from job union select entry::text from entry
    union select van::text from van union select document::text from document order by 1
    """)
}

// ## The database's own rules

// Returns the name of the rule that refused the statement, or none if it was committed.
fn rule_against(statement: sql.Statement) -> Text? {
  with db.Pool = db.new_pool(), db.Db = test_db.of_scene() {
    db.transaction(tx => tx.execute(statement)) catch e {
      return "{e}".trim_prefix("it broke the rule ")
    }
  }

  none
}

fn add_skip(turn: Int) -> Text? {
  rule_against("insert into entry values (1, {turn}, 'a', '\"skip\"', null, now())")
}

test "the database refuses to rewrite a job's past, whoever asks" {
  with_server(() => {
    (ann, _) = first_job()
    expect rule_against("delete from job") == "job_is_kept"
    _ = answer(ann, 1, [ignition_off])
    expect rule_against("update job set van_id = 1") is none
    expect rule_against("update job set mechanic_id = 1") == "job_keeps_its_mechanic"
    expect rule_against("update entry set answer = ''") == "entry_never_changes"
    expect rule_against("delete from entry") == "entry_is_kept"

    expect add_skip(3) == "entry_follows_the_last"
    expect add_skip(2) is none
    _ = close(ann, 1, "canceled")
    expect add_skip(3) == "entry_needs_open_job"
    expect rule_against("update job set status = 'open'") == "job_closes_once"
  })
}

test "the database refuses to change what a job's book is loaded from, whoever asks" {
  with_server(() => {
    _ = first_job()
    expect rule_against("update job set revision_ids = array[1]") == "job_keeps_its_guide"
    expect rule_against("update job set guide = 'other'") == "job_keeps_its_guide"
    expect rule_against("update job set guide_version = 2") == "job_keeps_its_guide"
    expect rule_against("update revision set content = ''") == "revision_never_changes"
    expect rule_against("delete from revision") == "revision_is_kept"
    expect rule_against("update document set title = 'Other'") is none
    expect rule_against("update document set name = name || '-2'") == "document_keeps_its_name"
    expect rule_against("update document set kind = 'guide'") == "document_keeps_its_name"
  })
}

test "the database only lets a count grow by one job at a time, whoever asks" {
  with_server(() => {
    (ann, id) = first_job()
    _ = answer(ann, id, jump_start())
    _ = close(ann, id, "repaired")
    expect rule_against("update branch_count set jobs = jobs + 1") is none
    expect rule_against("update branch_count set jobs = jobs + 2") == "count_grows_by_one"
    expect rule_against("update branch_count set jobs = 1") == "count_grows_by_one"
    expect rule_against("update branch_count set jobs = 3, guide = 'a'") == "count_grows_by_one"
    expect rule_against("insert into branch_count values ('a', 'b', 'c', 2, 0, 0)")
      == "count_starts_at_one"
    expect rule_against("delete from branch_count") == "count_is_kept"
    expect rule_against("""
      insert into job (mechanic_id, van_id, guide, guide_version, revision_ids, status)
      select mechanic_id, van_id, guide, guide_version, revision_ids, status from job
      """)
      == "job_starts_open"
  })
}

test "the database refuses to truncate what it keeps, whoever asks" {
  with_server(() => {
    (ann, id) = first_job()
    _ = answer(ann, id, jump_start())
    _ = close(ann, id, "repaired")
    before = saved_work()
    expect rule_against("truncate job cascade") is not none
    expect rule_against("truncate entry") is not none
    expect rule_against("truncate document cascade") is not none
    expect rule_against("truncate revision") is not none
    expect rule_against("truncate branch_count") is not none
    expect saved_work() == before and jobs_by_branch() == counts_of_jump_starts(1)
  })
}
