// Helpers for scenes, which run the real server beside an empty database.
import json
import sim
import tasks
import server/scenarios { Reply, TestClient, as_user, wait }
import server/test_db
import ./advice { Advice }
import ./branches { Branch, Count }
import ./charts { TimeLimit }
import ./counts { Total }
import ./samples { no_crank_json }

// ## Setting up

pub const admin_token: Str = "the admin's token for tests"

pub fn with_token(name: Str, token: Str) -> TestClient {
  as_user(name).with_header("authorization", "Bearer {token}")
}

pub fn admin() -> TestClient { with_token("admin", admin_token) }

pub fn hire(name: Str, role: Str) -> TestClient {
  body = json.object().put("name", name).put("role", role).finish()
  id = admin().post("/accounts", body).int_at("id")
  with_token(name, admin().post("/accounts/{id}/token", "").text_at("token"))
}

pub fn add_van(name: Str, tools: [Str] = ["multimeter", "jump-pack", "spanners"]) -> Int {
  admin().post("/vans", json.object().put("name", name).put("tools", tools).finish()).int_at("id")
}

// Hires the editor Eve, who publishes the sample safety step and procedure, and this guide.
pub fn publish_samples(name: Str = "no-crank", guide: Str = no_crank_json) -> TestClient {
  eve = hire("eve", "editor")
  expect eve.put("/safety-steps/ignition-off", samples.ignition_off_json).status() == 200
  expect eve.put("/procedures/battery", samples.battery_json).status() == 200
  expect eve.put("/guides/{name}", guide).status() == 200
  eve
}

// Also hires the mechanic Ann, and adds van 1, which has the samples' tools. Returns Eve and Ann,
// who are accounts 2 and 3.
pub fn set_up(name: Str = "no-crank", guide: Str = no_crank_json) -> (TestClient, TestClient) {
  (eve, ann) = (publish_samples(name, guide), hire("ann", "mechanic"))
  _ = add_van("Van 7")
  (eve, ann)
}

// Also has Ann open a job. Returns her and its id.
pub fn first_job(name: Str = "no-crank", guide: Str = no_crank_json) -> (TestClient, Int) {
  (_, ann) = set_up(name, guide)
  (ann, open_job(ann, 1, name).int_at("id"))
}

// ## Requests

// Publishes over the document's latest version, if it has one.
pub fn publish(editor: TestClient, path: Str, body: Str) -> Reply {
  latest = editor.get(path)
  if latest.status() == 404 { return editor.put(path, body) }
  editor.put("{path}?replaces={latest.header("document-version")}", body)
}

// Adds a `time_limit` to a JSON object.
pub fn with_limit(object: Str, limit: Str) -> Text { "\{\"time_limit\":{limit},{object[1..]}" }

pub fn open_job(mechanic: TestClient, van_id: Int, guide: Str = "no-crank") -> Reply {
  mechanic.post("/jobs", json.object().put("guide", guide).put("van_id", van_id).finish())
}

// Opens a job in van 1.
pub fn open_with_limit(mechanic: TestClient, limit: Str, guide: Str = "no-crank") -> Reply {
  body = json.object().put("guide", guide).put("van_id", 1).finish()
  mechanic.post("/jobs", with_limit(body, limit))
}

pub const ignition_off: Str = `{"answer":{"safety":"ignition-off"}}`
pub const skip: Str = `{"answer":"skip"}`
pub const back: Str = `{"answer":"back"}`

pub fn found(name: Str) -> Text {
  json.object().object("answer", json.object().put("result", name)).finish()
}

pub fn with_minutes(body: Str, minutes: Int) -> Text { "\{\"minutes\":{minutes},{body[1..]}" }

// The answers that take "no-crank" to its repair by way of the jump pack.
pub fn jump_start() -> List<Text> {
  [ignition_off, found("low"), found("starts"), ignition_off, found("normal")]
}

// Gives each answer in turn, and returns the job as it then is.
pub fn answer(mechanic: TestClient, job_id: Int, answers: [Text]) -> Reply {
  var job = mechanic.get("/jobs/{job_id}")
  for body in answers {
    job = mechanic.put("/jobs/{job_id}/answers/{job.int_at("next.turn")}", body)
    expect job.status() == 200
  }

  job
}

pub fn set_limit(mechanic: TestClient, job_id: Int, minutes: Str) -> Reply {
  mechanic.put("/jobs/{job_id}/time-limit", "\{\"minutes\":{minutes}}")
}

pub fn remove_limit(mechanic: TestClient, job_id: Int) -> Reply {
  mechanic.delete("/jobs/{job_id}/time-limit")
}

pub fn close(mechanic: TestClient, job_id: Int, outcome: Str) -> Reply {
  mechanic.put("/jobs/{job_id}/outcome", json.object().put("outcome", outcome).finish())
}

// Sends the two requests at about the same time. The test runs many times, with other orders and
// gaps.
pub fn race(first: concurrent fn() -> Reply, second: concurrent fn() -> Reply) -> (Reply, Reply) {
  replies = simulate(only: [], () => tasks.map_index(2, i => {
    wait(100us * Sim.below(200))
    if i == 0 { first() } else { second() }
  }))

  (replies[0], replies[1])
}

// ## Reading replies

// As in "3: check charge".
pub fn next_step(job: Reply) -> Text {
  "{job.int_at("next.turn")}: {job.text_at("next.type")} {job.text_at("next.step")}"
}

// Returns `repair_percent` and `minutes_left`.
pub fn outlook(job: Reply) -> (Int, Int) {
  (job.int_at("estimate.repair_percent"), job.int_at("estimate.minutes_left"))
}

// Returns `minutes_used`, `in_time_percent`, `recommend_tow` and `limit_needed`.
pub fn in_time(job: Reply) -> (Size?, Int?, Bool, TimeLimit?) {
  shown = json.decode_strict<Advice>(job.json_at("estimate"))
  (shown.minutes_used, shown.in_time_percent, shown.recommend_tow, shown.limit_needed)
}

// The `seconds` that are listed with each turn.
pub fn timings(mechanic: TestClient, job_id: Int) -> List<Int?> {
  listed = json.parse(mechanic.get("/jobs/{job_id}/answers").body)
  listed.at("items").items().map(item => item.at("seconds").opt_int())
}

// The count of each branch of the guide that has been taken.
pub fn branch_counts(guide: Str) -> Map<Branch, Count> {
  items = admin().get("/guides/{guide}/branches?limit=100").json_at("items")
  Map.of(json.decode<List<Total>>(items), total => (total.branch.value, total.count.value))
}

// The same without their times, as in "jump starts 2".
pub fn jobs_by_branch(guide: Str = "no-crank") -> List<Text> {
  branch_counts(guide).map((branch, count) => "{branch.step} {branch.result} {count.jobs}")
}

// What `jobs_by_branch` has after this many repairs by `jump_start`.
pub fn counts_of_jump_starts(jobs: Int) -> List<Text> {
  ["first-test/voltage low", "jump starts", "running repaired", "second-test/voltage normal"].map(
    branch => "{branch} {jobs}"
  )
}

// Every job, answer, van and document, straight from the database.
pub fn saved_work() -> List<List<Text?>> {
  test_db.rows("""
    select job::text from job union select entry::text from entry
    union select van::text from van union select document::text from document order by 1
    """)
}
