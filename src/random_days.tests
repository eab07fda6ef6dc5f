// Plays a random day on the real server, and compares each reply with the model. Two mechanics work
// on two guides that share their procedures, while the documents, the vans' tools and the jobs'
// time limits change. They sometimes go back, and time passes.
import json
import random { Rng }
import server/scenarios { Reply, TestClient, kill, start, wait }
import ./advice { Advice }
import ./books
import ./branches { Branch, Count }
import ./charts { Chart, Outcome, TimeLimit }
import ./club { admin }
import ./model { World }
import ./model_jobs { ModelJob, Prompt }
import ./names { Name }
import ./random_books { Draft, one_of, random_book, tools }
import ./walks { Answer }

const guide_names: List<Name> = ["first", "second"]

type Job {
  id: Int,
  owner: Size,  // Each mechanic has their own van.
  guide: Name,
  book: books.Book,
  model: ModelJob,
  limit: TimeLimit?,
  opened_at: Moment,
  turned_at: Moment,  // The time of its latest turn, or else of its opening.
}

type Club {
  rng: Rng,
  mechanics: List<TestClient>,
  vans: List<List<Name>>,
  shared: Draft,  // The latest procedures and safety steps.
  guides: Map<Name, Chart> = Map(),
  counts: Map<Name, Map<Branch, Count>> = Map(),
  open_jobs: List<Job> = [],
}

pub fn play(seed: u32) {
  var rng = random.new(seed)
  shared = random_book(edit rng)
  mechanics = ["ann", "bo"].map(name => club.hire(name, "mechanic"))
  for van in ["Van 1", "Van 2"] { _ = club.add_van(van, tools.map(tool => tool[..])) }

  var day = Club { rng, mechanics, vans: [tools, tools], shared }
  day.publish_all()
  for _ in 0..84 { day.act() }
  while day.open_jobs.pop() is some(job) { day.close(job) }
}

fn Club.act(edit self) {
  if @open_jobs.size < 3 { return @open() }
  at = @rng.below(@open_jobs.size)
  match @rng.below(42) {
    0..=2 => @publish_all()
    3..=4 => @change_tools()
    5 => {
      kill()
      start([])
    }
    6..=7 => @close(@open_jobs.remove(at))
    8..=10 => @change_limit(@open_jobs.remove(at))
    11..=16 => @go_back(@open_jobs.remove(at))
    17..=22 => @wait_on(@open_jobs[at], 1s * @rng.below(900))
    else => @work_on(@open_jobs.remove(at))
  }
}

fn publish(path: Str, body: Str) { expect club.publish(admin(), path, body).status() == 200 }

fn Club.publish_all(edit self) {
  @shared = random_book(edit @rng)
  for name, step in @shared.safety { publish("/safety-steps/{name}", json.encode(step)) }
  for name, chart in @shared.procedures { publish("/procedures/{name}", json.encode(chart)) }

  // A guide that isn't published again still gets the new procedures.
  for name in guide_names {
    if @guides.has(name) and @rng.below(2) == 0 { continue }
    guide = Chart { ..random_book(edit @rng).guide, time_limit: random_limit(edit @rng) }
    publish("/guides/{name}", json.encode(guide))
    @guides[name] = guide
  }
}

fn Club.change_tools(edit self) {
  van = @rng.below(2)
  @vans[van] = tools.filter(_ => @rng.below(3) > 0)
  body = json.object().put("tools", @vans[van]).finish()
  expect admin().put("/vans/{van + 1}/tools", body).status() == 200
}

fn random_limit(edit rng: Rng) -> TimeLimit? {
  if rng.below(2) == 0 { none } else { 1 + rng.below(90) }
}

fn Club.change_limit(edit self, take job: Job) {
  job.limit = random_limit(edit @rng)
  mechanic = @mechanics[job.owner]
  @compare(job, match job.limit {
    some(limit) => club.set_limit(mechanic, job.id, "{limit}")
    none => club.remove_limit(mechanic, job.id)
  })

  @open_jobs.push(job)
}

fn Club.open(edit self) {
  (owner, guide) = (@rng.below(2), one_of(edit @rng, guide_names))
  draft = Draft { ..@shared, guide: @guides.get(guide) else panic("both are published") }
  book = draft.bound() else panic("random books are sound")
  reply = club.open_job(@mechanics[owner], owner + 1, guide)
  (fresh, limit) = (ModelJob(model.write_out(book)), draft.guide.time_limit)
  (id, opened_at) = (reply.int_at("id"), json.decode<Moment>(reply.json_at("opened_at")))
  job = Job { id, owner, guide, book, model: fresh, limit, opened_at, turned_at: opened_at }
  @compare(job, reply)
  @open_jobs.push(job)
}

// The clock alone never raises the chance in time, nor lowers it while the step has a minute left.
fn Club.wait_on(self, job: Job, time: Duration) {
  earlier = @mechanics[job.owner].get("/jobs/{job.id}")
  wait(time)
  later = @mechanics[job.owner].get("/jobs/{job.id}")
  @compare(job, later)
  if job.limit is none { return }

  fall = earlier.int_at("estimate.in_time_percent") - later.int_at("estimate.in_time_percent")
  usual_end = job.turned_at + 1m * @world_of(job).shown_minutes(job.model.tree, job.model.done)
  expect if usual_end - Clock.now() >= 1m { fall == 0 } else { fall >= 0 }
}

fn Club.work_on(edit self, take job: Job) {
  :fork(fork) = copy job.model.tree else return @close(job)
  minutes: Int? = if @rng.below(2) == 0 { @rng.below(30) } else { none }
  wait(random_gap(edit @rng, fork.check.minutes))

  answer = job.model.random_answer(edit @rng)
  if answer is :safety(_) {
    expect @send(job, :result("yes"), minutes).text_at("code") == "safety_first"
  }

  reply = @send(job, answer, minutes)
  @end_turn(edit job, answer, minutes)
  @compare(job, reply)
  @open_jobs.push(job)
}

// It's often just beside a bound on this check's timings.
fn random_gap(edit rng: Rng, check_minutes: Int) -> Duration {
  match rng.below(8) {
    0 => 3m * check_minutes + 10m + 1s * rng.below(2)
    1..=3 => 1s * rng.below(7)
    else => 1s * rng.below(180)
  }
}

fn Club.go_back(edit self, take job: Job) {
  replies = List.filled_by(1 + @rng.below(2), _ => @send(job, :back, none))
  if job.model.standing.is_empty() {
    for reply in replies { expect reply.text_at("code") == "nothing_to_take_back" }
  } else {
    @end_turn(edit job, :back, none)
    for reply in replies { @compare(job, reply) }
  }

  @open_jobs.push(job)
}

fn Club.send(self, job: Job, answer: Answer, minutes: Int?) -> Reply {
  body = "\{\"answer\":{model_jobs.json_of(answer)},\"minutes\":{json.encode(minutes)}}"
  @mechanics[job.owner].put("/jobs/{job.id}/answers/{job.model.turn}", body)
}

// A request takes a moment, so the model goes by the time that was saved with the turn.
fn Club.end_turn(self, edit job: Job, answer: Answer, minutes: Int?) {
  listed = @mechanics[job.owner].get("/jobs/{job.id}/answers?limit=100")
  recorded_at = json.decode<Moment>(listed.json_at("items.{job.model.turn - 1}.recorded_at"))
  expect recorded_at.is_within_last(1s, Clock.now())
  job.model.record(answer, minutes, (recorded_at - job.turned_at).seconds())
  job.turned_at = recorded_at
}

fn Club.world_of(self, job: Job) -> World {
  World { book: job.book, van: Set.of(@vans[job.owner]), counts: @counts.get(job.guide) else Map() }
}

fn Club.compare(self, job: Job, reply: Reply) {
  world = @world_of(job)
  (chance, minutes) = world.outlook(job.model.tree, job.model.done)

  // The reply's figures are rounded.
  expect (F64(reply.int_at("estimate.repair_percent")) - chance * 100.0).abs() < 0.5 + 1e-9
  expect (F64(reply.int_at("estimate.minutes_left")) - minutes).abs() < 0.5 + 1e-9
  expect reply.int_at("next.turn") == job.model.turn
  compare_in_time(job, reply, world)
  expect reply.text_at("next.step") == job.model.path()
  expect prompt_of(reply) == job.model.prompt(world)
}

fn prompt_of(reply: Reply) -> Prompt {
  match reply.text_at("next.type") {
    "safety" => :safety(reply.text_at("next.name"))
    "check" => :check(reply.text_at("next.text"))
    "missing_tools" => :missing_tools
    "end" => :end(json.decode<Outcome>(reply.json_at("next.expected")))
    else => panic("a step has one of those types")
  }
}

fn compare_in_time(job: Job, reply: Reply, world: World) {
  limit = job.limit else {
    for field in ["time_limit", "minutes_used", "in_time_percent", "limit_needed"] {
      expect not reply.contains(field)
    }

    return
  }

  expect reply.int_at("time_limit") == limit
  used = reply.int_at("estimate.minutes_used")
  answered = job.model.standing.sum(given => given.seconds else 0) / 60
  expect answered <= used <= max(answered, (Clock.now() - job.opened_at).seconds() / 60)

  ways = model.after_spending(
    world.timed_ways(job.model.tree, job.model.done),
    world.shown_minutes(job.model.tree, job.model.done),
    spent: used - max(answered, (job.turned_at - job.opened_at).seconds() / 60),
  )
  percents = List.filled_by(241, other => model.chance_in_time(ways, max(other - used, 0)) * 100.0)
  in_time = reply.int_at("estimate.in_time_percent")
  expect (F64(in_time) - percents[limit]).abs() < 0.5 + 1e-9

  shown = json.decode_strict<Advice>(reply.json_at("estimate"))
  expect shown.recommend_tow == (in_time < 30)
  if shown.limit_needed is some(needed) {
    expect shown.recommend_tow and percents[needed - 1] < 29.5 + 1e-9
    expect percents[needed] > 29.5 - 1e-9
  } else if shown.recommend_tow {
    expect percents[240] < 29.5 + 1e-9
  }
}

fn Club.close(edit self, take job: Job) {
  outcome = one_of(edit @rng, ["repaired", "towed", "canceled"])
  for _ in 0..=@rng.below(2) {
    expect club.close(@mechanics[job.owner], job.id, outcome).text_at("status") == outcome
  }

  listed = @mechanics[job.owner].get("/jobs/{job.id}/answers?limit=100")
  expect listed.int_at("items.size") == job.model.turn - 1
  for turn in 1..job.model.turn {
    expect listed.json_at("items.{turn - 1}").contains("taken_back")
      == job.model.taken_back.any(given => given.turn == turn)
  }

  for given in job.model.standing + job.model.taken_back {
    item = json.parse(listed.json_at("items.{given.turn - 1}"))
    expect item.at("seconds").opt_int() == given.seconds
  }

  if outcome != "canceled" {
    for (branch, seconds) in job.model.branches_taken(outcome) {
      edit total = @counts.get_or_insert(job.guide, Map()).get_or_insert(branch, Count {})
      total.jobs += 1
      if seconds is some(timing) {
        total.timed_jobs += 1
        total.seconds += timing
      }
    }
  }

  for guide in guide_names {
    expect club.branch_counts(guide) == (@counts.get(guide) else Map())
  }
}
