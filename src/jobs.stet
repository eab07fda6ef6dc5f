// The routes for a mechanic's jobs.
import error
import format
import json { Json }
import settings
import sql { Row }
import server/db { Page, Tx }
import server/http { Created }
import server/owned
import server/row
import server/verbs { Verbs }
import ./access { Credential, Mechanic }
import ./advice { Advice, Budget, TowPolicy }
import ./branches
import ./charts { Minutes, Outcome, TimeLimit }
import ./counts
import ./entries { Entry }
import ./estimates
import ./library { Edition }
import ./names { Name }
import ./refusals
import ./timings
import ./transcripts { Transcript }
import ./vans
import ./walks { Answer, Instruction, Refusal, Walk }

part jobs/rows, jobs/clock, jobs/replies

// Each change replies with the job as it then is, which is worked out after the commit.
pub fn add_routes(edit router: http.Router<Credential>) {
  router.change_then("POST /jobs", open_job, show_new_job)
  router.read("GET /jobs", list_jobs)
  router.query("GET /jobs/:id", show_job)
  router.query("GET /jobs/:id/answers", list_answers)

  // These are safe to repeat as they are, so they need no idempotency key.
  router.change_then("PUT /jobs/:id/answers/:turn", record_answer, show_changed_job, key: :ignored)
  router.change_then("PUT /jobs/:id/outcome", close_job, show_changed_job, key: :ignored)
  router.change_then("PUT /jobs/:id/time-limit", set_limit, show_changed_job, key: :ignored)
  router.change_then("DELETE /jobs/:id/time-limit", remove_limit, show_changed_job, key: :ignored)
}

// The id of the job to reply with. There's no audit note to go with it.
type Changed = http.Noted<db.NoNote, Int>
fn changed(id: Int) -> Changed { http.Noted { note: (), reply: id } }

// ## Opening a job

data NewJob { guide: Name, van_id: Int, time_limit: TimeLimit? = none }
NewJob is Json { null_is_none = false }

fn open_job(mechanic: Mechanic, edit tx: Tx, new: NewJob) -> Changed {
  edition = library.latest_edition(edit tx, new.guide)
    else fail error.new(422, "there's no such guide", code: "unknown_guide")
  if vans.tools_in(edit tx, new.van_id) is none {
    fail error.new(422, "there's no such van", code: "unknown_van")
  }

  // The guide's limit is copied, so it has no say in the job's from now on.
  time_limit = new.time_limit else library.time_limit_of(edit tx, edition)
  access.hold_token(edit tx, mechanic.user)
  id = row.required(tx.execute_one<Int>("""
    insert into {access.own_jobs(mechanic)} (van_id, guide, guide_version, revision_ids, time_limit)
    values (
      {new.van_id}, {edition.guide}, {edition.guide_version}, {edition.revision_ids}::bigint[],
      {time_limit})
    returning id
    """))
  changed(id)
}

// ## Answering

data NewAnswer is Json { answer: Answer, minutes: Minutes? = none }
  where answer != :back or minutes is none, "going back takes no minutes"

fn NewAnswer.is_saved_in(self, entry: Entry) -> Bool {
  if @minutes is some(minutes) and entry.seconds != minutes * 60 { return false }
  entry.answer.value == @answer
}

// The turn keeps a late or repeated request from being taken as the answer to a later question.
fn record_answer(mechanic: Mechanic, edit tx: Tx, id: Int, turn: Int, new: NewAnswer) -> Changed {
  // What's saved is this answer, as the next turn of an open job, whose saved answers allow it.
  claim before entries.add(_, _, job_id, entry) {
    job_id == id
      and entry.turn == turn
      and entry.answer.value == new.answer
      and last lock_job(_, _, id) returned job
      and job.status == :open
      and last entries.of_job(_, _, id) returned history
      and turn == history.size + 1
      and last replay(_, job, history) returned walk
      and walk.transcript().accepts(new.answer)
      and if new.answer == :back {
        walk.transcript().then(:back).position().is_named(entry.step)
      } else {
        entry.step == walk.cursor.path()
      }
  }

  // It's timed as the rule says, by its minutes or by the gap since the turn before.
  claim before entries.add(_, _, _, entry) {
    last replay(_, job, history) returned walk
      and last database_time returned now
      and entry.recorded_at == now
      and walk.transcript().is_right_timing(
        entry.seconds,
        new.answer,
        new.minutes,
        (now - (history.last()?.recorded_at else job.opened_at)).seconds(),
      )
  }

  // An answer that's acknowledged is saved once, now or before, with any minutes that came with it.
  claim if succeeds {
    last entries.of_job(_, _, id) returned history
      and if history.any(entry => entry.turn == turn and entry.answer.value == new.answer) {
        entries.add never called
          and if new.minutes is some(minutes) {
            any entry in history { entry.turn == turn and entry.seconds == some(minutes * 60) }
          }
      } else {
        entries.add.calls.size == 1
      }
  }

  // The answers that it's judged by are read under the lock.
  claim before entries.of_job(_, _, _) { lock_job(_, _, id) returned _ }

  // The reply is about the same job.
  claim if succeeds { result.reply == id }

  job = lock_job(edit tx, mechanic, id)
  history = entries.of_job(edit tx, mechanic, id)
  if history.any(entry => entry.turn == turn and new.is_saved_in(entry)) { return changed(id) }

  if job.status != :open { fail already_closed(job) }
  if turn != history.size + 1 {
    fail error.conflict("the job is at turn {history.size + 1}", code: "wrong_turn")
  }

  var walk = replay(edit tx, job, history)
  now = database_time(edit tx)
  seconds = timings.of_answer(walk, new.answer, new.minutes, now - job.last_turn_at(history))

  asked_at = walk.cursor.path()
  walk.record(new.answer) catch Refusal(refusal) { fail refusals.of_answer(refusal) }
  step = if new.answer == :back { walk.cursor.path() } else { asked_at }

  entry = Entry { turn, step, answer: json.AsText(new.answer), seconds, recorded_at: now }
  access.hold_token(edit tx, mechanic.user)
  entries.add(edit tx, mechanic, id, entry)
  changed(id)
}

// ## Changing the time limit

data NewLimit is Json { minutes: TimeLimit }

// The body is read last, so that a closed job gets 409 whatever is sent.
fn set_limit(mechanic: Mechanic, edit tx: Tx, id: Int, new: http.Later<NewLimit>) -> Changed {
  lock_open_job(edit tx, mechanic, id)
  save_limit(edit tx, mechanic, id, new.read().minutes)
  changed(id)
}

fn remove_limit(mechanic: Mechanic, edit tx: Tx, id: Int) -> Changed {
  lock_open_job(edit tx, mechanic, id)
  save_limit(edit tx, mechanic, id, none)
  changed(id)
}

fn save_limit(edit tx: Tx, mechanic: Mechanic, id: Int, limit: TimeLimit?) {
  access.hold_token(edit tx, mechanic.user)
  tx.must_change("update {access.own_jobs(mechanic)} set time_limit = {limit} where id = {id}")
}

// ## Closing a job

// A canceled job, such as one that was opened by mistake, isn't finished and counts for nothing.
table Closing | status: Status | outcome: Outcome? {
  repaired    | :repaired      | :repaired
  towed       | :towed         | :towed
  canceled    | :canceled      | none
}

data NewOutcome is Json { outcome: Closing }

// The mechanic has the last word, so a job can close at any step and with either outcome.
fn close_job(mechanic: Mechanic, edit tx: Tx, id: Int, new: NewOutcome) -> Changed {
  claim counts.add.calls.size <= 1

  // A job that's found open is closed, and is counted unless it's canceled. A repeat does neither.
  claim if succeeds {
    last lock_job(_, _, id) returned job
      and if job.status == :open {
        set_status.calls.size == 1
          and counts.add.calls.size == if new.outcome == :canceled { 0 } else { 1 }
      } else {
        job.status.name == new.outcome.name and set_status never called and counts.add never called
      }
  }

  claim before set_status(_, _, job_id, status) { job_id == id and status.name == new.outcome.name }

  // What's added is the tally of this job's answers that stand, and goes to its own guide.
  claim before counts.add(_, _, guide, tally) {
    last lock_job(_, _, id) returned job
      and job.status == :open
      and guide == job.edition.guide
      and last entries.of_job(_, _, id) returned history
      and last replay(_, job, history) returned walk
      and last entries.standing(history) returned standing
      and standing == entries.standing_in(history)
      and branches.is_tally_of(tally, standing, ending_of(walk), new.outcome.name)
      and last branches.tally(standing, _, _) returned made
      and identical(made, tally)
  }

  // The answers are read under the lock, so none is added after they're counted.
  claim before entries.of_job(_, _, _) { lock_job(_, _, id) returned _ }

  job = lock_job(edit tx, mechanic, id)
  if job.status == new.outcome.status { return changed(id) }
  if job.status != :open { fail already_closed(job) }

  access.hold_token(edit tx, mechanic.user)
  set_status(edit tx, mechanic, id, new.outcome.status)
  if new.outcome.outcome is some(outcome) {
    history = entries.of_job(edit tx, mechanic, id)
    walk = replay(edit tx, job, history)
    ending = if walk.is_at_end() { some(walk.cursor.path()) } else { none }
    tally = branches.tally(entries.standing(history), ending, outcome)
    counts.add(edit tx, mechanic, job.edition.guide, tally)
  }

  changed(id)
}

spec fn ending_of(walk: Walk) -> Text? {
  if walk.transcript().step() is some(:end(_)) { some(walk.cursor.path()) } else { none }
}

fn set_status(edit tx: Tx, mechanic: Mechanic, id: Int, status: Status) {
  tx.must_change("update {access.own_jobs(mechanic)} set status = {status} where id = {id}")
}
