// The changes to a job's own row: opening it, setting its time limit and closing it.
part of jobs

// ## Opening a job

data NewJob { guide: Name, van_id: Int, time_limit: TimeLimit? = none }
NewJob is Json { null_is_none = false }

fn open_job(mechanic: Mechanic, edit tx: Tx, new: NewJob) -> Changed {
  edition = library.latest_edition(edit tx, new.guide)
    else fail error.new(422, "there's no such guide", code: "unknown_guide")
  if vans.tools_in(edit tx, new.van_id) is none {
    fail error.new(422, "there's no such van", code: "unknown_van")
  }

  // The guide's limit is copied, so it has no say in the job's from now on.
  time_limit = new.time_limit else library.time_limit_of(edit tx, edition)
  access.hold_token(edit tx, mechanic.user)
  id = row.required(tx.execute_one<Int>("""
    insert into {access.own_jobs(mechanic)} (van_id, guide, guide_version, revision_ids, time_limit)
    values (
      {new.van_id}, {edition.guide}, {edition.guide_version}, {edition.revision_ids}::bigint[],
      {time_limit})
    returning id
    """))
  changed(id)
}

// ## Changing the time limit

data NewLimit is Json { minutes: TimeLimit }

// The body is read last, so that a closed job gets 409 whatever is sent.
fn set_limit(mechanic: Mechanic, edit tx: Tx, id: Int, new: http.Later<NewLimit>) -> Changed {
  lock_open_job(edit tx, mechanic, id)
  save_limit(edit tx, mechanic, id, new.read().minutes)
  changed(id)
}

fn remove_limit(mechanic: Mechanic, edit tx: Tx, id: Int) -> Changed {
  lock_open_job(edit tx, mechanic, id)
  save_limit(edit tx, mechanic, id, none)
  changed(id)
}

fn save_limit(edit tx: Tx, mechanic: Mechanic, id: Int, limit: TimeLimit?) {
  access.hold_token(edit tx, mechanic.user)
  tx.must_change("update {access.own_jobs(mechanic)} set time_limit = {limit} where id = {id}")
}

// ## Closing a job

// A canceled job, such as one that was opened by mistake, isn't finished and counts for nothing.
table Closing | status: Status | outcome: Outcome? {
  repaired    | :repaired      | :repaired
  towed       | :towed         | :towed
  canceled    | :canceled      | none
}

data NewOutcome is Json { outcome: Closing }

// The mechanic has the last word, so a job can close at any step and with either outcome.
fn close_job(mechanic: Mechanic, edit tx: Tx, id: Int, new: NewOutcome) -> Changed {
  claim counts.add.calls.size <= 1

  // A job that's found open is closed, and is counted unless it's canceled. A repeat does neither.
  claim if succeeds {
    last lock_job(_, _, id) returned job
      and if job.status == :open {
        set_status.calls.size == 1
          and counts.add.calls.size == if new.outcome == :canceled { 0 } else { 1 }
      } else {
        job.status.name == new.outcome.name and set_status never called and counts.add never called
      }
  }

  claim before set_status(_, _, job_id, status) { job_id == id and status.name == new.outcome.name }

  // What's added is the tally of this job's answers that stand, and goes to its own guide.
  claim before counts.add(_, _, guide, tally) {
    last lock_job(_, _, id) returned job
      and job.status == :open
      and guide == job.edition.guide
      and last entries.of_job(_, _, id) returned history
      and last replay(_, job, history) returned walk
      and last entries.standing(history) returned standing
      and standing == entries.standing_in(history)
      and branches.is_tally_of(tally, standing, ending_of(walk), new.outcome.name)
      and last branches.tally(standing, _, _) returned made
      and identical(made, tally)
  }

  // The answers are read under the lock, so none is added after they're counted.
  claim before entries.of_job(_, _, _) { lock_job(_, _, id) returned _ }

  job = lock_job(edit tx, mechanic, id)
  if job.status == new.outcome.status { return changed(id) }
  if job.status != :open { fail already_closed(job) }

  access.hold_token(edit tx, mechanic.user)
  set_status(edit tx, mechanic, id, new.outcome.status)
  if new.outcome.outcome is some(outcome) {
    history = entries.of_job(edit tx, mechanic, id)
    walk = replay(edit tx, job, history)
    ending = if walk.is_at_end() { some(walk.cursor.path()) } else { none }
    tally = branches.tally(entries.standing(history), ending, outcome)
    counts.add(edit tx, mechanic, job.edition.guide, tally)
  }

  changed(id)
}

spec fn ending_of(walk: Walk) -> Text? {
  if walk.transcript().step() is some(:end(_)) { some(walk.cursor.path()) } else { none }
}

fn set_status(edit tx: Tx, mechanic: Mechanic, id: Int, status: Status) {
  tx.must_change("update {access.own_jobs(mechanic)} set status = {status} where id = {id}")
}
