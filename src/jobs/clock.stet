// A job's clock, and how much of its time limit that has used.
part of jobs

// Every copy of the server goes by this one clock.
fn database_time(edit tx: Tx) -> Moment { row.required(tx.one<Moment>("select now()")) }

fn Job.last_turn_at(self, history: [Entry]) -> Moment {
  history.last()?.recorded_at else @opened_at
}

fn budget_of(edit tx: Tx, job: Job, history: [Entry]) -> Budget? {
  limit = try job.time_limit
  used = entries.minutes_used(history, database_time(edit tx) - job.opened_at)
  used_at_turn = entries.minutes_used(history, job.last_turn_at(history) - job.opened_at)

  // If the clock has been set back, the minutes used haven't grown.
  Budget { limit, used, on_step: max(used - used_at_turn, 0) }
}
