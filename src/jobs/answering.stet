// Recording a mechanic's answer.
part of jobs

data NewAnswer is Json { answer: Answer, minutes: Minutes? = none }
  where answer != :back or minutes is none, "going back takes no minutes"

fn NewAnswer.is_saved_in(self, entry: Entry) -> Bool {
  if @minutes is some(minutes) and entry.seconds != minutes * 60 { return false }
  entry.answer.value == @answer
}

// The turn keeps a late or repeated request from being taken as the answer to a later question.
fn record_answer(mechanic: Mechanic, edit tx: Tx, id: Int, turn: Int, new: NewAnswer) -> Changed {
  // What's saved is this answer, as the next turn of an open job, whose saved answers allow it.
  claim before entries.add(_, _, job_id, entry) {
    job_id == id
      and entry.turn == turn
      and entry.answer.value == new.answer
      and last lock_job(_, _, id) returned job
      and job.status == :open
      and last entries.of_job(_, _, id) returned history
      and turn == history.size + 1
      and last replay(_, job, history) returned walk
      and walk.transcript().accepts(new.answer)
      and if new.answer == :back {
        walk.transcript().then(:back).position().is_named(entry.step)
      } else {
        entry.step == walk.cursor.path()
      }
  }

  // It's timed as the rule says, by its minutes or by the gap since the turn before.
  claim before entries.add(_, _, _, entry) {
    last replay(_, job, history) returned walk
      and last database_time returned now
      and entry.recorded_at == now
      and walk.transcript().is_right_timing(
        entry.seconds,
        new.answer,
        new.minutes,
        (now - (history.last()?.recorded_at else job.opened_at)).seconds(),
      )
  }

  // An answer that's acknowledged is saved once, now or before, with any minutes that came with it.
  claim if succeeds {
    last entries.of_job(_, _, id) returned history
      and if history.any(entry => entry.turn == turn and entry.answer.value == new.answer) {
        entries.add never called
          and if new.minutes is some(minutes) {
            any entry in history { entry.turn == turn and entry.seconds == some(minutes * 60) }
          }
      } else {
        entries.add.calls.size == 1
      }
  }

  // The answers that it's judged by are read under the lock.
  claim before entries.of_job(_, _, _) { lock_job(_, _, id) returned _ }

  // The reply is about the same job.
  claim if succeeds { result.reply == id }

  job = lock_job(edit tx, mechanic, id)
  history = entries.of_job(edit tx, mechanic, id)
  if history.any(entry => entry.turn == turn and new.is_saved_in(entry)) { return changed(id) }

  if job.status != :open { fail already_closed(job) }
  if turn != history.size + 1 {
    fail error.conflict("the job is at turn {history.size + 1}", code: "wrong_turn")
  }

  var walk = replay(edit tx, job, history)
  now = database_time(edit tx)
  seconds = timings.of_answer(walk, new.answer, new.minutes, now - job.last_turn_at(history))

  asked_at = walk.cursor.path()
  walk.record(new.answer) catch Refusal(refusal) { fail refusals.of_answer(refusal) }
  step = if new.answer == :back { walk.cursor.path() } else { asked_at }

  entry = Entry { turn, step, answer: json.AsText(new.answer), seconds, recorded_at: now }
  access.hold_token(edit tx, mechanic.user)
  entries.add(edit tx, mechanic, id, entry)
  changed(id)
}
