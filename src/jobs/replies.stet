// What a mechanic is shown of their jobs.
part of jobs

// ## One job

data JobView is Json { summary: format.Flat<Summary>, next: Next? = none, estimate: Advice? = none }
data Next { turn: Int, step: Text, instruction: format.Flat<Instruction> }

fn show_job(mechanic: Mechanic, edit tx: Tx, id: Int) -> JobView {
  // An open job shows the instruction that's right for its saved answers and its van.
  claim if succeeds {
    last find_job(_, _, id) returned job
      and (result.next is not none) == (job.status == :open)
      and if result.next is some(next) {
        last entries.of_job(_, _, id) returned history
          and last replay(_, job, history) returned walk
          and last vans.tools_in(_, job.van_id) returned some(van)
          and walk.transcript().is_right_instruction(next.instruction.value, van)
          and next.turn == history.size + 1
          and next.step == walk.cursor.path()
      }
  }

  // It's weighed from where it is, with its own van's tools and its own guide's counts.
  claim before estimates.estimate(weighed, tools, past) {
    last find_job(_, _, id) returned job
      and last replay(_, job, _) returned walk
      and identical(weighed, walk)
      and last vans.tools_in(_, job.van_id) returned some(van)
      and identical(tools, van)
      and last counts.of_book(_, job.edition.guide, book) returned saved
      and identical(book, walk.cursor.book)
      and identical(past, saved)
  }

  // The advice in the reply is made from that estimate.
  claim if succeeds and result.next is not none {
    last estimates.estimate returned estimate
      and last advice.advise(advised, _, _) returned shown
      and identical(advised, estimate)
      and result.estimate == some(shown)
  }

  // It goes by the limit that the reply shows, and by the time that this job has used.
  claim if succeeds {
    last find_job(_, _, id) returned job and result.summary.value.time_limit == job.time_limit
  }

  claim before advice.advise(_, _, budget) {
    last find_job(_, _, id) returned job
      and budget?.limit == job.time_limit
      and if budget is some(time) {
        last entries.of_job(_, _, id) returned history
          and last database_time returned now
          and time.used == entries.minutes_used(history, now - job.opened_at)
          and time.used - time.on_step == min(
            time.used,
            entries.minutes_used(history, job.last_turn_at(history) - job.opened_at),
          )
      }
  }

  job = find_job(edit tx, mechanic, id)
  summary = format.Flat(job.summary())
  if job.status != :open { return JobView { summary } }

  history = entries.of_job(edit tx, mechanic, id)
  walk = replay(edit tx, job, history)
  van = vans.tools_in(edit tx, job.van_id) else panic("a foreign key keeps a job's van")
  next = Next {
    turn: history.size + 1,
    step: walk.cursor.path(),
    instruction: format.Flat(walk.instruction(van)),
  }

  past_jobs = counts.of_book(edit tx, job.edition.guide, walk.cursor.book)
  estimate = estimates.estimate(walk, van, past_jobs)
  budget = budget_of(edit tx, job, history)
  shown = advice.advise(estimate, settings.Given<TowPolicy>.get(), budget)
  JobView { summary, next, estimate: shown }
}

fn show_new_job(mechanic: Mechanic, edit tx: Tx, id: Int) -> Created<JobView>? {
  claim if succeeds {
    last show_job(_, _, id) returned view and identical(result, some(Created(view)))
  }

  Created(show_job(mechanic, edit tx, id))
}

fn show_changed_job(mechanic: Mechanic, edit tx: Tx, id: Int) -> JobView? {
  claim if succeeds {
    last show_job(_, _, id) returned view and identical(result, some(view))
  }

  show_job(mechanic, edit tx, id)
}

// ## Lists

type Paging = owned.Wanted<100>
data Filter is http.Query { status: Status? = none }

fn list_jobs(mechanic: Mechanic, filter: Filter, paging: Paging) -> Page<Summary> {
  var rows = access.own_jobs(mechanic).read_only()
  if filter.status is some(status) { rows = rows.where("status = {status}") }
  db.page<Summary>(rows, "id desc", paging.page())
}

fn list_answers(mechanic: Mechanic, edit tx: Tx, id: Int, paging: Paging) -> Page<entries.Listed> {
  job = find_job(edit tx, mechanic, id)
  entries.page(edit tx, mechanic, job.id, paging.page())
}
