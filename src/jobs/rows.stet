// A job's row, and the state that its saved answers lead to.
part of jobs

type Status = open | repaired | towed | canceled
Status is Json
Status is Row

// The row as the code works with it. Its edition lists the revisions that its book is loaded from.
data Job is Row {
  id: Int,
  edition: Edition,
  van_id: Int,
  status: Status,
  opened_at: Moment,
  time_limit: TimeLimit?,
}

// The same row as a reply shows it. It leaves out those revisions, which mean nothing to a client,
// and of which each job in a list could have hundreds.
data Summary is Json, Row {
  id: Int,
  guide: Name,
  guide_version: Int,
  van_id: Int,
  status: Status,
  opened_at: Moment,
  time_limit: TimeLimit?,
}

fn Job.summary(self) -> Summary {
  Summary {
    id: @id,
    guide: @edition.guide,
    guide_version: @edition.guide_version,
    van_id: @van_id,
    status: @status,
    opened_at: @opened_at,
    time_limit: @time_limit,
  }
}

fn find_job(edit tx: Tx, mechanic: Mechanic, id: Int) -> Job {
  error.found(tx.find<Job>(access.own_jobs(mechanic), id))
}

// Every change to a job begins with this, so they take turns.
fn lock_job(edit tx: Tx, mechanic: Mechanic, id: Int) -> Job {
  error.found(tx.find_for_update<Job>(access.own_jobs(mechanic), id))
}

fn lock_open_job(edit tx: Tx, mechanic: Mechanic, id: Int) {
  claim if succeeds { last lock_job(_, _, id) returned job and job.status == :open }

  job = lock_job(edit tx, mechanic, id)
  if job.status != :open { fail already_closed(job) }
}

fn already_closed(job: Job) -> error.Error {
  error.conflict("the job was closed as {job.status}", code: "job_closed")
}

fn replay(edit tx: Tx, job: Job, history: [Entry]) -> Walk {
  // The book is that of the job's own edition, and the answers are all of these, in order.
  claim if succeeds {
    last library.book_of(_, edition) returned book
      and edition == job.edition
      and identical(result.transcript(), Transcript {
        book,
        answers: history.map(entry => entry.answer.value),
      })
  }

  walks.replay(
    library.book_of(edit tx, job.edition),
    history.map(entry => entry.answer.value),
  ) catch Refusal(_) {
    panic("a saved answer was accepted by this book")
  }
}
