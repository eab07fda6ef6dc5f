// The routes for a mechanic's jobs.
import error
import format
import json { Json }
import sql { Row }
import server/db { Page, Tx }
import server/http { Created }
import server/owned
import server/row
import server/verbs { Verbs }
import ./access { Mechanic }
import ./library { Edition }
import ./names { Name }
import ./vans
import ./walks { Instruction, Walk }

// Each change replies with the job as it then is, which is worked out after the commit.
pub fn add_routes(edit router: http.Router<Text>) {
  router.change_then("POST /jobs", open_job, show_new_job)
  router.read("GET /jobs", list_jobs)
  router.query("GET /jobs/:id", show_job)
}

// The id of the job to reply with. There's no audit note to go with it.
type Changed = http.Noted<db.NoNote, Int>
fn changed(id: Int) -> Changed { http.Noted { note: (), reply: id } }

type Status = open | repaired | towed | canceled
Status is Json
Status is Row

data Summary is Json, Row {
  id: Int,
  guide: Name,
  guide_version: Int,
  van_id: Int,
  status: Status,
  opened_at: Moment,
}

data Job is Row { id: Int, edition: Edition, van_id: Int, status: Status, opened_at: Moment }

// ## Opening a job

data NewJob is Json { guide: Name, van_id: Int }

fn open_job(mechanic: Mechanic, edit tx: Tx, new: NewJob) -> Changed {
  edition = library.latest_edition(edit tx, new.guide)
    else fail error.new(422, "there's no such guide", code: "unknown_guide")
  if vans.tools_in(edit tx, new.van_id) is none {
    fail error.new(422, "there's no such van", code: "unknown_van")
  }

  id = row.required(tx.execute_one<Int>("""
    insert into {access.own_jobs(mechanic)} (van_id, guide, guide_version, revision_ids)
    values ({new.van_id}, {edition.guide}, {edition.guide_version}, {edition.revision_ids}::bigint[])
    returning id
    """))
  changed(id)
}

fn show_new_job(mechanic: Mechanic, edit tx: Tx, id: Int) -> Created<JobView>? {
  Created(show_job(mechanic, edit tx, id))
}

// ## Showing jobs

data Filter is http.Query { status: Status? = none }

fn list_jobs(mechanic: Mechanic, filter: Filter, paging: owned.Wanted<100>) -> Page<Summary> {
  var rows = access.own_jobs(mechanic).read_only()
  if filter.status is some(status) { rows = rows.where("status = {status}") }
  db.page<Summary>(rows, "id desc", paging.page())
}

data JobView is Json { summary: format.Flat<Summary>, next: Next? = none }
data Next { step: Text, instruction: format.Flat<Instruction> }

fn show_job(mechanic: Mechanic, edit tx: Tx, id: Int) -> JobView {
  job = error.found(tx.find<Job>(access.own_jobs(mechanic), id))
  summary = format.Flat(job.summary())
  if job.status != :open { return JobView { summary } }

  walk = Walk(library.book_of(edit tx, job.edition))
  van = vans.tools_in(edit tx, job.van_id) else panic("a foreign key keeps a job's van")
  next = Next { step: walk.cursor.path(), instruction: format.Flat(walk.instruction(van)) }
  JobView { summary, next }
}

fn Job.summary(self) -> Summary {
  Summary {
    id: @id,
    guide: @edition.guide,
    guide_version: @edition.guide_version,
    van_id: @van_id,
    status: @status,
    opened_at: @opened_at,
  }
}
