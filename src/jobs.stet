// The routes for a mechanic's jobs. The files in jobs/ are parts of this module, so that nothing
// outside it can reach a job's row.
import error
import format
import json { Json }
import settings
import sql { Row }
import server/db { Page, Tx }
import server/http { Created }
import server/owned
import server/row
import server/verbs { Verbs }
import ./access { Credential, Mechanic }
import ./advice { Advice, Budget, TowPolicy }
import ./branches
import ./charts { Minutes, Outcome, TimeLimit }
import ./counts
import ./entries { Entry }
import ./estimates
import ./library { Edition }
import ./names { Name }
import ./refusals
import ./timings
import ./transcripts { Transcript }
import ./vans
import ./walks { Answer, Instruction, Refusal, Walk }

part jobs/rows, jobs/clock, jobs/lifecycle, jobs/answering, jobs/replies

// Each change replies with the job as it then is, which is worked out after the commit.
pub fn add_routes(edit router: http.Router<Credential>) {
  router.change_then("POST /jobs", open_job, show_new_job)
  router.read("GET /jobs", list_jobs)
  router.query("GET /jobs/:id", show_job)
  router.query("GET /jobs/:id/answers", list_answers)

  // These are safe to repeat as they are, so they need no idempotency key.
  router.change_then("PUT /jobs/:id/answers/:turn", record_answer, show_changed_job, key: :ignored)
  router.change_then("PUT /jobs/:id/outcome", close_job, show_changed_job, key: :ignored)
  router.change_then("PUT /jobs/:id/time-limit", set_limit, show_changed_job, key: :ignored)
  router.change_then("DELETE /jobs/:id/time-limit", remove_limit, show_changed_job, key: :ignored)
}

// The id of the job to reply with. There's no audit note to go with it.
type Changed = http.Noted<db.NoNote, Int>
fn changed(id: Int) -> Changed { http.Noted { note: (), reply: id } }
