// The database's own rules.
import sql
import server/db
import server/test_db
import ../club {
  answer, close, counts_of_jump_starts, first_job, ignition_off, jobs_by_branch, jump_start,
  saved_work,
}
import ../main { with_server }

with main

// Returns the name of the rule that refused the statement, or none if it was committed.
fn rule_against(statement: sql.Statement) -> Text? {
  with db.Pool = db.new_pool(), db.Db = test_db.of_scene() {
    db.transaction(tx => tx.execute(statement)) catch e {
      return "{e}".trim_prefix("it broke the rule ")
    }
  }

  none
}

fn add_skip(turn: Int) -> Text? {
  rule_against("insert into entry values (1, {turn}, 'a', '\"skip\"', null, now())")
}

test "the database refuses to rewrite a job's past, whoever asks" {
  with_server(() => {
    (ann, _) = first_job()
    expect rule_against("delete from job") == "job_is_kept"
    _ = answer(ann, 1, [ignition_off])
    expect rule_against("update job set van_id = 1") is none
    expect rule_against("update job set mechanic_id = 1") == "job_keeps_its_mechanic"
    expect rule_against("update entry set answer = ''") == "entry_never_changes"
    expect rule_against("delete from entry") == "entry_is_kept"

    expect add_skip(3) == "entry_follows_the_last"
    expect add_skip(2) is none
    _ = close(ann, 1, "canceled")
    expect add_skip(3) == "entry_needs_open_job"
    expect rule_against("update job set status = 'open'") == "job_closes_once"
  })
}

test "the database refuses to change what a job's book is loaded from, whoever asks" {
  with_server(() => {
    _ = first_job()
    expect rule_against("update job set revision_ids = array[1]") == "job_keeps_its_guide"
    expect rule_against("update job set guide = 'other'") == "job_keeps_its_guide"
    expect rule_against("update job set guide_version = 2") == "job_keeps_its_guide"
    expect rule_against("update revision set content = ''") == "revision_never_changes"
    expect rule_against("delete from revision") == "revision_is_kept"
    expect rule_against("update document set title = 'Other'") is none
    expect rule_against("update document set name = name || '-2'") == "document_keeps_its_name"
    expect rule_against("update document set kind = 'guide'") == "document_keeps_its_name"
  })
}

test "the database only lets a count grow by one job at a time, whoever asks" {
  with_server(() => {
    (ann, id) = first_job()
    _ = answer(ann, id, jump_start())
    _ = close(ann, id, "repaired")
    expect rule_against("update branch_count set jobs = jobs + 1") is none
    expect rule_against("update branch_count set jobs = jobs + 2") == "count_grows_by_one"
    expect rule_against("update branch_count set jobs = 1") == "count_grows_by_one"
    expect rule_against("update branch_count set jobs = 3, guide = 'a'") == "count_grows_by_one"
    expect rule_against("insert into branch_count values ('a', 'b', 'c', 2, 0, 0)")
      == "count_starts_at_one"
    expect rule_against("delete from branch_count") == "count_is_kept"
    expect rule_against("""
      insert into job (mechanic_id, van_id, guide, guide_version, revision_ids, status)
      select mechanic_id, van_id, guide, guide_version, revision_ids, status from job
      """)
      == "job_starts_open"
  })
}

test "the database refuses to truncate what it keeps, whoever asks" {
  with_server(() => {
    (ann, id) = first_job()
    _ = answer(ann, id, jump_start())
    _ = close(ann, id, "repaired")
    before = saved_work()
    expect rule_against("truncate job cascade") is not none
    expect rule_against("truncate entry") is not none
    expect rule_against("truncate document cascade") is not none
    expect rule_against("truncate revision") is not none
    expect rule_against("truncate branch_count") is not none
    expect saved_work() == before and jobs_by_branch() == counts_of_jump_starts(1)
  })
}
