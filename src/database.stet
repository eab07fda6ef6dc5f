// The tables. `stet test` checks every statement in the program against them.
import server/db
import server/db_rules
import server/idempotency_sql

pub type Migrations {}

// At startup the server runs any of these that it hasn't run before. To change a table, add a step
// at the end, and never edit one that has run.
pub Migrations is db.Schema {
  steps = [
    // Another app has another id, so neither starts on the other's database.
    db.app_id("692b5448848e52e2"),
    idempotency_sql.create_table,
    db.step(
      "create_account",
      """
        create table account (
          id bigserial primary key,
          name text not null,
          role text not null,
          token_hash bytea unique);
        insert into account (name, role) values ('admin', 'admin')
        """,
    ),
    db.step(
      "create_van",
      """
        create table van (
          id bigserial primary key,
          name text not null unique,
          tools text[] not null)
        """,
    ),
    // A document is a guide, a procedure or a safety step. Its row, and its dependencies, are those
    // of its latest revision.
    db.step(
      "create_library",
      """
        create table document (
          id bigserial primary key,
          kind text not null check (kind in ('guide', 'procedure', 'safety')),
          name text not null,
          title text not null,
          version bigint not null,
          bytes bigint not null,
          unique (kind, name));
        create table revision (
          id bigserial primary key,
          document_id bigint not null references document,
          version bigint not null,
          content text not null,
          author_id bigint not null references account,
          published_at timestamptz not null default now(),
          unique (document_id, version));
        create table dependency (
          user_id bigint not null references document,
          used_id bigint not null references document,
          primary key (user_id, used_id));
        create index dependency_by_used on dependency (used_id)
        """,
    ),
    db_rules.on_update("revision_never_changes", "revision", "false"),
    db_rules.on_delete("revision_is_kept", "revision", "false"),
    db.step(
      "create_job",
      """
        create table job (
          id bigserial primary key,
          mechanic_id bigint not null references account,
          van_id bigint not null references van,
          guide text not null,
          guide_version bigint not null,
          revision_ids bigint[] not null,
          status text not null default 'open'
            check (status in ('open', 'repaired', 'towed', 'canceled')),
          opened_at timestamptz not null default now());
        create index job_by_mechanic on job (mechanic_id, id)
        """,
    ),
    db_rules.on_update(
      "job_keeps_its_guide",
      "job",
      """
        (new.guide, new.guide_version, new.revision_ids)
          = (old.guide, old.guide_version, old.revision_ids)
        """,
    ),
    db.step(
      "create_entry",
      """
        create table entry (
          job_id bigint not null references job,
          turn bigint not null check (turn >= 1),
          step text not null,
          answer text not null,
          seconds bigint check (seconds >= 0),
          recorded_at timestamptz not null,
          primary key (job_id, turn))
        """,
    ),
    db_rules.on_update("entry_never_changes", "entry", "false"),
    db.step(
      "create_branch_count",
      """
        create table branch_count (
          guide text not null,
          step text not null,
          result text not null,
          jobs bigint not null,
          timed_jobs bigint not null check (timed_jobs between 0 and jobs),
          seconds bigint not null check (seconds >= 0),
          primary key (guide, step, result))
        """,
    ),
    // A job is counted as it's closed, so it mustn't be closed again, or take another branch.
    db_rules.on_update("job_closes_once", "job", "old.status = 'open'"),
    db_rules.on_insert(
      "entry_needs_open_job",
      "entry",
      "exists (select 1 from job where job.id = new.job_id and job.status = 'open')",
    ),
    // A job's state is replayed from its answers, so none may go missing or change hands.
    db_rules.on_delete("job_is_kept", "job", "false"),
    db_rules.on_update("job_keeps_its_mechanic", "job", "new.mechanic_id = old.mechanic_id"),
    db_rules.on_delete("entry_is_kept", "entry", "false"),
    db_rules.on_insert(
      "entry_follows_the_last",
      "entry",
      """
        new.turn = 1
          or exists (select 1 from entry where entry.job_id = new.job_id and entry.turn = new.turn - 1)
        """,
    ),
    // A job's revisions find each other by their documents' names.
    db_rules.on_update(
      "document_keeps_its_name",
      "document",
      "(new.id, new.kind, new.name) = (old.id, old.kind, old.name)",
    ),
    // Counts only move by one job at a time, and a job can't be added as already finished.
    db_rules.on_insert("job_starts_open", "job", "new.status = 'open'"),
    db_rules.on_insert("count_starts_at_one", "branch_count", "new.jobs = 1"),
    db_rules.on_update(
      "count_grows_by_one",
      "branch_count",
      """
        (new.guide, new.step, new.result, new.jobs) = (old.guide, old.step, old.result, old.jobs + 1)
        """,
    ),
    db_rules.on_delete("count_is_kept", "branch_count", "false"),
    // The first admin signs in with ADMIN_TOKEN, so a stored token would be a second one.
    db.step(
      "first_admin_has_no_stored_token",
      """
        update account set token_hash = null where id = 1;
        alter table account add constraint first_admin_has_no_stored_token
          check (id <> 1 or token_hash is null)
        """,
    ).ignorable(),
    db.step(
      "add_job_time_limit",
      "alter table job add column time_limit bigint check (time_limit between 1 and 240)",
    ),
    // This changes nothing, but makes `out/deploy back` refuse a build that can't read the answer
    // "back". Such a build still serves if it's started directly.
    db.step("answer_may_be_back", "select 1 as answer_may_be_back"),
  ]
}
