// The chance of a repair and the minutes left, from finished jobs and the van's tools.
import random
import sql
import server/db
import server/test_db
import ../branches { Branch, Count }
import ../club {
  add_van, admin, answer, close, first_job, found, ignition_off, open_job, set_up, with_minutes,
}
import ../counts
import ../main { with_server }
import ../model
import ../random_books { random_book }
import ../samples { no_crank_json }

with main

test "finished jobs turn the advice to a tow, even on an open job and after a new version" {
  with_server(() => {
    (ann, id) = first_job()
    to_starter = [ignition_off, found("normal")]
    expect answer(ann, id, to_starter).json_at("estimate")
      == `{"repair_percent":50,"minutes_left":15,"recommend_tow":false}`

    _ = admin().put("/guides/no-crank?replaces=1", no_crank_json.replace("Tighten", "Clean"))
    for _ in 0..2 {
      past = open_job(ann, 1).int_at("id")
      _ = answer(ann, past, to_starter + [with_minutes(found("silent"), 30)])
      _ = close(ann, past, "towed")
    }

    // It's only advice, so the next check comes with it.
    job = ann.get("/jobs/{id}")
    expect job.json_at("estimate") == `{"repair_percent":25,"minutes_left":25,"recommend_tow":true}`
    expect job.text_at("next.type") == "check"
  })
}

// The largest guide leaves this many if its steps are renamed before each of 150 jobs.
test "counts on steps that have since been renamed don't stop a job" {
  set_time_limit(2m)
  inserts: List<Sql> = [
    """
      insert into branch_count
      select 'no-crank', repeat('x', 360) || n, 'low', 1, 0, 0 from generate_series(1, 300000) n
      """,
  ]
  with_server(inserts: inserts, () => {
    (_, ann) = set_up()
    job = open_job(ann, 1)
    expect job.status() == 201 and job.int_at("estimate.repair_percent") == 50
  })
}

test "a job reads the counts of its own book's branches, and no others" (seed: u32) {
  var rng = random.new(seed), own = Set<Branch>(), earlier = Set<Branch>()
  book = random_book(edit rng).bound() else panic("random books are sound")
  earlier_book = random_book(edit rng).bound() else panic("random books are sound")
  model.add_branches(model.write_out(book), edit own)
  model.add_branches(model.write_out(earlier_book), edit earlier)

  // Each step of either book has a count for every result, in this guide and in another.
  steps = Set.of(own.union(earlier).map(branch => branch.step)).keys()
  count = Count { jobs: 1, timed_jobs: 1, seconds: "mine".size }
  with_server(() => {
    with db.Pool = db.new_pool(), db.Db = test_db.of_scene() {
      read_counts = db.transaction(tx => {
        tx.execute("""
          insert into branch_count
          select guide, step, result, 1, 1, length(guide)
          from unnest(array['mine', 'another']) guide, unnest({steps}::text[]) step,
            unnest(array['yes', 'no', 'renamed', 'repaired', 'towed', '(skipped)']) result
          """)
        counts.of_book(edit tx, "mine", book)
      })

      expect read_counts == Map.of(own.keys(), branch => (branch, count))
    }
  })
}

test "a van with fewer tools gets a worse estimate for the same guide" {
  with_server(() => {
    (_, ann) = set_up()
    expect open_job(ann, add_van("Empty", [])).json_at("estimate")
      == `{"repair_percent":0,"minutes_left":2,"recommend_tow":true}`
  })
}

test "the club can choose when to recommend a tow" {
  with_server(settings: ["TOW_BELOW_PERCENT=51"], () => {
    (ann, id) = first_job()
    expect ann.get("/jobs/{id}").json_at("estimate")
      == `{"repair_percent":50,"minutes_left":22,"recommend_tow":true}`
  })
}
