// The running totals of each guide's finished jobs. They go by names, so they outlast a revision.
import format
import json { Json }
import sql { Row }
import server/db { Page, PageRequest, Tx }
import ./access { Mechanic }
import ./books { Book }
import ./branches { Branch, Count }
import ./names { Name }

pub fn add(edit tx: Tx, mechanic: Mechanic, guide: Name, tally: Map<Branch, Count>) {
  (taken, amounts) = (tally.keys(), tally.values())

  // The rows are locked in one order, so two jobs that finish together can't deadlock.
  tx.execute("""
    insert into {access.counts_for_mechanic(mechanic)} (guide, step, result, jobs, timed_jobs, seconds)
    select {guide}, step, result, jobs, timed_jobs, seconds
    from unnest(
      {taken.map(branch => branch.step)}::text[],
      {taken.map(branch => branch.result)}::text[],
      {amounts.map(count => count.jobs)}::bigint[],
      {amounts.map(count => count.timed_jobs)}::bigint[],
      {amounts.map(count => count.seconds)}::bigint[]
    ) as tally (step, result, jobs, timed_jobs, seconds)
    order by step, result
    on conflict (guide, step, result) do update set
      jobs = branch_count.jobs + excluded.jobs,
      timed_jobs = branch_count.timed_jobs + excluded.timed_jobs,
      seconds = branch_count.seconds + excluded.seconds
    """)
}

pub data Total is Json, Row { branch: format.Flat<Branch>, count: format.Flat<Count> }

pub fn page(edit tx: Tx, guide: Name, wanted: PageRequest) -> Page<Total> {
  tx.page<Total>(access.counts().where("guide = {guide}"), "step, result", wanted)
}

// Returns the guide's counts for the branches in this book. The rest only ever pile up, so reading
// them too would have no limit.
pub fn of_book(edit tx: Tx, guide: Name, book: Book) -> Map<Branch, Count> {
  by_step = branches.results_by_step(book)
  totals = tx.all<Total>("""
    select branch_count.* from {access.counts()}
    join unnest(
      {by_step.keys()}::text[],
      {by_step.map((_, results) => results.join(" "))}::text[]
    ) as wanted (path, results) on step = path and result = any(string_to_array(results, ' '))
    where guide = {guide}
    """)
  Map.of(totals, total => (total.branch.value, total.count.value))
}
