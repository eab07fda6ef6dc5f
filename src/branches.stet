// Which branches a finished job took, and what all such jobs add up to.
import json { Json }
import sql { Row }
import ./books { Book, Place }
import ./charts { Outcome }
import ./cursors
import ./entries { Entry, Seconds }
import ./names { Name }

// A way out of a step, which is named by its path. An ending's branches are the two outcomes.
pub data Branch is Json, Row { step: Text, result: Text }

pub const skipped: Str = "(skipped)"  // No result can have this name.

// `seconds` is the total for the jobs that were timed.
pub data Count is Json, Row { jobs: Size = 0, timed_jobs: Size = 0, seconds: Size = 0 }

// Returns the path of each check and ending in the book, with the results that it can have.
pub fn results_by_step(book: Book) -> Map<Text, List<Text>> {
  var by_step = Map<Text, List<Text>>()
  add_results(book, none, [], edit by_step)
  by_step
}

// allow(may-not-terminate): a sound book's calls have no loops.
fn add_results(
  book: Book,
  procedure: Name?,
  callers: [Place],
  edit by_step: Map<Text, List<Text>>,
) {
  prefix = cursors.path_prefix(callers)
  for id, step in book.chart(procedure).steps {
    match step {
      :check(check) => by_step[prefix + id] = check.results.map((name, _) => "{name}")
      :end(_) => by_step[prefix + id] = Outcome.all.map(outcome => "{outcome}")
      :call(call) =>
        add_results(book, call.procedure, callers + [Place { procedure, step: id }], edit by_step)
      :return => {}
    }
  }
}

spec fn took(entry: Entry, branch: Branch) -> Bool {
  entry.step == branch.step and match entry.answer.value {
    :result(name) => branch.result == name
    :skip => branch.result == skipped
    :safety(_) | :back => false
  }
}

// The tally has one job on each branch that was taken, and has no other branch.
pub spec fn is_tally_of(
  tally: Map<Branch, Count>,
  standing: [Entry],
  ending: Text?,
  outcome: Str,
) -> Bool {
  (every branch: Branch {
    tally.has(branch)
      == ((any entry in standing { took(entry, branch) })
        or (ending == some(branch.step) and branch.result == outcome))
  }) and every _, count in tally { count.jobs == 1 }
}

spec fn has_time_of(count: Count, time: Seconds?) -> Bool {
  count.timed_jobs == (if time is none { 0 } else { 1 }) and count.seconds == (time else 0)
}

// Returns what one job adds to the counts. `standing` has its answers that weren't taken back, and
// `ending` is the path of its ending, if it got to one.
pub fn tally(standing: [Entry], ending: Text?, outcome: Outcome) -> Map<Branch, Count> {
  claim is_tally_of(result, standing, ending, outcome.name)

  // A branch has the time of the answer that took it, and an ending has none.
  claim every branch, count in result {
    (ending == some(branch.step) and has_time_of(count, none))
      or any entry in standing { took(entry, branch) and has_time_of(count, entry.seconds) }
  }

  var taken = Map<Branch, Count>()
  for entry in standing {
    name: Text = match entry.answer.value {
      :result(found) => found
      :skip => skipped
      :safety(_) | :back => continue
    }

    taken[Branch { step: entry.step, result: name }] = one_job(entry.seconds)
  }

  if ending is some(step) { taken[Branch { step, result: outcome.name }] = one_job(none) }
  taken
}

fn one_job(time: Seconds?) -> Count {
  seconds = time else return Count { jobs: 1 }
  Count { jobs: 1, timed_jobs: 1, seconds }
}
