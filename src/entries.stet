// The answers that a mechanic has given on a job. Replaying them on its book gives the job's state.
import format
import json { Json }
import sql { Row }
import server/db { Page, PageRequest, Tx }
import ./access { Mechanic }
import ./charts { Minutes, max_minutes }
import ./transcripts
import ./walks { Answer, Walk }

pub type Seconds = Int where 0 <= it <= max_minutes * 60

// A job's turns are numbered from 1. `step` is the path of the check that it was at, or that a
// `back` returned to.
pub data Entry is Json, Row {
  turn: Int,
  step: Text,
  answer: json.AsText<Answer>,
  seconds: Seconds?,
  recorded_at: Moment,
}

// A longer gap than any step may take means that the job was left open, and isn't a timing.
pub fn time_taken(reported: Minutes?, since_last_answer: Duration) -> Seconds? {
  if reported is some(minutes) { return minutes * 60 }
  Seconds.of(since_last_answer.seconds())
}

expect time_taken(3, 9h) == 180 and time_taken(none, 90s) == 90 and time_taken(none, 4h) == 14_400
expect time_taken(none, 4h + 1s) is none and time_taken(none, 0s - 5s) is none

// Whether the clock can time this as the walk's next answer. Every turn restarts the clock, so
// where a job has gone back, it might only time the last tap.
pub fn is_clocked(answer: Answer, walk: Walk, gap: Duration) -> Bool {
  match answer {
    :safety(_) => true
    :result(_) | :skip => walk.cursor.book.step(walk.cursor.at) is :check(check)
      and is_likely(gap, check.minutes)
      and not walk.went_back_here()
    :back => false
  }
}

// A shorter gap suggests answers that were sent together, and a longer one a job that was
// forgotten.
fn is_likely(gap: Duration, expected: Minutes) -> Bool {
  5 <= gap.seconds() <= (3 * expected + 10) * 60
}

expect is_likely(5s, 2) and not is_likely(4s + 999ms, 2)
expect is_likely(960s + 999ms, 2) and not is_likely(961s, 2)

// Returns the results, skips and confirmations that haven't been taken back, in order.
pub fn standing(history: [Entry]) -> List<Entry> {
  claim result == standing_in(history)

  var kept = List<Entry>()
  for entry in history {
    if entry.answer.value == :back { _ = kept.pop() } else { kept.push(entry) }
  }

  kept
}

pub spec fn standing_in(history: [Entry]) -> List<Entry> {
  transcripts.standing(history.map(entry => entry.answer.value)).map(index => history[index])
}

// A job's whole minutes so far. Its answers may have reported more time than the clock shows.
pub fn minutes_used(history: [Entry], since_opening: Duration) -> Size {
  max(since_opening.seconds(), standing(history).sum(entry => Int(entry.seconds else 0))) / 60
}

pub fn of_job(edit tx: Tx, mechanic: Mechanic, job_id: Int) -> List<Entry> {
  claim if succeeds {
    every index, entry in result { entry.turn == index + 1 }
  }

  history = tx.all<Entry>("select * from {access.own_entries(mechanic, job_id)} order by turn")
  for index, entry in history {
    if entry.turn != index + 1 { panic("the database keeps every turn of a job") }
  }

  history
}

// `taken_back` is true, or else left out.
pub data Listed is Json { entry: format.Flat<Entry>, taken_back: Bool? }

// The `back` that took an answer back may be on any later page, so this reads the whole job too.
pub fn page(edit tx: Tx, mechanic: Mechanic, job_id: Int, wanted: PageRequest) -> Page<Listed> {
  saved = tx.page<Entry>(access.own_entries(mechanic, job_id), "turn", wanted)
  standing_turns = Set.of(standing(of_job(edit tx, mechanic, job_id)).map(entry => entry.turn))
  items = saved.items.map(entry => {
    is_taken_back = entry.answer.value != :back and not standing_turns.has(entry.turn)
    Listed { entry: format.Flat(entry), taken_back: if is_taken_back { true } else { none } }
  })

  Page { items, next: saved.next }
}

pub fn add(edit tx: Tx, mechanic: Mechanic, job_id: Int, entry: Entry) {
  tx.insert(access.own_entries(mechanic, job_id), entry)
}
