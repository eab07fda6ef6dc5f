// The answers that a mechanic has given on a job. Replaying them on its book gives the job's state.
import format
import json { Json }
import sql { Row }
import server/db { Page, PageRequest, Tx }
import ./access { Mechanic }
import ./charts { max_minutes }
import ./transcripts
import ./walks { Answer }

pub type Seconds = Int where 0 <= it <= max_minutes * 60

// A job's turns are numbered from 1. `step` is the path of the check that it was at, or that a
// `back` returned to.
pub data Entry is Json, Row {
  turn: Int,
  step: Text,
  answer: json.AsText<Answer>,
  seconds: Seconds?,
  recorded_at: Moment,
}

// Returns the results, skips and confirmations that haven't been taken back, in order.
pub fn standing(history: [Entry]) -> List<Entry> {
  claim result == standing_in(history)

  var kept = List<Entry>()
  for entry in history {
    if entry.answer.value == :back { _ = kept.pop() } else { kept.push(entry) }
  }

  kept
}

pub spec fn standing_in(history: [Entry]) -> List<Entry> {
  transcripts.standing(history.map(entry => entry.answer.value)).map(index => history[index])
}

// A job's whole minutes so far. Its answers may have reported more time than the clock shows.
pub fn minutes_used(history: [Entry], since_opening: Duration) -> Size {
  max(since_opening.seconds(), standing(history).sum(entry => Int(entry.seconds else 0))) / 60
}

pub fn of_job(edit tx: Tx, mechanic: Mechanic, job_id: Int) -> List<Entry> {
  claim if succeeds {
    every index, entry in result { entry.turn == index + 1 }
  }

  history = tx.all<Entry>("select * from {access.own_entries(mechanic, job_id)} order by turn")
  for index, entry in history {
    if entry.turn != index + 1 { panic("the database keeps every turn of a job") }
  }

  history
}

// `taken_back` is true, or else left out.
pub data Listed is Json { entry: format.Flat<Entry>, taken_back: Bool? }

// The `back` that took an answer back may be on any later page, so this reads the whole job too.
pub fn page(edit tx: Tx, mechanic: Mechanic, job_id: Int, wanted: PageRequest) -> Page<Listed> {
  saved = tx.page<Entry>(access.own_entries(mechanic, job_id), "turn", wanted)
  standing_turns = Set.of(standing(of_job(edit tx, mechanic, job_id)).map(entry => entry.turn))
  items = saved.items.map(entry => {
    is_taken_back = entry.answer.value != :back and not standing_turns.has(entry.turn)
    Listed { entry: format.Flat(entry), taken_back: if is_taken_back { true } else { none } }
  })

  Page { items, next: saved.next }
}

pub fn add(edit tx: Tx, mechanic: Mechanic, job_id: Int, entry: Entry) {
  tx.insert(access.own_entries(mechanic, job_id), entry)
}
