// How an answer is timed. README.md has the rule in words.
import ./charts { Minutes }
import ./entries { Seconds }
import ./walks { Answer, Walk }

// After a longer gap than this, the job was left open.
const longest_gap_seconds = 4 * 60 * 60

// A shorter gap at a check suggests answers that were sent together.
const shortest_check_seconds = 5

// A longer one suggests a job that was forgotten.
const overrun_factor = 3
const overrun_grace_minutes = 10

fn longest_check_seconds(editors_minutes: Minutes) -> Int {
  (overrun_factor * editors_minutes + overrun_grace_minutes) * 60
}

// Returns the timing of the walk's next answer, if it has one. `gap` is the time since the turn
// before, or else since the opening.
pub fn of_answer(walk: Walk, answer: Answer, minutes: Minutes?, gap: Duration) -> Seconds? {
  claim walk.transcript().is_right_timing(result, answer, minutes, gap.seconds())

  if answer == :back { return none }
  if minutes is some(reported) { return reported * 60 }

  seconds = gap.seconds()  // It's negative if the clock has been set back.
  if seconds < 0 or seconds > longest_gap_seconds { return none }
  if answer is :safety(_) { return seconds }

  :check(check) = walk.cursor.book.step(walk.cursor.at) else return none
  if seconds > longest_check_seconds(check.minutes) { return none }
  if seconds < shortest_check_seconds { return none }

  // Every turn restarts the clock, so where a job has gone back, it might only time the last tap.
  if walk.went_back_here() { return none }
  seconds
}
