// What a job's book and its answers mean, with no state in between. Only claims use this.
import ./books { Book }
import ./charts { Check, Step }
import ./names { Name }
import ./positions { Position }
import ./walks { Answer, Instruction }

pub spec data Transcript { book: Book, answers: List<Answer> }

// As it was before the answer at this index.
pub spec fn Transcript.until(self, index: Int) -> Transcript {
  require 0 <= index <= @answers.size

  Transcript { book: @book, answers: @answers[..index] }
}

pub spec fn Transcript.then(self, answer: Answer) -> Transcript {
  Transcript { book: @book, answers: @answers + [answer] }
}

// The indexes of the answers that stand. A `back` removes the latest, and never stands itself.
pub spec fn standing(answers: [Answer]) -> List<Int> {
  decreases answers.size
  claim every index in result { 0 <= index < answers.size and answers[index] != :back }
  claim every at, index in result {
    every earlier in result[..at] { earlier < index }
  }

  last = answers.last() else return []
  before = standing(answers[..answers.size - 1])
  if last == :back { before[..max(before.size - 1, 0)] } else { before + [answers.size - 1] }
}

// A `back` returns to where the job was before the answer that it takes back.
pub spec fn Transcript.position(self) -> Position {
  decreases @answers.size

  last = @answers.last() else return positions.start_of(@book).at_rest(@book)
  if last == :back and standing(@answers[..@answers.size - 1]).last() is some(index) {
    return @until(index).position()
  }

  @until(@answers.size - 1).position().after(@book, last)
}

pub spec fn Transcript.step(self) -> Step? { @book.written(@position().at) }

// ## Safety steps

// Whether giving this answer now would undo the safety step. A `back` undoes the confirmation that
// it takes back, and what the check here undoes, if that could have been shown.
pub spec fn Transcript.undoes(self, answer: Answer, name: Name) -> Bool {
  decreases 3 * @answers.size + 2

  match answer {
    :safety(_) => false
    :result(_) | :skip => @step() is some(:check(check)) and check.undoes.has(name)
    :back => (standing(@answers).last() is some(index) and @answers[index] == :safety(name))
      or (@step() is some(:check(check)) and @is_safe_for(check) and check.undoes.has(name))
  }
}

// The mechanic has confirmed it, and no later answer has undone it.
pub spec fn Transcript.is_done(self, name: Name) -> Bool {
  decreases 3 * @answers.size

  last = @answers.last() else return false
  before = @until(@answers.size - 1)
  last == :safety(name) or (before.is_done(name) and not before.undoes(last, name))
}

pub spec fn Transcript.is_safe_for(self, check: Check) -> Bool {
  decreases 3 * @answers.size + 1

  every name in check.safety { @is_done(name) }
}

// It's the first of the check's safety steps that isn't done.
pub spec fn Transcript.is_due(self, check: Check, name: Name) -> Bool {
  any at, due in check.safety {
    due == name and not @is_done(name) and every earlier in check.safety[..at] { @is_done(earlier) }
  }
}

// ## What may be answered, and what's shown

// A check's result is accepted exactly when its safety steps are done.
pub spec fn Transcript.accepts(self, answer: Answer) -> Bool {
  match (answer, @step()) {
    (:safety(name), some(:check(check))) => @is_due(check, name)
    (:result(name), some(:check(check))) => check.results.has(name) and @is_safe_for(check)
    (:skip, some(:check(check))) => check.if_skipped is not none
    (:back, _) => not standing(@answers).is_empty()
    else => false
  }
}

// Each answer was accepted in its turn.
pub spec fn Transcript.is_valid(self) -> Bool {
  every index, answer in @answers { @until(index).accepts(answer) }
}

// Just one kind of instruction is right at a time, and it has to be in the editor's words.
pub spec fn Transcript.is_right_instruction(
  self,
  instruction: Instruction,
  van: Set<Name>,
) -> Bool {
  match (@step(), instruction) {
    (some(:check(check)), :missing_tools(shown)) => not @book.has_tools_for(check, van)
      and shown.can_skip == (check.if_skipped is not none)
      and every tool: Name {
        shown.tools.has(tool) == (@book.needs(check, tool) and not van.has(tool))
      }
    (some(:check(check)), :safety(shown)) => @book.has_tools_for(check, van)
      and @is_due(check, shown.name)
      and @book.safety.get(shown.name) is some(step)
      and shown.text == step.text
      and shown.tools == step.tools
    (some(:check(check)), :check(shown)) => @book.has_tools_for(check, van)
      and @is_safe_for(check)
      and shown.text == check.text
      and shown.tools == check.tools
      and shown.can_skip == (check.if_skipped is not none)
      and every name: Name { shown.results.has(name) == check.results.has(name) }
    (some(:end(ending)), :end(shown)) =>
      shown.text == ending.text and shown.expected == ending.outcome
    else => false
  }
}

// ## Timings

// A `back` has been sent there, or has returned there.
pub spec fn Transcript.went_back_at(self, position: Position) -> Bool {
  decreases @answers.size

  last = @answers.last() else return false
  before = @until(@answers.size - 1)
  before.went_back_at(position)
    or (last == :back and (before.position() == position or @position() == position))
}

// `timing` is right for this as the next answer, if it came with `minutes` after `gap` seconds.
pub spec fn Transcript.is_right_timing(
  self,
  timing: Int?,
  answer: Answer,
  minutes: Int?,
  gap: Int,
) -> Bool {
  match (answer, minutes) {
    (:back, _) => timing is none
    (_, some(reported)) => timing is some(seconds) and seconds == 60 * reported
    (:safety(_), none) if 0 <= gap <= 60 * 240 => timing is some(seconds) and seconds == gap
    (:result(_) | :skip, none) if @times_check_by(gap) => timing is some(seconds) and seconds == gap
    else => timing is none
  }
}

// The clock may time the check here by a gap of this many seconds.
spec fn Transcript.times_check_by(self, gap: Int) -> Bool {
  @step() is some(:check(check))
    and 5 <= gap <= 60 * min(3 * check.minutes + 10, 240)
    and not @went_back_at(@position())
}

// ## Lemmas

pub proof fn one_more_answer(before: Transcript, answer: Answer) {
  claim if answer == :back and standing(before.answers).last() is some(index) {
    before.then(answer).position() == before.until(index).position()
  } else {
    before.then(answer).position() == before.position().after(before.book, answer)
  }

  claim every name: Name {
    before.then(answer).is_done(name)
      == (answer == :safety(name) or (before.is_done(name) and not before.undoes(answer, name)))
  }

  claim every position: Position {
    before.then(answer).went_back_at(position)
      == (before.went_back_at(position)
        or (answer == :back
          and (before.position() == position or before.then(answer).position() == position)))
  }
}

// A job is where the answers that stand have led, one after another, as if no other had been given.
pub proof fn follows_from_standing(transcript: Transcript) {
  decreases transcript.answers.size

  spec indexes = standing(transcript.answers)
  claim transcript.position() == transcript.led_to(indexes, indexes.size)
  claim every at, index in indexes {
    transcript.until(index).position() == transcript.led_to(indexes, at)
  }

  if transcript.answers.size > 0 {
    follows_from_standing(transcript.until(transcript.answers.size - 1))
  }
}

// Where the job was just after the first `count` of the answers at these indexes.
pub spec fn Transcript.led_to(self, indexes: [Int], count: Int) -> Position {
  if indexes.get(count - 1) is some(index) and 0 <= index < @answers.size {
    @until(index).position().after(@book, @answers[index])
  } else {
    positions.start_of(@book).at_rest(@book)
  }
}

// A `back` takes back the latest answer that stands, and no other.
pub proof fn back_takes_one(answers: [Answer], index: Int) {
  spec before = standing(answers)
  claim standing(answers + [:back]).has(index)
    == (before.has(index) and any later in before { later > index })
}

// Whatever is answered afterward, an answer that was taken back never stands again.
pub proof fn taken_back_for_good(answers: [Answer], count: Int, index: Int) {
  require 0 <= index < count <= answers.size
  decreases answers.size
  claim if standing(answers).has(index) { standing(answers[..count]).has(index) }

  if count < answers.size {
    taken_back_for_good(answers[..answers.size - 1], count, index)
  }
}

// A job only gets to a check that it has already answered by going back, so the clock never times a
// second result or skip there.
pub proof fn second_answer_follows_a_back(transcript: Transcript, index: Int) {
  require transcript.is_valid(), transcript.answers.get(index) is some(:result(_) | :skip)
  claim if transcript.position() == transcript.until(index).position() {
    transcript.went_back_at(transcript.position())
  }

  stands_or_went_back(transcript, index)
  standing_is_behind(transcript, index)
}

proof fn stands_or_went_back(transcript: Transcript, index: Int) {
  require transcript.answers.get(index) is some(:result(_) | :skip)
  decreases transcript.answers.size
  claim standing(transcript.answers).has(index)
    or transcript.went_back_at(transcript.until(index).position())

  last = transcript.answers.size - 1
  if index < last { stands_or_went_back(transcript.until(last), index) }
}

// While a result or a skip stands, the job is nearer to its end than it was at that check.
proof fn standing_is_behind(transcript: Transcript, index: Int) {
  require transcript.is_valid(), transcript.answers.get(index) is some(:result(_) | :skip)
  decreases transcript.answers.size
  claim if standing(transcript.answers).has(index) {
    transcript.position().moves_left(transcript.book)
      < transcript.until(index).position().moves_left(transcript.book)
  }

  last = transcript.answers.size - 1
  answer_leads_on(transcript.until(last), transcript.answers[last])
  if index < last {
    standing_is_behind(transcript.until(last), index)
    if standing(transcript.answers[..last]).last() is some(latest) and index < latest {
      taken_back_for_good(transcript.answers, latest, index)
      standing_is_behind(transcript.until(latest), index)
    }
  }
}

proof fn answer_leads_on(before: Transcript, answer: Answer) {
  claim if before.accepts(answer) and answer is :result(_) | :skip {
    before.position().after(before.book, answer).moves_left(before.book)
      < before.position().moves_left(before.book)
  }

  if before.step() is some(:check(check)) {
    link = if answer is :result(name) { check.results.get(name) } else { check.if_skipped }
    if link is some(next) {
      positions.link_leads_on(before.book, before.position(), next)
    }
  }
}

// So answers that were each accepted before they were saved can always be replayed.
pub proof fn stays_valid(before: Transcript, answer: Answer) {
  claim if before.is_valid() and before.accepts(answer) { before.then(answer).is_valid() }
}

// The answer at this index confirmed the safety step, and none since has undone it.
pub spec fn Transcript.is_done_since(self, index: Int, name: Name) -> Bool {
  0 <= index < @answers.size
    and @answers[index] == :safety(name)
    and every later in index + 1..@answers.size { not @until(later).undoes(@answers[later], name) }
}

// The same rule, looking back from the check: nothing counts as done without such an answer.
pub proof fn done_means_confirmed(transcript: Transcript, name: Name) {
  decreases transcript.answers.size
  claim if transcript.is_done(name) {
    any index in 0..transcript.answers.size { transcript.is_done_since(index, name) }
  }

  if transcript.answers.size > 0 {
    last = transcript.answers.size - 1
    before = transcript.until(last)
    done_means_confirmed(before, name)
  }
}
