// A mechanic's way through a book: what to do next, and which answers are accepted.
import json { Json }
import ./books { Book }
import ./charts { Check, Outcome }
import ./cursors { Bookmark, Cursor }
import ./names { Name }
import ./transcripts { Transcript }

pub type Walk {
  pub readonly cursor: Cursor,
  pub readonly safety_done: Set<Name>,
  trail: List<Footprint>,      // One for each answer that stands.
  backtracked: Set<Bookmark>,  // Each place that a `back` was sent at or returned to.
  answers: ProofOnly<List<Answer>>,
}
  // Its state is just what its answers say.
  claim @cursor.position() == @transcript().position()
  claim every name: Name { @safety_done.has(name) == @transcript().is_done(name) }
  // The cursor rests at a check or an ending, since calls and returns need nothing of the mechanic.
  claim @cursor.book.written(@cursor.at) is some(:check(_) | :end(_))
  // Its trail leads back through the answers that stand.
  claim @trail.size == transcripts.standing(@answers).size
  claim every at, footprint in @trail {
    footprint.is_of(@transcript(), transcripts.standing(@answers)[at])
  }
  claim every bookmark: Bookmark {
    @backtracked.has(bookmark) == @transcript().went_back_at(bookmark.position())
  }

// What it takes to go back over an answer.
type Footprint = confirmed(Name) | left(Bookmark)

spec fn Footprint.is_of(self, transcript: Transcript, index: Int) -> Bool {
  0 <= index < transcript.answers.size and match self {
    :confirmed(name) => transcript.answers[index] == :safety(name)
    :left(bookmark) => transcript.answers[index] is :result(_) | :skip
      and bookmark.is_in(transcript.book)
      and bookmark.position() == transcript.until(index).position()
  }
}

pub spec fn Walk.transcript(self) -> Transcript {
  Transcript { book: @cursor.book, answers: @answers }
}

pub type Answer = safety(Name) | result(Name) | skip | back
pub Answer is Json { is_saved = true }

pub table Refusal      | explanation: Literal {
  safety_first         | "the check has a safety step that isn't done"
  not_asked_for        | "that isn't the safety step that was asked for"
  unknown_result       | "the check has no such result"
  no_way_round         | "the guide has no way round this check"
  nothing_to_check     | "the guide has ended, so record the outcome"
  nothing_to_take_back | "the job has no answer to take back"
}

pub type Instruction =
  | safety(DoSafetyStep)
  | check(DoCheck)
  | missing_tools(MissingTools)
  | end(RecordOutcome)

pub Instruction is Json { tag = :member("type") }

pub data DoSafetyStep { name: Name, text: Text, tools: List<Name> }
pub data DoCheck { text: Text, tools: List<Name>, results: List<Name>, can_skip: Bool }
pub data MissingTools { tools: List<Name>, can_skip: Bool }
pub data RecordOutcome { text: Text, expected: Outcome }

pub fn Walk.new(take book: Book) -> Walk {
  claim never panics
  claim terminates
  claim result.safety_done.is_empty()
  claim identical(result.transcript(), Transcript { book, answers: [] })

  var cursor = Cursor(book)
  follow_calls(edit cursor)
  Walk { cursor, safety_done: Set(), trail: [], backtracked: Set(), answers: proof_only([]) }
}

// Rebuilds a job's state from its answers. Fails with a Refusal if one couldn't have been given.
pub fn replay(take book: Book, answers: [Answer]) -> Walk {
  claim never panics
  claim succeeds == Transcript { book, answers }.is_valid()
  claim if succeeds { identical(result.transcript(), Transcript { book, answers }) }

  spec whole = Transcript { book, answers }
  var walk = Walk(book)
  for index, answer in answers {
    invariant identical(walk.transcript(), whole.until(index))

    walk.record(answer)
  }

  walk
}

// A check's wording is held back until its safety steps are done, so a client can't show it early.
pub fn Walk.instruction(self, van: Set<Name>) -> Instruction {
  claim never panics
  claim terminates
  claim if result is :check(shown) {
    @transcript().step() is some(:check(check))
      and shown.text == check.text
      and @transcript().is_safe_for(check)
  }

  claim @transcript().is_right_instruction(result, van)

  book = @cursor.book
  proof books.checks_name_safety_steps(book, @cursor.at)
  match book.step(@cursor.at) {
    :check(check) => {
      can_skip = check.if_skipped is not none
      missing = book.missing_tools(check, van)
      if not missing.is_empty() {
        return :missing_tools(MissingTools { tools: missing, can_skip })
      }

      if @safety_due(check) is some(name) {
        step = book.safety_step(name)
        return :safety(DoSafetyStep { name, text: step.text, tools: step.tools })
      }

      :check(DoCheck {
        text: check.text,
        tools: check.tools,
        results: check.results.keys(),
        can_skip,
      })
    }
    :end(ending) => :end(RecordOutcome { text: ending.text, expected: ending.outcome })
    :call(_) | :return => panic("the cursor rests at a check or an ending")
  }
}

// Whatever a mechanic is invited to answer is accepted, and a check always has a result to give.
pub proof fn offers_are_accepted(walk: Walk, van: Set<Name>) {
  claim match walk.instruction(van) {
    :safety(shown) => walk.transcript().accepts(:safety(shown.name))
    :check(shown) => not shown.results.is_empty()
      and (every name in shown.results { walk.transcript().accepts(:result(name)) })
      and shown.can_skip == walk.transcript().accepts(:skip)
    :missing_tools(shown) => shown.can_skip == walk.transcript().accepts(:skip)
    :end(_) => walk.is_at_end()
  }
}

pub fn Walk.is_at_end(self) -> Bool {
  claim never panics
  claim result == (@transcript().step() is some(:end(_)))

  // No job gets to its end with a procedure that hasn't returned.
  claim if result { @cursor.callers.is_empty() }

  @cursor.book.step(@cursor.at) is :end(_)
}

pub fn Walk.went_back_here(self) -> Bool {
  claim result == @transcript().went_back_at(@transcript().position())

  @backtracked.has(@cursor.bookmark())
}

fn Walk.safety_due(self, check: Check) -> Name? {
  check.safety.first_where(name => not @safety_done.has(name))
}

// Fails with a Refusal. It doesn't ask what's in the van, so that a job's answers can always be
// replayed, whatever has happened to the van since.
pub fn Walk.record(edit self, answer: Answer) {
  claim never panics
  claim terminates
  claim if fails { identical(self, old self) }

  claim succeeds == (old self).transcript().accepts(answer)

  claim if succeeds {
    identical(@transcript(), (old self).transcript().then(answer))
  }

  // Each result or skip brings the end nearer, so only going back can keep a job from ending.
  claim if succeeds and answer is :result(_) | :skip {
    @cursor.moves_left() < (old @cursor).moves_left()
  }

  // A safety step only becomes done because the mechanic says so.
  claim every name: Name {
    if @safety_done.has(name) { (old @safety_done).has(name) or answer == :safety(name) }
  }

  // Once a check is left behind, nothing that it undoes counts as done.
  claim if succeeds
      and answer is :result(_) | :skip
      and (old self).transcript().step() is some(:check(check)) {
    every name in check.undoes { not @safety_done.has(name) }
  }

  // Nor does it after going back from a check that could have been shown.
  claim if succeeds
      and answer == :back
      and (old self).transcript().step() is some(:check(check))
      and (old self).transcript().is_safe_for(check) {
    every name in check.undoes { not @safety_done.has(name) }
  }

  proof transcripts.one_more_answer(@transcript(), answer)
  if answer == :back { return @take_back() }
  :check(check) = @cursor.book.step(@cursor.at) else fail Refusal.nothing_to_check
  if answer is :safety(name) {
    if @safety_due(check) != name { fail Refusal.not_asked_for }
    @safety_done.add(name)
    @trail.push(:confirmed(name))
    @answers = proof_only(@answers + [answer])
    return
  }

  next = if answer is :result(name) {
    if @safety_due(check) is not none { fail Refusal.safety_first }
    check.results.get(name) else fail Refusal.unknown_result
  } else {
    check.if_skipped else fail Refusal.no_way_round
  }

  // A skip undoes them too, since the mechanic may have given up halfway.
  @safety_done.retain(name => not check.undoes.has(name))
  @trail.push(:left(@cursor.bookmark()))
  @cursor.leave_check(next)
  follow_calls(edit @cursor)
  @answers = proof_only(@answers + [answer])
}

// What a check undid stays undone, since taking back its answer doesn't put the car back as it was.
fn Walk.take_back(edit self) {
  claim never panics
  claim terminates
  claim if fails { identical(self, old self) }
  claim succeeds == (old self).transcript().accepts(:back)
  claim if succeeds {
    identical(@transcript(), (old self).transcript().then(:back))
  }

  claim every name: Name {
    if @safety_done.has(name) { (old @safety_done).has(name) }
  }

  spec before = @transcript()
  proof transcripts.one_more_answer(before, :back)
  proof transcripts.follows_from_standing(before)
  if @trail.is_empty() { fail Refusal.nothing_to_take_back }

  // If the check here could have been shown, the mechanic may have begun it.
  if @cursor.book.step(@cursor.at) is :check(check) and @safety_due(check) is none {
    @safety_done.retain(name => not check.undoes.has(name))
  }

  prove every name: Name {
    @safety_done.has(name)
      == (before.is_done(name)
        and not (before.step() is some(:check(check))
          and before.is_safe_for(check)
          and check.undoes.has(name)))
  }

  prove @trail[@trail.size - 1].is_of(before, transcripts.standing(before.answers)[@trail.size - 1])
  @backtracked.add(@cursor.bookmark())
  match @trail.remove(@trail.size - 1) {
    :confirmed(name) => _ = @safety_done.swap_remove(name)
    :left(bookmark) => {
      @backtracked.add(bookmark)
      @cursor.go_back_to(bookmark)
    }
  }

  prove every name: Name {
    @safety_done.has(name) == (before.is_done(name) and not before.undoes(:back, name))
  }

  @answers = proof_only(@answers + [:back])
}

fn follow_calls(edit cursor: Cursor) {
  claim identical(cursor.book, old cursor.book)
  claim cursor.book.written(cursor.at) is some(:check(_) | :end(_))
  claim cursor.position() == (old cursor).position().at_rest(cursor.book)
  claim cursor.moves_left() <= (old cursor).moves_left()

  loop {
    invariant identical(cursor.book, old cursor.book)
    invariant cursor.position().at_rest(cursor.book) == (old cursor).position().at_rest(cursor.book)
    decreases cursor.moves_left()

    match cursor.book.step(cursor.at) {
      :call(_) => cursor.enter_procedure()
      :return => cursor.return_to_caller()
      :check(_) | :end(_) => return
    }
  }
}
