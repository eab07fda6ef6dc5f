// A mechanic's way through a book: what to do next, and which answers are accepted.
import json { Json }
import ./books { Book }
import ./charts { Check, Outcome }
import ./cursors { Cursor }
import ./names { Name }
import ./positions

pub type Walk { pub readonly cursor: Cursor, pub readonly safety_done: Set<Name> }
  // The cursor rests at a check or an ending, since calls and returns need nothing of the mechanic.
  claim @cursor.book.written(@cursor.at) is some(:check(_) | :end(_))

pub type Answer = safety(Name) | result(Name) | skip
pub Answer is Json { is_saved = true }

pub table Refusal  | explanation: Literal {
  safety_first     | "the check has a safety step that isn't done"
  not_asked_for    | "that isn't the safety step that was asked for"
  unknown_result   | "the check has no such result"
  no_way_round     | "the guide has no way round this check"
  nothing_to_check | "the guide has ended, so record the outcome"
}

pub type Instruction =
  | safety(DoSafetyStep)
  | check(DoCheck)
  | missing_tools(MissingTools)
  | end(RecordOutcome)

pub Instruction is Json { tag = :member("type") }

pub data DoSafetyStep { name: Name, text: Text, tools: List<Name> }
pub data DoCheck { text: Text, tools: List<Name>, results: List<Name>, can_skip: Bool }
pub data MissingTools { tools: List<Name>, can_skip: Bool }
pub data RecordOutcome { text: Text, expected: Outcome }

pub fn Walk.new(take book: Book) -> Walk {
  claim never panics
  claim terminates
  claim result.safety_done.is_empty()
  claim identical(result.cursor.book, book)
  claim result.cursor.position() == positions.start_of(book).at_rest(book)

  var cursor = Cursor(book)
  follow_calls(edit cursor)
  Walk { cursor, safety_done: Set() }
}

spec fn Walk.is_safe_for(self, check: Check) -> Bool {
  every name in check.safety { @safety_done.has(name) }
}

spec fn Walk.step(self) -> charts.Step? { @cursor.book.written(@cursor.at) }

// The first of the check's safety steps that isn't done.
spec fn Walk.is_due(self, check: Check, name: Name) -> Bool {
  any at, due in check.safety {
    due == name
      and not @safety_done.has(name)
      and every earlier in check.safety[..at] { @safety_done.has(earlier) }
  }
}

// A check's result is accepted exactly when its safety steps are done.
pub spec fn Walk.accepts(self, answer: Answer) -> Bool {
  @step() is some(:check(check)) and match answer {
    :safety(name) => @is_due(check, name)
    :result(name) => check.results.has(name) and @is_safe_for(check)
    :skip => check.if_skipped is not none
  }
}

// Just one kind of instruction is right at a time, and it has to be in the editor's words.
pub spec fn Walk.is_right_instruction(self, instruction: Instruction, van: Set<Name>) -> Bool {
  book = @cursor.book
  match (@step(), instruction) {
    (some(:check(check)), :missing_tools(shown)) => not book.has_tools_for(check, van)
      and shown.can_skip == (check.if_skipped is not none)
      and every tool: Name {
        shown.tools.has(tool) == (book.needs(check, tool) and not van.has(tool))
      }
    (some(:check(check)), :safety(shown)) => book.has_tools_for(check, van)
      and @is_due(check, shown.name)
      and book.safety.get(shown.name) is some(step)
      and shown.text == step.text
      and shown.tools == step.tools
    (some(:check(check)), :check(shown)) => book.has_tools_for(check, van)
      and @is_safe_for(check)
      and shown.text == check.text
      and shown.tools == check.tools
      and shown.can_skip == (check.if_skipped is not none)
      and every name: Name { shown.results.has(name) == check.results.has(name) }
    (some(:end(ending)), :end(shown)) =>
      shown.text == ending.text and shown.expected == ending.outcome
    else => false
  }
}

// A check's wording is held back until its safety steps are done, so a client can't show it early.
pub fn Walk.instruction(self, van: Set<Name>) -> Instruction {
  claim never panics
  claim terminates
  claim if result is :check(shown) {
    @step() is some(:check(check)) and shown.text == check.text and @is_safe_for(check)
  }

  claim @is_right_instruction(result, van)

  book = @cursor.book
  proof books.checks_name_safety_steps(book, @cursor.at)
  match book.step(@cursor.at) {
    :check(check) => {
      can_skip = check.if_skipped is not none
      missing = book.missing_tools(check, van)
      if not missing.is_empty() {
        return :missing_tools(MissingTools { tools: missing, can_skip })
      }

      if @safety_due(check) is some(name) {
        step = book.safety_step(name)
        return :safety(DoSafetyStep { name, text: step.text, tools: step.tools })
      }

      :check(DoCheck {
        text: check.text,
        tools: check.tools,
        results: check.results.keys(),
        can_skip,
      })
    }
    :end(ending) => :end(RecordOutcome { text: ending.text, expected: ending.outcome })
    :call(_) | :back => panic("the cursor rests at a check or an ending")
  }
}

// Whatever a mechanic is invited to answer is accepted, and a check always has a result to give.
pub proof fn offers_are_accepted(walk: Walk, van: Set<Name>) {
  claim match walk.instruction(van) {
    :safety(shown) => walk.accepts(:safety(shown.name))
    :check(shown) => not shown.results.is_empty()
      and (every name in shown.results { walk.accepts(:result(name)) })
      and shown.can_skip == walk.accepts(:skip)
    :missing_tools(shown) => shown.can_skip == walk.accepts(:skip)
    :end(_) => walk.is_at_end()
  }
}

pub fn Walk.is_at_end(self) -> Bool {
  claim never panics
  claim result == (@step() is some(:end(_)))

  // No job gets to its end with a procedure that hasn't returned.
  claim if result { @cursor.callers.is_empty() }

  @cursor.book.step(@cursor.at) is :end(_)
}

fn Walk.safety_due(self, check: Check) -> Name? {
  check.safety.first_where(name => not @safety_done.has(name))
}

// Fails with a Refusal. It doesn't ask what's in the van, so that a job's answers can always be
// replayed, whatever has happened to the van since.
pub fn Walk.record(edit self, answer: Answer) {
  claim never panics
  claim terminates
  claim if fails { identical(self, old self) }

  claim succeeds == (old self).accepts(answer)

  claim identical(@cursor.book, old @cursor.book)
  claim if succeeds {
    @cursor.position() == (old @cursor).position().after(@cursor.book, answer)
  }

  // Each result or skip brings the end nearer, so a job can't go on for ever.
  claim if succeeds and answer is not :safety(_) {
    @cursor.moves_left() < (old @cursor).moves_left()
  }

  // A safety step only becomes done because the mechanic says so.
  claim every name: Name {
    if @safety_done.has(name) { (old @safety_done).has(name) or answer == :safety(name) }
  }

  // Once a check is left behind, nothing that it undoes counts as done.
  claim if succeeds and answer is not :safety(_) and (old self).step() is some(:check(check)) {
    every name in check.undoes { not @safety_done.has(name) }
  }

  :check(check) = @cursor.book.step(@cursor.at) else fail Refusal.nothing_to_check
  next = match answer {
    :safety(name) => {
      if @safety_due(check) != name { fail Refusal.not_asked_for }
      @safety_done.add(name)
      return
    }
    :result(name) => {
      if @safety_due(check) is not none { fail Refusal.safety_first }
      check.results.get(name) else fail Refusal.unknown_result
    }
    :skip => check.if_skipped else fail Refusal.no_way_round
  }

  // A skip undoes them too, since the mechanic may have given up halfway.
  @safety_done.retain(name => not check.undoes.has(name))
  @cursor.leave_check(next)
  follow_calls(edit @cursor)
}

fn follow_calls(edit cursor: Cursor) {
  claim identical(cursor.book, old cursor.book)
  claim cursor.position() == (old cursor).position().at_rest(cursor.book)
  claim cursor.moves_left() <= (old cursor).moves_left()

  loop {
    invariant identical(cursor.book, old cursor.book)
    invariant cursor.position().at_rest(cursor.book) == (old cursor).position().at_rest(cursor.book)
    decreases cursor.moves_left()

    match cursor.book.step(cursor.at) {
      :call(_) => cursor.enter_procedure()
      :back => cursor.return_to_caller()
      :check(_) | :end(_) => return
    }
  }
}
