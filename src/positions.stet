// Where a job ought to be, going by what the editors wrote. Only claims use this.
import ./books { Book, Place }
import ./cursors
import ./names { Name }
import ./walks { Answer }

// `callers` has the calls that haven't returned yet, outermost first.
pub spec data Position { callers: List<Place>, at: Place }

pub spec fn start_of(book: Book) -> Position {
  Position { callers: [], at: Place { procedure: none, step: book.guide.start } }
}

// The most moves that a job can still make: in this chart, and then after each open call.
pub spec fn Position.moves_left(self, book: Book) -> Int {
  claim result >= 0

  book.distance(@at) + @callers.sum(caller => book.distance_after_call(caller))
}

// A call goes to the start of its procedure. A return goes back to the latest open call, and on to
// the step that it names for that return. At any other step, the job waits for the mechanic.
spec fn Position.moved(self, book: Book) -> Position? {
  claim if result is some(next) { next.moves_left(book) < @moves_left(book) }

  match try book.written(@at) {
    :call(call) => Position {
      callers: @callers + [@at],
      at: Place {
        procedure: call.procedure,
        step: (try book.procedures.get(call.procedure)).start,
      },
    }
    :return => {
      caller = try @callers.last()
      :call(call) = try book.written(caller) else return none
      Position {
        callers: @callers[..@callers.size - 1],
        at: Place { procedure: caller.procedure, step: try call.results.get(@at.step) },
      }
    }
    :check(_) | :end(_) => none
  }
}

pub spec fn Position.at_rest(self, book: Book) -> Position {
  decreases @moves_left(book)
  claim result.moves_left(book) <= @moves_left(book)

  if @moved(book) is some(next) { next.at_rest(book) } else { self }
}

// Where an answer to the check here leads. Confirming a safety step leads nowhere.
pub spec fn Position.after(self, book: Book, answer: Answer) -> Position {
  some(:check(check)) = book.written(@at) else return self
  link = match answer {
    :result(name) => check.results.get(name)
    :skip => check.if_skipped
    :safety(_) | :back => none
  }

  step = link else return self
  @at_step(step).at_rest(book)
}

pub spec fn Position.is_named(self, path: Str) -> Bool {
  path == cursors.path_prefix(@callers) + @at.step
}

// Another step of the same chart, under the same calls.
pub spec fn Position.at_step(self, step: Name) -> Position {
  Position { callers: @callers, at: Place { procedure: @at.procedure, step } }
}

pub proof fn link_leads_on(book: Book, position: Position, next: Name) {
  claim if book.written(position.at) is some(:check(check)) and check.leads_to(next) {
    position.at_step(next).moves_left(book) < position.moves_left(book)
  }
}

// No way from here gets to a repair, except through a check that the van has no tools for.
pub spec fn Position.is_hopeless(self, book: Book, van: Set<Name>) -> Bool {
  decreases @moves_left(book)

  step = book.written(@at) else return true
  match step {
    :end(ending) => ending.outcome == :towed
    :check(check) if book.has_tools_for(check, van) => every _, next in check.results {
      @at_step(next).is_hopeless(book, van)
    }
    :check(check) => if check.if_skipped is some(next) {
      @at_step(next).is_hopeless(book, van)
    } else {
      true
    }
    :call(_) | :return => if @moved(book) is some(next) {
      next.is_hopeless(book, van)
    } else {
      true
    }
  }
}
