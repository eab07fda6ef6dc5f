// Where a job is in its book. Only the methods here can move a cursor, and each claims where to.
import ./books { Book, Place }
import ./names { Name }
import ./positions { Position }

pub type Cursor {
  pub readonly book: Book,
  pub readonly at: Place,
  pub readonly callers: List<Place>,  // The calls that haven't returned yet, outermost first.
}
  // A mechanic is only ever in a procedure because the latest open call asked for it.
  claim is_called(@book, @callers, @at.procedure)
  // It's always at a step that's there.
  claim @book.written(@at) is not none

// A place that a cursor has been at, and can go back to.
pub data Bookmark { at: Place, callers: List<Place> }

pub spec fn Bookmark.position(self) -> Position { Position { callers: @callers, at: @at } }

pub spec fn Bookmark.is_in(self, book: Book) -> Bool {
  is_called(book, @callers, @at.procedure) and book.written(@at) is some(:check(_))
}

spec fn is_called(book: Book, callers: [Place], procedure: Name?) -> Bool {
  caller = callers.last() else return procedure is none
  book.written(caller) is some(:call(call))
    and procedure == some(call.procedure)
    and is_called(book, callers[..callers.size - 1], caller.procedure)
}

pub spec fn Cursor.position(self) -> Position { Position { callers: @callers, at: @at } }
pub spec fn Cursor.moves_left(self) -> Int { @position().moves_left(@book) }

pub fn Cursor.new(take book: Book) -> Cursor {
  claim never panics
  claim identical(result.book, old book) and result.callers.is_empty()
  claim result.at.procedure is none and result.at.step == result.book.guide.start

  at = Place { procedure: none, step: copy book.guide.start }
  Cursor { book, at, callers: [] }
}

// Goes from a check to another step of the same chart. The open calls stay as they are.
pub fn Cursor.leave_check(edit self, next: Name) {
  proved require @book.written(@at) is some(:check(check)) and check.leads_to(next)
  claim never panics
  claim @moves_left() < (old self).moves_left()
  claim identical(@book, old @book) and @callers == old @callers
  claim @at.procedure == old @at.procedure and @at.step == next

  @at.step = next
}

// Goes from a call to the start of its procedure, and remembers the call.
pub fn Cursor.enter_procedure(edit self) {
  proved require @book.written(@at) is some(:call(_))
  claim never panics
  claim @moves_left() < (old self).moves_left()
  claim identical(@book, old @book) and @callers == old @callers + [old @at]
  claim @book.written(old @at) is some(:call(call))
    and @at.procedure == some(call.procedure)
    and @book.procedures.get(call.procedure) is some(procedure)
    and @at.step == procedure.start

  :call(call) = @book.step(@at) else panic("the cursor isn't at a call")
  start = Place { procedure: call.procedure, step: @book.chart(call.procedure).start }
  @callers.push(@at)
  @at = start
}

// Goes from a return to the step that the latest open call names for it, and closes that call.
pub fn Cursor.return_to_caller(edit self) {
  proved require @book.written(@at) is some(:return)
  claim never panics
  claim @moves_left() < (old self).moves_left()
  claim identical(@book, old @book)
  claim (old @callers).last() is some(caller)
    and @callers + [caller] == old @callers
    and @at.procedure == caller.procedure
    and @book.written(caller) is some(:call(call))
    and call.results.get(old @at.step) == some(@at.step)

  caller = @callers.pop() else panic("a sound guide has no return")
  :call(call) = @book.step(caller) else panic("only a call is remembered")
  next = call.results.get(@at.step) else panic("a sound call handles every result")
  @at = Place { procedure: caller.procedure, step: next }
}

pub fn Cursor.bookmark(self) -> Bookmark { Bookmark { at: @at, callers: @callers } }

// Goes back to an earlier check, and reopens the calls that led to it.
pub fn Cursor.go_back_to(edit self, take bookmark: Bookmark) {
  proved require bookmark.is_in(@book)
  claim never panics
  claim identical(@book, old @book) and @position() == (old bookmark).position()

  @at = take bookmark.at
  @callers = take bookmark.callers
}

// Names the step by the calls that led to it, as in "first-test/voltage".
pub fn Cursor.path(self) -> Text { path_prefix(@callers) + @at.step }

pub fn path_prefix(callers: [Place]) -> Text { callers.map(caller => "{caller.step}/").join("") }
