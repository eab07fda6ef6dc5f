// Weighs every remaining branch of a job by past jobs and the van's tools.
//
// There can be exponentially many ways through a guide, so they aren't tried one by one. The job's
// chance is poured in at its cursor, is split at each check, and is added up where ways meet again.
import ./books { Book, Place }
import ./branches { Branch, Count }
import ./chances { Chance }
import ./charts { Check, Ending, Outcome }
import ./cursors
import ./names { Name }
import ./positions { Position }
import ./walks { Walk }

pub data Estimate {
  repair: Chance = Chance.zero(),
  minutes_left: F64 = 0.0,  // Until the guide ends either way, or the van's tools run out.
  shown_minutes: Size = 0,  // What each way is charged for the step that's shown.
}

pub fn estimate(walk: Walk, van: Set<Name>, counts: Map<Branch, Count>) -> Estimate {
  // If each way to a repair needs a tool that the van lacks, there's no chance of one.
  claim if walk.cursor.position().is_hopeless(walk.cursor.book, van) {
    result.repair.overall == 0.0
  }

  // Each check is weighed with this van and these counts.
  claim before Forecast.pour(forecast, _, _, _, _) {
    identical(forecast.van, van) and identical(forecast.counts, counts)
  }

  cursor = walk.cursor
  safety_names = cursor.book.safety.keys()
  var forecast = Forecast { book: cursor.book, van, counts, safety_slots: slots_of(safety_names) }

  may_be_due = safety_names.map(name => not walk.safety_done.has(name))
  not_done = may_be_due.map(is_due => if is_due { 1.0 } else { 0.0 })
  start = Flow { chance: Chance.one(), not_done, may_be_due }
  arrivals: Flows = Map.of_pairs([(cursor.at.step, start)])
  var exits = forecast.pour(
    cursor.at.procedure,
    cursors.path_prefix(cursor.callers),
    arrivals,
    proof_only(cursor.callers),
  )

  // What returns from a procedure that's under way goes on in its caller.
  for depth, caller in reverse cursor.callers {
    invariant identical(forecast.book, cursor.book) and identical(forecast.van, van)
    invariant if cursor.position().is_hopeless(cursor.book, van) {
      forecast.total.repair.overall == 0.0
        and are_returns(cursor.book, procedure_at(cursor, depth), exits)
        and are_hopeless(
          cursor.book,
          van,
          cursor.callers[..depth],
          procedure_at(cursor, depth),
          exits,
        )
    }

    :call(call) = cursor.book.step(caller) else panic("only a call is remembered")
    var resumed: Flows = Map()
    pass_on(edit resumed, exits, call)
    exits = forecast.pour(
      caller.procedure,
      cursors.path_prefix(cursor.callers[..depth]),
      resumed,
      proof_only(cursor.callers[..depth]),
    )
  }

  Estimate { ..forecast.total, shown_minutes: forecast.shown_minutes(walk) }
}

fn slots_of(names: [Name]) -> Map<Name, Size> {
  var slots = Map<Name, Size>()
  for slot, name in names { slots[name] = slot }
  slots
}

// The chance of getting to a step, and for each safety step, of getting there with that not done.
// Expected times add up, so it doesn't matter which safety steps tend to be done together.
type Flow {
  chance: Chance,
  not_done: List<F64>,
  // Whether any way gets there with it not done. `not_done` can't tell, since the chance of a long
  // way can be too small for a float.
  may_be_due: List<Bool>,
}

type Flows = Map<Name, Flow>

spec fn procedure_at(cursor: cursors.Cursor, depth: Int) -> Name? {
  if cursor.callers.get(depth) is some(caller) { caller.procedure } else { cursor.at.procedure }
}

spec fn are_returns(book: Book, procedure: Name?, flows: Flows) -> Bool {
  every step: Name {
    if flows.has(step) { book.written(Place { procedure, step }) is some(:return) }
  }
}

spec fn are_hopeless(
  book: Book,
  van: Set<Name>,
  callers: [Place],
  procedure: Name?,
  flows: Flows,
) -> Bool {
  every step: Name {
    if flows.has(step) {
      Position { callers, at: Place { procedure, step } }.is_hopeless(book, van)
    }
  }
}

fn add_share(edit flows: Flows, step: Name, flow: Flow, share: F64) {
  claim every other: Name {
    other == step or identical(flows.get(other), (old flows).get(other))
  }

  edit sum = flows.get_or_insert_by(step, () => {
    Flow {
      chance: Chance.zero(),
      not_done: List.filled(flow.not_done.size, 0.0),
      may_be_due: List.filled(flow.may_be_due.size, false),
    }
  })

  sum.chance.add(flow.chance, share)
  for slot, chance in flow.not_done { sum.not_done[slot] += chance * share }
  for slot, is_due in flow.may_be_due { sum.may_be_due[slot] = sum.may_be_due[slot] or is_due }
}

fn pass_on(edit flows: Flows, exits: Flows, call: charts.Call) {
  claim every step: Name {
    if flows.has(step) {
      (old flows).has(step) or any name, _ in exits { call.results.get(name) == some(step) }
    }
  }

  for name, flow in exits {
    next = call.results.get(name) else panic("a sound call handles every result")
    add_share(edit flows, next, flow, 1.0)
  }
}

type Forecast {
  book: read Book,
  van: read Set<Name>,
  counts: read Map<Branch, Count>,
  safety_slots: Map<Name, Size>,  // Where each safety step is in a Flow's lists.
  total: Estimate = Estimate {},
}

// Carries the flows through one chart, and returns those that reach its returns.
// allow(may-not-terminate): a sound book's calls have no loops.
fn Forecast.pour(
  edit self,
  procedure: Name?,
  prefix: Str,
  take flows: Flows,
  callers: ProofOnly<List<Place>>,
) -> Flows {
  claim identical(@book, old @book) and identical(@van, old @van)
  claim are_returns(@book, procedure, result)
  claim if are_hopeless(@book, @van, callers, procedure, flows) {
    identical(@total.repair, old @total.repair)
      and are_hopeless(@book, @van, callers, procedure, result)
  }

  chart = @book.chart(procedure)
  var exits: Flows = Map()
  for id in @book.survey(procedure).order {
    invariant identical(@book, old @book) and identical(@van, old @van)
    invariant are_returns(@book, procedure, exits)
    invariant if are_hopeless(@book, @van, callers, procedure, old flows) {
      identical(@total.repair, old @total.repair)
        and are_hopeless(@book, @van, callers, procedure, flows)
        and are_hopeless(@book, @van, callers, procedure, exits)
    }

    flow = flows.swap_remove(id) else continue
    path = "{prefix}{id}"
    proof books.checks_name_safety_steps(@book, Place { procedure, step: id })
    match chart.steps.get(id) else panic("a sound book's links lead to steps") {
      :check(check) => @pour_check(path, check, flow, edit flows)
      :call(call) => {
        arrivals: Flows = Map.of_pairs([(@book.chart(call.procedure).start, flow)])
        pass_on(
          edit flows,
          @pour(
            call.procedure,
            "{path}/",
            arrivals,
            proof_only(callers + [Place { procedure, step: id }]),
          ),
          call,
        )
      }
      :return => exits[id] = flow

      // A guide may say to tow because the car isn't safe, so past jobs don't overrule that.
      :end(ending) => if ending.outcome == :repaired {
        @total.repair.add(flow.chance, @repair_rate(path))
      }
    }
  }

  exits
}

fn Forecast.pour_check(edit self, path: Str, check: Check, take flow: Flow, edit flows: Flows) {
  proved require @book.has_safety_for(check)
  claim identical(@book, old @book) and identical(@van, old @van)
  claim identical(@total.repair, old @total.repair)

  // A check that the van has no tools for takes no time, and only passes chance to its way round.
  claim if not @book.has_tools_for(check, @van) {
    identical(@total, old @total) and every step: Name {
      check.if_skipped == some(step) or identical(flows.get(step), (old flows).get(step))
    }
  }

  // Nor is it charged against a time limit. Any other check is, once.
  claim Chance.delay.calls.size == if @book.has_tools_for(check, @van) { 1 } else { 0 }

  claim if @book.has_tools_for(check, @van) {
    every step: Name {
      if flows.has(step) {
        (old flows).has(step) or any _, next in check.results { next == step }
      }
    }
  }

  if not @book.missing_tools(check, @van).is_empty() {
    // With no way round, this share of the chance ends in a tow.
    detour = check.if_skipped else return
    @undo_safety(check, edit flow)
    add_share(edit flows, detour, flow, 1.0)
    return
  }

  // Against a time limit, every way is charged for a safety step that any of them may need.
  var safety_minutes: Size = 0
  for name in check.safety {
    (slot, minutes) = (@slot(name), @book.safety_step(name).minutes)
    @total.minutes_left += flow.not_done[slot] * F64(minutes)
    if flow.may_be_due[slot] { safety_minutes += minutes }
    flow.not_done[slot] = 0.0
    flow.may_be_due[slot] = false
  }

  counts = @counts_of(path, check)
  usual = usual_minutes(check, counts)
  @total.minutes_left += flow.chance.overall * usual
  flow.chance.delay(safety_minutes + whole_minutes(usual))
  @undo_safety(check, edit flow)

  // Each result gets one job more than it has had, so one that's never been seen isn't ruled out.
  jobs = counts.sum(count => count.jobs + 1)
  for at, next in check.results.values() {
    add_share(edit flows, next, flow, F64(counts[at].jobs + 1) / F64(jobs))
  }
}

fn Forecast.shown_minutes(self, walk: Walk) -> Size {
  match (walk.instruction(@van), @book.step(walk.cursor.at)) {
    (:safety(shown), _) => @book.safety_step(shown.name).minutes
    (:check(_), :check(check)) =>
      whole_minutes(usual_minutes(check, @counts_of(walk.cursor.path(), check)))
    else => 0
  }
}

fn Forecast.undo_safety(self, check: Check, edit flow: Flow) {
  for name in check.undoes {
    slot = @slot(name)
    flow.not_done[slot] = flow.chance.overall
    flow.may_be_due[slot] = true
  }
}

// The editor's guess counts as one job.
fn usual_minutes(check: Check, counts: [Count]) -> F64 {
  seconds = check.minutes * 60 + counts.sum(count => count.seconds)
  F64(seconds) / 60.0 / F64(1 + counts.sum(count => count.timed_jobs))
}

fn whole_minutes(minutes: F64) -> Size {
  minutes.round().to_int() else panic("a check's time is limited")
}

// A repair doesn't always hold, so it goes by the outcomes, with the editor's word as one job.
fn Forecast.repair_rate(self, path: Str) -> F64 {
  repaired = @count(path, Outcome.repaired.name).jobs + 1
  F64(repaired) / F64(repaired + @count(path, Outcome.towed.name).jobs)
}

fn Forecast.counts_of(self, path: Str, check: Check) -> List<Count> {
  check.results.map((name, _) => @count(path, name))
}

fn Forecast.count(self, step: Str, name: Str) -> Count {
  @counts.get(Branch { step, result: name }) else Count {}
}

fn Forecast.slot(self, name: Name) -> Size {
  @safety_slots.get(name) else panic("a sound book has each safety step that it names")
}
