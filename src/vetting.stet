// Finds what would leave a mechanic stuck in a guide, so that it's never published.
import ./charts { Call, Chart, SafetyStep }
import ./names { Name }
import ./surveys { Shelf }

// These two limit the work in a request. A procedure's steps count again for each call of it.
pub const max_steps_in_full = 2_000
pub const max_nesting = 8

// Some guides and procedures, with everything that they use.
pub data Library {
  guides: Map<Name, Chart> = Map(),
  procedures: Map<Name, Chart> = Map(),
  safety: Map<Name, SafetyStep> = Map(),
}

pub table Problem     | explanation: Literal {
  unknown_step        | "a link leads to a step that isn't there"
  unreachable_step    | "nothing leads to a step"
  step_loop           | "a step leads back to itself"
  end_in_procedure    | "a procedure has to return to its caller, and can't end the job"
  return_in_guide     | "a guide has no caller to return to"
  unknown_safety_step | "a check names a safety step that isn't published"
  unknown_procedure   | "a call names a procedure that isn't published"
  unhandled_result    | "a call doesn't say where one of its procedure's results leads"
  call_loop           | "a procedure calls itself, directly or through others"
  too_deep            | "calls are nested too deeply"
  too_long            | "there are too many steps, once each call is written out"
}

// `name` is the step, the procedure or the result that the problem is about.
pub data Flaw { problem: Problem, chart: Name, step: Name? = none, name: Name? = none }

// Fails with the first Flaw in any of the library's guides and procedures.
pub fn vet(library: Library) {
  claim if succeeds { library.is_sound() }

  var vetter = Vetter { library }
  for name, procedure in library.procedures { _ = vetter.vet_procedure(name, procedure) }
  for name, guide in library.guides { _ = vetter.vet_chart(name, guide, is_guide: true) }
  if not library.is_sound() { panic("vetting missed a flaw") }
}

// Whether each guide would pass the test that a job's book has to.
pub fn Library.is_sound(self) -> Bool {
  of_procedures = surveys.of_procedures(@procedures)
  shelf = Shelf { procedures: @procedures, safety: @safety, surveys: of_procedures }
  shelf.is_sound()
    and @guides.all(
      (_, guide) => shelf.is_sound_chart(
        guide,
        surveys.of_chart(guide, of_procedures),
        is_guide: true,
      )
    )
}

// What a caller needs to know of a chart that has no flaws.
data Outline { steps_in_full: Int, nesting: Int = 0, results: List<Name> = [] }

type Vetter {
  library: read Library,
  vetted: Map<Name, Outline> = Map(),
  under_way: List<Name> = [],  // The procedures that are being vetted, outermost first.
}

// allow(may-not-terminate): `under_way` grows with each level, and is limited by max_nesting.
fn Vetter.vet_procedure(edit self, name: Name, procedure: Chart) -> Outline {
  if @vetted.get(name) is some(outline) { return outline }
  if @under_way.has(name) { fail Flaw { problem: :call_loop, chart: name } }
  if @under_way.size > max_nesting { fail Flaw { problem: :too_deep, chart: @under_way[0] } }

  @under_way.push(name)
  outline = @vet_chart(name, procedure, is_guide: false)
  _ = @under_way.pop()
  @vetted[name] = outline
  outline
}

fn Vetter.vet_chart(edit self, name: Name, chart: Chart, is_guide: Bool) -> Outline {
  vet_links(name, chart)

  var outline = Outline { steps_in_full: chart.steps.size }
  for id, step in chart.steps {
    match step {
      :check(check) => for safety in check.safety + check.undoes {
        if not @library.safety.has(safety) {
          fail Flaw { problem: :unknown_safety_step, chart: name, step: id, name: safety }
        }
      }
      :call(call) => {
        called = @vet_call(name, id, call)
        outline.steps_in_full += called.steps_in_full
        outline.nesting = max(outline.nesting, called.nesting + 1)
      }
      :return => {
        if is_guide {
          fail Flaw { problem: :return_in_guide, chart: name, step: id }
        }

        outline.results.push(id)
      }
      :end(_) => if not is_guide {
        fail Flaw { problem: :end_in_procedure, chart: name, step: id }
      }
    }
  }

  if outline.nesting > max_nesting { fail Flaw { problem: :too_deep, chart: name } }
  if outline.steps_in_full > max_steps_in_full { fail Flaw { problem: :too_long, chart: name } }
  outline
}

// A call may list results that its procedure doesn't have. That's how a procedure in use gains one:
// its callers are published first.
fn Vetter.vet_call(edit self, chart: Name, step: Name, call: Call) -> Outline {
  procedure = @library.procedures.get(call.procedure)
    else fail Flaw { problem: :unknown_procedure, chart, step, name: call.procedure }
  called = @vet_procedure(call.procedure, procedure)
  if called.results.first_where(name => not call.results.has(name)) is some(name) {
    fail Flaw { problem: :unhandled_result, chart, step, name }
  }

  called
}

fn vet_links(name: Name, chart: Chart) {
  if not chart.steps.has(chart.start) {
    fail Flaw { problem: :unknown_step, chart: name, name: chart.start }
  }

  var reached = Set.of([chart.start])
  for id, step in chart.steps {
    for successor in step.successors() {
      if not chart.steps.has(successor) {
        fail Flaw { problem: :unknown_step, chart: name, step: id, name: successor }
      }

      reached.add(successor)
    }
  }

  if chart.order() is :cycle(steps) {
    fail Flaw { problem: :step_loop, chart: name, step: steps[0] }
  }

  // With no loops, every step can be reached from the start if something leads to each.
  for id, _ in chart.steps {
    if not reached.has(id) {
      fail Flaw { problem: :unreachable_step, chart: name, step: id }
    }
  }
}
