// The guide that a job follows, with its procedures and safety steps as they were when it began.
import ./charts { Chart, Check, SafetyStep, Step }
import ./names { Name }
import ./surveys { Shelf, Survey, Surveys }

pub type Book {
  pub readonly guide: Chart,
  pub readonly procedures: Map<Name, Chart>,
  pub readonly safety: Map<Name, SafetyStep>,
  pub readonly guide_survey: Survey,
  pub readonly surveys: Surveys,
}
  // Every name in it is there, and every link leads nearer to an end.
  claim Shelf { procedures: @procedures, safety: @safety, surveys: @surveys }.is_sound()
  claim Shelf { procedures: @procedures, safety: @safety, surveys: @surveys }.is_sound_chart(
    @guide,
    @guide_survey,
    is_guide: true,
  )

// Returns none if a mechanic could get stuck in it.
pub fn Book.of(
  take guide: Chart,
  take procedures: Map<Name, Chart>,
  take safety: Map<Name, SafetyStep>,
) -> Book? {
  claim if result is some(book) {
    identical(book.guide, guide)
      and identical(book.procedures, procedures)
      and identical(book.safety, safety)
  }

  of_procedures = surveys.of_procedures(procedures)
  guide_survey = surveys.of_chart(guide, of_procedures)
  shelf = Shelf { procedures, safety, surveys: of_procedures }
  if not shelf.is_sound() or not shelf.is_sound_chart(guide, guide_survey, is_guide: true) {
    return none
  }

  Book { guide, procedures, safety, guide_survey, surveys: of_procedures }
}

// A step of a procedure, or of the guide if that's none.
pub data Place { procedure: Name?, step: Name }

pub fn Book.chart(self, procedure: Name?) -> read Chart {
  name = procedure else return @guide
  @procedures.get(name) else panic("a sound book has each procedure that it calls")
}

pub fn Book.survey(self, procedure: Name?) -> read Survey {
  name = procedure else return @guide_survey
  @surveys.get(name) else panic("a sound book has a survey of each procedure")
}

pub fn Book.step(self, place: Place) -> read Step {
  @chart(place.procedure).steps.get(place.step) else panic("a sound book's links lead to steps")
}

pub fn Book.safety_step(self, name: Name) -> read SafetyStep {
  @safety.get(name) else panic("a sound book has each safety step that it names")
}

// Returns the tools that a check or its safety steps need, and that the van doesn't carry.
pub fn Book.missing_tools(self, check: Check, van: Set<Name>) -> List<Name> {
  proved require @has_safety_for(check)
  claim never panics
  claim result.is_empty() == @has_tools_for(check, van)
  claim every tool: Name {
    result.has(tool) == (@needs(check, tool) and not van.has(tool))
  }

  var missing = Set.of(check.tools.filter(tool => not van.has(tool)))
  for at, name in check.safety {
    invariant every tool: Name {
      missing.has(tool)
        == (not van.has(tool)
          and (check.tools.has(tool) or @is_safety_tool(check.safety[..at], tool)))
    }

    missing.extend(@safety_step(name).tools.filter(tool => not van.has(tool)))
  }

  tools = missing.keys()
  prove if tools.first() is some(tool) { @needs(check, tool) and not van.has(tool) }
  tools
}

// The step as the editor wrote it. Claims use this, so that they don't rely on the code's lookups.
pub spec fn Book.written(self, place: Place) -> Step? {
  name = place.procedure else return @guide.steps.get(place.step)
  (try @procedures.get(name)).steps.get(place.step)
}

// Each safety step that the check needs or undoes is in the book.
pub spec fn Book.has_safety_for(self, check: Check) -> Bool {
  (every name in check.safety { @safety.has(name) })
    and every name in check.undoes { @safety.has(name) }
}

pub proof fn checks_name_safety_steps(book: Book, place: Place) {
  claim if book.written(place) is some(:check(check)) { book.has_safety_for(check) }
}

pub spec fn Book.needs(self, check: Check, tool: Name) -> Bool {
  check.tools.has(tool) or @is_safety_tool(check.safety, tool)
}

spec fn Book.is_safety_tool(self, safety: [Name], tool: Name) -> Bool {
  any name in safety { @safety.get(name) is some(step) and step.tools.has(tool) }
}

pub spec fn Book.has_tools_for(self, check: Check, van: Set<Name>) -> Bool {
  every tool: Name {
    if @needs(check, tool) { van.has(tool) }
  }
}

pub spec fn Book.distance(self, place: Place) -> Int {
  claim result >= 0

  name = place.procedure else return @guide_survey.distance(place.step)
  if @surveys.get(name) is some(survey) { survey.distance(place.step) } else { 0 }
}

// What's left of a call's distance once its procedure has been gone through.
pub spec fn Book.distance_after_call(self, place: Place) -> Int {
  claim result >= 0

  some(:call(call)) = @written(place) else return 0
  called = @surveys.get(call.procedure) else return 0
  max(@distance(place) - called.length, 0)
}
