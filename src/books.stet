// The guide that a job follows, with its procedures and safety steps as they were when it began.
// All of it was vetted, so a name that's missing is a bug, and panics.
import ./charts { Chart, Check, SafetyStep, Step }
import ./names { Name }

pub data Book { guide: Chart, procedures: Map<Name, Chart>, safety: Map<Name, SafetyStep> }

// A step of a procedure, or of the guide if that's none.
pub data Place { procedure: Name?, step: Name }

pub fn Book.chart(self, procedure: Name?) -> read Chart {
  name = procedure else return @guide
  @procedures.get(name) else panic("a vetted call names a procedure")
}

pub fn Book.step(self, place: Place) -> read Step {
  @chart(place.procedure).steps.get(place.step) else panic("a vetted link leads to a step")
}

pub fn Book.safety_step(self, name: Name) -> read SafetyStep {
  @safety.get(name) else panic("a vetted check names a safety step")
}

// Returns the tools that a check or its safety steps need, and that the van doesn't carry.
pub fn Book.missing_tools(self, check: Check, van: Set<Name>) -> List<Name> {
  needed = check.tools + check.safety.flat_map(name => @safety_step(name).tools)
  Set.of(needed.filter(tool => not van.has(tool))).keys()
}

// The step as the editor wrote it. Claims use this, so that they don't rely on the code's lookups.
pub spec fn Book.written(self, place: Place) -> Step? {
  name = place.procedure else return @guide.steps.get(place.step)
  (try @procedures.get(name)).steps.get(place.step)
}
