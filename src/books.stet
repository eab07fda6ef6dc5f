// The guide that a job follows, with its procedures and safety steps as they were when it began.
// All of it was vetted, so a name that's missing is a bug, and panics.
import ./charts { Chart, SafetyStep, Step }
import ./names { Name }

pub data Book { guide: Chart, procedures: Map<Name, Chart>, safety: Map<Name, SafetyStep> }

// A step of a procedure, or of the guide if that's none.
pub data Place { procedure: Name?, step: Name }

pub fn Book.chart(self, procedure: Name?) -> read Chart {
  name = procedure else return @guide
  @procedures.get(name) else panic("a vetted call names a procedure")
}

pub fn Book.step(self, place: Place) -> read Step {
  @chart(place.procedure).steps.get(place.step) else panic("a vetted link leads to a step")
}

// The step as the editor wrote it. Claims use this, so that they don't rely on the code's lookups.
pub spec fn Book.written(self, place: Place) -> Step? {
  name = place.procedure else return @guide.steps.get(place.step)
  (try @procedures.get(name)).steps.get(place.step)
}
