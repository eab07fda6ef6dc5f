// The guide that a job follows, with its procedures and safety steps as they were when it began.
// All of it was vetted, so a name that's missing is a bug, and panics.
import ./charts { Chart, Check, SafetyStep, Step }
import ./names { Name }

pub data Book { guide: Chart, procedures: Map<Name, Chart>, safety: Map<Name, SafetyStep> }

// A step of a procedure, or of the guide if that's none.
pub data Place { procedure: Name?, step: Name }

pub fn Book.chart(self, procedure: Name?) -> read Chart {
  name = procedure else return @guide
  @procedures.get(name) else panic("a vetted call names a procedure")
}

pub fn Book.step(self, place: Place) -> read Step {
  @chart(place.procedure).steps.get(place.step) else panic("a vetted link leads to a step")
}

pub fn Book.safety_step(self, name: Name) -> read SafetyStep {
  @safety.get(name) else panic("a vetted check names a safety step")
}

// Returns the tools that a check or its safety steps need, and that the van doesn't carry.
pub fn Book.missing_tools(self, check: Check, van: Set<Name>) -> List<Name> {
  claim result.is_empty() == @has_tools_for(check, van)
  claim every tool: Name {
    result.has(tool) == (@needs(check, tool) and not van.has(tool))
  }

  var missing = Set.of(check.tools.filter(tool => not van.has(tool)))
  for at, name in check.safety {
    invariant every tool: Name {
      missing.has(tool)
        == (not van.has(tool)
          and (check.tools.has(tool) or @is_safety_tool(check.safety[..at], tool)))
    }

    missing.extend(@safety_step(name).tools.filter(tool => not van.has(tool)))
  }

  tools = missing.keys()
  prove if tools.first() is some(tool) { @needs(check, tool) and not van.has(tool) }
  tools
}

// The step as the editor wrote it. Claims use this, so that they don't rely on the code's lookups.
pub spec fn Book.written(self, place: Place) -> Step? {
  name = place.procedure else return @guide.steps.get(place.step)
  (try @procedures.get(name)).steps.get(place.step)
}

pub spec fn Book.needs(self, check: Check, tool: Name) -> Bool {
  check.tools.has(tool) or @is_safety_tool(check.safety, tool)
}

spec fn Book.is_safety_tool(self, safety: [Name], tool: Name) -> Bool {
  any name in safety { @safety.get(name) is some(step) and step.tools.has(tool) }
}

pub spec fn Book.has_tools_for(self, check: Check, van: Set<Name>) -> Bool {
  every tool: Name {
    if @needs(check, tool) { van.has(tool) }
  }
}
