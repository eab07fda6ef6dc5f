// Shows that nobody can get stuck in a chart. Vetting finds a chart's flaws and explains them, but
// the proofs rest on the short test here, which each book has to pass before a job walks it.
import graph
import ./charts { Chart, SafetyStep, Step }
import ./names { Name }

// Measuring isn't proved, since a survey only counts if it passes the test.
pub data Survey {
  order: List<Name> = [],              // Each step comes before those that it leads to.
  distances: Map<Name, Size> = Map(),  // The most moves from each step to the end of the chart.
  length: Size = 0,                    // The most moves from a call of the chart to its return.
}

pub type Surveys = Map<Name, Survey>

pub fn Survey.distance(self, step: Name) -> Size { @distances.get(step) else 0 }

// What a chart may use, with a survey of each procedure.
pub data Shelf {
  procedures: read Map<Name, Chart>,
  safety: read Map<Name, SafetyStep>,
  surveys: read Surveys,
}

// ## The test

pub fn Shelf.is_sound(self) -> Bool {
  every name, procedure in @procedures {
    @surveys.get(name) is some(survey) and @is_sound_chart(procedure, survey, is_guide: false)
  }
}

pub fn Shelf.is_sound_chart(self, chart: Chart, survey: Survey, is_guide: Bool) -> Bool {
  leads_to(chart, survey, chart.start, survey.length) and every id, step in chart.steps {
    @is_sound_step(chart, survey, step, survey.distance(id), is_guide)
  }
}

fn Shelf.is_sound_step(
  self,
  chart: Chart,
  survey: Survey,
  step: Step,
  distance: Size,
  is_guide: Bool,
) -> Bool {
  match step {
    :check(check) => check.safety.all(name => @safety.has(name))
      and check.undoes.all(name => @safety.has(name))
      and (every _, next in check.results { leads_to(chart, survey, next, distance) })
      and (check.if_skipped.map(next => leads_to(chart, survey, next, distance)) else true)
    :call(call) => @procedures.get(call.procedure) is some(procedure)
      and @surveys.get(call.procedure) is some(called)
      and called.length < distance
      and (every id, exit in procedure.steps { exit is not :return or call.results.has(id) })
      and (every _, next in call.results {
        leads_to(chart, survey, next, distance - called.length)
      })
    :return => not is_guide
    :end(_) => is_guide
  }
}

// The step is there, and it's nearer to the end than this.
fn leads_to(chart: Chart, survey: Survey, step: Name, distance: Int) -> Bool {
  chart.steps.has(step) and survey.distance(step) < distance
}

// ## Measuring

pub fn of_procedures(procedures: Map<Name, Chart>) -> Surveys {
  var calls = List<(Name, Name)>()
  for name, procedure in procedures {
    for called in procedure.procedures_called() { calls.push((name, called)) }
  }

  var surveys: Surveys = Map()
  :sorted(order) = graph.dependency_order(procedures.keys(), calls) else return surveys
  for name in order {
    if procedures.get(name) is some(procedure) { surveys[name] = of_chart(procedure, surveys) }
  }

  surveys
}

pub fn of_chart(chart: Chart, procedures: Surveys) -> Survey {
  var survey = Survey {}
  for id, _ in chart.steps { _ = survey.measure(chart, id, procedures) }
  survey.order.reverse()
  survey.length = 1 + survey.distance(chart.start)
  survey
}

// allow(may-not-terminate): each step is marked before the ones that it leads to are measured.
fn Survey.measure(edit self, chart: Chart, id: Name, procedures: Surveys) -> Size {
  if @distances.get(id) is some(distance) { return distance }
  step = chart.steps.get(id) else return 0
  @distances[id] = 0

  var distance: Size = 0
  for next in step.successors() {
    distance = max(distance, 1 + @measure(chart, next, procedures))
  }

  if step is :call(call) { distance += procedures.get(call.procedure)?.length else 0 }
  @distances[id] = distance
  @order.push(id)
  distance
}
