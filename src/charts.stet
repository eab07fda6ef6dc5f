// What editors write. A guide and a shared procedure are both charts: steps that lead to each other
// by name. A guide's ways through stop at an `end`, and a procedure's at a `return`.
import graph
import json { Json }
import sql { Row }
import ./names { Name }

pub const max_minutes = 240
pub type Minutes = Int where 0 <= it <= max_minutes

pub const max_time_limit = 240
pub type TimeLimit = Int where 1 <= it <= max_time_limit  // In minutes, from a job's opening.

type Title = Text where 1 <= it.char_count() <= 100
type Wording = Text where 1 <= it.char_count() <= 1_000
type Names = List<Name> where it.size <= 20

// Each result, and the step of the same chart that it leads to.
type Results = Map<Name, Name> where 1 <= it.size <= 20
type Steps = Map<Name, Step> where it.size <= 500

pub data Chart { title: Title, start: Name, steps: Steps, time_limit: TimeLimit? = none }
pub Chart is Json { null_is_none = false }

// A procedure as an editor sends it, since only a guide has a time limit.
pub data Procedure { title: Title, start: Name, steps: Steps }
pub Procedure is Json

// The name of a `return` step is the procedure's result.
pub type Step = check(Check) | call(Call) | return | end(Ending)

pub Step is Json { tag = :member("type") }

// A test or a repair that the mechanic carries out.
pub data Check {
  text: Wording,
  minutes: Minutes,  // The editor's guess, which finished jobs then outweigh.
  tools: Names = [],
  safety: Names = [],  // The safety steps that have to be done first, in this order.
  undoes: Names = [],  // The safety steps that are no longer done afterward.
  results: Results,
  if_skipped: Name? = none,  // The way round, as for a van that lacks the tools.
}

pub spec fn Check.leads_to(self, step: Name) -> Bool {
  @if_skipped == some(step) or any _, next in @results { next == step }
}

pub data Call { procedure: Name, results: Results }
pub data Ending { text: Wording, outcome: Outcome }

pub type Outcome = repaired | towed
pub Outcome is Json
pub Outcome is Row

// Safety steps are the whole club's, so one that's done in a guide is still done in a procedure.
pub data SafetyStep { text: Wording, minutes: Minutes, tools: Names = [] }
pub SafetyStep is Json

pub fn Step.successors(self) -> List<Name> {
  match self {
    :check(check) => {
      var successors = check.results.values()
      if check.if_skipped is some(detour) { successors.push(detour) }
      successors
    }
    :call(call) => call.results.values()
    :return | :end(_) => []
  }
}

// Sorts the steps so that each comes before those that it leads to, or else finds a loop.
pub fn Chart.order(self) -> graph.SortResult<Name> {
  var links = List<(Name, Name)>()
  for name, step in @steps {
    for successor in step.successors() { links.push((successor, name)) }
  }

  graph.dependency_order(@steps.keys(), links)
}

pub fn Chart.procedures_called(self) -> Set<Name> {
  var called = Set<Name>()
  for _, step in @steps {
    if step is :call(call) { called.add(call.procedure) }
  }

  called
}

pub fn Chart.safety_named(self) -> Set<Name> {
  var named = Set<Name>()
  for _, step in @steps {
    if step is :check(check) { named.extend(check.safety + check.undoes) }
  }

  named
}
