// The model's job: what each answer does, how it's timed and what's then shown. Like model.tests,
// it shares no logic with the program. Random jobs and random days both play it.
import json
import random { Rng }
import ./branches { Branch }
import ./charts { Outcome }
import ./model { Fork, Tree, World }
import ./names { Name }
import ./random_books { one_of }
import ./walks { Answer }

pub type ModelJob {
  pub readonly tree: Frozen<Tree>,     // What's left of its guide.
  pub readonly done: List<Name> = [],  // The safety steps that are done.
  pub readonly turn: Int = 1,
  pub readonly standing: List<Given> = [],
  pub readonly taken_back: List<Given> = [],
  untimed: Set<Text> = Set(),  // Each step that a `back` was sent at or returned to.
}

// A confirmation names its safety step, and a result or a skip its branch.
pub data Given { turn: Int, at: Frozen<Tree>, seconds: Int?, confirmed: Name?, branch: Branch? }

pub type Prompt = safety(Text) | check(Text) | missing_tools | end(Outcome)

pub fn ModelJob.new(tree: Frozen<Tree>) -> ModelJob { ModelJob { tree } }

pub fn ModelJob.path(self) -> Text { model.path_of(@tree) }

fn ModelJob.safety_due(self, fork: Fork) -> Name? {
  fork.check.safety.first_where(name => not @done.has(name))
}

pub fn ModelJob.prompt(self, world: World) -> Prompt {
  match @tree {
    :leaf(_, ending) => :end(ending.outcome)
    :fork(fork) => {
      if not world.has_tools(fork.check) { return :missing_tools }
      if @safety_due(fork) is some(name) { :safety(name) } else { :check(fork.check.text) }
    }
  }
}

// The mechanic sometimes skips a check, and otherwise borrows any tool that's missing.
pub fn ModelJob.random_answer(self, edit rng: Rng) -> Answer {
  :fork(fork) = @tree else panic("an ending has no answers")
  if fork.detour is not none and rng.below(5) == 0 { return :skip }
  if @safety_due(fork) is some(name) { return :safety(name) }
  :result(one_of(edit rng, fork.ways.keys()))
}

pub fn json_of(answer: Answer) -> Text {
  match answer {
    :safety(name) => json.object().put("safety", name).finish()
    :result(name) => json.object().put("result", name).finish()
    :skip => `"skip"`
    :back => `"back"`
  }
}

// Takes an answer that's allowed here. `gap` is the seconds since the turn before.
pub fn ModelJob.record(edit self, answer: Answer, minutes: Int? = none, gap: Int = 0) {
  var given = Given { turn: @turn, at: @tree, seconds: none, confirmed: none, branch: none }
  @turn += 1
  match answer {
    :safety(name) => {
      given.confirmed = name
      @done.push(name)
    }
    :result(name) => given.branch = @leave_check(name)
    :skip => given.branch = @leave_check(none)
    :back => return @go_back()
  }

  if minutes is some(reported) {
    given.seconds = reported * 60
  } else if gap <= 14_400 and (given.branch is none or @can_time(given.at, gap)) {
    given.seconds = gap
  }

  @standing.push(given)
}

// It goes by this result, or else by the way round.
fn ModelJob.leave_check(edit self, found: Name?) -> Branch {
  :fork(fork) = copy @tree else panic("it's at a check")
  @done.retain(name => not fork.check.undoes.has(name))
  if found is some(name) {
    @tree = fork.ways.get(name) else panic("the check has that result")
    Branch { step: fork.path, result: name }
  } else {
    @tree = fork.detour else panic("the check has a way round")
    Branch { step: fork.path, result: "(skipped)" }
  }
}

fn ModelJob.can_time(self, at: Frozen<Tree>, gap: Int) -> Bool {
  :fork(fork) = at else panic("it's a check")
  not (gap < 5 or gap > 180 * fork.check.minutes + 600 or @untimed.has(fork.path))
}

fn ModelJob.go_back(edit self) {
  given = @standing.pop() else panic("an answer stands")
  for place in [@tree, given.at] { @untimed.add(model.path_of(place)) }

  // A check that could be shown may have been begun.
  if @tree is :fork(fork) and @safety_due(fork) is none {
    @done.retain(name => not fork.check.undoes.has(name))
  }

  @done.retain(name => name != given.confirmed)
  @tree = given.at
  @taken_back.push(given)
}

// Each branch that it would count on if it were finished now, with its timing.
pub fn ModelJob.branches_taken(self, outcome: Str) -> List<(Branch, Int?)> {
  var taken = @standing.filter_map(given => given.branch.map(branch => (branch, given.seconds)))
  if @tree is :leaf(step, _) { taken.push((Branch { step, result: outcome }, none)) }
  taken
}
