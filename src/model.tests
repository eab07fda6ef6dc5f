// A slow, plain version of an estimate, which shares no logic with the program. It writes a guide
// out as a tree, with a copy of a procedure in place of each call, and tries every way through it.
import ./books { Book }
import ./branches { Branch, Count }
import ./charts { Chart, Check, Ending }
import ./names { Name }

pub type Tree = fork(Fork) | leaf(Text, Ending)
pub data Fork { path: Text, check: Check, ways: Map<Name, Frozen<Tree>>, detour: Frozen<Tree>? }

pub fn write_out(book: Book) -> Frozen<Tree> {
  tree_from(book, book.guide, book.guide.start, "", Map())
}

// `afterward` has what follows each of this chart's returns.
fn tree_from(
  book: Book,
  chart: Chart,
  id: Name,
  prefix: Str,
  afterward: Map<Name, Frozen<Tree>>,
) -> Frozen<Tree> {
  path = "{prefix}{id}"
  match chart.steps.get(id) else panic("no such step") {
    :end(ending) => Frozen.of(Tree.leaf(path, ending))
    :return => afterward.get(id) else panic("nowhere to return to")
    :call(call) => {
      var ways = Map<Name, Frozen<Tree>>()
      for name, next in call.results {
        ways[name] = tree_from(book, chart, next, prefix, afterward)
      }

      called = book.procedures.get(call.procedure) else panic("no such procedure")
      tree_from(book, called, called.start, "{path}/", ways)
    }
    :check(check) => {
      var ways = Map<Name, Frozen<Tree>>()
      for name, next in check.results {
        ways[name] = tree_from(book, chart, next, prefix, afterward)
      }

      detour = check.if_skipped.map(next => tree_from(book, chart, next, prefix, afterward))
      Frozen.of(Tree.fork(Fork { path, check, ways, detour }))
    }
  }
}

pub fn path_of(tree: Frozen<Tree>) -> Text {
  match tree {
    :leaf(path, _) => path
    :fork(fork) => fork.path
  }
}

pub data World { book: Book, van: Set<Name>, counts: Map<Branch, Count> }

fn World.safety_step(self, name: Name) -> read charts.SafetyStep {
  @book.safety.get(name) else panic("no such safety step")
}

pub fn World.has_tools(self, check: Check) -> Bool {
  check.tools.all(tool => @van.has(tool))
    and check.safety.all(name => @safety_step(name).tools.all(tool => @van.has(tool)))
}

fn World.past(self, step: Str, name: Str) -> Count {
  @counts.get(Branch { step, result: name }) else Count {}
}

// Returns the chance of a repair and the expected minutes, from here on.
pub fn World.outlook(self, tree: Frozen<Tree>, done: [Name]) -> (F64, F64) {
  match tree {
    :leaf(path, ending) => {
      (held, failed) = (F64(@past(path, "repaired").jobs), F64(@past(path, "towed").jobs))
      (if ending.outcome == :repaired { (held + 1.0) / (held + failed + 1.0) } else { 0.0 }, 0.0)
    }
    :fork(fork) => {
      check = fork.check
      if not @has_tools(check) {
        detour = fork.detour else return (0.0, 0.0)
        return @outlook(detour, done.filter(name => not check.undoes.has(name)))
      }

      var chance = 0.0, minutes = 0.0, now_done = copy done
      for name in check.safety {
        if now_done.has(name) { continue }
        minutes += F64(@safety_step(name).minutes)
        now_done.push(name)
      }

      var jobs = 0.0, timings = 1.0, timed_minutes = F64(check.minutes)
      for name, _ in fork.ways {
        past = @past(fork.path, name)
        jobs += F64(past.jobs) + 1.0
        timings += F64(past.timed_jobs)
        timed_minutes += F64(past.seconds) / 60.0
      }

      minutes += timed_minutes / timings
      for name, way in fork.ways {
        odds = (F64(@past(fork.path, name).jobs) + 1.0) / jobs
        later = @outlook(way, now_done.filter(safety => not check.undoes.has(safety)))
        chance += odds * later.0
        minutes += odds * later.1
      }

      (chance, minutes)
    }
  }
}

// One way from here to an ending, or to a check that the van can't get past.
data Way { chance: F64 = 1.0, visits: List<Visit> = [] }

// A check that's carried out, with the safety steps that were done on getting to it.
data Visit { path: Text, usual_minutes: Int, safety: List<Name>, done: List<Name> }

fn World.usual_minutes(self, fork: Fork) -> Int {
  past = fork.ways.map((name, _) => @past(fork.path, name))
  seconds = fork.check.minutes * 60 + past.sum(count => count.seconds)
  timings = 1 + past.sum(count => count.timed_jobs)
  (seconds + 30 * timings) / (60 * timings)
}

// A way's `chance` is that of taking it and ending in a repair.
fn World.add_ways(self, tree: Frozen<Tree>, done: [Name], so_far: Way, edit ways: List<Way>) {
  :fork(fork) =
    tree else return ways.push(Way { ..so_far, chance: so_far.chance * @outlook(tree, done).0 })

  check = fork.check
  if not @has_tools(check) {
    detour = fork.detour else return ways.push(Way { ..so_far, chance: 0.0 })
    return @add_ways(detour, done.filter(name => not check.undoes.has(name)), so_far, edit ways)
  }

  past = fork.ways.map((name, _) => @past(fork.path, name))
  visit = Visit {
    path: fork.path,
    usual_minutes: @usual_minutes(fork),
    safety: Set.of(check.safety).keys(),
    done,
  }

  now_done = (check.safety + done).filter(name => not check.undoes.has(name))
  for name, next in fork.ways {
    odds = F64(@past(fork.path, name).jobs + 1) / F64(past.sum(count => count.jobs + 1))
    longer = Way { chance: so_far.chance * odds, visits: so_far.visits + [visit] }
    @add_ways(next, now_done, longer, edit ways)
  }
}

// `charged` is a way's time against a limit. `needed` is what a mechanic who took it would spend.
pub data TimedWay { chance: F64, charged: Int, needed: Int }

pub fn World.timed_ways(self, tree: Frozen<Tree>, done: [Name]) -> List<TimedWay> {
  var ways = List<Way>(), unsure = Set<(Text, Name)>()
  @add_ways(tree, done, Way {}, edit ways)
  for visit in ways.flat_map(way => way.visits) {
    for name in visit.safety {
      if not visit.done.has(name) { unsure.add((visit.path, name)) }
    }
  }

  ways.map(way => {
    var timed = TimedWay { chance: way.chance, charged: 0, needed: 0 }
    for visit in way.visits {
      timed.charged += visit.usual_minutes
      timed.needed += visit.usual_minutes
      for name in visit.safety {
        if unsure.has((visit.path, name)) { timed.charged += @safety_step(name).minutes }
        if not visit.done.has(name) { timed.needed += @safety_step(name).minutes }
      }
    }

    timed
  })
}

// The whole minutes of the check or safety step that's shown here, or 0 if there's none.
pub fn World.shown_minutes(self, tree: Frozen<Tree>, done: [Name]) -> Int {
  :fork(fork) = tree else return 0
  if not @has_tools(fork.check) { return 0 }
  due = fork.check.safety.first_where(name => not done.has(name)) else return @usual_minutes(fork)
  @safety_step(due).minutes
}

// Each way begins with the step that's shown, which has been under way for `spent` minutes.
pub fn after_spending(ways: [TimedWay], shown_minutes: Int, spent: Int) -> List<TimedWay> {
  still_charged = if shown_minutes == 0 { 0 } else { max(shown_minutes - spent, 1) }
  ways.map(way => TimedWay { ..way, charged: way.charged - shown_minutes + still_charged })
}

pub fn chance_in_time(ways: [TimedWay], minutes: Int) -> F64 {
  ways.sum(way => if way.charged <= minutes { way.chance } else { 0.0 })
}

// Adds each branch whose count could bear on the outlook from here.
pub fn add_branches(tree: Frozen<Tree>, edit found: Set<Branch>) {
  match tree {
    :leaf(step, _) => for name in ["repaired", "towed"] { found.add(Branch { step, result: name }) }
    :fork(fork) => {
      if found.has(Branch { step: fork.path, result: "yes" }) { return }
      for name, way in fork.ways {
        found.add(Branch { step: fork.path, result: name })
        add_branches(way, edit found)
      }

      if fork.detour is some(detour) { add_branches(detour, edit found) }
    }
  }
}
