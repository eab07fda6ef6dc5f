// Plays random jobs on random guides, and compares each turn with the model.
import random { Rng }
import ./branches { Branch, Count }
import ./chances { Chance }
import ./charts { Call, Chart, Check, Ending, SafetyStep, Step }
import ./estimates
import ./model { TimedWay, Tree, World }
import ./names { Name }
import ./random_books { Draft, one_of, random_book, tools }
import ./vetting { Flaw, Library }
import ./walks { Walk }

fn add_random_counts(edit rng: Rng, tree: Frozen<Tree>, edit counts: Map<Branch, Count>) {
  step = match tree {
    :leaf(path, _) => path
    :fork(fork) => fork.path
  }

  if counts.has(Branch { step, result: "(skipped)" }) { return }
  for name in ["(skipped)", "yes", "no", "repaired", "towed"] {
    jobs = rng.below(6)
    timed_jobs = rng.below(jobs + 1)
    counts[Branch { step, result: name }] = Count {
      jobs,
      timed_jobs,
      seconds: timed_jobs * rng.below(900),
    }
  }

  if tree is :fork(fork) {
    for _, way in fork.ways { add_random_counts(edit rng, way, edit counts) }
  }
}

fn vet(book: Draft) {
  guides = Map.of_pairs<Name, Chart>([("guide", book.guide)])
  vetting.vet(Library { guides, procedures: book.procedures, safety: book.safety })
}

fn compare_in_time(repair: Chance, ways: [TimedWay]) {
  for left, chance in repair.within {
    expect (chance - model.chance_in_time(ways, left)).abs() < 1e-9

    // It never counts on a way that the mechanic couldn't finish.
    expect chance < ways.sum(way => if way.needed <= left { way.chance } else { 0.0 }) + 1e-9

    // These are exact, since the least difference could show as another percentage.
    expect chance <= (repair.within.get(left + 1) else repair.overall)
    if ways.all(way => way.chance == 0.0 or way.charged <= left) { expect chance == repair.overall }
  }
}

fn play(edit rng: Rng, draft: Draft) {
  book = draft.bound() else panic("a vetted book is sound")
  var tree = model.write_out(book), done = List<Name>(), walk = Walk(book)
  var world = World { book, van: Set.of(tools.filter(_ => rng.below(5) > 0)), counts: Map() }
  add_random_counts(edit rng, tree, edit world.counts)

  // Where each answer that stands was given, and any safety step that it confirmed.
  var standing = List<(Frozen<Tree>, Name?)>()
  loop {
    if standing.is_empty() { expect walk.record(:back) fails :nothing_to_take_back }
    while rng.below(4) == 0 and standing.pop() is some((earlier, confirmed)) {
      walk.record(:back)
      done = model.done_after_back(tree, done, confirmed)
      tree = earlier
    }

    (chance, minutes) = world.outlook(tree, done)
    estimate = estimates.estimate(walk, world.van, world.counts)
    expect (estimate.repair.overall - chance).abs() < 1e-9
    expect (estimate.minutes_left - minutes).abs() < 1e-9
    compare_in_time(estimate.repair, world.timed_ways(tree, done))

    told = walk.instruction(world.van)
    fork = match copy tree {
      :fork(fork) => fork
      :leaf(path, ending) => {
        expect walk.cursor.path() == path and told is :end(end) and end.expected == ending.outcome
        return
      }
    }

    expect walk.cursor.path() == fork.path
    due = fork.check.safety.first_where(name => not done.has(name))
    if not world.has_tools(fork.check) {
      expect told is :missing_tools(_)
    } else if due is some(name) {
      expect told is :safety(step) and step.name == name
    } else {
      expect told is :check(shown) and shown.text == fork.check.text
    }

    // The mechanic sometimes skips a check, and otherwise borrows any tool that's missing.
    if fork.detour is some(detour) and rng.below(5) == 0 {
      walk.record(:skip)
      standing.push((tree, none))
      tree = detour
    } else if due is some(name) {
      expect walk.record(:result("yes")) fails :safety_first
      walk.record(:safety(name))
      standing.push((tree, name))
      done.push(name)
      continue
    } else {
      name = one_of(edit rng, fork.ways.keys())
      walk.record(:result(name))
      standing.push((tree, none))
      tree = fork.ways.get(name) else panic("it's one of the keys")
    }

    done.retain(name => not fork.check.undoes.has(name))
  }
}

test "a job's steps and estimates agree with the model" (seed: u32) {
  var rng = random.new(seed)
  book = random_book(edit rng)
  vet(book)
  play(edit rng, book)
}

// Writing out a guide follows every way through it, and panics at one that leads nowhere.
test "a guide that's damaged at random is either refused, or can be played to its end" (seed: u32) {
  var rng = random.new(seed), book = random_book(edit rng)
  names: List<Name> = ["a", "b", "c", "yes", "no", "fixed", "inner", "outer"]
  name = one_of(edit rng, names)
  edit chart = match rng.below(3) {
    0 => book.guide
    1 => book.procedures.get("inner") else panic("every book has it")
    else => book.procedures.get("outer") else panic("every book has it")
  }

  edit step =
    chart.steps.get(one_of(edit rng, chart.steps.keys())) else panic("it's one of the keys")
  match (rng.below(3), edit step) {
    (0, :check(check)) => check.results["yes"] = name
    (1, :check(check)) => check.if_skipped = name
    (0, :call(call)) => call.procedure = name
    (1, :call(call)) => call.results = Map.of_pairs([("yes", name)])
    (_, :back) => step = :end(Ending { text: "Stop", outcome: :towed })
    else => step = :back
  }

  vet(book) catch Flaw(flaw) {
    // A step that nothing leads to is the one flaw here that traps nobody.
    expect flaw.problem == :unreachable_step or book.bound() is none
    return
  }

  play(edit rng, book)
}
