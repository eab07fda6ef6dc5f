// Plays random jobs on random guides, and compares each turn with the model.
import random { Rng }
import ./branches { Branch, Count }
import ./chances { Chance }
import ./charts { Call, Chart, Check, Ending, SafetyStep, Step }
import ./estimates
import ./model { TimedWay, Tree, World }
import ./model_jobs { ModelJob, Prompt }
import ./names { Name }
import ./random_books { Draft, one_of, random_book, tools }
import ./vetting { Flaw, Library }
import ./walks { Instruction, Walk }

fn add_random_counts(edit rng: Rng, tree: Frozen<Tree>, edit counts: Map<Branch, Count>) {
  step = model.path_of(tree)
  if counts.has(Branch { step, result: "(skipped)" }) { return }
  for name in ["(skipped)", "yes", "no", "repaired", "towed"] {
    jobs = rng.below(6)
    timed_jobs = rng.below(jobs + 1)
    counts[Branch { step, result: name }] = Count {
      jobs,
      timed_jobs,
      seconds: timed_jobs * rng.below(900),
    }
  }

  if tree is :fork(fork) {
    for _, way in fork.ways { add_random_counts(edit rng, way, edit counts) }
  }
}

fn vet(book: Draft) {
  guides = Map.of_pairs<Name, Chart>([("guide", book.guide)])
  vetting.vet(Library { guides, procedures: book.procedures, safety: book.safety })
}

fn compare_in_time(repair: Chance, ways: [TimedWay]) {
  for left, chance in repair.within {
    expect (chance - model.chance_in_time(ways, left)).abs() < 1e-9

    // It never counts on a way that the mechanic couldn't finish.
    expect chance < ways.sum(way => if way.needed <= left { way.chance } else { 0.0 }) + 1e-9

    // These are exact, since the least difference could show as another percentage.
    expect chance <= (repair.within.get(left + 1) else repair.overall)
    if ways.all(way => way.chance == 0.0 or way.charged <= left) { expect chance == repair.overall }
  }
}

fn prompt_of(instruction: Instruction) -> Prompt {
  match instruction {
    :safety(step) => :safety(step.name)
    :check(check) => :check(check.text)
    :missing_tools(_) => :missing_tools
    :end(ending) => :end(ending.expected)
  }
}

fn play(edit rng: Rng, draft: Draft) {
  book = draft.bound() else panic("a vetted book is sound")
  var job = ModelJob(model.write_out(book)), walk = Walk(book)
  var world = World { book, van: Set.of(tools.filter(_ => rng.below(5) > 0)), counts: Map() }
  add_random_counts(edit rng, job.tree, edit world.counts)

  loop {
    if job.standing.is_empty() { expect walk.record(:back) fails :nothing_to_take_back }
    while rng.below(4) == 0 and not job.standing.is_empty() {
      walk.record(:back)
      job.record(:back)
    }

    (chance, minutes) = world.outlook(job.tree, job.done)
    estimate = estimates.estimate(walk, world.van, world.counts)
    expect (estimate.repair.overall - chance).abs() < 1e-9
    expect (estimate.minutes_left - minutes).abs() < 1e-9
    compare_in_time(estimate.repair, world.timed_ways(job.tree, job.done))

    expect walk.cursor.path() == job.path()
    expect prompt_of(walk.instruction(world.van)) == job.prompt(world)
    if job.tree is :leaf(_, _) { return }

    answer = job.random_answer(edit rng)
    if answer is :safety(_) { expect walk.record(:result("yes")) fails :safety_first }
    walk.record(answer)
    job.record(answer)
  }
}

test "a job's steps and estimates agree with the model" (seed: u32) {
  var rng = random.new(seed)
  book = random_book(edit rng)
  vet(book)
  play(edit rng, book)
}

// Writing out a guide follows every way through it, and panics at one that leads nowhere.
test "a guide that's damaged at random is either refused, or can be played to its end" (seed: u32) {
  var rng = random.new(seed), book = random_book(edit rng)
  names: List<Name> = ["a", "b", "c", "yes", "no", "fixed", "inner", "outer"]
  name = one_of(edit rng, names)
  edit chart = match rng.below(3) {
    0 => book.guide
    1 => book.procedures.get("inner") else panic("every book has it")
    else => book.procedures.get("outer") else panic("every book has it")
  }

  edit step =
    chart.steps.get(one_of(edit rng, chart.steps.keys())) else panic("it's one of the keys")
  match (rng.below(3), edit step) {
    (0, :check(check)) => check.results["yes"] = name
    (1, :check(check)) => check.if_skipped = name
    (0, :call(call)) => call.procedure = name
    (1, :call(call)) => call.results = Map.of_pairs([("yes", name)])
    (_, :return) => step = :end(Ending { text: "Stop", outcome: :towed })
    else => step = :return
  }

  vet(book) catch Flaw(flaw) {
    // A step that nothing leads to is the one flaw here that traps nobody.
    expect flaw.problem == :unreachable_step or book.bound() is none
    return
  }

  play(edit rng, book)
}
