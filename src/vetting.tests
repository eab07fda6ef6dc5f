import json
import ./samples { battery_json, no_crank_json }

fn library_of(guide: Str, battery: Str) -> Library {
  Library {
    guides: Map.of_pairs([("no-crank", json.decode_strict<Chart>(guide))]),
    procedures: Map.of_pairs([("battery", json.decode_strict<Chart>(battery))]),
    safety: Map.of_pairs([("ignition-off", samples.ignition_off())]),
  }
}

fn vet_guide(from: Str, to: Str) {
  vet(library_of(no_crank_json.replace(from, to), battery_json))
}

fn vet_battery(from: Str, to: Str) {
  vet(library_of(no_crank_json, battery_json.replace(from, to)))
}

test "the examples have no flaws" { vet(library_of(no_crank_json, battery_json)) }

test "every link has to lead to a step" {
  expect vet_guide(`"silent": "tow"`, `"silent": "toe"`) fails Flaw {
    problem: :unknown_step,
    chart: "no-crank",
    step: some("starter"),
    name: some("toe"),
  }

  expect vet_guide(`"start": "first-test"`, `"start": "x"`) fails Flaw {
    problem: :unknown_step,
    ..,
  }

  expect vet_battery(`"if_skipped": "headlights"`, `"if_skipped": "x"`) fails Flaw {
    problem: :unknown_step,
    ..,
  }
}

test "steps can't loop, or be out of reach" {
  expect vet_guide(`"silent": "tow"`, each(`"silent": "jump"`, `"silent": "starter"`)) fails Flaw {
    problem: :step_loop,
    ..,
  }

  expect vet_guide(`"start": "first-test"`, `"start": "jump"`) fails Flaw {
    problem: :unreachable_step,
    step: some("first-test"),
    ..,
  }
}

test "only a guide ends, and only a procedure returns" {
  ending = `"type": "end", "outcome": "towed", "text": "This needs a workshop."`
  expect vet_battery(`"type": "return"`, ending) fails Flaw { problem: :end_in_procedure, .. }
  expect vet_guide(ending, `"type": "return"`) fails Flaw { problem: :return_in_guide, .. }
}

test "a safety step has to be published before a check needs it or undoes it" {
  list = each("safety", "undoes")
  expect vet_battery("\"{list}\": [\"ignition-off\"]", "\"{list}\": [\"ignition-of\"]") fails Flaw {
    problem: :unknown_safety_step,
    name: some("ignition-of"),
    ..,
  }
}

test "a call has to handle each of its procedure's results, and may list more" {
  expect vet_guide(`"battery"`, `"fuses"`) fails Flaw { problem: :unknown_procedure, .. }
  expect vet_battery(`"good"`, `"fine"`) fails Flaw {
    problem: :unhandled_result,
    chart: "no-crank",
    name: some("fine"),
    ..,
  }

  vet_guide(`"flat": "tow"`, `"flat": "tow", "cracked": "tow"`)
}

// A procedure that calls each of these in turn.
fn calling(procedures: [Name]) -> Chart {
  var steps = Map<Name, charts.Step>()
  for at, procedure in procedures {
    next: Name = if at + 1 < procedures.size { "s{at + 1}" } else { "done" }
    steps["s{at}"] = :call(Call { procedure, results: Map.of_pairs([("done", next)]) })
  }

  steps["done"] = :return
  Chart { title: "Calls", start: if procedures.is_empty() { "done" } else { "s0" }, steps }
}

// p0 calls nothing, and each other procedure calls the one before it `calls` times.
fn tower(height: Int, calls: Size, is_top_first: Bool = false) -> Library {
  var levels = List<(Name, Chart)>()
  levels.push(("p0", calling([])))
  for level in 1..=height {
    below: Name = "p{level - 1}"
    levels.push(("p{level}", calling(List.filled(calls, below))))
  }

  if is_top_first { levels.reverse() }
  Library { procedures: Map.of_pairs(levels) }
}

test "a procedure can't call itself" {
  var library = tower(2, 1)
  library.procedures["p0"] = calling([each("p0", "p2")])
  expect vet(library) fails Flaw { problem: :call_loop, .. }
}

test "calls nest up to the limit, in whatever order they're vetted" {
  is_top_first = each(false, true)
  vet(tower(8, 1, is_top_first))
  expect vet(tower(each(9, 500), 1, is_top_first)) fails Flaw { problem: :too_deep, .. }
}

test "a procedure's steps count once for each call" {
  vet(tower(2, 31))  // 32 + 31 * 63 = 1,985 steps
  expect vet(tower(2, 32)) fails Flaw { problem: :too_long, chart: "p2", .. }
}
