// Makes small random books. Any of their guides works with any of their procedures.
import random { Rng }
import ./books { Book }
import ./charts { Call, Chart, Check, Ending, SafetyStep, Step }
import ./names { Name }

pub const tools: List<Name> = ["jack", "meter", "pump"]
const safety_steps: List<Name> = ["chocks", "gloves", "key-out"]

pub fn one_of<T: Copy + Owned>(edit rng: Rng, items: [T]) -> T { items[rng.below(items.size)] }

fn some_of(edit rng: Rng, names: [Name], at_most: Size) -> List<Name> {
  List.filled_by(rng.below(at_most + 1), _ => one_of(edit rng, names))
}

// It's built from its exits backward. The steps a, b and c have the same names in every chart.
fn random_chart(edit rng: Rng, exits: [(Name, Step)], procedures: [Name]) -> Chart {
  var steps = Map.of(exits, ((name, step)) => (name, step))
  var unlinked = steps.keys()
  ids: List<Name> = ["a", "b", "c"]
  for id in ids[..1 + rng.below(3)] {
    // A result leads to a step that nothing leads to yet, if there's one.
    var results = Map<Name, Name>()
    for name in ["yes", "no"] {
      results[name] = unlinked.pop() else one_of(edit rng, steps.keys())
    }

    steps[id] = if not procedures.is_empty() and rng.below(2) == 0 {
      :call(Call { procedure: one_of(edit rng, procedures), results })
    } else {
      :check(Check {
        text: "Check {rng.below(1_000)}",
        minutes: rng.below(20),
        tools: some_of(edit rng, tools, 1),
        safety: some_of(edit rng, safety_steps, 3),
        undoes: some_of(edit rng, safety_steps, 2),
        results,
        if_skipped: if rng.below(3) > 0 { one_of(edit rng, steps.keys()) } else { none },
      })
    }

    unlinked.push(id)
  }

  Chart { title: "Random", start: unlinked[0], steps }
}

// A book that hasn't been vetted.
pub data Draft { guide: Chart, procedures: Map<Name, Chart>, safety: Map<Name, SafetyStep> }

pub fn Draft.bound(self) -> Book? { Book.of(@guide, @procedures, @safety) }

pub fn random_book(edit rng: Rng) -> Draft {
  returns: List<(Name, Step)> = [("yes", :return), ("no", :return)]
  endings: List<(Name, Step)> = [
    ("fixed", :end(Ending { text: "Fixed", outcome: :repaired })),
    ("tow", :end(Ending { text: "Tow", outcome: :towed })),
  ]

  var book = Draft {
    guide: random_chart(edit rng, endings, ["inner", "outer"]),
    procedures: Map(),
    safety: Map(),
  }

  book.procedures["inner"] = random_chart(edit rng, returns, [])
  book.procedures["outer"] = random_chart(edit rng, returns, ["inner"])
  for name in safety_steps {
    needs = some_of(edit rng, tools, 1)
    book.safety[name] = SafetyStep { text: "Do it", minutes: rng.below(9), tools: needs }
  }

  book
}
