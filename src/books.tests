import json
import ./samples { battery_json, no_crank_json }

// The samples, with some text replaced in both charts.
fn book_with(from: Str, to: Str) -> Book? {
  guide = json.decode_strict<Chart>(no_crank_json.replace(from, to))
  battery = json.decode_strict<Chart>(battery_json.replace(from, to))
  Book.of(guide, Map.of_pairs([("battery", battery)]), samples.book().safety)
}

test "a book that could leave a mechanic stuck isn't made, even if nothing vetted it" {
  ending = `"type": "end", "outcome": "towed", "text": "This needs a workshop."`
  (from, to) = each(
    (`"start": "voltage"`, `"start": "x"`),
    (`"silent": "tow"`, `"silent": "x"`),
    (`"if_skipped": "headlights"`, `"if_skipped": "x"`),
    (`"silent": "tow"`, `"silent": "jump"`),
    (`"safety": ["ignition-off"]`, `"safety": ["x"]`),
    (`"undoes": ["ignition-off"]`, `"undoes": ["x"]`),
    (`"procedure": "battery"`, `"procedure": "x"`),
    (`"flat": "tow", `, ""),
    (`"type": "return"`, `"type": "call", "procedure": "battery", "results": {"x": "good"}`),
    (`"type": "return"`, ending),
    (ending, `"type": "return"`),
  )
  expect book_with(from, to) is none
}

// An open job has to go on, even if a later release refuses more than its guide was vetted for.
expect book_with(`"start": "first-test"`, `"start": "jump"`) is not none
