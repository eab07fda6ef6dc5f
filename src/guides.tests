// Small guides for scenes to publish, besides the ones in examples/.
import json
import ./samples { no_crank_json }

pub const one_check: Str = `
  {"title": "One check", "start": "mend", "steps": {
    "mend": {"type": "check", "text": "Mend", "minutes": 5, "results": {"done": "fixed"}},
    "fixed": {"type": "end", "text": "Fixed", "outcome": "repaired"}}}
  `

pub const long_repair: Str = `
  {"title": "A long repair", "start": "look", "steps": {
    "look": {"type": "check", "text": "Look", "minutes": 5, "results": {"a": "tow", "b": "mend"}},
    "mend": {"type": "check", "text": "Mend", "minutes": 60, "results": {"done": "fixed"}},
    "fixed": {"type": "end", "text": "Fixed", "outcome": "repaired"},
    "tow": {"type": "end", "text": "Tow", "outcome": "towed"}}}
  `

pub const lamps: Str = `
  {"title": "The lamps are dim", "start": "test", "steps": {
    "test": {"type": "call", "procedure": "battery", "results": {"good": "tow", "flat": "charge"}},
    "charge": {"type": "check", "text": "Charge", "minutes": 10, "if_skipped": "tow",
      "results": {"dead": "tow", "holds": "fixed"}},
    "fixed": {"type": "end", "text": "Fixed", "outcome": "repaired"},
    "tow": {"type": "end", "text": "Tow", "outcome": "towed"}}}
  `

pub const wet_or_dry: Str = `
  {"title": "Wet or dry", "start": "look", "steps": {
    "look": {"type": "check", "text": "Look", "minutes": 0,
      "results": {"wet": "swap", "dry": "swap"}},
    "swap": {"type": "check", "text": "Swap", "minutes": 2, "results": {"done": "fixed"}},
    "fixed": {"type": "end", "text": "Fixed", "outcome": "repaired"}}}
  `

pub const needs_jack: Str = `
  {"title": "A flat tire", "start": "lift", "steps": {
    "lift": {"type": "check", "text": "Lift", "minutes": 10, "tools": ["jack"],
      "results": {"done": "fixed"}},
    "fixed": {"type": "end", "text": "Fixed", "outcome": "repaired"}}}
  `

// Its checks c1, c2 and so on take these minutes, and lead by "done" to the repair "fixed". Any
// optional field that isn't needed is left out.
pub fn chain(minutes: [Int], text: Str = "Mend", safety: [Str] = []) -> Text {
  var steps = json.object()
  for at, usual in minutes {
    var check = json.object().put("type", "check").put("text", text).put("minutes", usual)
    if not safety.is_empty() { check = check.put("safety", safety) }
    next = if at + 1 < minutes.size { "c{at + 2}" } else { "fixed" }
    steps = steps.object("c{at + 1}", check.object("results", json.object().put("done", next)))
  }

  ending = json.object().put("type", "end").put("text", "Fixed").put("outcome", "repaired")
  guide = json.object().put("title", "A chain").put("start", "c1")
  guide.object("steps", steps.object("fixed", ending)).finish()
}

pub fn guide_that_calls(procedure: Str) -> Text { no_crank_json.replace("battery", procedure) }
