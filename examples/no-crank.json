{
  "title": "The engine won't crank",
  "start": "first-test",
  "steps": {
    "first-test": {
      "type": "call",
      "procedure": "battery",
      "results": {"flat": "jump", "good": "starter"}
    },
    "jump": {
      "type": "check",
      "text": "Connect the jump pack, crank the engine, and let it run.",
      "minutes": 10,
      "tools": ["jump-pack"],
      "safety": ["ignition-off"],
      "undoes": ["ignition-off"],
      "results": {"starts": "second-test", "silent": "starter"}
    },
    "second-test": {
      "type": "call",
      "procedure": "battery",
      "results": {"flat": "tow", "good": "running"}
    },
    "starter": {
      "type": "check",
      "text": "Tighten the starter's cables, and crank the engine.",
      "minutes": 15,
      "tools": ["spanners"],
      "safety": ["ignition-off"],
      "undoes": ["ignition-off"],
      "results": {"starts": "running", "silent": "tow"}
    },
    "running": {"type": "end", "outcome": "repaired", "text": "Tell the member to drive for half an hour."},
    "tow": {"type": "end", "outcome": "towed", "text": "This needs a workshop."}
  }
}
