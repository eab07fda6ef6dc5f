{
  "title": "Test the battery",
  "start": "voltage",
  "steps": {
    "voltage": {
      "type": "check",
      "text": "Measure across the terminals. Under 12.2 V is low.",
      "minutes": 3,
      "tools": ["multimeter"],
      "safety": ["ignition-off"],
      "results": {"low": "flat", "normal": "good"},
      "if_skipped": "headlights"
    },
    "headlights": {
      "type": "check",
      "text": "Switch on the ignition and the headlights, and watch them for a minute.",
      "minutes": 2,
      "undoes": ["ignition-off"],
      "results": {"dim": "flat", "bright": "good"}
    },
    "flat": {"type": "return"},
    "good": {"type": "return"}
  }
}
