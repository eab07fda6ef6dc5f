// The documents in examples/, which README.md publishes too.
import json
import ./books { Book }
import ./charts { Chart, SafetyStep }
import ./names { Name }

pub const ignition_off_json: Str = embed "../examples/ignition-off.json"
pub const battery_json: Str = embed "../examples/battery.json"
pub const no_crank_json: Str = embed "../examples/no-crank.json"

pub fn ignition_off() -> SafetyStep { json.decode_strict<SafetyStep>(ignition_off_json) }
pub fn battery() -> Chart { json.decode_strict<Chart>(battery_json) }
pub fn no_crank() -> Chart { json.decode_strict<Chart>(no_crank_json) }

pub fn book(safety_step: SafetyStep = ignition_off()) -> Book {
  Book.of(
    no_crank(),
    Map.of_pairs([("battery", battery())]),
    Map.of_pairs([("ignition-off", safety_step)]),
  ) else panic("the samples are sound")
}

pub fn full_van() -> Set<Name> { Set.of(["multimeter", "jump-pack", "spanners"]) }
