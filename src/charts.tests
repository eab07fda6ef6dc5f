import ./samples

test "a chart says which procedures and safety steps it needs" {
  expect samples.no_crank().procedures_called().keys() == ["battery"]
  expect samples.battery().procedures_called().is_empty()
  expect samples.battery().safety_named().keys() == ["ignition-off"]
}

test "a step is sorted before those that it leads to" {
  chart = each(samples.no_crank(), samples.battery())
  :sorted(order) = chart.order() else panic("the samples have no loops")
  expect order.size == chart.steps.size
  for at, name in order {
    step = chart.steps.get(name) else panic("only steps are sorted")
    expect step.successors().all(successor => order[at + 1..].has(successor))
  }
}

test "a check needs a result, and a time that isn't negative" {
  (from, to) = each(
    (`{"low": "flat", "normal": "good"}`, `{}`),
    (`"minutes": 3`, `"minutes": -1`),
    (`"normal"`, `"low"`),
    (`"safety"`, `"saftey"`),
  )
  expect json.decode_strict<Chart>(samples.battery_json.replace(from, to)) fails json.Error { .. }
}
