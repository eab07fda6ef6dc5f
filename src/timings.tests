import ./samples

const ignition_off: Answer = :safety("ignition-off")

test "minutes always count, and otherwise a confirmation takes a gap of up to four hours" {
  walk = Walk(samples.book())
  expect of_answer(walk, ignition_off, 3, 9h) == 180
  expect of_answer(walk, ignition_off, none, 90s) == 90
  expect of_answer(walk, ignition_off, none, 4h) == 14_400
  expect of_answer(walk, ignition_off, none, each(4h + 1s, 0s - 5s)) is none
}

test "the bounds on a 2 minute check go by the gap's whole seconds" {
  walk = walks.replay(samples.book(), [:skip])
  expect of_answer(walk, :result("dim"), none, 5s) == 5
  expect of_answer(walk, :result("dim"), none, 960s + 999ms) == 960
  expect of_answer(walk, :result("dim"), none, each(4s + 999ms, 961s)) is none
}
