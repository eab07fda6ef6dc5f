import ./samples { full_van }

const ignition_off: Answer = :safety("ignition-off")

fn after(answers: [Answer]) -> Walk { replay(samples.book(), answers) }

fn next_after(answers: [Answer]) -> Instruction { after(answers).instruction(full_van()) }

test "a safety step comes before the check that needs it" {
  expect next_after([]) is :safety(DoSafetyStep { name: "ignition-off", .. })
  expect after([:result("low")]) fails Refusal.safety_first
  expect next_after([ignition_off]) is :check(check) and check.results == ["low", "normal"]
}

test "a safety step that was done in a procedure is still done in the guide" {
  expect next_after([ignition_off, :result("low")]) is :check(check)
    and check.text.starts_with("Connect the jump pack")
}

test "a safety step is asked for again once a check has undone it" {
  expect next_after([ignition_off, :result("low"), :result("starts")]) is :safety(_)
  expect next_after([ignition_off, :skip, :result("dim")]) is :safety(_)
}

test "a safety step can't be confirmed ahead of time, or twice" {
  expect after([:skip, ignition_off]) fails Refusal.not_asked_for
  expect after([ignition_off, ignition_off]) fails Refusal.not_asked_for
  expect after([:safety("chocks")]) fails Refusal.not_asked_for
}

test "an answer has to be one that the step has" {
  expect after([ignition_off, :result("dim")]) fails Refusal.unknown_result
  expect after([:skip, :skip]) fails Refusal.no_way_round

  to_the_end: List<Answer> = [ignition_off, :result("normal"), :result("silent")]
  expect next_after(to_the_end) is :end(RecordOutcome { expected: :towed, .. })
  expect after(to_the_end + [:skip]) fails Refusal.nothing_to_check
}

test "a van needs the tools for a check's safety steps too" {
  walk = Walk(samples.book(charts.SafetyStep { ..samples.ignition_off(), tools: ["gloves"] }))
  expect walk.instruction(Set())
    == :missing_tools(MissingTools { tools: ["multimeter", "gloves"], can_skip: true })
  expect walk.instruction(full_van())
    == :missing_tools(MissingTools { tools: ["gloves"], can_skip: true })
}

// ## Going back

test "going back returns to the latest answer that stands, under the call that led to it" {
  to_the_end: List<Answer> = [
    ignition_off,
    :result("low"),
    :result("starts"),
    :skip,
    :result("bright"),
  ]
  var walk = after(to_the_end)
  for path in ["second-test/headlights", "second-test/voltage", "jump", "first-test/voltage"] {
    walk.record(:back)
    expect walk.cursor.path() == path
  }

  walk.record(:skip)
  walk.record(:result("bright"))
  expect walk.cursor.path() == "starter"
}

test "a confirmation that's taken back is asked for again" {
  expect next_after([ignition_off, :back]) is :safety(_)
  expect after([ignition_off, :back, :result("low")]) fails Refusal.safety_first
}

test "a back is never itself taken back" {
  expect after([:back]) fails Refusal.nothing_to_take_back
  expect after([:skip, :back, :back]) fails Refusal.nothing_to_take_back
}

test "a safety step that a check undid isn't restored by taking back its answer" {
  expect next_after([ignition_off, :result("low"), :result("starts"), :back]) is :safety(_)
  expect next_after([ignition_off, :skip, :result("dim"), :back, :back]) is :safety(_)
}

test "going back from a check that was shown undoes what it undoes, in case it was begun" {
  expect next_after([ignition_off, :skip, :back]) is :safety(_)
  expect next_after([ignition_off, :result("normal"), :back]) is :safety(_)
}

test "going back from a check that's still held back undoes nothing else" {
  var guide = samples.no_crank()
  edit step = guide.steps.get("jump") else panic("the sample has it")
  :check(jump) = edit step else panic("it's a check")
  jump.safety = ["ignition-off", "chocks", "gloves"]
  safety = Map.of(jump.safety, name => (name, samples.ignition_off()))
  book = Book.of(guide, samples.book().procedures, safety) else panic("it's still sound")

  var walk = replay(book, [ignition_off, :result("low"), :safety("chocks"), :back])
  expect walk.instruction(full_van()) is :safety(DoSafetyStep { name: "chocks", .. })
  walk.record(:back)
  expect walk.instruction(full_van()) is :check(_) and walk.cursor.path() == "first-test/voltage"
}
