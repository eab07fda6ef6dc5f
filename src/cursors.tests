import ./samples

fn Cursor.test_battery(edit self, finding: Name) {
  @enter_procedure()
  @leave_check(finding)
  @return_to_caller()
}

test "the same result of a procedure leads to each caller's own step" {
  var cursor = Cursor(samples.book())
  cursor.test_battery("flat")
  expect cursor.path() == "jump"
  cursor.leave_check("second-test")
  cursor.test_battery("flat")
  expect cursor.path() == "tow" and cursor.callers.is_empty()
}

test "a path names the open calls" {
  var cursor = Cursor(samples.book())
  cursor.enter_procedure()
  expect cursor.path() == "first-test/voltage"
}
