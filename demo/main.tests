import system { FakeLog, FakeStdout }

test "the demo scales a recipe, chooses gears and resizes a picture" {
  var stdout = FakeStdout.new()
  code = with Console = edit stdout, Log = FakeLog.new() { main() }
  expect code == 0
  expect stdout.out.utf8_lossy() == """
    2/3 of the recipe, in cups:
      flour: 1 1/2, so measure 1 1/2
      sugar: 4/9, so measure 1/2
      milk: 1/2, so measure 1/2
      oil: 1/3, so measure 1/3
      total: 2 7/9
    Gears for a month of 29.530588 days:
      closest: 502 and 17 teeth, 1.7 minutes off
      at_most: 502 and 17 teeth, 1.7 minutes off
      at_least: 266 and 9 teeth, 36.0 minutes off
    A 16/9 picture, or 1.(7) to 1, is 1366 by 768.

    """
}
