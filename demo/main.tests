import system { FakeLog, FakeStdout }

test "the demo scales a recipe, chooses gears and resizes a picture" {
  var stdout = FakeStdout.new()
  code = with Console = edit stdout, Log = FakeLog.new() { main() }
  expect code == 0
  expect stdout.out.utf8_lossy() == """
    2/3 of the recipe, in cups:
      flour: 1 1/2, so measure 1 1/2
      sugar: 4/9, so measure 1/2
      milk: 1/2, so measure 1/2
    Gears of 266/9 are 36.0 minutes off each month.
    Gears of 502/17 are 1.7 minutes off each month.
    Gears of 1447/49 are 0.0 minutes off each month.
    A 16/9 picture, or 1.(7) to 1, is 1366 by 768.

    """
}
