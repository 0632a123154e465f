import system { FakeLog, FakeStdout }

test "the example prints what README.md shows" {
  var stdout = FakeStdout.new()
  code = with Console = edit stdout, Log = FakeLog.new() { main() }
  printed = stdout.out.utf8_lossy()
  expect code == 0
  expect printed.lines() == [
    "shops: 1 missing, factor 9/8",
    "firm 1: weight 1, now 9/8",
    "firm 2: weight 8/3, now 3",
    "firm 5: weight 4/3, now 3/2",
    "firm 9: weight 8/7, now 9/7",
    "sales of 1553",
    "standard error 112",
  ]
}
