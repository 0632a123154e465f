import system { FakeLog, FakeStdout }

// This also notices if a seed stops giving the sample that it used to.
test "the demo lists thirty pupils, and its estimate is near the truth" {
  var stdout = FakeStdout.new()
  code = with Console = edit stdout, Log = FakeLog.new() { main() }
  printed = stdout.out.utf8_lossy()
  lines = printed.lines()
  expect code == 0 and lines.size == 32
  expect lines[0] == "Kingsport, school 2, pupil 20: chance 1 * 19/60 * 3/380 = 1/400, weight 400.0"
  expect lines[30] == "Estimated total: 35579 books, with a standard error of 4527"
  expect lines[31] == "True total: 37637 books"
}
