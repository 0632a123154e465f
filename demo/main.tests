import system { FakeLog, FakeStdout }

// This also notices if a seed stops giving the sample that it used to.
test "the demo lists thirty pupils, and its estimate is near the truth" {
  var stdout = FakeStdout.new()
  code = with Console = edit stdout, Log = FakeLog.new() { main() }
  printed = stdout.out.utf8_lossy()
  lines = printed.lines()
  expect code == 0 and lines.size == 32
  expect lines[0] == "Kingsport, school 1, pupil 104: chance 1 * 7/20 * 1/140 = 1/400, weight 400.0"
  expect lines[30] == "Estimated total: 39018 books, with a standard error of 3265"
  expect lines[31] == "True total: 37637 books"
}
