import system { FakeLog, FakeStdout }

test "the demo gives up one accent, recovers, mends twice, and moves its long names" {
  var stdout = FakeStdout.new()
  code = with Console = edit stdout, Log = FakeLog.new() { main() }
  printed = stdout.out.utf8_lossy()
  expect code == 0
  expect printed.contains("bus cycles: 18,") and printed.contains("│1 Creme br")
  expect printed.count("recoveries: 1") == 1 and printed.count("recoveries: 0, mended: 1") == 2
  expect printed.count("│2 Soupe du jour ") == 3
  expect printed.contains(" la b 9:59│") and printed.contains(" la bour 9:59│")
  expect printed.contains(" la bou 10:00│") and printed.contains("pe jalapeño 0:45│")
}
