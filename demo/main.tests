import system { FakeLog, FakeStdout }

test "the hotels survive each misfortune, and the liar is named" {
  var stdout = FakeStdout.new()
  code = with Console = edit stdout, Log = FakeLog.new() { main() }
  out = stdout.out.utf8_lossy()
  expect code == 0 and out.count("4 of 4 hotels read correctly") == 3
  expect out.count("was wrong") == 1 and out.contains("disk 3 was wrong")
}
