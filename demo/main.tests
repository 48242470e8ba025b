import system { FakeLog, FakeStdout }

test "the demo blames only the receipts, long before memory runs out" {
  var stdout = FakeStdout.new()
  code = with Console = edit stdout, Log = FakeLog.new() { main() }
  printed = stdout.out.utf8_lossy()
  expect code == 0 and printed.starts_with("Suspect: receipt\n") and printed.count("Suspect") == 1
  expect printed.contains("Session 66: about") and printed.contains("Session 4035 failed")
}
