import system { FakeLog, FakeStdout }

test "the withdrawal completes when the archive is back, and nothing goes overseas" {
  var stdout = FakeStdout.new()
  code = with Console = edit stdout, Log = FakeLog.new() { main() }
  expect code == 0

  printed = stdout.out.utf8_lossy()
  expect printed.lines().filter(line => line.contains("The withdrawal is")) == [
    "  The withdrawal is pending. An inspector finds 1638400 bytes there.",
    "  The withdrawal is complete. An inspector finds 0 bytes there.",
  ]

  expect printed.contains("SHORTFALL Oral histories: 200 blocks have no room at an approved site")
  expect printed.contains("can still be read: true") and printed.contains("sent overseas: 0\n")
}
