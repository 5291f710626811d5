import system { FakeLog, FakeStdout }

test "the first player gives up two fields, and wins the long chain" {
  var stdout = FakeStdout.new()
  code = with Console = edit stdout, Log = FakeLog.new() { main() }
  printed = stdout.out.utf8_lossy()
  expect code == 0 and printed.starts_with(position)
  expect printed.contains("Giving up fields [2, 3] keeps control, which is worth 12.")
  expect printed.ends_with("The game ends 10 to 2.\n")
}
