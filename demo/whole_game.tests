import system { FakeLog, FakeStdout }

test "the game begins with guesses, and ends with the margin that was promised" {
  set_time_limit(120s)

  var stdout = FakeStdout.new()
  code = with Console = edit stdout, Log = FakeLog.new() { main() }
  printed = stdout.out.utf8_lossy()
  expect code == 0 and printed.starts_with("The first player draws [0], as a guess.\n")
  expect printed.contains("as a guess.\nThe second player draws [16], for a margin of -1.\n")
  expect printed.ends_with("The game ends 13 to 12.\n")
}
