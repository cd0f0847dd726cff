import system { FakeLog, FakeStdout }

test "the demo warns about the forgotten key, and renews everything" {
  var stdout = FakeStdout.new()
  code = with Console = edit stdout, Log = FakeLog.new() { main() }
  printed = stdout.out.utf8_lossy()
  expect code == 0 and printed.starts_with("warning: forgotten-key has too little time")
  expect not printed.contains("12:00") and printed.ends_with("\n0 left unrenewed\n")
}
