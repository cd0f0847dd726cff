import sim
import system { FakeDisk, FakeLog }
import tasks

shared type Printed { lines: List<Text> = [] }

Printed is Console {
  fn print(edit self, line: Str) { @lines.push(line) }
  fn line(edit self, line: LogLine) { @lines.push("{line}") }
}

with Console = Printed {}, Log = FakeLog.new(), Fs, Disk, FileInfo, FileControl = FakeDisk.new()

test "a second run finds nothing to do" {
  expect main() == 0 and main() == 0
  expect Console.lines == ["renewing web, attempt 1", "renewing mail, attempt 1"]
}

test "whenever it crashes, no attempt is made twice, and both items are renewed in the end" {
  for _ in 0..2 {
    simulate(() => sim.with_crashes(() => { _ = main() }))
    _ = tasks.sleep(1h)
  }

  expect main() == 0
  expect Set.of(Console.lines).size == Console.lines.size
  expect ["web", "mail"].all(id => start().status(id) == :renewed)
}
