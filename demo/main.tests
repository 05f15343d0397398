import system { FakeLog, FakeStdout }

test "the demo flags the four bad nights, and no others" {
  var stdout = FakeStdout.new()
  code = with Console = edit stdout, Log = FakeLog.new() { main() }
  printed = stdout.out.utf8_lossy()
  expect code == 0
  expect printed.lines().filter(line => not line.starts_with(" ")) == [
    "2026-02-15 is undecided",
    "2026-02-16 is normal",
    "2026-02-17 is unusual",
    "2026-02-18 is unusual",
    "2026-02-19 is unusual",
    "2026-02-20 is unusual",
    "2026-02-21 is normal",
    "2026-02-22 is normal",
  ]
}
