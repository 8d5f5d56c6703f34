import system { FakeLog, FakeStdout }

test "the first example prints what README.md shows" {
  var stdout = FakeStdout.new()
  code = with Console = edit stdout, Log = FakeLog.new() { main() }
  expect code == 0
  expect stdout.out.utf8_lossy().lines() == [
    "handling order-1",
    "handling order-2",
    "skipping order-1",
    "the filter takes 6,619,064 bytes",
  ]
}
