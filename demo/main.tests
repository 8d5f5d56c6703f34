import system { FakeLog, FakeStdout }

test "the demo skips the redeliveries within its window, and no new order" {
  var stdout = FakeStdout.new()
  code = with Console = edit stdout, Log = FakeLog.new() { main() }
  expect code == 0
  expect stdout.out.utf8_lossy().lines() == [
    "6720 bytes remember the last 1000 deliveries",
    "skipped order-118, last seen about 0 deliveries ago",
    "skipped order-40, last seen about 850 deliveries ago",
    "skipped order-40, last seen about 793 deliveries ago",
    "handled order-2000 again, since it came long after the window",
    "a window of a million is refused: that window and error rate need max_bytes of at least 5299088",
  ]
}
