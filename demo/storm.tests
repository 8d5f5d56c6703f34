import system { FakeStdout }

test "the consumer still skips a redelivery after a storm that's longer than its window" {
  var stdout = FakeStdout.new(), stream: List<Text> = ["order-1"]
  stream.grow_by(5000, "poison")
  stream.push("order-1")
  with Console = edit stdout { consume(stream) }

  expect stdout.out.utf8_lossy().lines() == ["handling order-1", "handling poison", "skipped 5000"]
}
