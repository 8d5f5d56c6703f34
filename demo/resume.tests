import system { FakeDisk, FakeStdout }

with Fs, Disk, FileInfo, FileControl = FakeDisk.new()

test "after a restart, the consumer carries on from its bookmark and skips a redelivery" {
  var stdout = FakeStdout.new()
  with Console = edit stdout {
    consume(["a", "b"])
    consume(["a", "b", "b", "c"])
  }

  expect stdout.out.utf8_lossy().lines() == ["handling a", "handling b", "skipping b", "handling c"]
}
