import system { FakeDisk, FakeStdout }

with Fs, Disk, FileInfo, FileControl = FakeDisk.new()

test "after a restart, the consumer carries on from its bookmark and skips a redelivery" {
  var stdout = FakeStdout.new()
  with Console = edit stdout {
    consume(["a", "b"])
    consume(["a", "b", "b", "c"])
  }

  expect stdout.out.utf8_lossy().lines() == ["handling a", "handling b", "skipping b", "handling c"]
}

fn printed_by(stream: [Text], settings: Settings) -> List<Text> {
  var stdout = FakeStdout.new()
  with Console = edit stdout { consume(stream, settings) }

  stdout.out.utf8_lossy().lines().map(line => "{line}")
}

test "when its window is raised, the consumer gives both figures and carries on" {
  _ = printed_by(["a", "b", "c"], Settings {})
  expect printed_by(["a", "b", "c", "d"], Settings {}) == ["handling d"]
  expect printed_by(["a", "b", "c", "d", "e"], Settings { window: 100_000 })
    == ["keeping the saved window of 10,000, though 100,000 was asked for", "handling e"]
}
