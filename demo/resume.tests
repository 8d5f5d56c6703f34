import system { FakeDisk, FakeStdout }

with Fs, Disk, FileInfo, FileControl = FakeDisk.new()

test "after a restart, the consumer carries on from its bookmark and skips a redelivery" {
  var stdout = FakeStdout.new()
  with Console = edit stdout {
    consume(["a", "b"])
    consume(["a", "b", "b", "c"])
  }

  expect stdout.out.utf8_lossy().lines() == ["handling a", "handling b", "skipping b", "handling c"]
}

fn printed_by(stream: [Text], settings: Settings) -> List<Text> {
  var stdout = FakeStdout.new()
  with Console = edit stdout { consume(stream, settings) }

  stdout.out.utf8_lossy().lines().map(line => "{line}")
}

test "when its window is raised, the consumer gives both figures and carries on" {
  _ = printed_by(["a", "b", "c"], Settings {})
  expect printed_by(["a", "b", "c", "d"], Settings {}) == ["handling d"]
  expect printed_by(["a", "b", "c", "d", "e"], Settings { window: 100_000 })
    == ["keeping the saved window of 10,000, though 100,000 was asked for", "handling e"]
}

type Window = Int where 1 <= it <= 3
type Digits = Int where 1 <= it <= 9

fn settings_of(window: Window, digits: Digits) -> Settings {
  Settings { window: 100 * window, error_rate: F64(10).powi(-digits) }
}

test "the consumer says so just when the saved filter isn't what's asked for" (
  first: (Window, Digits),
  second: (Window, Digits),
) {
  (made, asked) = (settings_of(first.0, first.1), settings_of(second.0, second.1))
  expect printed_by(["a"], made) == ["handling a"]
  saved = Filter.restore(io.read("seen.save"), max_bytes).0

  var figures = List<(Text, Text)>()
  if made.window != asked.window { figures.push(("{made.window}", "{asked.window}")) }
  if saved.error_rate() > asked.error_rate {
    figures.push(("{saved.error_rate()}", "{asked.error_rate}"))
  }

  lines = printed_by(["a", "a", "b"], asked)
  expect lines.size == figures.size + 2 and lines.last_items(2) == ["skipping a", "handling b"]
  for at, (has, wanted) in figures {
    expect lines[at].contains(" {has},") and lines[at].contains(" {wanted} ")
  }
}
