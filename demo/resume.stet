// A consumer that saves its filter with its position in the stream, and carries on from there the
// next time that it's run. Its arguments are the whole stream so far.

import io
import recently_seen { Filter, Restorer }

const max_bytes = 8_000_000

data Settings { window: Int = 10_000, error_rate: F64 = 1e-6 }

fn resume(asked: Settings) -> (Filter, Int) {
  file = io.open("seen.save") catch io.Error { reason: :missing, .. } {
    return (Filter.new(asked.window, asked.error_rate, max_bytes), 0)
  }

  var restorer = Restorer.new(max_bytes)
  file.read_with(piece => restorer.add(piece))
  (seen, bookmark) = restorer.finish()
  report_differences(seen, asked)
  (seen, bookmark.to_int() else panic("the bookmark is an offset"))
}

// A restored filter has the settings that it was made with, whatever is asked for now.
fn report_differences(seen: Filter, asked: Settings) {
  if seen.window != asked.window {
    (saved, wanted) = (seen.window.with_commas(), asked.window.with_commas())
    Console.print("keeping the saved window of {saved}, though {wanted} was asked for")
  }

  if seen.error_rate() > asked.error_rate {
    (saved, wanted) = (seen.error_rate(), asked.error_rate)
    Console.print("keeping the saved error rate of {saved}, though {wanted} was asked for")
  }
}

// The old file stays in place until the whole of the new one is on the disk.
fn save(seen: Filter, offset: Int) {
  var saver = seen.saver(bookmark: "{offset}")
  io.save_with("seen.save", write => {
    while saver.next(65_536) is some(piece) { write(piece) }
  })
}

fn consume(stream: [Text], settings: Settings = Settings {}) {
  var (seen, start) = resume(settings)
  for offset in start..stream.size {
    id = stream[offset]
    if seen.has(id) { Console.print("skipping {id}") } else { Console.print("handling {id}") }
    seen.add(id)
  }

  if stream.size > start { save(seen, stream.size) }
}

fn main() { consume(Env.args().map(id => "{id}")) }
