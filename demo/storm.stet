// A consumer that rides out a storm of retries. Its arguments are the stream.

import recently_seen { Filter }

fn consume(stream: [Text]) {
  var seen = Filter.new(window: 1000, error_rate: 1e-6, max_bytes: 8000), skipped = 0
  for id in stream {
    // This adds the message before it's handled, so a retry after a failure is skipped too.
    if seen.check_and_add(id) { skipped += 1 } else { Console.print("handling {id}") }
  }

  Console.print("skipped {skipped}")
}

fn main() { consume(Env.args().map(id => "{id}")) }
