// The example at the top of README.md.

import recently_seen { Filter }

fn main() {
  var seen = Filter.new(window: 1_000_000, error_rate: 1e-6, max_bytes: 8_000_000)
  for id in ["order-1", "order-2", "order-1"] {
    if seen.has(id) { Console.print("skipping {id}") } else { Console.print("handling {id}") }

    // Add it only after it's handled, so that a retry after a failure isn't skipped.
    _ = seen.check_and_add(id)
  }

  Console.print("the filter takes {seen.bytes().with_commas()} bytes")
}
