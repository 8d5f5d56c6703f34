// Runs a large filter through several laps of its ring and a storm of retries, and watches the
// process's real memory.

import io
import recently_seen { Filter }
import /tests/helpers/scripts { check }

const window = 2_000_000
const error_rate = 0.01
const max_bytes = 6_000_000

// This allows for the code and the stack that are first touched between two readings.
const slack_bytes = 500_000

// The runtime puts a large list in pages of this size, and the last of them may be only part used.
const huge_page_bytes = 2 << 20

// Returns none on a system that has no /proc.
fn resident_bytes() -> Int? {
  status = io.read("/proc/self/smaps_rollup") catch e {
    if e.reason is :missing { return none }
    fail e
  }

  kilobytes = status.cut_bytes("Rss:").1?.words().first()?.to_int() else panic("it has no Rss line")
  kilobytes * 1024
}

fn main() {
  without_filter = resident_bytes()
  var filter = Filter.new(window, error_rate, max_bytes), mistakes = 0
  at_start = resident_bytes()
  if without_filter is some(before) and at_start is some(after) {
    Console.print("a filter of {filter.bytes()} bytes took {after - before}")
    most = filter.bytes() + huge_page_bytes + slack_bytes
    check("it takes the memory that it says", after - before <= most)
  }

  adds = 3 * filter.forgotten_after()
  for n in 0..adds {
    mistakes += Int(filter.has("message-{n}"))
    filter.add("message-{n}")
    if n >= window - 1 {
      check("the oldest item in the window is seen", filter.has("message-{n - (window - 1)}"))
    }
  }

  Console.print("{mistakes} mistakes in {adds} new items")
  check("the error target is met", F64(mistakes) <= error_rate * F64(adds))

  for _ in 0..2 * window {
    check("a repeat is seen", filter.check_and_add("message-{adds - 1}"))
  }

  for n in adds - window..adds {
    check("a storm leaves the whole window seen", filter.has("message-{n}"))
  }

  if at_start is some(before) and resident_bytes() is some(after) {
    Console.print("the process grew from {before} to {after} bytes")
    check("memory doesn't grow", after - before <= slack_bytes)
  }

  // A value can be freed after its last use, so this keeps the filter alive while it's measured.
  check("the latest item is seen", filter.has("message-{adds - 1}"))
}
