// A consumer that only adds the messages that weren't seen.

import recently_seen { Filter }
import ./samples { handle, limit }

test "at the loosest targets, it meets the target and goes on taking new messages" {
  set_time_limit(120s)
  target = each(0.9, 0.99)
  var filter = Filter.new(1000, target, limit, seed: 7), skipped = 0, last_taken = 0
  for n in 0..3_000_000 {
    if handle(edit filter, "m{n}") { skipped += 1 } else { last_taken = n }
  }

  expect F64(skipped) <= target * 3_000_000.0
  expect last_taken >= 2_999_000
}
