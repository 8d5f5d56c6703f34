// Checks README.md's advice on choosing a window.

import recently_seen { Filter }
import ./samples { count_seen, filter_with, handle, limit }

// m2000 to m2999, as four partitions one after another.
fn replay() -> List<Text> { List.filled_by(1000, n => "m{2000 + n % 250 * 4 + n / 250}") }

test "a replay of the last 1,000 messages takes a window of 2,000" {
  (window, expected) = each((2000, 0), (1000, 456))
  var filter = Filter.new(window, 1e-6, limit, seed: 7), called_new = 0
  for n in 0..3000 { _ = filter.check_and_add("m{n}") }
  for id in replay() { called_new += Int(not filter.check_and_add(id)) }
  expect called_new == expected
}

test "a consumer that only adds what it handles skips a replay of its whole window" {
  var filter = filter_with(0)
  for n in 0..3000 { expect not handle(edit filter, "m{n}") }
  for id in replay() { expect handle(edit filter, id) }
  expect count_seen(filter, 2000, 3000) == 1000
}
