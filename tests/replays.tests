// Checks README.md's advice on choosing a window.

import random
import recently_seen { Filter }
import ./helpers/consumers { Consumer, deliver }
import ./helpers/filters { count_seen, filter_with, limit }

// m2000 to m2999, as four partitions one after another.
fn replay() -> List<Text> { List.filled_by(1000, n => "m{2000 + n % 250 * 4 + n / 250}") }

test "a replay of the last 1,000 messages takes a window of 2,000" {
  (window, expected) = each((2000, 0), (1000, 456))
  var filter = Filter.new(window, 1e-6, limit, seed: 7), called_new = 0
  for n in 0..3000 { _ = filter.check_and_add("m{n}") }
  for id in replay() { called_new += Int(not filter.check_and_add(id)) }
  expect called_new == expected
}

test "a consumer that only adds what it handles skips a replay of its whole window" {
  var filter = filter_with(0)
  for n in 0..3000 { expect not deliver(edit filter, :add_unseen, "m{n}") }
  for id in replay() { expect deliver(edit filter, :add_unseen, id) }
  expect count_seen(filter, 2000, 3000) == 1000
}

test "a consumer that only adds what it handles lets a message that keeps coming fade out" {
  var filter = filter_with(0), handled_after = List<Int>()
  expect not deliver(edit filter, :add_unseen, "a0")
  for n in 0..3000 {
    _ = deliver(edit filter, :add_unseen, "m{n}")
    if not deliver(edit filter, :add_unseen, "a0") { handled_after.push(n) }
  }

  expect handled_after == [1039, 2078]
}

type Count = Int where 1 <= it <= 300
type Past = Int where 0 <= it <= 700

test "with the advised window, replays in any order are skipped" (
  count: Count,
  past: Past,
  consumer: Consumer,
  seed: u64,
) {
  window = if consumer is :add_unseen | :check_and_add_unseen { count } else { 2 * count }
  var filter = Filter.new(window, 1e-12, limit, seed), rng = random.new(seed)
  for n in 0..past + count { expect not deliver(edit filter, consumer, "m{n}") }

  // Reversing an order leaves the longest wait between a message's deliveries.
  var order = List.filled_by(count, n => past + n)
  for round in 0..4 {
    if round % 2 == 0 { order.reverse() } else { rng.shuffle(edit order) }
    for n in order { expect deliver(edit filter, consumer, "m{n}") }
  }
}
