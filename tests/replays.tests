// Checks README.md's advice on choosing a window.

import random
import recently_seen { Filter }
import ./samples { count_seen, filter_with, handle, limit }

// m2000 to m2999, as four partitions one after another.
fn replay() -> List<Text> { List.filled_by(1000, n => "m{2000 + n % 250 * 4 + n / 250}") }

test "a replay of the last 1,000 messages takes a window of 2,000" {
  (window, expected) = each((2000, 0), (1000, 456))
  var filter = Filter.new(window, 1e-6, limit, seed: 7), called_new = 0
  for n in 0..3000 { _ = filter.check_and_add("m{n}") }
  for id in replay() { called_new += Int(not filter.check_and_add(id)) }
  expect called_new == expected
}

test "a consumer that only adds what it handles skips a replay of its whole window" {
  var filter = filter_with(0)
  for n in 0..3000 { expect not handle(edit filter, "m{n}") }
  for id in replay() { expect handle(edit filter, id) }
  expect count_seen(filter, 2000, 3000) == 1000
}

type Count = Int where 1 <= it <= 300
type Past = Int where 0 <= it <= 700
type Consumer = adds_all | checks_and_adds | adds_what_it_handles

// Returns whether the consumer skips the message.
fn deliver(edit filter: Filter, consumer: Consumer, id: Str) -> Bool {
  match consumer {
    :adds_all => {
      was_seen = filter.has(id)
      filter.add(id)
      was_seen
    }
    :checks_and_adds => filter.check_and_add(id)
    :adds_what_it_handles => handle(edit filter, id)
  }
}

test "with the advised window, replays in any order are skipped" (
  count: Count,
  past: Past,
  consumer: Consumer,
  seed: u64,
) {
  window = if consumer is :adds_what_it_handles { count } else { 2 * count }
  var filter = Filter.new(window, 1e-12, limit, seed), rng = random.new(seed)
  for n in 0..past + count { expect not deliver(edit filter, consumer, "m{n}") }

  // Reversing an order leaves the longest wait between a message's deliveries.
  var order = List.filled_by(count, n => past + n)
  for round in 0..4 {
    if round % 2 == 0 { order.reverse() } else { rng.shuffle(edit order) }
    for n in order { expect deliver(edit filter, consumer, "m{n}") }
  }
}
