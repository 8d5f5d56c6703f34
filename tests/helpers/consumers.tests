// The ways in which a user can consume a stream.

import recently_seen { Filter }
import ./saves { field_of }

// It adds every item or just those that weren't seen, by `add` or by `check_and_add`.
pub type Consumer = add_all | check_and_add_all | add_unseen | check_and_add_unseen

// Returns whether the consumer skips the item.
pub fn deliver(edit filter: Filter, consumer: Consumer, item: [u8]) -> Bool {
  was_seen = filter.has(item)
  match consumer {
    :add_unseen | :check_and_add_unseen if was_seen => {}
    :add_all | :add_unseen => filter.add(item)
    :check_and_add_all | :check_and_add_unseen => expect filter.check_and_add(item) == was_seen
  }

  was_seen
}

// Calls `check_and_add` with new items, and expects their mistakes to be within the rate, and the
// ring to go on turning.
pub fn expect_to_meet_rate_and_turn(edit filter: Filter, rate: F64) {
  var mistakes = 0
  for n in 0..100_000 {
    was_seen = filter.check_and_add("m{n}")
    if n >= 50_000 { mistakes += Int(was_seen) }
  }

  // At 0.9999, the bound leaves only 6 items that aren't mistaken, so this allows for chance.
  expect F64(mistakes) <= rate * 50_000.0 + 5.0

  // The newest slot moves at each turn.
  newest = field_of(filter.save(), :newest_slot)
  for n in 0..2 * filter.age_step() { _ = filter.check_and_add("later {n}") }
  expect field_of(filter.save(), :newest_slot) != newest
}
