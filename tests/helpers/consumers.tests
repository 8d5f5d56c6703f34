// The ways in which a user can consume a stream.

import recently_seen { Filter }

// It adds every item or just those that weren't seen, by `add` or by `check_and_add`.
pub type Consumer = add_all | check_and_add_all | add_unseen | check_and_add_unseen

// Returns whether the consumer skips the item.
pub fn deliver(edit filter: Filter, consumer: Consumer, item: [u8]) -> Bool {
  was_seen = filter.has(item)
  match consumer {
    :add_unseen | :check_and_add_unseen if was_seen => {}
    :add_all | :add_unseen => filter.add(item)
    :check_and_add_all | :check_and_add_unseen => expect filter.check_and_add(item) == was_seen
  }

  was_seen
}
