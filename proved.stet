// The package's promise about a whole stream. This file is only here for its proof.

import ./recently_seen { Filter }

// The filter can be in any state, so this covers an item's first add and each renewal alike. The
// later items can be anything, including the item itself.
pub fn add_then_continue(edit filter: Filter, item: [u8], later: [List<u8>]) {
  // An item within the window is seen.
  claim if later.size < old filter.window { filter.has(item) }

  // It's never reported as older than it is, whether or not it's within the window.
  claim if filter.age(item) is some(age) { age <= later.size }

  filter.add(item)
  for done, other in later {
    invariant if done <= filter.reach() { filter.age(item) is some(age) and age <= done }

    filter.add(other)
  }
}
