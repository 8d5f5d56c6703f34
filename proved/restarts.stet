// Saving and restoring changes nothing, and equal filters have equal saves.

part of proved

// Saves a filter in any state, and restores it.
pub fn restart(filter: Filter, bookmark: [u8], max_bytes: Int) -> (Filter, List<u8>) {
  claim succeeds == (bookmark.size <= 4096 and filter.bytes() <= max_bytes)
  claim if succeeds { result.0.is_same_as(filter) and result.1 == bookmark }

  restored = Filter.restore(filter.save(bookmark), max_bytes)
  proof saves_compare_filters(restored.0, restored.1, filter, bookmark)
  restored
}

// Two filters have the same save just if they're the same. So this goes for a restore in pieces
// too.
pub proof fn saves_compare_filters(a: Filter, a_bookmark: [u8], b: Filter, b_bookmark: [u8]) {
  require a_bookmark.size <= 4096 and b_bookmark.size <= 4096
  claim (a.saved_in_latest_version(a_bookmark) == b.saved_in_latest_version(b_bookmark))
    == (a.is_same_as(b) and a_bookmark == b_bookmark)

  if a.saved_in_latest_version(a_bookmark) == b.saved_in_latest_version(b_bookmark) {
    recently_seen.same_save_same_filter(
      a,
      a_bookmark,
      b,
      b_bookmark,
      a.saved_in_latest_version(a_bookmark),
    )
  }
}

// Makes the same calls on two filters that are the same, such as one and its restored copy.
pub fn continue_both(edit first: Filter, edit second: Filter, later: [(Call, List<u8>)]) {
  proved require first.is_same_as(second)

  // They stay the same, so this holds through any number of restarts.
  claim first.is_same_as(second)
  claim every item: [u8] {
    first.age(item) == second.age(item) and first.has(item) == second.has(item)
  }

  claim first.window == second.window
    and first.bytes() == second.bytes()
    and first.age_step() == second.age_step()
    and first.forgotten_after() == second.forgotten_after()
    and identical(first.error_rate(), second.error_rate())

  for (call, item) in later {
    invariant first.is_same_as(second)

    make_call(edit first, call, item)
    make_call(edit second, call, item)
  }
}
