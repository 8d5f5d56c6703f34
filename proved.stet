// The package's promises about several calls. This file is only here for its proofs.

import sha256
import ./recently_seen { Filter }
import ./save_format { front_of }
import ./save_version { latest_version, seal_size }

// The filter can be in any state, so this covers an item's first add and each renewal alike. The
// later items can be anything, including the item itself.
pub fn add_then_continue(edit filter: Filter, item: [u8], later: [List<u8>]) {
  // An item within the window is seen.
  claim if later.size < old filter.window { filter.has(item) }

  // It's never reported as older than it is, whether or not it's within the window.
  claim if filter.age(item) is some(age) { age <= later.size }

  // Its age is too low by less than a step, unless one of the adds that are young enough to have
  // given it that age has hit its bit, in the one slice that the age stands for.
  claim if filter.age(item) is some(age) and later.size - age >= filter.age_step() {
    any other in later[later.size - age - filter.age_step()..] {
      filter.collides_at(age, other, item)
    }
  } by {
    if filter.age(item) is some(found) {
      recently_seen.low_age_has_a_cause(filter, item, later, found)
    }
  }

  filter.add(item)
  for done, other in later {
    // The filter's record of its latest adds is the end of this stream.
    invariant filter.were_last_added(later[..done])
    invariant if done <= filter.reach() { filter.age(item) is some(age) and age <= done }

    filter.add(other)
  }
}

pub type Call = add | check_and_add

fn make_call(edit filter: Filter, call: Call, item: [u8]) {
  match call {
    :add => filter.add(item)
    :check_and_add => _ = filter.check_and_add(item)
  }
}

// Adds an item by either call, and then makes any mix of calls. Returns how many of those counted.
pub fn mix_calls(
  edit filter: Filter,
  first: Call,
  item: [u8],
  later: [(Call, List<u8>)],
) -> ProofOnly<Int> {
  claim 0 <= result <= later.size

  // The item has a whole window of calls that count, and only those make it older.
  claim if result < old filter.window { filter.has(item) }
  claim if filter.age(item) is some(age) { age <= result }

  make_call(edit filter, first, item)
  spec var counted = 0
  for done, (call, other) in later {
    invariant 0 <= counted <= done
    invariant if counted <= filter.reach() { filter.age(item) is some(age) and age <= counted }

    spec counted += Int(call is :add or not filter.is_free(other))
    make_call(edit filter, call, other)
  }

  proof_only(counted)
}

// Calls `check_and_add` on one copy of a filter, and `add` on another.
pub fn add_by_each_call(start: Filter, item: [u8]) -> (Filter, Filter) {
  // A new item is added in just the same way, as is any other that isn't free.
  claim if not start.has(item) or not start.is_free(item) { result.0.is_same_as(result.1) }

  var checked = copy start, added = copy start
  _ = checked.check_and_add(item)
  added.add(item)
  (checked, added)
}

// Returns the filter after one `check_and_add` of an item, and after any number of repeats too.
pub fn storm(start: Filter, item: [u8], repeats: Size) -> (Filter, Filter) {
  claim if not start.is_crowded() { identical(result.1, result.0) }

  var once = copy start
  _ = once.check_and_add(item)

  var stormed = copy once
  for _ in 0..repeats {
    // The first call left the item at age 0, so every repeat is free.
    invariant if not start.is_crowded() { identical(stormed, once) }

    _ = stormed.check_and_add(item)
  }

  (once, stormed)
}

// Makes a filter with any settings, and runs it through any mix of calls and then a storm.
pub fn storm_in_new_filter(
  window: Int,
  error_rate: F64,
  max_bytes: Int,
  seed: u64,
  earlier: [(Call, List<u8>)],
  item: [u8],
  repeats: Size,
) -> (Filter, Filter) {
  // At every target, the storm leaves the filter just as its first call did.
  claim if succeeds { identical(result.1, result.0) }

  var filter = Filter.new(window, error_rate, max_bytes, seed)
  for (call, other) in earlier { make_call(edit filter, call, other) }

  storm(filter, item, repeats)
}

// Makes the calls of `storm`, in a filter that may be crowded.
pub fn storm_in_any_filter(start: Filter, item: [u8], repeats: Size) -> (Filter, Filter) {
  // The repeats cost another item at most one more step of its window.
  claim every other: [u8] {
    if result.0.age(other) is some(before) and before + start.age_step() <= start.reach() {
      result.1.age(other) is some(after) and after <= before + start.age_step()
    }
  }

  var once = copy start
  _ = once.check_and_add(item)

  var stormed = copy once
  spec var counted = 0
  for _ in 0..repeats {
    invariant stormed.age(item) == 0 and stormed.has_same_shape(start)

    // They only count until one turns the ring.
    invariant 0 <= counted and counted + stormed.repeats_left_to_count() <= start.age_step()
    invariant every other: [u8] {
      if once.age(other) is some(before) and before + counted <= start.reach() {
        stormed.age(other) is some(after) and after <= before + counted
      }
    }

    spec counted += Int(not stormed.is_free(item))
    _ = stormed.check_and_add(item)
  }

  (once, stormed)
}

// Runs a filter through two streams that have different pasts of the same length, and then the same
// items. It can start in any state.
pub fn diverge_then_continue(
  start: Filter,
  pasts: [(List<u8>, List<u8>)],
  later: [List<u8>],
) -> (Filter, Filter) {
  // After `forgotten_after()` more adds, no answer depends on what those pasts were.
  claim if later.size >= start.forgotten_after() {
    every item: [u8] {
      result.0.age(item) == result.1.age(item) and result.0.has(item) == result.1.has(item)
    }
  }

  var first = copy start, second = copy start
  for (one, another) in pasts {
    first.add(one)
    second.add(another)
  }

  for done, item in later {
    // Both rings turn at the same adds, whatever their pasts were.
    invariant first.is_in_step_with(second)
    invariant first.has_same_latest(second, done)

    first.add(item)
    second.add(item)
  }

  prove every item: [u8] {
    if later.size >= start.forgotten_after() { first.age(item) == second.age(item) }
  } by {
    recently_seen.same_latest_same_answer(first, second, item)
  }

  (first, second)
}

// Asks for the same window and error rate twice, with any two limits.
pub proof fn ask_again(window: Int, error_rate: F64, first_limit: Int, second_limit: Int) {
  // The size in a refusal is the least that's accepted.
  claim if Filter.new(window, error_rate, first_limit) fails :needs_more_memory(least) {
    (Filter.new(window, error_rate, second_limit) succeeds) == (second_limit >= least)
  }

  // However much room there is, a filter takes at most a quarter more than that.
  claim if Filter.new(window, error_rate, first_limit) fails :needs_more_memory(least) {
    if Filter.new(window, error_rate, second_limit) returns filter {
      filter.bytes() <= least + least / 4
    }
  }

  // No limit helps settings that are out of reach.
  claim if Filter.new(window, error_rate, first_limit) fails :out_of_reach {
    Filter.new(window, error_rate, second_limit) fails :out_of_reach
  }
}

// Saves a filter in any state, and restores it.
pub fn restart(filter: Filter, bookmark: [u8], max_bytes: Int) -> (Filter, List<u8>) {
  claim succeeds == (bookmark.size <= 4096 and filter.bytes() <= max_bytes)
  claim if succeeds { result.0.is_same_as(filter) and result.1 == bookmark }

  restored = Filter.restore(filter.save(bookmark), max_bytes)
  proof saves_compare_filters(restored.0, restored.1, filter, bookmark)
  restored
}

// Two filters have the same save just if they're the same. So this goes for a restore in pieces
// too.
pub proof fn saves_compare_filters(a: Filter, a_bookmark: [u8], b: Filter, b_bookmark: [u8]) {
  require a_bookmark.size <= 4096 and b_bookmark.size <= 4096
  claim (a.saved_in_latest_version(a_bookmark) == b.saved_in_latest_version(b_bookmark))
    == (a.is_same_as(b) and a_bookmark == b_bookmark)

  if a.saved_in_latest_version(a_bookmark) == b.saved_in_latest_version(b_bookmark) {
    recently_seen.same_save_same_filter(
      a,
      a_bookmark,
      b,
      b_bookmark,
      a.saved_in_latest_version(a_bookmark),
    )
  }
}

// Makes the same calls on two filters that are the same, such as one and its restored copy.
pub fn continue_both(edit first: Filter, edit second: Filter, later: [(Call, List<u8>)]) {
  proved require first.is_same_as(second)

  // They stay the same, so this holds through any number of restarts.
  claim first.is_same_as(second)
  claim every item: [u8] {
    first.age(item) == second.age(item) and first.has(item) == second.has(item)
  }

  claim first.window == second.window
    and first.bytes() == second.bytes()
    and first.age_step() == second.age_step()
    and first.forgotten_after() == second.forgotten_after()
    and identical(first.error_rate(), second.error_rate())

  for (call, item) in later {
    invariant first.is_same_as(second)

    make_call(edit first, call, item)
    make_call(edit second, call, item)
  }
}

// A restore only accepts some filter's save, so these two show that it refuses the damage.
pub proof fn wrong_length_is_no_save(filter: Filter, bookmark: [u8], saved: [u8], bytes: [u8]) {
  require filter.is_saved_in_some_version(saved, bookmark)
  require bytes.size != saved.size and (bytes.is_prefix_of(saved) or saved.is_prefix_of(bytes))
  claim every other: Filter {
    every other_bookmark: [u8] { not other.is_saved_in_some_version(bytes, other_bookmark) }
  } by {
    if other.is_saved_in_some_version(bytes, other_bookmark) {
      recently_seen.same_header_same_size(filter, bookmark, saved, other, other_bookmark, bytes)
    }
  }
}

pub proof fn changed_byte_is_no_save(
  filter: Filter,
  bookmark: [u8],
  saved: [u8],
  at: Int,
  byte: u8,
) {
  require filter.is_saved_in_some_version(saved, bookmark)
  require 0 <= at < saved.size and byte != saved[at]

  spec changed = saved.with_item_at(at, byte)
  claim every other: Filter {
    every other_bookmark: [u8] { not other.is_saved_in_some_version(changed, other_bookmark) }
  } by {
    if other.is_saved_in_some_version(changed, other_bookmark) {
      recently_seen.save_passes_its_checks(other, other_bookmark, changed)
    }
  }

  // Every save's checksums and seal are right, and they can't all be once a byte has changed.
  recently_seen.save_passes_its_checks(filter, bookmark, saved)
  save_format.checksums_or_seal_show_change(saved, at, byte)
}

// Joins the start of one save to the rest of another, as a crash does. If that's a save at all,
// it's the first, or else its header and bookmark have the SHA-256 of the second's.
pub proof fn torn_save_keeps_its_bookmark(
  newer: Filter,
  newer_bookmark: [u8],
  older: Filter,
  older_bookmark: [u8],
  at: Size,
  restored: Filter,
  bookmark: [u8],
) {
  require newer_bookmark.size <= 4096 and older_bookmark.size <= 4096

  spec start = newer.saved_in_latest_version(newer_bookmark)
  spec rest = older.saved_in_latest_version(older_bookmark)
  spec torn = start[..min(at, start.size)] + rest[min(at, min(start.size, rest.size))..]

  require restored.is_saved_in_some_version(torn, bookmark)

  claim torn == start or sha256.sha256_of(front_of(torn)) == sha256.sha256_of(front_of(rest))

  recently_seen.save_passes_its_checks(newer, newer_bookmark, start)
  recently_seen.save_passes_its_checks(older, older_bookmark, rest)
  recently_seen.save_passes_its_checks(restored, bookmark, torn)
  if at > rest.size - seal_size(latest_version) {
    recently_seen.same_header_same_size(newer, newer_bookmark, start, restored, bookmark, torn)
    prove front_of(torn) == front_of(start)
  }
}
