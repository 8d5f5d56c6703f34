// What `check_and_add` counts, and what a storm of one message costs.

part of proved

// Calls `check_and_add` on one copy of a filter, and `add` on another.
pub fn add_by_each_call(start: Filter, item: [u8]) -> (Filter, Filter) {
  // A new item is added in just the same way, as is any other that isn't free.
  claim if not start.has(item) or not start.is_free(item) { result.0.is_same_as(result.1) }

  var checked = copy start, added = copy start
  _ = checked.check_and_add(item)
  added.add(item)
  (checked, added)
}

// Returns the filter after one `check_and_add` of an item, and after any number of repeats too.
pub fn storm(start: Filter, item: [u8], repeats: Size) -> (Filter, Filter) {
  claim if not start.is_crowded() { identical(result.1, result.0) }

  var once = copy start
  _ = once.check_and_add(item)

  var stormed = copy once
  for _ in 0..repeats {
    // The first call left the item at age 0, so every repeat is free.
    invariant if not start.is_crowded() { identical(stormed, once) }

    _ = stormed.check_and_add(item)
  }

  (once, stormed)
}

// Makes a filter with any settings, and runs it through any mix of calls and then a storm.
pub fn storm_in_new_filter(
  window: Int,
  error_rate: F64,
  max_bytes: Int,
  seed: u64,
  earlier: [(Call, List<u8>)],
  item: [u8],
  repeats: Size,
) -> (Filter, Filter) {
  // At every target, the storm leaves the filter just as its first call did.
  claim if succeeds { identical(result.1, result.0) }

  var filter = Filter.new(window, error_rate, max_bytes, seed)
  for (call, other) in earlier { make_call(edit filter, call, other) }

  storm(filter, item, repeats)
}

// Makes the calls of `storm`, in a filter that may be crowded.
pub fn storm_in_any_filter(start: Filter, item: [u8], repeats: Size) -> (Filter, Filter) {
  // The repeats cost another item at most one more step of its window.
  claim every other: [u8] {
    if result.0.age(other) is some(before) and before + start.age_step() <= start.reach() {
      result.1.age(other) is some(after) and after <= before + start.age_step()
    }
  }

  var once = copy start
  _ = once.check_and_add(item)

  var stormed = copy once
  spec var counted = 0
  for _ in 0..repeats {
    invariant stormed.age(item) == 0 and stormed.has_same_shape(start)

    // They only count until one turns the ring.
    invariant 0 <= counted and counted + stormed.repeats_left_to_count() <= start.age_step()
    invariant every other: [u8] {
      if once.age(other) is some(before) and before + counted <= start.reach() {
        stormed.age(other) is some(after) and after <= before + counted
      }
    }

    spec counted += Int(not stormed.is_free(item))
    _ = stormed.check_and_add(item)
  }

  (once, stormed)
}
