// The lemmas about a ring, which the claims of Filter use.

part of ring

// Two rings that hold the same adds in the same places give the same answer.
pub proof fn same_latest_same_run(a: Ring, b: Ring, restored: [u64], latest: [u64], hash: u64) {
  require a.is_in_step_with(b) and a.holds_just(restored, latest) and b.holds_just(restored, latest)
  claim a.find_run(hash) == b.find_run(hash)

  prove every depth in 0..a.shape.slices() {
    a.was_set(restored, latest, hash, depth) == b.was_set(restored, latest, hash, depth)
  }

  prove every depth in 0..a.shape.slices() { a.has_bit(hash, depth) == b.has_bit(hash, depth) }
  prove every start in 0..=a.shape.spare { a.has_run(hash, start) == b.has_run(hash, start) }
}

// An add keeps the ring in step with the list of its latest hashes.
pub proof fn add_keeps_just_the_latest(
  earlier: Ring,
  later: Ring,
  restored: [u64],
  latest: [u64],
  added: u64,
) {
  require earlier.holds_just(restored, latest) and later.follows(earlier, added)
  claim later.holds_just(restored, earlier.shape.latest_after(latest, added))

  next = earlier.shape.latest_after(latest, added)
  prove every hash: u64 {
    every depth in 0..later.shape.slices() {
      later.has_bit(hash, depth) == later.was_set(restored, next, hash, depth)
    }
  } by {
    slice_after_add(earlier, later, latest, added, hash, depth)
    restored_bit_after_add(earlier, later, restored, latest, added, hash, depth)
  }
}

// The list accounts for the same change in one slice that `follows` describes.
proof fn slice_after_add(
  earlier: Ring,
  later: Ring,
  latest: [u64],
  added: u64,
  hash: u64,
  depth: Int,
) {
  require later.follows(earlier, added) and 0 <= depth < later.shape.slices()

  spec sunk = Int(earlier.is_due_to_turn())
  spec next = earlier.shape.latest_after(latest, added)
  claim later.was_written(next, hash, depth)
    == ((depth >= sunk and earlier.was_written(latest, hash, depth - sunk))
      or (depth < later.shape.run and later.shares_bit(added, hash, depth)))

  // Each add that the slice took is one older, and none is old enough to have left the list.
  prove later.adds_above(depth + 1) == earlier.adds_above(depth - sunk + 1) + 1
  prove later.adds_above(depth + 1) <= later.shape.slices() * later.shape.step
  prove if depth >= sunk { later.slot_at(depth) == earlier.slot_at(depth - sunk) }
}

// A restored bit sinks with its slice, until that's wiped.
proof fn restored_bit_after_add(
  earlier: Ring,
  later: Ring,
  restored: [u64],
  latest: [u64],
  added: u64,
  hash: u64,
  depth: Int,
) {
  require later.follows(earlier, added) and 0 <= depth < later.shape.slices()

  spec sunk = Int(earlier.is_due_to_turn())
  spec next = earlier.shape.latest_after(latest, added)
  claim later.was_restored(restored, next.size, hash, depth)
    == (depth >= sunk and earlier.was_restored(restored, latest.size, hash, depth - sunk))
}

// A ring that has just been restored has no adds to account for its bits.
pub proof fn holds_what_was_restored(ring: Ring) {
  require if ring.adds_since_turn == 0 { ring.is_blank() }
  claim ring.holds_just(ring.words, [])
}

pub proof fn runs_are_those_set(ring: Ring, restored: [u64], latest: [u64], hash: u64) {
  require ring.holds_just(restored, latest)
  claim every start in 0..=ring.shape.spare {
    ring.has_run(hash, start) == ring.run_was_set(restored, latest, hash, start)
  }
}

pub proof fn blank_ring_has_no_run(ring: Ring, hash: u64) {
  require ring.is_blank()
  claim ring.find_run(hash) is none
}

// A run that isn't at the end of the ring is still whole after an add, and at most one add older.
pub proof fn run_survives_add(earlier: Ring, later: Ring, added: u64, hash: u64) {
  require later.follows(earlier, added)
  claim if earlier.find_run(hash) is some(before)
      and earlier.age_at(before) < earlier.shape.spare * earlier.shape.step {
    later.find_run(hash) is some(after) and later.age_at(after) <= earlier.age_at(before) + 1
  }

  if earlier.find_run(hash) is some(before)
      and earlier.age_at(before) < earlier.shape.spare * earlier.shape.step {
    depth = before + Int(earlier.is_due_to_turn())
    prove later.has_run(hash, depth)
  }
}
