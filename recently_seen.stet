// Remembers the latest items of an endless stream in a fixed amount of memory, and forgets older
// ones gradually. It's an age-partitioned Bloom filter (Shtul, Baquero and Almeida, 2020).
//
//     var seen = Filter.new(window: 1_000_000, error_rate: 1e-6, max_bytes: 8_000_000)
//     if not seen.has(id) { handle(message) }
//     _ = seen.check_and_add(id)
//
// Unlike `add`, that doesn't let a storm of one message push the others out. README.md compares the
// ways to consume a stream.
//
// To carry on after a restart, store `seen.save()`, and give those bytes to `Filter.restore`.
//
// Careful: a new item is sometimes reported as seen. The hash isn't cryptographic, so someone who
// chooses the items can make that happen on purpose.

pub module

part saving, restoring, crowding, proofs/filter

must not panic

import crc
import xxh
import ./error_bound
import ./ring { Ring }
import ./save_body { Body }
import ./save_format { BookmarkSize, Header, version_in }
import ./save_version { Version, latest_version, seal_size }
import ./sizing
import ./word_bytes { bytes_of }

pub type Refusal = sizing.Refusal

pub type Filter {
  // The items of this many of the latest adds are always reported as seen. A free repeat (see
  // `check_and_add`) isn't counted as an add, here or in any age.
  pub readonly window: Int,
  seed: u64,
  ring: Ring,
  // The hashes of the latest adds, newest first. Only proofs have this, and it takes no memory.
  latest: ProofOnly<List<u64>> = proof_only([]),
  // The ring's words when it was restored, or none for a new filter. Only proofs have this too.
  restored: ProofOnly<List<u64>> = proof_only([]),
}
  claim 1 <= @window <= @reach()

  // A restore refuses what breaks these, so they show that it accepts every filter's save.
  claim @window > @reach() - @ring.shape.step and @ring.shape.step <= @window.ceil_div(8)
  claim @ring.shape.ring_words() <= ring.max_ring_words
  claim if @ring.adds_since_turn == 0 { @ring.newest_slot == 0 and @ring.is_blank() }

  // The ring has the bits of the last `forgotten_after()` adds at most. Its only others are those
  // that it was restored with, in slices that haven't been wiped since.
  claim @latest.size <= @forgotten_after() and @ring.holds_just(@restored, @latest)

// Makes an empty filter that remembers the last `window` adds, mistakes a new item for an old one
// with a chance of at most `error_rate`, and allocates at most `max_bytes`. Filters with different
// seeds make their mistakes on different items.
//
// Careful: repeats that are added use up the window too, so a replay of the last N items, in any
// order, takes a window of 2N.
pub fn Filter.new(window: Int, error_rate: F64, max_bytes: Int, seed: u64 = 0) -> Filter
    fails Refusal {
  // Sizing: these two refusals are given just when they apply. proved/sizing.stet has the others.
  claim (fails :window_not_positive) == (window < 1)
  claim (fails :error_rate_out_of_range) == (window >= 1 and not (0.0 < error_rate < 1.0))

  // Sizing: the filter is what was asked for.
  claim if succeeds {
    result.window == window
      and result.seed == seed
      and result.bytes() <= max_bytes
      and result.error_rate() <= error_rate
  }

  // Mistakes: it has no past, and has seen nothing.
  claim if succeeds { result.latest.size == 0 and result.restored.size == 0 }
  claim if succeeds {
    every item: [u8] { not result.has(item) }
  }

  // Storms: every repeat of age 0 will be free.
  claim if succeeds { not result.is_crowded() }

  // Ages: a step is a small part of the window.
  claim if succeeds { result.age_step() <= window.ceil_div(8) }

  // Forgetting: it takes the window rounded up to a step, and then a step for each of at most 80
  // slices in a run.
  claim if succeeds {
    window < result.forgotten_after() < window + 81 * result.age_step()
  }

  // Forgetting: a slice has more bits than it ever takes adds. If slices could fill, every item
  // would be seen, and a consumer that only adds what wasn't would never turn the ring again.
  claim if succeeds {
    result.ring.shape.run * result.age_step() < 64 * result.ring.shape.slice_words
  }

  filter = Filter {
    window,
    seed,
    ring: Ring.new(sizing.choose_shape(window, error_rate, max_bytes)),
  }

  prove every item: [u8] { not filter.has(item) } by {
    ring.blank_ring_has_no_run(filter.ring, filter.hash(item))
  }

  filter
}

// Remembers the item for a whole window from now, whether or not it was seen before. Either way,
// every other item grows older by one add.
pub fn Filter.add(edit self, item: [u8]) {
  claim never allocates
  claim terminates
  claim @window == old @window and @reach() == (old self).reach() and @bytes() == (old self).bytes()
  claim @age(item) == 0

  // It sets the item's own bits and no others, and wipes the oldest slice when a turn is due.
  claim @seed == old @seed and @ring.follows(old @ring, @full_hash(item))
  claim @latest == @ring.shape.latest_after(old @latest, @full_hash(item))
  claim @restored == old @restored

  // Every other item is still seen, and at most one add older, unless it's at the end of the ring.
  claim every other: [u8] {
    if (old self).age(other) is some(before) and before < @reach() {
      @age(other) is some(after) and after <= before + 1
    }
  } by {
    ring.run_survives_add(old @ring, @ring, @hash(item), @hash(other))
  }

  hash = @hash(item)
  @ring.add(hash)
  proof ring.add_keeps_just_the_latest(old @ring, @ring, @restored, @latest, hash)
  @latest = proof_only(@ring.shape.latest_after(@latest, hash))
}

// Returns what `has` would, and remembers the item for a whole window from now. A repeat whose age
// is 0 is free: it doesn't count as an add, so a storm of them makes nothing else older. Any other
// item counts, just as it does for `add`. A filter that an earlier release saved, at a target over
// 0.7, may count some repeats of age 0 too. crowding.stet says why.
//
// Careful: if you handle the item after this call, and that fails, its retry looks like a repeat.
pub fn Filter.check_and_add(edit self, item: [u8]) -> Bool {
  claim never allocates
  claim terminates
  claim result == (old self).has(item)
  claim @age(item) == 0
  claim if (old self).is_free(item) { identical(self, old self) }
  claim if not @is_crowded() { @is_free(item) }

  // An item of age 0 has all the bits that an add would set. An older one has to be written again
  // to be renewed, and that has to count, since a slice only has room for so many items.
  age = @age(item)
  if age != 0 or @must_count_repeats() { @add(item) }
  age is not none
}

// Whether the item seems to have been added lately. False means that it certainly wasn't added
// within the window.
pub fn Filter.has(self, item: [u8]) -> Bool {
  claim never allocates
  claim terminates
  claim result == (@age(item) is not none)

  @ring.find_run(@hash(item)) is not none
}

// Returns roughly how many adds there have been since the item's latest one, or none if it isn't
// seen. The answer is never too high. Within the window, it's usually too low by less than three of
// `age_step`. An item that's fading out can be much older than the answer.
pub fn Filter.age(self, item: [u8]) -> Int? {
  claim never allocates
  claim terminates
  claim if result is some(age) { 0 <= age <= @reach() }

  // It's the age of the newest run in which the latest adds, or a restore, set all of the item's
  // bits.
  claim if result is some(age) {
    any start in 0..=@ring.shape.spare {
      @run_was_set(item, start) and age == @ring.adds_above(start)
    }
  }

  claim every start in 0..=@ring.shape.spare {
    if @run_was_set(item, start) { result is some(age) and age <= @ring.adds_above(start) }
  }

  proof ring.runs_are_those_set(@ring, @restored, @latest, @hash(item))
  @ring.age_at(try @ring.find_run(@hash(item)))
}

// Ages are told apart in steps of this many adds. It's at most an eighth of the window, rounded up.
pub fn Filter.age_step(self) -> Int { @ring.shape.step }

// The memory that the filter allocated when it was made. It never allocates again.
pub fn Filter.bytes(self) -> Int {
  claim result == 8 * @ring.words_held()

  @ring.shape.bytes()
}

// A bound on the chance that a new item is reported as seen, at the filter's fullest, whether
// every item is added or just those that weren't seen. A new filter's is at most what was asked
// for.
pub fn Filter.error_rate(self) -> F64 { error_bound.for_any_consumer(@ring.shape) }

// After this many more adds, nothing is left of an item, and it's as if it had never been added.
// Between the window and this, it grows less and less likely to be reported.
pub fn Filter.forgotten_after(self) -> Int { @ring.shape.slices() * @ring.shape.step }

fn Filter.hash(self, item: [u8]) -> u64 {
  claim result == @full_hash(item)

  xxh.xxh64(item, @seed)
}

// The age up to which an item's run is sure to be whole. It's the window, rounded up to a step.
pub spec fn Filter.reach(self) -> Int { @ring.shape.spare * @ring.shape.step }

// Whether `check_and_add` would leave this item out of the count. In a new filter, that's just
// whether its age is 0.
pub spec fn Filter.is_free(self, item: [u8]) -> Bool {
  @age(item) == 0 and @repeats_left_to_count() == 0
}

// The claims hash an item for themselves, so that they'd notice if `hash` left out any of it.
spec fn Filter.full_hash(self, item: [u8]) -> u64 { xxh.xxh64_spec(item, @seed) }

spec fn Filter.run_was_set(self, item: [u8], start: Int) -> Bool {
  @ring.run_was_set(@restored, @latest, @full_hash(item), start)
}
