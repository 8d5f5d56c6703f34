// The ring of bit arrays behind a filter. It works on hashes, and knows nothing of error rates.
//
// A slice's slot is its place in memory, and never changes. Its depth is how many slices are newer
// than it, and goes up by one each time that the ring turns.

part proofs/ring

import splitmix

pub const max_run = 80
pub const max_spare = 4096
pub const max_step = 1 << 48

// This is 256 TiB, which is as much as a processor can address.
pub const max_ring_words = 1 << 45

pub type Run = Int where 1 <= it <= max_run
pub type Spare = Int where 1 <= it <= max_spare
pub type Step = Int where 1 <= it <= max_step
pub type SliceWords = Int where 1 <= it <= max_ring_words

pub data Shape {
  // How many slices an item is written to, and so how many in a row have to agree.
  run: Run,
  // How many more slices there are. An item's run stays whole for this many turns.
  spare: Spare,
  // How many adds there are between turns. It's a filter's `age_step()`.
  step: Step,
  // The size of each slice, in 64-bit words.
  slice_words: SliceWords,
}

pub fn Shape.slices(self) -> Int { @run + @spare }

pub fn Shape.ring_words(self) -> Int { @slices() * @slice_words }

pub fn Shape.bytes(self) -> Int { 8 * @ring_words() }

pub type Ring {
  pub readonly shape: Shape,
  // The slices, one after another in the order of their slots.
  pub readonly words: List<u64>,
  pub readonly newest_slot: Size,
  pub readonly adds_since_turn: Size,
}
  where words.size == shape.ring_words()
    and newest_slot < shape.slices()
    and adds_since_turn <= shape.step

pub fn Ring.new(shape: Shape) -> Ring {
  claim result.shape == shape
  claim result.is_blank()

  // The system may only back a list that starts as zeros when each page is first written, and the
  // process would then grow for a whole lap of the ring. Starting with ones takes it all now.
  var words = List.filled(shape.ring_words(), u64.max_value())
  words.fill(0)
  Ring { shape, words, newest_slot: 0, adds_since_turn: 0 }
}

// Makes the ring that a save describes.
pub fn Ring.of(
  shape: Shape,
  take words: List<u64>,
  newest_slot: Size,
  adds_since_turn: Size,
) -> Ring {
  require words.size == shape.ring_words()
  require newest_slot < shape.slices() and adds_since_turn <= shape.step

  Ring { shape, words, newest_slot, adds_since_turn }
}

// Writes the hash to the newest slices. It does so even if the ring has it already, since the run
// that's there may be about to lose a slice.
pub fn Ring.add(edit self, hash: u64) {
  claim @has_run(hash, 0) and @follows(old self, hash)

  if @is_due_to_turn() { @turn() }

  spec before = self
  for depth in 0..@shape.run {
    // This follows from the next invariant, but the proof is much quicker with it.
    invariant every done in 0..depth { @has_bit(hash, done) }
    invariant every other: u64 {
      every at in 0..@shape.slices() {
        @has_bit(other, at)
          == (before.has_bit(other, at) or (at < depth and before.shares_bit(hash, other, at)))
      }
    }

    @set_bit(hash, depth)
  }

  @adds_since_turn += 1
}

fn Ring.is_due_to_turn(self) -> Bool { @adds_since_turn == @shape.step }

// Wipes the oldest slice, and makes it the newest.
fn Ring.turn(edit self) {
  claim @shape == old @shape and @adds_since_turn == 0
  claim @newest_slot == (old self).slot_at(@shape.slices() - 1)
  claim every hash: u64 { not @has_bit(hash, 0) }
  claim every hash: u64 {
    every depth in 1..@shape.slices() {
      @has_bit(hash, depth) == (old self).has_bit(hash, depth - 1)
    }
  }

  @newest_slot = @slot_at(@shape.slices() - 1)
  start = @newest_slot * @shape.slice_words
  @words[start..start + @shape.slice_words].fill(0)
  @adds_since_turn = 0
}

// Returns the depth at which the newest run of slices that all have the hash begins.
pub fn Ring.find_run(self, hash: u64) -> Size? {
  claim if result is some(depth) { depth <= @shape.spare and @has_run(hash, depth) }
  claim every depth in 0..=@shape.spare {
    if @has_run(hash, depth) { result is some(found) and found <= depth }
  }

  // Each run is tested from its old end, since a miss there rules out every run that starts at or
  // before it. The slices in start..known have the hash already, so no slice is read twice.
  var start = 0, known = 0
  while start <= @shape.spare {
    invariant 0 <= start <= known < start + @shape.run and known <= @shape.slices()
    invariant every depth in start..known { @has_bit(hash, depth) }

    // Skipping ahead never passes over a run.
    invariant every depth in 0..min(start, @shape.spare + 1) { not @has_run(hash, depth) }

    end = start + @shape.run
    var from = end
    while from > known and @has_bit(hash, from - 1) { from -= 1 }

    if from == known { return start }
    (start, known) = (from, end)
  }

  none
}

// Returns how many adds there have been since the slice at this depth stopped being the newest.
pub fn Ring.age_at(self, depth: Size) -> Int {
  require depth < @shape.slices()
  claim result == @adds_above(depth)

  if depth == 0 { 0 } else { @adds_since_turn + (depth - 1) * @shape.step }
}

inline fn Ring.set_bit(edit self, hash: u64, depth: Size) {
  require depth < @shape.slices()
  claim identical(self, Ring { ..old self, words: @words })
  claim every other: u64 {
    every at in 0..@shape.slices() {
      @has_bit(other, at)
        == ((old self).has_bit(other, at) or (at == depth and @shares_bit(hash, other, at)))
    }
  }

  bit = @shape.bit_for(hash, @slot_at(depth))
  proof setting_changes_one_bit(@words[bit.word], bit.mask)
  @words[bit.word] |= bit.mask
}

proof fn setting_changes_one_bit(word: u64, added: u64) {
  require is_one_bit(added)
  claim every mask: u64 {
    if is_one_bit(mask) {
      (((word | added) & mask) != 0) == ((word & mask) != 0 or mask == added)
    }
  }
}

spec fn is_one_bit(mask: u64) -> Bool { mask != 0 and (mask & (mask -% 1)) == 0 }

inline fn Ring.has_bit(self, hash: u64, depth: Size) -> Bool {
  require depth < @shape.slices()

  bit = @shape.bit_for(hash, @slot_at(depth))
  (@words[bit.word] & bit.mask) != 0
}

fn Ring.slot_at(self, depth: Size) -> Size {
  require depth < @shape.slices()

  slot = @newest_slot + depth
  if slot < @shape.slices() { slot } else { slot - @shape.slices() }
}

data Bit { word: Size, mask: u64 }

// Each slot scrambles the hash in its own way, so two hashes that share a bit in one slice are no
// likelier to in the next. The error rate depends on that.
inline fn Shape.bit_for(self, hash: u64, slot: Size) -> Bit {
  require slot < @slices() and @ring_words() <= Size.largest()
  claim never panics
  claim slot * @slice_words <= result.word < (slot + 1) * @slice_words
  claim result.word < @ring_words() and is_one_bit(result.mask)

  scrambled = splitmix.mix(hash +% u64(slot) *% splitmix.increment)
  Bit {
    word: slot * @slice_words + Int(scrambled.mul_high(u64(@slice_words))),
    mask: u64(1) << Int(scrambled & 63),
  }
}

// Whether the `run` slices from this depth on all have the hash.
pub spec fn Ring.has_run(self, hash: u64, start: Int) -> Bool {
  0 <= start <= @shape.spare and every depth in start..start + @shape.run { @has_bit(hash, depth) }
}

pub spec fn Ring.words_held(self) -> Int { @words.size }

pub spec fn Ring.is_blank(self) -> Bool {
  every word in @words { word == 0 }
}

// Whether the two hashes fall on the same bit of the slice at this depth.
pub spec fn Ring.shares_bit(self, a: u64, b: u64, depth: Int) -> Bool {
  0 <= depth < @shape.slices()
    and @shape.bit_for(a, @slot_at(depth)) == @shape.bit_for(b, @slot_at(depth))
}

// Whether this ring is the other one after an add. If it turned, each slice has sunk by one and the
// newest began empty. The only new bits are the added hash's, in the newest `run` slices.
pub spec fn Ring.follows(self, earlier: Ring, added: u64) -> Bool {
  sunk = Int(earlier.is_due_to_turn())
  @shape == earlier.shape
    and @adds_since_turn == (if sunk == 1 { 1 } else { earlier.adds_since_turn + 1 })
    and @newest_slot == earlier.slot_at(if sunk == 1 { @shape.slices() - 1 } else { 0 })
    and every hash: u64 {
      every depth in 0..@shape.slices() {
        @has_bit(hash, depth)
          == ((depth >= sunk and earlier.has_bit(hash, depth - sunk))
            or (depth < @shape.run and @shares_bit(added, hash, depth)))
      }
    }
}

// How many of the latest adds came after the slice at this depth stopped being the newest.
pub spec fn Ring.adds_above(self, depth: Int) -> Int {
  if depth <= 0 { 0 } else { @adds_since_turn + (depth - 1) * @shape.step }
}

// Whether the hash shares its bit in this slice with one of the adds that the slice took. Those
// were made while it was one of the newest `run`. `latest` has the adds' hashes, newest first.
pub spec fn Ring.was_written(self, latest: [u64], hash: u64, depth: Int) -> Bool {
  opaque
  any age in @adds_above(depth + 1 - @shape.run)..min(@adds_above(depth + 1), latest.size) {
    @shares_bit(latest[age], hash, depth)
  }
}

// Whether the hash's bit in this slice came with the words that the ring was restored from, and
// there haven't yet been enough adds to wipe it. `restored` is empty for a ring that began blank.
pub spec fn Ring.was_restored(self, restored: [u64], adds: Int, hash: u64, depth: Int) -> Bool {
  opaque
  if not (0 <= depth < @shape.slices()) or adds >= @adds_above(depth + 1) { return false }

  bit = @shape.bit_for(hash, @slot_at(depth))
  bit.word < restored.size and (restored[bit.word] & bit.mask) != 0
}

pub spec fn Ring.was_set(self, restored: [u64], latest: [u64], hash: u64, depth: Int) -> Bool {
  @was_written(latest, hash, depth) or @was_restored(restored, latest.size, hash, depth)
}

// Whether that's so of all the `run` slices from this depth on.
pub spec fn Ring.run_was_set(self, restored: [u64], latest: [u64], hash: u64, start: Int) -> Bool {
  every depth in start..start + @shape.run { @was_set(restored, latest, hash, depth) }
}

// Whether the ring has the bits that are left from a restore and these later adds, and no others.
pub spec fn Ring.holds_just(self, restored: [u64], latest: [u64]) -> Bool {
  every hash: u64 {
    every depth in 0..@shape.slices() {
      @has_bit(hash, depth) == @was_set(restored, latest, hash, depth)
    }
  }
}

// The hashes that a ring of this shape can still hold after one more add, newest first.
pub spec fn Shape.latest_after(self, latest: [u64], added: u64) -> [u64] {
  [added] + latest[..min(latest.size, @slices() * @step - 1)]
}

// Whether the two have the same shape, and are at the same point in a lap.
pub spec fn Ring.is_in_step_with(self, other: Ring) -> Bool {
  @shape == other.shape
    and @newest_slot == other.newest_slot
    and @adds_since_turn == other.adds_since_turn
}
