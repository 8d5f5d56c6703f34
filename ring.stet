// The ring of bit arrays behind a filter. It works on hashes, and knows nothing of error rates.
//
// A slice's slot is its place in memory, and never changes. Its depth is how many slices are newer
// than it, and goes up by one each time that the ring turns.

import splitmix

pub const max_run = 80
pub const max_spare = 4096
pub const max_generation = 1 << 48

// This is 256 TiB, which is as much as a processor can address.
pub const max_words = 1 << 45

pub type Run = Int where 1 <= it <= max_run
pub type Spare = Int where 1 <= it <= max_spare
pub type Generation = Int where 1 <= it <= max_generation
pub type Words = Int where 1 <= it <= max_words

pub data Shape {
  // How many slices an item is written to, and so how many in a row have to agree.
  run: Run,
  // How many more slices there are. An item's run stays whole for this many turns.
  spare: Spare,
  // How many adds there are between turns.
  generation: Generation,
  // The size of each slice, in 64-bit words.
  slice_words: Words,
}

pub fn Shape.slices(self) -> Int { @run + @spare }

pub fn Shape.words(self) -> Int { @slices() * @slice_words }

pub fn Shape.bytes(self) -> Int { 8 * @words() }

pub type Ring {
  pub readonly shape: Shape,
  // The slices, one after another in the order of their slots.
  words: List<u64>,
  newest_slot: Size,
  adds_since_turn: Size,
}
  where words.size == shape.words()
    and newest_slot < shape.slices()
    and adds_since_turn <= shape.generation

pub fn Ring.new(shape: Shape) -> Ring {
  // The system may only back a list that starts as zeros when each page is first written, and the
  // process would then grow for a whole lap of the ring. Starting with ones takes it all now.
  var words = List.filled(shape.words(), u64.max_value())
  words.fill(0)
  Ring { shape, words, newest_slot: 0, adds_since_turn: 0 }
}

// Writes the hash to the newest slices. It does so even if the ring has it already, since the run
// that's there may be about to lose a slice.
pub fn Ring.add(edit self, hash: u64) {
  if @adds_since_turn == @shape.generation { @turn() }

  for depth in 0..@shape.run {
    bit = @bit_for(hash, depth)
    @words[bit.word] |= bit.mask
  }

  @adds_since_turn += 1
}

// Wipes the oldest slice, and makes it the newest.
fn Ring.turn(edit self) {
  @newest_slot = @slot_at(@shape.slices() - 1)
  start = @newest_slot * @shape.slice_words
  @words[start..start + @shape.slice_words].fill(0)
  @adds_since_turn = 0
}

// Returns the depth at which the newest run of slices that all have the hash begins.
pub fn Ring.find_run(self, hash: u64) -> Size? {
  // Each run is tested from its old end, since a miss there rules out every run that starts at or
  // before it. The slices in start..known have the hash already, so no slice is read twice.
  var start = 0, known = 0
  while start <= @shape.spare {
    end = start + @shape.run
    var from = end
    while from > known and @has_bit(hash, from - 1) { from -= 1 }
    if from == known { return start }
    (start, known) = (from, end)
  }

  none
}

// Returns how many adds there have been since the slice at this depth stopped being the newest.
pub fn Ring.age_at(self, depth: Size) -> Size {
  require depth < @shape.slices()

  if depth == 0 { 0 } else { @adds_since_turn + (depth - 1) * @shape.generation }
}

inline fn Ring.has_bit(self, hash: u64, depth: Size) -> Bool {
  require depth < @shape.slices()

  bit = @bit_for(hash, depth)
  (@words[bit.word] & bit.mask) != 0
}

fn Ring.slot_at(self, depth: Size) -> Size {
  require depth < @shape.slices()

  slot = @newest_slot + depth
  if slot < @shape.slices() { slot } else { slot - @shape.slices() }
}

data Bit { word: Size, mask: u64 }

// Each slot scrambles the hash in its own way, so two hashes that share a bit in one slice are no
// likelier to in the next. The error rate depends on that.
inline fn Ring.bit_for(self, hash: u64, depth: Size) -> Bit {
  require depth < @shape.slices()

  slot = @slot_at(depth)
  scrambled = splitmix.mix(hash +% u64(slot) *% splitmix.increment)
  Bit {
    word: slot * @shape.slice_words + Int(scrambled.mul_high(u64(@shape.slice_words))),
    mask: u64(1) << Int(scrambled & 63),
  }
}
