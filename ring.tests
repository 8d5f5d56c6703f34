import splitmix

// The same structure, written plainly: a list of slices with the newest first, each a set of bits.
data PlainSlice { slot: Int, bits: Set<Int> }
type PlainRing { shape: Shape, slices: List<PlainSlice>, adds: Int }

fn PlainRing.new(shape: Shape) -> PlainRing {
  slices = List.filled_by(shape.run + shape.spare, slot => PlainSlice { slot, bits: Set() })
  PlainRing { shape, slices, adds: 0 }
}

fn plain_bit(hash: u64, slot: Int, slice_words: Int) -> Int {
  scrambled = splitmix.mix(hash +% u64(slot) *% splitmix.increment)
  Int(i128(scrambled) * i128(slice_words) / (i128(1) << 64)) * 64 + Int(scrambled % 64)
}

fn PlainRing.add(edit self, hash: u64) {
  if @adds > 0 and @adds % @shape.step == 0 {
    oldest = @slices.pop() else panic("a ring has slices")
    @slices.insert(0, PlainSlice { slot: oldest.slot, bits: Set() })
  }

  for edit slice in @slices[..@shape.run] {
    slice.bits.add(plain_bit(hash, slice.slot, @shape.slice_words))
  }

  @adds += 1
}

fn PlainRing.find_run(self, hash: u64) -> Int? {
  agrees = @slices.map(slice => slice.bits.has(plain_bit(hash, slice.slot, @shape.slice_words)))
  for start in 0..=@shape.spare {
    if not agrees[start..start + @shape.run].has(false) { return start }
  }

  none
}

type Few = Int where 1 <= it <= 6
type Crowd = Int where 1 <= it <= 40

// The hashes use all 64 bits, but there are few of them, so that they repeat.
fn expect_same_as_plain(shape: Shape, seed: u64, hash_count: u64) {
  var ring = Ring.new(shape), plain = PlainRing.new(shape), state = seed
  for _ in 0..2 * (shape.run + shape.spare) * shape.step {
    added = splitmix.mix(splitmix.next(edit state) % hash_count)
    ring.add(added)
    plain.add(added)

    asked = splitmix.mix(splitmix.next(edit state) % (hash_count + hash_count / 3))
    expect ring.find_run(asked) == plain.find_run(asked)
    expect ring.find_run(added) == 0
  }
}

// The slices are so small that they often agree by chance.
test "it agrees with a plain ring" (run: Few, spare: Few, step: Crowd, seed: u64) {
  expect_same_as_plain(Shape { run, spare, step, slice_words: each(1, 3) }, seed, 300)
}

test "it agrees with a plain ring that's long" {
  (run, spare) = each((24, 330), (max_run, 100))
  expect_same_as_plain(Shape { run, spare, step: 2, slice_words: 1 }, 1, 3000)
}

// A ring this large can't be built in a test, but the places of its bits can be worked out.
test "a hash has the plain ring's bit in slices of any size" (hash: u64) {
  slice_words = each(1, 1000, (1 << 26) + 1, (1 << 32) + 1, max_ring_words / (max_run + max_spare))
  shape = Shape { run: max_run, spare: max_spare, step: 1, slice_words }
  for slot in [0, 1, 255, 256, shape.slices() - 1] {
    place = plain_bit(hash, slot, slice_words)
    expect shape.bit_for(hash, slot)
      == Bit { word: slot * slice_words + place / 64, mask: u64(1) << (place % 64) }
  }
}

test "a hash that differs in any one bit isn't found" (hash: u64) {
  var ring = Ring.new(Shape { run: 4, spare: 2, step: 1, slice_words: 1000 })
  ring.add(hash)
  for bit in 0..64 { expect ring.find_run(hash ^ (u64(1) << bit)) is none }
}

test "a run sinks by a slice at each turn, until its end is wiped" {
  var ring = Ring.new(Shape { run: 3, spare: 2, step: 2, slice_words: 1000 })
  expect ring.find_run(7) is none

  ring.add(7)
  for depth in [some(0), 1, 1, 2, 2, none] {
    ring.add(8)
    expect ring.find_run(7) == depth
  }
}
