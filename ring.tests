import splitmix

// The same structure, written plainly: a list of slices with the newest first, each a set of bits.
data PlainSlice { slot: Int, bits: Set<Int> }
type PlainRing { shape: Shape, slices: List<PlainSlice>, adds: Int }

fn PlainRing.new(shape: Shape) -> PlainRing {
  slices = List.filled_by(shape.run + shape.spare, slot => PlainSlice { slot, bits: Set() })
  PlainRing { shape, slices, adds: 0 }
}

fn plain_bit(hash: u64, slot: Int, slice_words: Int) -> Int {
  scrambled = splitmix.mix(hash +% u64(slot) *% splitmix.increment)
  Int(i128(scrambled) * i128(slice_words) / (i128(1) << 64)) * 64 + Int(scrambled % 64)
}

fn PlainRing.add(edit self, hash: u64) {
  if @adds > 0 and @adds % @shape.generation == 0 {
    oldest = @slices.pop() else panic("a ring has slices")
    @slices.insert(0, PlainSlice { slot: oldest.slot, bits: Set() })
  }

  for edit slice in @slices[..@shape.run] {
    slice.bits.add(plain_bit(hash, slice.slot, @shape.slice_words))
  }

  @adds += 1
}

fn PlainRing.find_run(self, hash: u64) -> Int? {
  agrees = @slices.map(slice => slice.bits.has(plain_bit(hash, slice.slot, @shape.slice_words)))
  for start in 0..=@shape.spare {
    if not agrees[start..start + @shape.run].has(false) { return start }
  }

  none
}

type Few = Int where 1 <= it <= 6
type Crowd = Int where 1 <= it <= 40

// The slices are so small that they often agree by chance.
test "it agrees with a plain ring" (run: Few, spare: Few, generation: Crowd, seed: u64) {
  shape = Shape { run, spare, generation, slice_words: each(1, 3) }
  var ring = Ring.new(shape), plain = PlainRing.new(shape), state = seed
  for _ in 0..2 * (run + spare) * generation {
    added = splitmix.next(edit state) % 300
    ring.add(added)
    plain.add(added)

    asked = splitmix.next(edit state) % 400
    expect ring.find_run(asked) == plain.find_run(asked)
    expect ring.find_run(added) == 0
  }
}

test "a run sinks by a slice at each turn, until its end is wiped" {
  var ring = Ring.new(Shape { run: 3, spare: 2, generation: 2, slice_words: 1000 })
  expect ring.find_run(7) is none

  ring.add(7)
  for depth in [some(0), 1, 1, 2, 2, none] {
    ring.add(8)
    expect ring.find_run(7) == depth
  }
}
