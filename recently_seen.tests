// The tests that look inside a Filter. Those of its public calls are in tests/.

import ./tests/helpers/filters { add_items, new_filter }

// The error rate counts on all 64 bits. These values are the reference implementation's.
test "an item's hash is the whole of its XXH64" {
  filter = new_filter(1, 0.5)
  expect filter.hash("") == 0xef46_db37_51d8_e999
  expect filter.hash("abc") == 0x44bc_2cf5_ad77_0999
  expect filter.hash("Nobody inspects the spammish repetition") == 0xfbce_a83c_8a37_8bf1
  expect new_filter(1, 0.5, seed: 2_654_435_761).hash("") == 0xac75_fda2_929b_17ef
}

test "nothing is left of an item once it's forgotten" {
  var first = new_filter(40, 0.01), second = new_filter(40, 0.01)
  past = each(1..=11)
  add_items(edit first, 0, past)
  add_items(edit second, 500, 500 + past)
  for n in 0..first.forgotten_after() {
    first.add("steady {n % 2}")
    second.add("steady {n % 2}")
  }

  expect first.ring == second.ring
}

test "an age counts the adds since the item's latest one" {
  // These slices are too sparse to agree by chance, so the ages are exact.
  shape = ring.Shape { run: 3, spare: 8, step: 1, slice_words: 1000 }
  var filter = Filter { window: 8, seed: 0, ring: Ring.new(shape) }
  expect filter.age_step() == 1 and filter.age("a") is none
  for item in ["a", "b", "c", "b", "d"] { filter.add(item) }
  expect ["a", "b", "c", "d", "e"].map(item => filter.age(item)) == [some(4), 1, 2, 0, none]
}
