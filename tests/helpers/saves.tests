// The sample saves, and the helpers of the tests that read or make a save.

import recently_seen { Filter, Restorer }

// The tests take these places and sizes from the format's description, and not from the code.
pub table Field   | at: Int {
  version         | 8
  window          | 16
  seed            | 24
  run             | 32
  spare           | 40
  step            | 48
  slice_words     | 56
  newest_slot     | 64
  adds_since_turn | 72
  bookmark_size   | 80
}

pub const header_checksum_at = 88
pub const header_size = 96
pub const checksum_size = 8
pub const seal_size = 32

pub fn field_of(saved: [u8], field: Field) -> Int { Int(saved.load_le64(field.at)) }

// A separate program wrote this from the format's description. It has a window of 100 at 0.02, the
// seed 7, the items m0 to m199, and the bookmark "offset=200". Every release has to read it, so
// never write it again.
pub const version_1: [u8] = embed "../version_1.save"

// The same filter and bookmark in version 2, also from a separate program. Never write it again.
pub const version_2: [u8] = embed "../version_2.save"

// An earlier release wrote this for `filter_with(3000)`, with the bookmark "offset=3000".
pub const version_1_window_1000: [u8] = embed "../version_1_window_1000.save"

// An earlier release wrote this, with a window of 1,000 at 0.9, the seed 7 and the items m0 to
// m1125.
pub const version_1_crowded: [u8] = embed "../version_1_crowded.save"

pub fn restore_in_pieces(saved: [u8], size: Int, max_bytes: Int) -> (Filter, List<u8>) {
  var restorer = Restorer.new(max_bytes)
  for piece in saved.chunks(size) { restorer.add(piece) }
  restorer.finish()
}

pub fn restarted(filter: Filter) -> Filter { Filter.restore(filter.save(), filter.bytes()).0 }
