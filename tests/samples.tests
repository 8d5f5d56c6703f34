// The filters and saves that the tests in this folder share.

import crc
import recently_seen { Filter, Restorer }

pub const limit = 1_000_000

// A separate program wrote this from the format's description. It has a window of 100 at 0.02, the
// seed 7, the items m0 to m199, and the bookmark "offset=200". Every release has to read it, so
// never write it again.
pub const version_1: [u8] = embed "version_1.save"

// The same filter and bookmark in version 2, also from a separate program. Never write it again.
pub const version_2: [u8] = embed "version_2.save"

// An earlier release wrote this for `filter_with(3000)`, with the bookmark "offset=3000".
pub const version_1_window_1000: [u8] = embed "version_1_window_1000.save"

// An earlier release wrote this, with a window of 1,000 at 0.9, the seed 7 and the items m0 to
// m1125.
pub const version_1_crowded: [u8] = embed "version_1_crowded.save"

// Restores an empty filter with a ring of 8 spare slices, as earlier releases chose at loose
// targets.
pub fn earlier_filter(window: u64, run: u64, slice_words: u64) -> Filter {
  var saved = copy "RSFILTER".bytes
  for field in [1, window, 0, run, 8, window / 8, slice_words, 0, 0, 0] { saved.put_le64(field) }
  header_checksum = crc.crc64(0, saved)
  saved.put_le64(header_checksum)
  saved.grow_by(8 * (Int(run) + 8) * Int(slice_words), 0)
  saved.put_le64(crc.crc64(header_checksum, saved[96..]))
  Filter.restore(saved, limit).0
}

pub fn add_items(edit filter: Filter, from: Int, to: Int) {
  for n in from..to { filter.add("m{n}") }
}

pub fn filter_with(items: Int) -> Filter {
  var filter = Filter.new(1000, 1e-6, limit, seed: 7)
  add_items(edit filter, 0, items)
  filter
}

pub type Memory = least | plenty

pub fn new_filter(window: Int, target: F64, memory: Memory, seed: u64) -> Filter {
  max_bytes = if memory is :least { 0 } else { Int.max_value() }
  Filter.new(window, target, max_bytes, seed) catch :needs_more_memory(least) {
    Filter.new(window, target, least, seed)
  }
}

pub fn count_seen(filter: Filter, from: Int, to: Int) -> Int {
  var seen = 0
  for n in from..to { seen += Int(filter.has("m{n}")) }
  seen
}

// It adds every item or just those that weren't seen, by `add` or by giving it to `check_and_add`.
pub type Consumer = add_all | give_all | add_unseen | give_unseen

// Returns whether the consumer skips the item.
pub fn deliver(edit filter: Filter, consumer: Consumer, item: [u8]) -> Bool {
  was_seen = filter.has(item)
  match consumer {
    :add_unseen | :give_unseen if was_seen => {}
    :add_all | :add_unseen => filter.add(item)
    :give_all | :give_unseen => expect filter.check_and_add(item) == was_seen
  }

  was_seen
}

pub fn restore_in_pieces(saved: [u8], size: Int, max_bytes: Int) -> (Filter, List<u8>) {
  var restorer = Restorer.new(max_bytes)
  for piece in saved.chunks(size) { restorer.add(piece) }
  restorer.finish()
}
