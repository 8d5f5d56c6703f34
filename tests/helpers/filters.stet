// Makes and fills the filters that tests use. It's a plain module, so scripts can import it too.

import recently_seen { Filter }

// This is room to spare for any window that's in the thousands.
pub const limit = 1_000_000

// The least memory gives the longest rings and the fullest slices.
pub type Memory = least | plenty

pub fn max_bytes_for(window: Int, target: F64, memory: Memory) -> Int {
  match memory {
    :least => least_bytes(window, target)
    :plenty => Int.max_value()
  }
}

pub fn least_bytes(window: Int, target: F64) -> Int {
  _ = Filter.new(window, target, max_bytes: 0) catch :needs_more_memory(least) { return least }
  panic("it fitted in no memory at all")
}

pub fn new_filter(window: Int, target: F64, memory: Memory = :plenty, seed: u64 = 0) -> Filter {
  Filter.new(window, target, max_bytes_for(window, target, memory), seed)
}

// The usual filter of the tests, after the items from m0 on have been added.
pub fn filter_with(items: Int) -> Filter {
  var filter = Filter.new(1000, 1e-6, limit, seed: 7)
  add_items(edit filter, 0, items)
  filter
}

// Item n is the text "m{n}". Here and below, `to` is left out, as it is from `from..to`.
pub fn add_items(edit filter: Filter, from: Int, to: Int) {
  for n in from..to { filter.add("m{n}") }
}

pub fn count_seen(filter: Filter, from: Int, to: Int) -> Int {
  var seen = 0
  for n in from..to { seen += Int(filter.has("m{n}")) }
  seen
}
