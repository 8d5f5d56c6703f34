// Times a full filter's calls, for windows from one that fits in the cache to one that doesn't.

import recently_seen { Filter }

const calls = 4_000_000

fn id(n: Int) -> [u8; 8] { u64(n).le_bytes() }

// Returns the mean time of a call, in nanoseconds.
fn time(call: fn(Int)) -> Text {
  start = Clock.monotonic()
  for n in 0..calls { call(n) }
  ((Clock.monotonic() - start).float_seconds() * 1e9 / F64(calls)).to_fixed(0)
}

fn measure(window: Int, error_rate: F64) {
  var filter = Filter.new(window, error_rate, max_bytes: 1 << 30), mistakes = 0, found = 0
  filled = filter.forgotten_after()
  for n in 0..filled { filter.add(id(n)) }

  add = time(n => filter.add(id(filled + n)))
  added = filled + calls
  miss = time(n => { mistakes += Int(filter.has(id(added + n))) })
  hit = time(n => { found += Int(filter.has(id(added - 1 - n * 7919 % window))) })
  checked = time(n => { _ = filter.check_and_add(id(added + n)) })
  storm = time(_ => { _ = filter.check_and_add(id(added + calls - 1)) })
  Console.print("window {window}, error rate {error_rate}, {filter.bytes().with_commas()} bytes")
  Console.print("  add {add} ns, new item {miss} ns, seen item {hit} ns")
  Console.print("  check_and_add: new item {checked} ns, free repeat {storm} ns")
  Console.print("  of {calls}, mistook {mistakes} new items and missed {calls - found} seen ones")
}

fn main() {
  for window in [10_000, 1_000_000, 100_000_000] {
    for error_rate in [1e-3, 1e-6] { measure(window, error_rate) }
  }
}
