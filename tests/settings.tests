// What a new filter makes of its window, its target and its limit.

import recently_seen { Filter, Refusal }
import ./helpers/filters { limit }

test "a filter that can't fit is refused, and is told what it needs" {
  expect Filter.new(1000, 1e-3, 3295) fails :needs_more_memory(3296)
  filter = Filter.new(1000, 1e-3, 3296)
  expect filter.bytes() == 3296 and filter.window == 1000
}

test "a limit that's enough for a window is enough for a slightly smaller one" {
  expect Filter.new(1837, 1e-6, 10_000) succeeds
  expect Filter.new(1833, 1e-6, 10_000) succeeds
}

test "a tighter limit gives a smaller filter with a smaller step" {
  (max_bytes, bytes, step) = each((6000, 5952, 14), (5400, 5400, 5))
  filter = Filter.new(1000, 1e-6, max_bytes, seed: 7)
  expect filter.bytes() == bytes and filter.age_step() == step
  expect Filter.new(1000, 1e-6, 5399, seed: 7) fails :needs_more_memory(5400)
}

test "a tiny window can need more memory than a larger one" {
  expect Filter.new(8, 0.5, 0, seed: 7) fails :needs_more_memory(72)
  expect Filter.new(9, 0.5, 0, seed: 7) fails :needs_more_memory(48)
}

fn reason_for_refusing(window: Int, target: F64) -> Text {
  _ = Filter.new(window, target, limit, seed: 7) catch Refusal(refusal) { return "{refusal}" }
  panic("it was accepted")
}

test reason_for_refusing {
  0, 2.0      => "the window has to be at least 1"
  1000, 1.0   => "the error rate has to be above 0 and below 1"
  1000, 1e-17 => "no amount of memory gives that error rate over that window"
}
