import ./tests/helpers/filters { least_bytes }

const no_limit = Int.max_value()

test "a shape covers the window and meets the target, right down to the least memory" {
  window = each(1, 2, 3, 100, 4097, 1_000_003, 5_000_000_000)
  target = each(0.999, 0.1, 1e-3, 1e-9)
  least = least_bytes(window, target)
  for limit in [least, least + least / 10, no_limit] {
    shape = choose_shape(window, target, limit)
    expect shape.spare * shape.step >= window
    expect shape.step <= window.ceil_div(8)
    expect error_bound.for_any_consumer(shape) <= target
    expect least <= 8 * (shape.run + shape.spare) * shape.slice_words <= limit
    expect shape.bytes() <= least + least / 4
  }

  expect choose_shape(window, target, least - 1) fails :needs_more_memory(least)
}

test "spare memory buys a shorter ring" {
  tight = choose_shape(1_000_000, 1e-3, least_bytes(1_000_000, 1e-3))
  expect choose_shape(1_000_000, 1e-3, no_limit).slices() < tight.slices() / 4
}

// Tries every step that's fine enough, with every run, in the largest slices that fit the limit.
fn ring_that_fits(window: Int, target: F64, limit: Int) -> Shape? {
  for step in 1..=window.ceil_div(8) {
    spare = Spare.of(window.ceil_div(step)) else continue
    for run in 1..=ring.max_run {
      slice_words = SliceWords.of(limit / 8 / (run + spare)) else break
      shape = Shape { run, spare, step, slice_words }
      if 64 * slice_words < 3 * step { continue }
      if error_bound.for_any_consumer(shape) <= target { return shape }
    }
  }

  none
}

fn expect_refused_only_if_no_ring_fits(window: Int, target: F64) {
  least = least_bytes(window, target)
  expect ring_that_fits(window, target, least - 1) is none
  expect ring_that_fits(window, target, least) is not none
}

type Window = Int where 1 <= it <= 3000

// This stands for a target from about 0.8 down to 1e-15.
type Strictness = Int where 1 <= it <= 150

fn target_for(strictness: Strictness) -> F64 { F64(10).pow(-F64(strictness) / 10.0) }

test "a limit is refused only if no ring fits it" (window: Window, strictness: Strictness) {
  expect_refused_only_if_no_ring_fits(window, target_for(strictness))
}

test "a limit is refused only if no ring fits it, at the loosest targets" (window: Window) {
  expect_refused_only_if_no_ring_fits(window, each(0.9, 0.99, 1.0 - F64.epsilon()))
}

// The best rings here have runs of up to 53, and up to 4,000 spare slices.
test "a limit is refused only if no ring fits it, where the best rings are long" {
  expect_refused_only_if_no_ring_fits(20_000, each(1e-3, 1e-9, 1.14e-15, 1.09e-15))
}

test "settings that make no sense are refused" {
  expect choose_shape(each(0, -1, Int.min_value()), 0.01, no_limit) fails :window_not_positive
  for target in [0.0, -0.5, 1.0, 2.0, F64.nan(), F64.infinity()] {
    expect choose_shape(10, target, no_limit) fails :error_rate_out_of_range
  }

  expect choose_shape(10, 0.01, each(0, -1, Int.min_value())) fails :needs_more_memory(_)
}

test "a target that no memory can meet is refused" {
  expect choose_shape(1_000_000, 1e-14, no_limit) fails :out_of_reach
  expect choose_shape(1, 5e-324, no_limit) fails :out_of_reach
  expect choose_shape(each(1 << 55, Int.max_value()), 0.5, no_limit) fails :out_of_reach
}

// The claims would let any settings be called out of reach, so this tries some near the edge.
test "a target just above the chance of equal hashes is accepted, and so is a ring of 128 TiB" {
  window = each(1000, 1_000_000, 1_000_000_000)
  expect choose_shape(window, 2.0 * F64(window) * F64(2).powi(-64), no_limit) succeeds
  expect choose_shape(1 << 46, 0.01, no_limit).bytes() >= 1 << 47
}

test "a target that only the longest ring can meet is accepted" {
  shape = choose_shape(4096, 4099.5 * F64(2).powi(-64), no_limit)
  expect shape.spare == 4096 and shape.step == 1
}

test "a refusal says how much memory would do" {
  expect "{Refusal.needs_more_memory(96)}"
    == "that window and error rate need max_bytes of at least 96"
}
