// Chooses a ring's shape from a window, an error target and a memory limit.

import ./error_bound
import ./ring { Shape, SliceWords, Spare, Step }

// With fewer steps in a window, an age would say little, and items would fade in large lumps.
const min_steps = 8

pub type Refusal =
  | window_not_positive
  | error_rate_out_of_range
  // The same window and error rate are accepted with a limit of this many bytes.
  | needs_more_memory(Int)
  // No memory limit would help.
  | out_of_reach

Refusal is Shown {
  fn text(self) -> Text {
    match self {
      :window_not_positive => "the window has to be at least 1"
      :error_rate_out_of_range => "the error rate has to be above 0 and below 1"
      :needs_more_memory(bytes) => "that window and error rate need max_bytes of at least {bytes}"
      :out_of_reach => "no amount of memory gives that error rate over that window"
    }
  }
}

// A longer ring wastes less of its memory on items that are fading out, but a lookup reads more of
// its slices. So this takes the shortest ring that's at most a quarter larger than the smallest, or
// a longer one if the limit calls for it.
pub fn choose_shape(window: Int, target: F64, max_bytes: Int) -> Shape fails Refusal {
  claim if succeeds {
    window >= 1 and suits(result, window, target) and result.bytes() <= max_bytes
  }

  claim (fails :window_not_positive) == (window < 1)
  claim (fails :error_rate_out_of_range) == (window >= 1 and not (0.0 < target < 1.0))

  // Whether it's accepted turns on a least size, which doesn't depend on the limit.
  claim if window >= 1 and 0.0 < target < 1.0 {
    if smallest_shape(window, target)?.bytes() is some(bytes) {
      if bytes <= max_bytes {
        succeeds and result.bytes() <= bytes + bytes / 4
      } else {
        fails :needs_more_memory(bytes)
      }
    } else {
      fails :out_of_reach
    }
  }

  if window < 1 { fail :window_not_positive }
  if not (0.0 < target < 1.0) { fail :error_rate_out_of_range }

  smallest = smallest_shape(window, target) else fail :out_of_reach
  least = smallest.bytes()
  if least > max_bytes { fail :needs_more_memory(least) }

  allowed = min(max_bytes, least + least / 4)
  for spare in 1..smallest.spare {
    if smallest_with(spare, window, target, allowed) is some(shape) { return shape }
  }

  smallest
}

// Tries every way to cut the window into steps. Slices are whole words, so the sizes jump
// about, and a cut that was skipped could be the only one that fits.
fn smallest_shape(window: Int, target: F64) -> Shape? {
  require window >= 1
  claim if result is some(shape) { suits(shape, window, target) }

  var best: Shape? = none
  for spare in 1..=min(window, ring.max_spare) {
    limit = if best is some(shape) { shape.bytes() - 1 } else { Int.max_value() }
    best = smallest_with(spare, window, target, limit) else best
  }

  best
}

// Returns the smallest ring within the limit that cuts the window into `spare` steps. Of two
// rings of one size, it keeps the one with the shorter run.
fn smallest_with(spare: Spare, window: Int, target: F64, max_bytes: Int) -> Shape? {
  require window >= 1
  claim if result is some(shape) { suits(shape, window, target) and shape.bytes() <= max_bytes }

  step = try step_for(window, spare)
  var best: Shape? = none, most_ring_words = min(max_bytes / 8, ring.max_ring_words)
  for run in 1..=ring.max_run {
    invariant most_ring_words <= min(max_bytes / 8, ring.max_ring_words)
    invariant if best is some(shape) { suits(shape, window, target) and shape.bytes() <= max_bytes }

    slice_words = SliceWords.of(most_ring_words / (run + spare)) else break
    largest = Shape { run, spare, step, slice_words }
    if meets(largest, target) {
      shape = shrink(largest, target)
      (best, most_ring_words) = (shape, shape.ring_words() - 1)
    }
  }

  best
}

// Returns none if the steps would be too long, or if fewer of them would cover the window.
fn step_for(window: Int, spare: Spare) -> Step? {
  require window >= 1
  claim if result is some(step) {
    window <= spare * step < window + step and step <= window.ceil_div(8)
  }

  step = window.ceil_div(spare)
  if step > window.ceil_div(min_steps) { return none }
  if window.ceil_div(step) < spare { return none }
  Step.of(step)
}

// Finds the smallest slices that still meet the target, by bisection.
fn shrink(largest: Shape, target: F64) -> Shape {
  claim result == Shape { ..largest, slice_words: result.slice_words }
  claim result.slice_words <= largest.slice_words
  claim if meets(largest, target) { meets(result, target) }

  var best = largest, too_few: Size = 0
  while best.slice_words - too_few > 1 {
    middle = Shape { ..best, slice_words: (too_few + best.slice_words) / 2 }
    if meets(middle, target) { best = middle } else { too_few = middle.slice_words }
  }

  best
}

// At any target, a ring has to ride out a storm, go on turning and meet the bound.
fn meets(shape: Shape, target: F64) -> Bool {
  if not has_room_for_free_repeats(shape) { return false }

  // The bound would refuse such a ring too, since it's then 1. Asking first is far quicker, and
  // shows the prover that a new filter's slices can't fill.
  if error_bound.can_fill(shape) { return false }

  // The first of these is only here for speed. It rules out nearly all the rings that a search
  // tries.
  error_bound.if_all_are_added(shape) <= target and error_bound.for_any_consumer(shape) <= target
}

// Whether a slice has at least 3 bits for each add in a step. Few enough new items are then
// mistaken for repeats of age 0 that all of those can be free.
pub fn has_room_for_free_repeats(shape: Shape) -> Bool { 64 * shape.slice_words >= 3 * shape.step }

spec fn suits(shape: Shape, window: Int, target: F64) -> Bool {
  window <= shape.spare * shape.step < window + shape.step
    and shape.ring_words() <= ring.max_ring_words
    and shape.step <= window.ceil_div(8)
    and meets(shape, target)
}
