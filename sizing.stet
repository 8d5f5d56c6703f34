// Chooses a ring's shape from a window, an error target and a memory limit.

import ./error_rate
import ./ring { Generation, Shape, Spare, Words }

// With fewer generations in a window, an age would say little, and items would fade in large lumps.
const min_generations = 8

pub type Refusal =
  | window_not_positive
  | error_rate_out_of_range
  // The same window and error rate are accepted with a limit of this many bytes.
  | needs_more_memory(Int)
  // No memory limit would help.
  | out_of_reach

Refusal is Shown {
  fn text(self) -> Text {
    match self {
      :window_not_positive => "the window has to be at least 1"
      :error_rate_out_of_range => "the error rate has to be above 0 and below 1"
      :needs_more_memory(bytes) => "that window and error rate need max_bytes of at least {bytes}"
      :out_of_reach => "no amount of memory gives that error rate over that window"
    }
  }
}

// A longer ring wastes less of its memory on items that are fading out, but a lookup reads more of
// its slices. So this takes the shortest ring that's at most a quarter larger than the smallest, or
// a longer one if the limit calls for it.
pub fn choose_shape(window: Int, target: F64, max_bytes: Int) -> Shape fails Refusal {
  claim if succeeds {
    window >= 1 and suits(result, window, target) and result.bytes() <= max_bytes
  }

  claim (fails :window_not_positive) == (window < 1)
  claim (fails :error_rate_out_of_range) == (window >= 1 and not (0.0 < target < 1.0))

  // Whether it's accepted turns on a least size, which doesn't depend on the limit.
  claim if window >= 1 and 0.0 < target < 1.0 {
    if least_size(candidates(window, target)) is some(bytes) {
      if bytes <= max_bytes {
        succeeds and result.bytes() <= bytes + bytes / 4
      } else {
        fails :needs_more_memory(bytes)
      }
    } else {
      fails :out_of_reach
    }
  }

  if window < 1 { fail :window_not_positive }
  if not (0.0 < target < 1.0) { fail :error_rate_out_of_range }

  shapes = candidates(window, target)
  least = least_size(shapes) else fail :out_of_reach
  allowed = min(max_bytes, least + least / 4)
  shapes.first_where(shape => shape.bytes() <= allowed) else fail :needs_more_memory(least)
}

fn least_size(shapes: [Shape]) -> Int? { shapes.map(shape => shape.bytes()).min() }

// Cuts the window into more and more generations, and returns the smallest ring for each cut.
fn candidates(window: Int, target: F64) -> List<Shape> {
  require window >= 1
  claim every shape in result { suits(shape, window, target) }

  var shapes = List<Shape>(), parts = min_generations
  while parts <= ring.max_spare {
    invariant every shape in shapes { suits(shape, window, target) }

    if Generation.of(window.ceil_div(parts)) is some(generation) {
      // Rounding the generation up can leave fewer of them to cover the window.
      spare = window.ceil_div(generation)
      if smallest_ring(spare, generation, target) is some(shape) { shapes.push(shape) }
    }

    if parts >= window { break }

    // Slices are whole words, so coarser steps than these would miss the best of the small rings.
    parts += parts / 8
  }

  shapes
}

// Tries each length of run. Of two rings of one size, it keeps the one with the shorter run.
fn smallest_ring(spare: Spare, generation: Generation, target: F64) -> Shape? {
  claim if result is some(shape) {
    shape.spare == spare
      and shape.generation == generation
      and meets(shape, target)
      and shape.words() <= ring.max_words
  }

  var best: Shape? = none
  for run in 1..=ring.max_run {
    words_to_beat = if best is some(shape) { shape.words() } else { ring.max_words + 1 }
    slice_words = Words.of((words_to_beat - 1) / (run + spare)) else break
    largest = Shape { run, spare, generation, slice_words }
    if meets(largest, target) { best = shrink(largest, target) }
  }

  best
}

// Finds the smallest slices that still meet the target, by bisection.
fn shrink(largest: Shape, target: F64) -> Shape {
  claim result == Shape { ..largest, slice_words: result.slice_words }
  claim result.slice_words <= largest.slice_words
  claim if meets(largest, target) { meets(result, target) }

  var best = largest, too_few: Size = 0
  while best.slice_words - too_few > 1 {
    middle = Shape { ..best, slice_words: (too_few + best.slice_words) / 2 }
    if meets(middle, target) { best = middle } else { too_few = middle.slice_words }
  }

  best
}

fn meets(shape: Shape, target: F64) -> Bool { error_rate.at_fullest(shape) <= target }

spec fn suits(shape: Shape, window: Int, target: F64) -> Bool {
  window <= shape.spare * shape.generation < window + shape.generation
    and shape.words() <= ring.max_words
    and shape.generation <= window.ceil_div(8)
    and meets(shape, target)
}
