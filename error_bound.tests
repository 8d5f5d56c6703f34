import ./sizing
import ./tests/helpers/chances
import ./tests/helpers/filters { Memory, max_bytes_for }

// Adds up the chance of every pattern of agreeing slices that has a run in it.
fn exact_chance(shape: Shape) -> F64 {
  stays_clear = 1.0 - 1.0 / F64(64 * shape.slice_words)
  slices = shape.run + shape.spare
  var total = 0.0
  for pattern in 0..1 << slices {
    var chance = 1.0, streak = 0, has_run = false
    for depth in 0..slices {
      fill = 1.0 - stays_clear.powi(min(depth + 1, shape.run) * shape.step)
      agrees = ((pattern >> depth) & 1) == 1
      chance *= if agrees { fill } else { 1.0 - fill }
      streak = if agrees { streak + 1 } else { 0 }
      if streak == shape.run { has_run = true }
    }

    if has_run { total += chance }
  }

  total
}

// Works out the same chance a slice at a time, which is quick enough for the longest rings.
fn exact_chance_by_streaks(shape: Shape) -> F64 { exact_chance_with(shape, F64(shape.step)) }

fn exact_chance_with(shape: Shape, hashes_per_turn: F64) -> F64 {
  log_stays_clear = (-1.0 / F64(64 * shape.slice_words)).log1p()
  fills = List.filled_by(shape.run + shape.spare, depth => {
    -(log_stays_clear * F64(min(depth + 1, shape.run)) * hashes_per_turn).expm1()
  })

  chances.of_a_run(shape.run, fills)
}

test "the bound is never under the exact chance, and is close to it where that's small" {
  shape = Shape {
    run: each(1..=4),
    spare: each(1, 2, 4, 7),
    step: each(1, 20, 500),
    slice_words: each(1, 30),
  }

  exact = exact_chance(shape)
  bound = if_all_are_added(shape)
  expect for_any_consumer(shape) >= exact * (1.0 - 1e-9)
  expect (exact_chance_by_streaks(shape) - exact).abs() <= exact * 1e-9
  expect bound >= exact * (1.0 - 1e-9)
  if exact < 0.1 { expect bound <= exact * 1.05 }

  // Such a ring has no room for two separate runs.
  if shape.spare <= shape.run { expect bound <= exact * (1.0 + 1e-9) + 1e-15 }
}

test "the bound is never under the exact chance on a long ring, or on huge slices" {
  run = each(1, 7, 24, ring.max_run)
  step = each(1, 3000, 1 << 30)

  // These leave a slice nearly two thirds full, two fifths full, and almost empty.
  bits_per_add = each(1, 2, 40)
  slice_words = (run * step * bits_per_add).ceil_div(64)
  shape = Shape { run, spare: each(8, 330, ring.max_spare), step, slice_words }
  expect for_any_consumer(shape) >= exact_chance_by_streaks(shape) * (1.0 - 1e-9)
}

fn chosen_shape(window: Int, target: F64, memory: Memory) -> Shape {
  sizing.choose_shape(window, target, max_bytes_for(window, target, memory))
}

test "a chosen ring's exact chance meets the target, and the bound is close to it" {
  window = each(1, 100, 1_000_000, 100_000_000)
  target = each(0.01, 1e-6, 1e-9)
  shape = chosen_shape(window, target, each(Memory.all))
  same_hash = F64((shape.run + shape.spare) * shape.step) * F64(2).powi(-64)
  exact = exact_chance_by_streaks(shape) + same_hash
  expect exact <= target
  expect exact * (1.0 - 1e-9) <= for_any_consumer(shape) <= exact * 1.01
}

test "the largest slices still leave the chance that two items have the same hash" {
  shape = Shape { run: 80, spare: 48, step: 1 << 25, slice_words: 1 << 45 }
  expect for_any_consumer(shape) == F64(2).powi(-32)
}

// With just one slice in a run, an item that isn't seen always sets a new bit.
test "the bound allows for every add setting a new bit, where a consumer can bring that about" {
  shape = Shape { run: 1, spare: each(1, 8), step: each(1, 20, 63), slice_words: each(1, 30) }
  fill = F64(shape.step) / F64(64 * shape.slice_words)
  exact = chances.of_a_run(1, List.filled(shape.slices(), fill))
  expect for_any_consumer(shape) >= exact * (1.0 - 1e-9)
}

test "a ring whose slices can fill may come to see everything" {
  shape = Shape { run: 4, spare: 8, step: 16, slice_words: 1 }
  expect for_any_consumer(shape) == 1.0 and if_all_are_added(shape) < 1.0
}

// A step that's over a third of a slice is at least 22, so there are at least 8 in a window.
// The rate only grows with more of them, and with fuller slices.
test "a ring that's only just crowded has an error rate over 0.7" {
  slice_words = each(1, 3, 1000, 1 << 30)
  step = 64 * slice_words / 3 + 1
  shape = Shape { run: each(1..=ring.max_run), spare: 8, step, slice_words }
  expect not sizing.has_room_for_free_repeats(shape)
  expect sizing.has_room_for_free_repeats(Shape { ..shape, step: step - 1 })
  expect if_all_are_added(shape) > 0.7
}

// Returns how many new hashes a step takes in, if those that match the newest run aren't
// counted. A longer step makes more of them match, so this repeats until it settles.
fn step_with_free_matches(shape: Shape) -> F64 {
  log_stays_clear = (-1.0 / F64(64 * shape.slice_words)).log1p()
  var length = F64(shape.step)
  for _ in 0..20 {
    var matching = 0.0
    for sample in 0..50 {
      var chance = 1.0
      in_newest = (F64(sample) + 0.5) / 50.0 * (length - 1.0)
      for depth in 0..shape.run {
        chance *= -(log_stays_clear * (in_newest + F64(depth) * length)).expm1()
      }

      matching += chance / 50.0
    }

    length = F64(shape.step) / (1.0 - matching)
  }

  length
}

// The small windows were the worst in a search of those up to 700.
test "the bound allows for mistaken matches that don't count" {
  window = each(33, 105, 417, 505, 1000, 100_000)
  target = each(1e-6, 1e-3, 0.01, 0.1, 0.38, 0.7, 0.75, 0.87, 0.99)
  shape = chosen_shape(window, target, each(Memory.all))
  exact = exact_chance_with(shape, step_with_free_matches(shape))
  expect sizing.has_room_for_free_repeats(shape)
  expect exact <= for_any_consumer(shape)
}
