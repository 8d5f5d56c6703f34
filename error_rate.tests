// Adds up the chance of every pattern of agreeing slices that has a run in it.
fn exact_chance(shape: Shape) -> F64 {
  stays_clear = 1.0 - 1.0 / F64(64 * shape.slice_words)
  slices = shape.run + shape.spare
  var total = 0.0
  for pattern in 0..1 << slices {
    var chance = 1.0, streak = 0, has_run = false
    for depth in 0..slices {
      fill = 1.0 - stays_clear.powi(min(depth + 1, shape.run) * shape.generation)
      agrees = ((pattern >> depth) & 1) == 1
      chance *= if agrees { fill } else { 1.0 - fill }
      streak = if agrees { streak + 1 } else { 0 }
      if streak == shape.run { has_run = true }
    }

    if has_run { total += chance }
  }

  total
}

test "the bound is never under the exact chance, and is close to it where that's small" {
  shape = Shape {
    run: each(1..=4),
    spare: each(1, 2, 4, 7),
    generation: each(1, 20, 500),
    slice_words: each(1, 30),
  }

  exact = exact_chance(shape)
  bound = at_fullest(shape)
  expect bound >= exact * (1.0 - 1e-9)
  if exact < 0.1 { expect bound <= exact * 1.05 }

  // Such a ring has no room for two separate runs.
  if shape.spare <= shape.run { expect bound <= exact * (1.0 + 1e-9) + 1e-15 }
}

test "the largest slices still leave the chance that two items have the same hash" {
  shape = Shape { run: 80, spare: 48, generation: 1 << 25, slice_words: 1 << 45 }
  expect at_fullest(shape) == F64(2).powi(-32)
}
