// The error rate and forgetting, for consumers that leave some of their messages out.

import recently_seen { Filter }
import ./helpers/chances
import ./helpers/consumers { Consumer, deliver }
import ./helpers/filters { Memory, limit, new_filter }
import ./helpers/saves { field_of, header_size }

test "at the loosest targets, adding only what wasn't seen meets the target, and never stops" {
  set_time_limit(120s)
  target = each(0.9, 0.99)
  consumer = each(Consumer.add_unseen, :check_and_add_unseen)
  var filter = Filter.new(1000, target, limit, seed: 7), skipped = 0, last_taken = 0
  for n in 0..3_000_000 {
    if deliver(edit filter, consumer, "m{n}") { skipped += 1 } else { last_taken = n }
  }

  expect F64(skipped) <= target * 3_000_000.0
  expect last_taken >= 2_999_000
}

// Works out the chance that a new item is seen from the bits that are set, which is far more exact
// than counting mistakes.
fn chance_of_mistake(filter: Filter) -> F64 {
  saved = filter.save()
  run = field_of(saved, :run)
  slices = run + field_of(saved, :spare)
  slice_bytes = 8 * field_of(saved, :slice_words)
  fills = List.filled_by(slices, depth => {
    start = header_size + slice_bytes * ((field_of(saved, :newest_slot) + depth) % slices)
    F64(saved[start..start + slice_bytes].sum(byte => Int(byte.count_ones())))
      / F64(8 * slice_bytes)
  })

  chances.of_a_run(run, fills)
}

// Delivers new items until a step of them have counted. It fails if they hardly ever do.
fn deliver_step(edit filter: Filter, consumer: Consumer, edit next: u64) {
  var counted = 0
  for _ in 0..1000 * filter.age_step() {
    next += 1
    item = next.le_bytes()
    counted += Int(match consumer {
      :add_all => true
      :check_and_add_all => filter.age(item) != 0
      :add_unseen | :check_and_add_unseen => not filter.has(item)
    })

    _ = deliver(edit filter, consumer, item)
    if counted == filter.age_step() { break }
  }

  expect counted == filter.age_step()
}

type Window = Int where 1 <= it <= 600

test "whatever is left out, a new filter meets its reported rate and keeps turning" (
  window: Window,
  consumer: Consumer,
  memory: Memory,
  seed: u64,
) {
  set_time_limit(120s)
  target = each(0.01, 0.1, 0.3, 0.5, 0.7, 0.9, 1.0 - F64.epsilon())
  var filter = new_filter(window, target, memory, seed), next = u64(0)
  expect filter.error_rate() <= target

  // Slices fill unevenly, so this takes the fullest moment of many laps, after the first. A tiny
  // filter needs more, since two of its items seldom share a bit.
  steps = filter.forgotten_after() / filter.age_step()
  laps = max(30, 3000 / filter.forgotten_after())
  var rates = List<F64>()
  for lap in 0..=laps {
    for _ in 0..steps { deliver_step(edit filter, consumer, edit next) }
    if lap > 0 { rates.push(chance_of_mistake(filter)) }
  }

  // Their mean may be over the rate by chance, up to six standard errors.
  mean = rates.sum() / F64(laps)
  error = (rates.sum(rate => (rate - mean).powi(2)) / F64(laps * (laps - 1))).sqrt()
  expect mean - 6.0 * error <= filter.error_rate() * (1.0 + 1e-9)
}
