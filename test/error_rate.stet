// Counts a full filter's mistakes at targets too small for a test to reach, both with room to spare
// and in the least memory, which gives the longest rings.

import /tests/helpers/filters { Memory, new_filter }
import /tests/helpers/scripts { check, id }

data Case { window: Int, target: F64, memory: Memory, lookups: Int }

// A lookup on a long ring is slow, so the least memory gets fewer. These expect about 20, 10, 40
// and 1,000 mistakes, and the last expects none.
const cases = [
  Case { window: 1_000_000, target: 1e-6, memory: :plenty, lookups: 20_000_000 },
  Case { window: 1_000_000, target: 1e-6, memory: :least, lookups: 10_000_000 },
  Case { window: 4000, target: 1e-5, memory: :least, lookups: 4_000_000 },
  Case { window: 100_000, target: 1e-3, memory: :least, lookups: 1_000_000 },
  Case { window: 1_000_000, target: 1e-12, memory: :plenty, lookups: 2_000_000 },
]

// Slices fill unevenly, so the lookups are spread over the ends of this many steps.
const rounds = 50

fn measure(case: Case) {
  var filter = new_filter(case.window, case.target, case.memory)
  var mistakes = 0, added = filter.forgotten_after()
  for n in 0..added { filter.add(id(n)) }

  per_round = case.lookups / rounds
  for round in 0..rounds {
    for n in added..added + filter.age_step() { filter.add(id(n)) }
    added += filter.age_step()

    first_new = (1 << 40) + round * per_round
    for n in first_new..first_new + per_round { mistakes += Int(filter.has(id(n))) }
  }

  expected = filter.error_rate() * F64(case.lookups)
  Console.print("{case}: {mistakes} mistakes, and {expected.to_fixed(1)} expected")
  is_close = (F64(mistakes) - expected).abs() <= 4.0 * expected.sqrt()
  check("mistakes are within four standard deviations of the stated rate", is_close)
}

fn main() {
  for case in cases { measure(case) }
}
