// Counts the mistakes of a large filter at its fullest, when only the items that weren't seen are
// added.

import recently_seen { Filter }
import /tests/helpers/scripts { check, id }

const steps = 200
const lookups_per_step = 50_000

// Handles new ids from `next` on, until this many have been added.
fn handle(edit filter: Filter, edit next: Int, adds: Int) {
  for _ in 0..adds {
    while filter.has(id(next)) { next += 1 }
    filter.add(id(next))
    next += 1
  }
}

fn meets_its_rate(target: F64) -> Bool {
  var filter = Filter.new(100_000, target, max_bytes: 1_000_000, seed: 7), next = 0, mistakes = 0
  handle(edit filter, edit next, 100 * filter.age_step())
  for _ in 0..steps {
    handle(edit filter, edit next, filter.age_step())
    for n in next..next + lookups_per_step { mistakes += Int(filter.has(id(n))) }
    next += lookups_per_step
  }

  share = F64(mistakes) / F64(steps * lookups_per_step)
  Console.print("at {target}, {share} were seen, and {filter.error_rate().to_fixed(4)} is reported")
  share <= filter.error_rate() <= target
}

fn main() {
  all_meet = not [0.1, 0.3, 0.5].map(meets_its_rate).has(false)
  check("mistakes are within the reported rate, and that's within the target", all_meet)
}
