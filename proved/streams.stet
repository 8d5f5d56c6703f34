// The window, ages and forgetting, over a stream of any length.

part of proved

// Adds an item by either call, and then makes any mix of calls. Returns how many of those counted.
// The filter can be in any state, so this covers an item's first add and each renewal alike. The
// later items can be anything, including the item itself.
pub fn mix_calls(
  edit filter: Filter,
  first: Call,
  item: [u8],
  later: [(Call, List<u8>)],
) -> ProofOnly<Int> {
  claim 0 <= result <= later.size

  // Window: the item is seen for a whole window of calls that count.
  claim if result < old filter.window { filter.has(item) }

  // Ages: it's never reported as older than it is, whether or not it's within the window.
  claim if filter.age(item) is some(age) { age <= result }

  make_call(edit filter, first, item)
  spec var counted = 0
  for (call, other) in later {
    invariant if counted <= filter.reach() { filter.age(item) is some(age) and age <= counted }

    spec counted += Int(call is :add or not filter.is_free(other))
    make_call(edit filter, call, other)
  }

  proof_only(counted)
}

// Adds an item and then any others, all by `add`. The claims of `mix_calls` hold here too.
pub fn add_then_continue(edit filter: Filter, item: [u8], later: [List<u8>]) {
  // Ages: its age is too low by less than a step, unless one of the adds that are young enough to
  // have given it that age has hit its bit, in the one slice that the age stands for.
  claim if filter.age(item) is some(age) and later.size - age >= filter.age_step() {
    any other in later[later.size - age - filter.age_step()..] {
      filter.collides_at(age, other, item)
    }
  } by {
    if filter.age(item) is some(found) {
      recently_seen.low_age_has_a_cause(filter, item, later, found)
    }
  }

  filter.add(item)
  for done, other in later {
    // The filter's record of its latest adds is the end of this stream.
    invariant filter.were_last_added(later[..done])

    filter.add(other)
  }
}

// Runs a filter through two streams that have different pasts of the same length, and then the same
// items. It can start in any state.
pub fn diverge_then_continue(
  start: Filter,
  pasts: [(List<u8>, List<u8>)],
  later: [List<u8>],
) -> (Filter, Filter) {
  // Forgetting: after `forgotten_after()` more adds, no answer depends on what those pasts were.
  claim if later.size >= start.forgotten_after() {
    every item: [u8] {
      result.0.age(item) == result.1.age(item) and result.0.has(item) == result.1.has(item)
    }
  }

  var first = copy start, second = copy start
  for (one, another) in pasts {
    first.add(one)
    second.add(another)
  }

  for done, item in later {
    // Both rings turn at the same adds, whatever their pasts were.
    invariant first.is_in_step_with(second)
    invariant first.has_same_latest(second, done)

    first.add(item)
    second.add(item)
  }

  prove every item: [u8] {
    if later.size >= start.forgotten_after() { first.age(item) == second.age(item) }
  } by {
    recently_seen.same_latest_same_answer(first, second, item)
  }

  (first, second)
}
