import random
import recently_seen { Filter }
import ./helpers/consumers { expect_to_meet_rate_and_turn }
import ./helpers/filters { Memory, add_items, count_seen, filter_with, limit, new_filter }

// The same as `filter_with`, but by `check_and_add`.
fn checked_filter_with(items: Int) -> Filter {
  var filter = filter_with(0)
  for n in 0..items { expect not filter.check_and_add("m{n}") }
  filter
}

fn ages(filter: Filter, from: Int, to: Int) -> List<Int?> {
  List.filled_by(to - from, n => filter.age("m{from + n}"))
}

test "it says whether the item was already seen, and adds it" {
  var filter = filter_with(0)
  for (item, was_seen) in [("a", false), ("b", false), ("a", true), ("b", true), ("c", false)] {
    expect filter.check_and_add(item) == was_seen
  }

  for item in ["a", "b", "c"] { expect filter.has(item) and filter.age(item) == 0 }
}

test "new items are added just as the plain add would add them" {
  expect checked_filter_with(3000).save() == filter_with(3000).save()
}

test "a million repeats of one message change no age" {
  set_time_limit(120s)
  var filter = checked_filter_with(1000)
  before = ages(filter, 0, 1000)
  for _ in 0..1_000_000 { expect filter.check_and_add("m999") }
  expect count_seen(filter, 0, 1000) == 1000 and ages(filter, 0, 1000) == before
  expect filter.age("m0") == 948
}

test "repeats of a few recent messages in turn change no age" {
  var filter = checked_filter_with(1000)
  before = ages(filter, 0, 1000)
  for _ in 0..10_000 {
    for n in 995..1000 { expect filter.check_and_add("m{n}") }
  }

  expect count_seen(filter, 0, 1000) == 1000 and ages(filter, 0, 1000) == before
}

test "messages that each come three times keep the whole window, and are then forgotten" {
  var filter = filter_with(0)
  for n in 0..3000 {
    for was_seen in [false, true, true] { expect filter.check_and_add("m{n}") == was_seen }
  }

  expect count_seen(filter, 2000, 3000) == 1000 and not filter.has("m0")
}

test "a storm pushes the other messages out by the plain add, but not by check_and_add" {
  var checked = filter_with(500), added = filter_with(500)
  for n in 0..1500 {
    expect checked.check_and_add("poison") == (n > 0)
    added.add("poison")
  }

  expect count_seen(checked, 0, 500) == 500
  expect count_seen(added, 0, 500) == 0
}

test "a restored filter rides out a storm" {
  var filter = Filter.restore(checked_filter_with(1000).save(), limit).0
  for _ in 0..5000 { expect filter.check_and_add("m999") }
  expect count_seen(filter, 0, 1000) == 1000
}

test "a storm of a message of any age costs at most one add, and renews it in full" {
  var filter = Filter.new(32, 1e-6, limit)
  add_items(edit filter, 0, each(0..4))
  filter.add("again")
  add_items(edit filter, 100, 100 + each(0..=filter.forgotten_after()))

  var once = copy filter
  if once.age("again") != 0 { once.add("again") }
  for _ in 0..10 {
    _ = filter.check_and_add("again")
    expect filter.save() == once.save()
  }

  for n in 0..32 {
    expect filter.age("again") is some(age) and age <= n
    filter.add("m{1000 + n}")
  }
}

// Each is renewed once, and once more if a step ends meanwhile.
test "a storm of up to a step of older messages in turn costs less than two adds each" {
  var filter = checked_filter_with(500 + each(0..26))
  storm = each(2, 5, 26)
  var plain = copy filter
  for _ in 0..100 {
    for n in 100..100 + storm { expect filter.check_and_add("m{n}") }
  }

  for _ in 0..2 * storm - 1 { plain.add("other") }
  expect filter.age("m0") is some(age) and plain.age("m0") is some(most) and age <= most
}

test "a storm of a step of messages is ridden out, but a larger one pushes the others out" {
  (size, still_seen) = each((26, 500), (30, 0))
  var filter = checked_filter_with(500)
  for _ in 0..100 {
    for n in 0..size { _ = filter.check_and_add("s{n}") }
  }

  expect count_seen(filter, 0, 500) == still_seen
}

type LargerWindow = Int where 1 <= it <= 1500

test "at every target, a storm of up to a step of messages costs less than two adds each" (
  window: LargerWindow,
  memory: Memory,
  seed: u64,
) {
  target = each(1e-9, 0.01, 0.5, 0.8, 0.9, 0.99, 1.0 - F64.epsilon())
  var filter = new_filter(window, target, memory, seed), rng = random.new(seed)
  past = rng.below(2 * filter.forgotten_after())
  add_items(edit filter, 0, past)

  // Some of the storm's messages are repeats from the start, and some are new.
  size = rng.between(1, filter.age_step())
  first = rng.between(past - window, past)
  var counted = 0, saved = filter.save()
  for turn in 0..4 * filter.age_step() {
    _ = filter.check_and_add("m{first + turn % size}")
    counted += Int(replace(edit saved, filter.save()) != saved)
  }

  expect counted < 2 * size
}

test "at the loosest targets, a storm of two messages leaves the others seen" {
  var filter = Filter.new(1000, each(0.9, 0.95, 0.99), limit, seed: 7)
  for n in 0..500 { _ = filter.check_and_add("m{n}") }
  for _ in 0..1000 {
    for item in ["a", "b"] { _ = filter.check_and_add(item) }
  }

  expect count_seen(filter, 0, 500) == 500
}

test "at a loose target, one message's storm is the same as giving it once" {
  var once = Filter.new(1000, 0.9, limit, seed: 7)
  add_items(edit once, 0, 1126)
  _ = once.check_and_add("poison")

  var stormed = copy once
  for _ in 0..1500 { expect stormed.check_and_add("poison") }
  expect stormed.save() == once.save()
}

// If these renewals were free, every slice that they're written to would take the whole window.
test "replaying the whole window keeps all of it, and doesn't raise the error rate" {
  var filter = Filter.new(1000, 0.01, limit), mistakes = 0
  for round in 0..50 {
    for n in 0..1000 { expect filter.check_and_add("m{n}") or round == 0 }
    mistakes += count_seen(filter, 1000 * (round + 1), 1000 * (round + 2))
  }

  expect mistakes <= 500
}

type Window = Int where 1 <= it <= 40
type Item = u8 where it < 30
type Action = add(Item) | check_and_add(Item) | restart
type Actions = List<Action> where it.size <= 200

test "it keeps its promises when it's mixed with adds and restarts" (
  window: Window,
  seed: u64,
  actions: Actions,
) {
  var filter = Filter.new(window, each(0.3, 1e-4), limit, seed), steady = copy filter

  // `latest` has the number of adds that had counted when each item last came.
  var counted = 0, latest = Map<Item, Int>()
  for action in actions {
    match action {
      :add(item) => {
        filter.add([item])
        steady.add([item])
        counted += 1
        latest[item] = counted
      }
      :check_and_add(item) => {
        if steady.age([item]) != 0 { counted += 1 }
        expect filter.check_and_add([item]) == steady.has([item])
        _ = steady.check_and_add([item])
        latest[item] = counted
      }
      :restart => filter = Filter.restore(filter.save(), limit).0
    }

    expect filter.save() == steady.save()
    for item, then in latest {
      if counted - then < window { expect filter.has([item]) }
      if filter.age([item]) is some(age) { expect age <= counted - then }
    }
  }
}

test "at the loosest targets, new items still meet the error rate and push old ones out" {
  set_time_limit(120s)
  var filter = Filter.new(10_000, each(0.99, 0.9999), limit)
  expect_to_meet_rate_and_turn(edit filter, filter.error_rate())
}
