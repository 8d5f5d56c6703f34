// What `has` and `age` say of a stream that goes to the plain `add`.

import ./helpers/filters { Memory, add_items, count_seen, new_filter }

test "an item is seen once it's added, and asking doesn't add it" {
  var filter = new_filter(100, 1e-6)
  item = each("", "order-17", "naïve", "x".repeat(5000))
  expect not filter.has(item) and not filter.has(item)
  filter.add(item)
  expect filter.has(item) and not filter.has("order-18")
}

test "an item that differs in one bit, wherever it is, is a new item" {
  var filter = new_filter(100, 1e-12)
  size = each(1, 8, 17, 32, 33, 100, 300, 70_000)
  var item = List.filled(size, u8('a'))
  filter.add(item)

  // This tries every byte of all but the longest.
  for at in 0..size {
    if size > 300 and at % 9999 != 0 and at != size - 1 { continue }
    for bit in 0..8 {
      item[at] ^= u8(1) << bit
      expect not filter.has(item)
      item[at] ^= u8(1) << bit
    }
  }

  expect filter.has(item)
}

test "an item that's only padded, cut short or reordered is a new item" {
  var filter = new_filter(100, 1e-12)
  filter.add("order-12")
  other = each("order-12\0", "\0order-12", "order-12 ", " order-12", "order-1", "order-21", "")
  expect not filter.has(other)
}

test "ids that share a long prefix or suffix are mistaken no more often than the target" {
  shared = "tenants/4f1c2a9e-77b0-4c55-9d1e-0a6b3c8d2e71/topics/orders/partitions/0007/"
  (prefix, suffix) = each((shared, ""), ("", shared), (shared, shared))
  var filter = new_filter(1000, 0.01), mistakes = 0
  for n in 0..30_000 {
    item = "{prefix}{n}{suffix}"
    mistakes += Int(filter.has(item))
    filter.add(item)
  }

  expect mistakes <= 300
}

test "the whole window is seen after every add" {
  window = each(1, 2, 7, 8, 9, 64, 100)
  var filter = new_filter(window, each(0.5, 1e-6))
  for n in 0..3 * filter.forgotten_after() {
    filter.add("m{n}")
    held = min(n + 1, window)
    expect count_seen(filter, n + 1 - held, n + 1) == held
  }
}

test "adding an item again gives it a whole window, however old it had grown" {
  var filter = new_filter(32, 1e-6)
  add_items(edit filter, 0, each(0..4))
  filter.add("again")
  add_items(edit filter, 100, 100 + each(0..filter.forgotten_after()))
  filter.add("again")
  for n in 0..31 {
    filter.add("m{1000 + n}")
    expect filter.has("again")
  }
}

test "a flood of one item doesn't push another out early" {
  var filter = new_filter(50, 1e-3)
  filter.add("quiet")
  for _ in 0..49 { filter.add("noisy") }
  expect filter.has("quiet")
}

test "items fade gradually once they leave the window" {
  var filter = new_filter(8000, 0.01)
  add_items(edit filter, 0, 30_000)

  // These are three thousands that have left the window, and a thousand that's forgotten.
  seen = [21_000, 20_000, 19_000].map(to => count_seen(filter, to - 1000, to))
  expect 700 > seen[0] > seen[1] > seen[2] > 20
  forgotten = 30_000 - filter.forgotten_after()
  expect count_seen(filter, forgotten - 1000, forgotten) <= 20
}

test "items fade a step at a time, at strict targets and in the least memory too" {
  target = each(0.1, 1e-3, 1e-9)
  var filter = new_filter(8000, target, each(Memory.all))

  step = filter.age_step()
  var added = filter.forgotten_after(), seen = [0; 4]
  add_items(edit filter, 0, added)

  // seen[0] counts the oldest step of items whose runs are whole, and the rest are those before it.
  rounds = 5000.ceil_div(step)
  for _ in 0..rounds {
    add_items(edit filter, added, added + step)
    added += step
    for older in 0..4 {
      to = added - (8000.ceil_div(step) + older) * step
      seen[older] += count_seen(filter, to - step, to)
    }
  }

  expect seen[0] == rounds * step
  for older in 1..4 {
    expect seen[older - 1] / 4 < seen[older] < seen[older - 1] * 2 / 3
  }
}

test "at its fullest, it mistakes new items about as often as it says, and within the target" {
  set_time_limit(120s)
  target = each(0.1, 0.01, 0.002)
  var filter = new_filter(each(64, 4096), target)
  expect filter.error_rate() <= target

  // Small slices fill unevenly, so this samples the ends of many steps.
  add_items(edit filter, 0, filter.forgotten_after())
  var mistakes = 0
  for round in 1..=200 {
    (added, new) = (round << 20, (1 << 40) + round * 1000)
    add_items(edit filter, added, added + filter.age_step())
    mistakes += count_seen(filter, new, new + 1000)
  }

  // The mean is at least 200, so a fifth of it is about three standard deviations or more.
  expected = filter.error_rate() * 200_000.0
  expect 0.8 * expected <= F64(mistakes) <= 1.2 * expected
}

test "filters with different seeds make different mistakes" {
  var first = new_filter(1000, 0.05, seed: 1), second = new_filter(1000, 0.05, seed: 2)
  add_items(edit first, 0, 3000)
  add_items(edit second, 0, 3000)
  mistaken = List.filled_by(10_000, n => 5000 + n).filter(n => first.has("m{n}"))
  expect mistaken.size > 200
  expect mistaken.count(n => second.has("m{n}")) < mistaken.size / 8
}

test "ages are never too high, and are usually within three steps" {
  target = each(0.1, 1e-3, 1e-9)
  var filter = new_filter(4000, target, each(Memory.all))

  added = each(4000, 12_345)
  add_items(edit filter, 0, added)

  var close = 0
  for true_age in 0..4000 {
    age = filter.age("m{added - 1 - true_age}") else panic("it's in the window")
    expect age <= true_age
    close += Int(true_age - age < 3 * filter.age_step())
  }

  expect close >= 3200
}

type Window = Int where 1 <= it <= 40
type Item = u8 where it < 30

test "it keeps its promises on a stream with repeats" (window: Window, stream: List<Item>) {
  var filter = new_filter(window, each(0.3, 1e-4)), latest = Map<Item, Int>()
  for now, item in stream {
    filter.add([item])
    latest[item] = now
    for earlier, then in latest {
      age = filter.age([earlier])
      expect filter.has([earlier]) == (age is not none)
      if now - then < window { expect age is not none }
      if age is some(adds) { expect adds <= now - then }
    }
  }
}
