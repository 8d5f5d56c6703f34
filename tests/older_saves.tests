// The saves that earlier releases wrote. damage.tests runs on version 1 too.

import crc
import recently_seen { Filter }
import ./helpers/consumers { expect_to_meet_rate_and_turn }
import ./helpers/filters { add_items, count_seen, filter_with, limit }
import ./helpers/saves { field_of, header_size, restarted, restore_in_pieces }

test "a save of each version can be restored" {
  (filter, bookmark) = Filter.restore(each(saves.version_1, saves.version_2), limit)
  expect bookmark == "offset=200".bytes
  expect filter.window == 100 and filter.bytes() == 288 and filter.age_step() == 13
  for n in 100..200 { expect filter.age("m{n}") is some(age) and age <= 199 - n }
  expect not filter.has("m0")
}

test "an earlier release's save is the filter that today's makes, and is saved in version 2" {
  saved = saves.version_1_window_1000
  (filter, bookmark) = if each(none, some(1), some(4096)) is some(size) {
    restore_in_pieces(saved, size, 6720)
  } else {
    Filter.restore(saved, 6720)
  }

  expect bookmark == "offset=3000".bytes
  expect count_seen(filter, 2000, 3000) == 1000 and count_seen(filter, 0, 1000) == 0
  expect field_of(filter.save(), :version) == 2 and filter.save() == filter_with(3000).save()

  again = restarted(filter)
  for n in 0..3100 { expect again.age("m{n}") == filter.age("m{n}") }
}

test "an earlier release's save reports its error rate by today's bound" {
  crowded = Filter.restore(saves.version_1_crowded, limit).0
  expect crowded.bytes() == 520 and crowded.age_step() == 125 and crowded.error_rate() == 1.0

  usual = Filter.restore(saves.version_1_window_1000, limit).0
  expect usual.error_rate() == filter_with(0).error_rate()
  expect usual.error_rate() == 8.00065461198064e-7
}

test "a crowded filter's save gives the answers that it did in the release that made it" {
  var filter = Filter.restore(saves.version_1_crowded, 520).0, seen = 0, ages = 0
  if each(false, true) { filter = restarted(filter) }
  for n in 0..3000 {
    seen += Int(filter.check_and_add("m{1000 + n / 3}"))
    ages += filter.age("m{n / 2}") else 0
  }

  expect seen == 2276 and ages == 475_629
}

// Restores an empty filter with a ring of 8 spare slices, as earlier releases chose at loose
// targets.
fn crowded_filter(window: u64, run: u64, slice_words: u64) -> Filter {
  var saved = copy "RSFILTER".bytes
  for field in [1, window, 0, run, 8, window / 8, slice_words, 0, 0, 0] { saved.put_le64(field) }
  header_checksum = crc.crc64(0, saved)
  saved.put_le64(header_checksum)
  saved.grow_by(8 * (Int(run) + 8) * Int(slice_words), 0)
  saved.put_le64(crc.crc64(header_checksum, saved[header_size..]))
  Filter.restore(saved, limit).0
}

// If every item that's mistaken for a repeat of age 0 were free, the first of these would have a
// rate of 0.996, and the second would stop turning.
test "a crowded filter still meets the rate that it was made with, and pushes old items out" {
  set_time_limit(120s)
  var (filter, rate) = each(
    (crowded_filter(10_000, run: 7, slice_words: 31), 0.989_676),
    (crowded_filter(10_000, run: 8, slice_words: 18), 0.999_881),
  )

  expect_to_meet_rate_and_turn(edit filter, rate)
}

test "in a crowded filter, a storm costs at most a step more than one add" {
  var filter = crowded_filter(1000, run: 6, slice_words: 4)
  add_items(edit filter, 0, 1000 + each(0..125))

  var plain = copy filter, saves = List<List<u8>>()
  for _ in 0..=filter.age_step() {
    plain.add("poison")
    saves.push(plain.save())
  }

  for _ in 0..1500 { _ = filter.check_and_add("poison") }
  expect saves.has(filter.save())
}
