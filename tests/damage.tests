import crc
import recently_seen { Filter, RestoreRefusal, Restorer }
import sha256
import xxh
import ./helpers/filters { add_items, filter_with, limit }
import ./helpers/saves {
  Field, checksum_size, field_of, header_checksum_at, header_size, restore_in_pieces, seal_size,
}

// Each test that uses this runs on both versions.
fn sample() -> List<u8> {
  each(filter_with(3000).save("offset=3000"), copy saves.version_1_window_1000)
}

fn expect_refused(bytes: [u8], refusal: RestoreRefusal, max_bytes: Int = limit) {
  expect Filter.restore(bytes, max_bytes) fails refusal
  expect restore_in_pieces(bytes, 61, max_bytes) fails refusal
}

// Changes some fields, and makes both checksums and any seal right again.
fn forged(saved: [u8], changes: [(Field, Int)]) -> List<u8> {
  var bytes = copy saved
  for (field, value) in changes { bytes.store_le64(field.at, u64.wrap(value)) }
  is_sealed = field_of(saved, :version) == 2
  ring_end = bytes.size - checksum_size - if is_sealed { seal_size } else { 0 }
  bytes.store_le64(header_checksum_at, crc.crc64(0, bytes[..header_checksum_at]))
  covered = concat([bytes[..header_checksum_at], bytes[header_size..ring_end]])
  bytes.store_le64(ring_end, crc.crc64(0, covered))
  if is_sealed {
    bookmark_size = bytes.load_le64(Field.bookmark_size.at).clamp(0, u64(ring_end - header_size))
    seal = sha256.sha256(bytes[..header_size + Size(bookmark_size)])
    bytes.truncate(ring_end + checksum_size)
    bytes.extend(seal)
  }

  bytes
}

fn in_version_2(saved: [u8]) -> List<u8> {
  if field_of(saved, :version) == 2 { return saved }
  var bytes = concat([saved, [0; seal_size]])
  bytes.store_le64(Field.version.at, 2)
  forged(bytes, [])
}

test "bytes that don't begin with the whole mark aren't a save" {
  expect_refused(each("", "hello", "RSFILTE", "hello".repeat(100)), :not_a_save)
}

test "every prefix of a save is refused" {
  saved = sample()
  for size in 0..saved.size {
    expect_refused(saved[..size], if size < 8 { :not_a_save } else { :damaged })
  }
}

test "a save that's followed by anything is damaged" {
  saved = sample()
  for extra in ["\0".bytes, saved[saved.size - 8..], saved[..]] {
    expect_refused(concat([saved, extra]), :damaged)
  }
}

test "every change of one bit is refused, and never as needing more memory" {
  set_time_limit(120s)
  var bytes = sample()
  for at in 0..bytes.size {
    for bit in 0..8 {
      bytes[at] ^= u8(1) << bit
      refusal: RestoreRefusal = match at {
        0..=7 => :not_a_save
        8..=15 => :unknown_version(bytes.load_le64(Field.version.at))
        else => :damaged
      }

      // There's no room to spare, so any size that had grown would be over the limit.
      expect_refused(bytes, refusal, max_bytes: 6720)
      bytes[at] ^= u8(1) << bit
    }
  }
}

test "a save that was only partly written over an older one is damaged" {
  (older, newer) = (filter_with(2000).save("offset=2000"), sample())
  written = each(80, 96, 107, 512, 4096, 6827)
  expect_refused(concat([newer[..written], older[written..]]), :damaged)
  expect_refused(concat([older[..written], newer[written..]]), :damaged)
}

// Tries the start of one save with the rest of the other, at every byte.
fn expect_tears_refused(start: [u8], rest: [u8]) {
  for at in 0..=start.size {
    torn = concat([start[..at], rest[min(at, rest.size)..]])
    if torn != start and torn != rest { expect_refused(torn, :damaged) }
  }
}

fn with_crc(bytes: [u8], carried_from: u64 = 0) -> List<u8> {
  concat([bytes, crc.crc64(carried_from, bytes).le_bytes()])
}

// The saves are a whole lap of the ring apart, so they have the same header.
test "a torn save is damaged, even if its bookmark ends in its own CRC" {
  set_time_limit(120s)
  width = each(3992, 8)
  older = filter_with(3000).save(with_crc("3000".pad_end(width)))
  newer = filter_with(4456).save(with_crc("4456".pad_end(width)))
  expect_tears_refused(newer, older)
}

test "a save that's torn with one of version 1 is damaged, whatever their bookmarks hold" {
  set_time_limit(120s)
  older = saves.version_1_window_1000
  newer = filter_with(4456).save(each(with_crc("abc"), copy "offset=3000".bytes))
  expect_tears_refused(newer, older)
  expect_tears_refused(older, newer)
}

type Few = Int where 0 <= it <= 30
type Note = List<u8> where it.size <= 40

// A bookmark can end in a sum of itself, or of anything else that its writer knows.
type Ending = nothing | own_crc | own_xxh64 | crc_from_header | crc_of_ring

fn save_with(filter: Filter, note: Note, ending: Ending) -> List<u8> {
  draft = filter.save(concat([note, [0; 8]]))
  ring_start = header_size + note.size + 8
  filter.save(match ending {
    :nothing => note
    :own_crc => with_crc(note)
    :own_xxh64 => concat([note, xxh.xxh64(note).le_bytes()])
    :crc_from_header => with_crc(note, carried_from: draft.load_le64(header_checksum_at))
    :crc_of_ring => {
      concat([note, crc.crc64(0, draft[ring_start..ring_start + filter.bytes()]).le_bytes()])
    }
  })
}

test "a mix of two saves is damaged, whatever their bookmarks hold" (
  notes: (Note, Note),
  ending: Ending,
  adds: (Few, Few),
  seed: u64,
) {
  var filter = Filter.new(8, 0.01, limit, seed), later_note = notes.1
  add_items(edit filter, 0, adds.0)
  older = save_with(filter, notes.0, ending)

  // The headers are the same after a whole lap, if the bookmarks have one size.
  add_items(edit filter, 100, 100 + each(adds.1, filter.forgotten_after()))
  if each(false, true) {
    later_note.grow_to(notes.0.size, 1)
    later_note.truncate(notes.0.size)
  }

  // A disk may write the start of the newer save first, or its end.
  newer = save_with(filter, later_note, ending)
  expect_tears_refused(newer, older)
  expect_tears_refused(older, newer)
}

test "another version is unknown, whatever follows its number" {
  version = each(0, 3)
  bytes = forged(sample(), [(:version, version)])
  expect_refused(bytes[..each(16, header_size, 6835)], :unknown_version(u64(version)))
}

test "a change from one known version to the other is damage" {
  var bytes = sample()
  bytes[Field.version.at] = if bytes[Field.version.at] == 2 { 1 } else { 2 }
  expect Filter.restore(bytes, limit) fails :damaged
  expect restore_in_pieces(bytes, 1, limit) fails :damaged
}

test "a save that's too large, and is damaged after its header, needs more memory" {
  var bytes = sample()
  bytes[bytes.size - 1] ^= 1
  (max_bytes, refusal) = each((6720, RestoreRefusal.damaged), (6719, :needs_more_memory(6720)))
  expect Filter.restore(bytes, max_bytes) fails refusal
  expect restore_in_pieces(bytes, 1, max_bytes) fails refusal
}

// The sample has a run of 17, 39 spare slices, a step of 26 and slices of 15 words.
test "figures that contradict each other are damage, even with the right checksums" {
  saved = sample()
  expect forged(saved, []) == saved

  contradictions: List<List<(Field, Int)>> = [
    [(:window, 39 * 26 + 1)],
    [(:window, 38 * 26)],
    [(:window, 0)],
    [(:window, -1)],
    [(:run, 0), (:spare, 56), (:window, 56 * 26)],
    [(:run, 49), (:spare, 7), (:window, 7 * 26)],
    [(:step, 0)],
    [(:slice_words, 14)],
    [(:slice_words, 16)],
    [(:slice_words, 1 << 45)],
    [(:slice_words, 15 + (1 << 58))],
    [(:newest_slot, 56)],
    [(:adds_since_turn, 27)],
    [(:adds_since_turn, 0), (:newest_slot, 0)],
    [(:bookmark_size, 10)],
    [(:bookmark_size, 12)],
    [(:bookmark_size, 11 + 10 * 448), (:slice_words, 5)],
  ]

  for changes in contradictions { expect_refused(forged(saved, changes), :damaged) }
  expect_refused(forged(filter_with(0).save(), [(:newest_slot, 1)]), :damaged)
}

// No machine has this much, so taking it would end the test.
test "a forged size is refused before its memory is taken" {
  bytes = forged(sample(), [(:slice_words, 1 << 38)])
  expect_refused(bytes, :needs_more_memory(448 << 38))
  expect Filter.restore(bytes, Int.max_value()) fails :damaged
}

test "a forgery is refused, or gives a filter that fits and works" (changes: List<(Field, Int)>) {
  bytes = forged(each(saves.version_1, saves.version_2), changes.first_items(each(1, 4)))
  var (filter, bookmark) = Filter.restore(bytes, 288) catch refusal {
    expect_refused(bytes, refusal, max_bytes: 288)
    return
  }

  expect filter.bytes() <= 288 and filter.save(bookmark) == in_version_2(bytes)
  filter.add("a")
  add_items(edit filter, 1, filter.window)
  expect filter.has("a")
}

test "a restore that's been refused stays refused" {
  saved = sample()
  var too_long = Restorer.new(limit)
  too_long.add(saved)
  expect too_long.add("x") fails :damaged
  expect too_long.add("") fails :damaged
  expect too_long.finish() fails :damaged

  var too_large = Restorer.new(100)
  expect too_large.add(saved[..200]) fails :needs_more_memory(6720)
  expect too_large.add(saved[200..]) fails :needs_more_memory(6720)
  expect too_large.finish() fails :needs_more_memory(6720)
}

test "a refusal to restore says what's wrong" {
  expect "{RestoreRefusal.not_a_save}" == "those bytes aren't a saved filter"
  expect "{RestoreRefusal.unknown_version(3)}"
    == "that save has format version 3, which this release can't read"
  expect "{RestoreRefusal.damaged}" == "that save is damaged"
  expect "{RestoreRefusal.needs_more_memory(6720)}" == "that save needs max_bytes of at least 6720"
}
