// The terms and lemmas about a filter that proved.stet and restoring.stet use.

part of recently_seen

// Whether these items were the filter's latest adds, oldest first.
internal spec fn Filter.were_last_added(self, items: [List<u8>]) -> Bool {
  kept = min(items.size, @forgotten_after())
  kept <= @latest.size
    and every age in 0..kept { @latest[age] == @full_hash(items[items.size - 1 - age]) }
}

// Whether the two items fall on the same bit of the slice whose matches are given this age.
internal spec fn Filter.collides_at(self, age: Int, a: [u8], b: [u8]) -> Bool {
  any depth in 0..=@ring.shape.spare {
    age == @ring.adds_above(depth) and @ring.shares_bit(@full_hash(a), @full_hash(b), depth)
  }
}

internal proof fn low_age_has_a_cause(filter: Filter, item: [u8], later: [List<u8>], age: Int) {
  require filter.were_last_added(later) and filter.age(item) == some(age)
  require age + filter.age_step() <= later.size
  claim any other in later[later.size - age - filter.age_step()..] {
    filter.collides_at(age, other, item)
  }

  hash = filter.full_hash(item)
  if filter.ring.find_run(hash) is some(depth) {
    prove age == filter.ring.adds_above(depth)
    prove filter.ring.was_written(filter.latest, hash, depth)
    prove any at in 0..min(age + filter.age_step(), filter.latest.size) {
      filter.ring.shares_bit(filter.latest[at], hash, depth)
    }
  }
}

internal spec fn Filter.has_same_shape(self, other: Filter) -> Bool {
  @ring.shape == other.ring.shape
}

// Whether the two have the same settings and start, and are at the same point in a lap of their
// rings.
internal spec fn Filter.is_in_step_with(self, other: Filter) -> Bool {
  @seed == other.seed and @restored == other.restored and @ring.is_in_step_with(other.ring)
}

// Whether their last `count` adds were the same, as far back as the filters go.
internal spec fn Filter.has_same_latest(self, other: Filter, count: Int) -> Bool {
  kept = min(count, @forgotten_after())
  kept <= @latest.size
    and kept <= other.latest.size
    and every age in 0..kept { @latest[age] == other.latest[age] }
}

internal proof fn same_latest_same_answer(a: Filter, b: Filter, item: [u8]) {
  require a.is_in_step_with(b) and a.has_same_latest(b, a.forgotten_after())
  claim a.age(item) == b.age(item)

  ring.same_latest_same_run(a.ring, b.ring, a.restored, a.latest, a.hash(item))
}

// Whether the two differ only in the histories that proofs keep.
internal spec fn Filter.is_same_as(self, other: Filter) -> Bool {
  @window == other.window and @seed == other.seed and identical(@ring, other.ring)
}

internal proof fn same_save_same_filter(
  a: Filter,
  a_bookmark: [u8],
  b: Filter,
  b_bookmark: [u8],
  bytes: [u8],
) {
  require a.is_saved_in_some_version(bytes, a_bookmark)
    and b.is_saved_in_some_version(bytes, b_bookmark)
  claim a.is_same_as(b) and a_bookmark == b_bookmark

  header = a.header(version_in(bytes), a_bookmark.size)
  save_format.only_one_header(header, b.header(version_in(bytes), b_bookmark.size), bytes)
  word_bytes.same_bytes_same_words(a.ring.words, b.ring.words)
}

internal proof fn same_header_same_size(
  a: Filter,
  a_bookmark: [u8],
  a_bytes: [u8],
  b: Filter,
  b_bookmark: [u8],
  b_bytes: [u8],
) {
  require a.is_saved_in_some_version(a_bytes, a_bookmark)
    and b.is_saved_in_some_version(b_bytes, b_bookmark)
  require a_bytes[..save_format.header_size] == b_bytes[..save_format.header_size]
  claim a_bytes.size == b_bytes.size

  version = version_in(a_bytes)
  save_format.only_one_header(
    a.header(version, a_bookmark.size),
    b.header(version, b_bookmark.size),
    a_bytes,
  )
}

internal proof fn save_passes_its_checks(filter: Filter, bookmark: [u8], bytes: [u8]) {
  require filter.is_saved_in_some_version(bytes, bookmark)
  claim save_format.has_right_checksums_and_seal(bytes)

  header = filter.header(version_in(bytes), bookmark.size)
  covered = bookmark + bytes_of(filter.ring.words)
  save_format.header_is_its_fields(header, bytes)
  word_bytes.load_is_word(bytes, header.ring_end(), crc.crc64_of(header.checksum(), covered))
}
