// A save that's cut short, extended, changed or torn is no filter's save.

part of proved

// A restore only accepts some filter's save, so these two show that it refuses the damage.
pub proof fn wrong_length_is_no_save(filter: Filter, bookmark: [u8], saved: [u8], bytes: [u8]) {
  require filter.is_saved_in_some_version(saved, bookmark)
  require bytes.size != saved.size and (bytes.is_prefix_of(saved) or saved.is_prefix_of(bytes))
  claim every other: Filter {
    every other_bookmark: [u8] { not other.is_saved_in_some_version(bytes, other_bookmark) }
  } by {
    if other.is_saved_in_some_version(bytes, other_bookmark) {
      recently_seen.same_header_same_size(filter, bookmark, saved, other, other_bookmark, bytes)
    }
  }
}

pub proof fn changed_byte_is_no_save(
  filter: Filter,
  bookmark: [u8],
  saved: [u8],
  at: Int,
  byte: u8,
) {
  require filter.is_saved_in_some_version(saved, bookmark)
  require 0 <= at < saved.size and byte != saved[at]

  spec changed = saved.with_item_at(at, byte)
  claim every other: Filter {
    every other_bookmark: [u8] { not other.is_saved_in_some_version(changed, other_bookmark) }
  } by {
    if other.is_saved_in_some_version(changed, other_bookmark) {
      recently_seen.save_passes_its_checks(other, other_bookmark, changed)
    }
  }

  // Every save's checksums and seal are right, and they can't all be once a byte has changed.
  recently_seen.save_passes_its_checks(filter, bookmark, saved)
  save_format.checksums_or_seal_show_change(saved, at, byte)
}

// Joins the start of one save to the rest of another, as a crash does. If that's a save at all,
// it's the first, or else its header and bookmark have the SHA-256 of the second's.
pub proof fn torn_save_keeps_its_bookmark(
  newer: Filter,
  newer_bookmark: [u8],
  older: Filter,
  older_bookmark: [u8],
  at: Size,
  restored: Filter,
  bookmark: [u8],
) {
  require newer_bookmark.size <= 4096 and older_bookmark.size <= 4096

  spec start = newer.saved_in_latest_version(newer_bookmark)
  spec rest = older.saved_in_latest_version(older_bookmark)
  spec torn = start[..min(at, start.size)] + rest[min(at, min(start.size, rest.size))..]

  require restored.is_saved_in_some_version(torn, bookmark)

  claim torn == start or sha256.sha256_of(front_of(torn)) == sha256.sha256_of(front_of(rest))

  recently_seen.save_passes_its_checks(newer, newer_bookmark, start)
  recently_seen.save_passes_its_checks(older, older_bookmark, rest)
  recently_seen.save_passes_its_checks(restored, bookmark, torn)
  if at > rest.size - seal_size(latest_version) {
    recently_seen.same_header_same_size(newer, newer_bookmark, start, restored, bookmark, torn)
    prove front_of(torn) == front_of(start)
  }
}
