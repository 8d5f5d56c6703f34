// The lemmas about a save's bytes.

part of save_format

pub proof fn checksum_carries_on(start: u64, first: [u8], second: [u8]) {
  claim crc.crc64_of(crc.crc64_of(start, first), second) == crc.crc64_of(start, first + second)

  if second.size > 0 { checksum_carries_on(start, first, second[..second.size - 1]) }
}

pub proof fn header_is_its_fields(header: Header, bytes: [u8]) {
  require bytes.size >= header_size
  claim (bytes[..header_size] == header.encoded())
    == (bytes.load_le64(0) == mark
      and bytes.load_le64(8) == header.version
      and bytes.load_le64(16) == header.window
      and bytes.load_le64(24) == header.seed
      and bytes.load_le64(32) == header.shape.run
      and bytes.load_le64(40) == header.shape.spare
      and bytes.load_le64(48) == header.shape.step
      and bytes.load_le64(56) == header.shape.slice_words
      and bytes.load_le64(64) == header.newest_slot
      and bytes.load_le64(72) == header.adds_since_turn
      and bytes.load_le64(80) == header.bookmark_size
      and bytes.load_le64(fields_size) == crc.crc64_of(0, bytes[..fields_size]))
  claim if bytes[..header_size] == header.encoded() {
    bytes.load_le64(fields_size) == header.checksum()
  }

  word_bytes.loads_are_words(bytes, header.fields())
  word_bytes.load_is_word(bytes, fields_size, header.checksum())
}

pub proof fn only_one_header(a: Header, b: Header, bytes: [u8]) {
  require a.begins(bytes) and b.begins(bytes)
  claim a == b

  header_is_its_fields(a, bytes)
  header_is_its_fields(b, bytes)
}

// The header and the bookmark at the start of a save.
pub spec fn front_of(bytes: [u8]) -> [u8] {
  bytes[..min(header_size + (bytes.le64(bookmark_size_at) else 0), bytes.size)]
}

// The seal that the bytes should end with, going by their own version and front.
spec fn seal_due(bytes: [u8]) -> [u8] { seal_of(version_in(bytes), front_of(bytes)) }

spec fn checksum_start(bytes: [u8]) -> Int { bytes.size - seal_due(bytes).size - checksum_size }

pub spec fn has_right_checksums_and_seal(bytes: [u8]) -> Bool {
  end = checksum_start(bytes)
  end >= header_size
    and end >= front_of(bytes).size
    and bytes.load_le64(fields_size) == crc.crc64_of(0, bytes[..fields_size])
    and bytes.load_le64(end) == crc.crc64_of(bytes.load_le64(fields_size), bytes[header_size..end])
    and bytes[end + checksum_size..] == seal_due(bytes)
}

pub proof fn checksums_or_seal_show_change(bytes: [u8], at: Int, byte: u8) {
  require has_right_checksums_and_seal(bytes) and 0 <= at < bytes.size and byte != bytes[at]
  claim not has_right_checksums_and_seal(bytes.with_item_at(at, byte))

  end = checksum_start(bytes)
  if at < fields_size {
    crc.crc64_shows_change(0, bytes[..fields_size], at, byte)
  } else if header_size <= at < end {
    crc.crc64_shows_change(
      bytes.load_le64(fields_size),
      bytes[header_size..end],
      at - header_size,
      byte,
    )
  }
}
