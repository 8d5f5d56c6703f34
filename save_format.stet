// The layout of a save, which README.md gives in full: a header, the bookmark, the ring's words and
// a checksum. Every number is 64 bits, little-endian.
//
// Careful: later releases have to read these saves. A change to the layout, or to where an item's
// bits go in a ring, needs a new version beside this one.

import crc
import ./ring { Shape }

pub const max_bookmark_size = 4096
pub const header_size = 96
pub const checksum_size = 8

// This is "RSFILTER", as a little-endian number.
const mark: u64 = 0x5245_544c_4946_5352
const version: u64 = 1

pub type BookmarkSize = Int where 0 <= it <= max_bookmark_size

pub data Header {
  window: Int,
  seed: u64,
  shape: Shape,
  newest_slot: Size,
  adds_since_turn: Size,
  bookmark_size: BookmarkSize,
}

pub fn Header.ring_start(self) -> Int { header_size + @bookmark_size }

pub fn Header.ring_end(self) -> Int { @ring_start() + @shape.bytes() }

pub fn Header.save_size(self) -> Int { @ring_end() + checksum_size }

// The header has a checksum of its own, so that its sizes can be trusted before memory is taken.
pub fn Header.bytes(self) -> List<u8> {
  var bytes = List<u8>()
  bytes.put_le64s(@fields(), field => field)
  bytes.put_le64(crc.crc64(0, bytes))
  bytes
}

fn Header.fields(self) -> [u64; 11] {
  [
    mark,
    version,
    u64(@window),
    @seed,
    u64(@shape.run),
    u64(@shape.spare),
    u64(@shape.generation),
    u64(@shape.slice_words),
    u64(@newest_slot),
    u64(@adds_since_turn),
    u64(@bookmark_size),
  ]
}

// The last checksum carries on from this one, and so ties the rest of a save to its header. A CRC
// of all the bytes wouldn't, since anything that ends with its own CRC has the same CRC.
pub fn header_checksum(header_bytes: [u8]) -> u64 {
  require header_bytes.size >= header_size

  header_bytes.load_le64(header_size - checksum_size)
}

// Appends the bytes in from..to of the words. Either end can be inside a word.
pub fn put_ring_bytes(edit out: List<u8>, words: [u64], from: Size, to: Size) {
  require from <= to <= 8 * words.size

  var at = from
  while at < to {
    if at % 8 == 0 and to - at >= 8 {
      out.put_le64(words[at / 8])
      at += 8
    } else {
      out.push(words[at / 8].le_bytes()[at % 8])
      at += 1
    }
  }
}
