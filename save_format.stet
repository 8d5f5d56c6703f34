// The layout of a save, which docs/saves.md gives in full: a header, the bookmark, the ring's
// words, a checksum and a seal. Every number is 64 bits, little-endian. save_version.stet says how
// the versions differ.
//
// Careful: later releases have to read these saves. A change to the layout, or to where an item's
// bits go in a ring, needs a new version.

part proofs/save_format

import crc
import sha256
import ./ring { Run, Shape, SliceWords, Spare, Step }
import ./save_version { Version, has_seal, latest_version, seal_of, seal_size }
import ./word_bytes { bytes_of }

pub const max_bookmark_size = 4096
pub const header_size = 96
pub const checksum_size = 8

// The header is its fields, and then their checksum.
const fields_size = header_size - checksum_size

// These two fields are also read from bytes that may not have a sound header.
const version_at = 8
const bookmark_size_at = 80

// This is "RSFILTER", as a little-endian number.
const mark: u64 = 0x5245_544c_4946_5352

pub type RestoreRefusal =
  | not_a_save
  | unknown_version(u64)
  // It's cut short, followed by extra bytes or altered, or its figures contradict each other.
  | damaged
  // This is the least limit that would do, which is the saved filter's `bytes()`.
  | needs_more_memory(Int)

RestoreRefusal is Shown {
  fn text(self) -> Text {
    match self {
      :not_a_save => "those bytes aren't a saved filter"
      :unknown_version(found) =>
        "that save has format version {found}, which this release can't read"
      :damaged => "that save is damaged"
      :needs_more_memory(bytes) => "that save needs max_bytes of at least {bytes}"
    }
  }
}

pub type Window = Int where it >= 1
pub type BookmarkSize = Int where 0 <= it <= max_bookmark_size

pub data Header {
  version: Version,
  window: Window,
  seed: u64,
  shape: Shape,
  newest_slot: Size,
  adds_since_turn: Size,
  bookmark_size: BookmarkSize,
}

// Whether the figures agree with each other, as those of every filter do.
pub fn Header.is_consistent(self) -> Bool {
  reach = @shape.spare * @shape.step
  reach - @shape.step < @window <= reach
    and @shape.step <= @window.ceil_div(8)
    and @shape.ring_words() <= ring.max_ring_words
    and @newest_slot < @shape.slices()
    and @adds_since_turn <= @shape.step
    // A ring only turns as part of an add.
    and (@adds_since_turn > 0 or @newest_slot == 0)
}

pub fn Header.ring_start(self) -> Int { header_size + @bookmark_size }

pub fn Header.ring_end(self) -> Int { @ring_start() + @shape.bytes() }

pub fn Header.save_size(self) -> Int { @ring_end() + checksum_size + seal_size(@version) }

// How many of the ring's bytes are among the first `at` of the save.
pub fn Header.ring_bytes_before(self, at: Size) -> Size {
  (at - @ring_start()).clamp(0, @shape.bytes())
}

// The header has a checksum of its own, so that its sizes can be trusted before memory is taken.
pub fn Header.bytes(self) -> List<u8> {
  claim result == @encoded()

  var bytes = List<u8>()
  word_bytes.unpack(edit bytes, @fields(), 0, fields_size)
  bytes.put_le64(crc.crc64(0, bytes))
  bytes
}

fn Header.fields(self) -> [u64; 11] {
  [
    mark,
    u64(@version),
    u64(@window),
    @seed,
    u64(@shape.run),
    u64(@shape.spare),
    u64(@shape.step),
    u64(@shape.slice_words),
    u64(@newest_slot),
    u64(@adds_since_turn),
    u64(@bookmark_size),
  ]
}

// Reads the header at the start of the bytes, and checks that its ring fits the limit.
pub fn read_header(bytes: [u8], max_bytes: Int) -> Header fails RestoreRefusal {
  claim never panics
  claim terminates
  claim if succeeds { result.begins(bytes) and result.shape.bytes() <= max_bytes }
  claim every header: Header {
    if header.begins(bytes) {
      least = header.shape.bytes()
      if least <= max_bytes {
        succeeds and result == header
      } else {
        fails :needs_more_memory(least)
      }
    }
  } by {
    header_is_its_fields(header, bytes)
  }

  // It only asks for more memory on the word of a sound header.
  claim if fails :needs_more_memory(least) {
    least > max_bytes
      and any header: Header { header.begins(bytes) and least == header.shape.bytes() }
  }

  if bytes.le64(0) != mark { fail :not_a_save }

  // Another version may have another header, so this comes before the checksum.
  found = bytes.le64(version_at) else fail :damaged
  if Version.of(found) is none { fail :unknown_version(found) }

  if bytes.size < header_size { fail :damaged }
  if crc.crc64(0, bytes[..fields_size]) != header_checksum(bytes) { fail :damaged }

  header = read_fields(bytes) else fail :damaged
  if not header.is_consistent() { fail :damaged }
  prove header.begins(bytes) by { header_is_its_fields(header, bytes) }

  if header.shape.bytes() > max_bytes { fail :needs_more_memory(header.shape.bytes()) }
  header
}

// Returns none if a figure is out of its range.
fn read_fields(bytes: [u8]) -> Header? {
  require bytes.size >= header_size

  Header {
    version: try Version.of(bytes.load_le64(version_at)),
    window: try Window.of(bytes.load_le64(16)),
    seed: bytes.load_le64(24),
    shape: Shape {
      run: try Run.of(bytes.load_le64(32)),
      spare: try Spare.of(bytes.load_le64(40)),
      step: try Step.of(bytes.load_le64(48)),
      slice_words: try SliceWords.of(bytes.load_le64(56)),
    },
    newest_slot: try Size.of(bytes.load_le64(64)),
    adds_since_turn: try Size.of(bytes.load_le64(72)),
    bookmark_size: try BookmarkSize.of(bytes.load_le64(bookmark_size_at)),
  }
}

// The last checksum carries on from this one, and so ties the rest of a save to its header. A CRC
// of all the bytes wouldn't, since anything that ends with its own CRC has the same CRC.
pub fn header_checksum(header_bytes: [u8]) -> u64 {
  require header_bytes.size >= header_size

  header_bytes.load_le64(fields_size)
}

// The bytes that end the save, which are none in a version that has no seal.
pub fn Header.seal(self, bookmark: [u8]) -> List<u8> {
  require bookmark.size == @bookmark_size
  claim result == seal_of(@version, @front(bookmark))

  if not has_seal(@version) { return [] }
  copy sha256.sha256(@bytes() + bookmark)[..]
}

// These define the format for the proofs.

pub spec fn Header.checksum(self) -> u64 { crc.crc64_of(0, bytes_of(@fields())) }

pub spec fn Header.encoded(self) -> [u8] { bytes_of(@fields()) + bytes_of([@checksum()]) }

pub spec fn Header.front(self, bookmark: [u8]) -> [u8] { @encoded() + bookmark }

// The version of a save that begins with these bytes.
pub spec fn version_in(bytes: [u8]) -> Version {
  Version.of(bytes.get(version_at) else 0) else latest_version
}

// Whether this is a sound header, and the bytes begin with it.
pub spec fn Header.begins(self, bytes: [u8]) -> Bool {
  @is_consistent() and bytes.size >= header_size and bytes[..header_size] == @encoded()
}

// Whether a filter with this header could have this ring, and be saved with this bookmark.
pub spec fn Header.describes(self, bookmark: [u8], words: [u64]) -> Bool {
  bookmark.size == @bookmark_size
    and words.size == @shape.ring_words()
    and (@adds_since_turn > 0 or every word in words { word == 0 })
}

// All that follows the header in a save.
pub spec fn Header.body(self, bookmark: [u8], words: [u64]) -> [u8] {
  covered = bookmark + bytes_of(words)
  covered + bytes_of([crc.crc64_of(@checksum(), covered)]) + seal_of(@version, @front(bookmark))
}
