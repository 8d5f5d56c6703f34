// Turns a filter into bytes, all at once or a piece at a time.

part of recently_seen

pub type SaveRefusal = bookmark_too_long | piece_size_not_positive

SaveRefusal is Shown {
  fn text(self) -> Text {
    match self {
      :bookmark_too_long => "a bookmark can be at most {save_format.max_bookmark_size} bytes"
      :piece_size_not_positive => "a piece has to be at least 1 byte"
    }
  }
}

// Returns bytes from which `Filter.restore` makes the same filter again. The bookmark is up to
// 4,096 bytes of your own, such as your position in the stream.
pub fn Filter.save(self, bookmark: [u8] = []) -> List<u8> fails SaveRefusal {
  claim if bookmark.size > 4096 {
    fails :bookmark_too_long
  } else {
    succeeds and result == @saved_in_latest_version(bookmark)
  }

  var saver = @saver(bookmark)
  saver.advance_to(saver.header.save_size())
}

// Gives a filter's save a piece at a time. It borrows the ring, so a program that adds to the
// filter between two pieces doesn't compile.
//
//     var saver = seen.saver(bookmark)
//     while saver.next(65_536) is some(piece) { write(piece) }
pub type Saver {
  header: Header,
  // The header's bytes, and then the bookmark.
  front: List<u8>,
  words: [u64],
  // How many of the save's bytes have been given out.
  at: Size,
  // This covers the front, and as much of the ring as has been given out.
  checksum: u64,
  seal: List<u8>,
}
  where front.size == header.ring_start()
    and words.size == header.shape.ring_words()
    and seal.size == seal_size(header.version)
    and at <= header.save_size()

// Starts a save whose pieces join to `save(bookmark)`.
pub fn Filter.saver(self, bookmark: [u8] = []) -> Saver fails SaveRefusal {
  from self
  claim if bookmark.size > 4096 {
    fails :bookmark_too_long
  } else {
    succeeds and result.remaining() == @saved_in_latest_version(bookmark)
  }

  bookmark_size = BookmarkSize.of(bookmark.size) else fail :bookmark_too_long
  header = @header(latest_version, bookmark_size)
  var front = header.bytes()
  checksum = crc.crc64(save_format.header_checksum(front), bookmark)
  proof word_bytes.one_word(header.checksum())
  front.extend(bookmark)
  Saver { header, front, words: @ring.words, at: 0, checksum, seal: header.seal(bookmark) }
}

// Returns the save's next `size` bytes, or all that are left if that's fewer. Returns none once
// they've all been given.
pub fn Saver.next(edit self, size: Int) -> List<u8>? fails SaveRefusal {
  spec rest = (old self).remaining()
  claim fails == (size < 1)
  claim if fails { @remaining() == rest }
  claim if succeeds {
    if result is some(piece) {
      rest.size > 0 and piece.size == min(size, rest.size) and piece + @remaining() == rest
    } else {
      rest.size == 0 and @remaining() == rest
    }
  }

  if size < 1 { fail :piece_size_not_positive }

  left = @header.save_size() - @at
  if left == 0 { return none }
  @advance_to(@at + min(size, left))
}

fn Saver.advance_to(edit self, end: Size) -> List<u8> {
  require @at <= end <= @header.save_size()
  claim @at == end and @whole() == (old self).whole() and result == @whole()[old @at..end]

  (ring_start, ring_end) = (@header.ring_start(), @header.ring_end())
  var piece = List<u8>()
  piece.reserve_exact(end - @at)
  piece.extend(@front[min(@at, ring_start)..min(end, ring_start)])

  from_front = piece.size
  (from, to) = (@header.ring_bytes_before(@at), @header.ring_bytes_before(end))
  word_bytes.unpack(edit piece, @words, from, to)
  checksum = crc.crc64(@checksum, piece[from_front..])

  // Where the ring is cut makes no difference to the checksum at its end.
  spec ring_bytes = bytes_of(@words)
  proof save_format.checksum_carries_on(@checksum, ring_bytes[from..to], ring_bytes[to..])
  proof word_bytes.one_word(checksum)

  if end > ring_end {
    ending = checksum.le_bytes()[..] + @seal
    piece.extend(ending[max(@at - ring_end, 0)..end - ring_end])
  }

  (@at, @checksum) = (end, checksum)
  piece
}

fn Filter.header(self, version: Version, bookmark_size: BookmarkSize) -> Header {
  Header {
    version,
    window: @window,
    seed: @seed,
    shape: @ring.shape,
    newest_slot: @ring.newest_slot,
    adds_since_turn: @ring.adds_since_turn,
    bookmark_size,
  }
}

// The bytes that `save` gives.
pub spec fn Filter.saved_in_latest_version(self, bookmark: [u8]) -> [u8] {
  require bookmark.size <= save_format.max_bookmark_size
  claim result.size == @bytes() + bookmark.size + 136

  @saved_in_version(latest_version, bookmark)
}

// The bytes that a release which wrote this version would give.
spec fn Filter.saved_in_version(self, version: Version, bookmark: [u8]) -> [u8] {
  require bookmark.size <= save_format.max_bookmark_size
  claim version_in(result) == version

  header = @header(version, bookmark.size)
  header.encoded() + header.body(bookmark, @ring.words)
}

// Whether the bytes are the filter's save, in whichever version they say that they have.
pub spec fn Filter.is_saved_in_some_version(self, bytes: [u8], bookmark: [u8]) -> Bool {
  bookmark.size <= save_format.max_bookmark_size
    and bytes == @saved_in_version(version_in(bytes), bookmark)
}

// The bytes that haven't been given out yet.
pub spec fn Saver.remaining(self) -> [u8] { @whole()[@at..] }

spec fn Saver.whole(self) -> [u8] {
  ring_bytes = bytes_of(@words)
  checksum = crc.crc64_of(@checksum, ring_bytes[@header.ring_bytes_before(@at)..])
  @front + ring_bytes + bytes_of([checksum]) + @seal
}
