// Gathers what follows a save's header, from pieces that may be cut anywhere.

import crc
import ./ring { Ring }
import ./save_format { Header, RestoreRefusal }

pub type Body {
  pub readonly header: Header,
  // How many of the save's bytes have come, counting the header's.
  at: Size,
  bookmark: List<u8> = [],
  words: List<u64>,
  // This covers as much of the bookmark and the ring as has come.
  checksum: u64,
  stated_checksum: List<u8> = [],
}
  where header.is_consistent()
    and save_format.header_size <= at <= header.save_size()
    and words.size == header.ring_bytes_before(at).ceil_div(8)

pub fn Body.new(header: Header, header_checksum: u64) -> Body {
  require header.is_consistent()

  // A list that grew as the pieces came could be copied, or end up larger than the ring.
  var words = List<u64>()
  words.reserve_exact(header.shape.words())
  Body { header, at: save_format.header_size, words, checksum: header_checksum }
}

// Takes the next bytes, unless they run past the end of the save.
pub fn Body.add(edit self, piece: [u8]) fails RestoreRefusal {
  if piece.size > @header.save_size() - @at { fail :damaged }

  // The ring's bytes in this piece are from..to.
  from = (@header.ring_start() - @at).clamp(0, piece.size)
  to = (@header.ring_end() - @at).clamp(0, piece.size)
  @bookmark.extend(piece[..from])
  @checksum = crc.crc64(@checksum, piece[..to])
  @stated_checksum.extend(piece[to..])
  save_format.add_word_bytes(edit @words, @header.ring_bytes_before(@at), piece[from..to])
  @at += piece.size
}

// Returns the ring and the bookmark, if all of the save has come and it's sound.
pub fn Body.finish(take self) -> (Ring, List<u8>) fails RestoreRefusal {
  if @at < @header.save_size() or @stated_checksum.le64(0) != @checksum { fail :damaged }

  // A ring that has had no adds has no bits.
  if @header.adds_since_turn == 0 and @words.any(word => word != 0) { fail :damaged }

  Body { header, words, bookmark, .. } = take self
  (Ring.of(header.shape, words, header.newest_slot, header.adds_since_turn), bookmark)
}
