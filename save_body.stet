// Gathers what follows a save's header, from pieces that may be cut anywhere.

part proofs/save_body

import crc
import ./ring { Ring }
import ./save_format { Header, RestoreRefusal }
import ./save_version { seal_of }
import ./word_bytes { byte_at }

pub type Body {
  pub readonly header: Header,
  // How many of the save's bytes have come, counting the header's.
  at: Size,
  bookmark: List<u8> = [],
  words: List<u64>,
  // This covers as much of the bookmark and the ring as has come.
  checksum: u64,
  // The checksum and the seal that the save ends with.
  ending: List<u8> = [],
  // All that has come since the header. Only proofs have this.
  pub readonly given: ProofOnly<List<u8>> = proof_only([]),
}
  where header.is_consistent()
    and save_format.header_size <= at <= header.save_size()
    and words.size == header.ring_bytes_before(at).ceil_div(8)
  claim @given.size == @at - save_format.header_size
  claim @bookmark == @given[..min(@given.size, @header.bookmark_size)]
  claim every k in 0..@header.ring_bytes_before(@at) {
    byte_at(@words, k) == @given[@header.bookmark_size + k]
  }
  claim @checksum == crc.crc64_of(
    @header.checksum(),
    @given[..min(@at, @header.ring_end()) - save_format.header_size],
  )
  claim @ending == @given[min(@at, @header.ring_end()) - save_format.header_size..]

pub fn Body.new(header: Header, header_checksum: u64) -> Body {
  require header.is_consistent()
  proved require header_checksum == header.checksum()
  claim result.header == header and result.given.size == 0

  // A list that grew as the pieces came could be copied, or end up larger than the ring.
  var words = List<u64>()
  words.reserve_exact(header.shape.ring_words())
  Body { header, at: save_format.header_size, words, checksum: header_checksum }
}

// Takes the next bytes, unless they run past the end of the save.
pub fn Body.add(edit self, piece: [u8]) fails RestoreRefusal {
  claim @header == old @header
  claim if save_format.header_size + (old @given).size + piece.size > @header.save_size() {
    fails :damaged
  } else {
    succeeds and @given == old @given + piece
  }

  if piece.size > @header.save_size() - @at { fail :damaged }

  // The ring's bytes in this piece are from..to.
  from = (@header.ring_start() - @at).clamp(0, piece.size)
  to = (@header.ring_end() - @at).clamp(0, piece.size)

  @bookmark.extend(piece[..from])
  @checksum = crc.crc64(@checksum, piece[..to])
  @ending.extend(piece[to..])
  word_bytes.pack(edit @words, @header.ring_bytes_before(@at), piece[from..to])
  @at += piece.size
  @given = proof_only(@given + piece)
}

// Returns the ring and the bookmark, if all of the save has come and it's sound.
pub fn Body.finish(take self) -> (Ring, List<u8>) fails RestoreRefusal {
  claim if fails { fails :damaged }
  claim if succeeds {
    result.0.shape == @header.shape
      and result.0.newest_slot == @header.newest_slot
      and result.0.adds_since_turn == @header.adds_since_turn
  }

  // It accepts the body of a save, and nothing else.
  claim if succeeds { @is_body_of(result.1, result.0.words) }
  claim every bookmark: [u8] {
    every words: [u64] {
      if @is_body_of(bookmark, words) { succeeds }
    }
  } by {
    true_body_is_sound(self, bookmark, words)
  }

  proof sound_body_is_true(self)
  if @at < @header.save_size() or @ending.le64(0) != @checksum { fail :damaged }
  if @ending[save_format.checksum_size..] != @header.seal(@bookmark) { fail :damaged }

  // A ring that has had no adds has no bits.
  if @header.adds_since_turn == 0 and @words.any(word => word != 0) { fail :damaged }

  Body { header, words, bookmark, .. } = take self
  (Ring.of(header.shape, words, header.newest_slot, header.adds_since_turn), bookmark)
}

pub spec fn Body.is_body_of(self, bookmark: [u8], words: [u64]) -> Bool {
  @header.describes(bookmark, words) and @given == @header.body(bookmark, words)
}
