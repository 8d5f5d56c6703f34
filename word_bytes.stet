// Turns 64-bit words into little-endian bytes and back, in pieces that may be cut inside a word.

part proofs/word_bytes

// Appends the bytes in from..to of the words. Either end can be inside a word.
pub fn unpack(edit out: List<u8>, words: [u64], from: Size, to: Size) {
  require from <= to <= 8 * words.size
  claim out == old out + bytes_of(words)[from..to]

  var at = from
  while at < to {
    if at % 8 == 0 and to - at >= 8 {
      out.put_le64(words[at / 8])
      at += 8
    } else {
      out.push(words[at / 8].le_bytes()[at % 8])
      at += 1
    }
  }
}

// Appends bytes to words that hold `size` of them so far. The last word can be only part filled.
pub fn pack(edit words: List<u64>, size: Size, bytes: [u8]) {
  require words.size == size.ceil_div(8)
  claim words.size == (size + bytes.size).ceil_div(8)
  claim every k in 0..size { byte_at(words, k) == byte_at(old words, k) }
  claim every k in size..size + bytes.size { byte_at(words, k) == bytes[k - size] }

  var done = 0
  while done < bytes.size {
    invariant 0 <= done <= bytes.size and words.size == (size + done).ceil_div(8)
    invariant every k in size..size + done { byte_at(words, k) == bytes[k - size] }

    at = size + done
    if at % 8 == 0 and bytes.size - done >= 8 {
      words.push(bytes.load_le64(done))
      done += 8
    } else {
      if at % 8 == 0 { words.push(0) }
      words[at / 8] = with_byte(words[at / 8], at % 8, bytes[done])
      done += 1
    }
  }
}

fn with_byte(word: u64, at: Size, byte: u8) -> u64 {
  require at < 8
  claim every k in 0..8 {
    byte_of(result, k) == if k == at { byte } else { byte_of(word, k) }
  } by bits

  (word & ~(u64(0xff) << (8 * at))) | (u64(byte) << (8 * at))
}

// These define the packing for the proofs.

pub spec fn byte_at(words: [u64], at: Int) -> u8 {
  require 0 <= at < 8 * words.size

  byte_of(words[at / 8], at % 8)
}

pub spec fn bytes_of(words: [u64]) -> [u8] {
  opaque

  claim result.size == 8 * words.size
  claim every at in 0..result.size { result[at] == byte_at(words, at) }

  range_list(0, 8 * words.size).map(at => byte_at(words, at))
}
