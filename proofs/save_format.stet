// The lemmas about a save's bytes.

part of save_format

pub proof fn one_word(word: u64) {
  claim has_le64(bytes_of([word]), 0, word)
  claim bytes_of([word]) == word.le_bytes()[..]
}

proof fn word_at(words: [u64], at: Int) {
  require 0 <= at < words.size
  claim bytes_of(words)[8 * at..8 * at + 8] == bytes_of([words[at]])
}

pub proof fn checksum_carries_on(start: u64, first: [u8], second: [u8]) {
  claim crc.crc64_of(crc.crc64_of(start, first), second) == crc.crc64_of(start, first + second)

  if second.size > 0 {
    checksum_carries_on(start, first, second[..second.size - 1])
    prove (first + second)[..first.size + second.size - 1] == first + second[..second.size - 1]
  }
}
