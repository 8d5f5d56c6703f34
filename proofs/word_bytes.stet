// The lemmas about the bytes of words.

part of word_bytes

pub proof fn one_word(word: u64) {
  claim has_le64(bytes_of([word]), 0, word)
  claim bytes_of([word]) == word.le_bytes()[..]
}

pub proof fn load_is_word(bytes: [u8], at: Int, word: u64) {
  require 0 <= at <= bytes.size - 8
  claim (bytes.load_le64(at) == word) == (bytes[at..at + 8] == bytes_of([word]))
}

pub proof fn loads_are_words(bytes: [u8], words: [u64]) {
  require bytes.size >= 8 * words.size
  claim (bytes[..8 * words.size] == bytes_of(words))
    == every at in 0..words.size { bytes.load_le64(8 * at) == words[at] }
}

pub proof fn same_bytes_same_words(a: [u64], b: [u64]) {
  require bytes_of(a) == bytes_of(b)
  claim a == b

  loads_are_words(bytes_of(a), a)
}
