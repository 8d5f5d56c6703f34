// The lemmas that tie a body's checks to the format.

part of save_body

proof fn sound_body_is_true(body: Body) {
  claim if body.at == body.header.save_size() and body.stated_checksum.le64(0) == body.checksum {
    body.given == body.header.body(body.bookmark, body.words)
  }

  if body.at == body.header.save_size() {
    save_format.load_is_word(body.stated_checksum, 0, body.checksum)
  }
}

proof fn true_body_is_sound(body: Body, bookmark: [u8], words: [u64]) {
  require body.is_body_of(bookmark, words)
  claim body.at == body.header.save_size() and body.stated_checksum.le64(0) == body.checksum
  claim body.words == words

  save_format.load_is_word(body.stated_checksum, 0, body.checksum)
  save_format.same_bytes_same_words(body.words, words)
}
