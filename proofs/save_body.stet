// The lemmas that tie a body's checks to the format.

part of save_body

spec fn Body.has_right_ending(self) -> Bool {
  @at == @header.save_size()
    and @ending.le64(0) == @checksum
    and @ending[save_format.checksum_size..] == seal_of(@header.version, @header.front(@bookmark))
}

proof fn sound_body_is_true(body: Body) {
  claim if body.has_right_ending() { body.given == body.header.body(body.bookmark, body.words) }

  if body.at == body.header.save_size() { word_bytes.load_is_word(body.ending, 0, body.checksum) }
}

proof fn true_body_is_sound(body: Body, bookmark: [u8], words: [u64]) {
  require body.is_body_of(bookmark, words)
  claim body.has_right_ending()
  claim body.words == words

  word_bytes.load_is_word(body.ending, 0, body.checksum)
  word_bytes.same_bytes_same_words(body.words, words)
}
