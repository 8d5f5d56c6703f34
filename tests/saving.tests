import recently_seen { Filter, SaveRefusal }
import ./helpers/filters { add_items, filter_with, limit }
import ./helpers/saves { checksum_size, seal_size }

test "a save has just the bytes that the format describes" {
  var filter = Filter.new(100, 0.02, limit, seed: 7)
  add_items(edit filter, 0, 200)
  expect filter.save("offset=200") == saves.version_2

  // The program that wrote that sample gave this checksum too.
  saved = filter_with(3000).save("offset=3000")
  expect saved.size == 6867
  expect saved.le64(saved.size - seal_size - checksum_size) == 0x2351_c3fd_23d2_a9c3
}

test "pieces of any size join to the whole save" {
  filter = filter_with(3000)
  whole = filter.save("offset=3000")
  size = each(1, 7, 8, 4096, 6834, 6835, 6866, 6867, Int.max_value())
  var saver = filter.saver("offset=3000"), joined = List<u8>()
  while saver.next(size) is some(piece) {
    expect piece.size == min(size, whole.size - joined.size)
    joined.extend(piece)
  }

  expect joined == whole
  expect saver.next(size) is none
}

test "a piece size under 1 is refused, and the save can carry on" {
  filter = filter_with(10)
  var saver = filter.saver()
  first = try saver.next(100)
  expect saver.next(each(0, -1, Int.min_value())) fails :piece_size_not_positive
  expect first + (try saver.next(limit)) == filter.save()
}

test "a bookmark is empty by default, and one over 4,096 bytes is refused" {
  filter = filter_with(10)
  expect filter.save() == filter.save("")
  expect filter.save(List.filled(4096, u8(1))).size == 6720 + 4096 + 136
  expect filter.save(List.filled(4097, u8(1))) fails :bookmark_too_long
  expect filter.saver(List.filled(4097, u8(1))) fails :bookmark_too_long
}

test "comparing saves tells whether two filters are the same" {
  empty = filter_with(0).save()
  expect Filter.new(1000, 1e-6, 2 * limit, seed: 7).save() == empty
  expect Filter.new(1000, 1e-6, limit, seed: 8).save() != empty
  expect Filter.new(999, 1e-6, limit, seed: 7).save() != empty

  // A repeat sets no new bit, but brings the next turn closer.
  var filter = filter_with(1)
  expect filter.has("m0") and filter.save() == filter_with(1).save()
  filter.add("m0")
  expect filter.save() != filter_with(1).save()
}

test "a refusal to save says what's wrong" {
  expect "{SaveRefusal.bookmark_too_long}" == "a bookmark can be at most 4096 bytes"
  expect "{SaveRefusal.piece_size_not_positive}" == "a piece has to be at least 1 byte"
}
