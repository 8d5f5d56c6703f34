import recently_seen { Filter, Restorer }
import ./helpers/filters { add_items, filter_with, limit }
import ./helpers/saves { header_size, restarted, restore_in_pieces }

test "a restored filter has the figures, the answers and the bookmark that were saved" {
  original = filter_with(3000)
  saved = original.save("offset=3000")
  expect saved.size <= 6987

  (filter, bookmark) = if each(none, some(1), some(13), some(4096)) is some(size) {
    restore_in_pieces(saved, size, limit)
  } else {
    Filter.restore(saved, limit)
  }

  expect bookmark == "offset=3000".bytes
  expect filter.bytes() == 6720 and filter.age_step() == 26 and filter.forgotten_after() == 1456
  expect filter.window == 1000 and filter.error_rate() == original.error_rate()
  for n in 2000..3000 { expect filter.has("m{n}") }
  expect filter.age("m2999") == 0 and not filter.has("m0")
  for n in 0..3100 { expect filter.age("m{n}") == original.age("m{n}") }
}

test "an item keeps its window, is renewed and is forgotten across restarts" {
  var filter = filter_with(0)
  filter.add("a")
  add_items(edit filter, 0, 999)
  filter = restarted(filter)
  expect filter.has("a")

  filter.add("a")
  filter = restarted(filter)
  add_items(edit filter, 999, 1998)
  expect filter.has("a")
  add_items(edit filter, 1998, 2455)
  expect not filter.has("a")
}

test "a filter that restarts after every add has the same saves as one that never does" {
  set_time_limit(120s)
  var steady = filter_with(0), restarting = restarted(filter_with(0))
  expect restarting.save() == steady.save()
  for n in 0..3000 {
    steady.add("m{n}")
    restarting.add("m{n}")
    restarting = restarted(restarting)
    expect restarting.save() == steady.save()
  }
}

test "the longest bookmark comes back exactly" {
  bookmark = List.filled_by(4096, n => u8(n % 256))
  saved = filter_with(3000).save(bookmark)
  expect Filter.restore(saved, limit).1 == bookmark
  expect restore_in_pieces(saved, 13, limit).1 == bookmark
}

type Window = Int where 1 <= it <= 40
type Item = u8 where it < 30
type PieceSize = Int where 1 <= it <= 120
type Cuts = List<PieceSize> where 1 <= it.size <= 8
type Bookmark = List<u8> where it.size <= 200
type Action = add(Item) | restart(saving: Cuts, restoring: Cuts, bookmark: Bookmark)
type Actions = List<Action> where it.size <= 200

// The pieces take their sizes from the cuts, in turn.
fn restarted_in_pieces(filter: Filter, saving: Cuts, restoring: Cuts, bookmark: [u8]) -> Filter {
  var saver = filter.saver(bookmark), saved = List<u8>(), turn = 0
  while saver.next(saving[turn % saving.size]) is some(piece) {
    saved.extend(piece)
    turn += 1
  }

  expect saved == filter.save(bookmark)

  var restorer = Restorer.new(filter.bytes()), rest = saved[..]
  while not rest.is_empty() {
    piece = rest.first_items(restoring[turn % restoring.size])
    restorer.add(piece)
    restorer.add([])
    (rest, turn) = (rest[piece.size..], turn + 1)
  }

  (restored, restored_bookmark) = restorer.finish()
  expect restored_bookmark == bookmark
  restored
}

test "restarts change nothing, however the pieces are cut" (
  window: Window,
  seed: u64,
  actions: Actions,
) {
  var steady = Filter.new(window, each(0.3, 1e-4), limit, seed), restarting = copy steady
  for action in actions {
    match action {
      :add(item) => {
        steady.add([item])
        restarting.add([item])
      }
      :restart(saving, restoring, bookmark) => {
        restarting = restarted_in_pieces(restarting, saving, restoring, bookmark)
      }
    }

    expect restarting.save() == steady.save()
    for item in 0..30 { expect restarting.age([u8(item)]) == steady.age([u8(item)]) }
  }
}

test "a save needs the memory that its filter had, though a new filter would fit in less" {
  saved = filter_with(3000).save("offset=3000")
  expect Filter.restore(saved, 6720).0.bytes() == 6720
  expect Filter.new(1000, 1e-6, 6719, seed: 7) succeeds

  too_little = each(6719, 0, -1, Int.min_value())
  expect Filter.restore(saved, too_little) fails :needs_more_memory(6720)

  // The header alone is enough to tell.
  var restorer = Restorer.new(too_little)
  expect restorer.add(saved[..header_size]) fails :needs_more_memory(6720)
}
