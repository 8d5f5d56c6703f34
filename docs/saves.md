# Saving and resuming
The package turns a filter into bytes and back, and you store them. This consumer, from
demo/resume.stet, keeps its position in the stream as the bookmark. It calls `add` for every
delivery, so see README.md for the other ways if your stream can have storms.

```stet
import io
import local/recently_seen { Filter, Restorer }

const max_bytes = 8_000_000

data Settings { window: Int = 10_000, error_rate: F64 = 1e-6 }

fn resume(asked: Settings) -> (Filter, Int) {
  file = io.open("seen.save") catch io.Error { reason: :missing, .. } {
    return (Filter.new(asked.window, asked.error_rate, max_bytes), 0)
  }

  var restorer = Restorer.new(max_bytes)
  file.read_with(piece => restorer.add(piece))
  (seen, bookmark) = restorer.finish()
  report_differences(seen, asked)
  (seen, bookmark.to_int() else panic("the bookmark is an offset"))
}

// A restored filter has the settings that it was made with, whatever is asked for now.
fn report_differences(seen: Filter, asked: Settings) {
  if seen.window != asked.window {
    (saved, wanted) = (seen.window.with_commas(), asked.window.with_commas())
    Console.print("keeping the saved window of {saved}, though {wanted} was asked for")
  }

  if seen.error_rate() > asked.error_rate {
    (saved, wanted) = (seen.error_rate(), asked.error_rate)
    Console.print("keeping the saved error rate of {saved}, though {wanted} was asked for")
  }
}

// The old file stays in place until the whole of the new one is on the disk.
fn save(seen: Filter, offset: Int) {
  var saver = seen.saver(bookmark: "{offset}")
  io.save_with("seen.save", write => {
    while saver.next(65_536) is some(piece) { write(piece) }
  })
}

fn consume(stream: [Text], settings: Settings = Settings {}) {
  var (seen, start) = resume(settings)
  for offset in start..stream.size {
    id = stream[offset]
    if seen.has(id) { Console.print("skipping {id}") } else { Console.print("handling {id}") }
    seen.add(id)
  }

  if stream.size > start { save(seen, stream.size) }
}
```

- **Adds after the last save are lost.** A restored filter hasn't seen them, so those messages are
  handled again. A consumer that runs for long should save as often as it can afford to.
- **A restored filter is the one that was saved,** with the same figures, answers and ages, now and
  after any more adds. It has taken all of its memory, and never grows.
- **Pieces need no second copy of the filter.** They can be any size from one byte up, and take a few
  KB besides the piece in hand. `save` and `restore` need room for the filter and its whole save.
  Either way, 662 MB takes about 0.4 s in each direction, besides your storage.
- **You can't add between the pieces of a save.** The saver borrows the filter, so that doesn't
  compile. Nor can you use a partly restored filter, since only `finish` returns one.
- **To compare two filters, compare their saves.** The same settings, seed, adds and bookmark give
  the same bytes on any machine, whatever restores came between.

A `SaveRefusal` is `:bookmark_too_long` or `:piece_size_not_positive`. A `RestoreRefusal` is one of
these. Each prints as a readable message.

| Refusal | Why |
|-|-|
| `:not_a_save` | The bytes don't begin with the whole mark |
| `:unknown_version(version)` | This release doesn't know that format. Later ones will still read versions 1 and 2 |
| `:damaged` | It's cut short, followed by extra bytes or altered, or its figures contradict each other |
| `:needs_more_memory(bytes)` | The limit is under the saved filter's `bytes()`. The header shows this, before the memory is taken or the rest is checked |

## Moving to new settings
A filter can't be resized, since it doesn't hold its items. So while seen.save exists, the consumer
above keeps the saved settings. If their window isn't the one that's asked for, or their error rate
is worse, it says so on each run. To move to new ones:

1. Restore the save just for its bookmark, and make a new filter with `Filter.new`.
2. If you can still read the messages before the bookmark, `add` the last `window` of them to the new
   filter, oldest first, without handling them.
3. Save the new filter with that bookmark.

**This loses all that the old filter had seen,** apart from what step 2 adds again. A redelivery of
any other message is handled twice. Deleting seen.save also moves to the new settings, but loses the
bookmark too, so the consumer handles its whole stream again.

## What damage is detected
- A save is always refused if it's cut short, has bytes added at the end, or has one byte changed.
- A save that's partly written over an older one is refused, whatever their bookmarks hold. That, or
  any other accident, gets past the checks with a chance of about 1 in 2^64.
- Damage to the mark shows as `:not_a_save`, and to the version usually as `:unknown_version`.
- **A consistent forgery isn't detected.** Anyone who can write your saves can make the checksums
  and the seal right, and so make a filter miss items, or take everything for a free repeat. They
  can't make a restore panic, or exceed `max_bytes`.
- Nor is a sound save that's out of date, or another consumer's. Use the bookmark to tell.

## Saves from earlier releases
They restore, and give the answers that they always did. So they keep the ring that they were made
with, however often they're saved again. To be rid of the first two faults here, move to a new
filter.

- **If you add only the messages that weren't seen, they can miss their target.** At 0.1 the rate
  reaches 0.103, and at 0.9 the filter can end up skipping everything. Their `error_rate()` goes by
  today's bound, which allows for that. So it can be higher than it was: by about a part in a million
  at 1e-6, by about 8% at 0.1, and it's usually 1 at 0.5 or more.
- **At a target over 0.7, the filter can be *crowded*, and then repeats of age 0 can count.** That
  means that its slices have under 3 bits for each add in a step. One message's storm may cost up to
  an `age_step()` more, and a storm of two can push all the others out.
- **A mix of two saves of version 1 can be accepted,** as when the bookmarks end in their own CRC.
  Saving the filter again writes version 2, which rules that out, and which earlier releases can't read.

## The format
A filter is a ring of bit arrays, called slices. After each step of adds the ring turns, which wipes
its oldest slice and makes that the newest.

A save is 136 bytes larger than `bytes()` plus the bookmark. Each number is unsigned, 64 bits and
little-endian. Version 1, which earlier releases wrote, is the same without the seal.

| Offset | What | Rule |
|-:|-|-|
| 0 | The mark | `RSFILTER` in ASCII |
| 8 | The version | 2 |
| 16 | `window` | Over (`spare` - 1) × `step`, and at most `spare` × `step` |
| 24 | `seed` | |
| 32 | `run`, the slices that an add writes to | 1 to 80 |
| 40 | `spare`, the other slices | 1 to 4,096 |
| 48 | `step`, the adds between turns of the ring | 1 to 2^48, and at most `window` / 8, rounded up |
| 56 | `slice_words`, the numbers in a slice | At least 1, and at most 2^45 in the whole ring |
| 64 | `newest_slot`, the slot of the newest slice | Under `run` + `spare` |
| 72 | `adds_since_turn` | At most `step`. If it's 0, so are `newest_slot` and the whole ring |
| 80 | The bookmark's size | At most 4,096 |
| 88 | The header's checksum | The CRC-64/XZ of bytes 0 to 87 |
| 96 | The bookmark | |
| Next | The ring: `run` + `spare` slices, from slot 0 up | |
| Next 8 | The checksum | The CRC-64/XZ of all the earlier bytes, apart from 88 to 95 |
| Last 32 | The seal | The SHA-256 of all the bytes before the ring |

Slices get older from slot `newest_slot` upward, and wrap around. For an item's bit in a slot, let x be
SplitMix64's mix of XXH64(item, `seed`) + slot × 0x9e3779b97f4a7c15, modulo 2^64. It's bit x mod 64
of the slice's number x × `slice_words` / 2^64, rounded down.
