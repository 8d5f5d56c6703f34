# recently_seen
A Stet package that remembers the latest items of an endless stream in a fixed amount of memory, so
that a message consumer can spot redeliveries for as long as it runs. It's an age-partitioned Bloom
filter: old items fade out by themselves, and it's never cleared.

Add it to a program with `stet add PATH/TO/THIS/FOLDER local/recently_seen`.

```stet
import local/recently_seen { Filter }

fn main() {
  var seen = Filter.new(window: 1_000_000, error_rate: 1e-6, max_bytes: 8_000_000)
  for id in ["order-1", "order-2", "order-1"] {
    if seen.has(id) { Console.print("skipping {id}") } else { Console.print("handling {id}") }

    // Add it once it's handled. Add a repeat too, which gives it a whole new window.
    seen.add(id)
  }
}
```

That handles the first two and skips the third. demo/main.stet also shows ages and a refusal.

| Call | What it does |
|-|-|
| `Filter.new(window, error_rate, max_bytes, seed = 0)` | Makes an empty filter, or fails with a `Refusal` |
| `add(item)` | Remembers some text or bytes for a whole window from now |
| `has(item)` | Says whether the item seems to have been added lately |
| `check_and_add(item)` | Returns what `has` would, and adds the item. A storm of repeats doesn't use up the window |
| `age(item)` | Returns roughly how many adds ago it was last added, or none if it isn't seen |
| `window`, `bytes()`, `error_rate()` | The window, the memory taken, and a bound on the chance of a mistake at the filter's fullest |
| `age_step()`, `forgotten_after()` | How fine the ages are, and the age at which nothing is left of an item |
| `save(bookmark = [])` | Returns the filter and up to 4,096 bytes of your own as a save, or fails with a `SaveRefusal` |
| `Filter.restore(saved, max_bytes)` | Returns the filter and the bookmark, or fails with a `RestoreRefusal` |
| `saver(bookmark = [])`, then `next(size)` | Gives the same save in pieces, and then none |
| `Restorer.new(max_bytes)`, then `add(piece)` and `finish()` | Restores a save from pieces, however they're cut |

A `Refusal` is `:needs_more_memory(bytes)`, with the least `max_bytes` that would be accepted,
`:out_of_reach` if none would, `:window_not_positive`, or `:error_rate_out_of_range`.

## Choosing a window
The window and ages are counted in adds, and not in time. **The window has to cover repeats too.** A
repeat that's added again makes the other messages older, so a replay of the last N messages, in any
order, takes a window of 2N. An hour of a stream that peaks at 500 messages a second is 1,800,000
messages, so to skip a replay of that hour, ask for 3,600,000. Add any new messages that can come
during the replay.

With too small a window, each message that's replayed pushes out another before its turn comes. With
a window of 1,000, a replay of the last 1,000 as four partitions, one after another, has 456 of them
handled twice. And repeats that keep coming can use up any window (see "Riding out a storm").

The other choice is to add only the messages that weren't seen:

```stet
if not seen.has(id) {
  Console.print("handling {id}")
  seen.add(id)
}
```

Replays and storms then use up nothing, so a window of N covers the last N messages that were
handled. **The price is that no message is renewed.** Once a window of other messages has been
handled, it fades out and is handled again, even if it has kept coming back all the while.

## What to expect
On this page, an add is a call that counts:

| Call | Counts toward the window |
|-|-|
| `add` | Always, even for a repeat |
| `check_and_add` of a new item | Yes, exactly as `add` does |
| `check_and_add` of an item whose `age` is 0 | No. It's a free repeat, and changes nothing |
| `check_and_add` of an older repeat | Yes, since it's written again for a whole new window. Its age is then 0 |
| `has` and `age` | Never |

| The item was last added | `has` is true |
|-|-|
| In one of the last `window` adds | Always |
| Earlier, but less than `forgotten_after()` adds ago | Less and less often |
| Earlier still, or never | By mistake, with a chance of at most `error_rate` |

The error rate holds whether you add every item or only those that weren't seen, and by either call.
To allow for that and for storms, a filter may be stricter than you asked, most of all at a loose
target.

An age is never too high. Within the window, it's usually too low by less than three of
`age_step()`, and a step is at most an eighth of the window, rounded up. Ages stop at the window,
rounded up to a step, so an item that's fading out can be much older than its age says. The age of a
mistaken match means nothing.

- **A mistake makes a new message look like a repeat.** If you can't afford to drop one, look up
  each match in your own records.
- **The hash is XXH64, which isn't cryptographic.** Someone who chooses the items can cause mistakes
  on purpose, whatever the seed. They can't make the filter miss an item in its window.
- **A filter lives in memory.** To keep it across a restart, save it.

These are from bench/main.stet, with 8-byte items on one core of a Xeon server.

| Window | Error rate | Memory | `add` | `has`, new item | `has`, seen item |
|-:|-:|-:|-:|-:|-:|
| 10,000 | 1e-3 | 40 KB | 25 ns | 35 ns | 45 ns |
| 1,000,000 | 1e-3 | 4.0 MB | 40 ns | 45 ns | 75 ns |
| 1,000,000 | 1e-6 | 6.6 MB | 70 ns | 65 ns | 140 ns |
| 100,000,000 | 1e-6 | 662 MB | 240 ns | 150 ns | 350 ns |

Those are means. Once in every `age_step()` adds, an add also wipes one slice of the memory.
`Filter.new` searches for its ring, which takes up to 5 ms for a window of 10,000, 40 ms for a
million, and 100 ms for the largest. `check_and_add` of a new item takes as long as `has` and `add`
together, or somewhat longer, and a free repeat takes 30 to 80 ns.

## Riding out a storm of retries
If a broker redelivers one message thousands of times, `add` counts every one, and the storm pushes
the other messages out. With `check_and_add`, it costs them no more than one delivery does. This
consumer is from demo/storm.stet.

```stet
import local/recently_seen { Filter }

fn consume(stream: [Text]) {
  var seen = Filter.new(window: 1000, error_rate: 1e-6, max_bytes: 8000), skipped = 0
  for id in stream {
    // This adds the message before it's handled, so a retry after a failure is skipped too.
    if seen.check_and_add(id) { skipped += 1 } else { Console.print("handling {id}") }
  }

  Console.print("skipped {skipped}")
}
```

- **A message that's added before it's handled will look like a repeat if the handling fails and
  it's retried.** It's then never handled. If that matters, ask with `has`, handle the message, and
  only then call `check_and_add`.
- **A repeat is only free while its age is 0,** which lasts until the current `age_step()` of adds
  ends. So a message that keeps coming amid other traffic counts about once in each step.
- **A storm of several messages in turn** costs under two adds for each, if there are at most
  `age_step()` of them (26 here). With more, every repeat can count, as it does with `add`. So 30
  messages that keep coming back push all the others out, unless you add only those that weren't seen.
- **Tight memory shrinks the storm that a filter rides out,** since it makes `age_step()` smaller.
  With `max_bytes` of 6,000 that's 14 messages, and in the least memory, 5,400 bytes, it's 5.
- **All of this holds at every error rate,** unless the filter came from an earlier release's save.

## Saving and resuming
The package turns a filter into bytes and back, and you store them. This consumer, from
demo/resume.stet, keeps its position in the stream as the bookmark.

```stet
import io
import local/recently_seen { Filter, Restorer }

const max_bytes = 8_000_000

data Settings { window: Int = 10_000, error_rate: F64 = 1e-6 }

fn resume(asked: Settings) -> (Filter, Int) {
  file = io.open("seen.save") catch io.Error { reason: :missing, .. } {
    return (Filter.new(asked.window, asked.error_rate, max_bytes), 0)
  }

  var restorer = Restorer.new(max_bytes)
  file.read_with(piece => restorer.add(piece))
  (seen, bookmark) = restorer.finish()
  report_differences(seen, asked)
  (seen, bookmark.to_int() else panic("the bookmark is an offset"))
}

// A restored filter has the settings that it was made with, whatever is asked for now.
fn report_differences(seen: Filter, asked: Settings) {
  if seen.window != asked.window {
    (saved, wanted) = (seen.window.with_commas(), asked.window.with_commas())
    Console.print("keeping the saved window of {saved}, though {wanted} was asked for")
  }

  if seen.error_rate() > asked.error_rate {
    (saved, wanted) = (seen.error_rate(), asked.error_rate)
    Console.print("keeping the saved error rate of {saved}, though {wanted} was asked for")
  }
}

// The old file stays in place until the whole of the new one is on the disk.
fn save(seen: Filter, offset: Int) {
  var saver = seen.saver(bookmark: "{offset}")
  io.save_with("seen.save", write => {
    while saver.next(65_536) is some(piece) { write(piece) }
  })
}

fn consume(stream: [Text], settings: Settings = Settings {}) {
  var (seen, start) = resume(settings)
  for offset in start..stream.size {
    id = stream[offset]
    if seen.has(id) { Console.print("skipping {id}") } else { Console.print("handling {id}") }
    seen.add(id)
  }

  if stream.size > start { save(seen, stream.size) }
}
```

- **Adds after the last save are lost.** A restored filter hasn't seen them, so those messages are
  handled again. A consumer that runs for long should save as often as it can afford to.
- **A restored filter is the one that was saved,** with the same figures, answers and ages, now and
  after any more adds. It has taken all of its memory, and never grows.
- **Pieces need no second copy of the filter.** They can be any size from one byte up, and take a few
  KB besides the piece in hand. `save` and `restore` need room for the filter and its whole save.
  Either way, 662 MB takes about 0.4 s in each direction, besides your storage.
- **You can't add between the pieces of a save.** The saver borrows the filter, so that doesn't
  compile. Nor can you use a partly restored filter, since only `finish` returns one.
- **To compare two filters, compare their saves.** The same settings, seed, adds and bookmark give
  the same bytes on any machine, whatever restores came between.

A `SaveRefusal` is `:bookmark_too_long` or `:piece_size_not_positive`. A `RestoreRefusal` is one of
these. Each prints as a readable message.

| Refusal | Why |
|-|-|
| `:not_a_save` | The bytes don't begin with the whole mark |
| `:unknown_version(version)` | This release doesn't know that format. Later ones will still read versions 1 and 2 |
| `:damaged` | It's cut short, followed by extra bytes or altered, or its figures contradict each other |
| `:needs_more_memory(bytes)` | The limit is under the saved filter's `bytes()`. The header shows this, before the memory is taken or the rest is checked |

### Moving to new settings
A filter can't be resized, since it doesn't hold its items. So while seen.save exists, the consumer
above keeps the saved settings. If their window isn't the one that's asked for, or their error rate
is worse, it says so on each run. To move to new ones:

1. Restore the save just for its bookmark, and make a new filter with `Filter.new`.
2. If you can still read the messages before the bookmark, `add` the last `window` of them to the new
   filter, oldest first, without handling them.
3. Save the new filter with that bookmark.

**This loses all that the old filter had seen,** apart from what step 2 adds again. A redelivery of
any other message is handled twice. Deleting seen.save also moves to the new settings, but loses the
bookmark too, so the consumer handles its whole stream again.

### Saves from earlier releases
They restore, and give the answers that they always did. So they keep the ring that they were made
with, however often they're saved again. To be rid of the first two faults here, move to a new filter.

- **If you add only the messages that weren't seen, they can miss their target.** At 0.1 the rate
  reaches 0.103, and at 0.9 the filter can end up skipping everything. Their `error_rate()` allows
  for that, so it can be higher than it was: by about 8% at 0.1, and it's usually 1 at 0.5 or more.
- **At a target over 0.7, repeats of age 0 can count.** One message's storm may cost up to an
  `age_step()` more, and a storm of two can push all the others out.
- **A mix of two saves of version 1 can be accepted,** as when the bookmarks end in their own CRC.
  Saving the filter again writes version 2, which rules that out, and which earlier releases can't read.

### The format
A save is 136 bytes larger than `bytes()` plus the bookmark. Each number is unsigned, 64 bits and
little-endian. Version 1, which earlier releases wrote, is the same without the seal.

| Offset | What | Rule |
|-:|-|-|
| 0 | The mark | `RSFILTER` in ASCII |
| 8 | The version | 2 |
| 16 | `window` | Over (`spare` - 1) × `step`, and at most `spare` × `step` |
| 24 | `seed` | |
| 32 | `run`, the slices that an add writes to | 1 to 80 |
| 40 | `spare`, the other slices | 1 to 4,096 |
| 48 | `step`, the adds between turns of the ring | 1 to 2^48, and at most `window` / 8, rounded up |
| 56 | `slice_words`, the numbers in a slice | At least 1, and at most 2^45 in the whole ring |
| 64 | `newest_slot`, the slot of the newest slice | Under `run` + `spare` |
| 72 | The adds since the last turn | At most `step`. If it's 0, so are `newest_slot` and the whole ring |
| 80 | The bookmark's size | At most 4,096 |
| 88 | The header's checksum | The CRC-64/XZ of bytes 0 to 87 |
| 96 | The bookmark | |
| Next | The ring: `run` + `spare` slices, from slot 0 up | |
| Next 8 | The checksum | The CRC-64/XZ of all the earlier bytes, apart from 88 to 95 |
| Last 32 | The seal | The SHA-256 of all the bytes before the ring |

Slices get older from slot `newest_slot` upward, and wrap around. For an item's bit in a slot, let x be
SplitMix64's mix of XXH64(item, `seed`) + slot × 0x9e3779b97f4a7c15, modulo 2^64. It's bit x mod 64
of the slice's number x × `slice_words` / 2^64, rounded down.

### What damage is detected
- A save is always refused if it's cut short, has bytes added at the end, or has one byte changed.
- A save that's partly written over an older one is refused, whatever their bookmarks hold. That, or
  any other accident, gets past the checks with a chance of about 1 in 2^64.
- Damage to the mark shows as `:not_a_save`, and to the version usually as `:unknown_version`.
- **A consistent forgery isn't detected.** Anyone who can write your saves can make the checksums
  and the seal right, and so make a filter miss items, or take everything for a free repeat. They
  can't make a restore panic, or exceed `max_bytes`.
- Nor is a sound save that's out of date, or another consumer's. Use the bookmark to tell.

## Limits
- **`max_bytes` and `bytes()` leave out the allocator's rounding.** The runtime puts a large ring in
  pages of 2 MiB, so allow for one more. One filter under a limit of 6.0 MB took 6.4 MB.
- **A ring that the machine can't hold isn't refused.** Only `max_bytes` is checked, and the program
  ends if the memory isn't there. So state a limit that the machine can meet. That goes for
  restoring too, and a `Restorer` reserves the ring on the word of the header, even a forged one.
- **The lowest error rate is just over `window` / 2^64,** since hashes have 64 bits. That's about
  6e-17 for a window of 1,000, 6e-14 for a million, and 6e-12 for 100 million. A lower one is
  `:out_of_reach`.
- **Whether settings fit is judged by the package's own bound on the error rate.** So a ring that
  would only fit by exact chances may be refused. The bound is within about 1% of them at a target of
  0.01 or under, and further off at looser ones.
- **The least memory makes a filter several times slower, and its fading sharper.** Given room, a
  window of a million at 1e-6 takes 6.6 MB, and an item fades over 470,000 adds. In the least, which
  is 5.3 MB, lookups take three to six times as long, and an item fades over 63,000.

## What's proved
These hold for every setting, seed and stream. The ones about several calls are in proved.stet.

Windows and ages are measured in the calls that count (see "What to expect"). A repeat whose age is
0 is free, but in a *crowded* filter it can count. That's a filter whose slices (the bit arrays of
its ring) have under 3 bits for each add in an `age_step()`. A new filter is never crowded, so
only one from an earlier release's save can be.

- **The window.** An item that was added within the window is seen, whatever else was added before
  or since. Each `add` or `check_and_add` of it starts a whole new window. A new filter has seen
  nothing.
- **Checking and adding.** `check_and_add` answers as `has` would have, and leaves the item at age 0.
  A free repeat changes nothing, and any other call leaves the filter just as `add` would.
- **One message's storm.** Giving it to `check_and_add` many times in a row leaves the same filter as
  giving it once, at every error rate. In a crowded filter, it can cost the other items up to an
  `age_step()` more of their window. Storms of several messages are only tested.
- **What a filter holds.** An add sets one bit in each of the newest few slices, chosen from the hash
  of the whole item. The bit stays until its slice is wiped, even across a restore. Nothing else sets
  a bit, and `has` and `age` answer from just those bits.
- **Forgetting.** An item's bits are gone after `forgotten_after()` more adds, which is less than the
  window plus 81 times `age_step()`. If you only use `add`, every answer is then the same as if any
  other item had been added in its place. Forgetting takes adds, so if no more calls count, nothing
  is forgotten.
- **Ages.** An item that was added is never reported as older than it is. If you only use `add`, its
  age is too low by less than one `age_step()`, unless a later item happens to set a bit that makes
  it look younger. How often that happens is only tested.
- **Sizes.** A new filter has the window that was asked for, a ring of at most `max_bytes`, and an
  `age_step()` of at most an eighth of the window (rounded up). The figure that `error_rate()` gives
  is within the target. That real mistakes are as rare as that figure is only tested. Each slice has
  more bits than the adds that it takes before it's wiped.
- **Refusals.** `:window_not_positive` and `:error_rate_out_of_range` are given just when they apply,
  in that order. The size in `:needs_more_memory` is exactly the least limit that's accepted, and a
  filter takes at most a quarter more. What's `:out_of_reach` at one limit is so at all of them.
- **Saving.** A filter is saved unless the bookmark is over 4,096 bytes. The save is 136 bytes more
  than `bytes()` and the bookmark, and pieces of any sizes join to it. Two saves are equal just when
  their windows, seeds, rings and bookmarks are.
- **Restoring.** Whole or in any pieces, a save of either version is accepted if its filter's
  `bytes()` is within the limit. Otherwise `restore` or `finish` refuses it as needing that much. From
  a save by this release, the bookmark comes back, and the filter has the original's figures,
  answers, ages and saves, then and after any more calls.
- **Damage.** A save that's cut short, extended or changed in one byte is refused. Whatever the
  bytes, a restore only returns a filter whose ring fits the limit, and whose save, in their version,
  is exactly those bytes.
- **Torn saves.** If the start of one save of version 2 and the rest of another are accepted, they're
  the whole of the first, or their header and bookmark have the SHA-256 of the second's. That the
  checksum then refuses a ring that isn't the second's is only tested.
- **Running.** `add`, `check_and_add`, `has` and `age` never allocate, and always finish. No call
  panics, though making, saving or restoring a filter can run the machine out of memory.

The proofs assume the claims of Stet's std and xxh. They say nothing about chance, or about how
evenly hashes are spread over a slice. Damage is found by checks that run on every restore, and no
other rule is left to a check at run time.

## What's only tested
- **That `error_rate()` bounds the true rate.** The formula takes the hash to be as good as random.
  - It's compared with exact chances, on rings up to the longest and at targets down to 1e-9.
  - Mistakes are counted at targets from 0.1 to 1e-6, and in the least memory at 1e-3, 1e-5 and 1e-6
    (test/error_rate.stet). At 1e-6 that expects only 10 or 20, so it would only show a rate that's
    out by about a factor of two. At 1e-12, it checks that two million new items give none.
  - Ids that share a long prefix or suffix meet the target, and every bit of a hash counts.
  - What free repeats add to it is estimated for windows from 33 to 100,000. Mistakes are counted
    with `check_and_add` at 0.99 and 0.9999, and at 0.01 while the whole window is replayed.
  - For consumers that add every item or only the unseen ones, by either call, the chance is worked
    out from the ring's bits, on drawn windows at targets from 0.01 to just under 1. With only the
    unseen ones, mistakes are also counted at 0.1 to 0.5 (test/handling.stet), and at 0.9 and 0.99.
- **That a save made for a target of 0.7 or under isn't crowded.** That's tried at every length of
  run.
- **That a storm of up to `age_step()` messages costs under two adds each.** That's tried on drawn
  windows and storms, at targets from 1e-9 to just under 1.
- **That replays are skipped with the window that "Choosing a window" advises.** That's tried on
  drawn sizes and orders, by each way of adding.
- **That new items go on pushing old ones out,** whether you add every item or only the unseen ones,
  even at the loosest targets.
- **That settings which can fit are accepted.** The proofs would allow any of them to be called out
  of reach, or to be told that they need far more memory than they do. The least size is compared
  with a search of every ring that isn't crowded, on drawn windows up to 3,000, and at 20,000.
- **That ages in the window are usually within three steps,** and that items fade gradually once
  they leave it. Both are tested on windows of some thousands, at targets from 0.1 to 1e-9.
- **That the process itself takes about `bytes()` for a filter, and then doesn't grow** over ten
  million adds (test/long_stream.stet, on a system that has /proc).
- **That a save has the format above, on any machine.** It's compared with one that a separate
  program wrote (tests/version_2.save). That test also passes with `--js` and `--wasm`, which the gate
  doesn't run.
- **That an earlier release's saves give the answers that they did.** That's tried on the saves of
  version 1 in tests/. Every release has to restore all of the saves there.
- **Which refusal damage gets,** and that it's never `:needs_more_memory` for a save that fitted.
  That's tried on every prefix and every changed bit of a save of each version, on forged figures,
  and on saves torn at every byte, with drawn bookmarks that are made to cancel a checksum.
- **That a `Restorer`'s `add` gives the same refusal as `finish` would,** such as the memory needed.
- **That a refusal for memory comes before any is taken, and that pieces take little.** A 66 MB
  filter is saved to a file, and restored in another process that then adds to it
  (test/large_save.stet, with /proc). Each may peak 1 MB, a piece and a 2 MiB page above a process
  that only fills the filter. They measure under 0.3 MB above, as they do at 662 MB.
- **That the consumer that resumes reports another window or a worse error rate,** on drawn settings.
- **That adding between pieces doesn't compile** (test/misuse.sh).
