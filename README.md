# recently_seen
A Stet package that remembers the latest items of an endless stream in a fixed amount of memory, so
that a message consumer can spot redeliveries for as long as it runs. It's an age-partitioned Bloom
filter: old items fade out by themselves, and it's never cleared.

Add it to a program with `stet add PATH/TO/THIS/FOLDER local/recently_seen`.

```stet
import local/recently_seen { Filter }

fn main() {
  var seen = Filter.new(window: 1_000_000, error_rate: 1e-6, max_bytes: 8_000_000)
  for id in ["order-1", "order-2", "order-1"] {
    if seen.has(id) { Console.print("skipping {id}") } else { Console.print("handling {id}") }

    // Add it once it's handled. Add a repeat too, which gives it a whole new window.
    seen.add(id)
  }
}
```

That handles the first two and skips the third. demo/main.stet also shows ages and a refusal.

| Call | What it does |
|-|-|
| `Filter.new(window, error_rate, max_bytes, seed = 0)` | Makes an empty filter, or fails with a `Refusal` |
| `add(item)` | Remembers some text or bytes for a whole window from now |
| `has(item)` | Says whether the item seems to have been added lately |
| `check_and_add(item)` | Returns what `has` would, and adds the item. A storm of repeats doesn't use up the window |
| `age(item)` | Returns roughly how many adds ago it was last added, or none if it isn't seen |
| `window`, `bytes()`, `error_rate()` | The window, the memory taken, and a bound on the chance of a mistake at the filter's fullest |
| `age_step()`, `forgotten_after()` | How fine the ages are, and the age at which nothing is left of an item |
| `save(bookmark = [])` | Returns the filter and up to 4,096 bytes of your own as a save, or fails with a `SaveRefusal` |
| `Filter.restore(saved, max_bytes)` | Returns the filter and the bookmark, or fails with a `RestoreRefusal` |
| `saver(bookmark = [])`, then `next(size)` | Gives the same save in pieces, and then none |
| `Restorer.new(max_bytes)`, then `add(piece)` and `finish()` | Restores a save from pieces, however they're cut |

A `Refusal` is `:needs_more_memory(bytes)`, with the least `max_bytes` that would be accepted,
`:out_of_reach` if none would, `:window_not_positive`, or `:error_rate_out_of_range`.

## Choosing a window
The window and ages are counted in adds, and not in time. **The window has to cover repeats too.** A
repeat that's added again makes the other messages older, so a replay of the last N messages, in any
order, takes a window of 2N. An hour of a stream that peaks at 500 messages a second is 1,800,000
messages, so to skip a replay of that hour, ask for 3,600,000. Add any new messages that can come
during the replay.

With too small a window, each message that's replayed pushes out another before its turn comes. With
a window of 1,000, a replay of the last 1,000 as four partitions, one after another, has 456 of them
handled twice. And repeats that keep coming can use up any window (see "Riding out a storm").

The other choice is to add only the messages that weren't seen:

```stet
if not seen.has(id) {
  Console.print("handling {id}")
  seen.add(id)
}
```

Replays and storms then use up nothing, so a window of N covers the last N messages that were
handled. **The price is that no message is renewed.** Once a window of other messages has been
handled, it fades out and is handled again, even if it has kept coming back all the while.

## What to expect
On this page, an add is a call that counts:

| Call | Counts toward the window |
|-|-|
| `add` | Always, even for a repeat |
| `check_and_add` of a new item | Yes, exactly as `add` does |
| `check_and_add` of an item whose `age` is 0 | No. It's a free repeat, and changes nothing |
| `check_and_add` of an older repeat | Yes, since it's written again for a whole new window. Its age is then 0 |
| `has` and `age` | Never |

| The item was last added | `has` is true |
|-|-|
| In one of the last `window` adds | Always |
| Earlier, but less than `forgotten_after()` adds ago | Less and less often |
| Earlier still, or never | By mistake, with a chance of at most `error_rate` |

The error rate holds whether you add every item or only those that weren't seen, and by either call.
To allow for that and for storms, a filter may be stricter than you asked, most of all at a loose
target.

An age is never too high. Within the window, it's usually too low by less than three of
`age_step()`, and a step is at most an eighth of the window, rounded up. Ages stop at the window,
rounded up to a step, so an item that's fading out can be much older than its age says. The age of a
mistaken match means nothing.

- **A mistake makes a new message look like a repeat.** If you can't afford to drop one, look up
  each match in your own records.
- **The hash is XXH64, which isn't cryptographic.** Someone who chooses the items can cause mistakes
  on purpose, whatever the seed. They can't make the filter miss an item in its window.
- **A filter lives in memory.** To keep it across a restart, save it.

## Riding out a storm of retries
If a broker redelivers one message thousands of times, `add` counts every one, and the storm pushes
the other messages out. With `check_and_add`, it costs them no more than one delivery does. This
consumer is from demo/storm.stet.

```stet
import local/recently_seen { Filter }

fn consume(stream: [Text]) {
  var seen = Filter.new(window: 1000, error_rate: 1e-6, max_bytes: 8000), skipped = 0
  for id in stream {
    // This adds the message before it's handled, so a retry after a failure is skipped too.
    if seen.check_and_add(id) { skipped += 1 } else { Console.print("handling {id}") }
  }

  Console.print("skipped {skipped}")
}
```

- **A message that's added before it's handled will look like a repeat if the handling fails and
  it's retried.** It's then never handled. If that matters, ask with `has`, handle the message, and
  only then call `check_and_add`.
- **A repeat is only free while its age is 0,** which lasts until the current `age_step()` of adds
  ends. So a message that keeps coming amid other traffic counts about once in each step.
- **A storm of several messages in turn** costs under two adds for each, if there are at most
  `age_step()` of them (26 here). With more, every repeat can count, as it does with `add`. So 30
  messages that keep coming back push all the others out, unless you add only those that weren't seen.
- **Tight memory shrinks the storm that a filter rides out,** since it makes `age_step()` smaller.
  With `max_bytes` of 6,000 that's 14 messages, and in the least memory, 5,400 bytes, it's 5.
- **All of this holds at every error rate,** unless the filter came from an earlier release's save.

## Saving and resuming
docs/saves.md has a consumer that resumes, the format and older saves. docs/memory-and-speed.md has
the timings and the limits.

## What's proved
These hold for every setting, seed and stream. The ones about several calls are in proved.stet.

Windows and ages are measured in the calls that count (see "What to expect"). A repeat whose age is
0 is free, but in a *crowded* filter it can count. That's a filter whose slices (the bit arrays of
its ring) have under 3 bits for each add in an `age_step()`. A new filter is never crowded, so
only one from an earlier release's save can be.

- **The window.** An item that was added within the window is seen, whatever else was added before
  or since. Each `add` or `check_and_add` of it starts a whole new window. A new filter has seen
  nothing.
- **Checking and adding.** `check_and_add` answers as `has` would have, and leaves the item at age 0.
  A free repeat changes nothing, and any other call leaves the filter just as `add` would.
- **One message's storm.** Giving it to `check_and_add` many times in a row leaves the same filter as
  giving it once, at every error rate. In a crowded filter, it can cost the other items up to an
  `age_step()` more of their window. Storms of several messages are only tested.
- **What a filter holds.** An add sets one bit in each of the newest few slices, chosen from the hash
  of the whole item. The bit stays until its slice is wiped, even across a restore. Nothing else sets
  a bit, and `has` and `age` answer from just those bits.
- **Forgetting.** An item's bits are gone after `forgotten_after()` more adds, which is less than the
  window plus 81 times `age_step()`. If you only use `add`, every answer is then the same as if any
  other item had been added in its place. Forgetting takes adds, so if no more calls count, nothing
  is forgotten.
- **Ages.** An item that was added is never reported as older than it is. If you only use `add`, its
  age is too low by less than one `age_step()`, unless a later item happens to set a bit that makes
  it look younger. How often that happens is only tested.
- **Sizes.** A new filter has the window that was asked for, a ring of at most `max_bytes`, and an
  `age_step()` of at most an eighth of the window (rounded up). The figure that `error_rate()` gives
  is within the target. That real mistakes are as rare as that figure is only tested. Each slice has
  more bits than the adds that it takes before it's wiped.
- **Refusals.** `:window_not_positive` and `:error_rate_out_of_range` are given just when they apply,
  in that order. The size in `:needs_more_memory` is exactly the least limit that's accepted, and a
  filter takes at most a quarter more. What's `:out_of_reach` at one limit is so at all of them.
- **Saving.** A filter is saved unless the bookmark is over 4,096 bytes. The save is 136 bytes more
  than `bytes()` and the bookmark, and pieces of any sizes join to it. Two saves are equal just when
  their windows, seeds, rings and bookmarks are.
- **Restoring.** Whole or in any pieces, a save of either version is accepted if its filter's
  `bytes()` is within the limit. Otherwise `restore` or `finish` refuses it as needing that much. From
  a save by this release, the bookmark comes back, and the filter has the original's figures,
  answers, ages and saves, then and after any more calls.
- **Damage.** A save that's cut short, extended or changed in one byte is refused. Whatever the
  bytes, a restore only returns a filter whose ring fits the limit, and whose save, in their version,
  is exactly those bytes.
- **Torn saves.** If the start of one save of version 2 and the rest of another are accepted, they're
  the whole of the first, or their header and bookmark have the SHA-256 of the second's. That the
  checksum then refuses a ring that isn't the second's is only tested.
- **Running.** `add`, `check_and_add`, `has` and `age` never allocate, and always finish. No call
  panics, though making, saving or restoring a filter can run the machine out of memory.

The proofs assume the claims of Stet's std and xxh. They say nothing about chance, or about how
evenly hashes are spread over a slice. Damage is found by checks that run on every restore, and no
other rule is left to a check at run time.

## What's only tested
- **That `error_rate()` bounds the true rate.** The formula takes the hash to be as good as random.
  - It's compared with exact chances, on rings up to the longest and at targets down to 1e-9.
  - Mistakes are counted at targets from 0.1 to 1e-6, and in the least memory at 1e-3, 1e-5 and 1e-6
    (test/error_rate.stet). At 1e-6 that expects only 10 or 20, so it would only show a rate that's
    out by about a factor of two. At 1e-12, it checks that two million new items give none.
  - Ids that share a long prefix or suffix meet the target, and every bit of a hash counts.
  - What free repeats add to it is estimated for windows from 33 to 100,000. Mistakes are counted
    with `check_and_add` at 0.99 and 0.9999, and at 0.01 while the whole window is replayed.
  - For consumers that add every item or only the unseen ones, by either call, the chance is worked
    out from the ring's bits, on drawn windows at targets from 0.01 to just under 1. With only the
    unseen ones, mistakes are also counted at 0.1 to 0.5 (test/handling.stet), and at 0.9 and 0.99.
- **That a save made for a target of 0.7 or under isn't crowded.** That's tried at every length of
  run.
- **That a storm of up to `age_step()` messages costs under two adds each.** That's tried on drawn
  windows and storms, at targets from 1e-9 to just under 1.
- **That replays are skipped with the window that "Choosing a window" advises.** That's tried on
  drawn sizes and orders, by each way of adding.
- **That new items go on pushing old ones out,** whether you add every item or only the unseen ones,
  even at the loosest targets.
- **That settings which can fit are accepted.** The proofs would allow any of them to be called out
  of reach, or to be told that they need far more memory than they do. The least size is compared
  with a search of every ring that isn't crowded, on drawn windows up to 3,000, and at 20,000.
- **That ages in the window are usually within three steps,** and that items fade gradually once
  they leave it. Both are tested on windows of some thousands, at targets from 0.1 to 1e-9.
- **That the process itself takes about `bytes()` for a filter, and then doesn't grow** over ten
  million adds (test/long_stream.stet, on a system that has /proc).
- **That a save has the format above, on any machine.** It's compared with one that a separate
  program wrote (tests/version_2.save). That test also passes with `--js` and `--wasm`, which the gate
  doesn't run.
- **That an earlier release's saves give the answers that they did.** That's tried on the saves of
  version 1 in tests/. Every release has to restore all of the saves there.
- **Which refusal damage gets,** and that it's never `:needs_more_memory` for a save that fitted.
  That's tried on every prefix and every changed bit of a save of each version, on forged figures,
  and on saves torn at every byte, with drawn bookmarks that are made to cancel a checksum.
- **That a `Restorer`'s `add` gives the same refusal as `finish` would,** such as the memory needed.
- **That a refusal for memory comes before any is taken, and that pieces take little.** A 66 MB
  filter is saved to a file, and restored in another process that then adds to it
  (test/large_save.stet, with /proc). Each may peak 1 MB, a piece and a 2 MiB page above a process
  that only fills the filter. They measure under 0.3 MB above, as they do at 662 MB.
- **That the consumer that resumes reports another window or a worse error rate,** on drawn settings.
- **That adding between pieces doesn't compile** (test/misuse.sh).
