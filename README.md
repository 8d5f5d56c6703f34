# recently_seen
This Stet package lets a message consumer spot redeliveries for as long as it runs, in a fixed amount
of memory. You choose a *window*, such as the last million messages, and an item that was added within
it is always reported as seen. Older items fade out by themselves. The price of the small memory is
that a new item is sometimes reported as seen too, at an error rate that you also choose. It's an
age-partitioned Bloom filter.

## A first consumer
Make a program with `stet new consumer tool empty`. In its folder, run
`stet add PATH/TO/THIS/FOLDER local/recently_seen`, and put this in src/main.stet.

```stet
import local/recently_seen { Filter }

fn main() {
  var seen = Filter.new(window: 1_000_000, error_rate: 1e-6, max_bytes: 8_000_000)
  for id in ["order-1", "order-2", "order-1"] {
    if seen.has(id) { Console.print("skipping {id}") } else { Console.print("handling {id}") }

    // Add it only after it's handled, so that a retry after a failure isn't skipped.
    _ = seen.check_and_add(id)
  }

  Console.print("the filter takes {seen.bytes().with_commas()} bytes")
}
```

Then `stet run` prints this, and so does `stet run demo/first.stet` in this folder.

```text
handling order-1
handling order-2
skipping order-1
the filter takes 6,619,064 bytes
```

- **A mistake makes a new message look like a repeat.** If you can't afford to drop one, look up
  each match in your own records.
- **The hash is XXH64, which isn't cryptographic.** Someone who chooses the items can cause mistakes
  on purpose, whatever the seed. They can't make the filter miss an item in its window.
- **Set `max_bytes` to what the machine can really give.** Settings that don't fit it are refused,
  but if it allows more memory than the machine has, the program can end with no refusal.

## Which way to consume
The window is counted in adds, and not in time, so the ways differ in what they do with a repeat.
Adding a repeat renews it for a whole window, but makes every other message older. A *storm*, in which
a broker redelivers the same messages thousands of times, can push all the others out like that.

| Way | Whom it suits | Its price |
|-|-|-|
| Ask `has`, handle a new message, and then call `check_and_add` on every one, as above | Most consumers. It renews repeats, and a storm of one message costs no more than one delivery | The window has to cover repeats too, and a storm of many messages can use it up |
| Call `check_and_add` alone, and handle the message if that returns false | One that would rather lose a message than try it twice | The same. Also, **if the handling fails, the retry looks like a repeat and is never handled** |
| Ask `has`, and handle and `add` only a message that wasn't seen | One that gets large batches again and again. Replays and storms use up nothing | **No message is renewed.** Once a window of others has been handled, it fades out and is handled again, even if it has kept coming back |
| Ask `has`, and then `add` every message | One whose window and ages should count every delivery | **A storm of even one message pushes all the others out** |

### Choosing a window
If you only add the messages that weren't seen, a window of N covers the last N that were handled.
**In the other ways, a replay of the last N messages, in any order, takes a window of 2N,** plus any
new messages that can come during it. An hour of a stream that peaks at 500 messages a second is
1,800,000 messages, so to skip a replay of that hour, ask for 3,600,000.

With too small a window, each message that's replayed pushes out another before its turn comes. With
a window of 1,000, a replay of the last 1,000 as four partitions has 456 of them handled twice.

### Which calls count
Every `add` counts toward the window, and `has` and `age` never do. `check_and_add` counts just as
`add` does, unless the item's age is 0. That repeat is *free*, and changes nothing. Ages go up in
*steps* of `age_step()` adds, so a repeat is only free until the current step ends.

- A message that keeps coming amid other traffic counts about once in each step.
- A storm of several messages in turn costs under two adds for each, if there are at most
  `age_step()` of them. **With more, every repeat can count.** A window of 1,000 at 1e-6 rides out a
  storm of 26 messages, but one of 30 pushes all the others out.
- **Tight memory shrinks the storm that a filter rides out,** since it makes the step smaller. With a
  `max_bytes` of 6,000 that's 14 messages, and in the least memory, 5,400 bytes, it's 5.

## The calls
| Call | What it does |
|-|-|
| `Filter.new(window, error_rate, max_bytes, seed = 0)` | Makes an empty filter, or fails with a `Refusal` |
| `has(item)` | Says whether some text or bytes seem to have been added lately |
| `add(item)` | Remembers the item for a whole window from now |
| `check_and_add(item)` | Returns what `has` would, and adds the item, unless it's a free repeat |
| `age(item)` | Returns roughly how many adds ago it was last added, or none if it isn't seen |
| `window`, `bytes()`, `error_rate()` | The window, the memory taken, and a bound on the chance of a mistake at the filter's fullest |
| `age_step()`, `forgotten_after()` | How fine the ages are, and the age at which nothing is left of an item |
| `save(bookmark = [])` | Returns the filter and up to 4,096 bytes of your own as a save, or fails with a `SaveRefusal` |
| `Filter.restore(saved, max_bytes)` | Returns the filter and the bookmark, or fails with a `RestoreRefusal` |
| `saver(bookmark = [])`, then `next(size)` | Gives the same save in pieces, and then none |
| `Restorer.new(max_bytes)`, then `add(piece)` and `finish()` | Restores a save from pieces, however they're cut |

A `Refusal` is `:needs_more_memory(bytes)`, with the least `max_bytes` that would be accepted,
`:out_of_reach` if none would, `:window_not_positive`, or `:error_rate_out_of_range`.

Once an item has left the window, it's seen less and less often. From `forgotten_after()` adds on,
it's only seen by mistake. The error rate holds in every way of consuming. To allow for that and for
storms, a filter may be stricter than you asked, most of all at a loose target.

An age is never too high. Within the window, it's usually too low by less than three steps, and a
step is at most an eighth of the window, rounded up. Ages stop at the window, rounded up to a step, so
an item that's fading out can be much older than its age says. The age of a mistaken match means
nothing.

[docs/memory-and-speed.md](docs/memory-and-speed.md) has timings, the lowest error rates, and what
tight memory costs. demo/main.stet shows ages and a refusal, and demo/storm.stet shows a storm.

## Keeping a filter across a restart
A filter lives in memory. To keep it, store the bytes from `save`, with your position in the stream
as the bookmark, and give them to `Filter.restore` when you start again.

- **Adds after the last save are lost,** so those messages are handled again.
- **A restored filter keeps its own settings.** It can't be resized, and a new one starts empty.
- **A damaged save is refused, but a careful forgery or an out-of-date save isn't.**
- **An earlier release's save keeps its answers, and so its faults.** At a loose target it can miss
  its error rate, or count repeats that a new filter wouldn't.

[docs/saves.md](docs/saves.md) has a consumer that resumes, and covers saving in pieces, moving to
new settings, damage, older saves and the format.

## What's proved
These hold for every setting, seed and stream. A filter is a ring of bit arrays, called *slices*, and
windows and ages are measured in the calls that count.

- **The window.** An item that was added within the window is seen, whatever else was added before
  or since. Each `add` or `check_and_add` of it starts a whole new window.
- **Checking and adding.** `check_and_add` answers as `has` would have, and leaves the item at age 0.
  A free repeat changes nothing, and any other call leaves the filter just as `add` would.
- **One message's storm.** In a new filter, calling `check_and_add` with it many times in a row leaves
  the same filter as calling it once. In one from an earlier release's save, it can cost the other
  items up to a step more of their window.
- **Ages.** An item that was added is never reported as older than it is. If you only use `add`, its
  age is too low by less than a step, unless a later item happens to set a bit that makes it look
  younger.
- **What a filter holds.** A new filter has seen nothing. An add sets one bit in each of the newest
  few slices, chosen from the hash of the whole item. The bit stays until its slice is wiped, even
  across a restore. Nothing else sets a bit, and `has` and `age` answer from just those bits.
- **Forgetting.** An item's bits are gone after `forgotten_after()` more adds, which for a new filter
  is less than the window plus 81 steps. If you only use `add`, every answer is then the same as if
  any other item had been added in its place. If no more calls count, nothing is forgotten.
- **Sizes.** A new filter has the window that was asked for, a ring of at most `max_bytes`, and a step
  of at most an eighth of the window, rounded up. The figure that `error_rate()` gives is within the
  target. Each slice has more bits than the adds that it takes before it's wiped.
- **Refusals.** `:window_not_positive` and `:error_rate_out_of_range` are given just when they apply,
  in that order. The size in `:needs_more_memory` is exactly the least limit that's accepted, and a
  filter takes at most a quarter more. What's `:out_of_reach` at one limit is so at all of them.
- **Saving.** A filter is saved unless the bookmark is over 4,096 bytes. The save is 136 bytes more
  than `bytes()` and the bookmark, and pieces of any sizes join to it. Two saves are equal just when
  their windows, seeds, rings and bookmarks are.
- **Restoring.** Whole or in any pieces, a save of either version is accepted if its filter's
  `bytes()` is within the limit. Otherwise `restore` or `finish` refuses it as needing that much. From
  a save by this release, the bookmark comes back, and the filter has the original's figures,
  answers, ages and saves, then and after any more calls.
- **Damage.** A save that's cut short, extended or changed in one byte is refused. Whatever the
  bytes, a restore only returns a filter whose ring fits the limit, and whose save, in their version,
  is exactly those bytes. If the start of one save of version 2 and the rest of another are accepted,
  they're the whole of the first, or their header and bookmark have the SHA-256 of the second's.
- **Running.** `add`, `check_and_add`, `has` and `age` never allocate, and always finish. No call
  panics, though making, saving or restoring a filter can run the machine out of memory.

The proofs assume the claims of Stet's std and xxh. Damage is found by checks that run on every
restore, and no other rule is left to a check at run time.

## What's only tested
The proofs say nothing about chance, or about how evenly hashes are spread.

- **Real mistakes are as rare as `error_rate()` says,** in every way of consuming. The bound takes the
  hash to be as good as random. It's compared with exact chances at targets down to 1e-9, and mistakes
  are counted from 0.9999 down to 1e-6. At 1e-6, that would only show a rate that's out by about a
  factor of two.
- **New items go on pushing old ones out,** even at the loosest targets, and items fade gradually.
- **Ages in the window are usually within three steps,** at targets from 0.1 to 1e-9.
- **A storm of up to a step of messages costs under two adds each,** and replays are skipped with the
  window that's advised above.
- **Settings that can fit are accepted.** The proofs would allow any to be called out of reach, or to
  be told that they need far too much. The least size is compared with a search of every ring, on
  windows up to 20,000.
- **The process takes about `bytes()` for a filter, and then doesn't grow.** Saving and restoring in
  pieces take little more, and a refusal for memory comes before any is taken.
- **A save has the documented format,** which is compared with one that a separate program wrote.
- **An earlier release's saves give the answers that they did,** and those made for a target of 0.7 or
  under ride out storms as a new filter does.
- **A save that's partly written over another is refused.** The proof above only covers its header
  and bookmark, and it's the checksum that refuses the wrong ring.
- **Each kind of damage gets the right refusal,** from a `Restorer`'s `add` as from `finish`. It's
  never `:needs_more_memory` for a save that fitted.
- **Adding between the pieces of a save doesn't compile,** and the consumer that resumes reports a
  change of its settings.

### Where each rule is checked
These are the rules of NOTES.md, for a reader of the code. The claims are on the package's calls, and
on the functions in proved/. A test file with no folder or ending is in tests/.

| Rule | Claims | Tests |
|-|-|-|
| 1. Window | `mix_calls` | adding, check_and_add, replays |
| 2. Checking and adding | `Filter.check_and_add`, `add_by_each_call` | check_and_add |
| 3. Storms | `storm_in_new_filter`, `storm`, `storm_in_any_filter` | check_and_add, older_saves |
| 4. Ages | `mix_calls`, `add_then_continue` | adding, recently_seen.tests |
| 5. Mistakes | `Filter.new`, for the figure alone | adding, handling, error_bound.tests, test/error_rate.stet, test/handling.stet |
| 6. Forgetting | `Filter`, `Filter.new`, `diverge_then_continue` | adding, handling, recently_seen.tests |
| 7. Sizing | `Filter.new`, `ask_again` | settings, sizing.tests |
| 8. Memory | `Filter.new`, `Filter.add`, `Filter.restore`, `Restorer.finish` | test/long_stream.stet, test/large_save.stet |
| 9. Restarts | `restart`, `continue_both` | restoring, older_saves |
| 10. Repeatability | `Saver.next`, `saves_compare_filters`, `continue_both` | saving, restoring |
| 11. Damage | `wrong_length_is_no_save`, `changed_byte_is_no_save`, `torn_save_keeps_its_bookmark` | damage |
| 12. Forgeries | `Filter.restore`, `Restorer.finish`, and `must not panic` in recently_seen.stet | damage |
