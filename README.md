# recently_seen
A Stet package that remembers the latest items of an endless stream in a fixed amount of memory, so
that a message consumer can spot redeliveries for as long as it runs. It's an age-partitioned Bloom
filter: old items fade out by themselves, and it's never cleared.

Add it to a program with `stet add PATH/TO/THIS/FOLDER local/recently_seen`.

```stet
import local/recently_seen { Filter }

fn main() {
  var seen = Filter.new(window: 1_000_000, error_rate: 1e-6, max_bytes: 8_000_000)
  for id in ["order-1", "order-2", "order-1"] {
    if seen.has(id) { Console.print("skipping {id}") } else { Console.print("handling {id}") }

    // Add it once it's handled. Add a repeat too, which gives it a whole new window.
    seen.add(id)
  }
}
```

That handles the first two and skips the third. demo/main.stet also shows ages and a refusal.

| Call | What it does |
|-|-|
| `Filter.new(window, error_rate, max_bytes, seed = 0)` | Makes an empty filter, or fails with a `Refusal` |
| `add(item)` | Remembers some text or bytes for a whole window from now |
| `has(item)` | Says whether the item seems to have been added lately |
| `age(item)` | Returns roughly how many adds ago it was last added, or none if it isn't seen |
| `window`, `bytes()`, `error_rate()` | The window, the memory taken, and a bound on the chance of a mistake at the filter's fullest |
| `age_step()`, `forgotten_after()` | How fine the ages are, and the age at which nothing is left of an item |

A `Refusal` is `:needs_more_memory(bytes)`, with the least `max_bytes` that would be accepted,
`:out_of_reach` if none would, `:window_not_positive`, or `:error_rate_out_of_range`.

## What to expect
The window and ages are counted in calls of `add`, repeats included, and not in time. To cover an
hour of a stream that peaks at 500 messages a second, ask for a window of 1,800,000.

| The item was last added | `has` is true |
|-|-|
| In one of the last `window` adds | Always |
| Earlier, but less than `forgotten_after()` adds ago | Less and less often |
| Earlier still, or never | By mistake, with a chance of at most `error_rate` |

An age is never too high. Within the window, it's usually too low by less than three of
`age_step()`, and a step is at most an eighth of the window, rounded up. Ages stop at the window,
rounded up to a step, so an item that's fading out can be much older than its age says. The age of a
mistaken match means nothing.

- **A mistake makes a new message look like a repeat.** If you can't afford to drop one, look up
  each match in your own records.
- **The hash is XXH64, which isn't cryptographic.** Someone who chooses the items can cause mistakes
  on purpose, whatever the seed. They can't make the filter miss an item in its window.
- **A filter lives in memory,** and starts empty when the program does.

These are from bench/main.stet, with 8-byte items on one core of a Xeon server.

| Window | Error rate | Memory | `add` | `has`, new item | `has`, seen item |
|-:|-:|-:|-:|-:|-:|
| 10,000 | 1e-3 | 40 KB | 25 ns | 35 ns | 45 ns |
| 1,000,000 | 1e-3 | 4.0 MB | 40 ns | 45 ns | 75 ns |
| 1,000,000 | 1e-6 | 6.6 MB | 70 ns | 65 ns | 140 ns |
| 100,000,000 | 1e-6 | 662 MB | 240 ns | 150 ns | 350 ns |

Those are means. Once in every `age_step()` adds, an add also wipes one slice of the memory.
`Filter.new` searches for its ring, which takes about 5 ms for a window of 10,000, 40 ms for a
million, and 100 ms for the largest.

## Limits
- **`max_bytes` and `bytes()` leave out the allocator's rounding.** The runtime puts a large ring in
  pages of 2 MiB, so allow for one more. One filter under a limit of 6.0 MB took 6.4 MB.
- **A ring that the machine can't hold isn't refused.** Only `max_bytes` is checked, and the program
  ends if the memory isn't there. So state a limit that the machine can meet.
- **The lowest error rate is just over `window` / 2^64,** since hashes have 64 bits. That's about
  6e-17 for a window of 1,000, 6e-14 for a million, and 6e-12 for 100 million. A lower one is
  `:out_of_reach`.
- **The least memory makes a filter several times slower, and its fading sharper.** Given room, a
  window of a million at 1e-6 takes 6.6 MB, and an item fades over 470,000 adds. In the least, which
  is 5.3 MB, lookups take three to six times as long, and an item fades over 63,000.

## What's proved
These hold for every setting, seed and stream. The ones about several calls are in proved.stet.

- **The window.** An item that was added within the window is seen, whatever else was added before
  or since. Each add of it starts a whole new window. A new filter has seen nothing.
- **What a filter holds.** An add sets one bit in each of the newest few slices, chosen from the
  XXH64 of the whole item. The ring has just the bits that the last `forgotten_after()` adds set in
  slices that haven't been wiped since, and `has` and `age` answer from exactly those.
- **Forgetting.** Once `forgotten_after()` more adds have followed an item, every answer is the same
  as if any other item had been added in its place. That's fewer adds than the window and 81 of
  `age_step()`.
- **Ages.** An item that was added is never reported as older than it is. Its age is too low by less
  than one `age_step()`, unless a later item has set its bit in the slice that the age is read from.
- **Sizes.** A filter that's made has the window that was asked for, a ring of at most `max_bytes`,
  an `age_step()` of at most an eighth of the window (rounded up), and an `error_rate()` within the
  target.
- **Refusals.** `:window_not_positive` and `:error_rate_out_of_range` are given just when they apply,
  in that order. The size in `:needs_more_memory` is exactly the least limit that's accepted, and a
  filter takes at most a quarter more. What's `:out_of_reach` at one limit is so at all of them.
- `add`, `has` and `age` never allocate, and always finish. No call panics, though `Filter.new` can
  run the machine out of memory.

The proofs assume the claims of Stet's std and xxh. They say nothing about chance, or about how
evenly hashes are spread over a slice. No rule is left to a check at run time.

## What's only tested
- **That `error_rate()` is the true rate.** The formula takes the hash to be as good as random.
  - It's compared with exact chances, on rings up to the longest and at targets down to 1e-9.
  - Mistakes are counted at targets from 0.1 to 1e-6, and in the least memory at 1e-3, 1e-5 and 1e-6
    (test/error_rate.stet). At 1e-6 that expects only 10 or 20, so it would only show a rate that's
    out by about a factor of two. At 1e-12, it checks that two million new items give none.
  - Ids that share a long prefix or suffix meet the target, and every bit of a hash counts.
- **That settings which can fit are accepted.** The proofs would allow any of them to be called out
  of reach, or to be told that they need far more memory than they do. The least size is compared
  with a search of every ring, on drawn windows up to 3,000, and at 20,000.
- **That ages in the window are usually within three steps,** and that items fade gradually once
  they leave it. Both are tested on windows of some thousands, at targets from 0.1 to 1e-9.
- **That the process itself takes about `bytes()` for a filter, and then doesn't grow** over ten
  million adds (test/long_stream.stet, on a system that has /proc).
