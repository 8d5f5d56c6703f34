# Memory and speed

## Timings
These are from bench/main.stet, with 8-byte items on one core of a Xeon server.

| Window | Error rate | Memory | `add` | `has`, new item | `has`, seen item |
|-:|-:|-:|-:|-:|-:|
| 10,000 | 1e-3 | 40 KB | 25 ns | 35 ns | 45 ns |
| 1,000,000 | 1e-3 | 4.0 MB | 40 ns | 45 ns | 75 ns |
| 1,000,000 | 1e-6 | 6.6 MB | 70 ns | 65 ns | 140 ns |
| 100,000,000 | 1e-6 | 662 MB | 240 ns | 150 ns | 350 ns |

Those are means. Once in every `age_step()` adds, an add also wipes one slice of the memory.
`Filter.new` searches for its ring, which takes up to 5 ms for a window of 10,000, 40 ms for a
million, and 100 ms for the largest. `check_and_add` of a new item takes as long as `has` and `add`
together, or somewhat longer, and a free repeat takes 30 to 80 ns.

## Limits
- **`max_bytes` and `bytes()` leave out the allocator's rounding.** The runtime puts a large ring in
  pages of 2 MiB, so allow for one more. One filter under a limit of 6.0 MB took 6.4 MB.
- **A ring that the machine can't hold isn't refused.** Only `max_bytes` is checked, and the program
  ends if the memory isn't there. So state a limit that the machine can meet. That goes for
  restoring too, and a `Restorer` reserves the ring on the word of the header, even a forged one.
- **The lowest error rate is just over `window` / 2^64,** since hashes have 64 bits. That's about
  6e-17 for a window of 1,000, 6e-14 for a million, and 6e-12 for 100 million. A lower one is
  `:out_of_reach`.
- **Whether settings fit is judged by the package's own bound on the error rate.** So a ring that
  would only fit by exact chances may be refused. The bound is within about 1% of them at a target of
  0.01 or under, and further off at looser ones.
- **The least memory makes a filter several times slower, and its fading sharper.** Given room, a
  window of a million at 1e-6 takes 6.6 MB, and an item fades over 470,000 adds. In the least, which
  is 5.3 MB, lookups take three to six times as long, and an item fades over 63,000.
