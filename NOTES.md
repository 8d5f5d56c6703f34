# Notes

## Open questions about the spec
- **Is the window a count or a time?** The spec speaks of "the latest items", so it's a count of
  adds, and the package reads no clock. Ages are counted in adds too.
- **Does the error target cover an item that has just left the window?** It can't, since the spec
  has items fade gradually. It covers items that were never added, or that have faded out fully.
- **Is the stated memory an amount to use, or a limit?** It's a limit, and a filter may take less.
- **Does the stated memory cover the allocator's rounding?** It doesn't. The runtime puts a large
  ring in pages of 2 MiB, so one filter under a limit of 6.0 MB took 6.4 MB. Keeping a page in hand
  would refuse some settings that fit today.
- **May the sender of a message be hostile?** It's taken that they aren't. Anyone can make a 64-byte
  id that has another's XXH64 under almost every seed, and so have that other message dropped.
  SipHash with a secret key would stop that, but it's slower, and callers would have to give a key.
- **Is a 64-bit hash enough?** It puts 1e-12 out of reach for a window of 100 million. A 128-bit
  hash would allow it.
- **Should a ring that the machine can't hold be refused?** Only `max_bytes` is checked, and the
  program ends if the memory isn't there. Asking the machine would need a grant from every importer.
- **How gradual should forgetting be?** Past the window, the chance of a match falls by about half
  or more with each step. In the least memory a step can be under a thousandth of the window, so the
  edge is sharp, and a tiny window at a loose target drops an item at once. A slower fade would take
  more memory.

## Rules that must always hold
1. If I added an item within the window, I'm told that it was seen.
2. When I add an item again, it gets a whole new window, even if it was still reported as seen.
3. My filter never takes more memory than it did when I made it, however long the stream runs.
4. I get a filter that fits my memory, my window and my error target, or a refusal if no ring does.
5. New items are mistaken for old ones no more often than my target, even when the filter is fullest.
6. An old item is forgotten in the end, without my ever clearing the filter.
7. An item is never reported as older than it is.

## Other rules
- `max_bytes` and `bytes()` count the ring. They leave out the Filter's own few numbers, and the
  allocator's rounding.
- All of the memory is taken, and written to, when the filter is made. If `max_bytes` allows more
  than the machine has, the program runs out of memory there, and gets no refusal.
- Given room, a filter takes up to a quarter more than the least memory, since that makes lookups
  faster. With a tighter limit it's smaller and slower, and keeps the same promises.
- The least memory is that of the smallest ring whose step is at most an eighth of the window
  (rounded up), with at most 4,096 steps in a window and 80 slices in a run. So a tiny window can
  need more than a larger one: at 0.5, a window of 8 needs 72 bytes, and one of 9 needs 48.
- The error rate is a mean over hashes. Small slices fill unevenly, so at a given moment the rate
  can be over the target: by about a fifth for a window of 100 at 0.01.
- Hashes have 64 bits, so an error rate near or under `window` / 2^64 is `:out_of_reach`. So is a
  ring of over 256 TiB.
- Fuller slices make ages rougher. At a target of 0.1 or under, about nine ages in ten in the window
  are within three steps, or more. At 0.99, it's under six in ten. For items that are fading out, it
  can be under half, even at 0.1.
- The same settings, seed and items always give the same answers.
