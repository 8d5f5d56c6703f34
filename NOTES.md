# Notes

## Open questions about the spec
- **Is `error_rate()` one of the answers that an earlier release's save has to keep?** We take those
  to be the answers of `has`, `age` and `check_and_add`. The rate is worked out from the ring, by
  today's bound, so that it's true for every consumer. It can be over the target that the save was
  made for: by about a part in a million at 1e-6, by about 8% at 0.1, and it's usually 1 at 0.5 or
  more.

## Rules that must always hold
1. If I added an item within the window, I'm told that it was seen.
2. When I add an item again, by either call, it gets a whole new window, even if it was still
   reported as seen.
3. My filter never takes more memory than it did when I made or restored it, however long the stream
   runs.
4. I get a filter that fits my memory, my window and my error target, or a refusal if no ring does
   by the package's own bound on the error rate.
5. A new filter mistakes new items for old ones no more often than my target, or than its
   `error_rate()`, even when it's fullest. That's so whether I add every item or only those that
   weren't seen, and by either call.
6. A new filter forgets an old item in the end, without my ever clearing it, whichever of those I do.
7. An item is never reported as older than it is.
8. Saving and restoring, however often, never changes an answer. An item in its window is still
   seen, and an old one is still forgotten.
9. A save that was cut short, damaged or partly written over an older one is refused, whatever the
   bookmarks hold, and never gives me a filter that quietly misses items.
10. A restored filter fits the memory that I stated. No bytes, even forged ones, make a restore
    panic or take a ring beyond that limit.
11. The same settings, seed, adds and bookmark give me the same save on any machine, whatever
    restores came between, and however it's cut into pieces.
12. Saving or restoring in pieces takes at most 1 MB besides the filter and the piece in hand.
13. A save that I make now can be restored by every later release.
14. `check_and_add` tells me just what `has` would have told me.
15. At every target, however many times in a row I give one message to `check_and_add`, a new
    filter's other messages lose no more of their window than if I had given it once.

## Other rules
- The window and ages are measured in the adds that count. Every `add` counts. `check_and_add` is
  free, and changes nothing, if the item's age is 0. Otherwise it's exactly an `add`, so an older
  repeat uses up the window: renewing it (rule 2) and the error target (rule 5) come first.
- Every target above 0 and under 1 is allowed, but to keep rules 5, 6 and 15 a filter may be stricter
  than was asked, and need more memory. A ring that would only fit by exact chances may be refused.
- A new filter's slices have more bits than they ever take adds, so they can't fill.
- A new filter is never crowded: its slices have at least 3 bits for each add in a step. An earlier
  release's save can be, at a target over 0.7, and keeps its answers. There a repeat of age 0 is only
  free just after a step's first add, since the ring would otherwise overfill (rules 5 and 6).
- `max_bytes` and `bytes()` count the ring. They leave out the Filter's own few numbers, and the
  allocator's rounding.
- All of the memory is taken, and written to, by the time that a filter is made or restored. If
  `max_bytes` allows more than the machine has, the program can run out of memory there, and gets no
  refusal.
- Given room, a filter takes up to a quarter more than the least memory, since that makes lookups
  faster. With a tighter limit it's smaller and slower, and keeps the rules above. But its step is
  smaller, and so is the storm of several messages that it rides out.
- The least memory is that of the smallest ring that meets the bound and isn't crowded, whose step is
  at most an eighth of the window (rounded up), with at most 4,096 steps in a window and 80 slices in
  a run. So a tiny window can need more than a larger one: at 0.5, a window of 8 needs 72 bytes, and
  one of 9 needs 48.
- The error rate is a mean over hashes. Small slices fill unevenly, so at a given moment the rate
  can be over the target: by about a fifth for a window of 100 at 0.01.
- Hashes have 64 bits, so an error rate near or under `window` / 2^64 is `:out_of_reach`. So is a
  ring of over 256 TiB.
- Fuller slices make ages rougher. At a target of 0.1 or under, about nine ages in ten in the window
  are within three steps, or more. At 0.99, it's about eight in ten. For items that are fading out, it
  can be under half, even at 0.1.
- The same settings, seed and items always give the same answers.
- A piece size under 1 is refused, and the save can carry on afterward. An empty piece is accepted
  when restoring.
- The same bytes and limit get the same refusal, whole or in pieces. Once a restore has been
  refused, every later call on it is refused in the same way.
- The memory limit is checked as soon as the header is known to be sound. So a save that's too large,
  and is also damaged after its header, is refused as needing more memory.
- A change to the mark is "not a save", and a change to the version is an unknown version. A change
  from one known version to the other is damage.
- Every save is written in version 2, even of a filter that was restored from version 1. A mix of two
  saves of version 1 is the one exception to rule 9, since nothing in them can show it.
