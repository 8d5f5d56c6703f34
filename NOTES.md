# Notes

## Open questions about the spec
There are none.

## Rules that must always hold
1. **Window.** If I added an item within the window, I'm told that it was seen. Adding it again, by
   either call, gives it a whole new window, even if it was still reported as seen.
2. **Checking and adding.** `check_and_add` tells me just what `has` would have told me.
3. **Storms.** At every target, however many times in a row I call `check_and_add` with one message,
   a new filter's other messages lose no more of their window than if I had called it once.
4. **Ages.** An item is never reported as older than it is.
5. **Mistakes.** A new filter mistakes new items for old ones no more often than my target, or than
   its `error_rate()`, even when it's fullest. That's so whether I add every item or only those that
   weren't seen, and by either call.
6. **Forgetting.** In each of those cases, a new filter forgets an old item in the end, without my
   ever clearing it.
7. **Sizing.** I get a filter that fits my memory, my window and my error target, or a refusal if no
   ring does by the package's own bound on the error rate.
8. **Memory.** A filter, new or restored, fits the memory that I stated, and never takes more than
   it did at first, however long the stream runs. Saving or restoring in pieces takes at most 1 MB
   besides the filter and the piece in hand.
9. **Restarts.** Saving and restoring, however often, never changes an answer. Every later release
   restores my save with the same answers from `has`, `age` and `check_and_add`, though its
   `error_rate()` goes by that release's bound.
10. **Repeatability.** The same settings, seed, adds and bookmark give me the same answers and the
    same save on any machine, whatever restores came between, and however it's cut into pieces.
11. **Damage.** A save that was cut short, damaged or partly written over an older one is refused,
    whatever the bookmarks hold, and never gives me a filter that quietly misses items. The one
    exception is a mix of two saves of version 1, since nothing in them can show it.
12. **Forgeries.** No bytes, even forged ones, make a restore panic or take a ring beyond my limit.

## Other rules
- Every target above 0 and under 1 is allowed.
- The least memory is that of the smallest ring that meets the bound and has at least 3 bits in a
  slice for each add in a step. Its step is at most an eighth of the window (rounded up), with at most
  4,096 steps in a window and 80 slices in a run. So a tiny window can need more than a larger one: at
  0.5, a window of 8 needs 72 bytes, and one of 9 needs 48.
- A ring of over 256 TiB is `:out_of_reach`.
- All of the memory is taken, and written to, by the time that a filter is made or restored.
  `max_bytes` and `bytes()` leave out the Filter's own few numbers.
- The error rate is a mean over hashes. Small slices fill unevenly, so at a given moment the rate
  can be over the target: by about a fifth for a window of 100 at 0.01.
- Fuller slices make ages rougher. At a target of 0.1 or under, about nine ages in ten in the window
  are within three steps, or more. At 0.99, it's about eight in ten. For items that are fading out, it
  can be under half, even at 0.1.
- In a crowded filter, which only an earlier release's save can be, a repeat of age 0 is only free
  just after a step's first add.
- A piece size under 1 is refused, and the save can carry on afterward. An empty piece is accepted
  when restoring.
- The same bytes and limit get the same refusal, whole or in pieces. Once a restore has been
  refused, every later call on it is refused in the same way.
- A save that's too large for the limit, and is also damaged after its header, is refused as needing
  more memory.
- A change from one known version's number to the other's is damage.
