# Reviews

## 2027-01-07, at 98ff039
Two bugs, both of which need a loose error target to do much harm. I found no way to lose an item in
its window at a usual target, other than by the repeats that are listed for the owner below.

### Bugs
The seed is 7 and `max_bytes` is 1,000,000 in all of these.

**1. A consumer that only adds the messages that it handles gets more mistakes than its target. At
the loosest targets it ends up skipping every message.**

- Input: the ids m0, m1, m2 and so on, each given once to `if not seen.has(id) { seen.add(id) }`.
  It's the same with `check_and_add` in place of `add`, which is how a user would follow README.md's
  "ask with `has`, handle the message, and only then call `check_and_add`".
- Right answer: new ids are mistaken no more often than the target, even at the filter's fullest
  (NOTES.md, rule 5), and m0 is forgotten in the end (rule 6). Neither rule asks that skipped
  messages be added too.
- What it did: with a window of 1,000 at 0.9, m1071107 was the last id to be taken as new. The next
  28.9 million were all reported as seen, and m0 still was. At 0.99, the last was m53068.
- At stricter targets it carries on, but misses the target. These are for a window of 100,000, and
  10 million new ids each. The fullest is just after each `age_step()` of adds, over 200 steps.

  | Target | Measured | Adding every id | Adding only the ids that weren't seen |
  |-:|-|-:|-:|
  | 0.5 | Over the stream, after its first million | 0.451 | 0.507 |
  | 0.3 | At the fullest | 0.291 | 0.313 |
  | 0.1 | At the fullest | 0.0996 | 0.1031 |
  | 0.01 | At the fullest | 0.0100 | 0.0101 |

**2. At the loosest targets, a storm of just two messages pushes every other message out.**

- Input: a window of 1,000 at 0.9, where `age_step()` is 125. Give `check_and_add` m0 to m499, and
  then "a" and "b" in turn, 1,000 times each.
- Right answer: all 500 are still seen. README.md says that a storm of up to `age_step()` messages
  costs under two adds for each, and the ticket says that a repeat shouldn't use up the window. The
  exception for rates over 0.7 only allows for one more step, and only for one message's storm.
- What it did: none of the 500 was seen. In a storm of 10,000 calls, every one counted, though 9,919
  were repeats whose age was 0. It's the same at 0.95 and 0.99, and with five messages. At 0.85 and
  under, this window kept all 500.

### For the owner to decide
README.md or NOTES.md names each of these gaps, but they could hurt a user. The ticket says that a
repeat given to `check_and_add` shouldn't use up the window. The window is 1,000 throughout.

- **A small batch that keeps being redelivered still empties the filter, at any target.** At 1e-6,
  give m0 to m499, and then 30 other messages in turn. None of the 500 is seen after 36 rounds, so
  their redeliveries would be handled again. A batch of 100 takes 11 rounds, and one of 26 is safe.
- **A tight memory limit makes that batch much smaller.** In the least memory at 1e-6 (5,400 bytes),
  `age_step()` is 5, and a storm of 8 messages loses all 500. NOTES.md says that a tighter limit
  "keeps the same promises".
- **A few stuck messages amid other traffic shrink the window.** At 1e-6, give m0 to m999, and retry
  the same 10 messages after each. Only 633 of the 1,000 are still seen. With 20 it's 251, and with
  26 it's 41. With one, all are.
- **The ticket's "must hold 2" fails at the loosest targets.** At 0.9, add m0 to m1125, and give
  "poison" 1,501 times. Of the latest 999, 18 fewer are seen than if it's given once.

### What held
- A Python model with its own XXH64 and CRC gave the same ages and final saves over 12,000 mixed
  calls and restarts, on four settings, with items of 0 to 130 bytes and the largest seed.
- 300,000 saves that were sound, cut, extended, altered or forged got the same verdict whole and in
  random pieces, under limits from the lowest Int up. None panicked, and no plain damage got through.
- A 4.6 GB filter went through a save and a restore in pieces, with the same ages. So did 7 and 13 MB
  ones a byte at a time, in time that grew with their size.
- Windows from 1 to the largest Int, at rates from 5e-324 to 1 and NaN, were sized or refused within
  0.14 s. The lowest rates that README.md gives are in reach.
- With every item added, by either call, mistakes met targets from 0.001 to 0.7, to within chance.
- With a window of 1,000, storms of 1, 2 and 5 messages cost under two adds each, at 1e-6 to 0.85.
- Changing a filter between a save's pieces doesn't compile, by `check_and_add`, by assignment, or
  through a field or a list.
- README.md's first example runs in a new project after `stet add`. demo/resume.stet refuses an
  empty, cut or doubled file, and saves through a link.
