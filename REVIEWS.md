# Reviews

## 2027-01-07, at 98ff039
Two bugs, both of which need a loose error target to do much harm. I found no way to lose an item in
its window at a usual target, other than by the repeats that are listed for the owner below.

### Bugs
The seed is 7 and `max_bytes` is 1,000,000 in all of these.

**1. A consumer that only adds the messages that it handles gets more mistakes than its target. At
the loosest targets it ends up skipping every message.**

- Input: the ids m0, m1, m2 and so on, each given once to `if not seen.has(id) { seen.add(id) }`.
  It's the same with `check_and_add` in place of `add`, which is how a user would follow README.md's
  "ask with `has`, handle the message, and only then call `check_and_add`".
- Right answer: new ids are mistaken no more often than the target, even at the filter's fullest
  (NOTES.md, rule 5), and m0 is forgotten in the end (rule 6). Neither rule asks that skipped
  messages be added too.
- What it did: with a window of 1,000 at 0.9, m1071107 was the last id to be taken as new. The next
  28.9 million were all reported as seen, and m0 still was. At 0.99, the last was m53068.
- At stricter targets it carries on, but misses the target. These are for a window of 100,000, and
  10 million new ids each. The fullest is just after each `age_step()` of adds, over 200 steps.

  | Target | Measured | Adding every id | Adding only the ids that weren't seen |
  |-:|-|-:|-:|
  | 0.5 | Over the stream, after its first million | 0.451 | 0.507 |
  | 0.3 | At the fullest | 0.291 | 0.313 |
  | 0.1 | At the fullest | 0.0996 | 0.1031 |
  | 0.01 | At the fullest | 0.0100 | 0.0101 |

**2. At the loosest targets, a storm of just two messages pushes every other message out.**

- Input: a window of 1,000 at 0.9, where `age_step()` is 125. Give `check_and_add` m0 to m499, and
  then "a" and "b" in turn, 1,000 times each.
- Right answer: all 500 are still seen. README.md says that a storm of up to `age_step()` messages
  costs under two adds for each, and the ticket says that a repeat shouldn't use up the window. The
  exception for rates over 0.7 only allows for one more step, and only for one message's storm.
- What it did: none of the 500 was seen. In a storm of 10,000 calls, every one counted, though 9,919
  were repeats whose age was 0. It's the same at 0.95 and 0.99, and with five messages. At 0.85 and
  under, this window kept all 500.

### For the owner to decide
README.md or NOTES.md names each of these gaps, but they could hurt a user. The ticket says that a
repeat given to `check_and_add` shouldn't use up the window. The window is 1,000 throughout.

- **A small batch that keeps being redelivered still empties the filter, at any target.** At 1e-6,
  give m0 to m499, and then 30 other messages in turn. None of the 500 is seen after 36 rounds, so
  their redeliveries would be handled again. A batch of 100 takes 11 rounds, and one of 26 is safe.
- **A tight memory limit makes that batch much smaller.** In the least memory at 1e-6 (5,400 bytes),
  `age_step()` is 5, and a storm of 8 messages loses all 500. NOTES.md says that a tighter limit
  "keeps the same promises".
- **A few stuck messages amid other traffic shrink the window.** At 1e-6, give m0 to m999, and retry
  the same 10 messages after each. Only 633 of the 1,000 are still seen. With 20 it's 251, and with
  26 it's 41. With one, all are.
- **The ticket's "must hold 2" fails at the loosest targets.** At 0.9, add m0 to m1125, and give
  "poison" 1,501 times. Of the latest 999, 18 fewer are seen than if it's given once.

### What held
- A Python model with its own XXH64 and CRC gave the same ages and final saves over 12,000 mixed
  calls and restarts, on four settings, with items of 0 to 130 bytes and the largest seed.
- 300,000 saves that were sound, cut, extended, altered or forged got the same verdict whole and in
  random pieces, under limits from the lowest Int up. None panicked, and no plain damage got through.
- A 4.6 GB filter went through a save and a restore in pieces, with the same ages. So did 7 and 13 MB
  ones a byte at a time, in time that grew with their size.
- Windows from 1 to the largest Int, at rates from 5e-324 to 1 and NaN, were sized or refused within
  0.14 s. The lowest rates that README.md gives are in reach.
- With every item added, by either call, mistakes met targets from 0.001 to 0.7, to within chance.
- With a window of 1,000, storms of 1, 2 and 5 messages cost under two adds each, at 1e-6 to 0.85.
- Changing a filter between a save's pieces doesn't compile, by `check_and_add`, by assignment, or
  through a field or a list.
- README.md's first example runs in a new project after `stet add`. demo/resume.stet refuses an
  empty, cut or doubled file, and saves through a link.

## 2027-01-07, a second review, at 880ab6f
The code is the same as above, so this looked elsewhere. It found two more bugs. The first loses
data but is very unlikely, and the second only costs memory. The seed is 7 in both.

### Bugs
**3. A save that's partly written over an older one is accepted, if the bookmark ends in its own
CRC-64/XZ. The restored filter then misses its whole window.**

- Input: a window of 1,000 at 1e-6, with `max_bytes` of 1,000,000. The bookmark is the offset as
  text, padded with spaces to 3,992 bytes, and then `put_le64(crc.crc64(0, those bytes))`. Add m0 to
  m2999 and save. Add m3000 to m4455 and save again. Restore the first 4,096 bytes of the newer save
  followed by the rest of the older, as if a crash had let only the first page reach the disk.
- Right answer: `:damaged` (NOTES.md, rule 9). Nothing was forged, a bookmark may be any bytes, and
  README.md gives this very accident a chance of about 1 in 2^64.
- What it did: it returned the newer bookmark, 4456, and a filter that had seen none of m3456 to
  m4455. It's the same with a bookmark of 16 bytes, and a cut at byte 112.
- It takes two more things besides such a bookmark. The cut has to be at the bookmark's end, and the
  saves a multiple of `forgotten_after()` adds apart. Gaps of 1,456, 2,912 and 14,560 got through.
  With gaps of 1,455 and 1,457, or a plain bookmark, every cut was refused.

**4. At loose targets, settings are refused although a ring fits them.**

- Input: `Filter.new(100_000, 0.5, 77_000)`, and the other two rows below.
- Right answer: a filter, since NOTES.md only allows "a refusal if no ring does" fit (rule 4). I
  wrote a blank save for each ring below, with 8 spare slices and a step of 12,500. Each restored
  within the limit, and met the target at its fullest, over 10 million new ids.
- What it did: `:needs_more_memory`. Going by exact chances, it asks for 29% too much at 0.9, 5% at
  0.5, and under 1% at 0.1 and 0.01.

  | Target | `max_bytes` | Said to need | A ring that fits | Its rate by `add` | By `check_and_add` |
  |-:|-:|-:|-|-:|-:|
  | 0.9 | 41,000 | 50,592 | `run` 2, `words` 512 | 0.884 | 0.867 |
  | 0.5 | 77,000 | 78,816 | `run` 3, `words` 875 | 0.485 | 0.495 |
  | 0.3 | 101,500 | 102,144 | `run` 4, `words` 1,057 | 0.295 | 0.298 |

### For the owner to decide
The first of these is likelier to hurt a user than either bug. It's part of the first open question
in NOTES.md, but needs no storm.

- **One redelivery of the window, in another order, gets nearly half of it handled twice.** With a
  window of 1,000 at 1e-6, give `check_and_add` m0 to m2999. Then give it m2000 to m2999 once more,
  as four partitions one after another (m2000, m2004 and so on, and then m2001). All were seen at
  the start and nothing new came, yet 456 are called new. Shuffled it's 460, and in order it's none.
  README.md's window of 1,800,000 for an hour lets 838,133 of that hour through. With twice the
  window, none gets through, but README.md doesn't advise that.
- **A replay that's a little longer than the window loses nearly all of it, even in order.** After
  the same start, give m1900 to m2999. Of the latest 1,000, 954 are called new.
- **README.md's consumer that resumes ignores a change of its settings.** Raise its window from
  10,000 to 100 million, and its limit to match. While seen.save exists, it carries on with 10,000
  and says nothing. README.md does say that a restored filter is the one that was saved.
- **A small filter's rate swings more than the "about a fifth" in NOTES.md might suggest.** With a
  window of 30 at 1e-3, it's 1.7e-3 just after m58231. Going by the bits that are set, it reaches
  2.5 times a target of 1e-6, in that window's least memory. The means are right.

### What held
- Native, development, `--js` and `--wasm` builds gave the same rings, answers, ages and save
  checksums on 300 drawn settings, with mixed calls and restarts in pieces. Each target was exactly
  a ring's `error_rate()`, or one bit under it. They also agreed on a 199 MB filter, and on the
  refusals of huge windows.
- On 132 settings (windows from 1 to 100,000, at 0.1 to 1e-12, with room and in the least memory),
  the mean chance of a mistake, worked out from the bits in the saves, matched `error_rate()` or was
  under it, to within chance. At least 87% of ages were within three steps.
- `check_and_add` kept to `error_rate()` within chance on every window up to 130, at 0.01 to 0.7.
- README.md's consumer that resumes, raised to 662 MB, peaked at 663 MB while it restored and saved.
  Six copies that ran at once left a sound save.
- Up to 1,000 filters in one process, new or restored, took at most 5% over `bytes()` each, and
  didn't grow as they filled. Forty rounds of refused and good restores added under 8%.
- In a new project, eight tasks that shared a filter and restored its saves meanwhile handled each
  id once. That project passes `stet release`, and so does the package.
- The demos tell apart ids that aren't UTF-8.
- In the least memory, lookups of new items took 7.5 times as long at a window of a million, which
  is a little over README.md's "three to six". Its other figures for that case are right.
