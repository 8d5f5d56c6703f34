# Notes

## Open questions about the spec
- **Is the window a count or a time?** The spec speaks of "the latest items", so it's a count of
  adds, and the package reads no clock. Ages are counted in adds too.
- **Does the error target cover an item that has just left the window?** It can't, since the spec
  has items fade gradually. It covers items that were never added, or that have faded out fully.
- **Is the stated memory an amount to use, or a limit?** It's a limit, and a filter may take less.

## Rules that must always hold
1. If I added an item within the window, I'm told that it was seen.
2. When I add an item again, it gets a whole new window, even if it was still reported as seen.
3. My filter never takes more memory than it did when I made it, however long the stream runs.
4. I get a filter that fits my memory, my window and my error target, or else a refusal.
5. New items are mistaken for old ones no more often than my target, even when the filter is fullest.
6. An old item is forgotten in the end, without my ever clearing the filter.
7. An item is never reported as older than it is.
