# Notes

## Rules that must always hold
1. Every entry is a theme word or comes from the word list.
2. No entry appears twice.
3. Theme entries that name a slot never move, even if the grid cannot be filled that way, and nor do
   black squares.
4. "This grid cannot be filled" is said only when no placement has a fill. Running out of budget is
   never reported that way.
5. No search tries more words than its own budget, however many placements there are, and none
   blames the budget until it's all spent. A larger budget is suggested only when one of them has
   spent all of its own.
6. A fill that any search finds is never lost. The printed fill is at least as familiar as the fill
   of every row in the table, so its lowest rating is at least as high.
7. "No fill is more familiar" and "No fill has a higher lowest rating" are said only when that's
   true of every fill of every placement.
8. Exactly as many loose words are placed as were asked for: `--pick` of them, or without it all
   that the book hasn't used.
9. No entry is a *used* word, which is one in the `--used` file. Rules 4 and 7 speak of the fills
   that do without those words.

## Other rules
These are the ones that neither SPEC.md nor README.md gives.

### Input
- Files are UTF-8, and a line may end in any of Unicode's line breaks. Byte-order marks are skipped
  at the start of any line, but one in the middle of a word is an input error.
- The spaces, hyphens and apostrophes that a word loses include no-break and curly ones. Any other
  character outside A to Z is an input error, in the used file too.
- An option that's given twice is an input error, so a second `--theme` can't replace the first.
- A grid can't hold letters, and needn't be symmetric. It needs a white square, and each white
  square has to be in at least one slot.
- A theme word fills its whole slot, and needn't be in the list. But a word that theme entries spell
  by crossing it has to be.
- A theme word that repeats another is an input error, even if it's a used loose word. So is a named
  entry that has the wrong length or clashes with another.
- Asking for more loose words than can have slots is an input error, so without loose words only
  `--pick 0` is accepted. This goes by lengths alone: words that clash in every placement make an
  impossible grid. A slot isn't free if any line names it, even a later one. A used loose word needs
  no slot and costs no try.

### Searching
- Every search tries filler from the most familiar down, and alphabetically among equals. The same
  input always gives the same fill.
- The tightest slot has the fewest words that fit and aren't in the grid yet, divided by one more
  than its *setbacks*. Those are the words that this search has taken back from it, in any
  placement. Reading order breaks a tie. After each setback, the tightest slot is chosen anew.
- Loose words are placed before any filler, and placements that begin alike share those tries. The
  old filler gets each word's slots in reading order.
- The other searches ignore the theme file's order. A slot that no listed word fits gets a loose
  word first, starting with the slot that the fewest fit, and a placement is given up if it has more
  such slots than words still to place. Then the longest word goes first, alphabetically among
  equals, and is tried first in the slot that the most words fit.
- In the new search and polishing, the ways to place the first loose word take turns, of ten tries
  for each slot of the grid. Those that aren't settled start again, with ten times as many.
- Refining follows polishing, even if that ran out of budget, and starts with the polished fill's
  placement. It searches each placement in rounds, of twenty tries for each slot of the grid and
  then twice as many each time. Each round starts again, but keeps the setbacks and the best fill,
  which one that only ties never replaces.
- Polishing and refining may lower the average rating.

### The report
- If only the old filler finds a fill within the budget, that one is polished and printed. If it
  finds that there's none while the new search runs out of budget, the verdict is that the budget
  ran out, since the C code's word isn't a proof.
- The line below a fill ends "No fill is more familiar." if refining ruled out a better one.
  Otherwise it ends "No fill has a higher lowest rating. A larger --budget may improve the other
  words." if polishing settled the lowest rating, and "A larger --budget may do better." if not. A
  grid that's all theme has no such line.
- The `Left out` line has its words in the theme file's order, whether they're used or not.
- With `--used`, an impossible grid "cannot be filled from the unused words", even if the file is
  empty.
- If a grid cannot be filled and a larger `--pick` would be accepted, the advice is "Another --pick
  may help." Otherwise a smaller one is suggested, if there was a word to place. Either follows "No
  placement of the theme works.", unless the pick is 0.
- Whenever there's a fill, the table has rows for polishing and refining. Each has that search's own
  tries and time, and says "filled" even if its budget ran out.
- `--no-table` also leaves out the blank line before the table, whatever the verdict.
