# Notes

## Open questions
None.

## Rules that must always hold
1. Every entry is a theme word or comes from the word list.
2. No entry appears twice.
3. Theme entries that name a slot never move, and nor do black squares.
4. "This grid cannot be filled" is said only when no placement has a fill. Running out of budget is
   never reported that way.
5. No search tries more words than its own budget, however many placements there are, and none
   blames the budget until it's all spent. A larger budget is suggested only when one of them has
   spent all of its own.
6. A fill that any search finds is never lost. The printed fill is at least as familiar as the fill
   of every row in the table, so its lowest rating is at least as high.
7. "No fill is more familiar" and "No fill has a higher lowest rating" are said only when that's
   true of every fill of every placement.
8. Exactly as many loose words are placed as were asked for: `--pick` of them, or without it all
   that the book hasn't used.
9. No entry is a *used* word, which is one in the `--used` file. Rules 4 and 7 speak of the fills
   that do without those words.

## Other rules
- An entry is any run of two or more white squares. A square may be in just one entry, but a square
  in none is an error, and so is a grid with no white squares. Symmetry isn't required.
- A grid can't hold letters. A theme entry fills its whole slot, and needn't be in the list.
- A theme entry stays in the slot that it names, even if the grid cannot be filled that way.
- A named entry that's repeated, is a used word, has the wrong length or clashes with another is an
  input error, not an impossible grid.
- A theme line that doesn't begin with a digit is one *loose* word. A *placement* puts `--pick` of
  the unused ones, or all of those without it, into slots that no line names. Each is then a theme
  entry.
- A loose word that isn't placed may be filler if the list allows. It then has its rating, and isn't
  said to be left out.
- A loose word that repeats another theme word is an input error, and so is asking for more than
  can have slots, going by lengths alone. A slot isn't free if any line names it, even a later one.
- A used loose word is passed over. It needs no slot, costs no try and doesn't count toward what
  `--pick` may ask for, but it still can't repeat another theme word. It's on the `Left out` line,
  in the theme file's order.
- Loose words that clash in every placement make an impossible grid, not an input error.
- Without loose words, `--pick 0` changes nothing, and any other `--pick` is an input error.
- Writing a loose word into a slot is a try. Placements that begin alike share those tries.
- Loose words are placed before any filler. The old filler gets them in the file's order, and their
  slots in reading order.
- The other searches ignore the file's order. They take the longest word first, and alphabetically
  among equals, and give it the slot with the most words that fit first.
- But a slot that no listed word fits gets a loose word before that, starting with the one that the
  fewest fit. If there are more such slots than words still to place, the placement is given up.
- In the new search and polishing, the ways to place the first loose word take turns, of ten tries
  for each slot of the grid. Those that aren't settled start again, with ten times as many.
- Refining starts with the polished fill's placement. It searches each placement in rounds, of
  twenty tries for each slot of the grid and then twice as many each time. Each round starts again,
  but keeps the best fill and the setbacks.
- A word that theme entries spell by crossing it still has to be in the list.
- Words are read without regard to case, spaces, hyphens or apostrophes, even no-break or curly
  ones. Any other character outside A to Z is an error. Two entries are the same only if they're
  spelled the same, so TEN and TENS may both appear.
- There's no default cutoff for obscure words. `--min-rating` is the editor's to set.
- In the word list, the theme file and the used file, blank lines and lines that start with # are
  skipped.
- Each other line of the used file is one word or phrase, or else it's an input error. The file may
  be empty, repeat a word or have words that aren't in the list. It's never written.
- Every search runs as if the used words weren't in the list, whatever their ratings.
- With `--used`, an impossible grid "cannot be filled from the unused words", even if the file is
  empty.
- If a grid cannot be filled and a larger `--pick` would be accepted, the advice is "Another --pick
  may help." Otherwise a smaller one is suggested, if there was a word to place. Either follows "No
  placement of the theme works.", unless the pick is 0.
- Files are UTF-8. A line may end in LF, CR LF, CR or any other of Unicode's line breaks.
- Byte-order marks at the start of any line are skipped, so files may be joined end to end. One in
  the middle of a word is an input error.
- An option that's given twice is an error, so a second `--theme` can't replace the first.
- A word that's listed twice takes its last rating, so corrections can be added at the end. That
  holds even between SHELL and SHE'LL.
- All the searches try filler from the most familiar down, and alphabetically among equals. The same
  input always gives the same fill.
- The tightest slot has the fewest words that fit and aren't in the grid yet, divided by one more
  than its *setbacks*. Those are the words that this search has taken back from it, in any
  placement. Reading order breaks a tie. After each setback, the tightest slot is chosen anew.
- To tell which of two fills is *more familiar*, sort each one's ratings, without the theme, from
  the lowest up. The higher rating wins at the first place where they differ.
- Of two first fills, the better is the more familiar, and the new search's wins a tie.
- Polishing only raises the lowest rating. It may lower the average, and so may refining.
- Refining follows polishing, even if that ran out of budget, and looks for the most familiar fill
  of all. Its own budget is a tenth of `--budget`, rounded up. A budget limits tries and not time.
- The most familiar fill that refining finds is printed, even if its budget runs out. A fill that
  only ties never replaces the polished fill, or one that refining found earlier.
- Whenever there's a fill, the table ends with a `Refining` row, which has the printed fill's
  ratings and refining's own tries and time. Like `Polishing`, it says "filled" even if its budget
  ran out.
- The line below a fill ends "No fill is more familiar." if refining ruled out a better one.
  Otherwise it ends "No fill has a higher lowest rating. A larger --budget may improve the other
  words." if polishing settled the lowest rating, and "A larger --budget may do better." if not. A
  grid that's all theme has no such line.
- `--no-table` leaves out the table of searches and the blank line before it, whatever the verdict.
- If only the old filler finds a fill within the budget, that one is polished and printed. If it
  finds that there's none while the new search runs out of budget, the verdict is that the budget
  ran out, since the C code's word isn't a proof.
