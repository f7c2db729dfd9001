# Notes

## Open questions
- **If one obscure word can't be avoided, should the others still be?** Polishing stops once the
  lowest rating can't rise. With the sample and the theme `6A BRAIN`, it leaves three words rated
  40 where one would do. It could go on to look for the fewest such words, at the cost of more
  search.
- **What counts as obscure?** The brief gives no cutoff. Every listed word is allowed unless the
  editor sets `--min-rating`, and the command makes the least familiar word as familiar as it can.
  So the sample's crosswordese, rated 40, is used where a theme forces it. A default cutoff would
  refuse those grids instead.
- **Are theme entries placed by the editor?** "Theme letters never move" is read as yes: each one
  names its slot, and the command never looks for a better place, even when the grid cannot be
  filled as it stands.

## Rules that must always hold
1. Every entry is a theme word or comes from the word list.
2. No entry appears twice.
3. Theme letters and black squares never move.
4. "This grid cannot be filled" is said only when no fill exists. Running out of budget is never
   reported that way.
5. No search tries more words than its budget, and none blames the budget until it's all spent.
6. A fill that either search finds is never lost. The printed fill's lowest rating is at least as
   high.

## Other rules
- An entry is any run of two or more white squares. A square may be in just one entry, but a square
  in none is an error, and so is a grid with no white squares. Symmetry isn't required.
- A grid can't hold letters. A theme entry fills its whole slot, and needn't be in the list.
- A theme entry that's repeated, has the wrong length or clashes with another is an input error,
  not an impossible grid.
- A word that theme entries spell by crossing it still has to be in the list.
- Words are read without regard to case, spaces, hyphens or apostrophes, even no-break or curly
  ones. Any other character outside A to Z is an error. Two entries are the same only if they're
  spelled the same, so TEN and TENS may both appear.
- In the word list and the theme file, blank lines and lines that start with # are skipped.
- Files are UTF-8. A line may end in LF, CR LF, CR or any other of Unicode's line breaks.
- An option that's given twice is an error, so a second `--theme` can't replace the first.
- A word that's listed twice takes its last rating, so corrections can be added at the end.
- Both searches try words from the most familiar down, and alphabetically among equals. The same
  input always gives the same fill.
- The tightest slot has the fewest words that fit and aren't in the grid yet. Reading order breaks
  a tie.
- Of two first fills, the better has the higher lowest rating, then the higher total, and otherwise
  is the new search's. Polishing only raises the lowest rating, and may lower the average.
- If only the old filler finds a fill within the budget, that one is polished and printed. If it
  finds that there's none while the new search runs out of budget, the verdict is that the budget
  ran out, since the C code's word isn't a proof.
