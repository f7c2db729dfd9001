# Notes

## Open questions
- **What counts as obscure?** The brief gives no cutoff. Every listed word is allowed unless the
  editor sets `--min-rating`, and the command makes the least familiar word as familiar as it can.
- **Are theme entries placed by the editor?** "Theme letters never move" is read as yes: each one
  names its slot, and the command never looks for a better place.

## Rules that must always hold
1. Every entry is a theme word or comes from the word list.
2. No entry appears twice.
3. Theme letters and black squares never move.
4. "This grid cannot be filled" is said only when no fill exists. Running out of budget is never
   reported that way.
5. No search tries more words than its budget.
