# Reviews

## 2027-01-08, of commit 3ba9248
One bug, of speed. I saw no illegal fill, false verdict or panic in a search.

### What I tried
- About 60,000 random runs against a separate brute-force solver, on grids of up to 5 by 5. They
  mixed named, loose and used words, `--pick`, `--min-rating`, budgets from 0 up, ties, repeats,
  punctuation and line ends. Exit codes, verdicts, grids, entries and `Left out` lines all agreed.
  About two in five were input errors, which the solver also expected.
- Used files that were empty, cut short, not UTF-8, missing, a folder, a link or a pipe, and the
  word list, the grid and a report given as the used file. A full disk, and the largest budgets.
- A book of 40 puzzles on the sample grid, which had 560 different words in 560 entries.
- Grids of up to 15 by 15, lists of up to 500,000 words, and up to 1,000 loose words, in several
  orders. Placing 200 words took 420 MB, which is in line with README.md.

### Bug: an easy puzzle takes minutes, or isn't filled, if its loose words are in alphabetical order
Save this as grid.txt. It has four slots of seven squares, meant for the theme.

```text
...#.#...#...
.#.#.#.#.###.
.......#.....
.###.###.###.
.#...#.....#.
.#.###.######
...#.....#...
######.###.#.
.#.....#...#.
.###.###.###.
.....#.......
.###.#.#.#.#.
...#...#.#...
```

    printf '%s\n' BACON BAGEL BISCUIT BRAN BUN CHAI COCOA CREAM CREPE CUP DISH EGG FIG FORK FRUIT \
      GRANOLA GRITS HAM HASH HONEY JAM JELLY JUICE KIWI LATTE LOX MELON MILK MUFFINS MUG OATMEAL \
      OATS PANCAKE PEAR PLATE ROLL RYE SAUSAGE SCONE SPOON SUGAR SYRUP TEA TOAST TOASTER TRAY \
      WAFFLES YOLK > theme.txt
    tmp/main grid.txt sample/words.txt --theme theme.txt --pick 4

**The right answer** is a fill whose filler is all rated 90, within seconds. One has OATMEAL at 1D,
TOASTER at 8A, PANCAKE at 15D and GRANOLA at 21A. The sample list has no word of seven letters, so
all four picks have to go in those four slots, and only eight of the loose words are that long.
With those eight moved to the top of the file, the program gets 90 in 32 tries and 0.3 s.

**The program** says "The search budget ran out" and exits with 3, as it does with `--pick 6`. With
`--budget 100000000` it gets 90, after 131 s and 23,257,240 tries in the new search. Two other grids
of this kind, tried with the same words, showed it too: a 13 by 13 took 83 s at that budget, and an
11 by 11 took 201,461 tries, against 30 with the long words first. NOTES.md says that loose words
are placed in the file's order, but nothing warns the editor that the order can cost her the fill.
With five seven-letter words added to the list, the run above took 1.6 s.

### For the owner to decide
1. **One forced obscure word still lets others into a large grid** (README.md names this gap). With
   test/large.py's list, its CORNERED grid and no theme, the lowest ratings are 0, 24, 29, 31, 46
   and 50. Only the 0 is forced, in a slot that touches nothing: without that slot, every word is
   rated 97 or more. The report only says that a larger budget may improve the other words. Should
   the rest of such a grid be polished too?
2. **A hopeless grid with loose words can run for about half an hour** (README.md names this gap).
   I put a row of black squares and then `..#..########` below test/large.py's THIRTEEN. The
   list has only one two-letter word. With its BREAKFAST words, `--pick 6` and `--budget 20000`, the
   new search took 33 s to run out, which would be 27 minutes at the default. `--pick 0` says
   "cannot be filled" in a second. Is that wait acceptable?
3. **README.md's advice to try `--pick 0` first can mislead.** On the bug's grid, `--pick 0` says
   "This grid cannot be filled from this word list.", though `--pick 4` has a fill.
4. **Two words on one line of the used file keep out neither, with no warning.** With the grid
   `...`, the list `DOG;90` and `CAT;80`, and the used line `dog cat`, the fill is DOG. The line is
   the phrase DOGCAT, as the ticket has it, but a puzzle's entries pasted on one line would all be
   missed. Commas and tabs are refused. Is a warning wanted?
5. **A used word on a line that names its slot is an input error**, as NOTES.md's open question
   says. I tried it, and the message is clear. It does no harm, but the question is still open.
