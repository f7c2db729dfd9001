# Reviews

## 2027-01-08, of commit 3ba9248
One bug, of speed. I saw no illegal fill, false verdict or panic in a search.

### What I tried
- About 60,000 random runs against a separate brute-force solver, on grids of up to 5 by 5. They
  mixed named, loose and used words, `--pick`, `--min-rating`, budgets from 0 up, ties, repeats,
  punctuation and line ends. Exit codes, verdicts, grids, entries and `Left out` lines all agreed.
  About two in five were input errors, which the solver also expected.
- Used files that were empty, cut short, not UTF-8, missing, a folder, a link or a pipe, and the
  word list, the grid and a report given as the used file. A full disk, and the largest budgets.
- A book of 40 puzzles on the sample grid, which had 560 different words in 560 entries.
- Grids of up to 15 by 15, lists of up to 500,000 words, and up to 1,000 loose words, in several
  orders. Placing 200 words took 420 MB, which is in line with README.md.

### Bug: an easy puzzle takes minutes, or isn't filled, if its loose words are in alphabetical order
Save this as grid.txt. It has four slots of seven squares, meant for the theme.

```text
...#.#...#...
.#.#.#.#.###.
.......#.....
.###.###.###.
.#...#.....#.
.#.###.######
...#.....#...
######.###.#.
.#.....#...#.
.###.###.###.
.....#.......
.###.#.#.#.#.
...#...#.#...
```

    printf '%s\n' BACON BAGEL BISCUIT BRAN BUN CHAI COCOA CREAM CREPE CUP DISH EGG FIG FORK FRUIT \
      GRANOLA GRITS HAM HASH HONEY JAM JELLY JUICE KIWI LATTE LOX MELON MILK MUFFINS MUG OATMEAL \
      OATS PANCAKE PEAR PLATE ROLL RYE SAUSAGE SCONE SPOON SUGAR SYRUP TEA TOAST TOASTER TRAY \
      WAFFLES YOLK > theme.txt
    tmp/main grid.txt sample/words.txt --theme theme.txt --pick 4

**The right answer** is a fill whose filler is all rated 90, within seconds. One has OATMEAL at 1D,
TOASTER at 8A, PANCAKE at 15D and GRANOLA at 21A. The sample list has no word of seven letters, so
all four picks have to go in those four slots, and only eight of the loose words are that long.
With those eight moved to the top of the file, the program gets 90 in 32 tries and 0.3 s.

**The program** says "The search budget ran out" and exits with 3, as it does with `--pick 6`. With
`--budget 100000000` it gets 90, after 131 s and 23,257,240 tries in the new search. Two other grids
of this kind, tried with the same words, showed it too: a 13 by 13 took 83 s at that budget, and an
11 by 11 took 201,461 tries, against 30 with the long words first. NOTES.md says that loose words
are placed in the file's order, but nothing warns the editor that the order can cost her the fill.
With five seven-letter words added to the list, the run above took 1.6 s.

### For the owner to decide
1. **One forced obscure word still lets others into a large grid** (README.md names this gap). With
   test/large.py's list, its CORNERED grid and no theme, the lowest ratings are 0, 24, 29, 31, 46
   and 50. Only the 0 is forced, in a slot that touches nothing: without that slot, every word is
   rated 97 or more. The report only says that a larger budget may improve the other words. Should
   the rest of such a grid be polished too?
2. **A hopeless grid with loose words can run for about half an hour** (README.md names this gap).
   I put a row of black squares and then `..#..########` below test/large.py's THIRTEEN. The
   list has only one two-letter word. With its BREAKFAST words, `--pick 6` and `--budget 20000`, the
   new search took 33 s to run out, which would be 27 minutes at the default. `--pick 0` says
   "cannot be filled" in a second. Is that wait acceptable?
3. **README.md's advice to try `--pick 0` first can mislead.** On the bug's grid, `--pick 0` says
   "This grid cannot be filled from this word list.", though `--pick 4` has a fill.
4. **Two words on one line of the used file keep out neither, with no warning.** With the grid
   `...`, the list `DOG;90` and `CAT;80`, and the used line `dog cat`, the fill is DOG. The line is
   the phrase DOGCAT, as the ticket has it, but a puzzle's entries pasted on one line would all be
   missed. Commas and tabs are refused. Is a warning wanted?
5. **A used word on a line that names its slot is an input error**, as NOTES.md's open question
   says. I tried it, and the message is clear. It does no harm, but the question is still open.

## 2027-01-08, a second review, of commit 1ad7e82
One bug, again of speed, but this one needs no loose words. I saw no false verdict, and no input
caused a panic. The program hasn't changed since the review above, so its bug and questions stand.

### What I tried
The first review checked answers on grids of up to 5 by 5, so I looked at the sizes that a book has.
- 120 random symmetric grids, from 7 by 7 to 11 by 11, with the sample list. Each was run as it is
  and with its rows and columns swapped, which can't change the verdict or the best ratings.
- About 2,800 more such pairs with two named words, and 1,900 with loose words, `--pick` and
  sometimes 400 used words, at smaller budgets. There the swapped run also had its theme file
  reversed if the words were loose. No pair's verdicts contradicted each other.
- Five of the puzzles that ran out of budget, with budgets of 100,000,000 and a separate solver.
- Themes of 50 to 200 loose words, a list of 2,000,000 words, a slot of 5,000 squares, and two grids
  in one file. I stopped three extreme runs after 60 to 100 s, still searching: the whole sample
  list as loose words with `--pick 6` and `--pick 14`, and a 21 by 21 with no black squares.
- Eighteen odd theme lines, odd numbers in the options, files joined or cut short, and the program
  run through a link, with no environment, with its output closed and without its C library.
- Interrupting and killing it during the old filler, which left nothing running. Killing the C
  library's process stopped the program with 101 and no report.

### Bug: an easy 11 by 11 with two named words isn't filled, even at 100 times the budget
Save this as grid.txt.

```text
###...##...
###...##...
#.....#....
...#....###
....#....##
.....#.....
##....#....
###....#...
....#.....#
...##...###
...##...###
```

    printf '%s\n' '9A TASTE' '19A TRIAL' > theme.txt
    tmp/main grid.txt sample/words.txt --theme theme.txt

**The right answer** is a fill, within seconds. Add the line `10D AERIE` to the theme, and the
program itself finds one in 46 tries and 0.1 s. AERIE is in the list, so that's a legal fill of the
puzzle above. Adding `16D NARES` or `25D SIREN` does as well. A short Python solver of mine filled
the puzzle, with no hint, in 130 tries and 0.06 s.

**The program** says "The search budget ran out. A fill may still exist, so try a larger --budget."
and exits with 3. With `--budget 100000000` it says the same, after 127 s. That's true, but the
editor who takes the advice waits minutes for nothing, and gives up on a puzzle that works.

It's rare: three of the 2,800 puzzles with named words ran out of the default budget. The second
got a fill after 2,843,624 tries, where my solver took 135. The third was still unsettled after
100,000,000 tries and 390 s, where my solver found in 156 that it has no fill.

It also happens with no theme at all, as on this 10 by 10 with the sample list.

```text
....##...#
....##....
....##....
#...#.....
###...#...
...#...###
.....#...#
....##....
....##....
#...##....
```

| Options | What the program did |
|-|-|
| `--min-rating 90` | Filled it in 2 s, with every word rated 90 |
| `--min-rating 80` | Ran out of budget after 19 s, though the fill above meets that rating |
| `--min-rating 80 --budget 100000000` | Filled it after 268 s. My solver took 151 tries and 0.06 s |

### For the owner to decide
1. **A word that's listed twice takes its last rating, even if the two lines are different words**
   (NOTES.md gives the rule). With `SHELL;90` and then `SHE'LL;40`, SHELL is rated 40, and with
   `--min-rating 50` the grid `.....` "cannot be filled". A sorted list can have many such pairs,
   as WELL and WE'LL. Should the higher rating win when the lines are spelled differently?
2. **"A smaller --pick may help" is also said when only a larger one can.** With two separate slots
   of three squares, an empty list and the loose words TEA and JAM, `--pick 1` gets that advice and
   `--pick 2` fills. It matters when the theme's slots are longer than any listed word. The ticket
   on loose words asked for this wording.
3. **Joining used files that each begin with a byte-order mark gives a puzzling error.** Each is
   accepted alone. After `cat one.txt two.txt > used.txt`, the second one's first line, which looks
   like `# Puzzle 1`, is refused with "a word must be made of the letters A to Z". The line is
   named, but nothing that's wrong with it can be seen. Should the mark be skipped on every line?
