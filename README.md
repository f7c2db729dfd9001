# crossfill
Fills small crossword grids with familiar words, for large-print puzzle books.

The editor's old C module, in old/, looks up words by letter pattern and fills slots in reading
order. This command keeps its lookup, but narrows the crossing slots after each choice and fills
the tightest one next. It runs both searches, takes the better fill, and *polishes* it: it searches
again without the least familiar words, until no better fill exists or the budget is spent.

## Running it
It needs a C compiler. Keep the folder out/crossfill.foreign beside the program.

    stet release -o out/crossfill
    out/crossfill sample/grid.txt sample/words.txt --theme sample/theme.txt

```text
I C E # # # #
T O L L # # #
S W E E T # #
# S C A R F #
# # T R E A T
# # # N A M E
# # # # D E N

    Across  Rating        Down   Rating
 1  ICE         90     1  ITS        90
 4  TOLL        90     2  COWS       80
 6  SWEET    theme     3  ELECT      90
 8  SCARF       90     5  LEARN      90
10  TREAT    theme     7  TREAD      70
12  NAME        90     9  FAME       90
13  DEN         90    11  TEN        90

The least familiar word is rated 70. No fill does better.

Search               Result  Lowest  Average  Words tried  Seconds
Old: reading order   filled      70     87.5        3,292    0.000
New: tightest first  filled      70     87.5           12    0.000
Polishing            filled      70     87.5            0    0.000
```
Lowest and Average are the ratings of each search's fill, without the theme. A word is *tried* each
time it's written into a slot. The new search does more work for each, so the time is shown too.

| Input | Form |
|-|-|
| The grid | A line for each row, with `.` for a white square and `#` for a black one |
| The word list | Lines such as `APPLE;90`, rated from 0 (obscure) to 100 (known to all) |
| `--theme FILE` | Lines such as `6A sweet` or `3D ice cream`, by the grid's usual clue numbers |
| `--min-rating N` | Use no listed word that's rated below N. The default is 0 |
| `--budget N` | How many words each of the three searches may try. The default is 1,000,000 |

| Exit code | Meaning |
|-|-|
| 0 | The grid was filled |
| 1 | The grid cannot be filled from these words |
| 2 | An option or a file is wrong |
| 3 | The budget ran out, and a fill may still exist |
| 4 | The output couldn't be written |

The sample takes a few milliseconds. With 500,000 made-up words and the default budget, a 15 by 15
grid took 10 seconds and 80 MB, and a 7 by 7 with no black squares took 17 seconds.

## What you can rely on
These are about the puzzle and the list as they were read, and the verdict before it's printed.

**Proved**
- When the verdict is that the grid cannot be filled, no legal fill exists. So a spent budget can't
  be taken for that. This doesn't trust the C code: its lookups are compared with a plain scan of
  the list before that verdict is given, and the program stops if they differ.
- When a fill is called the best, no legal fill has a higher lowest rating.
- The new search and the polishing never count more tries than the budget, and the new search says
  that the budget ran out only when all of it is spent.

**Checked on every run**
- Every entry is its slot's theme word or comes from the list, none appears twice, and theme letters
  and black squares are where they were. It's proved that the check ensures this and that no fill
  skips it. If either search made a fill that failed it, the program would stop.
- The old filler reports no more tries than the budget.

**Only tested**
- Reading the files, finding and numbering the slots, applying `--min-rating`, and the printed
  report and exit code.
- That the search finds a fill when there is one and the budget allows, that it takes the tightest
  slot first, and that polishing doesn't stop early or lower the lowest rating.
- All of the C code, including a "no fill" in its row of the table. It runs in a sandbox.

Both searches and the polishing are compared with a model that tries every lettering of tiny grids.
