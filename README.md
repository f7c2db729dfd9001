# crossfill
Fills small crossword grids with familiar words, for large-print puzzle books.

The editor's old C module, in old/, looks up words by letter pattern and fills slots in reading
order. This command keeps its lookup, but narrows the crossing slots after each choice and fills
the tightest one next. It runs both searches, takes the better fill, and *polishes* it: it searches
again without the least familiar words, until the lowest rating can't rise or the budget is spent.
Last it *refines* it, by searching for the most familiar fill of all, so that one obscure word that
can't be avoided doesn't let others in. Fills are compared by their ratings from the lowest up, so
30, 60, 60 is more familiar than 30, 35, 95.

## Running it
It needs a C compiler. Keep the folder out/crossfill.foreign beside the program.

    stet release -o out/crossfill
    out/crossfill sample/grid.txt sample/words.txt --theme sample/theme.txt

```text
I C E # # # #
T O L L # # #
S W E E T # #
# S C A R F #
# # T R E A T
# # # N A M E
# # # # D E N

    Across  Rating        Down   Rating
 1  ICE         90     1  ITS        90
 4  TOLL        90     2  COWS       80
 6  SWEET    theme     3  ELECT      90
 8  SCARF       90     5  LEARN      90
10  TREAT    theme     7  TREAD      70
12  NAME        90     9  FAME       90
13  DEN         90    11  TEN        90

The least familiar word is rated 70. No fill is more familiar.

Search               Result  Lowest  Average  Words tried  Seconds
Old: reading order   filled      70     87.5        3,292    0.000
New: tightest first  filled      70     87.5           12    0.000
Polishing            filled      70     87.5            0    0.000
Refining             filled      70     87.5            0    0.000
```
Lowest and Average are the ratings of each search's fill, without the theme. A word is *tried* each
time it's written into a slot. The new search does more work for each, so the time is shown too.
The `Refining` row has the printed fill. If refining runs out of tries, the line below the fill
suggests a larger budget, and says so if the lowest rating is already settled.

| Input | Form |
|-|-|
| The grid | A line for each row, with `.` for a white square and `#` for a black one |
| The word list | Lines such as `APPLE;90`, rated from 0 (obscure) to 100 (known to all) |
| `--theme FILE` | Lines such as `6A sweet` or `3D ice cream`, by the grid's usual clue numbers, or loose words such as `toast` |
| `--used FILE` | The words that the book has already used, one on each line. They stay out of the grid |
| `--pick N` | Place exactly N of the loose words. The default is all of them that aren't used |
| `--min-rating N` | Use no listed word that's rated below N. The default is 0 |
| `--budget N` | How many words each search may try. Refining gets a tenth, rounded up. The default is 1,000,000 |
| `--no-table` | Leave out the table of searches, whose seconds vary, so that reports can be compared |

| Exit code | Meaning |
|-|-|
| 0 | The grid was filled |
| 1 | The grid cannot be filled from these words |
| 2 | An option or a file is wrong |
| 3 | The budget ran out, and a fill may still exist |
| 4 | The output couldn't be written |

The sample takes a few milliseconds. The budget limits tries and not time, and a try costs more with
a longer list. With test/large.py's 500,000 made-up words and the default budget, its 15 by 15 grid
took 55 seconds, 6 of them refining, and a 7 by 7 with no black squares took 45. On a grid as large
as the first, refining seldom finishes, so obscure words that could be avoided may be left.

## Loose words
A theme line that doesn't begin with a digit is a *loose* word, and the program finds a slot for it.
With `--pick`, it also chooses which ones to use. A placed word is a theme entry like any other, and
one that isn't placed may still be filler. Those that aren't in the grid are listed below the
entries, as in `Left out: JAM, ICECREAM.`

    printf '%s\n' toast egg jam tea milk bacon honey oats roll ham juice cream > breakfast.txt
    out/crossfill sample/grid.txt sample/words.txt --theme breakfast.txt --pick 3

Polishing and refining may move the loose words and pick others, and what's said about a fill or an
impossible grid is true of every placement. Each search has one budget for all the placements, and
writing a loose word into a slot is a try. The old filler is given one placement after another.

That example takes a fraction of a second. Picking 6 of 40 words for a 13 by 13 took 11 seconds with
the sample's list, and on another grid 85 seconds and 82 MB with 500,000 words. With a list that
long, placing a loose word can take a few milliseconds. So if placement after placement fails at
once, the default budget can last half an hour, and it's best to try the grid with `--pick 0` first.
Memory doesn't grow with the number of placements, but placing hundreds of words takes gigabytes.

## Used words
To keep a book from repeating itself, add each finished puzzle's entries to a file, one word or
phrase on each line, and give that file as `--used`. The program never writes to it. Blank lines and
lines that start with # are skipped, and the file may be empty, repeat a word or have unlisted ones.

    printf '%s\n' '# Puzzle 1' elect dream 'ice cream' > used.txt
    out/crossfill sample/grid.txt sample/words.txt --theme sample/theme.txt --used used.txt

A used word stays out of the grid whatever its rating, but only in the same spelling, so TEN doesn't
keep out TENS. All the searches do without the used words, and so do the fills that the line below a
fill speaks of. If there's none, the report says `This grid cannot be filled from the unused words.`

A loose word that's used is passed over, and is listed as left out. `--pick` chooses among the
others. A used word on a theme line that names its slot, such as `6A sweet`, is an input error.

## What you can rely on
The proofs are about runs that end normally. If a check below fails, the program stops with exit
code 101 and prints no report.

**Proved**
- The slots are exactly the grid's runs of two or more white squares, numbered in reading order. So
  every run of letters in a finished grid is one of the entries that are checked.
- Each theme line that names a slot has its word spelled out there. The grid has no other letters,
  and its black squares are those of the grid file. Every other line's word is a loose one, none
  repeats a theme word, and the number to place is `--pick`, or else all that aren't used.
- The used words are just those on the lines of the `--used` file, and there are none without it.
  No named entry is one of them, and the loose words that may be placed are just those that aren't.
- The searches are given the puzzle from those files, and just the words of the list file that
  aren't used and whose last rating meets `--min-rating`, each of them once. What's said below about
  fills and placements is about those that do without the used words.
- The report begins "This grid cannot be filled", or the exit code is 1, only when no placement has
  a legal fill. So a spent budget can't be taken for that. This doesn't trust the C code: its
  lookups are compared with a plain scan of the list before that verdict is given.
- The report begins "The search budget ran out", or the exit code is 3, only when neither search
  found a fill and the new one spent all of its budget.
- If either search found a fill, the report begins with the refined fill's grid, square for square,
  and the exit code is 0, unless the output couldn't be written. Only that and `--help` exit with 0.
- The sentence below a fill gives its lowest rating. It says "No fill is more familiar" or "No fill
  has a higher lowest rating" only when that's so of every placement, and suggests a larger budget
  only when refining spent all of its own. The C code's lookups are compared with a plain scan
  before either is said.
- The new search and the polishing never count more tries than the budget, nor refining more than a
  tenth of it, rounded up, however many placements there are.

**Checked on every run**

It's proved that these checks ensure what they say and that nothing skips them, but not that the
searches always pass them.
- Every entry is its slot's named word, a loose word or one from the list, and none appears twice.
  Exactly as many loose words are placed as were asked for, and named entries and black squares are
  where they were. From that it's proved that no entry is a used word.
- Each round of polishing uses no word below the rating that it asked for, and refining's fill has
  the ratings that it counted on. From those it's proved that the printed fill is at least as
  familiar as the polished fill and both first fills, and that the polished fill is only replaced by
  a more familiar one.
- The old filler reports no more tries than what's left of its budget, and all of that if it says
  that it ran out.

**Only tested**
- Reading the options, splitting a file into lines, telling comments from content and loose words
  from named ones, and making a word, a rating or a slot's name out of one line. What's proved about
  the files rests on these.
- That good files are accepted, that too many loose words or too large a `--pick` are refused, and
  the messages for bad input.
- How an impossible grid's verdict names the words that it was tried with, the line that suggests a
  smaller `--pick`, and the `Left out` line. The words that are chosen for that are proved to be
  just the loose ones, used or not, that aren't entries.
- The two tables in the report. Each entry's number, word and rating are proved to be in the cells
  that are made for the first. In those for the second, it's proved that each of the first two
  searches has "no fill" or "out of budget" just when it ended that way. The other rows, the
  figures, the layout and `--no-table` are only tested.
- That the search finds a fill when there is one and the budget allows, that it takes the tightest
  slot and the most familiar word first, and that it counts every try.
- That refining counts every try, and prints the most familiar fill that it found if its budget
  runs out. That the new search's first fill wins a tie with the old one's.
- That the old filler is given every placement in turn, and that its row adds up their tries.
- All of the C code, including a "no fill" in its row of the table. It runs in a sandbox.
  test/memory.sh runs it and its glue under AddressSanitizer, UBSan and Valgrind, and makes each
  allocation of a small job fail in turn.

The tests compare all four searches and the whole output with a model, on grids of up to 12 white
squares and up to three theme entries, which may go down or cross. Grids of up to 9 also get up to
five loose words, with and without a used file. The model tries every placement and every lettering
of the grid, and has a plain version of each search. Puzzles of up to 7 by 7, with all 26 letters
and a planted fill, have to be filled. test/large.py checks the printed grid and entries of larger
ones.
