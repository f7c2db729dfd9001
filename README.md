# crossfill
Fills small crossword grids with familiar words, for large-print puzzle books.

The editor's old C module, in old/, looks up words by letter pattern and fills slots in reading
order. This command keeps its lookup, but narrows the crossing slots after each choice and fills
the tightest one next. A slot counts as tighter each time a word has to be taken back from it, so a
hard corner is settled before the rest is tried again.

It runs both searches, takes the better fill, and *polishes* it: it searches again without the least
familiar words, until the lowest rating can't rise or the budget is spent. Last it *refines* it, by
searching for the most familiar fill of all, so that one obscure word that can't be avoided doesn't
let others in. Fills are compared by their ratings from the lowest up, so 30, 60, 60 is more
familiar than 30, 35, 95.

## Running it
It needs a C compiler. Keep the folder out/crossfill.foreign beside the program.

    stet release -o out/crossfill
    out/crossfill sample/grid.txt sample/words.txt --theme sample/theme.txt

```text
I C E # # # #
T O L L # # #
S W E E T # #
# S C A R F #
# # T R E A T
# # # N A M E
# # # # D E N

    Across  Rating        Down   Rating
 1  ICE         90     1  ITS        90
 4  TOLL        90     2  COWS       80
 6  SWEET    theme     3  ELECT      90
 8  SCARF       90     5  LEARN      90
10  TREAT    theme     7  TREAD      70
12  NAME        90     9  FAME       90
13  DEN         90    11  TEN        90

The least familiar word is rated 70. No fill is more familiar.

Search               Result  Lowest  Average  Words tried  Seconds
Old: reading order   filled      70     87.5        3,292    0.000
New: tightest first  filled      70     87.5           12    0.000
Polishing            filled      70     87.5            0    0.000
Refining             filled      70     87.5            0    0.000
```
Lowest and Average are the ratings of each search's fill, without the theme. A word is *tried* each
time it's written into a slot. The new search does more work for each, so the time is shown too.
The `Refining` row has the printed fill. If refining runs out of tries, the line below the fill
suggests a larger budget, and says so if the lowest rating is already settled.

| Input | Form |
|-|-|
| The grid | A line for each row, with `.` for a white square and `#` for a black one |
| The word list | Lines such as `APPLE;90`, rated from 0 (obscure) to 100 (known to all) |
| `--theme FILE` | Lines such as `6A sweet` or `3D ice cream`, by the grid's usual clue numbers, or loose words such as `toast` |
| `--used FILE` | The words that the book has already used, one on each line. They stay out of the grid |
| `--pick N` | Place exactly N of the loose words. The default is all of them that aren't used |
| `--min-rating N` | Use no listed word that's rated below N. The default is 0 |
| `--budget N` | How many words each search may try. Refining gets a tenth, rounded up. The default is 1,000,000 |
| `--no-table` | Leave out the table of searches, whose seconds vary, so that reports can be compared |

| Exit code | Meaning |
|-|-|
| 0 | The grid was filled |
| 1 | The grid cannot be filled from these words |
| 2 | An option or a file is wrong |
| 3 | The budget ran out, and a fill may still exist |
| 4 | The output couldn't be written |

Words are read without their spaces, hyphens and apostrophes, and one that's listed twice takes its
last rating. So `SHE'LL;40` after `SHELL;90` rates SHELL 40. Files may be joined end to end, even if
each begins with a byte-order mark.

## How far the searches get
No search settles every puzzle. If the budget runs out, a fill may still exist, and unless the
report says "No fill is more familiar", a better one may.

The sample takes a few milliseconds. With its list, 2,150 random puzzles of 9 to 11 squares a side,
most with two named words, all got a verdict within 2,000 tries. Half took under 0.2 seconds, and
the slowest took 7. Refining ran out of budget on 8 of the 1,230 or so that could be filled.

The budget limits tries and not time, and a try costs more with a longer list. With test/large.py's
500,000 made-up words and the default budget, its 15 by 15 grid took 65 seconds, 10 of them
refining, and a 7 by 7 with no black squares ran out of budget after 45. On a grid as large as the
first, polishing and refining seldom finish, so obscure words that could be avoided may be left.

## Loose words
A theme line that doesn't begin with a digit is a *loose* word, and the program finds a slot for it.
With `--pick`, it also chooses which ones to use. A placed word is a theme entry like any other, and
one that isn't placed may still be filler. Those that aren't in the grid are listed below the
entries, as in `Left out: JAM, ICECREAM.`

    printf '%s\n' toast egg jam tea milk bacon honey oats roll ham juice cream > breakfast.txt
    out/crossfill sample/grid.txt sample/words.txt --theme breakfast.txt --pick 3

Polishing and refining may move the loose words and pick others, and what's said about a fill or an
impossible grid is true of every placement. Each search has one budget for all the placements, and
writing a loose word into a slot is a try. Slots that no listed word fits get their loose words
first, and then the longest words are placed, whatever their order in the file. Only the old filler
goes by that order, and it's given one placement after another.

That example takes a fraction of a second, as do most themes for grids of up to 11 by 11. But with
five or more words to place, there can be too many placements to go through. Of 60 random themes of
up to 40 words, the slowest took half a minute, and refining ran out of budget on 5. Picking 6 of 40
for a 13 by 13 took a minute with 500,000 words. With a list that long, placing a loose word can
take a few milliseconds. So if placement after placement fails at once, the default budget can last
more than an hour, and it's best to try the grid with `--pick 0` first. A grid that fails that way
may still fill with its theme, since a loose word can go where no listed word fits.

Memory doesn't grow with the number of placements, but placing hundreds of words takes gigabytes.

## Used words
To keep a book from repeating itself, add each finished puzzle's entries to a file, one word or
phrase on each line, and give that file as `--used`. The program never writes to it. Blank lines and
lines that start with # are skipped, and the file may be empty, repeat a word or have unlisted ones.
Several words on one line are one phrase, so `dog cat` keeps out DOGCAT, and neither DOG nor CAT.

    printf '%s\n' '# Puzzle 1' elect dream 'ice cream' > used.txt
    out/crossfill sample/grid.txt sample/words.txt --theme sample/theme.txt --used used.txt

A used word stays out of the grid whatever its rating, but only in the same spelling, so TEN doesn't
keep out TENS. All the searches do without the used words, and so do the fills that the line below a
fill speaks of. If there's none, the report says `This grid cannot be filled from the unused words.`

A loose word that's used is passed over, and is listed as left out. `--pick` chooses among the
others. A used word on a theme line that names its slot, such as `6A sweet`, is an input error.

## What you can rely on
Here a *placement* is one way to choose the loose words and give them slots. A fill has to do
without the used words and the listed words below `--min-rating`.

**Proved**

These hold for runs that end normally. They start from the lines of your files: reading a single
line is only tested. Those about budgets go by each search's own count of its tries, and the
counting is only tested too.
- The slots are exactly the grid's runs of two or more white squares, numbered in reading order. So
  every run of letters in a finished grid is checked as an entry.
- The searches start from your grid, with each named theme word in its slot and no other letters.
- Every other theme line is a loose word, and none of those repeats a theme word. A loose word may
  be placed unless it's used. The number to place is `--pick`, or else all that aren't used.
- The used words are just those in the `--used` file, one word or phrase to a line.
- The searches get every listed word that isn't used and meets `--min-rating`, and no other. A word
  that's listed twice has its last rating.
- "This grid cannot be filled" and exit code 1 come only when no placement has a fill, and never
  just because the budget ran out.
- "The search budget ran out" and exit code 3 come only when neither search found a fill, and the
  new one spent all of its budget.
- If either search found a fill, the report begins with the refined fill's grid, square for square,
  and the exit code is 0 or 4. Only a printed fill and `--help` exit with 0.
- The line below a fill gives its lowest rating. It says "No fill is more familiar" or "No fill has
  a higher lowest rating" only when that's so of every placement. It suggests a larger budget only
  when refining spent all of its own.
- None of those verdicts trusts the C code. Before the report rules out a fill, or a better one, the
  C lookups that it rests on are compared with a plain scan of the list.
- The new search and polishing each keep within the budget, and refining within a tenth of it,
  rounded up, however many placements there are.

**Checked on every run**

If one of these checks fails, the program stops with exit code 101 and prints no report. It's proved
that no report breaks these rules, but not that the searches always pass the checks.
- Every entry is a theme word or comes from the list, and none appears twice.
- No entry is a used word.
- Named theme words and black squares are where you put them, and exactly as many loose words are
  placed as you asked for.
- The printed fill is at least as familiar as the fill in any row of the table. Refining replaces
  the polished fill only with a more familiar one.
- The old filler reports no more tries than its budget, and all of it if it says that it ran out.

**Only tested**
- Reading the options, splitting a file into lines, skipping byte-order marks, and reading each
  line: whether it's a comment, which word and rating it has, and which slot it names.
- That good input is accepted, that too many loose words or too large a `--pick` are refused, and
  the messages for bad input. That exit code 4 comes only when the output couldn't be written.
- The words that follow "This grid cannot be filled", and the advice about `--pick`.
- Printing the list of entries and the `Left out` line. The right numbers, words and ratings are
  proved to be gathered for them.
- The table of searches, and `--no-table`. It's only proved that its first two rows are given "no
  fill" or "out of budget" just when that search ended that way.
- That the new search finds a fill when there is one and the budget allows, and that it takes the
  tightest slot and the most familiar word first. That its fill wins a tie with the old filler's.
- That book-sized puzzles are settled in few tries, whatever the order of the loose words, and that
  refining nearly always finishes on those with named words.
- That refining prints the most familiar fill that it found, if its budget runs out.
- That the old filler is given every placement in turn, apart from those that it would give up
  without a try, and that its row adds up their tries.
- All of the C code, including a "no fill" in its row of the table. It runs in a sandbox.
  test/memory.sh runs it and its glue under AddressSanitizer, UBSan and Valgrind, and makes each
  allocation of a small job fail in turn.

The tests compare all four searches and the whole output with a model, on grids of up to 12 white
squares and up to three theme entries, which may go down or cross. Grids of up to 9 also get up to
five loose words, with and without a used file. The model tries every placement and every lettering
of the grid, and has a plain version of each search. Puzzles of up to 7 by 7, with all 26 letters
and a planted fill, have to be filled. test/large.py checks the printed grid and entries of larger
ones. test/book.py runs 1,000 random puzzles of 9 to 11 squares a side with the sample's list, and
180 orders of loose words.
