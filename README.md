# crossfill
crossfill fills small crossword grids with familiar words, for the editor of a large-print puzzle
book. You give it a grid, a list of words that are rated by how well known they are, and any theme
words. It prints the most familiar fill that it can find, and tells you whether a better one could
exist. It also shows how its search compares with the editor's old C filler, which is in old/.

## Filling a grid
You need Stet and a C compiler. Run these commands in this folder to build the program and fill the
sample grid. If you move the program, keep the folder out/crossfill.foreign beside it.

    stet release -o out/crossfill
    out/crossfill sample/grid.txt sample/words.txt --theme sample/theme.txt --no-table

The second command prints this report.

```text
I C E # # # #
T O L L # # #
S W E E T # #
# S C A R F #
# # T R E A T
# # # N A M E
# # # # D E N

    Across  Rating        Down   Rating
 1  ICE         90     1  ITS        90
 4  TOLL        90     2  COWS       80
 6  SWEET    theme     3  ELECT      90
 8  SCARF       90     5  LEARN      90
10  TREAT    theme     7  TREAD      70
12  NAME        90     9  FAME       90
13  DEN         90    11  TEN        90

The least familiar word is rated 70. No fill is more familiar.
```

The place for an entry is called a *slot*, and the entries that aren't theme words are *filler*. Two
fills are compared by their filler's ratings from the lowest up, and the first difference decides.
So 30, 60, 60 is *more familiar* than 30, 35, 95.

The program has a *budget* of words that it may try. If that runs out before it has ruled out a
better fill, the last line suggests a larger one, and says so if the lowest rating can't rise.

## Files and options
The first argument is the grid. It has a line for each row, with `.` for a white square and `#` for
a black one. The second is the word list. It has lines such as `APPLE;90`, with ratings from 0 for
an obscure word to 100 for one that everyone knows.

| Option | What it does |
|-|-|
| `--theme FILE` | It gives the theme words. A line such as `6A sweet` or `3D ice cream` names a slot by its usual clue number, and a line such as `toast` is a loose word. |
| `--pick N` | It places exactly N of the loose words. The default is all of them that aren't used. |
| `--used FILE` | It keeps out the words that the book has already used. |
| `--min-rating N` | It keeps out the listed words that are rated below N. The default is 0. |
| `--budget N` | It sets how many words each search may try. The default is 1,000,000. |
| `--no-table` | It leaves out the table of searches, whose seconds vary, so that reports can be compared. |

Words are read in either case, and without their spaces, hyphens and apostrophes. Blank lines and
lines that start with # are skipped in every file but the grid. Files may be joined end to end, even
if each begins with a byte-order mark.

| Exit code | What it means |
|-|-|
| 0 | The grid was filled. |
| 1 | The grid cannot be filled from these words. |
| 2 | An option or a file is wrong. |
| 3 | The budget ran out, and a fill may still exist. |
| 4 | The output couldn't be written. |

### Loose words
A theme line that doesn't begin with a digit is a *loose* word, and the program finds it a slot that
no line names. With `--pick`, it also chooses which of the loose words to use. One way to choose
them and give them slots is called a *placement*.

    printf '%s\n' toast egg jam tea milk bacon honey oats roll ham juice cream > breakfast.txt
    out/crossfill sample/grid.txt sample/words.txt --theme breakfast.txt --pick 3

A placed word is a theme entry like any other. One that isn't placed may still be filler, with its
rating from the list. Those that aren't in the grid at all are listed below the entries, as in
`Left out: JAM, ICECREAM.` What the report says about a fill or an impossible grid is true of every
placement.

### Used words
To keep a book from repeating itself, add each finished puzzle's entries to a file, one word or
phrase on each line, and give that file as `--used`. The program never writes to it. The file may be
empty, repeat a word or have words that aren't in the list.

    printf '%s\n' '# Puzzle 1' elect dream 'ice cream' > used.txt
    out/crossfill sample/grid.txt sample/words.txt --theme sample/theme.txt --used used.txt

A used word stays out of the grid whatever its rating. All the searches do without the used words,
and so do the fills that the report speaks of. If there's no such fill, it says `This grid cannot be
filled from the unused words.` A loose word that's used is passed over and listed as left out, and
`--pick` chooses among the others.

## The table of searches
Without `--no-table`, the report ends with a table that has a row for each search that was run.

1. **The old filler** looks up words by letter pattern, and fills the slots in reading order. It's
   given one placement after another, in the order of the theme file.
2. **The new search** uses the same lookup, but narrows the crossing slots after each choice, and
   fills the tightest one next. A slot counts as tighter each time a word has to be taken back from
   it, so a hard corner is settled before the rest is tried again.
3. **Polishing** takes the better of those two fills, and searches again without its least familiar
   words, until the lowest rating can't rise or the budget is spent.
4. **Refining** searches for the most familiar fill of all, so that one obscure word that can't be
   avoided doesn't let others in. Its row has the fill that's printed.

Polishing and refining may move the loose words and pick others. Each search has one budget for all
the placements, and refining's is a tenth of `--budget`, rounded up.

The columns Lowest and Average give the ratings of each search's filler. A word is *tried* each time
it's written into a slot, even if it's a loose word. The new search does more work for each try, so
the table shows the time too.

## Limits
**No search settles every puzzle.** If the budget runs out, a fill may still exist. Unless the
report says "No fill is more familiar", a better one may exist.

**Puzzles of a book's size take seconds at most.** The sample takes a few milliseconds. With its
list, 2,150 random puzzles of 9 to 11 squares a side, most with two named words, all got a verdict
within 2,000 tries. Half took under 0.2 seconds, and the slowest took 7. Refining ran out of budget
on 8 of the 1,230 or so that could be filled.

**The budget limits tries and not time,** and a try costs more with a longer list. With
test/large.py's 500,000 made-up words and the default budget, its 15 by 15 grid took 65 seconds, 10
of them refining, and a 7 by 7 with no black squares ran out of budget after 45. On a grid as large
as the first, polishing and refining seldom finish, so obscure words that could be avoided may be
left.

**Five or more loose words can have too many placements to go through.** The breakfast example takes
a fraction of a second, as do most themes for grids of up to 11 by 11. But of 60 random themes of up
to 40 words, the slowest took half a minute, and refining ran out of budget on 5. Picking 6 of 40
for a 13 by 13 took a minute with 500,000 words. Memory doesn't grow with the number of placements,
but placing hundreds of words takes gigabytes.

**A hopeless grid with loose words can run for more than an hour.** With 500,000 words, placing a
loose word can take a few milliseconds, so the default budget lasts that long if placement after
placement fails at once. It's best to try the grid with `--pick 0` first. A grid that fails that way
may still fill with its theme, since a loose word can go where no listed word fits.

**Words are told apart only by their letters.** A word that's listed twice takes its last rating, so
`SHE'LL;40` after `SHELL;90` rates SHELL 40. A used word keeps out only the same spelling, so TEN
doesn't keep out TENS. Several words on one line of the used file are one phrase, so `dog cat` keeps
out DOGCAT, and neither DOG nor CAT.

**A named theme word can't be a used word.** If the book has used SWEET, the theme line `6A sweet`
is an input error.

## What you can rely on
In this section, a fill has to do without the used words and the listed words below `--min-rating`.

### Proved
The compiler proves these statements for every run that ends normally. They start from the lines of
your files, because reading a single line is only tested. Those about budgets go by each search's
own count of its tries, and the counting is only tested too.
- The slots are exactly the grid's runs of two or more white squares, numbered in reading order. So
  every run of letters in a finished grid is checked as an entry.
- The searches start from your grid, with each named theme word in its slot and no other letters.
- Every other theme line is a loose word, and none of those repeats a theme word. A loose word may
  be placed unless it's used. The number to place is `--pick`, or else all that aren't used.
- The used words are just those in the `--used` file, one word or phrase to a line.
- The searches get every listed word that isn't used and meets `--min-rating`, and no other. A word
  that's listed twice has its last rating.
- "This grid cannot be filled" and exit code 1 come only when no placement has a fill, and never
  just because the budget ran out.
- "The search budget ran out" and exit code 3 come only when neither search found a fill, and the
  new one spent all of its budget.
- If either search found a fill, the report begins with the refined fill's grid, square for square,
  and the exit code is 0 or 4. Only a printed fill and `--help` exit with 0.
- The line below a fill gives its lowest rating. It says "No fill is more familiar" or "No fill has
  a higher lowest rating" only when that's so of every placement. It suggests a larger budget only
  when refining spent all of its own.
- None of those verdicts trusts the C code. Before the report rules out a fill, or a better one, the
  C lookups that it rests on are compared with a plain scan of the list.
- The new search and polishing each keep within the budget, and refining within a tenth of it,
  rounded up, however many placements there are.

### Checked on every run
If one of these checks fails, the program stops with exit code 101 and prints no report. It's proved
that no report breaks these rules, but not that the searches always pass the checks.
- Every entry is a theme word or comes from the list, and none appears twice.
- No entry is a used word.
- Named theme words and black squares are where you put them, and exactly as many loose words are
  placed as you asked for.
- The printed fill is at least as familiar as the fill in any row of the table. Refining replaces
  the polished fill only with a more familiar one.
- The old filler reports no more tries than its budget, and all of it if it says that it ran out.

### Only tested
- Tests cover reading the options, splitting a file into lines and skipping byte-order marks. They
  also cover reading each line: whether it's a comment, which word and rating it has, and which slot
  it names.
- They check that good input is accepted, that too many loose words or too large a `--pick` are
  refused, and that bad input gets the right message. They check that exit code 4 comes only when
  the output couldn't be written.
- They check the words that follow "This grid cannot be filled", and the advice about `--pick`.
- They check how the list of entries and the `Left out` line are printed. The right numbers, words
  and ratings are proved to be gathered for them.
- They check the table of searches, and `--no-table`. It's only proved that the table's first two
  rows are given "no fill" or "out of budget" just when that search ended that way.
- They check that the new search finds a fill when there is one and the budget allows, that it takes
  the tightest slot and the most familiar word first, and that its fill wins a tie with the old
  filler's.
- They check that book-sized puzzles are settled in few tries, whatever the order of the loose
  words, and that refining nearly always finishes on those with named words.
- They check that refining prints the most familiar fill that it found, if its budget runs out.
- They check that the old filler is given every placement in turn, apart from those that it would
  give up without a try, and that its row adds up their tries.
- All of the C code is only tested, including a "no fill" in its row of the table. It runs in a
  sandbox. test/memory.sh runs it and its glue under AddressSanitizer, UBSan and Valgrind, and makes
  each allocation of a small job fail in turn.

The tests compare all four searches and the whole output with a model, on grids of up to 12 white
squares and up to three theme entries, which may go down or cross. Grids of up to 9 also get up to
five loose words, with and without a used file. The model tries every placement and every lettering
of the grid, and has a plain version of each search. Puzzles of up to 7 by 7, with all 26 letters
and a planted fill, have to be filled. test/large.py checks the printed grid and entries of larger
ones. test/book.py runs 1,000 random puzzles of 9 to 11 squares a side with the sample's list, and
180 orders of loose words.

To check all of this yourself, run `stet prove --thorough` and `stet test --thorough --scripts`.
