// These tests run the real main, and the real C code, on a simulated machine.
import random
import server/scenarios { CommandResult, read_file, run_command, start_command, write_file }
import ./fixtures { ample_budget, frame, ring }
import ./model { Sample }
import ./model_report { expected_report }
import ./model_searches

// What's in a command's input files. One that's none isn't named on the command line.
data Files { grid: Text, list: Text, theme: Text? = none, used: Text? = none }

// The ring has just one fill with this theme, and none without it.
const cat_ring = Files {
  grid: ring,
  list: "\u{feff}cow;90\ntop;80\nten;65\nwin;50\n",
  theme: "1A cat\n",
}

const bare_ring = Files { ..cat_ring, theme: none }

fn with_tool(scene: fn()) { scenarios.run(main, autostart: false, scene) }

// Saves the files, and returns the arguments that name them.
fn Files.save(self) -> Text {
  write_file("grid.txt", @grid)
  write_file("list.txt", @list)
  var arguments = "grid.txt list.txt"
  if @theme is some(theme) {
    write_file("theme.txt", theme)
    arguments.add(" --theme theme.txt")
  }

  if @used is some(used) {
    write_file("used.txt", used)
    arguments.add(" --used used.txt")
  }

  arguments
}

// Runs the command on these files, inside `with_tool`. It must leave the used file as it was.
fn Files.run(self, options: Str = "") -> CommandResult {
  ran = run_command("{@save()} {options}")
  if @used is some(used) { expect read_file("used.txt") == used }
  ran
}

// This is `with_tool` for a test that needs just one run.
fn Files.expect_run(self, options: Str, expected: CommandResult) {
  with_tool(() => { expect @run(options) == expected })
}

fn filled(report: Str) -> CommandResult { CommandResult { stdout: report } }
fn impossible(report: Str) -> CommandResult { CommandResult { exit_code: 1, stdout: report } }
fn out_of_budget(report: Str) -> CommandResult { CommandResult { exit_code: 3, stdout: report } }

fn refusal(message: Str) -> CommandResult {
  CommandResult { exit_code: 2, stderr: "crossfill: {message}\n" }
}

test "a fill is printed with its entries and the comparison" with scenarios {
  expected = """
    C A T
    O # E
    W I N

       Across  Rating       Down  Rating
    1  CAT      theme    1  COW       90
    3  WIN         50    2  TEN       65

    The least familiar word is rated 50. No fill is more familiar.

    Search               Result  Lowest  Average  Words tried  Seconds
    Old: reading order   filled      50     68.3            4    0.000
    New: tightest first  filled      50     68.3            3    0.000
    Polishing            filled      50     68.3            0    0.000
    Refining             filled      50     68.3            0    0.000

    """
  cat_ring.expect_run("", filled(expected))
}

test "running out of budget isn't reported as an impossible grid" with scenarios {
  expected = """
    The search budget ran out. A fill may still exist, so try a larger --budget.

    Search               Result         Lowest  Average  Words tried  Seconds
    Old: reading order   out of budget       -        -            2    0.000
    New: tightest first  out of budget       -        -            2    0.000

    """
  cat_ring.expect_run("--budget 2", out_of_budget(expected))
}

test "--no-table leaves out the table and the blank line before it" with scenarios {
  with_tool(() => {
    expect cat_ring.run("--budget 0 --no-table") == out_of_budget(
      "The search budget ran out. A fill may still exist, so try a larger --budget.\n"
    )
    expect bare_ring.run("--no-table")
      == impossible("This grid cannot be filled from this word list.\n")
  })
}

test "a fill isn't called the best when polishing ran out of budget" with scenarios {
  with_tool(() => {
    files = Files { ..cat_ring, list: "cow;99\ncob;90\ncup;60\ntan;60\nwen;5\nben;10\npen;60" }
    expect files.run("--budget 5").stdout
      .contains("The least familiar word is rated 10. A larger --budget may do better.")
    expect files.run("--budget 6").stdout
      .contains("The least familiar word is rated 60. No fill is more familiar.")
  })
}

test "an impossible grid is reported with the words that it was tried with" with scenarios {
  with_tool(() => {
    plain = bare_ring.run()
    expect plain.exit_code == 1
    expect plain.stdout.starts_with("This grid cannot be filled from this word list.\n")

    strict = cat_ring.run("--min-rating 51")
    expect strict.exit_code == 1
    expect strict.stdout.starts_with(
      "This grid cannot be filled from the words rated 51 or higher.\n"
    )
  })
}

fn files_of(sample: Sample) -> Files {
  Files {
    grid: sample.grid_file(),
    list: sample.list_file(),
    theme: sample.theme_file(),
    used: sample.used.map(used => used.join("\n")),
  }
}

data Legal { grid: Text, lowest: Int, ratings: List<Int> }

// Runs the command on one of the model's puzzles, and expects all that the model says it prints.
// What it says about the grid is also compared with the fills that were found by trying them all.
fn run_against_model(sample: Sample, min_rating: Int, budget: Int) -> Text {
  files = files_of(sample)
  var options = "--min-rating {min_rating} --budget {budget}"
  if sample.pick < sample.unused().loose.size { options.add(" --pick {sample.pick}") }

  ran = files.run(options)
  expected = expected_report(sample, min_rating, budget)
  expect ran == CommandResult { stdout: expected.stdout, exit_code: expected.exit_code }
  expect files.run("{options} --no-table") == CommandResult { ..ran, stdout: expected.verdict }

  // One grid can be a fill of several placements, with different ratings.
  var fills = sample.unused().placements().flat_map(placed => {
    placed.all_fills()
      .map((grid, lowest) => Legal { grid, lowest, ratings: placed.sorted_ratings(grid) })
  })

  fills.retain(fill => fill.lowest >= min_rating)
  if ran.exit_code == 1 { expect fills.is_empty() }
  if ran.exit_code == 0 {
    grid = ran.stdout.lines()[..sample.rows.size].join("").replace(" ", "")
    printed = Legal { grid, lowest: expected.ratings.min() else 100, ratings: expected.ratings }
    expect fills.has(printed)

    rows = ran.stdout.lines()[..sample.rows.size].map(row => row.replace(" ", ""))
    expect not model.places(rows).any(place => sample.is_used(place.read(rows)))
    if ran.stdout.contains("No fill has a higher lowest rating") {
      expect printed.lowest == fills.map(fill => fill.lowest).max()
    }

    if ran.stdout.contains("No fill is more familiar") {
      expect not fills.any(other => model.beats(other.ratings, printed.ratings))
    }
  }

  ran.stdout
}

table Sighting    | text: Str {
  best_fill       | "No fill is more familiar."
  best_lowest     | "No fill has a higher lowest rating. A larger --budget may improve the other words."
  unfinished_fill | "A larger --budget may do better."
  only_theme      | "filled       -        -"
  impossible      | "cannot be filled from this word list."
  too_strict      | "cannot be filled from the words rated 40 or higher."
  out_of_budget   | "The search budget ran out."
}

// Runs the command against the model on each puzzle: with budgets that are ample, just enough, one
// too few and each of `more_budgets`, and then with a --min-rating. Each of `sightings` has to be
// in several reports for that to mean anything.
fn expect_model_reports(samples: [Sample], sightings: [Str], more_budgets: [Int] = []) {
  with_tool(() => {
    var reports = List<Text>()
    for sample in samples {
      just_enough = model_searches.search(sample.unused(), :tightest_first, 0, ample_budget).tries
      budgets: List<Int> = [ample_budget, just_enough, max(just_enough - 1, 0)]
      for budget in budgets + more_budgets { reports.push(run_against_model(sample, 0, budget)) }
      reports.push(run_against_model(sample, 40, ample_budget))
    }

    for text in sightings { expect reports.count(report => report.contains(text)) >= 5 }
  })
}

test "the output and the exit code are the model's, whatever the verdict" with scenarios {
  set_time_limit(120s)
  samples = List.filled_by(400, seed => Sample.from_seed(u64(seed)))
  expect_model_reports(samples, Sighting.all.map(sighting => sighting.text))
}

test "the output is the model's with loose words too, whatever the verdict" with scenarios {
  set_time_limit(120s)
  samples = List.filled_by(300, seed => Sample.with_loose_words(u64(seed)))
  others = ["Left out: ", "A smaller --pick", "works. Another --pick", "\nAnother --pick"]
  expect_model_reports(
    samples,
    Sighting.all.map(sighting => sighting.text) + others,
    more_budgets: [50],
  )
}

test "the output is the model's with used words too, whatever the verdict" with scenarios {
  set_time_limit(120s)
  samples = List.filled_by(400, seed => Sample.with_used_words(u64(seed)))
  expect_model_reports(samples, [
    Sighting.best_fill.text,
    Sighting.best_lowest.text,
    Sighting.unfinished_fill.text,
    Sighting.out_of_budget.text,
    "from the unused words.\n",
    "from the unused words rated 40 or higher.\n",
    "A smaller --pick",
  ])

  // The used words have to make a difference for this test to mean anything.
  var changed = 0, passed_over = 0
  for sample in samples {
    output = expected_report(sample, 0, ample_budget).stdout
    if not output.contains("least familiar") { continue }

    if output != expected_report(Sample { ..sample, used: none }, 0, ample_budget).stdout {
      changed += 1
    }

    if sample.loose.any(word => sample.is_used(word)) { passed_over += 1 }
  }

  expect changed >= 30 and passed_over >= 30
}

test "the output is the model's for any puzzle, rating and budget" (
  seed: u64,
  min_rating: Rating,
  budget: u8,
) with scenarios {
  with_tool(() => {
    _ = run_against_model(Sample.from_seed(seed), min_rating, budget)
    _ = run_against_model(Sample.with_loose_words(seed), min_rating, budget)
    _ = run_against_model(Sample.with_used_words(seed), min_rating, budget)
  })
}

test "bad input is reported with its file and line" with scenarios {
  with_tool(() => {
    expect Files { ..bare_ring, grid: "...\n..\n" }.run()
      == refusal("grid.txt, line 2: every row must be as wide as the first")
    expect Files { ..bare_ring, list: "...\n..\n" }.run()
      == refusal("list.txt, line 1: expected a word and a rating, as in APPLE;90")
    expect Files { ..cat_ring, theme: "9D cat" }.run()
      == refusal("theme.txt, line 1: the grid has no slot named 9D")
    expect run_command("grid.txt absent") == refusal("absent: no such file or folder")
    expect bare_ring.run("--min-rating 101").exit_code == 2
    expect bare_ring.run("--budget=-1").exit_code == 2
  })
}

test "lost output has an exit code of its own" with scenarios {
  with_tool(() => {
    process = start_command(bare_ring.save())
    process.close_output()
    expect process.wait_for_exit(1m) == 4
  })
}

test "a comment doesn't hide the rest of a file whose lines end in CR" with scenarios {
  mac_theme = Files {
    grid: ring,
    list: "cat;99\ncow;90\nten;65\nwin;50\n",
    theme: "# Pets\r1A cow\r",
  }

  mac_list = Files { grid: ring, list: "# Mine\rcat;99\rcow;90\rten;65\rwin;50\r" }
  with_tool(() => {
    expect mac_theme.run().stdout.starts_with("C O W\n")
    expect mac_list.run().stdout.starts_with("C A T\n")
  })
}

// These are all that Unicode says must end a line.
const line_ends: List<Text> = [
  "\n",
  "\r\n",
  "\r",
  "\u{b}",
  "\u{c}",
  "\u{85}",
  "\u{2028}",
  "\u{2029}",
]

fn with_comments(file: Str, edit rng: random.Rng) -> Text {
  file.lines().map(line => "{"# A note; 1A\n".repeat(rng.below(2))}{line}\n").join("")
}

// Returns a file that looks the same on the editor's screen.
fn resaved(file: Str, edit rng: random.Rng) -> Text {
  lines = file.lines().map(line => "{line}{line_ends[rng.below(line_ends.size)]}") + [""]
  lines.map(line => "{"\u{feff}".repeat(rng.below(3))}{line}").join("")
}

test "the output is the model's, whatever the files' comments, line ends and byte-order marks" (
  seed: u64,
) with scenarios {
  var rng = random.new(seed)
  sample = each(Sample.from_seed(seed), Sample.with_used_words(seed))
  plain = files_of(sample)
  files = Files {
    grid: resaved(plain.grid, edit rng),
    theme: plain.theme.map(theme => resaved(with_comments(theme, edit rng), edit rng)),
    list: resaved(with_comments(plain.list, edit rng), edit rng),
    used: plain.used.map(used => resaved(with_comments(used, edit rng), edit rng)),
  }

  expected = expected_report(sample, 0, 200)
  files.expect_run("--budget 200 --pick {sample.pick}", CommandResult {
    stdout: expected.stdout,
    exit_code: expected.exit_code,
  })
}

test "a bad line has the same number, whatever the line ends" with scenarios {
  files = Files { ..cat_ring, theme: "# Pets\n\n9D cat\n".replace("\n", each(line_ends)) }
  files.expect_run("", refusal("theme.txt, line 3: the grid has no slot named 9D"))
}

test "a second theme file doesn't silently replace the first" with scenarios {
  with_tool(() => {
    write_file("more", "3A win")
    expect cat_ring.run("--theme more") == refusal("--theme was given twice (see --help)")
  })
}

test "a fill is only called the best for its lowest rating until refining has finished"
    with scenarios {
  with_tool(() => {
    // TAN can't be avoided, so polishing keeps WEN, though CUP and PEN would do better.
    files = Files { ..cat_ring, list: "cow;99\ncup;90\ntan;5\nwen;5\npen;90" }
    cut_short = files.run("--budget 30").stdout
    expect cut_short.starts_with("C A T\nO # A\nW E N\n")
      and cut_short.contains(
        "rated 5. No fill has a higher lowest rating. A larger --budget may improve the other words.\n"
      )

    // A tenth of this, rounded up, is the four tries that refining needs.
    finished = files.run("--budget 31").stdout
    expect finished.starts_with("C A T\nU # A\nP E N\n")
    expect finished.contains("rated 5. No fill is more familiar.\n")
    expect finished.ends_with("""
      Polishing            filled       5     36.3            0    0.000
      Refining             filled       5     61.7            4    0.000

      """)
  })
}

test "one obscure word doesn't let the others in" with scenarios {
  list = """
    ANOA;40 ASSET;90 DELAY;90 EASE;90 ENS;40 ESTER;40 FAT;90 FIR;90 INRO;40 LEMON;90 NOD;90
    NODE;70 OARS;80 ONSET;70 RED;90 REDO;70 ROUND;90 SATIN;70 TARE;40 TARN;40 TELAE;40
    TIMER;90 USUAL;90 YES;90 YET;90 YOU;90
    """
  expected = """
    Y O U # # # #
    E A S E # # #
    T R U S T # #
    # S A T I N #
    # # L E M O N
    # # # R E D O
    # # # # R E D

        Across  Rating        Down   Rating
     1  YOU         90     1  YET        90
     4  EASE        90     2  OARS       80
     6  TRUST    theme     3  USUAL      90
     8  SATIN       70     5  ESTER      40
    10  LEMON       90     7  TIMER      90
    12  REDO        70     9  NODE       70
    13  RED         90    11  NOD        90

    The least familiar word is rated 40. No fill is more familiar.

    """
  files = Files {
    grid: "...####\n....###\n.....##\n#.....#\n##.....\n###....\n####...",
    list: list.words().list().join("\n"),
    theme: "6A TRUST",
  }

  files.expect_run("--no-table", filled(expected))
}

test "the second weakest word decides when the weakest is forced" with scenarios {
  expected = """
    C A T
    O # O
    B O Y

       Across  Rating       Down  Rating
    1  CAT      theme    1  COB       30
    3  BOY         60    2  TOY       60

    The least familiar word is rated 30. No fill is more familiar.

    """
  files = Files { grid: ring, list: "COB;30\nTEN;95\nBEN;35\nTOY;60\nBOY;60", theme: "1A CAT" }
  files.expect_run("--no-table", filled(expected))
}

test "the third weakest word decides when the two weakest tie" with scenarios {
  expected = """
    C A T
    O # O
    B O Y

       Across  Rating       Down  Rating
    1  CAT      theme    1  COB       30
    3  BOY         90    2  TOY       50

    The least familiar word is rated 30. No fill is more familiar.

    """
  files = Files { grid: ring, list: "COB;30\nTEN;80\nBIN;50\nTOY;50\nBOY;90", theme: "1A CAT" }
  files.expect_run("--no-table", filled(expected))
}

test "one point on the weakest word outweighs all the others" with scenarios {
  expected = """
    C A T
    O # O
    W A Y

       Across  Rating       Down  Rating
    1  CAT      theme    1  COW       50
    3  WAY         50    2  TOY       50

    The least familiar word is rated 50. No fill is more familiar.

    """
  files = Files {
    grid: ring,
    list: "COB;49\nTEN;100\nBIN;100\nCOW;50\nTOY;50\nWAY;50",
    theme: "1A CAT",
  }

  files.expect_run("--no-table", filled(expected))
}

test "a word isn't repeated to make a fill more familiar" with scenarios {
  expected = """
    T O T
    A # E
    P E N

       Across  Rating       Down  Rating
    1  TOT      theme    1  TAP       40
    3  PEN         80    2  TEN       90

    The least familiar word is rated 40. No fill is more familiar.

    """
  files = Files { grid: ring, list: "TEN;90\nNUN;90\nTAP;40\nNAP;70\nPEN;80", theme: "1A TOT" }
  files.expect_run("--no-table", filled(expected))
}

test "the polished fill is printed when another only ties with it" with scenarios {
  expected = """
    C A T
    O # E
    B I N

       Across  Rating       Down  Rating
    1  CAT      theme    1  COB       30
    3  BIN         50    2  TEN       80

    The least familiar word is rated 30. No fill is more familiar.

    """
  files = Files { grid: ring, list: "COB;30\nTEN;80\nBIN;50\nTOY;50\nBOY;80", theme: "1A CAT" }
  files.expect_run("--no-table", filled(expected))
}

test "a grid that's all theme has a Refining row, but no line about its ratings" with scenarios {
  expected = """
    C A T

       Across  Rating      Down  Rating
    1  CAT      theme

    Search               Result  Lowest  Average  Words tried  Seconds
    Old: reading order   filled       -        -            0    0.000
    New: tightest first  filled       -        -            0    0.000
    Polishing            filled       -        -            0    0.000
    Refining             filled       -        -            0    0.000

    """
  files = Files { grid: "...", list: "DOG;90", theme: "1A CAT" }
  files.expect_run("", filled(expected))
}

test "loose words that aren't entries are listed in the file's order" with scenarios {
  expected = """
    S A L T
    U # # E
    N O V A

       Across  Rating       Down  Rating
    1  SALT        90    1  SUN       90
    3  NOVA        70    2  TEA       80

    Left out: JAM, ICECREAM.

    The least familiar word is rated 70. No fill is more familiar.

    """
  files = Files {
    grid: frame,
    list: "SALT;90\nSUN;90\nNOVA;70\nTEA;80",
    theme: "jam\ntea\nice cream",
  }

  files.expect_run("--pick 0 --no-table", filled(expected))
}

test "a loose word goes where the fill is most familiar" with scenarios {
  expected = """
    S A L T
    U # # E
    N O V A

       Across  Rating       Down  Rating
    1  SALT        90    1  SUN       90
    3  NOVA        70    2  TEA    theme

    The least familiar word is rated 70. No fill is more familiar.

    """
  files = Files {
    grid: frame,
    list: "TARN;40\nALSO;90\nNEO;40\nSALT;90\nSUN;90\nNOVA;70\nSOS;60\nSODA;90",
    theme: "tea",
  }

  files.expect_run("--no-table", filled(expected))
}

test "a loose word may be mixed with named ones, and needn't meet --min-rating" with scenarios {
  expected = """
    S U E T
    U # # E
    N O V A

       Across  Rating       Down  Rating
    1  SUET     theme    1  SUN       90
    3  NOVA        70    2  TEA    theme

    The least familiar word is rated 70. No fill is more familiar.

    """
  files = Files {
    grid: frame,
    list: "SALT;90\nTEA;30\nSUN;90\nSOS;60\nSODA;90\nNOVA;70\nSTY;40\nYOGA;90",
    theme: "tea\n1A suet",
  }

  files.expect_run("--min-rating 50 --no-table", filled(expected))
}

test "--pick leaves out the words that don't work or fit nowhere" with scenarios {
  expected = """
    S A L T
    U # # E
    N O V A

       Across  Rating       Down  Rating
    1  SALT        90    1  SUN       90
    3  NOVA        70    2  TEA    theme

    Left out: JAM, ICECREAM.

    The least familiar word is rated 70. No fill is more familiar.

    """
  files = Files {
    grid: frame,
    list: "SALT;90\nSUN;90\nNOVA;70\nJOBS;80\nMAPS;90\nSOS;60",
    theme: "jam\nice cream\ntea",
  }

  files.expect_run("--pick 1 --no-table", filled(expected))
}

test "a loose word that isn't picked may be filler" with scenarios {
  expected = """
    S A L T
    U # # E
    N O V A

       Across  Rating       Down  Rating
    1  SALT        90    1  SUN       90
    3  NOVA        70    2  TEA    theme

    Left out: EGG.

    The least familiar word is rated 70. No fill is more familiar.

    """
  files = Files { grid: frame, list: "SALT;90\nSUN;90\nNOVA;70\nTEA;80", theme: "salt\ntea\negg" }
  files.expect_run("--pick 1 --no-table", filled(expected))
}

test "an impossible grid suggests a smaller --pick" with scenarios {
  expected = """
    This grid cannot be filled from this word list.
    No placement of the theme works. A smaller --pick may help.

    """
  files = Files { grid: frame, list: "SALT;90\nSUN;90\nNOVA;70\nTEA;80", theme: "milk\ntea" }
  files.expect_run("--no-table", impossible(expected))
}

test "placing a loose word is a try" with scenarios {
  expected = """
    The search budget ran out. A fill may still exist, so try a larger --budget.

    """
  files = Files { grid: "...\n###\n...", list: "DOG;90", theme: "tea\njam" }
  files.expect_run("--budget 1 --no-table", out_of_budget(expected))
}

test "a loose word that's left without a slot is refused" with scenarios {
  expected = refusal("theme.txt, line 2: there's no free slot of 3 squares left for JAM")
  files = Files { grid: frame, list: "SALT;90\nNOVA;70", theme: "tea\njam\n1D sun" }
  files.expect_run("--no-table", expected)
}

test "--pick can't ask for more words than can have slots" with scenarios {
  expected = refusal("--pick is 3, but only 2 loose words can have a slot")
  files = Files { grid: frame, list: "SALT;90\nNOVA;70", theme: "tea\njam\negg\ntoast" }
  files.expect_run("--pick 3 --no-table", expected)
}

test "without a theme, only --pick 0 is accepted" with scenarios {
  with_tool(() => {
    expect bare_ring.run("--pick 0") == bare_ring.run()
    expect bare_ring.run("--pick 1")
      == refusal("--pick is 1, but only 0 loose words can have a slot")
    expect bare_ring.run("--pick=-1").exit_code == 2
  })
}

test "words that clash in every placement make an impossible grid, not an input error"
    with scenarios {
  expected = """
    This grid cannot be filled from the words rated 5 or higher.
    No placement of the theme works. A smaller --pick may help.

    Search               Result   Lowest  Average  Words tried  Seconds
    Old: reading order   no fill       -        -            2    0.000
    New: tightest first  no fill       -        -            2    0.000

    """
  files = Files { grid: "...\n.##\n.##", list: "TEN;90", theme: "tea\njam" }
  files.expect_run("--min-rating 5", impossible(expected))
}

test "a used word stays out of the grid" with scenarios {
  expected = """
    C A T
    O # E
    B E N

       Across  Rating       Down  Rating
    1  CAT      theme    1  COB       30
    3  BEN         35    2  TEN       95

    The least familiar word is rated 30. No fill is more familiar.

    """
  files = Files {
    grid: ring,
    list: "COB;30\nTEN;95\nBEN;35\nTOY;60\nBOY;60\n",
    theme: "1A CAT\n",
    used: "TOY\n",
  }

  files.expect_run("--no-table", filled(expected))
}

test "the used file is spelled by the usual rules, and only the same spelling counts"
    with scenarios {
  expected = """
    S U E T
    U # # E
    N O V A

       Across  Rating       Down  Rating
    1  SUET     theme    1  SUN       90
    3  NOVA        70    2  TEA       80

    The least familiar word is rated 70. No fill is more familiar.

    """
  files = Files {
    grid: frame,
    list: "SALT;90\nSUN;90\nNOVA;70\nTEA;80\nSPY;20\nYOGA;90\nSOS;60\nSODA;90\nSPY;95\n",
    theme: "1A suet\n",
    used: "# Puzzle 1\n\ns-p y\nice cream\nteas\n# sun\nSpy\nsod\n",
  }

  files.expect_run("--no-table", filled(expected))
}

test "a used loose word is left out, in the theme file's order" with scenarios {
  expected = """
    S A L T
    O # # W
    S O L O

       Across  Rating       Down  Rating
    1  SALT        90    1  SOS       60
    3  SOLO        80    2  TWO    theme

    Left out: EGG, TEA, JAM.

    The least familiar word is rated 60. No fill is more familiar.

    """
  files = Files {
    grid: frame,
    list: "SALT;90\nSUN;90\nNOVA;70\nSOS;60\nSODA;90\nTEA;90\nTWO;50\nSOLO;80\n",
    theme: "egg\ntea\njam\ntwo\n",
    used: "tea\n",
  }

  files.expect_run("--pick 1 --no-table", filled(expected))
}

test "an empty used file keeps nothing out" with scenarios {
  expected = """
    C A T
    O # O
    B O Y

       Across  Rating       Down  Rating
    1  CAT      theme    1  COB       30
    3  BOY         60    2  TOY       60

    The least familiar word is rated 30. No fill is more familiar.

    """
  files = Files {
    grid: ring,
    list: "COB;30\nTEN;95\nBEN;35\nTOY;60\nBOY;60\n",
    theme: "1A CAT\n",
    used: "",
  }

  files.expect_run("--no-table", filled(expected))
}

test "an impossible grid is reported with the unused words" with scenarios {
  expected = """
    This grid cannot be filled from the unused words.

    """
  files = Files {
    grid: ring,
    list: "COB;30\nTEN;95\nBEN;35\nTOY;60\nBOY;60\n",
    theme: "1A CAT\n",
    used: "ten\nboy\n",
  }

  files.expect_run("--no-table", impossible(expected))
}

test "the unused words are reported with --min-rating and the advice about --pick" with scenarios {
  expected = """
    This grid cannot be filled from the unused words rated 50 or higher.
    No placement of the theme works. A smaller --pick may help.

    """
  files = Files {
    grid: frame,
    list: "SALT;90\nSUN;90\nNOVA;70\nSOS;40\nSODA;90\n",
    theme: "tea\n",
    used: "nova\n",
  }

  files.expect_run("--min-rating 50 --no-table", impossible(expected))
}

test "a used word stays out of a grid that has no theme" with scenarios {
  expected = """
    C A T

       Across  Rating      Down  Rating
    1  CAT         80

    The least familiar word is rated 80. No fill is more familiar.

    """
  files = Files { grid: "...", list: "DOG;90\nCAT;80\nEMU;40\n", used: "dog\n" }
  files.expect_run("--no-table", filled(expected))
}

test "a used line that isn't a word is reported with its file and line" with scenarios {
  expected = refusal("used.txt, line 3: a word must be made of the letters A to Z")
  used = "# Puzzle 1\ndog\nCAT;80\n".replace("\n", each(line_ends))
  files = Files { grid: "...", list: "DOG;90\nCAT;80\n", used }
  files.expect_run("--no-table", expected)
}

test "a used file has to be readable, and can't be replaced by a second" with scenarios {
  with_tool(() => {
    write_file("latin", [u8('a'), 0xe9])
    expect bare_ring.run("--used absent") == refusal("absent: no such file or folder")
    expect bare_ring.run("--used latin") == refusal("latin: it isn't UTF-8 text")
    expect bare_ring.run("--used absent --used latin")
      == refusal("--used was given twice (see --help)")
  })
}

test "a named entry that's used is an input error" with scenarios {
  expected = refusal("theme.txt, line 2: the book has already used CAT")
  files = Files { grid: "...", list: "DOG;90", theme: "# Pets\n1A cat", used: "Cat" }
  files.expect_run("--no-table", expected)
}

test "without --pick, just the unused loose words are placed" with scenarios {
  expected = """
    E M U

       Across  Rating      Down  Rating
    1  EMU      theme

    Left out: CAT, HORSE.

    """
  files = Files { grid: "...", list: "CAT;90", theme: "cat\nemu\nhorse", used: "horse\ncat" }
  files.expect_run("--no-table", filled(expected))
}

test "--pick can't ask for a used word" with scenarios {
  expected = refusal(
    "--pick is 2, but only 1 loose word can have a slot (the book has already used TEA, MILK)"
  )
  files = Files { grid: frame, list: "SALT;90", theme: "tea\njam\nmilk", used: "milk\ntea\nsalt" }
  files.expect_run("--pick 2", expected)
}

test "a smaller --pick isn't suggested when every word is used" with scenarios {
  expected = """
    This grid cannot be filled from the unused words.

    Search               Result   Lowest  Average  Words tried  Seconds
    Old: reading order   no fill       -        -            0    0.000
    New: tightest first  no fill       -        -            0    0.000

    """
  files = Files { grid: "...", list: "CAT;90\nDOG;90", theme: "cat", used: "cat\ndog" }
  files.expect_run("", impossible(expected))
}

test "files that begin with byte-order marks may be joined" with scenarios {
  expected = """
    E M U

       Across  Rating      Down  Rating
    1  EMU         40

    The least familiar word is rated 40. No fill is more familiar.

    """
  files = Files {
    grid: "...\n",
    list: "\u{feff}DOG;90\nCAT;80\n\u{feff}EMU;40\nYAK;30\n",
    used: "\u{feff}# Puzzle 1\ndog\n\u{feff}# Puzzle 2\n\u{feff}\u{feff}cat\n",
  }

  files.expect_run("--no-table", filled(expected))
}

test "a byte-order mark in the middle of a word is an input error" with scenarios {
  expected = refusal("used.txt, line 2: a word must be made of the letters A to Z")
  used = "\u{feff}# Puzzle 1\ndog\u{feff}cat\n"
  files = Files { grid: "...\n", list: "DOG;90\nCAT;80\nEMU;40\n", used }
  files.expect_run("--no-table", expected)
}

// Only --pick 2 fills these two slots, since the list has no word for either.
const two_slots = "...\n###\n...\n"

test "a smaller --pick isn't suggested when a larger one might work" with scenarios {
  expected = """
    This grid cannot be filled from this word list.
    No placement of the theme works. Another --pick may help.

    """
  files = Files { grid: two_slots, list: "SALT;90\n", theme: "tea\njam\n" }
  files.expect_run("--pick 1 --no-table", impossible(expected))
}

test "another --pick is suggested when the grid can't be filled without its theme" with scenarios {
  expected = """
    This grid cannot be filled from this word list.
    Another --pick may help.

    """
  files = Files { grid: two_slots, list: "SALT;90\n", theme: "tea\njam\n" }
  files.expect_run("--pick 0 --no-table", impossible(expected))
}

test "a smaller --pick is suggested when the other words are used or have no slot" with scenarios {
  expected = """
    This grid cannot be filled from the unused words.
    No placement of the theme works. A smaller --pick may help.

    """
  files = Files { grid: two_slots, list: "SALT;90\n", theme: "tea\njam\ntoast\n", used: "jam\n" }
  files.expect_run("--pick 1 --no-table", impossible(expected))
}

test "the advice on --pick never leads away from a pick that fills" with scenarios {
  set_time_limit(120s)
  with_tool(() => {
    var needs_larger = 0, needs_smaller = 0
    for seed in 0..300 {
      sample = Sample.with_used_words(u64(seed))
      files = files_of(sample)
      runs =
        List.filled_by(sample.loose.size + 1, pick => files.run("--min-rating 40 --pick {pick}"))
      for pick, ran in runs {
        if ran.exit_code != 1 { continue }

        suggests_any = ran.stdout.contains("Another --pick may help.")
        if runs[pick..].any(other => other.exit_code == 0) {
          expect suggests_any
          needs_larger += 1
        }

        if runs[..pick].any(other => other.exit_code == 0) {
          expect suggests_any or ran.stdout.contains("A smaller --pick may help.")
          needs_smaller += 1
        }

        // Nor does it lead to one that's refused.
        if suggests_any { expect runs[pick + 1].exit_code != 2 }
      }
    }

    // Both directions have to be needed for this test to mean anything.
    expect needs_larger >= 10 and needs_smaller >= 10
  })
}
