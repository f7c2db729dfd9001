// These tests run the real main, and the real C code, on a simulated machine.
import random
import server/scenarios { CommandResult, read_file, run_command, start_command, write_file }
import ./model { Sample }
import ./model_report { expected_report }
import ./model_searches

fn with_tool(scene: fn()) {
  files: List<(Str, [u8])> = [
    ("ring", "...\n.#.\n...\n"),
    ("theme", "1A cat\n"),
    ("list", "\u{feff}cow;90\ntop;80\nten;65\nwin;50\n"),
  ]

  scenarios.run(main, autostart: false, files: files, scene)
}

test "a fill is printed with its entries and the comparison" with scenarios {
  expected = """
    C A T
    O # E
    W I N

       Across  Rating       Down  Rating
    1  CAT      theme    1  COW       90
    3  WIN         50    2  TEN       65

    The least familiar word is rated 50. No fill is more familiar.

    Search               Result  Lowest  Average  Words tried  Seconds
    Old: reading order   filled      50     68.3            4    0.000
    New: tightest first  filled      50     68.3            3    0.000
    Polishing            filled      50     68.3            0    0.000
    Refining             filled      50     68.3            0    0.000

    """
  with_tool(() => {
    expect run_command("ring list --theme theme") == CommandResult { stdout: expected }
  })
}

test "running out of budget isn't reported as an impossible grid" with scenarios {
  expected = """
    The search budget ran out. A fill may still exist, so try a larger --budget.

    Search               Result         Lowest  Average  Words tried  Seconds
    Old: reading order   out of budget       -        -            2    0.000
    New: tightest first  out of budget       -        -            2    0.000

    """
  with_tool(() => {
    expect run_command("ring list --theme theme --budget 2")
      == CommandResult { exit_code: 3, stdout: expected }
  })
}

test "--no-table leaves out the table and the blank line before it" with scenarios {
  with_tool(() => {
    expect run_command("ring list --theme theme --budget 0 --no-table") == CommandResult {
      exit_code: 3,
      stdout: "The search budget ran out. A fill may still exist, so try a larger --budget.\n",
    }

    expect run_command("ring list --no-table")
      == CommandResult { exit_code: 1, stdout: "This grid cannot be filled from this word list.\n" }
  })
}

test "a fill isn't called the best when polishing ran out of budget" with scenarios {
  with_tool(() => {
    write_file("choices", "cow;99\ncob;90\ncup;60\ntan;60\nwen;5\nben;10\npen;60")
    expect run_command("ring choices --theme theme --budget 5").stdout
      .contains("The least familiar word is rated 10. A larger --budget may do better.")
    expect run_command("ring choices --theme theme --budget 6").stdout
      .contains("The least familiar word is rated 60. No fill is more familiar.")
  })
}

test "an impossible grid is reported with the words that it was tried with" with scenarios {
  with_tool(() => {
    plain = run_command("ring list")
    expect plain.exit_code == 1
    expect plain.stdout.starts_with("This grid cannot be filled from this word list.\n")

    strict = run_command("ring list --theme theme --min-rating 51")
    expect strict.exit_code == 1
    expect strict.stdout.starts_with(
      "This grid cannot be filled from the words rated 51 or higher.\n"
    )
  })
}

data Legal { grid: Text, lowest: Int, ratings: List<Int> }

// Runs the command on one of the model's puzzles, and expects all that the model says it prints.
// What it says about the grid is also compared with the fills that were found by trying them all.
fn run_against_model(sample: Sample, min_rating: Int, budget: Int) -> Text {
  write_file("grid", sample.grid_file())
  write_file("theme", sample.theme_file())
  write_file("list", sample.list_file())
  var command = "grid list --theme theme --min-rating {min_rating} --budget {budget}"
  if sample.pick < sample.unused().loose.size { command.add(" --pick {sample.pick}") }
  if sample.used is some(used) {
    write_file("used", used.join("\n"))
    command.add(" --used used")
  }

  ran = run_command(command)
  expected = expected_report(sample, min_rating, budget)
  expect ran == CommandResult { stdout: expected.stdout, exit_code: expected.exit_code }
  expect run_command("{command} --no-table") == CommandResult { ..ran, stdout: expected.verdict }

  // One grid can be a fill of several placements, with different ratings.
  var fills = sample.unused().placements().flat_map(placed => {
    placed.all_fills()
      .map((grid, lowest) => Legal { grid, lowest, ratings: placed.sorted_ratings(grid) })
  })

  fills.retain(fill => fill.lowest >= min_rating)
  if ran.exit_code == 1 { expect fills.is_empty() }
  if ran.exit_code == 0 {
    grid = ran.stdout.lines()[..sample.rows.size].join("").replace(" ", "")
    printed = Legal { grid, lowest: expected.ratings.min() else 100, ratings: expected.ratings }
    expect fills.has(printed)

    rows = ran.stdout.lines()[..sample.rows.size].map(row => row.replace(" ", ""))
    expect not model.places(rows).any(place => sample.is_used(place.read(rows)))
    if ran.stdout.contains("No fill has a higher lowest rating") {
      expect printed.lowest == fills.map(fill => fill.lowest).max()
    }

    if ran.stdout.contains("No fill is more familiar") {
      expect not fills.any(other => model.beats(other.ratings, printed.ratings))
    }
  }

  ran.stdout
}

table Sighting    | text: Str {
  best_fill       | "No fill is more familiar."
  best_lowest     | "No fill has a higher lowest rating. A larger --budget may improve the other words."
  unfinished_fill | "A larger --budget may do better."
  only_theme      | "filled       -        -"
  impossible      | "cannot be filled from this word list."
  too_strict      | "cannot be filled from the words rated 40 or higher."
  out_of_budget   | "The search budget ran out."
}

test "the output and the exit code are the model's, whatever the verdict" with scenarios {
  set_time_limit(120s)
  with_tool(() => {
    var outputs = List<Text>()
    for seed in 0..400 {
      sample = Sample.from_seed(u64(seed))
      just_enough = model_searches.search(sample, :tightest_first, 0, 1_000_000).tries
      for budget in [1_000_000, just_enough, max(just_enough - 1, 0)] {
        outputs.push(run_against_model(sample, 0, budget))
      }

      outputs.push(run_against_model(sample, 40, 1_000_000))
    }

    // Each kind of report has to be reached for this test to mean anything.
    for sighting in Sighting.all {
      expect outputs.count(output => output.contains(sighting.text)) >= 5
    }
  })
}

test "the output is the model's with loose words too, whatever the verdict" with scenarios {
  set_time_limit(120s)
  with_tool(() => {
    var outputs = List<Text>()
    for seed in 0..300 {
      sample = Sample.with_loose_words(u64(seed))
      just_enough = model_searches.search(sample, :tightest_first, 0, 1_000_000).tries
      for budget in [1_000_000, 50, just_enough, max(just_enough - 1, 0)] {
        outputs.push(run_against_model(sample, 0, budget))
      }

      outputs.push(run_against_model(sample, 40, 1_000_000))
    }

    others = ["Left out: ", "A smaller --pick", "works. Another --pick", "\nAnother --pick"]
    for text in Sighting.all.map(sighting => sighting.text) + others {
      expect outputs.count(output => output.contains(text)) >= 5
    }
  })
}

test "the output is the model's with used words too, whatever the verdict" with scenarios {
  set_time_limit(120s)
  with_tool(() => {
    var outputs = List<Text>(), changed = 0, passed_over = 0
    for seed in 0..400 {
      sample = Sample.with_used_words(u64(seed))
      just_enough = model_searches.search(sample.unused(), :tightest_first, 0, 1_000_000).tries
      for budget in [just_enough, max(just_enough - 1, 0)] {
        outputs.push(run_against_model(sample, 0, budget))
      }

      outputs.push(run_against_model(sample, 40, 1_000_000))
      output = run_against_model(sample, 0, 1_000_000)
      outputs.push(output)
      if not output.contains("least familiar") { continue }

      if output != expected_report(Sample { ..sample, used: none }, 0, 1_000_000).stdout {
        changed += 1
      }

      if sample.loose.any(word => sample.is_used(word)) { passed_over += 1 }
    }

    // The used words have to make a difference for this test to mean anything.
    expect changed >= 30 and passed_over >= 30
    for text in [
      Sighting.best_fill.text,
      Sighting.best_lowest.text,
      Sighting.unfinished_fill.text,
      Sighting.out_of_budget.text,
      "from the unused words.\n",
      "from the unused words rated 40 or higher.\n",
      "A smaller --pick",
    ] {
      expect outputs.count(output => output.contains(text)) >= 5
    }
  })
}

test "the output is the model's for any puzzle, rating and budget" (
  seed: u64,
  min_rating: Rating,
  budget: u8,
) with scenarios {
  with_tool(() => {
    _ = run_against_model(Sample.from_seed(seed), min_rating, budget)
    _ = run_against_model(Sample.with_loose_words(seed), min_rating, budget)
    _ = run_against_model(Sample.with_used_words(seed), min_rating, budget)
  })
}

fn refusal(message: Str) -> CommandResult {
  CommandResult { exit_code: 2, stderr: "crossfill: {message}\n" }
}

test "bad input is reported with its file and line" with scenarios {
  with_tool(() => {
    write_file("bad", "...\n..\n")
    expect run_command("ring absent") == refusal("absent: no such file or folder")
    expect run_command("bad list") == refusal("bad, line 2: every row must be as wide as the first")
    expect run_command("ring bad")
      == refusal("bad, line 1: expected a word and a rating, as in APPLE;90")
    write_file("bad", "9D cat")
    expect run_command("ring list --theme bad")
      == refusal("bad, line 1: the grid has no slot named 9D")
    expect run_command("ring list --min-rating 101").exit_code == 2
    expect run_command("ring list --budget=-1").exit_code == 2
  })
}

test "lost output has an exit code of its own" with scenarios {
  with_tool(() => {
    process = start_command("ring list")
    process.close_output()
    expect process.wait_for_exit(1m) == 4
  })
}

test "a comment doesn't hide the rest of a file whose lines end in CR" with scenarios {
  with_tool(() => {
    write_file("mac_theme", "# Pets\r1A cow\r")
    write_file("mac_list", "# Mine\rcat;99\rcow;90\rten;65\rwin;50\r")
    write_file("four", "cat;99\ncow;90\nten;65\nwin;50\n")
    expect run_command("ring four --theme mac_theme").stdout.starts_with("C O W\n")
    expect run_command("ring mac_list").stdout.starts_with("C A T\n")
  })
}

// These are all that Unicode says must end a line.
const line_ends: List<Text> = [
  "\n",
  "\r\n",
  "\r",
  "\u{b}",
  "\u{c}",
  "\u{85}",
  "\u{2028}",
  "\u{2029}",
]

fn with_comments(file: Str, edit rng: random.Rng) -> Text {
  file.lines().map(line => "{"# A note; 1A\n".repeat(rng.below(2))}{line}\n").join("")
}

// Returns a file that looks the same on the editor's screen.
fn resaved(file: Str, edit rng: random.Rng) -> Text {
  lines = file.lines().map(line => "{line}{line_ends[rng.below(line_ends.size)]}") + [""]
  lines.map(line => "{"\u{feff}".repeat(rng.below(3))}{line}").join("")
}

test "the output is the model's, whatever the files' comments, line ends and byte-order marks" (
  seed: u64,
) with scenarios {
  with_tool(() => {
    var rng = random.new(seed)
    sample = each(Sample.from_seed(seed), Sample.with_used_words(seed))
    write_file("grid", resaved(sample.grid_file(), edit rng))
    write_file("theme", resaved(with_comments(sample.theme_file(), edit rng), edit rng))
    write_file("list", resaved(with_comments(sample.list_file(), edit rng), edit rng))
    var command = "grid list --theme theme --budget 200 --pick {sample.pick}"
    if sample.used is some(used) {
      write_file("used", resaved(with_comments(used.join("\n"), edit rng), edit rng))
      command.add(" --used used")
    }

    expected = expected_report(sample, 0, 200)
    expect run_command(command)
      == CommandResult { stdout: expected.stdout, exit_code: expected.exit_code }
  })
}

test "a bad line has the same number, whatever the line ends" with scenarios {
  line_end = each(line_ends)
  with_tool(() => {
    write_file("bad", "# Pets\n\n9D cat\n".replace("\n", line_end))
    expect run_command("ring list --theme bad")
      == refusal("bad, line 3: the grid has no slot named 9D")
  })
}

test "a second theme file doesn't silently replace the first" with scenarios {
  with_tool(() => {
    write_file("more", "3A win")
    expect run_command("ring list --theme more --theme theme")
      == refusal("--theme was given twice (see --help)")
  })
}

test "a fill is only called the best for its lowest rating until refining has finished"
    with scenarios {
  with_tool(() => {
    // TAN can't be avoided, so polishing keeps WEN, though CUP and PEN would do better.
    write_file("forced", "cow;99\ncup;90\ntan;5\nwen;5\npen;90")
    cut_short = run_command("ring forced --theme theme --budget 30").stdout
    expect cut_short.starts_with("C A T\nO # A\nW E N\n")
      and cut_short.contains(
        "rated 5. No fill has a higher lowest rating. A larger --budget may improve the other words.\n"
      )

    // A tenth of this, rounded up, is the four tries that refining needs.
    finished = run_command("ring forced --theme theme --budget 31").stdout
    expect finished.starts_with("C A T\nU # A\nP E N\n")
    expect finished.contains("rated 5. No fill is more familiar.\n")
    expect finished.ends_with("""
      Polishing            filled       5     36.3            0    0.000
      Refining             filled       5     61.7            4    0.000

      """)
  })
}

fn expect_result(grid: Str, theme: Str, list: Str, options: Str, expected: CommandResult) {
  with_tool(() => {
    write_file("grid", grid)
    write_file("theme", theme)
    write_file("list", list)
    expect run_command("grid list --theme theme {options}") == expected
  })
}

// Runs the command on these files, and expects a fill.
fn expect_fill(grid: Str, theme: Str, list: Str, options: Str, expected: Str) {
  expect_result(grid, theme, list, options, CommandResult { stdout: expected })
}

test "one obscure word doesn't let the others in" with scenarios {
  list = """
    ANOA;40 ASSET;90 DELAY;90 EASE;90 ENS;40 ESTER;40 FAT;90 FIR;90 INRO;40 LEMON;90 NOD;90
    NODE;70 OARS;80 ONSET;70 RED;90 REDO;70 ROUND;90 SATIN;70 TARE;40 TARN;40 TELAE;40
    TIMER;90 USUAL;90 YES;90 YET;90 YOU;90
    """
  expected = """
    Y O U # # # #
    E A S E # # #
    T R U S T # #
    # S A T I N #
    # # L E M O N
    # # # R E D O
    # # # # R E D

        Across  Rating        Down   Rating
     1  YOU         90     1  YET        90
     4  EASE        90     2  OARS       80
     6  TRUST    theme     3  USUAL      90
     8  SATIN       70     5  ESTER      40
    10  LEMON       90     7  TIMER      90
    12  REDO        70     9  NODE       70
    13  RED         90    11  NOD        90

    The least familiar word is rated 40. No fill is more familiar.

    """
  expect_fill(
    "...####\n....###\n.....##\n#.....#\n##.....\n###....\n####...",
    "6A TRUST",
    list.words().list().join("\n"),
    "--no-table",
    expected,
  )
}

test "the second weakest word decides when the weakest is forced" with scenarios {
  expected = """
    C A T
    O # O
    B O Y

       Across  Rating       Down  Rating
    1  CAT      theme    1  COB       30
    3  BOY         60    2  TOY       60

    The least familiar word is rated 30. No fill is more familiar.

    """
  expect_fill(
    "...\n.#.\n...",
    "1A CAT",
    "COB;30\nTEN;95\nBEN;35\nTOY;60\nBOY;60",
    "--no-table",
    expected,
  )
}

test "the third weakest word decides when the two weakest tie" with scenarios {
  expected = """
    C A T
    O # O
    B O Y

       Across  Rating       Down  Rating
    1  CAT      theme    1  COB       30
    3  BOY         90    2  TOY       50

    The least familiar word is rated 30. No fill is more familiar.

    """
  expect_fill(
    "...\n.#.\n...",
    "1A CAT",
    "COB;30\nTEN;80\nBIN;50\nTOY;50\nBOY;90",
    "--no-table",
    expected,
  )
}

test "one point on the weakest word outweighs all the others" with scenarios {
  expected = """
    C A T
    O # O
    W A Y

       Across  Rating       Down  Rating
    1  CAT      theme    1  COW       50
    3  WAY         50    2  TOY       50

    The least familiar word is rated 50. No fill is more familiar.

    """
  expect_fill(
    "...\n.#.\n...",
    "1A CAT",
    "COB;49\nTEN;100\nBIN;100\nCOW;50\nTOY;50\nWAY;50",
    "--no-table",
    expected,
  )
}

test "a word isn't repeated to make a fill more familiar" with scenarios {
  expected = """
    T O T
    A # E
    P E N

       Across  Rating       Down  Rating
    1  TOT      theme    1  TAP       40
    3  PEN         80    2  TEN       90

    The least familiar word is rated 40. No fill is more familiar.

    """
  expect_fill(
    "...\n.#.\n...",
    "1A TOT",
    "TEN;90\nNUN;90\nTAP;40\nNAP;70\nPEN;80",
    "--no-table",
    expected,
  )
}

test "the polished fill is printed when another only ties with it" with scenarios {
  expected = """
    C A T
    O # E
    B I N

       Across  Rating       Down  Rating
    1  CAT      theme    1  COB       30
    3  BIN         50    2  TEN       80

    The least familiar word is rated 30. No fill is more familiar.

    """
  expect_fill(
    "...\n.#.\n...",
    "1A CAT",
    "COB;30\nTEN;80\nBIN;50\nTOY;50\nBOY;80",
    "--no-table",
    expected,
  )
}

test "a grid that's all theme has a Refining row, but no line about its ratings" with scenarios {
  expected = """
    C A T

       Across  Rating      Down  Rating
    1  CAT      theme

    Search               Result  Lowest  Average  Words tried  Seconds
    Old: reading order   filled       -        -            0    0.000
    New: tightest first  filled       -        -            0    0.000
    Polishing            filled       -        -            0    0.000
    Refining             filled       -        -            0    0.000

    """
  expect_fill("...", "1A CAT", "DOG;90", "", expected)
}

const frame = "....\n.##.\n...."

test "loose words that aren't entries are listed in the file's order" with scenarios {
  expected = """
    S A L T
    U # # E
    N O V A

       Across  Rating       Down  Rating
    1  SALT        90    1  SUN       90
    3  NOVA        70    2  TEA       80

    Left out: JAM, ICECREAM.

    The least familiar word is rated 70. No fill is more familiar.

    """
  expect_fill(
    frame,
    "jam\ntea\nice cream",
    "SALT;90\nSUN;90\nNOVA;70\nTEA;80",
    "--pick 0 --no-table",
    expected,
  )
}

test "a loose word goes where the fill is most familiar" with scenarios {
  expected = """
    S A L T
    U # # E
    N O V A

       Across  Rating       Down  Rating
    1  SALT        90    1  SUN       90
    3  NOVA        70    2  TEA    theme

    The least familiar word is rated 70. No fill is more familiar.

    """
  expect_fill(
    frame,
    "tea",
    "TARN;40\nALSO;90\nNEO;40\nSALT;90\nSUN;90\nNOVA;70\nSOS;60\nSODA;90",
    "--no-table",
    expected,
  )
}

test "a loose word may be mixed with named ones, and needn't meet --min-rating" with scenarios {
  expected = """
    S U E T
    U # # E
    N O V A

       Across  Rating       Down  Rating
    1  SUET     theme    1  SUN       90
    3  NOVA        70    2  TEA    theme

    The least familiar word is rated 70. No fill is more familiar.

    """
  expect_fill(
    frame,
    "tea\n1A suet",
    "SALT;90\nTEA;30\nSUN;90\nSOS;60\nSODA;90\nNOVA;70\nSTY;40\nYOGA;90",
    "--min-rating 50 --no-table",
    expected,
  )
}

test "--pick leaves out the words that don't work or fit nowhere" with scenarios {
  expected = """
    S A L T
    U # # E
    N O V A

       Across  Rating       Down  Rating
    1  SALT        90    1  SUN       90
    3  NOVA        70    2  TEA    theme

    Left out: JAM, ICECREAM.

    The least familiar word is rated 70. No fill is more familiar.

    """
  expect_fill(
    frame,
    "jam\nice cream\ntea",
    "SALT;90\nSUN;90\nNOVA;70\nJOBS;80\nMAPS;90\nSOS;60",
    "--pick 1 --no-table",
    expected,
  )
}

test "a loose word that isn't picked may be filler" with scenarios {
  expected = """
    S A L T
    U # # E
    N O V A

       Across  Rating       Down  Rating
    1  SALT        90    1  SUN       90
    3  NOVA        70    2  TEA    theme

    Left out: EGG.

    The least familiar word is rated 70. No fill is more familiar.

    """
  expect_fill(
    frame,
    "salt\ntea\negg",
    "SALT;90\nSUN;90\nNOVA;70\nTEA;80",
    "--pick 1 --no-table",
    expected,
  )
}

test "an impossible grid suggests a smaller --pick" with scenarios {
  expected = """
    This grid cannot be filled from this word list.
    No placement of the theme works. A smaller --pick may help.

    """
  expect_result(
    frame,
    "milk\ntea",
    "SALT;90\nSUN;90\nNOVA;70\nTEA;80",
    "--no-table",
    CommandResult { exit_code: 1, stdout: expected },
  )
}

test "placing a loose word is a try" with scenarios {
  expected = """
    The search budget ran out. A fill may still exist, so try a larger --budget.

    """
  expect_result("...\n###\n...", "tea\njam", "DOG;90", "--budget 1 --no-table", CommandResult {
    exit_code: 3,
    stdout: expected,
  })
}

test "a loose word that's left without a slot is refused" with scenarios {
  expected = refusal("theme, line 2: there's no free slot of 3 squares left for JAM")
  expect_result(frame, "tea\njam\n1D sun", "SALT;90\nNOVA;70", "--no-table", expected)
}

test "--pick can't ask for more words than can have slots" with scenarios {
  expected = refusal("--pick is 3, but only 2 loose words can have a slot")
  expect_result(frame, "tea\njam\negg\ntoast", "SALT;90\nNOVA;70", "--pick 3 --no-table", expected)
}

test "without a theme, only --pick 0 is accepted" with scenarios {
  with_tool(() => {
    expect run_command("ring list --pick 0") == run_command("ring list")
    expect run_command("ring list --pick 1")
      == refusal("--pick is 1, but only 0 loose words can have a slot")
    expect run_command("ring list --pick=-1").exit_code == 2
  })
}

test "words that clash in every placement make an impossible grid, not an input error"
    with scenarios {
  expected = """
    This grid cannot be filled from the words rated 5 or higher.
    No placement of the theme works. A smaller --pick may help.

    Search               Result   Lowest  Average  Words tried  Seconds
    Old: reading order   no fill       -        -            2    0.000
    New: tightest first  no fill       -        -            2    0.000

    """
  expect_result("...\n.##\n.##", "tea\njam", "TEN;90", "--min-rating 5", CommandResult {
    exit_code: 1,
    stdout: expected,
  })
}

// Runs the command with a used file, and with a theme file if there's a theme.
fn expect_with_used(
  grid: Str,
  theme: Str?,
  list: Str,
  used: Str,
  options: Str,
  expected: CommandResult,
) {
  with_tool(() => {
    write_file("grid", grid)
    write_file("list", list)
    write_file("used", used)
    var command = "grid list --used used {options}"
    if theme is some(lines) {
      write_file("theme", lines)
      command.add(" --theme theme")
    }

    expect run_command(command) == expected
    expect read_file("used") == used
  })
}

test "a used word stays out of the grid" with scenarios {
  expected = """
    C A T
    O # E
    B E N

       Across  Rating       Down  Rating
    1  CAT      theme    1  COB       30
    3  BEN         35    2  TEN       95

    The least familiar word is rated 30. No fill is more familiar.

    """
  expect_with_used(
    "...\n.#.\n...",
    "1A CAT\n",
    "COB;30\nTEN;95\nBEN;35\nTOY;60\nBOY;60\n",
    "TOY\n",
    "--no-table",
    CommandResult { stdout: expected },
  )
}

test "the used file is spelled by the usual rules, and only the same spelling counts"
    with scenarios {
  expected = """
    S U E T
    U # # E
    N O V A

       Across  Rating       Down  Rating
    1  SUET     theme    1  SUN       90
    3  NOVA        70    2  TEA       80

    The least familiar word is rated 70. No fill is more familiar.

    """
  expect_with_used(
    frame,
    "1A suet\n",
    "SALT;90\nSUN;90\nNOVA;70\nTEA;80\nSPY;20\nYOGA;90\nSOS;60\nSODA;90\nSPY;95\n",
    "# Puzzle 1\n\ns-p y\nice cream\nteas\n# sun\nSpy\nsod\n",
    "--no-table",
    CommandResult { stdout: expected },
  )
}

test "a used loose word is left out, in the theme file's order" with scenarios {
  expected = """
    S A L T
    O # # W
    S O L O

       Across  Rating       Down  Rating
    1  SALT        90    1  SOS       60
    3  SOLO        80    2  TWO    theme

    Left out: EGG, TEA, JAM.

    The least familiar word is rated 60. No fill is more familiar.

    """
  expect_with_used(
    frame,
    "egg\ntea\njam\ntwo\n",
    "SALT;90\nSUN;90\nNOVA;70\nSOS;60\nSODA;90\nTEA;90\nTWO;50\nSOLO;80\n",
    "tea\n",
    "--pick 1 --no-table",
    CommandResult { stdout: expected },
  )
}

test "an empty used file keeps nothing out" with scenarios {
  expected = """
    C A T
    O # O
    B O Y

       Across  Rating       Down  Rating
    1  CAT      theme    1  COB       30
    3  BOY         60    2  TOY       60

    The least familiar word is rated 30. No fill is more familiar.

    """
  expect_with_used(
    "...\n.#.\n...",
    "1A CAT\n",
    "COB;30\nTEN;95\nBEN;35\nTOY;60\nBOY;60\n",
    "",
    "--no-table",
    CommandResult { stdout: expected },
  )
}

test "an impossible grid is reported with the unused words" with scenarios {
  expected = """
    This grid cannot be filled from the unused words.

    """
  expect_with_used(
    "...\n.#.\n...",
    "1A CAT\n",
    "COB;30\nTEN;95\nBEN;35\nTOY;60\nBOY;60\n",
    "ten\nboy\n",
    "--no-table",
    CommandResult { exit_code: 1, stdout: expected },
  )
}

test "the unused words are reported with --min-rating and the advice about --pick" with scenarios {
  expected = """
    This grid cannot be filled from the unused words rated 50 or higher.
    No placement of the theme works. A smaller --pick may help.

    """
  expect_with_used(
    frame,
    "tea\n",
    "SALT;90\nSUN;90\nNOVA;70\nSOS;40\nSODA;90\n",
    "nova\n",
    "--min-rating 50 --no-table",
    CommandResult { exit_code: 1, stdout: expected },
  )
}

test "a used word stays out of a grid that has no theme" with scenarios {
  expected = """
    C A T

       Across  Rating      Down  Rating
    1  CAT         80

    The least familiar word is rated 80. No fill is more familiar.

    """
  expect_with_used("...", none, "DOG;90\nCAT;80\nEMU;40\n", "dog\n", "--no-table", CommandResult {
    stdout: expected,
  })
}

test "a used line that isn't a word is reported with its file and line" with scenarios {
  expected = refusal("used, line 3: a word must be made of the letters A to Z")
  used = "# Puzzle 1\ndog\nCAT;80\n".replace("\n", each(line_ends))
  expect_with_used("...", none, "DOG;90\nCAT;80\n", used, "--no-table", expected)
}

test "a used file has to be readable, and can't be replaced by a second" with scenarios {
  with_tool(() => {
    write_file("latin", [u8('a'), 0xe9])
    expect run_command("ring list --used absent") == refusal("absent: no such file or folder")
    expect run_command("ring list --used latin") == refusal("latin: it isn't UTF-8 text")
    expect run_command("ring list --used absent --used latin")
      == refusal("--used was given twice (see --help)")
  })
}

test "a named entry that's used is an input error" with scenarios {
  expected = refusal("theme, line 2: the book has already used CAT")
  expect_with_used("...", "# Pets\n1A cat", "DOG;90", "Cat", "--no-table", expected)
}

test "without --pick, just the unused loose words are placed" with scenarios {
  expected = """
    E M U

       Across  Rating      Down  Rating
    1  EMU      theme

    Left out: CAT, HORSE.

    """
  expect_with_used("...", "cat\nemu\nhorse", "CAT;90", "horse\ncat", "--no-table", CommandResult {
    stdout: expected,
  })
}

test "--pick can't ask for a used word" with scenarios {
  expected = refusal(
    "--pick is 2, but only 1 loose word can have a slot (the book has already used TEA, MILK)"
  )
  expect_with_used(frame, "tea\njam\nmilk", "SALT;90", "milk\ntea\nsalt", "--pick 2", expected)
}

test "a smaller --pick isn't suggested when every word is used" with scenarios {
  expected = """
    This grid cannot be filled from the unused words.

    Search               Result   Lowest  Average  Words tried  Seconds
    Old: reading order   no fill       -        -            0    0.000
    New: tightest first  no fill       -        -            0    0.000

    """
  expect_with_used("...", "cat", "CAT;90\nDOG;90", "cat\ndog", "", CommandResult {
    exit_code: 1,
    stdout: expected,
  })
}

test "files that begin with byte-order marks may be joined" with scenarios {
  expected = """
    E M U

       Across  Rating      Down  Rating
    1  EMU         40

    The least familiar word is rated 40. No fill is more familiar.

    """
  expect_with_used(
    "...\n",
    none,
    "\u{feff}DOG;90\nCAT;80\n\u{feff}EMU;40\nYAK;30\n",
    "\u{feff}# Puzzle 1\ndog\n\u{feff}# Puzzle 2\n\u{feff}\u{feff}cat\n",
    "--no-table",
    CommandResult { stdout: expected },
  )
}

test "a byte-order mark in the middle of a word is an input error" with scenarios {
  expected = refusal("used, line 2: a word must be made of the letters A to Z")
  used = "\u{feff}# Puzzle 1\ndog\u{feff}cat\n"
  expect_with_used("...\n", none, "DOG;90\nCAT;80\nEMU;40\n", used, "--no-table", expected)
}

// Only --pick 2 fills these two slots, since the list has no word for either.
const two_slots = "...\n###\n...\n"

test "a smaller --pick isn't suggested when a larger one might work" with scenarios {
  expected = """
    This grid cannot be filled from this word list.
    No placement of the theme works. Another --pick may help.

    """
  expect_result(two_slots, "tea\njam\n", "SALT;90\n", "--pick 1 --no-table", CommandResult {
    exit_code: 1,
    stdout: expected,
  })
}

test "another --pick is suggested when the grid can't be filled without its theme" with scenarios {
  expected = """
    This grid cannot be filled from this word list.
    Another --pick may help.

    """
  expect_result(two_slots, "tea\njam\n", "SALT;90\n", "--pick 0 --no-table", CommandResult {
    exit_code: 1,
    stdout: expected,
  })
}

test "a smaller --pick is suggested when the other words are used or have no slot" with scenarios {
  expected = """
    This grid cannot be filled from the unused words.
    No placement of the theme works. A smaller --pick may help.

    """
  expect_with_used(
    two_slots,
    "tea\njam\ntoast\n",
    "SALT;90\n",
    "jam\n",
    "--pick 1 --no-table",
    CommandResult { exit_code: 1, stdout: expected },
  )
}

test "the advice on --pick never leads away from a pick that fills" with scenarios {
  set_time_limit(120s)
  with_tool(() => {
    var needs_larger = 0, needs_smaller = 0
    for seed in 0..300 {
      sample = Sample.with_used_words(u64(seed))
      write_file("grid", sample.grid_file())
      write_file("theme", sample.theme_file())
      write_file("list", sample.list_file())
      write_file("used", (sample.used else []).join("\n"))
      runs = List.filled_by(sample.loose.size + 1, pick => {
        run_command("grid list --theme theme --used used --min-rating 40 --pick {pick}")
      })

      for pick, ran in runs {
        if ran.exit_code != 1 { continue }

        suggests_any = ran.stdout.contains("Another --pick may help.")
        if runs[pick..].any(other => other.exit_code == 0) {
          expect suggests_any
          needs_larger += 1
        }

        if runs[..pick].any(other => other.exit_code == 0) {
          expect suggests_any or ran.stdout.contains("A smaller --pick may help.")
          needs_smaller += 1
        }

        // Nor does it lead to one that's refused.
        if suggests_any { expect runs[pick + 1].exit_code != 2 }
      }
    }

    // Both directions have to be needed for this test to mean anything.
    expect needs_larger >= 10 and needs_smaller >= 10
  })
}
