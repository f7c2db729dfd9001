// These tests run the real main, and the real C code, on a simulated machine. This file has the
// helpers and the tests of the report's main forms, and command/ has a file for each other subject.
import server/scenarios { CommandResult, read_file, run_command, start_command, write_file }
import ./fixtures { ring }
import ./model { Sample }

// What's in a command's input files. One that's none isn't named on the command line.
pub data Files { grid: Text, list: Text, theme: Text? = none, used: Text? = none }

// The ring has just one fill with this theme, and none without it.
pub const cat_ring = Files {
  grid: ring,
  list: "\u{feff}cow;90\ntop;80\nten;65\nwin;50\n",
  theme: "1A cat\n",
}

pub const bare_ring = Files { ..cat_ring, theme: none }

pub fn files_of(sample: Sample) -> Files {
  Files {
    grid: sample.grid_file(),
    list: sample.list_file(),
    theme: sample.theme_file(),
    used: sample.used.map(used => used.join("\n")),
  }
}

pub fn with_tool(scene: fn()) { scenarios.run(main, autostart: false, scene) }

// Saves the files, and returns the arguments that name them.
fn Files.save(self) -> Text {
  write_file("grid.txt", @grid)
  write_file("list.txt", @list)
  var arguments = "grid.txt list.txt"
  if @theme is some(theme) {
    write_file("theme.txt", theme)
    arguments.add(" --theme theme.txt")
  }

  if @used is some(used) {
    write_file("used.txt", used)
    arguments.add(" --used used.txt")
  }

  arguments
}

// Runs the command on these files, inside `with_tool`. It must leave the used file as it was.
pub fn Files.run(self, options: Str = "") -> CommandResult {
  ran = run_command("{@save()} {options}")
  if @used is some(used) { expect read_file("used.txt") == used }
  ran
}

// This is `with_tool` for a test that needs just one run.
pub fn Files.expect_run(self, options: Str, expected: CommandResult) {
  with_tool(() => { expect @run(options) == expected })
}

pub fn filled(report: Str) -> CommandResult { CommandResult { stdout: report } }
pub fn impossible(report: Str) -> CommandResult { CommandResult { exit_code: 1, stdout: report } }

pub fn out_of_budget(report: Str) -> CommandResult {
  CommandResult { exit_code: 3, stdout: report }
}

pub fn refusal(message: Str) -> CommandResult {
  CommandResult { exit_code: 2, stderr: "crossfill: {message}\n" }
}

test "a fill is printed with its entries and the comparison" with scenarios {
  expected = """
    C A T
    O # E
    W I N

       Across  Rating       Down  Rating
    1  CAT      theme    1  COW       90
    3  WIN         50    2  TEN       65

    The least familiar word is rated 50. No fill is more familiar.

    Search               Result  Lowest  Average  Words tried  Seconds
    Old: reading order   filled      50     68.3            4    0.000
    New: tightest first  filled      50     68.3            3    0.000
    Polishing            filled      50     68.3            0    0.000
    Refining             filled      50     68.3            0    0.000

    """
  cat_ring.expect_run("", filled(expected))
}

test "running out of budget isn't reported as an impossible grid" with scenarios {
  expected = """
    The search budget ran out. A fill may still exist, so try a larger --budget.

    Search               Result         Lowest  Average  Words tried  Seconds
    Old: reading order   out of budget       -        -            2    0.000
    New: tightest first  out of budget       -        -            2    0.000

    """
  cat_ring.expect_run("--budget 2", out_of_budget(expected))
}

test "--no-table leaves out the table and the blank line before it" with scenarios {
  with_tool(() => {
    expect cat_ring.run("--budget 0 --no-table") == out_of_budget(
      "The search budget ran out. A fill may still exist, so try a larger --budget.\n"
    )
    expect bare_ring.run("--no-table")
      == impossible("This grid cannot be filled from this word list.\n")
  })
}

test "an impossible grid is reported with the words that it was tried with" with scenarios {
  with_tool(() => {
    plain = bare_ring.run()
    expect plain.exit_code == 1
    expect plain.stdout.starts_with("This grid cannot be filled from this word list.\n")

    strict = cat_ring.run("--min-rating 51")
    expect strict.exit_code == 1
    expect strict.stdout.starts_with(
      "This grid cannot be filled from the words rated 51 or higher.\n"
    )
  })
}

test "a word that theme entries spell by crossing it has to meet --min-rating" with scenarios {
  expected = "This grid cannot be filled from the words rated 50 or higher.\n"
  files = Files { grid: "..\n..\n", list: "AN;50\nTO;49\n", theme: "1A at\n3A no\n" }
  files.expect_run("--min-rating 50 --no-table", impossible(expected))
}

test "a grid that's all theme has a Refining row, but no line about its ratings" with scenarios {
  expected = """
    C A T

       Across  Rating      Down  Rating
    1  CAT      theme

    Search               Result  Lowest  Average  Words tried  Seconds
    Old: reading order   filled       -        -            0    0.000
    New: tightest first  filled       -        -            0    0.000
    Polishing            filled       -        -            0    0.000
    Refining             filled       -        -            0    0.000

    """
  files = Files { grid: "...", list: "DOG;90", theme: "1A CAT" }
  files.expect_run("", filled(expected))
}

test "lost output has an exit code of its own" with scenarios {
  with_tool(() => {
    process = start_command(bare_ring.save())
    process.close_output()
    expect process.wait_for_exit(1m) == 4
  })
}
