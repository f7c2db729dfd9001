// How the command reads its files: bad input, line ends and byte-order marks.
import random
import server/scenarios { CommandResult, run_command, write_file }
import ../fixtures { ring }
import ../main { Files, bare_ring, cat_ring, files_of, filled, refusal, with_tool }
import ../model { Sample }
import ../model_report { expected_report }

test "bad input is reported with its file and line" with scenarios {
  with_tool(() => {
    expect Files { ..bare_ring, grid: "...\n..\n" }.run()
      == refusal("grid.txt, line 2: every row must be as wide as the first")
    expect Files { ..bare_ring, list: "...\n..\n" }.run()
      == refusal("list.txt, line 1: expected a word and a rating, as in APPLE;90")
    expect Files { ..cat_ring, theme: "9D cat" }.run()
      == refusal("theme.txt, line 1: the grid has no slot named 9D")
    expect run_command("grid.txt absent") == refusal("absent: no such file or folder")
    expect bare_ring.run("--min-rating 101").exit_code == 2
    expect bare_ring.run("--budget=-1").exit_code == 2
  })
}

test "a second theme file doesn't silently replace the first" with scenarios {
  files = Files { grid: ring, list: "COW;90\nTEN;65\nWIN;50\n", theme: "1A CAT\n" }
  with_tool(() => {
    write_file("more.txt", "3A WIN\n")
    expect files.run("--theme more.txt --no-table")
      == refusal("--theme was given twice (see --help)")
  })
}

test "a used file has to be readable, and can't be replaced by a second" with scenarios {
  with_tool(() => {
    write_file("latin", [u8('a'), 0xe9])
    expect bare_ring.run("--used absent") == refusal("absent: no such file or folder")
    expect bare_ring.run("--used latin") == refusal("latin: it isn't UTF-8 text")
    expect bare_ring.run("--used absent --used latin")
      == refusal("--used was given twice (see --help)")
  })
}

// These are all that Unicode says must end a line.
const line_ends: List<Text> = [
  "\n",
  "\r\n",
  "\r",
  "\u{b}",
  "\u{c}",
  "\u{85}",
  "\u{2028}",
  "\u{2029}",
]

test "a comment doesn't hide the rest of a file whose lines end in CR" with scenarios {
  mac_theme = Files {
    grid: ring,
    list: "cat;99\ncow;90\nten;65\nwin;50\n",
    theme: "# Pets\r1A cow\r",
  }

  mac_list = Files { grid: ring, list: "# Mine\rcat;99\rcow;90\rten;65\rwin;50\r" }
  with_tool(() => {
    expect mac_theme.run().stdout.starts_with("C O W\n")
    expect mac_list.run().stdout.starts_with("C A T\n")
  })
}

test "one run's files may mix their line ends and byte-order marks" with scenarios {
  expected = """
    C A T
    O # E
    W I N

       Across  Rating       Down  Rating
    1  CAT      theme    1  COW       90
    3  WIN         50    2  TEN       65

    The least familiar word is rated 50. No fill is more familiar.

    """
  files = Files {
    grid: "\u{feff}...\r\n\u{feff}.#.\r\n...\r\n",
    list: "# Mine\rCOW;90\rTEN;65\u{2028}WIN;50\r",
    theme: "\u{feff}# Pets\r\u{feff}1a Cat\r",
  }

  files.expect_run("--no-table", filled(expected))
}

test "a bad line has the same number, whatever the line ends" with scenarios {
  files = Files { ..cat_ring, theme: "# Pets\n\n9D cat\n".replace("\n", each(line_ends)) }
  files.expect_run("", refusal("theme.txt, line 3: the grid has no slot named 9D"))
}

test "a used line that isn't a word is reported with its file and line" with scenarios {
  expected = refusal("used.txt, line 3: a word must be made of the letters A to Z")
  used = "# Puzzle 1\ndog\nCAT;80\n".replace("\n", each(line_ends))
  files = Files { grid: "...", list: "DOG;90\nCAT;80\n", used }
  files.expect_run("--no-table", expected)
}

test "files that begin with byte-order marks may be joined" with scenarios {
  expected = """
    E M U

       Across  Rating      Down  Rating
    1  EMU         40

    The least familiar word is rated 40. No fill is more familiar.

    """
  files = Files {
    grid: "...\n",
    list: "\u{feff}DOG;90\nCAT;80\n\u{feff}EMU;40\nYAK;30\n",
    used: "\u{feff}# Puzzle 1\ndog\n\u{feff}# Puzzle 2\n\u{feff}\u{feff}cat\n",
  }

  files.expect_run("--no-table", filled(expected))
}

test "a byte-order mark in the middle of a word is an input error" with scenarios {
  expected = refusal("used.txt, line 2: a word must be made of the letters A to Z")
  used = "\u{feff}# Puzzle 1\ndog\u{feff}cat\n"
  files = Files { grid: "...\n", list: "DOG;90\nCAT;80\nEMU;40\n", used }
  files.expect_run("--no-table", expected)
}

fn with_comments(file: Str, edit rng: random.Rng) -> Text {
  file.lines().map(line => "{"# A note; 1A\n".repeat(rng.below(2))}{line}\n").join("")
}

// Returns a file that looks the same on the editor's screen.
fn resaved(file: Str, edit rng: random.Rng) -> Text {
  lines = file.lines().map(line => "{line}{line_ends[rng.below(line_ends.size)]}") + [""]
  lines.map(line => "{"\u{feff}".repeat(rng.below(3))}{line}").join("")
}

test "the output is the model's, whatever the files' comments, line ends and byte-order marks" (
  seed: u64,
) with scenarios {
  var rng = random.new(seed)
  sample = each(Sample.from_seed(seed), Sample.with_used_words(seed))
  plain = files_of(sample)
  files = Files {
    grid: resaved(plain.grid, edit rng),
    theme: plain.theme.map(theme => resaved(with_comments(theme, edit rng), edit rng)),
    list: resaved(with_comments(plain.list, edit rng), edit rng),
    used: plain.used.map(used => resaved(with_comments(used, edit rng), edit rng)),
  }

  expected = expected_report(sample, 0, 200)
  files.expect_run("--budget 200 --pick {sample.pick}", CommandResult {
    stdout: expected.stdout,
    exit_code: expected.exit_code,
  })
}
