// Theme words that name no slot.
import server/scenarios
import ../fixtures { frame }
import ../main { Files, filled, impossible, out_of_budget, refusal }

test "a loose word goes where the fill is most familiar" with scenarios {
  expected = """
    S A L T
    U # # E
    N O V A

       Across  Rating       Down  Rating
    1  SALT        90    1  SUN       90
    3  NOVA        70    2  TEA    theme

    The least familiar word is rated 70. No fill is more familiar.

    """
  files = Files {
    grid: frame,
    list: "TARN;40\nALSO;90\nNEO;40\nSALT;90\nSUN;90\nNOVA;70\nSOS;60\nSODA;90",
    theme: "tea",
  }

  files.expect_run("--no-table", filled(expected))
}

test "a loose word may be mixed with named ones, and needn't meet --min-rating" with scenarios {
  expected = """
    S U E T
    U # # E
    N O V A

       Across  Rating       Down  Rating
    1  SUET     theme    1  SUN       90
    3  NOVA        70    2  TEA    theme

    The least familiar word is rated 70. No fill is more familiar.

    """
  files = Files {
    grid: frame,
    list: "SALT;90\nTEA;30\nSUN;90\nSOS;60\nSODA;90\nNOVA;70\nSTY;40\nYOGA;90",
    theme: "tea\n1A suet",
  }

  files.expect_run("--min-rating 50 --no-table", filled(expected))
}

test "loose words that aren't entries are listed in the file's order" with scenarios {
  expected = """
    S A L T
    U # # E
    N O V A

       Across  Rating       Down  Rating
    1  SALT        90    1  SUN       90
    3  NOVA        70    2  TEA       80

    Left out: JAM, ICECREAM.

    The least familiar word is rated 70. No fill is more familiar.

    """
  files = Files {
    grid: frame,
    list: "SALT;90\nSUN;90\nNOVA;70\nTEA;80",
    theme: "jam\ntea\nice cream",
  }

  files.expect_run("--pick 0 --no-table", filled(expected))
}

test "placing a loose word is a try" with scenarios {
  expected = """
    The search budget ran out. A fill may still exist, so try a larger --budget.

    """
  files = Files { grid: "...\n###\n...", list: "DOG;90", theme: "tea\njam" }
  files.expect_run("--budget 1 --no-table", out_of_budget(expected))
}

test "a loose word that's left without a slot is refused" with scenarios {
  expected = refusal("theme.txt, line 2: there's no free slot of 3 squares left for JAM")
  files = Files { grid: frame, list: "SALT;90\nNOVA;70", theme: "tea\njam\n1D sun" }
  files.expect_run("--no-table", expected)
}

test "words that clash in every placement make an impossible grid, not an input error"
    with scenarios {
  expected = """
    This grid cannot be filled from the words rated 5 or higher.
    No placement of the theme works. A smaller --pick may help.

    Search               Result   Lowest  Average  Words tried  Seconds
    Old: reading order   no fill       -        -            2    0.000
    New: tightest first  no fill       -        -            2    0.000

    """
  files = Files { grid: "...\n.##\n.##", list: "TEN;90", theme: "tea\njam" }
  files.expect_run("--min-rating 5", impossible(expected))
}
