// The words that --used keeps out.
import server/scenarios
import ../fixtures { frame, ring }
import ../main { Files, filled, impossible, refusal }

test "a used word stays out of the grid" with scenarios {
  expected = """
    C A T
    O # E
    B E N

       Across  Rating       Down  Rating
    1  CAT      theme    1  COB       30
    3  BEN         35    2  TEN       95

    The least familiar word is rated 30. No fill is more familiar.

    """
  files = Files {
    grid: ring,
    list: "COB;30\nTEN;95\nBEN;35\nTOY;60\nBOY;60\n",
    theme: "1A CAT\n",
    used: "TOY\n",
  }

  files.expect_run("--no-table", filled(expected))
}

test "a used word stays out of a grid that has no theme" with scenarios {
  expected = """
    C A T

       Across  Rating      Down  Rating
    1  CAT         80

    The least familiar word is rated 80. No fill is more familiar.

    """
  files = Files { grid: "...", list: "DOG;90\nCAT;80\nEMU;40\n", used: "dog\n" }
  files.expect_run("--no-table", filled(expected))
}

test "an empty used file keeps nothing out" with scenarios {
  expected = """
    C A T
    O # O
    B O Y

       Across  Rating       Down  Rating
    1  CAT      theme    1  COB       30
    3  BOY         60    2  TOY       60

    The least familiar word is rated 30. No fill is more familiar.

    """
  files = Files {
    grid: ring,
    list: "COB;30\nTEN;95\nBEN;35\nTOY;60\nBOY;60\n",
    theme: "1A CAT\n",
    used: "",
  }

  files.expect_run("--no-table", filled(expected))
}

test "the used file is spelled by the usual rules, and only the same spelling counts"
    with scenarios {
  expected = """
    S U E T
    U # # E
    N O V A

       Across  Rating       Down  Rating
    1  SUET     theme    1  SUN       90
    3  NOVA        70    2  TEA       80

    The least familiar word is rated 70. No fill is more familiar.

    """
  files = Files {
    grid: frame,
    list: "SALT;90\nSUN;90\nNOVA;70\nTEA;80\nSPY;20\nYOGA;90\nSOS;60\nSODA;90\nSPY;95\n",
    theme: "1A suet\n",
    used: "# Puzzle 1\n\ns-p y\nice cream\nteas\n# sun\nSpy\nsod\n",
  }

  files.expect_run("--no-table", filled(expected))
}

test "several words on a used line are one phrase, and SHE'LL gives SHELL its rating"
    with scenarios {
  expected = """
    B E A C H

       Across  Rating      Down  Rating
    1  BEACH       70

    The least familiar word is rated 70. No fill is more familiar.

    """
  files = Files { grid: ".....\n", list: "SHELL;90\nBEACH;70\nSHE'LL;40\n", used: "beach ball\n" }
  files.expect_run("--no-table", filled(expected))
}

test "a used loose word is left out, in the theme file's order" with scenarios {
  expected = """
    S A L T
    O # # W
    S O L O

       Across  Rating       Down  Rating
    1  SALT        90    1  SOS       60
    3  SOLO        80    2  TWO    theme

    Left out: EGG, TEA, JAM.

    The least familiar word is rated 60. No fill is more familiar.

    """
  files = Files {
    grid: frame,
    list: "SALT;90\nSUN;90\nNOVA;70\nSOS;60\nSODA;90\nTEA;90\nTWO;50\nSOLO;80\n",
    theme: "egg\ntea\njam\ntwo\n",
    used: "tea\n",
  }

  files.expect_run("--pick 1 --no-table", filled(expected))
}

test "without --pick, just the unused loose words are placed" with scenarios {
  expected = """
    E M U

       Across  Rating      Down  Rating
    1  EMU      theme

    Left out: CAT, HORSE.

    """
  files = Files { grid: "...", list: "CAT;90", theme: "cat\nemu\nhorse", used: "horse\ncat" }
  files.expect_run("--no-table", filled(expected))
}

test "used loose words are left out in the theme file's order, and not the used file's"
    with scenarios {
  expected = """
    S A L T
    U # # E
    N O V A

       Across  Rating       Down  Rating
    1  SALT        90    1  SUN       90
    3  NOVA        70    2  TEA    theme

    Left out: TOAST, JAM.

    The least familiar word is rated 70. No fill is more familiar.

    """
  files = Files {
    grid: frame,
    list: "SALT;90\nSUN;90\nNOVA;70\nSOS;60\nSODA;90\n",
    theme: "toast\ntea\njam\n",
    used: "jam\ntoast\n",
  }

  files.expect_run("--no-table", filled(expected))
}

test "a named entry that's used is an input error" with scenarios {
  expected = refusal("theme.txt, line 2: the book has already used CAT")
  files = Files { grid: "...", list: "DOG;90", theme: "# Pets\n1A cat", used: "Cat" }
  files.expect_run("--no-table", expected)
}

test "an impossible grid is reported with the unused words" with scenarios {
  expected = """
    This grid cannot be filled from the unused words.

    """
  files = Files {
    grid: ring,
    list: "COB;30\nTEN;95\nBEN;35\nTOY;60\nBOY;60\n",
    theme: "1A CAT\n",
    used: "ten\nboy\n",
  }

  files.expect_run("--no-table", impossible(expected))
}

test "the unused words are reported with --min-rating and the advice about --pick" with scenarios {
  expected = """
    This grid cannot be filled from the unused words rated 50 or higher.
    No placement of the theme works. A smaller --pick may help.

    """
  files = Files {
    grid: frame,
    list: "SALT;90\nSUN;90\nNOVA;70\nSOS;40\nSODA;90\n",
    theme: "tea\n",
    used: "nova\n",
  }

  files.expect_run("--min-rating 50 --no-table", impossible(expected))
}
