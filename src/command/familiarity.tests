// Which fill the command prints, and what it says about better ones.
import server/scenarios
import ../fixtures { ring }
import ../main { Files, cat_ring, filled, with_tool }

test "one obscure word doesn't let the others in" with scenarios {
  list = """
    ANOA;40 ASSET;90 DELAY;90 EASE;90 ENS;40 ESTER;40 FAT;90 FIR;90 INRO;40 LEMON;90 NOD;90
    NODE;70 OARS;80 ONSET;70 RED;90 REDO;70 ROUND;90 SATIN;70 TARE;40 TARN;40 TELAE;40
    TIMER;90 USUAL;90 YES;90 YET;90 YOU;90
    """
  expected = """
    Y O U # # # #
    E A S E # # #
    T R U S T # #
    # S A T I N #
    # # L E M O N
    # # # R E D O
    # # # # R E D

        Across  Rating        Down   Rating
     1  YOU         90     1  YET        90
     4  EASE        90     2  OARS       80
     6  TRUST    theme     3  USUAL      90
     8  SATIN       70     5  ESTER      40
    10  LEMON       90     7  TIMER      90
    12  REDO        70     9  NODE       70
    13  RED         90    11  NOD        90

    The least familiar word is rated 40. No fill is more familiar.

    """
  files = Files {
    grid: "...####\n....###\n.....##\n#.....#\n##.....\n###....\n####...",
    list: list.words().list().join("\n"),
    theme: "6A TRUST",
  }

  files.expect_run("--no-table", filled(expected))
}

test "the second weakest word decides when the weakest is forced" with scenarios {
  expected = """
    C A T
    O # O
    B O Y

       Across  Rating       Down  Rating
    1  CAT      theme    1  COB       30
    3  BOY         60    2  TOY       60

    The least familiar word is rated 30. No fill is more familiar.

    """
  files = Files { grid: ring, list: "COB;30\nTEN;95\nBEN;35\nTOY;60\nBOY;60", theme: "1A CAT" }
  files.expect_run("--no-table", filled(expected))
}

test "the third weakest word decides when the two weakest tie" with scenarios {
  expected = """
    C A T
    O # O
    B O Y

       Across  Rating       Down  Rating
    1  CAT      theme    1  COB       30
    3  BOY         90    2  TOY       50

    The least familiar word is rated 30. No fill is more familiar.

    """
  files = Files { grid: ring, list: "COB;30\nTEN;80\nBIN;50\nTOY;50\nBOY;90", theme: "1A CAT" }
  files.expect_run("--no-table", filled(expected))
}

test "one point on the weakest word outweighs all the others" with scenarios {
  expected = """
    C A T
    O # O
    W A Y

       Across  Rating       Down  Rating
    1  CAT      theme    1  COW       50
    3  WAY         50    2  TOY       50

    The least familiar word is rated 50. No fill is more familiar.

    """
  files = Files {
    grid: ring,
    list: "COB;49\nTEN;100\nBIN;100\nCOW;50\nTOY;50\nWAY;50",
    theme: "1A CAT",
  }

  files.expect_run("--no-table", filled(expected))
}

test "a word isn't repeated to make a fill more familiar" with scenarios {
  expected = """
    T O T
    A # E
    P E N

       Across  Rating       Down  Rating
    1  TOT      theme    1  TAP       40
    3  PEN         80    2  TEN       90

    The least familiar word is rated 40. No fill is more familiar.

    """
  files = Files { grid: ring, list: "TEN;90\nNUN;90\nTAP;40\nNAP;70\nPEN;80", theme: "1A TOT" }
  files.expect_run("--no-table", filled(expected))
}

test "the polished fill is printed when another only ties with it" with scenarios {
  expected = """
    C A T
    O # E
    B I N

       Across  Rating       Down  Rating
    1  CAT      theme    1  COB       30
    3  BIN         50    2  TEN       80

    The least familiar word is rated 30. No fill is more familiar.

    """
  files = Files { grid: ring, list: "COB;30\nTEN;80\nBIN;50\nTOY;50\nBOY;80", theme: "1A CAT" }
  files.expect_run("--no-table", filled(expected))
}

test "a fill isn't called the best when polishing ran out of budget" with scenarios {
  with_tool(() => {
    files = Files { ..cat_ring, list: "cow;99\ncob;90\ncup;60\ntan;60\nwen;5\nben;10\npen;60" }
    expect files.run("--budget 5").stdout
      .contains("The least familiar word is rated 10. A larger --budget may do better.")
    expect files.run("--budget 6").stdout
      .contains("The least familiar word is rated 60. No fill is more familiar.")
  })
}

test "a first fill is printed as it is when the budget is too small to improve it" with scenarios {
  expected = """
    C A T
    O # A
    B E N

       Across  Rating       Down  Rating
    1  CAT      theme    1  COB       90
    3  BEN         10    2  TAN       60

    The least familiar word is rated 10. A larger --budget may do better.

    """
  files = Files {
    grid: ring,
    list: "COW;99\nCOB;90\nCUP;60\nTAN;60\nWEN;5\nBEN;10\nPEN;60\n",
    theme: "1A CAT\n",
  }

  files.expect_run("--budget 5 --no-table", filled(expected))
}

test "a polished fill is printed as it is when refining's tenth of the budget is too small"
    with scenarios {
  expected = """
    C A T
    O # E
    B E N

       Across  Rating       Down  Rating
    1  CAT      theme    1  COB       30
    3  BEN         35    2  TEN       95

    The least familiar word is rated 30. No fill has a higher lowest rating. A larger --budget may improve the other words.

    """
  files = Files { grid: ring, list: "COB;30\nTEN;95\nBEN;35\nTOY;60\nBOY;60\n", theme: "1A CAT\n" }
  files.expect_run("--budget 10 --no-table", filled(expected))
}

test "a fill is only called the best for its lowest rating until refining has finished"
    with scenarios {
  with_tool(() => {
    // TAN can't be avoided, so polishing keeps WEN, though CUP and PEN would do better.
    files = Files { ..cat_ring, list: "cow;99\ncup;90\ntan;5\nwen;5\npen;90" }
    cut_short = files.run("--budget 30").stdout
    expect cut_short.starts_with("C A T\nO # A\nW E N\n")
      and cut_short.contains(
        "rated 5. No fill has a higher lowest rating. A larger --budget may improve the other words.\n"
      )

    // A tenth of this, rounded up, is the four tries that refining needs.
    finished = files.run("--budget 31").stdout
    expect finished.starts_with("C A T\nU # A\nP E N\n")
    expect finished.contains("rated 5. No fill is more familiar.\n")
    expect finished.ends_with("""
      Polishing            filled       5     36.3            0    0.000
      Refining             filled       5     61.7            4    0.000

      """)
  })
}
