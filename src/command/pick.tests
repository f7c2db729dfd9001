// What --pick chooses, what it may ask for, and the advice about it.
import server/scenarios
import ../fixtures { frame }
import ../main { Files, bare_ring, files_of, filled, impossible, refusal, with_tool }
import ../model { Sample }

test "--pick leaves out the words that don't work or fit nowhere" with scenarios {
  expected = """
    S A L T
    U # # E
    N O V A

       Across  Rating       Down  Rating
    1  SALT        90    1  SUN       90
    3  NOVA        70    2  TEA    theme

    Left out: JAM, ICECREAM.

    The least familiar word is rated 70. No fill is more familiar.

    """
  files = Files {
    grid: frame,
    list: "SALT;90\nSUN;90\nNOVA;70\nJOBS;80\nMAPS;90\nSOS;60",
    theme: "jam\nice cream\ntea",
  }

  files.expect_run("--pick 1 --no-table", filled(expected))
}

test "a loose word that isn't picked may be filler" with scenarios {
  expected = """
    S A L T
    U # # E
    N O V A

       Across  Rating       Down  Rating
    1  SALT        90    1  SUN       90
    3  NOVA        70    2  TEA    theme

    Left out: EGG.

    The least familiar word is rated 70. No fill is more familiar.

    """
  files = Files { grid: frame, list: "SALT;90\nSUN;90\nNOVA;70\nTEA;80", theme: "salt\ntea\negg" }
  files.expect_run("--pick 1 --no-table", filled(expected))
}

test "--pick can't ask for more words than can have slots" with scenarios {
  expected = refusal("--pick is 3, but only 2 loose words can have a slot")
  files = Files { grid: frame, list: "SALT;90\nNOVA;70", theme: "tea\njam\negg\ntoast" }
  files.expect_run("--pick 3 --no-table", expected)
}

test "--pick can't ask for a used word" with scenarios {
  expected = refusal(
    "--pick is 2, but only 1 loose word can have a slot (the book has already used TEA, MILK)"
  )
  files = Files { grid: frame, list: "SALT;90", theme: "tea\njam\nmilk", used: "milk\ntea\nsalt" }
  files.expect_run("--pick 2", expected)
}

test "a used word doesn't count toward --pick, even if there's a slot for it" with scenarios {
  expected =
    refusal("--pick is 2, but only 1 loose word can have a slot (the book has already used JAM)")
  files = Files {
    grid: frame,
    list: "SALT;90\nSUN;90\nNOVA;70\nSOS;60\nSODA;90\n",
    theme: "tea\njam\n",
    used: "jam\n",
  }

  files.expect_run("--pick 2 --no-table", expected)
}

test "without a theme, only --pick 0 is accepted" with scenarios {
  with_tool(() => {
    expect bare_ring.run("--pick 0") == bare_ring.run()
    expect bare_ring.run("--pick 1")
      == refusal("--pick is 1, but only 0 loose words can have a slot")
    expect bare_ring.run("--pick=-1").exit_code == 2
  })
}

test "an impossible grid suggests a smaller --pick" with scenarios {
  expected = """
    This grid cannot be filled from this word list.
    No placement of the theme works. A smaller --pick may help.

    """
  files = Files { grid: frame, list: "SALT;90\nSUN;90\nNOVA;70\nTEA;80", theme: "milk\ntea" }
  files.expect_run("--no-table", impossible(expected))
}

test "a smaller --pick isn't suggested when every word is used" with scenarios {
  expected = """
    This grid cannot be filled from the unused words.

    Search               Result   Lowest  Average  Words tried  Seconds
    Old: reading order   no fill       -        -            0    0.000
    New: tightest first  no fill       -        -            0    0.000

    """
  files = Files { grid: "...", list: "CAT;90\nDOG;90", theme: "cat", used: "cat\ndog" }
  files.expect_run("", impossible(expected))
}

// Only --pick 2 fills these two slots, since the list has no word for either.
const two_slots = "...\n###\n...\n"

test "a smaller --pick isn't suggested when a larger one might work" with scenarios {
  expected = """
    This grid cannot be filled from this word list.
    No placement of the theme works. Another --pick may help.

    """
  files = Files { grid: two_slots, list: "SALT;90\n", theme: "tea\njam\n" }
  files.expect_run("--pick 1 --no-table", impossible(expected))
}

test "another --pick is suggested when the grid can't be filled without its theme" with scenarios {
  expected = """
    This grid cannot be filled from this word list.
    Another --pick may help.

    """
  files = Files { grid: two_slots, list: "SALT;90\n", theme: "tea\njam\n" }
  files.expect_run("--pick 0 --no-table", impossible(expected))
}

test "a smaller --pick is suggested when the other words are used or have no slot" with scenarios {
  expected = """
    This grid cannot be filled from the unused words.
    No placement of the theme works. A smaller --pick may help.

    """
  files = Files { grid: two_slots, list: "SALT;90\n", theme: "tea\njam\ntoast\n", used: "jam\n" }
  files.expect_run("--pick 1 --no-table", impossible(expected))
}

test "the advice on --pick never leads away from a pick that fills" with scenarios {
  set_time_limit(120s)
  with_tool(() => {
    var needs_larger = 0, needs_smaller = 0
    for seed in 0..300 {
      sample = Sample.with_used_words(u64(seed))
      files = files_of(sample)
      runs =
        List.filled_by(sample.loose.size + 1, pick => files.run("--min-rating 40 --pick {pick}"))
      for pick, ran in runs {
        if ran.exit_code != 1 { continue }

        suggests_any = ran.stdout.contains("Another --pick may help.")
        if runs[pick..].any(other => other.exit_code == 0) {
          expect suggests_any
          needs_larger += 1
        }

        if runs[..pick].any(other => other.exit_code == 0) {
          expect suggests_any or ran.stdout.contains("A smaller --pick may help.")
          needs_smaller += 1
        }

        // Nor does it lead to one that's refused.
        if suggests_any { expect runs[pick + 1].exit_code != 2 }
      }
    }

    // Both directions have to be needed for this test to mean anything.
    expect needs_larger >= 10 and needs_smaller >= 10
  })
}
