import ./fixtures { ample_budget, frame, read_puzzle, ring }
import ./model { Sample }
import ./words

// Polishes the first fill that the search finds, if there is one.
fn polish_first(grid: Str, theme: Str, listed: Str, budget: Size) -> Polished? {
  puzzle = read_puzzle(grid, theme)
  list = words.parse_list(listed)
  lexicon = Lexicon.index(list.map(rated => rated.word))
  :filled(first) =
    search.fill_tightest_first(puzzle, list, lexicon, 0, ample_budget).outcome else return none
  polish(first, puzzle, list, lexicon, budget)
}

test "a favorite word is given up if it forces an obscure one, unless the budget runs out" {
  listed = "cow;99\ncup;60\ntan;60\nwen;5\npen;60"
  polished = polish_first(ring, "1A CAT", listed, 3) else panic("there's a fill")
  expect polished.fill.grid == "CATU#APEN".bytes and polished.is_best

  cut_short = polish_first(ring, "1A CAT", listed, 2) else panic("there's a fill")
  expect cut_short.fill.grid == "CATO#AWEN".bytes and not cut_short.is_best and cut_short.tries == 2
}

test "a fill of theme words or top-rated words needs no polish" {
  polished = polish_first("...", each("", "1A CAT"), "dog;100", 0) else panic("there's a fill")
  expect polished.is_best and polished.tries == 0
}

test "polishing reaches the model's best lowest rating" {
  var improved = 0
  for seed in 0..500 {
    sample = Sample.from_seed(u64(seed))
    fills = sample.all_fills()
    polished =
      polish_first(sample.grid_file(), sample.theme_file(), sample.list_file(), ample_budget)
    expect polished.map(best => fills[best.fill.grid.utf8_lossy()]) == fills.values().max()
    expect polished is none or polished?.is_best == true

    first = polish_first(sample.grid_file(), sample.theme_file(), sample.list_file(), 0)
    if first?.fill != polished?.fill { improved += 1 }
  }

  // Some first fills have to be beaten for this test to mean anything.
  expect improved > 10
}

test "polishing may move a loose word" {
  // TEA goes down the left at first, where it needs TARN.
  listed = "tarn;40\nalso;90\nneo;40\nsalt;90\nsun;90\nnova;70"
  polished = polish_first(frame, "tea", listed, 100) else panic("there's a fill")
  expect polished.fill.grid == "SALTU##ENOVA".bytes and polished.is_best and polished.tries == 4
}
