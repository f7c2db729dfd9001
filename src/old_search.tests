import ./fixtures { ample_budget, read_puzzle, ring }
import ./model { Sample }
import ./words

fn attempt(grid: Str, theme: Str, pick: Size, listed: Str, budget: Size) -> Attempt {
  puzzle = read_puzzle(grid, theme, pick)
  list = words.parse_list(listed)
  run_old_filler(puzzle, list, Lexicon.index(list.map(rated => rated.word)), budget)
}

test "the tries of every placement are added up, placing included" {
  // It tries TEN TOP across the top, TEN TOP down the left, and then TEN CAT COW WIN.
  listed = "cat;90\ncow;80\ntop;70\nwin;50"
  found = attempt(ring, "ten", 1, listed, each(8, 100))
  expect found.tries == 8 and found.outcome is :filled(fill) and fill.grid == "CATO#EWIN".bytes

  budget = each(0..8)
  expect attempt(ring, "ten", 1, listed, budget)
    == Attempt { outcome: :out_of_budget, tries: budget }
}

test "a loose word that clashes isn't written, so it isn't a try" {
  expect attempt("...\n.##\n.##", "1A cat\ndog", 1, "cow;90", 0)
    == Attempt { outcome: :impossible, tries: 0 }
}

test "the old filler finds a fill exactly when one of the model's placements has one" (seed: u64) {
  sample = Sample.with_loose_words(seed)
  fills = sample.placements().flat_map(placed => placed.all_fills().keys())
  found =
    attempt(sample.grid_file(), sample.theme_file(), sample.pick, sample.list_file(), ample_budget)
  if fills.is_empty() {
    expect found.outcome is :impossible
  } else {
    expect found.outcome is :filled(fill) and fills.has(fill.grid.utf8_lossy())
  }
}

test "the old filler isn't called for a placement that it would give up without a try" {
  // TEA and JAM each leave the two-square slot open, and OJ doesn't.
  found = attempt("..#...", "tea\njam\noj", 1, "cat;90", 9)
  expect found.tries == 4 and found.outcome is :filled(fill) and fill.grid == "OJ#CAT".bytes
  expect old_module.OldModule.fill.calls.size == 1
}
