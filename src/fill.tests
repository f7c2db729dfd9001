import ./words

// The puzzle is a ring of four entries, whose top one is the theme word CAT.
fn check_ring(grid: Str) -> Fill? {
  var puzzle = Puzzle.parse("...\n.#.\n...")
  puzzle.add_theme("1A CAT")
  list = words.parse_list("cow;90\nten;80\nwin;70\ncat;60\ncot;50\ntot;40\ntat;30\ntan;20")
  Fill.check(grid.bytes, puzzle, list)
}

test "a good fill has its entries and their ratings" {
  fill = check_ring("CATO#EWIN") else panic("this fill is good")
  expect fill.entries.map(entry => entry.word).join(" ") == "CAT COW TEN WIN"
  expect fill.ratings() == [90, 80, 70]
  expect fill.lowest_rating() == 70
}

table Spoiled     | grid: Str {
  unlisted_word   | "CATO#EWON"
  repeated_filler | "CATO#OTOT"
  repeated_theme  | "CATA#OTAT"
  theme_changed   | "COTO#EWIN"
  black_filled    | "CATOXEWIN"
  black_added     | "CATO#EW#N"
  left_blank      | "CATO#EW.N"
  too_short       | "CATO#EWI"
  too_long        | "CATO#EWINS"
}

test "a fill that breaks a rule is refused" { expect check_ring(each(Spoiled.all).grid) is none }
