import ./fixtures { read_puzzle, ring }
import ./words

// The puzzle is a ring of four entries, whose top one is the theme word CAT.
fn check_ring(grid: Str) -> Fill? {
  puzzle = read_puzzle(ring, "1A CAT")
  list = words.parse_list("cow;90\nten;80\nwin;70\ncat;60\ncot;50\ntot;40\ntat;30\ntan;20")
  Fill.check(grid.bytes, [], puzzle, list)
}

test "a good fill has its entries and their ratings" {
  fill = check_ring("CATO#EWIN") else panic("this fill is good")
  expect fill.entries.map(entry => entry.word).join(" ") == "CAT COW TEN WIN"
  expect fill.ratings() == [90, 80, 70]
  expect fill.lowest_rating() == 70
}

table Spoiled     | grid: Str {
  unlisted_word   | "CATO#EWON"
  repeated_filler | "CATO#OTOT"
  repeated_theme  | "CATA#OTAT"
  theme_changed   | "COTO#EWIN"
  black_filled    | "CATOXEWIN"
  black_added     | "CATO#EW#N"
  left_blank      | "CATO#EW.N"
  too_short       | "CATO#EWI"
  too_long        | "CATO#EWINS"
}

test "a fill that breaks a rule is refused" { expect check_ring(each(Spoiled.all).grid) is none }

// The entries are CAT, COW, TEN and WIN. Of the loose words, only TEN is listed.
fn check_placement(pick: Size, loose_slots: [Size]) -> Fill? {
  puzzle = read_puzzle(ring, "1A CAT\ncow\nten\nhen", pick)
  Fill.check("CATO#EWIN", loose_slots, puzzle, words.parse_list("ten;80\nwin;70"))
}

test "a loose word has a rating only if it wasn't placed" {
  expect check_placement(1, [1]) is some(one) and one.ratings() == [80, 70]
  expect check_placement(2, [1, 2]) is some(two) and two.ratings() == [70]
}

test "a fill with too few or too many loose words is refused" {
  expect check_placement(each(0, 1, 3), [1, 2]) is none
}

test "only a loose word can be placed, and only a placed word can go unlisted" {
  expect check_placement(each(1, 2), [1, each(0, 3)]) is none
  expect check_placement(1, [2]) is none
}
