fn describe(puzzle: Puzzle) -> Text {
  puzzle.slots.map(slot => "{slot.name()}={slot.squares}").join(" ")
}

test "slots are numbered as in a printed crossword" {
  expect describe(Puzzle.parse("#..\n...\n..#\n"))
    == "1A=[1, 2] 1D=[1, 4, 7] 2D=[2, 5] 3A=[3, 4, 5] 3D=[3, 6] 4A=[6, 7]"
}

test "a square may be in only one entry" {
  expect describe(Puzzle.parse("...\r\n.#.\r\n\r\n")) == "1A=[0, 1, 2] 1D=[0, 3] 2D=[2, 5]"
  expect describe(Puzzle.parse(".\n.\n#\n.\n.")) == "1D=[0, 1] 2D=[3, 4]"
}

test "a bad grid is reported by its line" {
  expect Puzzle.parse("...\n..") fails BadLine { number: 2, .. }
  expect Puzzle.parse("...\n\n...") fails BadLine { number: 2, .. }
  expect Puzzle.parse("...\n.A.") fails BadLine { number: 2, .. }
  expect Puzzle.parse(each("", "\n", "##\n##")) fails BadLine { number: 1, .. }
  expect Puzzle.parse("..#\n##.") fails BadLine {
    number: 2,
    problem: "the white square in column 3 isn't part of any entry",
  }
}

test "theme entries are written into their slots" {
  var puzzle = Puzzle.parse("...\n.#.\n...")
  puzzle.add_theme("# Pets\n1a cat\n1D\tC-o w\n")
  expect puzzle.squares == "CATO#.W..".bytes
  expect puzzle.slots.map(slot => slot.theme else "-").join(" ") == "CAT COW - -"
}

table BadTheme | line: Str | problem: Str {
  no_word      | "2D"      | "expected a slot and a word made of the letters A to Z, as in 1A APPLE"
  no_slot      | "2A TOP"  | "the grid has no slot named 2A"
  taken        | "1A COW"  | "1A already holds CAT"
  repeated     | "1D CAT"  | "CAT is already in the theme"
  too_short    | "2D TO"   | "2D has 3 squares, but TO has 2 letters"
  too_long     | "2D TOPS" | "2D has 3 squares, but TOPS has 4 letters"
  clash        | "2D DOG"  | "letter 1 of DOG crosses the T of another theme entry"
}

test "a theme entry that doesn't fit is refused" {
  bad = each(BadTheme.all)
  var puzzle = Puzzle.parse("...\n.#.\n...")
  expect puzzle.add_theme("1A CAT\n{bad.line}") fails BadLine { number: 2, problem: bad.problem }
}
