import random
import ./fixtures { frame, read_puzzle, ring }
import ./model { Sample }

fn describe(puzzle: Puzzle) -> Text {
  puzzle.slots.map(slot => "{slot.name()}={slot.squares}").join(" ")
}

test "slots are numbered as in a printed crossword" {
  expect describe(Puzzle.parse("#..\n...\n..#\n"))
    == "1A=[1, 2] 1D=[1, 4, 7] 2D=[2, 5] 3A=[3, 4, 5] 3D=[3, 6] 4A=[6, 7]"
}

test "a square may be in only one entry" {
  expect describe(Puzzle.parse("...\r\n.#.\r\n\r\n")) == "1A=[0, 1, 2] 1D=[0, 3] 2D=[2, 5]"
  expect describe(Puzzle.parse(".\n.\n#\n.\n.")) == "1D=[0, 1] 2D=[3, 4]"
}

test "every grid of up to 12 squares has the model's slots, or is refused as the model refuses it" {
  for height in 1..=12 {
    for width in 1..=12 / height {
      for blacks in 0..1 << (height * width) {
        rows = grid_from_bits(height, width, blacks)
        if not model.is_proper(rows) {
          expect Puzzle.parse(rows.join("\n")) fails BadLine { .. }
          continue
        }

        expected = model.places(rows)
          .map(place => "{place.name()}={place.squares.map(((y, x)) => y * width + x)}")
        expect describe(Puzzle.parse(rows.join("\n"))) == expected.join(" ")
      }
    }
  }
}

fn grid_from_bits(height: Int, width: Int, blacks: Int) -> List<Text> {
  List.filled_by(height, y => {
    List
      .filled_by(width, x => if ((blacks >> (y * width + x)) & 1) == 1 { "#" } else { "." })
      .join("")
  })
}

test "a bad grid is reported by its line" {
  expect Puzzle.parse("...\n..") fails BadLine { number: 2, .. }
  expect Puzzle.parse("...\n\n...") fails BadLine { number: 2, .. }
  expect Puzzle.parse("...\n.A.") fails BadLine { number: 2, .. }
  expect Puzzle.parse(each("", "\n", "##\n##")) fails BadLine { number: 1, .. }
  expect Puzzle.parse("..#\n##.") fails BadLine {
    number: 2,
    problem: "the white square in column 3 isn't part of any entry",
  }
}

test "theme entries are written into their slots" {
  puzzle = read_puzzle(ring, "# Pets\n1a cat\n1D\tC-o w\n")
  expect puzzle.squares == "CATO#.W..".bytes
  expect puzzle.slots.map(slot => slot.theme else "-").join(" ") == "CAT COW - -"
}

table BadTheme | line: Str | problem: Str {
  no_word      | "2D"      | "expected a slot and a word made of the letters A to Z, as in 1A APPLE"
  no_slot      | "2A TOP"  | "the grid has no slot named 2A"
  taken        | "1A COW"  | "1A already holds CAT"
  repeated     | "1D CAT"  | "CAT is already in the theme"
  too_short    | "2D TO"   | "2D has 3 squares, but TO has 2 letters"
  too_long     | "2D TOPS" | "2D has 3 squares, but TOPS has 4 letters"
  clash        | "2D DOG"  | "letter 1 of DOG crosses the T of another theme entry"
}

test "a theme entry that doesn't fit is refused" {
  bad = each(BadTheme.all)
  expect read_puzzle(ring, "1A CAT\n{bad.line}") fails BadLine { number: 2, problem: bad.problem }
}

test "a theme is refused at its first entry that repeats a word or clashes with another" {
  var accepted = 0, refused = 0
  for seed in 0..500 {
    var rng = random.new(u64(seed))
    rows = Sample.from_seed(u64(seed)).rows
    var places = model.places(rows)
    rng.shuffle(edit places)

    var puzzle = Puzzle.parse(rows.join("\n"))
    var file = "", used = Set<Text>(), letters = Map<(Int, Int), u8>(), bad_line: Int? = none
    for index, place in places.first_items(4) {
      word = model.random_word(edit rng, place.squares.size)
      file.add("{place.name()} {word}\n")
      var is_good = not used.has(word)
      used.add(word)
      for position, square in place.squares {
        if letters.get_or_insert(square, word[position]) != word[position] { is_good = false }
      }

      if not is_good and bad_line is none { bad_line = index + 1 }
    }

    if bad_line is some(number) {
      expect puzzle.add_theme(file) fails BadLine { number: number, .. }
      refused += 1
    } else {
      puzzle.add_theme(file)
      var expected = rows.join("").into_bytes()
      for (y, x), letter in letters { expected[y * rows[0].size + x] = letter }
      expect puzzle.squares == expected
      accepted += 1
    }
  }

  expect accepted > 100 and refused > 100
}

test "a line that doesn't begin with a digit is a loose word" {
  puzzle = read_puzzle(ring, "tea\n1A cat\n# Sweet\n  Ice cream\n", pick: 1)
  expect puzzle.pickable.join(" ") == "TEA ICECREAM" and puzzle.squares == "CAT.#....".bytes
}

test "a loose word is spelled by the usual rules" {
  expect read_puzzle("...", each("A1 cat", "café", "-")) fails BadLine {
    number: 1,
    problem: "a word must be made of the letters A to Z",
  }
}

test "a repeated theme word is refused at the later line, whichever of them is loose" {
  expect read_puzzle(ring, each("cat\n\nC-at", "1A cat\n\ncat", "cat\n\n1A cat")) fails BadLine {
    number: 3,
    problem: "CAT is already in the theme",
  }
}

test "without a pick, the first loose word that's left without a slot is refused" {
  expect read_puzzle(frame, "milk\ntea\n\njam\ntoast\n1D sun") fails BadLine {
    number: 4,
    problem: "there's no free slot of 3 squares left for JAM",
  }
}

test "as many loose words can be picked as the model has room for" (seed: u64) {
  sample = Sample.with_loose_words(seed)
  puzzle = read_puzzle(sample.grid_file(), sample.theme_file(), pick: 0)
  expect puzzle.max_pick() == sample.room()
}

test "a used loose word is passed over, and needs no slot" {
  puzzle = read_puzzle(frame, "egg\ntea\ntoast\njam", used: "Toast\negg\nteas")
  expect puzzle.loose.join(" ") == "EGG TEA TOAST JAM" and puzzle.pickable.join(" ") == "TEA JAM"
  expect puzzle.pick == 2 and puzzle.max_pick() == 2
}

test "a used loose word still can't be repeated" {
  expect read_puzzle(ring, each("cat\nC-at", "cat\n1A cat"), used: "cat") fails BadLine {
    number: 2,
    problem: "CAT is already in the theme",
  }
}

test "a named entry that's used is refused" {
  expect read_puzzle(ring, "1A cat\n\n1D c-ow", used: "cats\nCow") fails BadLine {
    number: 3,
    problem: "the book has already used COW",
  }
}
