// These tests call the real C code, in its sandbox.

fn look_up(lexicon: Lexicon, pattern: Str) -> List<u32> { lexicon.lookup(copy pattern.bytes) }

test "a lookup finds the words that match, in the list's order" {
  lexicon = Lexicon.index(["CUT", "CATS", "DOG", "CAT", "ZZZ"])
  expect look_up(lexicon, "C.T") == [0, 3]
  expect look_up(lexicon, "...") == [0, 2, 3, 4]
  expect look_up(lexicon, "ZZZ") == [4]
  expect look_up(lexicon, each("", "..", "C.G", ".....")).is_empty()
  expect look_up(Lexicon.index([]), "...").is_empty()
}

// The first and last letters are enough to make words overlap.
table Letter | text: Str {
  a          | "A"
  z          | "Z"
}

test "a lookup agrees with a plain scan" (spellings: List<List<Letter>>, pattern: List<Letter?>) {
  listed = spellings.filter(letters => letters.size > 0)
  var expected = List<u32>()
  for id, letters in listed {
    if letters.size != pattern.size { continue }
    if every i, wanted in pattern { wanted is none or wanted == letters[i] } {
      expected.push(u32(id))
    }
  }

  lexicon = Lexicon.index(listed.map(letters => Word(letters.map(letter => letter.text).join(""))))
  expect look_up(lexicon, pattern.map(letter => letter?.text else ".").join("")) == expected
}
