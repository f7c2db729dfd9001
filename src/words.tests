fn describe(list: [RatedWord]) -> Text {
  list.map(listed => "{listed.word}={listed.rating}").join(" ")
}

test "words are ranked by rating, and then alphabetically" {
  list = parse_list("esne;5\npear;90\napple;90\ncat;100\n")
  expect describe(list) == "CAT=100 APPLE=90 PEAR=90 ESNE=5"
}

test "phrases, comments, blank lines and Windows line ends are read" {
  list = parse_list("# Desserts\r\n\r\n Ice cream ; 80 \r\nlady's-finger;0")
  expect describe(list) == "ICECREAM=80 LADYSFINGER=0"
}

test "a word that's listed twice takes its last rating" {
  expect describe(parse_list("cat;10\nCAT;70")) == "CAT=70"
  expect parse_list("cat;70\nCAT;10", min_rating: 50).is_empty()
}

test "a word at the minimum rating is kept" {
  expect describe(parse_list("cat;50\ndog;49", min_rating: 50)) == "CAT=50"
}

test "a bad line is reported by its number" {
  line = each("cat", ";5", "- ;5", "r2d2;5", "café;5", "cat;", "cat;101", "cat;-1", "cat;5;6")
  expect parse_list("dog;5\n\n{line}") fails BadLine { number: 3, .. }
}

test "a curly apostrophe is read like a straight one" {
  expect describe(parse_list("Mother’s Day;90")) == "MOTHERSDAY=90"
}

test "any character in a phrase is a letter, is skipped as punctuation, or is refused" {
  spaces = " \u{a0}"
  hyphens = "-\u{2010}\u{2011}"
  apostrophes = "'‘’"
  punctuation = "{spaces}{hyphens}{apostrophes}".char_list()
  for code in 0..=0x10ffff {
    middle = Char.of(u32(code)) else continue
    word = to_word("a{middle}z")
    if middle is 'a'..='z' | 'A'..='Z' {
      expect word == Word("A{middle}Z".upper_ascii())
    } else if punctuation.has(middle) {
      expect word == Word("AZ")
    } else {
      expect word is none
    }
  }
}

test "the used file may have comments, blank lines, phrases and repeats, or nothing at all" {
  used = parse_used("# Puzzle 1\n\ns-p y\n ice cream \n# sun\nSpy\n")
  expect used.keys().join(" ") == "SPY ICECREAM"
  expect parse_used("").is_empty()
}

test "a used line that isn't a word is reported by its number" {
  line = each("CAT;80", "1A cat", "café", "-", "cat, dog", "cat # a pet")
  expect parse_used("dog\n\n{line}") fails BadLine {
    number: 3,
    problem: "a word must be made of the letters A to Z",
  }
}

test "a used word is left out whatever its rating, but only in the same spelling" {
  list = "ten;100\ntens;60\nspy;20\nso;40\nsod;30\nspy;95"
  expect describe(parse_list(list, used: parse_used("ten\nspy\nsod\nemu"))) == "TENS=60 SO=40"
}

test "a used word's line in the list still has to be right" {
  expect parse_list("cat;101", used: parse_used("cat")) fails BadLine { number: 1, .. }
}
