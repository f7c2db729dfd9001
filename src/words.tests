fn describe(list: [RatedWord]) -> Text {
  list.map(listed => "{listed.word}={listed.rating}").join(" ")
}

test "words are ranked by rating, and then alphabetically" {
  list = parse_list("esne;5\npear;90\napple;90\ncat;100\n")
  expect describe(list) == "CAT=100 APPLE=90 PEAR=90 ESNE=5"
}

test "phrases, comments, blank lines and Windows line ends are read" {
  list = parse_list("# Desserts\r\n\r\n Ice cream ; 80 \r\nlady's-finger;0")
  expect describe(list) == "ICECREAM=80 LADYSFINGER=0"
}

test "a word that's listed twice takes its last rating" {
  expect describe(parse_list("cat;10\nCAT;70")) == "CAT=70"
  expect parse_list("cat;70\nCAT;10", min_rating: 50).is_empty()
}

test "a word at the minimum rating is kept" {
  expect describe(parse_list("cat;50\ndog;49", min_rating: 50)) == "CAT=50"
}

test "a bad line is reported by its number" {
  line = each("cat", ";5", "- ;5", "r2d2;5", "café;5", "cat;", "cat;101", "cat;-1", "cat;5;6")
  expect parse_list("dog;5\n\n{line}") fails BadLine { number: 3, .. }
}

test "a curly apostrophe is read like a straight one" {
  expect describe(parse_list("Mother’s Day;90")) == "MOTHERSDAY=90"
}

test "any character in a phrase is a letter, is skipped as punctuation, or is refused" {
  spaces = " \u{a0}"
  hyphens = "-\u{2010}\u{2011}"
  apostrophes = "'‘’"
  punctuation = "{spaces}{hyphens}{apostrophes}".char_list()
  for code in 0..=0x10ffff {
    middle = Char.of(u32(code)) else continue
    word = to_word("a{middle}z")
    if middle is 'a'..='z' | 'A'..='Z' {
      expect word == Word("A{middle}Z".upper_ascii())
    } else if punctuation.has(middle) {
      expect word == Word("AZ")
    } else {
      expect word is none
    }
  }
}
