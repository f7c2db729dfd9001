test "words are ranked by rating, and then alphabetically" {
  list = WordList.parse("esne;5\npear;90\napple;90\ncat;100\n")
  expect list.words.join(" ") == "CAT APPLE PEAR ESNE"
  expect list.ratings.get("ESNE") == 5
}

test "phrases, comments, blank lines and Windows line ends are read" {
  list = WordList.parse("# Desserts\r\n\r\n Ice cream ; 80 \r\nlady's-finger;0")
  expect list.words.join(" ") == "ICECREAM LADYSFINGER"
}

test "a word that's listed twice takes its last rating" {
  expect WordList.parse("cat;10\nCAT;70").ratings == Map.of_pairs([("CAT", 70)])
  expect WordList.parse("cat;70\nCAT;10", min_rating: 50).words.is_empty()
}

test "a word at the minimum rating is kept" {
  expect WordList.parse("cat;50\ndog;49", min_rating: 50).words.join(" ") == "CAT"
}

test "a bad line is reported by its number" {
  line = each("cat", ";5", "- ;5", "r2d2;5", "café;5", "cat;", "cat;101", "cat;-1", "cat;5;6")
  expect WordList.parse("dog;5\n\n{line}") fails BadLine { number: 3, .. }
}
