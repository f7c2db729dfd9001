import ./fixtures { read_puzzle }
import ./words

test "the check on the lookup notices a missing word" {
  puzzle = read_puzzle("...\n.##", "1D AT")
  list = words.parse_list("ant;4\nbee;3\nape;2\nat;1")
  expect look_up(puzzle, Lexicon.index(list.map(listed => listed.word))) == [[0, 2], [3]]
  expect is_complete([[0, 2], [3]], puzzle, list)
  expect not is_complete([[0], [3]], puzzle, list) and not is_complete([[0, 2]], puzzle, list)
}
