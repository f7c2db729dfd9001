import ./fixtures { ring }
import ./words

fn ring_puzzle() -> Puzzle { Puzzle.parse(ring) }

// Gives each slot its own words, which are separated by spaces.
fn start(choices: [Str]) -> (List<RatedWord>, Board?) {
  var list = List<RatedWord>(), candidates = List<List<WordId>>()
  for choice in choices {
    first = list.size
    for word in choice.words() { list.push(RatedWord { word, rating: 50 }) }
    candidates.push(List.filled_by(list.size - first, offset => u32(first + offset)))
  }

  board = Board.start(ring_puzzle(), list, candidates)
  (list, board)
}

fn describe(board: Board, list: [RatedWord]) -> Text {
  board.slots
    .map(state => match state {
      :theme => Text("theme")
      :open(candidates) => candidates.value.map(id => list[id].word).join(" ")
      :placed(id) => "[{list[id].word}]"
    })
    .join(", ")
}

test "a word with no partner in a crossing slot is dropped before any choice" {
  (list, some(board)) =
    start(["CAT DOG ZIP", "COW DIP", "TEN GUT TOO", "WIN PAT PUN"]) else panic("no board")
  expect describe(board, list) == "CAT DOG, COW DIP, TEN GUT, WIN PAT PUN"
}

test "a choice narrows the slots that it crosses, and those that they cross" {
  (list, some(board)) =
    start(["CAT DOG", "COW DIP", "TEN GUT", "WIN PAT PUN"]) else panic("no board")
  next = board.after_placing(ring_puzzle(), list, 0, 0) else panic("CAT fits")
  expect describe(next, list) == "[CAT], COW, TEN, WIN"
  expect next.has_placed(0) and not next.has_placed(1)
  expect next.grid(ring_puzzle(), list) == "CAT.#....".bytes
  expect next.tightest_slot(no_setbacks(ring_puzzle())) == 1
}

test "a choice that leaves a distant slot with no word is refused at once" {
  (list, some(board)) = start(["CAT DOG", "COW DIP", "TEN GUT", "WET PUN"]) else panic("no board")
  expect board.after_placing(ring_puzzle(), list, 0, each(0, 1)) is none
}

test "there's no board if a slot has no word from the start" {
  expect start(["CAT", "COW", "TEN", each("", "WET")]).1 is none
}

test "the tightest slot has the fewest candidates" {
  (_, some(board)) =
    start(["CAT COT CUT", "COW CAW CHW", "TEN TAN", "WIN WON"]) else panic("no board")
  expect board.tightest_slot(no_setbacks(ring_puzzle())) == 2
}

test "a slot's candidates are divided by one more than its setbacks" {
  (_, some(board)) =
    start(["CAT COT CUT", "COW CAW CHW", "TEN TAN", "WIN WON"]) else panic("no board")
  expect board.tightest_slot([0, 1, 0, 0]) == 1
  expect board.tightest_slot([0, 1, 0, 1]) == 3

  // Reading order breaks a tie.
  expect board.tightest_slot([0, 2, 0, 1]) == 1
}

test "dropping a slot's first words narrows the others, and lowers its ceiling" {
  list = words.parse_list("cat;90\ndog;80\ncow;70\ndip;60\nten;50\ngut;40\nwin;30\npat;20")
  var board =
    Board.start(ring_puzzle(), list, [[0, 1], [2, 3], [4, 5], [6, 7]]) else panic("no board")
  expect board.slots.filter_map(state => state.ceiling(list)) == [90, 70, 50, 30]

  expect board.drop_first(ring_puzzle(), list, 0, 1)
  expect describe(board, list) == "DOG, DIP, GUT, PAT"
  expect board.slots.filter_map(state => state.ceiling(list)) == [80, 60, 40, 20]
  expect not board.drop_first(ring_puzzle(), list, 0, 1)
}

test "obscure words are dropped, except where a slot has nothing better" {
  list = words.parse_list("cat;90\ncow;80\nten;70\ntan;60\ntin;59\nwin;30\nwon;30\nwen;29")
  var board =
    Board.start(ring_puzzle(), list, [[0], [1], [2, 3, 4], [5, 6, 7]]) else panic("no board")
  expect board.drop_obscure(ring_puzzle(), list, 60)
  expect describe(board, list) == "CAT, COW, TEN TAN, WIN WON"
}
