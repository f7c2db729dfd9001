// The new search. It starts from the old module's lookup, always fills the tightest slot next, and
// narrows the others after each choice.
import ./board { Board, WordId }
import ./fill { Fill, obeys_rules }
import ./old_module { Lexicon }
import ./puzzle { Puzzle, Slot }
import ./words { RatedWord, Rating }

// :impossible means that every possibility was ruled out. :out_of_budget says nothing either way.
pub type Outcome = filled(Fill) | impossible | out_of_budget

// `tries` counts the words that were written into a slot, whether they stayed or not.
pub data Attempt { outcome: Outcome, tries: Size }

// Looks for a fill whose filler is all rated `floor` or higher. `lexicon` is the index of `list`.
pub fn fill_tightest_first(
  puzzle: Puzzle,
  list: [RatedWord],
  lexicon: Lexicon,
  floor: Rating,
  budget: Size,
) -> Attempt {
  claim result.tries <= budget
  claim if result.outcome is :out_of_budget { result.tries == budget }
  claim if result.outcome is :filled(fill) { obeys_rules(fill, puzzle, list) }

  theme_words = puzzle.slots.filter_map(slot => slot.theme)
  candidates = puzzle.slots.map(slot => {
    lexicon.lookup(slot.read(puzzle.squares))
      .filter(id => list[id].rating >= floor and not theme_words.has(list[id].word))
  })

  board = Board.start(puzzle, list, candidates)
    else return Attempt { outcome: :impossible, tries: 0 }
  var tries_left = budget
  outcome = descend(board, puzzle, list, edit tries_left)
  Attempt { outcome, tries: budget - tries_left }
}

fn descend(board: Board, puzzle: Puzzle, list: [RatedWord], edit tries_left: Size) -> Outcome {
  claim tries_left <= old tries_left
  claim if result is :out_of_budget { tries_left == 0 }
  claim if result is :filled(fill) { obeys_rules(fill, puzzle, list) }

  index = board.tightest_slot() else return :filled(
    Fill.check(board.grid(puzzle, list), puzzle, list) else panic("the search broke a rule")
  )

  :open(candidates) = board.slots[index] else panic("the tightest slot is an open one")
  for id in candidates.value {
    if board.has_placed(id) { continue }
    if tries_left == 0 { return :out_of_budget }

    tries_left -= 1
    next = board.after_placing(puzzle, list, index, id) else continue
    outcome = descend(next, puzzle, list, edit tries_left)
    if outcome is not :impossible { return outcome }
  }

  :impossible
}
