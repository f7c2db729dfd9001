// The new search. It starts from the old module's lookup, places the loose words, and then always
// fills the tightest slot next. It narrows the other slots after each choice.
import ./board { Board, has_entry }
import ./candidates
import ./fill { Fill, obeys_rules }
import ./old_module { Lexicon }
import ./puzzle { Puzzle }
import ./words { RatedWord, Rating }

// :impossible means that every possibility was ruled out. :out_of_budget says nothing either way.
pub type Outcome = filled(Fill) | impossible | out_of_budget

// `tries` counts the words that were written into a slot, whether they stayed or not.
pub data Attempt { outcome: Outcome, tries: Size }

// Looks for a fill whose filler is all rated `floor` or higher. `lexicon` is the index of `list`.
pub fn fill_tightest_first(
  puzzle: Puzzle,
  list: [RatedWord],
  lexicon: Lexicon,
  floor: Rating,
  budget: Size,
) -> Attempt {
  claim result.tries <= budget
  claim if result.outcome is :out_of_budget { result.tries == budget }
  claim if result.outcome is :filled(fill) {
    obeys_rules(fill, puzzle, list) and fill.is_rated_at_least(floor)
  }

  claim if result.outcome is :impossible {
    every fill: Fill {
      not (obeys_rules(fill, puzzle, list) and fill.is_rated_at_least(floor))
    }
  }

  matches = candidates.look_up(puzzle, lexicon)
  usable = candidates.usable(matches, puzzle, list, floor)
  var tries_left = budget
  outcome: Outcome = match Board.start(puzzle, list, usable) {
    some(board) => place_rest(board, puzzle, list, edit tries_left)
    none => :impossible
  }

  if outcome is :impossible and not candidates.is_complete(matches, puzzle, list) {
    panic("the old module's lookup is wrong")
  }

  // Polishing would go round and round on a fill that's no better than the last.
  if outcome is :filled(fill) and fill.lowest_rating() is some(lowest) and lowest < floor {
    panic("the search used a word that's rated too low")
  }

  Attempt { outcome, tries: budget - tries_left }
}

// Goes through the placements that begin with the board's, until one of them fills.
fn place_rest(board: Board, puzzle: Puzzle, list: [RatedWord], edit tries_left: Size) -> Outcome {
  claim tries_left <= old tries_left
  claim if result is :out_of_budget { tries_left == 0 }
  claim if result is :filled(fill) { obeys_rules(fill, puzzle, list) }
  claim if result is :impossible {
    every fill: Fill { not board.admits(fill, puzzle, list) }
  }

  if board.to_place(puzzle) == 0 { return descend(board, puzzle, list, edit tries_left) }

  for spot in board.next_spots(puzzle) {
    if tries_left == 0 { return :out_of_budget }

    tries_left -= 1
    next = board.after_placing_loose(puzzle, list, spot) else continue
    outcome = place_rest(next, puzzle, list, edit tries_left)
    if outcome is not :impossible { return outcome }
  }

  :impossible
}

fn descend(board: Board, puzzle: Puzzle, list: [RatedWord], edit tries_left: Size) -> Outcome {
  claim tries_left <= old tries_left
  claim if result is :out_of_budget { tries_left == 0 }
  claim if result is :filled(fill) { obeys_rules(fill, puzzle, list) }
  claim if result is :impossible {
    every fill: Fill { not board.admits(fill, puzzle, list) }
  }

  index = board.tightest_slot() else {
    grid = board.grid(puzzle, list)
    return :filled(
      Fill.check(grid, board.loose_slots(), puzzle, list) else panic("the search broke a rule")
    )
  }

  :open(ids) = board.slots[index] else panic("the tightest slot is an open one")
  for at, id in ids.value {
    invariant every fill: Fill {
      if board.admits(fill, puzzle, list) {
        not has_entry(ids.value[..at], fill.entries[index], list)
      }
    }

    if board.has_placed(id) { continue }
    if tries_left == 0 { return :out_of_budget }

    tries_left -= 1
    next = board.after_placing(puzzle, list, index, id) else continue
    outcome = descend(next, puzzle, list, edit tries_left)
    if outcome is not :impossible { return outcome }
  }

  :impossible
}
