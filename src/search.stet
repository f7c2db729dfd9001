// The new search. It starts from the old module's lookup, places the loose words, and then always
// fills the tightest slot next. It narrows the other slots after each choice.
import ./board { Board, Spot }
import ./fill { Fill, obeys_rules }
import ./job { Job }
import ./results { Outcome }
import ./searcher { Searcher, checked_fill, search_from_start }
import ./words { Rating }

// An easy placement fills in a try or two for each slot.
const first_turn_per_slot = 10
const turn_growth = 10

// Looks for a fill whose filler is all rated `floor` or higher.
pub fn fill_tightest_first(job: Job, floor: Rating, edit tries_left: Size) -> Outcome {
  claim tries_left <= old tries_left
  claim if result is :out_of_budget { tries_left == 0 }
  claim if result is :filled(fill) {
    obeys_rules(fill, job.puzzle, job.list) and fill.is_rated_at_least(floor)
  }

  claim if result is :impossible {
    every fill: Fill {
      not (obeys_rules(fill, job.puzzle, job.list) and fill.is_rated_at_least(floor))
    }
  }

  outcome = search_from_start(job, floor, edit tries_left, place_rest)

  // Polishing would go round and round on a fill that's no better than the last.
  if outcome is :filled(fill) and fill.lowest_rating() is some(lowest) and lowest < floor {
    panic("the search used a word that's rated too low")
  }

  outcome
}

// Goes through the placements that begin with the board's, until one of them fills.
fn place_rest(board: Board, edit searcher: Searcher) -> Outcome {
  claim searcher.follows(old searcher)
  claim if result is :out_of_budget { searcher.tries_left == 0 }
  claim if result is :filled(fill) { obeys_rules(fill, searcher.puzzle, searcher.list) }
  claim if result is :impossible {
    every fill: Fill { not board.admits(fill, searcher.puzzle, searcher.list) }
  }

  if board.is_placement_done(searcher.puzzle) { return descend(board, edit searcher) }

  // One bad place for the first word could use up the whole budget. So its spots take turns, and
  // those that aren't settled start again with longer ones.
  var turn: Size = if board.placement.is_empty() {
    first_turn_per_slot * searcher.puzzle.slots.size
  } else {
    searcher.tries_left
  }

  var spots = board.next_spots(searcher.puzzle)
  while not spots.is_empty() {
    invariant every fill: Fill {
      if board.admits(fill, searcher.puzzle, searcher.list) { board.has_next(spots, fill) }
    }

    var unsettled = List<Spot>()
    for at, spot in spots {
      invariant every fill: Fill {
        if board.admits(fill, searcher.puzzle, searcher.list)
            and board.has_next(spots[..at], fill) {
          board.has_next(unsettled, fill)
        }
      }

      if not searcher.spend_try() { return :out_of_budget }

      next = board.after_placing_loose(searcher.puzzle, searcher.list, spot) else continue
      outcome = searcher.lend(turn, (edit borrower) => place_rest(next, edit borrower))
      match outcome {
        :filled(_) => return outcome
        :impossible => {}
        :out_of_budget => unsettled.push(spot)
      }
    }

    spots = unsettled
    turn = min(turn_growth * turn, searcher.tries_left)
  }

  :impossible
}

// Fills a board whose loose words are all placed. After each word that leads nowhere, another slot
// may be the tightest.
fn descend(take board: Board, edit searcher: Searcher) -> Outcome {
  proved require board.is_placement_done(searcher.puzzle)
  claim searcher.follows(old searcher)
  claim if result is :out_of_budget { searcher.tries_left == 0 }
  claim if result is :filled(fill) { obeys_rules(fill, searcher.puzzle, searcher.list) }
  claim if result is :impossible {
    every fill: Fill { not (old board).admits(fill, searcher.puzzle, searcher.list) }
  }

  while board.tightest_slot(searcher.setbacks) is some(index) {
    invariant every fill: Fill {
      if (old board).admits(fill, searcher.puzzle, searcher.list) {
        board.admits(fill, searcher.puzzle, searcher.list)
      }
    }

    if searcher.try_first_word(edit board, index, descend) is some(outcome) { return outcome }
  }

  grid = board.grid(searcher.puzzle, searcher.list)
  :filled(checked_fill(grid, board.loose_slots(), searcher.puzzle, searcher.list))
}
