// The new search. It starts from the old module's lookup, places the loose words, and then always
// fills the tightest slot next. It narrows the other slots after each choice.
import ./board { Board, Setbacks, Spot, is_entry, no_setbacks }
import ./candidates
import ./fill { Fill, obeys_rules }
import ./job { Job }
import ./results { Outcome }
import ./words { Rating }

// An easy placement fills in a try or two for each slot.
const first_turn_per_slot = 10
const turn_growth = 10

// Looks for a fill whose filler is all rated `floor` or higher.
pub fn fill_tightest_first(job: Job, floor: Rating, edit tries_left: Size) -> Outcome {
  claim tries_left <= old tries_left
  claim if result is :out_of_budget { tries_left == 0 }
  claim if result is :filled(fill) {
    obeys_rules(fill, job.puzzle, job.list) and fill.is_rated_at_least(floor)
  }

  claim if result is :impossible {
    every fill: Fill {
      not (obeys_rules(fill, job.puzzle, job.list) and fill.is_rated_at_least(floor))
    }
  }

  matches = candidates.look_up(job)
  usable = candidates.usable(matches, job.puzzle, job.list, floor)
  var setbacks = no_setbacks(job.puzzle)
  outcome: Outcome = match Board.start(job.puzzle, job.list, usable) {
    some(board) => place_rest(board, job, edit setbacks, edit tries_left)
    none => :impossible
  }

  if outcome is :impossible and not candidates.is_complete(matches, job.puzzle, job.list) {
    panic("the old module's lookup is wrong")
  }

  // Polishing would go round and round on a fill that's no better than the last.
  if outcome is :filled(fill) and fill.lowest_rating() is some(lowest) and lowest < floor {
    panic("the search used a word that's rated too low")
  }

  outcome
}

// Goes through the placements that begin with the board's, until one of them fills.
fn place_rest(board: Board, job: Job, edit setbacks: Setbacks, edit tries_left: Size) -> Outcome {
  claim tries_left <= old tries_left
  claim if result is :out_of_budget { tries_left == 0 }
  claim if result is :filled(fill) { obeys_rules(fill, job.puzzle, job.list) }
  claim if result is :impossible {
    every fill: Fill { not board.admits(fill, job.puzzle, job.list) }
  }

  if board.is_placement_done(job.puzzle) {
    return descend(board, job, edit setbacks, edit tries_left)
  }

  // One bad place for the first word could use up the whole budget. So its spots take turns, and
  // those that aren't settled start again with longer ones.
  var turn: Size = if board.placement.is_empty() {
    first_turn_per_slot * job.puzzle.slots.size
  } else {
    tries_left
  }

  var spots = board.next_spots(job.puzzle)
  while not spots.is_empty() {
    invariant every fill: Fill {
      if board.admits(fill, job.puzzle, job.list) { board.has_next(spots, fill) }
    }

    var unsettled = List<Spot>()
    for at, spot in spots {
      invariant every fill: Fill {
        if board.admits(fill, job.puzzle, job.list) and board.has_next(spots[..at], fill) {
          board.has_next(unsettled, fill)
        }
      }

      if tries_left == 0 { return :out_of_budget }

      tries_left -= 1
      next = board.after_placing_loose(job.puzzle, job.list, spot) else continue
      var turn_left: Size = min(turn, tries_left)
      held_back = tries_left - turn_left
      outcome = place_rest(next, job, edit setbacks, edit turn_left)
      tries_left = held_back + turn_left
      match outcome {
        :filled(_) => return outcome
        :impossible => {}
        :out_of_budget => unsettled.push(spot)
      }
    }

    spots = unsettled
    turn = min(turn_growth * turn, tries_left)
  }

  :impossible
}

// Tries the tightest slot's first word. If that leads nowhere, the slot loses the word and has a
// setback, and another may then be the tightest.
fn descend(take board: Board, job: Job, edit setbacks: Setbacks, edit tries_left: Size) -> Outcome {
  proved require board.is_placement_done(job.puzzle)
  claim tries_left <= old tries_left
  claim if result is :out_of_budget { tries_left == 0 }
  claim if result is :filled(fill) { obeys_rules(fill, job.puzzle, job.list) }
  claim if result is :impossible {
    every fill: Fill { not (old board).admits(fill, job.puzzle, job.list) }
  }

  while board.tightest_slot(setbacks) is some(index) {
    invariant every fill: Fill {
      if (old board).admits(fill, job.puzzle, job.list) { board.admits(fill, job.puzzle, job.list) }
    }

    :open(ids) = board.slots[index] else panic("the tightest slot is an open one")

    // No fill has a word here that's been placed elsewhere.
    prove every fill: Fill {
      if board.admits(fill, job.puzzle, job.list) {
        every id in ids.value {
          not (board.has_placed(id) and is_entry(id, fill.entries[index], job.list))
        }
      }
    }

    at = ids.value.find_where(id => not board.has_placed(id)) else return :impossible
    if tries_left == 0 { return :out_of_budget }

    tries_left -= 1
    if board.after_placing(job.puzzle, job.list, index, ids.value[at]) is some(next) {
      outcome = descend(next, job, edit setbacks, edit tries_left)
      if outcome is not :impossible { return outcome }
    }

    setbacks[index] += 1
    if not board.drop_first(job.puzzle, job.list, index, at + 1) { return :impossible }
  }

  grid = board.grid(job.puzzle, job.list)
  :filled(
    Fill.check(grid, board.loose_slots(), job.puzzle, job.list)
      else panic("the search broke a rule")
  )
}
