// One obscure word that can't be avoided is no reason to let others in. Refining looks for the most
// familiar fill of all. It searches as the new search does, but goes on after each fill, and gives
// up on a board as soon as its most familiar words couldn't beat the best fill so far.
//
// So its searches never end with :filled. They end with :impossible once no fill of their board
// could beat the best one, or else with :out_of_budget.
part proofs/refine

import ./board { Board, SlotState, Spot }
import ./fill { Entry, Fill, Profile, filler_count_is_fixed, lowest_decides_first, obeys_rules }
import ./job { Job }
import ./puzzle { Puzzle }
import ./results { Improved, Outcome, is_most_familiar, is_unbeaten }
import ./searcher { Searcher, checked_fill, search_from_start }
import ./words { RatedWord, Rating, is_ranked }

// The first round has enough tries for an easy grid, and each later one has twice as many.
const first_round_per_slot = 20

// The most familiar fill so far. Checking a fill reads the word list for each entry, and a large
// grid is improved many times over, so only the last one is checked.
data Best { grid: List<u8>, loose_slots: List<Size> = [], profile: Profile }

// Keeps the polished fill unless it finds a more familiar one, and keeps its standing if the budget
// runs out.
pub fn refine(start: Improved, job: Job, edit tries_left: Size) -> Improved {
  proved require obeys_rules(start.fill, job.puzzle, job.list)
  proved require start.has_earned_standing(job.puzzle, job.list)
  claim obeys_rules(result.fill, job.puzzle, job.list)
    and result.has_earned_standing(job.puzzle, job.list)
  claim result.fill == start.fill or result.fill.is_more_familiar_than(start.fill)
  claim tries_left <= old tries_left
  claim result.standing is :most_familiar or (result.standing == start.standing and tries_left == 0)

  polished = start.fill
  prove every other: Fill {
    if obeys_rules(other, job.puzzle, job.list) {
      other.sorted_ratings().size == polished.sorted_ratings().size
    }
  } by {
    filler_count_is_fixed(other, polished, job.puzzle, job.list)
  }

  floor = polished.lowest_rating() else return Improved { fill: polished, standing: :most_familiar }
  var best = Best { grid: polished.grid, profile: polished.profile() }
  outcome = search_from_start(job, floor, edit tries_left, (board, edit searcher) => {
    improve_placements(board, polished, edit best, edit searcher)
  })

  prove every other: Fill {
    if outcome is :impossible
        and obeys_rules(other, job.puzzle, job.list)
        and other.is_rated_at_least(floor) {
      other.sorted_ratings() <= best.profile
    }
  }

  fill = if best.profile > polished.profile() {
    checked_fill(best.grid, best.loose_slots, job.puzzle, job.list)
  } else {
    polished
  }

  if fill.profile() != best.profile { panic("the search misjudged a fill's ratings") }

  // The words below `floor` weren't missed.
  prove every other: Fill {
    if obeys_rules(other, job.puzzle, job.list) and other.is_more_familiar_than(polished) {
      other.is_rated_at_least(floor)
    }
  } by {
    lowest_decides_first(other, polished, job.puzzle, job.list)
  }

  prove if outcome is :impossible { is_most_familiar(fill, job.puzzle, job.list) }
  proof most_familiar_is_unbeaten(fill, job.puzzle, job.list)
  proof lowest_decides_first(fill, polished, job.puzzle, job.list)
  Improved { fill, standing: if outcome is :impossible { :most_familiar } else { start.standing } }
}

// Runs `improve` on each placement that begins with the board's.
fn improve_placements(
  board: Board,
  polished: Fill,
  edit best: Best,
  edit searcher: Searcher,
) -> Outcome {
  proved require obeys_rules(polished, searcher.puzzle, searcher.list)
  claim searcher.follows(old searcher)
  claim result is :impossible or (result is :out_of_budget and searcher.tries_left == 0)
  claim best.profile >= old best.profile
  claim if result is :impossible and board.is_in_order() {
    every fill: Fill {
      if board.admits(fill, searcher.puzzle, searcher.list) {
        fill.sorted_ratings() <= best.profile
      }
    }
  }

  if board.is_placement_done(searcher.puzzle) {
    return improve_in_rounds(board, edit best, edit searcher)
  }

  // At best, the loose words that are still to come take the slots with the lowest ceilings.
  hoped = copy highest_profile(board, searcher.list).last_items(polished.ratings().size)
  proof none_beats_last_ceilings(board, polished, searcher.puzzle, searcher.list, hoped)

  // On a large grid, one placement can use up the budget. So the polished fill's goes first.
  var spots = board.next_spots(searcher.puzzle)
  spots.sort_by(spot => not has_spot(polished, spot, board))
  for at, spot in spots {
    invariant if board.is_in_order() {
      every fill: Fill {
        if board.admits(fill, searcher.puzzle, searcher.list)
            and board.has_next(spots[..at], fill) {
          fill.sorted_ratings() <= best.profile
        }
      }
    }

    if hoped <= best.profile { return :impossible }
    if not searcher.spend_try() { return :out_of_budget }

    next = board.after_placing_loose(searcher.puzzle, searcher.list, spot) else continue
    outcome = improve_placements(next, polished, edit best, edit searcher)
    if outcome is not :impossible { return outcome }
  }

  :impossible
}

fn has_spot(fill: Fill, spot: Spot, board: Board) -> Bool {
  fill.entries[spot.slot] == Entry { word: board.waiting[spot.waiting_at], rating: none }
}

// One search would spend its budget on the slots that it filled last, and never undo an obscure
// word that it chose early. So it starts again in rounds, and the setbacks put the hard slots
// first.
fn improve_in_rounds(board: Board, edit best: Best, edit searcher: Searcher) -> Outcome {
  proved require board.is_placement_done(searcher.puzzle)
  claim searcher.follows(old searcher)
  claim result is :impossible or (result is :out_of_budget and searcher.tries_left == 0)
  claim best.profile >= old best.profile
  claim if result is :impossible and board.is_in_order() {
    every fill: Fill {
      if board.admits(fill, searcher.puzzle, searcher.list) {
        fill.sorted_ratings() <= best.profile
      }
    }
  }

  var round: Size = first_round_per_slot * searcher.puzzle.slots.size
  loop {
    outcome = searcher.lend(round, (edit borrower) => improve(board, edit best, edit borrower))
    if outcome is :impossible or searcher.tries_left == 0 { return outcome }

    round = min(2 * round, searcher.tries_left)
  }
}

// Replaces `best` with each fill of the board that beats it.
fn improve(take board: Board, edit best: Best, edit searcher: Searcher) -> Outcome {
  proved require board.is_placement_done(searcher.puzzle)
  claim searcher.follows(old searcher)
  claim result is :impossible or (result is :out_of_budget and searcher.tries_left == 0)
  claim best.profile >= old best.profile
  claim if result is :impossible and (old board).is_in_order() {
    every fill: Fill {
      if (old board).admits(fill, searcher.puzzle, searcher.list) {
        fill.sorted_ratings() <= best.profile
      }
    }
  }

  loop {
    invariant if (old board).is_in_order() {
      board.is_in_order() and every fill: Fill {
        if (old board).admits(fill, searcher.puzzle, searcher.list)
            and fill.sorted_ratings() > best.profile {
          board.admits(fill, searcher.puzzle, searcher.list)
        }
      }
    }

    hoped = highest_profile(board, searcher.list)
    proof none_beats_highest(board, searcher.puzzle, searcher.list)
    if hoped <= best.profile { return :impossible }

    // At its best, the board only ties with the first few ratings. So it can't afford one more word
    // that's below the next.
    tied = hoped.common_prefix(best.profile).size
    floor = best.profile[tied]
    proof better_fills_meet(board, searcher.puzzle, searcher.list, best.profile, tied)
    if not board.drop_obscure(searcher.puzzle, searcher.list, floor) { return :impossible }
    if highest_profile(board, searcher.list) != hoped { continue }

    index = board.tightest_slot(searcher.setbacks) else {
      best = Best {
        grid: board.grid(searcher.puzzle, searcher.list),
        loose_slots: board.loose_slots(),
        profile: hoped,
      }

      return :impossible
    }

    // Taking a word out once it's been tried lowers what the rest of the board can hope for.
    ending = searcher.try_first_word(
      edit board,
      index,
      (take next, edit deeper) => improve(next, edit best, edit deeper),
    )
    if ending is some(outcome) { return outcome }
  }
}

// No fill of the board has a greater profile than this.
fn highest_profile(board: Board, list: [RatedWord]) -> Profile {
  claim result == sorted_ceilings(board, list)

  board.slots.filter_map(state => state.ceiling(list)).sorted()
}
