// One obscure word that can't be avoided is no reason to let others in. Refining looks for the most
// familiar fill of all. It searches as the new search does, but goes on after each fill, and gives
// up on a board as soon as its most familiar words couldn't beat the best fill so far.
part proofs/refine

import ./board { Board, Setbacks, SlotState, Spot, is_entry, no_setbacks }
import ./candidates
import ./fill { Entry, Fill, Profile, filler_count_is_fixed, lowest_decides_first, obeys_rules }
import ./job { Job }
import ./puzzle { Puzzle }
import ./results { Improved }
import ./words { RatedWord, Rating, is_ranked }

// The first round has enough tries for an easy grid, and each later one has twice as many.
const first_round_per_slot = 20

// The most familiar fill so far. Checking a fill reads the word list for each entry, and a large
// grid is improved many times over, so only the last one is checked.
data Best { grid: List<u8>, loose_slots: List<Size> = [], profile: Profile }

// Keeps the polished fill unless it finds a more familiar one, and keeps its standing if the budget
// runs out.
pub fn refine(start: Improved, job: Job, edit tries_left: Size) -> Improved {
  proved require obeys_rules(start.fill, job.puzzle, job.list)
  proved require start.has_earned_standing(job.puzzle, job.list)
  claim obeys_rules(result.fill, job.puzzle, job.list)
    and result.has_earned_standing(job.puzzle, job.list)
  claim result.fill == start.fill or result.fill.is_more_familiar_than(start.fill)
  claim tries_left <= old tries_left
  claim result.standing is :most_familiar or (result.standing == start.standing and tries_left == 0)

  polished = start.fill
  prove every other: Fill {
    if obeys_rules(other, job.puzzle, job.list) {
      other.sorted_ratings().size == polished.sorted_ratings().size
    }
  } by {
    filler_count_is_fixed(other, polished, job.puzzle, job.list)
  }

  floor = polished.lowest_rating() else return Improved { fill: polished, standing: :most_familiar }
  matches = candidates.look_up(job)
  usable = candidates.usable(matches, job.puzzle, job.list, floor)
  var best = Best { grid: polished.grid, profile: polished.profile() }
  var setbacks = no_setbacks(job.puzzle)
  is_finished = match Board.start(job.puzzle, job.list, usable) {
    some(board) =>
      improve_placements(board, polished, job, edit best, edit setbacks, edit tries_left)
    none => true
  }

  if is_finished and not candidates.is_complete(matches, job.puzzle, job.list) {
    panic("the old module's lookup is wrong")
  }

  fill = if best.profile > polished.profile() {
    Fill.check(best.grid, best.loose_slots, job.puzzle, job.list)
      else panic("the search broke a rule")
  } else {
    polished
  }

  if fill.profile() != best.profile { panic("the search misjudged a fill's ratings") }

  // The words below `floor` weren't missed.
  prove every other: Fill {
    if obeys_rules(other, job.puzzle, job.list) and other.is_more_familiar_than(polished) {
      other.is_rated_at_least(floor)
    }
  } by {
    lowest_decides_first(other, polished, job.puzzle, job.list)
  }

  Improved { fill, standing: if is_finished { :most_familiar } else { start.standing } }
}

// Runs `improve` on each placement that begins with the board's. Returns false if the budget ran
// out.
fn improve_placements(
  board: Board,
  polished: Fill,
  job: Job,
  edit best: Best,
  edit setbacks: Setbacks,
  edit tries_left: Size,
) -> Bool {
  proved require obeys_rules(polished, job.puzzle, job.list)
  claim tries_left <= old tries_left
  claim result or tries_left == 0
  claim best.profile >= old best.profile
  claim if result and board.is_in_order() {
    every fill: Fill {
      if board.admits(fill, job.puzzle, job.list) { fill.sorted_ratings() <= best.profile }
    }
  }

  if board.is_placement_done(job.puzzle) {
    return improve_in_rounds(board, job, edit best, edit setbacks, edit tries_left)
  }

  // At best, the loose words that are still to come take the slots with the lowest ceilings.
  hoped = copy highest_profile(board, job.list).last_items(polished.ratings().size)
  proof none_beats_last_ceilings(board, polished, job.puzzle, job.list, hoped)

  // On a large grid, one placement can use up the budget. So the polished fill's goes first.
  var spots = board.next_spots(job.puzzle)
  spots.sort_by(spot => not has_spot(polished, spot, board))
  for at, spot in spots {
    invariant if board.is_in_order() {
      every fill: Fill {
        if board.admits(fill, job.puzzle, job.list) and board.has_next(spots[..at], fill) {
          fill.sorted_ratings() <= best.profile
        }
      }
    }

    if hoped <= best.profile { return true }
    if tries_left == 0 { return false }

    tries_left -= 1
    next = board.after_placing_loose(job.puzzle, job.list, spot) else continue
    if not improve_placements(next, polished, job, edit best, edit setbacks, edit tries_left) {
      return false
    }
  }

  true
}

fn has_spot(fill: Fill, spot: Spot, board: Board) -> Bool {
  fill.entries[spot.slot] == Entry { word: board.waiting[spot.waiting_at], rating: none }
}

// One search would spend its budget on the slots that it filled last, and never undo an obscure
// word that it chose early. So it starts again in rounds, and the setbacks put the hard slots
// first. Returns false if the budget ran out.
fn improve_in_rounds(
  board: Board,
  job: Job,
  edit best: Best,
  edit setbacks: Setbacks,
  edit tries_left: Size,
) -> Bool {
  proved require board.is_placement_done(job.puzzle)
  claim tries_left <= old tries_left
  claim result or tries_left == 0
  claim best.profile >= old best.profile
  claim if result and board.is_in_order() {
    every fill: Fill {
      if board.admits(fill, job.puzzle, job.list) { fill.sorted_ratings() <= best.profile }
    }
  }

  var round: Size = min(first_round_per_slot * job.puzzle.slots.size, tries_left)
  loop {
    var round_left = round
    is_settled = improve(board, job, edit best, edit setbacks, edit round_left)
    tries_left -= round - round_left
    if is_settled or tries_left == 0 { return is_settled }

    round = min(2 * round, tries_left)
  }
}

// Replaces `best` with each fill of the board that beats it. Returns false if the budget ran out.
fn improve(
  take board: Board,
  job: Job,
  edit best: Best,
  edit setbacks: Setbacks,
  edit tries_left: Size,
) -> Bool {
  proved require board.is_placement_done(job.puzzle)
  claim tries_left <= old tries_left
  claim result or tries_left == 0
  claim best.profile >= old best.profile
  claim if result and (old board).is_in_order() {
    every fill: Fill {
      if (old board).admits(fill, job.puzzle, job.list) { fill.sorted_ratings() <= best.profile }
    }
  }

  loop {
    invariant if (old board).is_in_order() {
      board.is_in_order() and every fill: Fill {
        if (old board).admits(fill, job.puzzle, job.list) and fill.sorted_ratings() > best.profile {
          board.admits(fill, job.puzzle, job.list)
        }
      }
    }

    hoped = highest_profile(board, job.list)
    proof none_beats_highest(board, job.puzzle, job.list)
    if hoped <= best.profile { return true }

    // At its best, the board only ties with the first few ratings. So it can't afford one more word
    // that's below the next.
    tied = hoped.common_prefix(best.profile).size
    floor = best.profile[tied]
    proof better_fills_meet(board, job.puzzle, job.list, best.profile, tied)
    if not board.drop_obscure(job.puzzle, job.list, floor) { return true }
    if highest_profile(board, job.list) != hoped { continue }

    index = board.tightest_slot(setbacks) else {
      best = Best {
        grid: board.grid(job.puzzle, job.list),
        loose_slots: board.loose_slots(),
        profile: hoped,
      }

      return true
    }

    :open(ids) = board.slots[index] else panic("the tightest slot is an open one")

    // No fill has a word here that's been placed elsewhere.
    prove every fill: Fill {
      if board.admits(fill, job.puzzle, job.list) {
        every id in ids.value {
          not (board.has_placed(id) and is_entry(id, fill.entries[index], job.list))
        }
      }
    }

    at = ids.value.find_where(id => not board.has_placed(id)) else return true
    if tries_left == 0 { return false }

    tries_left -= 1
    if board.after_placing(job.puzzle, job.list, index, ids.value[at]) is some(next) {
      if not improve(next, job, edit best, edit setbacks, edit tries_left) { return false }
    }

    // Taking a word out once it's been tried lowers what the rest of the board can hope for.
    setbacks[index] += 1
    if not board.drop_first(job.puzzle, job.list, index, at + 1) { return true }
  }
}

// No fill of the board has a greater profile than this.
fn highest_profile(board: Board, list: [RatedWord]) -> Profile {
  claim result == sorted_ceilings(board, list)

  board.slots.filter_map(state => state.ceiling(list)).sorted()
}
