// What the new search and refining have in common: how they start, how they spend their budget, and
// the step of trying one word. Each passes in an `explore`, which is how it searches a board.
import ./board { Board, Setbacks, is_entry, no_setbacks }
import ./candidates
import ./fill { Fill, obeys_rules }
import ./job { Job }
import ./puzzle { Puzzle }
import ./results { Outcome }
import ./words { RatedWord, Rating, is_ranked }

// All that a search keeps when it backtracks.
pub type Searcher {
  pub readonly puzzle: read Puzzle,
  pub readonly list: [RatedWord],
  pub readonly setbacks: Setbacks,
  pub readonly tries_left: Size,
}
  claim is_ranked(@list)

// It's still the same search, and has no more tries than it had.
pub spec fn Searcher.follows(self, earlier: Searcher) -> Bool {
  identical(@puzzle, earlier.puzzle) and @list == earlier.list and @tries_left <= earlier.tries_left
}

// Has `explore` search the board that starts with the looked-up words rated `floor` or higher.
pub fn search_from_start(
  job: Job,
  floor: Rating,
  edit tries_left: Size,
  explore: fn(Board, edit Searcher) -> Outcome,
) -> Outcome {
  matches = candidates.look_up(job)
  usable = candidates.usable(matches, job.puzzle, job.list, floor)
  var searcher = Searcher {
    puzzle: job.puzzle,
    list: job.list,
    setbacks: no_setbacks(job.puzzle),
    tries_left,
  }

  outcome: Outcome = match Board.start(job.puzzle, job.list, usable) {
    some(board) => explore(board, edit searcher)
    none => :impossible
  }

  if outcome is :impossible and not candidates.is_complete(matches, job.puzzle, job.list) {
    panic("the old module's lookup is wrong")
  }

  tries_left = searcher.tries_left
  outcome
}

// Returns false if there's none left.
pub fn Searcher.spend_try(edit self) -> Bool {
  if @tries_left == 0 { return false }

  @tries_left -= 1
  true
}

// Lets `work` have up to `limit` of the tries that are left, and takes back any that it doesn't
// spend.
pub fn Searcher.lend(edit self, limit: Size, work: fn(edit Searcher) -> Outcome) -> Outcome {
  held_back = max(@tries_left - limit, 0)
  @tries_left -= held_back
  outcome = work(edit self)
  @tries_left += held_back
  outcome
}

// Places an open slot's first word that isn't in the grid yet, and has `explore` search on from
// there. If that leads nowhere, the slot loses the word and has a setback. Returns how the search
// of this board ends, or none if there's more of it to search.
pub fn Searcher.try_first_word(
  edit self,
  edit board: Board,
  index: Size,
  explore: fn(take Board, edit Searcher) -> Outcome,
) -> Outcome? {
  proved require board.is_placement_done(@puzzle)

  :open(ids) = board.slots[index] else panic("the tightest slot is an open one")

  // No fill has a word here that's been placed elsewhere.
  prove every fill: Fill {
    if board.admits(fill, @puzzle, @list) {
      every id in ids.value {
        not (board.has_placed(id) and is_entry(id, fill.entries[index], @list))
      }
    }
  }

  at = ids.value.find_where(id => not board.has_placed(id)) else return :impossible
  if not @spend_try() { return :out_of_budget }

  if board.after_placing(@puzzle, @list, index, ids.value[at]) is some(next) {
    outcome = explore(next, edit self)
    if outcome is not :impossible { return outcome }
  }

  @setbacks[index] += 1
  if board.drop_first(@puzzle, @list, index, at + 1) { none } else { :impossible }
}

// Reads the fill out of a grid that a search has finished.
pub fn checked_fill(grid: [u8], loose_slots: [Size], puzzle: Puzzle, list: [RatedWord]) -> Fill {
  claim obeys_rules(result, puzzle, list)

  Fill.check(grid, loose_slots, puzzle, list) else panic("the search broke a rule")
}
