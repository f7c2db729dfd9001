// What the searches find, and what it costs them.
import ./fill { Fill, obeys_rules }
import ./puzzle { Puzzle }
import ./words { RatedWord, Rating }

// A row of the table. `tries` counts the words that were written into a slot, whether they stayed
// or not.
pub data Run<T> { outcome: T, tries: Size, time: Duration }

// Runs a search, which counts down the tries that it's given.
pub fn measure<T>(budget: Size, search: fn(edit Size) -> T) -> Run<T> {
  start = Clock.monotonic()
  var tries_left = budget
  outcome = search(edit tries_left)
  Run { outcome, tries: budget - tries_left, time: Clock.monotonic() - start }
}

// How a search for a fill ends. :impossible means that every possibility was ruled out.
// :out_of_budget says nothing either way.
pub type Outcome = filled(Fill) | impossible | out_of_budget

// Polishing and refining start from a fill, so they always end with one.
pub data Improved { fill: Fill, standing: Standing }

// What's been shown about the puzzle's other fills.
pub type Standing =
  | unsettled      // nothing, since the budget ran out
  | best_lowest    // none has a higher lowest rating
  | most_familiar  // nor is any more familiar

pub spec fn Improved.has_earned_standing(self, puzzle: Puzzle, list: [RatedWord]) -> Bool {
  match @standing {
    :unsettled => true
    :best_lowest => is_unbeaten(@fill, puzzle, list)
    :most_familiar => is_unbeaten(@fill, puzzle, list) and is_most_familiar(@fill, puzzle, list)
  }
}

// Whatever rating another legal fill's words all reach, this fill's words reach too.
pub spec fn is_unbeaten(fill: Fill, puzzle: Puzzle, list: [RatedWord]) -> Bool {
  every other: Fill {
    every floor: Rating {
      if obeys_rules(other, puzzle, list) and other.is_rated_at_least(floor) {
        fill.is_rated_at_least(floor)
      }
    }
  }
}

pub spec fn is_most_familiar(fill: Fill, puzzle: Puzzle, list: [RatedWord]) -> Bool {
  every other: Fill {
    if obeys_rules(other, puzzle, list) { not other.is_more_familiar_than(fill) }
  }
}
