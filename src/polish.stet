// A first fill often has one obscure word, where the search was cornered. Polishing searches again
// without any word that's rated so low, for as long as that succeeds.
import ./fill { Fill, lowest_decides_first, obeys_rules }
import ./job { Job }
import ./puzzle { Puzzle }
import ./search
import ./words { RatedWord, Rating }

// `is_best` says that no fill has a higher lowest rating. It's false if the budget ran out first.
pub data Polished { fill: Fill, is_best: Bool, tries: Size }

// Whatever rating another legal fill's words all reach, this fill's words reach too.
pub spec fn is_unbeaten(fill: Fill, puzzle: Puzzle, list: [RatedWord]) -> Bool {
  every other: Fill {
    every floor: Rating {
      if obeys_rules(other, puzzle, list) and other.is_rated_at_least(floor) {
        fill.is_rated_at_least(floor)
      }
    }
  }
}

// All the rounds share the one budget.
pub fn polish(first: Fill, job: Job, budget: Size) -> Polished {
  claim if obeys_rules(first, job.puzzle, job.list) {
    obeys_rules(result.fill, job.puzzle, job.list)
  }

  claim if result.is_best { is_unbeaten(result.fill, job.puzzle, job.list) }
  claim result.fill.is_no_more_obscure_than(first)
  claim if obeys_rules(first, job.puzzle, job.list) { not first.is_more_familiar_than(result.fill) }
  claim result.tries <= budget
  claim result.is_best or result.tries == budget

  var fill = first, tries: Size = 0
  while next_floor(fill) is some(floor) {
    invariant if obeys_rules(first, job.puzzle, job.list) {
      obeys_rules(fill, job.puzzle, job.list) and not first.is_more_familiar_than(fill)
    }

    attempt = search.fill_tightest_first(job, floor, budget - tries)
    tries += attempt.tries
    match attempt.outcome {
      :filled(better) => {
        proof lowest_decides_first(fill, better, job.puzzle, job.list)
        fill = better
      }
      :impossible => break
      :out_of_budget => return Polished { fill, is_best: false, tries }
    }
  }

  Polished { fill, is_best: true, tries }
}

// Returns the least that a better fill's words would be rated, or none if there's no such rating.
fn next_floor(fill: Fill) -> Rating? { Rating.of((try fill.lowest_rating()) + 1) }
