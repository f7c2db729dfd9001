// A first fill often has one obscure word, where the search was cornered. Polishing searches again
// without any word that's rated so low, for as long as that succeeds.
import ./fill { Fill, lowest_decides_first, obeys_rules }
import ./job { Job }
import ./results { Improved }
import ./search
import ./words { Rating }

pub fn polish(first: Fill, job: Job, edit tries_left: Size) -> Improved {
  claim if obeys_rules(first, job.puzzle, job.list) {
    obeys_rules(result.fill, job.puzzle, job.list)
  }

  claim result.has_earned_standing(job.puzzle, job.list)
  claim result.fill.is_no_more_obscure_than(first)
  claim if obeys_rules(first, job.puzzle, job.list) { not first.is_more_familiar_than(result.fill) }
  claim tries_left <= old tries_left
  claim result.standing is :best_lowest or (result.standing is :unsettled and tries_left == 0)

  var fill = first
  while next_floor(fill) is some(floor) {
    invariant if obeys_rules(first, job.puzzle, job.list) {
      obeys_rules(fill, job.puzzle, job.list) and not first.is_more_familiar_than(fill)
    }

    match search.fill_tightest_first(job, floor, edit tries_left) {
      :filled(better) => {
        proof lowest_decides_first(fill, better, job.puzzle, job.list)
        fill = better
      }
      :impossible => break
      :out_of_budget => return Improved { fill, standing: :unsettled }
    }
  }

  Improved { fill, standing: :best_lowest }
}

// Returns the least that a better fill's words would be rated, or none if there's no such rating.
fn next_floor(fill: Fill) -> Rating? { Rating.of((try fill.lowest_rating()) + 1) }
