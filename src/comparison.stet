// Runs the old filler and the new search on one puzzle, and decides what to tell the editor.
import ./fill { Fill, lowest_decides_first, obeys_rules }
import ./job { Job }
import ./old_module
import ./old_search { is_as_answered, run_old_filler }
import ./polish { polish }
import ./refine { refine }
import ./results { Improved, Outcome, Run, measure }
import ./search { fill_tightest_first }

// What the editor is told. The better first fill is polished and then refined, and the refined fill
// is the one that's printed.
pub type Verdict =
  | filled(polishing: Run<Improved>, refining: Run<Improved>)
  | impossible
  | out_of_budget

pub data Comparison { reading_order: Run<Outcome>, tightest_first: Run<Outcome>, verdict: Verdict }

spec fn is_no_worse(verdict: Verdict, outcome: Outcome, job: Job) -> Bool {
  if outcome is :filled(first) {
    obeys_rules(first, job.puzzle, job.list)
      and verdict is :filled(polishing, refining)
      and polishing.outcome.fill.is_no_more_obscure_than(first)
      and not first.is_more_familiar_than(refining.outcome.fill)
  }
}

// Both searches get the same listed words in the same order, though each has its own order for the
// loose words. Each gets the whole budget, and so does the polishing of the better fill. Refining
// gets a tenth, and can still take most of the time, since the others seldom spend all of theirs.
pub fn compare(job: Job, budget: Size) -> Comparison {
  claim if result.verdict is :filled(Run { outcome: polished, .. }, Run { outcome: refined, .. }) {
    obeys_rules(polished.fill, job.puzzle, job.list)
      and obeys_rules(refined.fill, job.puzzle, job.list)
      and polished.has_earned_standing(job.puzzle, job.list)
      and refined.has_earned_standing(job.puzzle, job.list)
      and (refined.standing is :most_familiar or refined.standing == polished.standing)
      and (refined.fill == polished.fill or refined.fill.is_more_familiar_than(polished.fill))
  }

  claim if result.verdict is :impossible {
    every fill: Fill { not obeys_rules(fill, job.puzzle, job.list) }
  }

  claim if result.verdict is :filled(polishing, _) {
    polishing.tries <= budget
      and (polishing.outcome.standing is :best_lowest or polishing.tries == budget)
  }

  // Refining's budget is a tenth, rounded up, and it only gives up when that's all spent.
  claim if result.verdict is :filled(_, refining) {
    10 * refining.tries < budget + 10
      and (refining.outcome.standing is :most_familiar or 10 * refining.tries >= budget)
  }

  // A fill that either search found is never lost, and the one that's printed is no less familiar.
  claim is_no_worse(result.verdict, result.reading_order.outcome, job)
  claim is_no_worse(result.verdict, result.tightest_first.outcome, job)

  claim if result.verdict is :out_of_budget {
    result.tightest_first.outcome is :out_of_budget and result.tightest_first.tries == budget
  }

  claim if result.reading_order.outcome is :out_of_budget { result.reading_order.tries == budget }
  claim result.reading_order.tries <= budget and result.tightest_first.tries <= budget

  // If there's nothing to place, the old filler's run is just what it reported.
  claim if job.puzzle.pick == 0 {
    any old_module.fill_in_reading_order(_, given, grid, loose_slots, allowed) returned answer {
      given == job.puzzle
        and grid == job.puzzle.squares
        and loose_slots.is_empty()
        and allowed == budget
        and result.reading_order.tries == answer.tries
        and is_as_answered(result.reading_order.outcome, answer)
    }
  }

  reading_order = measure(budget, (edit tries_left) => run_old_filler(job, edit tries_left))
  tightest_first =
    measure(budget, (edit tries_left) => fill_tightest_first(job, 0, edit tries_left))

  proof if (reading_order.outcome, tightest_first.outcome) is (:filled(a), :filled(b)) {
    lowest_decides_first(a, b, job.puzzle, job.list)
    lowest_decides_first(b, a, job.puzzle, job.list)
  }

  verdict: Verdict = match judge(reading_order.outcome, tightest_first.outcome) {
    :filled(first) => finish(first, job, budget)
    :impossible => :impossible
    :out_of_budget => :out_of_budget
  }

  Comparison { reading_order, tightest_first, verdict }
}

fn finish(first: Fill, job: Job, budget: Size) -> Verdict {
  proved require obeys_rules(first, job.puzzle, job.list)

  polishing = measure(budget, (edit tries_left) => polish(first, job, edit tries_left))
  refining = measure(
    budget.ceil_div(10),
    (edit tries_left) => refine(polishing.outcome, job, edit tries_left),
  )
  :filled(polishing, refining)
}

// A fill from either search will do, since it has been checked. But the C code's word that there's
// no fill can't be checked, so only the new search can call a grid impossible.
fn judge(from_old: Outcome, from_new: Outcome) -> Outcome {
  match (from_old, from_new) {
    (:filled(_), :impossible) | (:impossible, :filled(_)) => panic("the two searches disagree")
    (:filled(old_fill), :filled(new_fill)) => if old_fill.profile() > new_fill.profile() {
      from_old
    } else {
      from_new
    }
    (:filled(_), :out_of_budget) => from_old
    else => from_new
  }
}
