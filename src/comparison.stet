// Runs the old filler and the new search on one puzzle, and decides what to tell the editor.
import ./fill { Fill, lowest_decides_first, obeys_rules }
import ./job { Job }
import ./old_module
import ./old_search { is_as_answered, run_old_filler }
import ./polish { Polished, is_unbeaten, polish }
import ./refine { Refined, is_most_familiar, refine }
import ./search { Attempt, Outcome }

pub data Run { outcome: Outcome, tries: Size, time: Duration }

// What became of the better first fill. The refined fill is the one that's printed.
pub data Finished {
  polished: Polished,
  polishing_time: Duration,
  refined: Refined,
  refining_time: Duration,
}

// What the editor is told.
pub type Verdict = filled(Finished) | impossible | out_of_budget

pub data Comparison { reading_order: Run, tightest_first: Run, verdict: Verdict }

spec fn is_no_worse(verdict: Verdict, outcome: Outcome) -> Bool {
  if outcome is :filled(first) {
    verdict is :filled(Finished { polished, refined, .. })
      and polished.fill.is_no_more_obscure_than(first)
      and refined.fill.is_no_more_obscure_than(first)
      and not first.is_more_familiar_than(refined.fill)
  }
}

// Both searches get the same words in the same order. Each gets the whole budget, and so does the
// polishing of the better fill. Refining gets a tenth, so that it adds little to the wait.
pub fn compare(job: Job, budget: Size) -> Comparison {
  claim if result.verdict is :filled(Finished { polished, refined, .. }) {
    obeys_rules(polished.fill, job.puzzle, job.list)
      and obeys_rules(refined.fill, job.puzzle, job.list)
      and polished.tries <= budget
  }

  claim if result.verdict is :filled(Finished { polished, refined, .. }) and polished.is_best {
    is_unbeaten(polished.fill, job.puzzle, job.list)
      and is_unbeaten(refined.fill, job.puzzle, job.list)
  }

  claim if result.verdict is :filled(Finished { refined, .. }) and refined.is_best {
    is_most_familiar(refined.fill, job.puzzle, job.list)
  }

  claim if result.verdict is :impossible {
    every fill: Fill { not obeys_rules(fill, job.puzzle, job.list) }
  }

  claim if result.verdict is :filled(Finished { polished, .. }) and not polished.is_best {
    polished.tries == budget
  }

  // Refining's budget is a tenth, rounded up, and it only gives up when that's all spent.
  claim if result.verdict is :filled(Finished { refined, .. }) {
    10 * refined.tries < budget + 10 and (refined.is_best or 10 * refined.tries >= budget)
  }

  claim if result.verdict is :filled(Finished { polished, refined, .. }) {
    refined.fill == polished.fill or refined.fill.is_more_familiar_than(polished.fill)
  }

  // A fill that either search found is never lost, and the one that's printed is no less familiar.
  claim is_no_worse(result.verdict, result.reading_order.outcome)
  claim is_no_worse(result.verdict, result.tightest_first.outcome)

  claim if result.verdict is :out_of_budget {
    result.tightest_first.outcome is :out_of_budget and result.tightest_first.tries == budget
  }

  claim if result.reading_order.outcome is :out_of_budget { result.reading_order.tries == budget }
  claim result.reading_order.tries <= budget and result.tightest_first.tries <= budget

  // If there's nothing to place, the old filler's run is just what it reported.
  claim if job.puzzle.pick == 0 {
    any old_module.fill_in_reading_order(_, given, grid, loose_slots, allowed) returned answer {
      given == job.puzzle
        and grid == job.puzzle.squares
        and loose_slots.is_empty()
        and allowed == budget
        and result.reading_order.tries == answer.tries
        and is_as_answered(result.reading_order.outcome, answer)
    }
  }

  reading_order = timed(() => run_old_filler(job, budget))
  tightest_first = timed(() => search.fill_tightest_first(job, 0, budget))

  proof if (reading_order.outcome, tightest_first.outcome) is (:filled(a), :filled(b)) {
    lowest_decides_first(a, b, job.puzzle, job.list)
    lowest_decides_first(b, a, job.puzzle, job.list)
  }

  verdict: Verdict = match judge(reading_order.outcome, tightest_first.outcome) {
    :filled(first) => :filled(finish(first, job, budget))
    :impossible => :impossible
    :out_of_budget => :out_of_budget
  }

  Comparison { reading_order, tightest_first, verdict }
}

fn finish(first: Fill, job: Job, budget: Size) -> Finished {
  proved require obeys_rules(first, job.puzzle, job.list)

  start = Clock.monotonic()
  polished = polish(first, job, budget)
  between = Clock.monotonic()
  refined = refine(polished.fill, job, budget.ceil_div(10))
  proof lowest_decides_first(refined.fill, polished.fill, job.puzzle, job.list)
  Finished {
    polished,
    polishing_time: between - start,
    refined,
    refining_time: Clock.monotonic() - between,
  }
}

fn timed(attempt: fn() -> Attempt) -> Run {
  start = Clock.monotonic()
  Attempt { outcome, tries } = attempt()
  Run { outcome, tries, time: Clock.monotonic() - start }
}

// A fill from either search will do, since it has been checked. But the C code's word that there's
// no fill can't be checked, so only the new search can call a grid impossible.
fn judge(from_old: Outcome, from_new: Outcome) -> Outcome {
  match (from_old, from_new) {
    (:filled(_), :impossible) | (:impossible, :filled(_)) => panic("the two searches disagree")
    (:filled(old_fill), :filled(new_fill)) => if old_fill.profile() > new_fill.profile() {
      from_old
    } else {
      from_new
    }
    (:filled(_), :out_of_budget) => from_old
    else => from_new
  }
}
