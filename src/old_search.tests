import ./fixtures { ample_budget, job_of, read_job, ring }
import ./model { Sample }
import ./results { Run, measure }

fn attempt(job: Job, budget: Size) -> Run<Outcome> {
  measure(budget, (edit tries_left) => run_old_filler(job, edit tries_left))
}

test "the tries of every placement are added up, placing included" {
  // It tries TEN TOP across the top, TEN TOP down the left, and then TEN CAT COW WIN.
  job = read_job(ring, "ten", "cat;90\ncow;80\ntop;70\nwin;50")
  found = attempt(job, each(8, 100))
  expect found.tries == 8 and found.outcome is :filled(fill) and fill.grid == "CATO#EWIN".bytes

  budget = each(0..8)
  expect attempt(job, budget) == Run { outcome: :out_of_budget, tries: budget, time: 0s }
}

test "a loose word that clashes isn't written, so it isn't a try" {
  expect attempt(read_job("...\n.##\n.##", "1A cat\ndog", "cow;90", pick: 1), 0)
    == Run { outcome: :impossible, tries: 0, time: 0s }
}

test "the old filler finds a fill exactly when one of the model's placements has one" (seed: u64) {
  sample = Sample.with_loose_words(seed)
  fills = sample.placements().flat_map(placed => placed.all_fills().keys())
  found = attempt(job_of(sample), ample_budget)
  if fills.is_empty() {
    expect found.outcome is :impossible
  } else {
    expect found.outcome is :filled(fill) and fills.has(fill.grid.utf8_lossy())
  }
}

test "the old filler isn't called for a placement that it would give up without a try" {
  // TEA and JAM each leave the two-square slot open, and OJ doesn't.
  found = attempt(read_job("..#...", "tea\njam\noj", "cat;90", pick: 1), 9)
  expect found.tries == 4 and found.outcome is :filled(fill) and fill.grid == "OJ#CAT".bytes
  expect old_module.OldModule.fill.calls.size == 1
}
