import ./fixtures { ample_budget, frame, job_of, read_job, ring }
import ./model { Sample }
import ./results { Run, measure }
import ./search { first_fill }

// Polishes the first fill that the search finds, if there is one.
fn polish_first(job: Job, budget: Size) -> Run<Improved>? {
  first = try first_fill(job)
  measure(budget, (edit tries_left) => polish(first, job, edit tries_left))
}

test "a favorite word is given up if it forces an obscure one, unless the budget runs out" {
  job = read_job(ring, "1A CAT", "cow;99\ncup;60\ntan;60\nwen;5\npen;60")
  polished = polish_first(job, 3) else panic("there's a fill")
  expect polished.outcome.fill.grid == "CATU#APEN".bytes
    and polished.outcome.standing is :best_lowest

  cut_short = polish_first(job, 2) else panic("there's a fill")
  expect cut_short.outcome.fill.grid == "CATO#AWEN".bytes
    and cut_short.outcome.standing is :unsettled
    and cut_short.tries == 2
}

test "a fill of theme words or top-rated words needs no polish" {
  polished =
    polish_first(read_job("...", each("", "1A CAT"), "dog;100"), 0) else panic("there's a fill")
  expect polished.outcome.standing is :best_lowest and polished.tries == 0
}

test "polishing reaches the model's best lowest rating" {
  var improved = 0
  for seed in 0..500 {
    sample = Sample.from_seed(u64(seed))
    fills = sample.all_fills()
    polished = polish_first(job_of(sample), ample_budget)
    expect polished.map(best => fills[best.outcome.fill.grid.utf8_lossy()]) == fills.values().max()
    expect polished is none or polished?.outcome.standing == :best_lowest

    first = polish_first(job_of(sample), 0)
    if first?.outcome.fill != polished?.outcome.fill { improved += 1 }
  }

  // Some first fills have to be beaten for this test to mean anything.
  expect improved > 10
}

test "polishing may move a loose word" {
  // TEA goes down the left at first, where it needs TARN.
  job = read_job(frame, "tea", "tarn;40\nalso;90\nneo;40\nsalt;90\nsun;90\nnova;70")
  polished = polish_first(job, 100) else panic("there's a fill")
  expect polished.outcome.fill.grid == "SALTU##ENOVA".bytes
    and polished.outcome.standing is :best_lowest
    and polished.tries == 4
}
