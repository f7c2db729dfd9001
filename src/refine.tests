import runtime
import sim
import tasks
import ./fixtures { ample_budget, job_of, read_job, ring }
import ./model { Sample, beats }
import ./model_searches
import ./results { Run, measure }
import ./search { first_fill }
import ./old_module

fn refine_fill(fill: Fill, job: Job, budget: Size) -> Run<Improved> {
  start = Improved { fill, standing: :unsettled }
  measure(budget, (edit tries_left) => refine(start, job, edit tries_left))
}

fn is_settled(run: Run<Improved>) -> Bool { run.outcome.standing is :most_familiar }

// Refines a fill, which is given as its rows joined together.
fn refine_from(start: Str, job: Job, budget: Size) -> Run<Improved> {
  fill = Fill.check(start.bytes, [], job.puzzle, job.list) else panic("the fill is legal")
  refine_fill(fill, job, budget)
}

fn refine_ring(start: Str, listed: Str, budget: Size) -> Run<Improved> {
  refine_from(start, read_job(ring, "1A CAT", listed), budget)
}

// COB can't be avoided, and TEN is the favorite, but it needs BEN.
const one_forced = "cob;30\nten;95\nben;35\ntoy;60\nboy;60"

test "an obscure word is given up, though another can't be" {
  refined = refine_ring("CATO#EBEN", one_forced, 100)
  expect refined.outcome.fill.grid == "CATO#OBOY".bytes and is_settled(refined)
}

test "the fill stands, and isn't called the best, when there's no budget to look for another" {
  refined = refine_ring("CATO#EBEN", one_forced, 0)
  expect refined.outcome.fill.grid == "CATO#EBEN".bytes
    and not is_settled(refined)
    and refined.tries == 0
}

test "a fill that only ties doesn't replace the polished one" {
  start = each("CATO#EBIN", "CATO#OBOY")
  refined = refine_ring(start, "cob;30\nten;80\nbin;50\ntoy;50\nboy;80", 100)
  expect refined.outcome.fill.grid == start.bytes and is_settled(refined)
}

test "a fill of theme words or top-rated words needs no tries" {
  refined = refine_from("CAT", read_job("...", each("", "1A CAT"), "cat;100\ndog;100"), 0)
  expect is_settled(refined) and refined.tries == 0
}

test "refining gets from the model's worst fill to its most familiar one" {
  var improved = 0
  for seed in 0..500 {
    sample = Sample.from_seed(u64(seed))
    fills = sample.all_fills().keys()
    worst = fills.min_by(fill => sample.sorted_ratings(fill)) else continue
    refined = refine_from(worst, job_of(sample), ample_budget)
    found = refined.outcome.fill.grid.utf8_lossy()
    expect is_settled(refined) and fills.has(found)
    expect not fills.any(fill => beats(sample.sorted_ratings(fill), sample.sorted_ratings(found)))
    if found != worst { improved += 1 }
  }

  // Some fills have to be beaten for this test to mean anything.
  expect improved > 100
}

test "a budget that runs out is all spent, and keeps the most familiar fill so far" {
  var partly_improved = 0
  for seed in 0..200 {
    sample = Sample.from_seed(u64(seed))
    worst = sample.all_fills().keys().min_by(fill => sample.sorted_ratings(fill)) else continue
    full = refine_from(worst, job_of(sample), ample_budget)
    expect refine_from(worst, job_of(sample), full.tries) == full

    var last = worst
    for budget in 0..full.tries {
      refined = refine_from(worst, job_of(sample), budget)
      found = refined.outcome.fill.grid.utf8_lossy()
      expect not is_settled(refined) and refined.tries == budget
      expect found == last or beats(sample.sorted_ratings(found), sample.sorted_ratings(last))
      if found != worst and refined.outcome.fill != full.outcome.fill { partly_improved += 1 }
      last = found
    }
  }

  expect partly_improved > 20
}

test "a word that the old lookup misses can't make a fill look the most familiar" {
  // These are for 1A and 1D, so COB is missed.
  old_module.OldModule.lookup.answer_next([])
  old_module.OldModule.lookup.answer_next([])
  sim.allow_panics(1)
  _ = tasks.isolated(() => refine_ring("CATO#EBEN", one_forced, 100)) catch _ {}
  expect runtime.last_stop()?.message == "the old module's lookup is wrong"
}

test "words that are too obscure for a better fill don't cost tries" {
  // TAX and BIN look better than TOY and BOY, but each needs a partner that's rated below them.
  listed = "cob;30\ntoy;60\nboy;60\ntax;99\nbox;50\nten;50\nbin;99"
  refined = refine_ring("CATO#OBOY", listed, 0)
  expect is_settled(refined) and refined.tries == 0
}

test "refining finds the most familiar fill of all the model's placements" {
  var moved = 0
  for seed in 0..500 {
    sample = Sample.with_loose_words(u64(seed))
    job = job_of(sample)
    first = first_fill(job) else continue
    refined = refine_fill(first, job, ample_budget)
    profiles = sample.placements()
      .flat_map(placed => placed.all_fills().map((fill, _) => placed.sorted_ratings(fill)))
    found = refined.outcome.fill.profile().map(rating => Int(rating))
    expect is_settled(refined)
      and profiles.has(found)
      and not profiles.any(other => beats(other, found))
    if first.entries.map(entry => entry.rating is none)
        != refined.outcome.fill.entries.map(entry => entry.rating is none) {
      moved += 1
    }
  }

  // Some loose words have to move for this test to mean anything.
  expect moved > 20
}

test "placements aren't gone through when no slot has a word that could do better" {
  job = read_job("...#...#...", "tea\njam\negg", "cat;90\ndog;40", pick: 2)
  refined = refine_fill(first_fill(job) else panic("there's a fill"), job, 0)
  expect is_settled(refined) and refined.tries == 0
}

test "refining goes in rounds as the plain one does" {
  // Six slots have five familiar words, and it takes several rounds to see that one must do
  // without.
  listed: List<Text> = ["ANT", "BEE", "CAT", "DOG", "EEL", "GNU"]
  sample = Sample {
    rows: ["...{"#...".repeat(5)}"],
    theme: Map(),
    ratings: Map.of(listed, word => (word, if word == "GNU" { 10 } else { 90 })),
  }

  :filled(first) =
    model_searches.search(sample, :tightest_first, 0, 6).ending else panic("it fills")
  budget = each(120, 121, 360, 10_000)
  expected = model_searches.refine(sample, first, budget)
  refined = refine_from(listed.join("#"), job_of(sample), budget)
  expect (refined.tries, is_settled(refined)) == (expected.tries, not expected.ran_out)
  expect is_settled(refined) == (budget == 10_000)
}
