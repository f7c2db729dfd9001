// The command's whole output, on drawn puzzles, against what the slow model says that it should be.
import server/scenarios { CommandResult }
import ../fixtures { ample_budget }
import ../main { files_of, with_tool }
import ../model { Sample }
import ../model_report { expected_report }
import ../model_searches
import ../words { Rating }

data Legal { grid: Text, lowest: Int, ratings: List<Int> }

// Runs the command on one of the model's puzzles, and expects all that the model says it prints.
// What it says about the grid is also compared with the fills that were found by trying them all.
fn run_against_model(sample: Sample, min_rating: Int, budget: Int) -> Text {
  files = files_of(sample)
  var options = "--min-rating {min_rating} --budget {budget}"
  if sample.pick < sample.unused().loose.size { options.add(" --pick {sample.pick}") }

  ran = files.run(options)
  expected = expected_report(sample, min_rating, budget)
  expect ran == CommandResult { stdout: expected.stdout, exit_code: expected.exit_code }
  expect files.run("{options} --no-table") == CommandResult { ..ran, stdout: expected.verdict }

  // One grid can be a fill of several placements, with different ratings.
  var fills = sample.unused().placements().flat_map(placed => {
    placed.all_fills()
      .map((grid, lowest) => Legal { grid, lowest, ratings: placed.sorted_ratings(grid) })
  })

  fills.retain(fill => fill.lowest >= min_rating)
  if ran.exit_code == 1 { expect fills.is_empty() }
  if ran.exit_code == 0 {
    grid = ran.stdout.lines()[..sample.rows.size].join("").replace(" ", "")
    printed = Legal { grid, lowest: expected.ratings.min() else 100, ratings: expected.ratings }
    expect fills.has(printed)

    rows = ran.stdout.lines()[..sample.rows.size].map(row => row.replace(" ", ""))
    expect not model.places(rows).any(place => sample.is_used(place.read(rows)))
    if ran.stdout.contains("No fill has a higher lowest rating") {
      expect printed.lowest == fills.map(fill => fill.lowest).max()
    }

    if ran.stdout.contains("No fill is more familiar") {
      expect not fills.any(other => model.beats(other.ratings, printed.ratings))
    }
  }

  ran.stdout
}

table Sighting    | text: Str {
  best_fill       | "No fill is more familiar."
  best_lowest     | "No fill has a higher lowest rating. A larger --budget may improve the other words."
  unfinished_fill | "A larger --budget may do better."
  only_theme      | "filled       -        -"
  impossible      | "cannot be filled from this word list."
  too_strict      | "cannot be filled from the words rated 40 or higher."
  out_of_budget   | "The search budget ran out."
}

// Runs the command against the model on each puzzle: with budgets that are ample, just enough, one
// too few and each of `more_budgets`, and then with a --min-rating. Each of `sightings` has to be
// in several reports for that to mean anything.
fn expect_model_reports(samples: [Sample], sightings: [Str], more_budgets: [Int] = []) {
  with_tool(() => {
    var reports = List<Text>()
    for sample in samples {
      just_enough = model_searches.search(sample.unused(), :tightest_first, 0, ample_budget).tries
      budgets: List<Int> = [ample_budget, just_enough, max(just_enough - 1, 0)]
      for budget in budgets + more_budgets { reports.push(run_against_model(sample, 0, budget)) }
      reports.push(run_against_model(sample, 40, ample_budget))
    }

    for text in sightings { expect reports.count(report => report.contains(text)) >= 5 }
  })
}

test "the output and the exit code are the model's, whatever the verdict" with scenarios {
  set_time_limit(120s)
  samples = List.filled_by(400, seed => Sample.from_seed(u64(seed)))
  expect_model_reports(samples, Sighting.all.map(sighting => sighting.text))
}

test "the output is the model's with loose words too, whatever the verdict" with scenarios {
  set_time_limit(120s)
  samples = List.filled_by(300, seed => Sample.with_loose_words(u64(seed)))
  others = ["Left out: ", "A smaller --pick", "works. Another --pick", "\nAnother --pick"]
  expect_model_reports(
    samples,
    Sighting.all.map(sighting => sighting.text) + others,
    more_budgets: [50],
  )
}

test "the output is the model's with used words too, whatever the verdict" with scenarios {
  set_time_limit(120s)
  samples = List.filled_by(400, seed => Sample.with_used_words(u64(seed)))
  expect_model_reports(samples, [
    Sighting.best_fill.text,
    Sighting.best_lowest.text,
    Sighting.unfinished_fill.text,
    Sighting.out_of_budget.text,
    "from the unused words.\n",
    "from the unused words rated 40 or higher.\n",
    "A smaller --pick",
  ])

  // The used words have to make a difference for this test to mean anything.
  var changed = 0, passed_over = 0
  for sample in samples {
    output = expected_report(sample, 0, ample_budget).stdout
    if not output.contains("least familiar") { continue }

    if output != expected_report(Sample { ..sample, used: none }, 0, ample_budget).stdout {
      changed += 1
    }

    if sample.loose.any(word => sample.is_used(word)) { passed_over += 1 }
  }

  expect changed >= 30 and passed_over >= 30
}

test "the output is the model's for any puzzle, rating and budget" (
  seed: u64,
  min_rating: Rating,
  budget: u8,
) with scenarios {
  with_tool(() => {
    _ = run_against_model(Sample.from_seed(seed), min_rating, budget)
    _ = run_against_model(Sample.with_loose_words(seed), min_rating, budget)
    _ = run_against_model(Sample.with_used_words(seed), min_rating, budget)
  })
}
