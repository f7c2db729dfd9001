import runtime
import sim
import tasks
import ./fill { Entry }
import ./fixtures { ample_budget, job_of, read_job, ring }
import ./model { Sample }
import ./old_module { OldModule }
import ./words { Rating }

fn rated(ratings: [Rating]) -> Outcome {
  :filled(Fill { grid: [], entries: ratings.map(rating => Entry { word: "A", rating }) })
}

test "the fill whose weakest word is more familiar wins, and then the next weakest" {
  expect judge(rated([50, 50]), rated([100, 40])) == rated([50, 50])
  expect judge(rated([100, 40]), rated([50, 50])) == rated([50, 50])
  expect judge(rated([50, 70]), rated([60, 50])) == rated([50, 70])
  expect judge(rated([50, 60]), rated([60, 50])) == rated([60, 50])
  expect judge(rated([60, 30, 60]), rated([30, 35, 95])) == rated([60, 30, 60])
  expect judge(rated([50, 50, 50]), rated([49, 100, 100])) == rated([50, 50, 50])
}

test "a higher total doesn't make a fill more familiar" {
  expect judge(rated([30, 40, 100]), rated([50, 30, 50])) == rated([50, 30, 50])
  expect judge(rated([50, 30, 50]), rated([30, 40, 100])) == rated([50, 30, 50])
}

test "one search's fill stands when the other runs out of budget" {
  expect judge(rated([10]), :out_of_budget) == rated([10])
  expect judge(:out_of_budget, rated([10])) == rated([10])
}

test "only the new search can call a grid impossible" {
  expect judge(each(Outcome.impossible, Outcome.out_of_budget), :out_of_budget) is :out_of_budget
  expect judge(each(Outcome.impossible, Outcome.out_of_budget), :impossible) is :impossible
}

test "the new search avoids a dead end that the old one walks into" {
  comparison = compare(read_job(ring, "", "cat;90\ncow;80\ntop;70\nten;60\nwin;50"), 4)
  expect comparison.reading_order.outcome is :out_of_budget
  expect comparison.tightest_first.tries == 4
  expect comparison.verdict is :filled(_, refining)
    and refining.outcome.fill.grid == "CATO#EWIN".bytes
}

test "a larger puzzle that has a fill gets one, and passes every check on the way" (seed: u64) {
  comparison = compare(job_of(Sample.fillable(seed)), ample_budget)
  expect comparison.tightest_first.outcome is :filled(_)
}

// Compares the searches on a ring that has just one fill. Returns why the program stopped, if it
// did.
fn reason_to_stop() -> Text? {
  sim.allow_panics(1)
  _ = tasks.isolated(() => {
    compare(read_job(ring, "1A CAT", "cow;90\nten;60\nwin;50"), 9).verdict
  }) catch _ {
    stop = runtime.last_stop() else panic("the task was stopped")
    return if stop.message.is_empty() { stop.kind } else { stop.message }
  }

  none
}

// A broken guarded claim has no message, and its kind of stop is "Ensures".
table Lie       | ending: old_module.Ending | grid: Str   | tries: Size | reason: Str {
  unlisted_word | :filled                   | "CATO#EWON" | 3           | "the old filler broke a rule"
  theme_changed | :filled                   | "COWA#ITEN" | 3           | "the old filler broke a rule"
  missed_fill   | :exhausted                | ""          | 3           | "the two searches disagree"
  overspent     | :filled                   | "CATO#EWIN" | 10          | "Ensures"
  gave_up       | :out_of_budget            | ""          | 8           | "Ensures"
}

test "the program stops if the old filler's answer is wrong" {
  expect reason_to_stop() is none

  lie = each(Lie.all)
  OldModule.fill.answer_next(old_module.Answer {
    ending: lie.ending,
    grid: copy lie.grid.bytes,
    tries: lie.tries,
  })

  expect reason_to_stop() == lie.reason
}

test "a word that the old lookup misses can't make a grid look impossible" {
  OldModule.fill.answer_next(old_module.Answer { ending: :exhausted, grid: [], tries: 0 })
  OldModule.lookup.answer_next([])
  OldModule.lookup.answer_next([])
  expect reason_to_stop() == "the old module's lookup is wrong"
}

test "both searches stop at their budgets when there are far too many placements, and none fills" {
  // The two short slots have just one word between them.
  loose = List.filled_by(40, n => "A{Char('A' + u8(n / 20))}{Char('A' + u8(n % 20))}")
  listed = "{loose.join(";50\n")};50\nOF;50"
  comparison =
    compare(read_job("..#..{"#...".repeat(20)}", loose.join("\n"), listed, pick: 6), 5_000)
  expect comparison.verdict is :out_of_budget
  expect comparison.reading_order.tries == 5_000 and comparison.tightest_first.tries == 5_000
}
