import ./fill { Entry }
import ./words { Rating }

fn rated(ratings: [Rating]) -> Outcome {
  :filled(Fill { grid: [], entries: ratings.map(rating => Entry { word: "A", rating }) })
}

test "the fill whose weakest word is more familiar wins, and then the higher total" {
  expect judge(rated([50, 50]), rated([100, 40])) == rated([50, 50])
  expect judge(rated([100, 40]), rated([50, 50])) == rated([50, 50])
  expect judge(rated([50, 70]), rated([60, 50])) == rated([50, 70])
  expect judge(rated([50, 60]), rated([60, 50])) == rated([60, 50])
}

test "one search's fill stands when the other runs out of budget" {
  expect judge(rated([10]), :out_of_budget) == rated([10])
  expect judge(:out_of_budget, rated([10])) == rated([10])
}

test "only the new search can call a grid impossible" {
  expect judge(each(Outcome.impossible, Outcome.out_of_budget), :out_of_budget) is :out_of_budget
  expect judge(each(Outcome.impossible, Outcome.out_of_budget), :impossible) is :impossible
}

test "the new search avoids a dead end that the old one walks into" {
  list = words.parse_list("cat;90\ncow;80\ntop;70\nten;60\nwin;50")
  comparison = compare(Puzzle.parse("...\n.#.\n..."), list, 4)
  expect comparison.reading_order.outcome is :out_of_budget
  expect comparison.tightest_first.tries == 4
  expect comparison.verdict is :filled(polished, _) and polished.fill.grid == "CATO#EWIN".bytes
}
