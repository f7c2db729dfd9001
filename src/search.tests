import random
import ./fixtures { ample_budget, job_of, read_job, ring }
import ./model { Place, Sample }
import ./model_searches
import ./results { Run, measure }

// Returns the fill that polishing and refining would start from, if there is one.
pub fn first_fill(job: Job) -> Fill? {
  :filled(fill) = attempt(job, ample_budget).outcome else return none
  fill
}

fn attempt(job: Job, budget: Size, floor: Rating = 0) -> Run<Outcome> {
  measure(budget, (edit tries_left) => fill_tightest_first(job, floor, edit tries_left))
}

fn has_crossing(places: [Place]) -> Bool {
  places.any(place => places.any(other => place.crosses(other)))
}

test "the more familiar word is tried first" {
  expect attempt(read_job("...", "", "ant;10\nbee;90"), 9).outcome is :filled(fill)
    and fill.grid == "BEE".bytes
}

test "a grid that could only be filled by repeating a word is impossible" {
  expect attempt(read_job(ring, each("", "1A TOT"), "tot;1\ntat;1\ntut;1"), 100).outcome
    is :impossible
}

test "a slot whose words have all been used is the tightest" {
  // The theme forces ANT, BEE and DOG, which leaves nothing for 4A. 5A still has two words.
  grid = """
    ...#...#...#...
    .###.###.######
    ###########....
    """
  expect attempt(read_job(grid, "1D AT\n2D BE\n3D DO", "ant;9\nbee;9\ndog;9\nfish;9\ngoat;9"), 3)
    == Run { outcome: :impossible, tries: 3, time: 0s }
}

test "a word that theme entries spell by crossing it has to be in the list" {
  expect attempt(read_job("..\n..", "1A AT\n3A NO", "an;1"), 9).outcome is :impossible
  expect attempt(read_job("..\n..", "1A AT\n3A NO", "an;1\nto;1"), 9).outcome is :filled(_)
}

test "a fill is found exactly when the model has one" {
  var filled = List<Sample>(), refuted = List<Sample>()
  for seed in 0..600 {
    sample = Sample.from_seed(u64(seed))
    fills = sample.all_fills()
    for floor in [0, 20, 41] {
      found = attempt(job_of(sample), ample_budget, floor)
      if fills.any((_, lowest) => lowest >= floor) {
        expect found.outcome is :filled(fill) and fills[fill.grid.utf8_lossy()] >= floor
        filled.push(sample)
      } else {
        expect found.outcome is :impossible
        if found.tries > 0 { refuted.push(sample) }
      }
    }
  }

  // Each kind of puzzle has to reach both answers for this test to mean anything.
  for samples in [filled, refuted] {
    expect samples.size > 100
    expect samples.count(sample => sample.rows.size > 3) > 20
    expect samples.count(sample => sample.theme.any((place, _) => not place.is_across)) > 20
    expect samples.count(sample => has_crossing(sample.theme.keys())) > 20
  }
}

test "a budget that's too small is reported as that, and one that's just enough will do" (
  seed: u64,
) {
  sample = each(Sample.from_seed(seed), Sample.with_loose_words(seed))
  full = attempt(job_of(sample), ample_budget)
  expect attempt(job_of(sample), full.tries) == full
  for budget in 0..min(full.tries, 20) {
    expect attempt(job_of(sample), budget)
      == Run { outcome: :out_of_budget, tries: budget, time: 0s }
  }
}

test "the search makes the same choices as a plain one that narrows and takes the tightest slot" {
  for seed in 0..600 {
    sample = Sample.from_seed(u64(seed))
    expected = model_searches.search(sample, :tightest_first, 0, ample_budget)
    found = attempt(job_of(sample), ample_budget)
    summary: Text = match found.outcome {
      :filled(fill) => fill.entries.map(entry => entry.word).join(" ")
      :impossible => "no fill"
      :out_of_budget => "out of budget"
    }

    expect (summary, found.tries) == (expected.summary(sample), expected.tries)
  }
}

test "a loose word that's listed isn't used again as filler" {
  expect attempt(read_job("...#...", "tea", "tea;90"), 9).outcome is :impossible
  expect attempt(read_job("...#...", "tea", "tea;90\njam;5"), 9).outcome is :filled(fill)
    and fill.grid == "TEA#JAM".bytes
}

test "loose words may cross where no listed word would fit" {
  expect attempt(read_job(ring, "win\nten\ncow\ncat", ""), 4).outcome is :filled(_)
}

test "a loose word that fits nowhere is noticed before the others are tried" {
  expect attempt(
    read_job("..#..#..#...\n#########.##", "at\nby\nof\ntea\n4D go", "gas;90"),
    0,
  ).outcome is :impossible
}

test "a fill is found exactly when one of the model's placements has one" {
  var filled = List<Sample>(), refuted = List<Sample>()
  for seed in 0..600 {
    sample = Sample.with_loose_words(u64(seed))
    fills = sample.placements().flat_map(placed => placed.all_fills().entry_list())
    for floor in [0, 41] {
      found = attempt(job_of(sample), ample_budget, floor)
      grids = fills.filter(fill => fill.value >= floor).map(fill => fill.key)
      if grids.is_empty() {
        expect found.outcome is :impossible
        if found.tries > 0 { refuted.push(sample) }
      } else {
        expect found.outcome is :filled(fill) and grids.has(fill.grid.utf8_lossy())
        filled.push(sample)
      }
    }
  }

  // Each kind of theme has to reach both answers for this test to mean anything.
  for samples in [filled, refuted] {
    expect samples.count(sample => 1 < sample.pick < sample.loose.size) > 10
    expect samples.count(sample => 1 < sample.pick and sample.pick == sample.loose.size) > 10
    expect samples.count(sample => sample.pick > 0 and sample.theme.size > 0) > 10
  }
}

test "one hopeless placement doesn't use up the budget" {
  // Eight slots have just seven listed words, so TEA has to be picked. But MILK comes first, and it
  // takes thousands of tries to rule that out.
  listed = "goat;1\nant;1\nbee;1\ncat;1\ndog;1\neel;1\nfox;1\ngnu;1"
  expect attempt(read_job("....{"#...".repeat(8)}", "milk\ntea", listed, pick: 1), 200).outcome
    is :filled(_)

  // A longer turn still settles it.
  expect attempt(read_job("....{"#...".repeat(8)}", "milk", listed), 100_000).outcome is :impossible
}

test "the search takes turns as the plain one does" {
  listed: List<Text> = ["GOAT", "ANT", "BEE", "CAT", "DOG", "EEL"]
  sample = Sample {
    rows: ["....{"#...".repeat(6)}"],
    theme: Map(),
    ratings: Map.of(listed, word => (word, 1)),
    loose: ["MILK", each("OATS", "TEA")],
    pick: 1,
  }

  budget = each(71, 72, 200, 1_000)
  expected = model_searches.search(sample, :tightest_first, 0, budget)
  found = attempt(job_of(sample), budget)
  expect found.tries == expected.tries
  expect (found.outcome is :out_of_budget) == (expected.ending is :out_of_budget)
}

test "a slot that no listed word fits gets its loose word first" {
  expect attempt(read_job("....#..", "milk\noats\noj", "goat;1", pick: 1), 2).outcome
      is :filled(fill)
    and fill.grid == "GOAT#OJ".bytes
}

test "a grid is impossible at once if more slots need a loose word than are to be placed" {
  expect attempt(read_job("...#...#...", "tea\njam\negg", "", pick: 2), 0).outcome is :impossible
}

test "the order of the loose words changes neither the fill nor the tries" (seed: u64) {
  sample = Sample.with_loose_words(seed)
  var shuffled = copy sample, rng = random.new(seed)
  rng.shuffle(edit shuffled.loose)
  expect attempt(job_of(shuffled), ample_budget) == attempt(job_of(sample), ample_budget)
}
