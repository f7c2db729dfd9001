// What the command should print for one of the model's puzzles, going by README.md and NOTES.md.
import unicode
import ./model { Sample }
import ./model_searches { Ending, Fill, Search, refine, search }

// `verdict` is all that's printed with --no-table, and `ratings` are the printed fill's.
pub data Report { verdict: Text, stdout: Text, exit_code: u8, ratings: List<Int> }

pub fn expected_report(given: Sample, min_rating: Int, budget: Int) -> Report {
  sample = given.unused()
  from_old = search(sample, :reading_order, min_rating, budget)
  from_new = search(sample, :tightest_first, min_rating, budget)
  var rows: List<List<Text>> = [
    ["Search", "Result", "Lowest", "Average", "Words tried", "Seconds"],
    search_row("Old: reading order", from_old),
    search_row("New: tightest first", from_new),
  ]

  var fills = List<Fill>()
  for ending in [from_new.ending, from_old.ending] {
    if ending is :filled(fill) { fills.push(fill) }
  }

  fills.sort_by(fill => fill.ratings().map(rating => -rating))
  var verdict = "The search budget ran out. A fill may still exist, so try a larger --budget.\n"
  var exit_code: u8 = 3, ratings = List<Int>()
  if fills.first() is some(first) {
    (fill, tries, is_best) = polish(sample, first, budget)
    rows.push(search_row("Polishing", Search { ending: :filled(fill), tries }))
    refining = refine(sample, fill, (budget + 9) / 10)
    refined = Search { ending: :filled(refining.best), tries: refining.tries }
    rows.push(search_row("Refining", refined))
    (verdict, exit_code) = (describe(given, refining.best, not refining.ran_out, is_best), 0)
    ratings = refining.best.ratings()
  } else if from_new.ending is :no_fill {
    var source = if given.used is none { "the words" } else { "the unused words" }
    if min_rating > 0 { source.add(" rated {min_rating} or higher") }
    if source == "the words" { source = "this word list" }

    (verdict, exit_code) = ("This grid cannot be filled from {source}.\n", 1)
    if sample.pick > 0 { verdict.add("No placement of the theme works. ") }
    if sample.pick < sample.room() {
      verdict.add("Another --pick may help.\n")
    } else if sample.pick > 0 {
      verdict.add("A smaller --pick may help.\n")
    }
  }

  comparison = unicode.format_table(rows, [:left, :left, :right, :right, :right, :right])
  Report { verdict, stdout: "{verdict}\n{comparison}", exit_code, ratings }
}

// Returns the last fill, the words tried, and whether it was shown to be the best.
fn polish(sample: Sample, fill: Fill, budget: Int) -> (Fill, Int, Bool) {
  lowest = fill.ratings().min() else 100
  if lowest == 100 { return (fill, 0, true) }

  round = search(sample, :tightest_first, lowest + 1, budget)
  :filled(better) = round.ending else return (fill, round.tries, round.ending is :no_fill)
  (best, tries, is_best) = polish(sample, better, budget - round.tries)
  (best, round.tries + tries, is_best)
}

fn describe(sample: Sample, fill: Fill, is_most_familiar: Bool, is_lowest_settled: Bool) -> Text {
  var squares = sample.rows.map(row => row.char_list())
  for place, word in fill.words {
    for position, (y, x) in place.squares { squares[y][x] = Char(word[position]) }
  }

  grid = squares.map(row => "{row.map(square => "{square}").join(" ")}\n").join("")
  var shown = "{grid}\n{entry_table(sample, fill)}"
  left_out = sample.loose.filter(word => not fill.words.values().has(word))
  if left_out.size > 0 { shown.add("\nLeft out: {left_out.join(", ")}.\n") }

  lowest = fill.ratings().min() else return shown
  prospects = if is_most_familiar {
    "No fill is more familiar."
  } else if is_lowest_settled {
    "No fill has a higher lowest rating. A larger --budget may improve the other words."
  } else {
    "A larger --budget may do better."
  }

  "{shown}\nThe least familiar word is rated {lowest}. {prospects}\n"
}

fn entry_table(sample: Sample, fill: Fill) -> Text {
  var rows: List<List<Text>> = [["", "Across", "Rating", "", "", "Down", "Rating"]]
  var across = 0, down = 0
  for place in model.places(sample.rows) {
    if place.is_across { across += 1 } else { down += 1 }
    (row, column) = if place.is_across { (across, 0) } else { (down, 4) }
    if row == rows.size { rows.push(List.filled(7, Text(""))) }

    word = fill.words[place]
    rows[row][column] = "{place.number}"
    rows[row][column + 1] = word
    rows[row][column + 2] = if fill.placed.theme.has(place) {
      "theme"
    } else {
      "{sample.ratings[word]}"
    }
  }

  unicode.format_table(rows, [:right, :left, :right, :left, :right, :left, :right])
}

// No time passes on a simulated machine.
fn search_row(name: Str, run: Search) -> List<Text> {
  tries = run.tries.with_commas()
  match run.ending {
    :no_fill => [name, "no fill", "-", "-", tries, "0.000"]
    :out_of_budget => [name, "out of budget", "-", "-", tries, "0.000"]
    :filled(fill) => {
      filler = fill.ratings()
      lowest = filler.min() else return [name, "filled", "-", "-", tries, "0.000"]
      average = F64(filler.sum()) / F64(filler.size)
      [name, "filled", "{lowest}", average.to_fixed(1), tries, "0.000"]
    }
  }
}
