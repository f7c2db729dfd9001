// The text that the editor reads.
import unicode
import ./comparison { Comparison, Run }
import ./fill { Fill }
import ./polish { Polished }
import ./puzzle { Direction, Puzzle }
import ./words { Rating }

// `min_rating` is the one that the word list was read with.
pub fn report(comparison: Comparison, puzzle: Puzzle, min_rating: Rating) -> Text {
  verdict = match comparison.verdict {
    :filled(polished, _) => describe_fill(polished, puzzle)
    :impossible if min_rating > 0 =>
      "This grid cannot be filled from the words rated {min_rating} or higher.\n"
    :impossible => "This grid cannot be filled from this word list.\n"
    :out_of_budget =>
      "The search budget ran out. A fill may still exist, so try a larger --budget.\n"
  }

  "{verdict}\n{compare_runs(comparison)}"
}

fn describe_fill(polished: Polished, puzzle: Puzzle) -> Text {
  shown = "{draw_grid(polished.fill, puzzle)}\n{list_entries(polished.fill, puzzle)}"
  lowest = polished.fill.lowest_rating() else return shown
  prospects = if polished.is_best {
    "No fill does better."
  } else {
    "A larger --budget may do better."
  }

  "{shown}\nThe least familiar word is rated {lowest}. {prospects}\n"
}

fn draw_grid(fill: Fill, puzzle: Puzzle) -> Text {
  var drawing = ""
  for row in fill.grid.chunks(puzzle.width) {
    drawing.add("{row.map(square => "{Char(square)}").join(" ")}\n")
  }

  drawing
}

// Lists the across entries beside the down ones.
fn list_entries(fill: Fill, puzzle: Puzzle) -> Text {
  across = entry_cells(fill, puzzle, :across)
  down = entry_cells(fill, puzzle, :down)
  no_entry: List<Text> = ["", "", ""]
  var rows: List<List<Text>> = [["", "Across", "Rating", "", "", "Down", "Rating"]]
  for i in 0..max(across.size, down.size) {
    rows.push((across.get(i) else no_entry) + [""] + (down.get(i) else no_entry))
  }

  unicode.format_table(rows, [:right, :left, :right, :left, :right, :left, :right])
}

fn entry_cells(fill: Fill, puzzle: Puzzle, direction: Direction) -> List<List<Text>> {
  var rows = List<List<Text>>()
  for index, slot in puzzle.slots {
    if slot.direction != direction { continue }
    entry = fill.entries[index]
    rows.push([
      "{slot.number}",
      entry.word,
      if entry.rating is some(rating) { "{rating}" } else { "theme" },
    ])
  }

  rows
}

fn compare_runs(comparison: Comparison) -> Text {
  var rows: List<List<Text>> = [
    ["Search", "Result", "Lowest", "Average", "Words tried", "Seconds"],
    run_cells("Old: reading order", comparison.reading_order),
    run_cells("New: tightest first", comparison.tightest_first),
  ]

  if comparison.verdict is :filled(polished, time) {
    rows.push(run_cells("Polishing", Run {
      outcome: :filled(polished.fill),
      tries: polished.tries,
      time,
    }))
  }

  unicode.format_table(rows, [:left, :left, :right, :right, :right, :right])
}

fn run_cells(name: Str, run: Run) -> List<Text> {
  (ending, ratings) = match run.outcome {
    :filled(fill) => ("filled", fill.ratings())
    :impossible => ("no fill", List<Rating>())
    :out_of_budget => ("out of budget", List<Rating>())
  }

  cells: List<Text> = [name, ending]
  cells
    + familiarity_cells(ratings)
    + [run.tries.with_commas(), run.time.float_seconds().to_fixed(3)]
}

fn familiarity_cells(ratings: [Rating]) -> List<Text> {
  lowest = ratings.min() else return ["-", "-"]
  ["{lowest}", (F64(ratings.sum()) / F64(ratings.size)).to_fixed(1)]
}
