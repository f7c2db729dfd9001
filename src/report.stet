// The text that the editor reads.
import unicode
import ./comparison { Comparison }
import ./fill { Entry, Fill }
import ./layout
import ./puzzle { Direction, Puzzle, Slot }
import ./results { Improved, Outcome, Run, Standing }
import ./words { Rating, Word }

// What the report needs from the command line. The first two say how the word list was read.
pub data ReportOptions { min_rating: Rating, has_used_file: Bool, has_table: Bool }

pub fn report(comparison: Comparison, puzzle: Puzzle, options: ReportOptions) -> Text {
  claim result.starts_with("This grid cannot be filled") == (comparison.verdict is :impossible)
  claim result.starts_with("The search budget ran out.") == (comparison.verdict is :out_of_budget)
  claim if comparison.verdict is :filled(_, refining) {
    result.starts_with(describe_fill(refining.outcome, puzzle))
  }

  verdict = match comparison.verdict {
    :filled(_, refining) => describe_fill(refining.outcome, puzzle)
    :impossible =>
      "This grid cannot be filled from {describe_list(options)}.\n{pick_advice(puzzle)}"
    :out_of_budget =>
      "The search budget ran out. A fill may still exist, so try a larger --budget.\n"
  }

  text = if options.has_table { "{verdict}\n{compare_runs(comparison)}" } else { verdict }

  // The first three bytes tell the verdicts apart.
  prove match comparison.verdict {
    :filled(_, _) => text[0] == '\n' or text[1] is ' ' | '\n'
    :impossible => text[2] == 'i'
    :out_of_budget => text[2] == 'e'
  }

  text
}

fn describe_list(options: ReportOptions) -> Text {
  match (options.has_used_file, options.min_rating) {
    (false, 0) => "this word list"
    (false, _) => "the words rated {options.min_rating} or higher"
    (true, 0) => "the unused words"
    (true, _) => "the unused words rated {options.min_rating} or higher"
  }
}

// A larger pick can help too, since a loose word may fill a slot that no listed word can.
fn pick_advice(puzzle: Puzzle) -> Str {
  match (puzzle.pick, puzzle.pick < puzzle.max_pick()) {
    (0, false) => ""
    (0, true) => "Another --pick may help.\n"
    (_, false) => "No placement of the theme works. A smaller --pick may help.\n"
    (_, true) => "No placement of the theme works. Another --pick may help.\n"
  }
}

fn describe_fill(refined: Improved, puzzle: Puzzle) -> Text {
  spec printed = refined.fill
  claim begins_with_grid(result, printed.grid, puzzle.width)
  claim result.size > 2 * printed.grid.size and result[2 * printed.grid.size] == '\n'
  claim if printed.lowest_rating() is some(lowest) {
    match refined.standing {
      :most_familiar => result.ends_with("rated {lowest}. No fill is more familiar.\n")
      :best_lowest => result.ends_with(
        "rated {lowest}. No fill has a higher lowest rating. A larger --budget may improve the other words.\n"
      )
      :unsettled => result.ends_with("rated {lowest}. A larger --budget may do better.\n")
    }
  }

  fill = refined.fill
  shown = "{draw_grid(fill, puzzle)}\n{list_entries(fill, puzzle)}{list_left_out(fill, puzzle)}"
  lowest = fill.lowest_rating() else return shown
  "{shown}\nThe least familiar word is rated {lowest}. {prospects(refined.standing)}\n"
}

table prospects(standing: Standing) -> Str {
  :most_familiar => "No fill is more familiar."
  :best_lowest   => "No fill has a higher lowest rating. A larger --budget may improve the other words."
  :unsettled     => "A larger --budget may do better."
}

// Each square is followed by a space, or by a line break if it ends its row.
pub spec fn begins_with_grid(text: [u8], grid: [u8], width: Int) -> Bool {
  text.size >= 2 * grid.size and every square, held in grid {
    text[2 * square] == held
      and text[2 * square + 1] == if layout.ends_row(width, square) { '\n' } else { ' ' }
  }
}

fn draw_grid(fill: Fill, puzzle: Puzzle) -> Text {
  claim result.size == 2 * fill.grid.size and begins_with_grid(result, fill.grid, puzzle.width)

  var drawing = ""
  for square, held in fill.grid {
    drawing.push(Ascii(held))
    drawing.push(if square % puzzle.width == puzzle.width - 1 { '\n' } else { ' ' })
  }

  drawing
}

// Lists the across entries beside the down ones.
fn list_entries(fill: Fill, puzzle: Puzzle) -> Text {
  across = entry_cells(fill, puzzle, :across)
  down = entry_cells(fill, puzzle, :down)
  no_entry: List<Text> = ["", "", ""]
  var rows: List<List<Text>> = [["", "Across", "Rating", "", "", "Down", "Rating"]]
  for i in 0..max(across.size, down.size) {
    rows.push((across.get(i) else no_entry) + [""] + (down.get(i) else no_entry))
  }

  unicode.format_table(rows, [:right, :left, :right, :left, :right, :left, :right])
}

spec fn shows_entry(cells: [Text], slot: Slot, entry: Entry) -> Bool {
  cells.size == 3
    and cells[0] == "{slot.number}"
    and cells[1] == entry.word
    and match entry.rating {
      some(rating) => cells[2] == "{rating}"
      none => cells[2] == "theme"
    }
}

fn entry_cells(fill: Fill, puzzle: Puzzle, direction: Direction) -> List<List<Text>> {
  claim result.size == puzzle.slots.count(slot => slot.direction == direction)
  claim every index, slot in puzzle.slots {
    if slot.direction == direction {
      index < fill.entries.size
        and any cells in result { shows_entry(cells, slot, fill.entries[index]) }
    }
  }

  var rows = List<List<Text>>()
  for index, slot in puzzle.slots {
    if slot.direction != direction { continue }
    entry = fill.entries[index]
    rows.push([
      "{slot.number}",
      entry.word,
      if entry.rating is some(rating) { "{rating}" } else { "theme" },
    ])
  }

  rows
}

fn list_left_out(fill: Fill, puzzle: Puzzle) -> Text {
  absent = left_out(fill, puzzle)
  if absent.is_empty() { "" } else { "\nLeft out: {absent.join(", ")}.\n" }
}

// A loose word that's in the grid as filler wasn't placed, but it isn't left out either.
fn left_out(fill: Fill, puzzle: Puzzle) -> List<Word> {
  claim every word: Word {
    result.has(word)
      == (puzzle.loose.has(word) and every entry in fill.entries { entry.word != word })
  }

  puzzle.loose.filter(word => not fill.entries.any(entry => entry.word == word))
}

spec fn shows_run(cells: [Text], name: Str, run: Run<Outcome>) -> Bool {
  cells.size == 6
    and cells[0] == name
    and (cells[1] == "no fill") == (run.outcome is :impossible)
    and (cells[1] == "out of budget") == (run.outcome is :out_of_budget)
}

fn compare_runs(comparison: Comparison) -> Text {
  claim before unicode.format_table(shown, _) {
    shown.size >= 3
      and shows_run(shown[1], "Old: reading order", comparison.reading_order)
      and shows_run(shown[2], "New: tightest first", comparison.tightest_first)
  }

  var rows: List<List<Text>> = [
    ["Search", "Result", "Lowest", "Average", "Words tried", "Seconds"],
    search_row("Old: reading order", comparison.reading_order),
    search_row("New: tightest first", comparison.tightest_first),
  ]

  if comparison.verdict is :filled(polishing, refining) {
    rows.push(improvement_row("Polishing", polishing))
    rows.push(improvement_row("Refining", refining))
  }

  unicode.format_table(rows, [:left, :left, :right, :right, :right, :right])
}

fn search_row(name: Str, run: Run<Outcome>) -> List<Text> {
  claim shows_run(result, name, run)

  match run.outcome {
    :filled(fill) => row(name, "filled", fill.ratings(), run)
    :impossible => row(name, "no fill", [], run)
    :out_of_budget => row(name, "out of budget", [], run)
  }
}

fn improvement_row(name: Str, run: Run<Improved>) -> List<Text> {
  row(name, "filled", run.outcome.fill.ratings(), run)
}

fn row<T>(name: Str, ending: Str, ratings: [Rating], run: Run<T>) -> List<Text> {
  cells: List<Text> = [name, ending]
  cells
    + familiarity_cells(ratings)
    + [run.tries.with_commas(), run.time.float_seconds().to_fixed(3)]
}

fn familiarity_cells(ratings: [Rating]) -> List<Text> {
  lowest = ratings.min() else return ["-", "-"]
  ["{lowest}", (F64(ratings.sum()) / F64(ratings.size)).to_fixed(1)]
}
