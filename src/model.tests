// A slow model of the brief, for tiny puzzles whose only letters are A and B. It tries every way
// to letter the grid, and calls none of the program's code.
import random

// `theme` is the word for 1 Across, if there is one.
pub data Sample { rows: List<Text>, theme: Text?, ratings: Map<Text, Int> }

pub fn Sample.from_seed(seed: u64) -> Sample {
  var rng = random.new(seed)
  loop {
    width = 2 + rng.below(3)
    var rows = List<Text>()
    for _ in 0..2 + rng.below(2) {
      var row = ""
      for _ in 0..width {
        row.add(if rng.below(4) == 0 { "#" } else { "." })
      }

      rows.push(row)
    }

    if not is_proper(rows) { continue }

    var ratings = Map<Text, Int>()
    for word in spellings(2) + spellings(3) + spellings(4) {
      if rng.below(4) > 0 { ratings[word] = 20 * rng.below(6) }
    }

    first_run = rows[0].split('#').list()[0].size
    themes = spellings(first_run)
    has_theme = first_run >= 2 and rng.below(2) == 0
    return Sample {
      rows,
      theme: if has_theme { themes[rng.below(themes.size)] } else { none },
      ratings,
    }
  }
}

pub fn Sample.grid_file(self) -> Text { @rows.join("\n") }

pub fn Sample.theme_file(self) -> Text {
  if @theme is some(word) { "1A {word}" } else { "" }
}

pub fn Sample.list_file(self) -> Text {
  @ratings.map((word, rating) => "{word};{rating}\n").join("")
}

// Returns every legal fill, as its rows joined together, with its filler's lowest rating. That's
// 100 if it has no filler.
pub fn Sample.all_fills(self) -> Map<Text, Int> {
  var fills = Map<Text, Int>()
  for letters in spellings(@rows.sum(row => row.count("."))) {
    var rows = List<Text>(), next = 0
    for row in @rows {
      var lettered = ""
      for square in row.chars {
        lettered.push_char(if square == '#' { square } else { Char(letters[next]) })
        if square != '#' { next += 1 }
      }

      rows.push(lettered)
    }

    entries = runs(rows) + runs(columns(rows))
    if @theme is some(word) and entries[0] != word { continue }
    filler = entries[if @theme is none { 0 } else { 1 }..]
    if Set.of(entries).size == entries.size and filler.all(word => @ratings.has(word)) {
      fills[rows.join("")] = filler.map(word => @ratings[word]).min() else 100
    }
  }

  fills
}

fn spellings(length: Int) -> List<Text> {
  if length == 0 {
    [""]
  } else {
    spellings(length - 1).flat_map(start => [start + "A", start + "B"])
  }
}

fn columns(rows: [Text]) -> List<Text> {
  List.filled_by(rows[0].size, column => rows.map(row => "{Char(row[column])}").join(""))
}

fn runs(lines: [Text]) -> List<Text> {
  lines.flat_map(line => line.split('#').filter(run => run.size >= 2).map(run => Text(run)))
}

// There's a white square, and each has a white neighbor.
fn is_proper(rows: [Text]) -> Bool {
  for y, row in rows {
    for x, square in row.bytes {
      neighbors = [(x - 1, y), (x + 1, y), (x, y - 1), (x, y + 1)]
      if square == '.' and not neighbors.any(((a, b)) => rows.get(b)?.get(a) == '.') {
        return false
      }
    }
  }

  rows.any(row => row.has('.'))
}
