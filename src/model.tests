// A slow model of the brief, for tiny puzzles whose only letters are A and B. It tries every way
// to letter the grid, and calls none of the program's code.
import random

// This keeps the number of letterings small enough to try them all.
const max_white_squares = 12

// A run of two or more white squares, each of which is a row and a column.
pub data Place { number: Int, is_across: Bool, squares: List<(Int, Int)> }

pub fn Place.name(self) -> Text { "{@number}{if @is_across { "A" } else { "D" }}" }

pub fn Place.read(self, rows: [Text]) -> Text {
  @squares.map(((y, x)) => "{Char(rows[y][x])}").join("")
}

pub fn Place.crosses(self, other: Place) -> Bool {
  self != other and @squares.any(square => other.squares.has(square))
}

// `theme` has the word for some of the places, in no special order. `pick` of the `loose` words are
// still to be given places. `used` has the words of the used file, if there is one.
pub data Sample {
  rows: List<Text>,
  theme: Map<Place, Text>,
  ratings: Map<Text, Int>,
  loose: List<Text> = [],
  pick: Size = 0,
  used: List<Text>? = none,
}

pub fn Sample.from_seed(seed: u64, max_white: Int = max_white_squares) -> Sample {
  var rng = random.new(seed)
  rows = random_grid(edit rng, 5, max_white)
  var ratings = Map<Text, Int>()
  for length in 2..=5 {
    for word in spellings(length) {
      if rng.below(4) > 0 { ratings[word] = 20 * rng.below(6) }
    }
  }

  lettering = lettered(rows, random_word(edit rng, max_white_squares))
  Sample { rows, theme: random_theme(edit rng, lettering), ratings }
}

// Returns a puzzle with up to five loose words, some of which may be listed or fit nowhere. Going
// by lengths alone, `pick` of them have places. It's smaller, since each placement is lettered
// anew.
pub fn Sample.with_loose_words(seed: u64) -> Sample {
  var sample = Sample.from_seed(seed, max_white: 9), rng = random.new(~seed)
  lengths = places(sample.rows).map(place => place.squares.size) + [1 + rng.below(6)]
  for _ in 0..1 + rng.below(5) {
    word = random_word(edit rng, lengths[rng.below(lengths.size)])
    if not sample.theme.values().has(word) { sample.loose.push_unique(word) }
  }

  sample.pick = min(if rng.below(10) == 0 { 0 } else { 1 + rng.below(3) }, sample.room())
  sample
}

// Returns a puzzle with a used file, which has some of the listed and loose words, and a few that
// may be repeats or in neither file. It has no named entry.
pub fn Sample.with_used_words(seed: u64) -> Sample {
  var sample = Sample.with_loose_words(seed), rng = random.new(seed +% 1)
  var used = (sample.ratings.keys() + sample.loose).filter(_ => rng.below(5) == 0)
  for _ in 0..rng.below(3) { used.push(random_word(edit rng, 1 + rng.below(6))) }
  used.retain(word => not sample.theme.values().has(word))
  rng.shuffle(edit used)
  sample.used = used
  sample.pick = min(sample.pick, sample.unused().room())
  sample
}

pub fn Sample.is_used(self, word: Text) -> Bool { @used is some(used) and used.has(word) }

// Returns the puzzle that the editor would get by cutting the used words out of her files.
pub fn Sample.unused(self) -> Sample {
  var cut = Sample { ..self, used: none }
  cut.ratings.retain((word, _) => not @is_used(word))
  cut.loose.retain(word => not @is_used(word))
  cut
}

pub fn Sample.free_places(self, length: Int) -> List<Place> {
  places(@rows).filter(place => place.squares.size == length and not @theme.has(place))
}

// How many of the loose words can have a place, going by lengths alone.
pub fn Sample.room(self) -> Int {
  Set.of(@loose.map(word => word.size)).keys().sum(length => {
    min(@loose.count(word => word.size == length), @free_places(length).size)
  })
}

// Returns a puzzle for each placement, which has the placed words in its theme.
pub fn Sample.placements(self) -> List<Sample> {
  word = @loose.first() else return if @pick == 0 { [self] } else { [] }
  without = Sample { ..self, loose: copy @loose[1..] }
  var found = without.placements()
  for place in @free_places(word.size) {
    if @pick > 0 and @theme.all((other, held) => agree(place, word, other, held)) {
      var placed = Sample { ..without, pick: @pick - 1 }
      placed.theme[place] = word
      found.append(placed.placements())
    }
  }

  found
}

pub fn agree(place: Place, word: Str, other: Place, other_word: Str) -> Bool {
  every position, square in place.squares {
    if other.squares.find(square) is some(there) { word[position] == other_word[there] }
  }
}

// Returns a puzzle of up to 7 by 7 with any of the 26 letters, which is too much for `all_fills`.
// Its list has the words of several letterings, and the last of those is a legal fill.
pub fn Sample.fillable(seed: u64) -> Sample {
  var rng = random.new(seed), ratings = Map<Text, Int>()
  rows = random_grid(edit rng, 7, 49)
  loop {
    letters = List.filled_by(white_count(rows), _ => 'A' + u8(rng.below(26)))
    lettering = lettered(rows, letters.utf8_lossy())
    entries = places(rows).map(place => place.read(lettering))
    for word in entries { ratings[word] = rng.below(101) }
    if Set.of(entries).size == entries.size and rng.below(20) == 0 {
      return Sample { rows, theme: random_theme(edit rng, lettering), ratings }
    }
  }
}

// The theme is read from one lettering, so its words agree where they cross.
fn random_theme(edit rng: random.Rng, lettering: [Text]) -> Map<Place, Text> {
  var shuffled = places(lettering), theme = Map<Place, Text>()
  rng.shuffle(edit shuffled)
  for place in shuffled.first_items(rng.below(4)) {
    word = place.read(lettering)
    if not theme.values().has(word) { theme[place] = word }
  }

  theme
}

fn random_grid(edit rng: random.Rng, max_side: Int, max_white: Int) -> List<Text> {
  loop {
    width = 1 + rng.below(max_side)
    var rows = List<Text>()
    for _ in 0..1 + rng.below(max_side) {
      var row = ""
      for _ in 0..width {
        row.add(if rng.below(4) == 0 { "#" } else { "." })
      }

      rows.push(row)
    }

    if is_proper(rows) and 4 <= white_count(rows) <= max_white { return rows }
  }
}

pub fn random_word(edit rng: random.Rng, length: Int) -> Text {
  var word = ""
  for _ in 0..length {
    word.add(if rng.below(2) == 0 { "A" } else { "B" })
  }

  word
}

pub fn Sample.grid_file(self) -> Text { @rows.join("\n") }

pub fn Sample.theme_file(self) -> Text {
  named = @theme.map((place, word) => "{place.name()} {word}\n")
  (@loose.map(word => "{word}\n") + named).join("")
}

pub fn Sample.list_file(self) -> Text {
  @ratings.map((word, rating) => "{word};{rating}\n").join("")
}

// Returns every legal fill, as its rows joined together, with its filler's lowest rating. That's
// 100 if it has no filler.
pub fn Sample.all_fills(self) -> Map<Text, Int> {
  all_places = places(@rows)
  filler = all_places.filter(place => not @theme.has(place))
  var fills = Map<Text, Int>()
  for letters in spellings(white_count(@rows)) {
    rows = lettered(@rows, letters)
    if @theme.all((place, word) => place.read(rows) == word)
        and filler.all(place => @ratings.has(place.read(rows)))
        and Set.of(all_places.map(place => place.read(rows))).size == all_places.size {
      fills[rows.join("")] = filler.map(place => @ratings[place.read(rows)]).min() else 100
    }
  }

  fills
}

// Returns the ratings of one of `all_fills`, without the theme and from the lowest up.
pub fn Sample.sorted_ratings(self, fill: Str) -> List<Int> {
  rows = lettered(@rows, fill.replace("#", ""))
  places(@rows)
    .filter(place => not @theme.has(place))
    .map(place => @ratings[place.read(rows)])
    .sorted()
}

// The first place where two fills' sorted ratings differ decides, and the higher rating wins.
pub fn beats(sorted: [Int], other: [Int]) -> Bool {
  for at, rating in sorted {
    if rating != other[at] { return rating > other[at] }
  }

  false
}

// Returns the places by number, and across before down. The squares that begin one are numbered
// from 1, in reading order.
pub fn places(rows: [Text]) -> List<Place> {
  height = rows.size
  width = rows[0].size
  across = List.filled_by(height, y => List.filled_by(width, x => (y, x)))
  down = List.filled_by(width, x => List.filled_by(height, y => (y, x)))
  runs = (across + down)
    .flat_map(line => line.split_where(((y, x)) => rows[y][x] == '#').map(run => copy run))
    .filter(run => run.size >= 2)
  starts = Set.of(runs.map(run => run[0]))
  runs
    .map(run => Place {
      number: starts.count(start => start <= run[0]),
      is_across: run[0].0 == run[1].0,
      squares: run,
    })
    .sorted_by(place => (place.number, not place.is_across))
}

// There's a white square, and each has a white neighbor.
pub fn is_proper(rows: [Text]) -> Bool {
  for y, row in rows {
    for x, square in row.bytes {
      neighbors = [(x - 1, y), (x + 1, y), (x, y - 1), (x, y + 1)]
      if square == '.' and not neighbors.any(((a, b)) => rows.get(b)?.get(a) == '.') {
        return false
      }
    }
  }

  white_count(rows) > 0
}

fn white_count(rows: [Text]) -> Int { rows.sum(row => row.count(".")) }

// Writes the letters into the white squares, in reading order.
fn lettered(grid: [Text], letters: Str) -> List<Text> {
  var rows = List<Text>(), next = 0
  for row in grid {
    var line = ""
    for square in row.chars {
      line.push_char(if square == '#' { square } else { Char(letters[next]) })
      if square != '#' { next += 1 }
    }

    rows.push(line)
  }

  rows
}

fn spellings(length: Int) -> List<Text> {
  if length == 0 {
    [""]
  } else {
    spellings(length - 1).flat_map(start => [start + "A", start + "B"])
  }
}
