// A finished crossword, and the rules that it has to obey whichever search made it.
part proofs/fill

import ./layout
import ./puzzle { Direction, Puzzle, Slot, are_distinct, blank, spells }
import ./words { RatedWord, Rating, Word }

// A theme entry has no rating.
pub data Entry { word: Word, rating: Rating? }

// `entries` has one entry for each of the puzzle's slots, in the same order.
pub data Fill { grid: List<u8>, entries: List<Entry> }

pub spec fn obeys_rules(fill: Fill, puzzle: Puzzle, list: [RatedWord]) -> Bool {
  keeps_givens(fill.grid, puzzle)
    and fill.entries.size == puzzle.slots.size
    and (every i, slot in puzzle.slots { spells(fill.grid, slot, fill.entries[i].word) })
    and (every i, slot in puzzle.slots {
      is_theme_or_listed(fill.entries[i], slot, puzzle.pickable, list)
    })
    and has_no_repeat(fill.entries)
    and fill.theme_count(puzzle.pickable) == puzzle.pick
}

pub spec fn Fill.has_as_theme(self, word: Word) -> Bool {
  any entry in @entries { entry.word == word and entry.rating is none }
}

// How many of these words are theme entries.
pub spec fn Fill.theme_count(self, loose: [Word]) -> Int {
  loose.count(word => @has_as_theme(word))
}

// Theme letters and black squares are where they were, and every other square has a letter.
pub spec fn keeps_givens(grid: [u8], puzzle: Puzzle) -> Bool {
  grid.size == puzzle.squares.size and every square, given in puzzle.squares {
    if given == blank { 'A' <= grid[square] <= 'Z' } else { grid[square] == given }
  }
}

pub spec fn is_theme_or_listed(entry: Entry, slot: Slot, loose: [Word], list: [RatedWord]) -> Bool {
  match slot.theme {
    some(word) => entry.word == word and entry.rating is none
    none if entry.rating is none => loose.has(entry.word)
    none => any listed in list { listed.word == entry.word and entry.rating == listed.rating }
  }
}

pub spec fn has_no_repeat(entries: [Entry]) -> Bool {
  every i in 0..entries.size {
    every j in 0..i { entries[i].word != entries[j].word }
  }
}

pub spec fn Fill.is_rated_at_least(self, floor: Int) -> Bool {
  every entry in @entries {
    if entry.rating is some(rating) { rating >= floor }
  }
}

// Whatever rating the other fill's words all reach, this fill's words reach too.
pub spec fn Fill.is_no_more_obscure_than(self, other: Fill) -> Bool {
  every floor: Rating {
    if other.is_rated_at_least(floor) { @is_rated_at_least(floor) }
  }
}

pub spec fn Fill.sorted_ratings(self) -> [Rating] {
  @entries.filter_map(entry => entry.rating).sorted()
}

// The first place where the sorted ratings differ decides, and the higher rating wins.
pub spec fn Fill.is_more_familiar_than(self, other: Fill) -> Bool {
  @sorted_ratings() > other.sorted_ratings()
}

// The rules speak of slots, but a solver sees only the finished grid. Whichever run of letters she
// reads in it, across or down, is one of the entries that the rules are about.
pub proof fn every_run_is_an_entry(
  fill: Fill,
  puzzle: Puzzle,
  list: [RatedWord],
  direction: Direction,
  run: [Size],
) {
  require obeys_rules(fill, puzzle, list)
  require layout.is_run(fill.grid, puzzle.width, direction, run)
  claim any i, slot in puzzle.slots {
    slot.squares == run and spells(fill.grid, slot, fill.entries[i].word)
  }

  layout.run_has_slot(puzzle.slots, puzzle.squares, fill.grid, puzzle.width, direction, run)
}

// Reads the entries out of a grid that a search has filled, having placed loose words in
// `loose_slots`. Returns none if it breaks a rule.
pub fn Fill.check(grid: [u8], loose_slots: [Size], puzzle: Puzzle, list: [RatedWord]) -> Fill? {
  claim if result is some(fill) { fill.grid == grid and obeys_rules(fill, puzzle, list) }

  if grid.size != puzzle.squares.size { return none }
  for square, given in puzzle.squares {
    is_right = if given == blank { grid[square] is 'A'..='Z' } else { grid[square] == given }
    if not is_right { return none }
  }

  var entries = List<Entry>()
  for index, slot in puzzle.slots {
    entry = if loose_slots.has(index) {
      try read_loose_entry(grid, slot, puzzle.pickable)
    } else {
      try read_entry(grid, slot, list)
    }

    if entries.any(earlier => earlier.word == entry.word) { return none }
    entries.push(entry)
  }

  placed =
    puzzle.pickable.count(word => entries.any(entry => entry.word == word and entry.rating is none))
  if placed == puzzle.pick { Fill { grid, entries } } else { none }
}

fn read_loose_entry(grid: [u8], slot: Slot, loose: [Word]) -> Entry? {
  if slot.theme is not none { return none }

  letters = slot.read(grid)
  Entry { word: try loose.first_where(word => word.bytes == letters), rating: none }
}

fn read_entry(grid: [u8], slot: Slot, list: [RatedWord]) -> Entry? {
  letters = slot.read(grid)
  if slot.theme is some(word) {
    return if word.bytes == letters { Entry { word, rating: none } } else { none }
  }

  listed = try list.first_where(each_word => each_word.word.bytes == letters)
  Entry { word: listed.word, rating: listed.rating }
}

// Returns the ratings of the filler, which is every entry but the theme's.
pub fn Fill.ratings(self) -> List<Rating> { @entries.filter_map(entry => entry.rating) }

// A fill's ratings, from the lowest up. Of two fills of one puzzle, the more familiar has the
// greater profile, since lists are compared at the first place where they differ.
pub type Profile = List<Rating>

pub fn Fill.profile(self) -> Profile {
  claim result == @sorted_ratings()

  @ratings().sorted()
}

// Returns the rating of the least familiar filler, or none if every entry is a theme word.
pub fn Fill.lowest_rating(self) -> Rating? {
  claim (result is none) == every entry in @entries { entry.rating is none }
  claim if result is some(lowest) {
    @is_rated_at_least(lowest) and any entry in @entries { entry.rating == lowest }
  }

  @ratings().min()
}
