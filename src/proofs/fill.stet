part of fill

// Of two fills of one puzzle, the more familiar never has the lower lowest rating.
pub proof fn lowest_decides_first(fill: Fill, other: Fill, puzzle: Puzzle, list: [RatedWord]) {
  claim if obeys_rules(fill, puzzle, list) and obeys_rules(other, puzzle, list) {
    other.is_more_familiar_than(fill) or fill.is_no_more_obscure_than(other)
  }

  // Each fill's sorted ratings begin with its lowest, so those are compared first.
  lowest_comes_first(fill)
  lowest_comes_first(other)
}

proof fn lowest_comes_first(fill: Fill) {
  claim (fill.sorted_ratings().size == 0) == every entry in fill.entries { entry.rating is none }
  claim if fill.sorted_ratings().first() is some(lowest) {
    fill.is_rated_at_least(lowest) and any entry in fill.entries { entry.rating == lowest }
  }
}
