part of fill

// Of two fills of one puzzle, the more familiar never has the lower lowest rating.
pub proof fn lowest_decides_first(fill: Fill, other: Fill, puzzle: Puzzle, list: [RatedWord]) {
  claim if obeys_rules(fill, puzzle, list) and obeys_rules(other, puzzle, list) {
    other.is_more_familiar_than(fill) or fill.is_no_more_obscure_than(other)
  }

  // Each fill's sorted ratings begin with its lowest, so those are compared first.
  lowest_comes_first(fill)

  // The other's do too, and it has just as many.
  lowest_comes_first(other)
  filler_count_is_fixed(fill, other, puzzle, list)
}

proof fn lowest_comes_first(fill: Fill) {
  claim (fill.sorted_ratings().size == 0) == every entry in fill.entries { entry.rating is none }
  claim if fill.sorted_ratings().first() is some(lowest) {
    fill.is_rated_at_least(lowest) and any entry in fill.entries { entry.rating == lowest }
  }
}

// Every placement leaves the same number of slots for filler.
pub proof fn filler_count_is_fixed(fill: Fill, other: Fill, puzzle: Puzzle, list: [RatedWord]) {
  claim if obeys_rules(fill, puzzle, list) and obeys_rules(other, puzzle, list) {
    fill.sorted_ratings().size == other.sorted_ratings().size
  } by {
    count_filler(fill, puzzle, list)

    // The count depends only on the puzzle.
    count_filler(other, puzzle, list)
  }
}

pub spec fn loose_entry_count(entries: [Entry], loose: [Word]) -> Int {
  entries.count(entry => entry.rating is none and loose.has(entry.word))
}

proof fn count_filler(fill: Fill, puzzle: Puzzle, list: [RatedWord]) {
  require obeys_rules(fill, puzzle, list)
  claim fill.sorted_ratings().size + puzzle.pick == puzzle.slots.count(slot => slot.theme is none)

  each_word_has_one_entry(fill, puzzle.pickable)
  split_free_slots(fill.entries, puzzle.slots, puzzle.pickable)
}

// A free slot has either filler or a loose word.
proof fn split_free_slots(entries: [Entry], slots: [Slot], loose: [Word]) {
  require entries.size == slots.size and every i, slot in slots {
    (slot.theme is none) == (entries[i].rating is not none or loose.has(entries[i].word))
  }

  claim entries.filter_map(entry => entry.rating).size + loose_entry_count(entries, loose)
    == slots.count(slot => slot.theme is none)

  if slots.size > 0 {
    split_free_slots(entries[..slots.size - 1], slots[..slots.size - 1], loose)
  }
}

pub proof fn each_word_has_one_entry(fill: Fill, loose: [Word]) {
  require has_no_repeat(fill.entries) and are_distinct(loose)
  claim loose_entry_count(fill.entries, loose) == fill.theme_count(loose)

  if loose.size > 0 { each_word_has_one_entry(fill, loose[..loose.size - 1]) }
}
