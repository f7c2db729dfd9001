part of refine

proof fn most_familiar_is_unbeaten(fill: Fill, puzzle: Puzzle, list: [RatedWord]) {
  require obeys_rules(fill, puzzle, list)
  claim if is_most_familiar(fill, puzzle, list) { is_unbeaten(fill, puzzle, list) } by {
    prove every other: Fill {
      if obeys_rules(other, puzzle, list) { fill.is_no_more_obscure_than(other) }
    } by {
      lowest_decides_first(fill, other, puzzle, list)
    }
  }
}

spec fn sorted_ceilings(board: Board, list: [RatedWord]) -> [Rating] {
  board.slots.filter_map(state => state.first_rating(list)).sorted()
}

// No fill of the board is more familiar than its slots' ceilings.
proof fn none_beats_highest(board: Board, puzzle: Puzzle, list: [RatedWord]) {
  require board.is_placement_done(puzzle)
  claim if is_ranked(list) and board.is_in_order() {
    every fill: Fill {
      if board.admits(fill, puzzle, list) { fill.sorted_ratings() <= sorted_ceilings(board, list) }
    }
  } by {
    prove every fill: Fill {
      if board.admits(fill, puzzle, list) { fill.sorted_ratings() <= sorted_ceilings(board, list) }
    } by {
      is_below_ceilings(fill, board, puzzle, list)
    }
  }
}

// The ceilings tie with `to_beat` in just the first `tied` places. So a fill loses if one of its
// words is below both its slot's ceiling and the next rating of `to_beat`.
proof fn better_fills_meet(
  board: Board,
  puzzle: Puzzle,
  list: [RatedWord],
  to_beat: [Rating],
  tied: Int,
) {
  spec hoped = sorted_ceilings(board, list)

  require 0 <= tied < min(hoped.size, to_beat.size) and hoped[tied] > to_beat[tied]
  require every at in 0..tied { hoped[at] == to_beat[at] }

  require board.is_placement_done(puzzle)

  claim if is_ranked(list) and board.is_in_order() {
    every fill: Fill {
      if board.admits(fill, puzzle, list) and fill.sorted_ratings() > to_beat {
        board.is_met_by(fill, list, to_beat[tied])
      }
    }
  } by {
    prove every fill: Fill {
      if board.admits(fill, puzzle, list) and fill.sorted_ratings() > to_beat {
        board.is_met_by(fill, list, to_beat[tied])
      }
    } by {
      prove every index in 0..board.slots.size {
        if fill.entries[index].rating is some(rating)
            and board.slots[index].first_rating(list) is some(ceiling) {
          rating >= min(to_beat[tied], ceiling)
        }
      } by {
        slot_meets(fill, board, puzzle, list, to_beat, tied, index)
      }
    }
  }
}

proof fn slot_meets(
  fill: Fill,
  board: Board,
  puzzle: Puzzle,
  list: [RatedWord],
  to_beat: [Rating],
  tied: Int,
  index: Int,
) {
  spec hoped = sorted_ceilings(board, list)

  require board.is_placement_done(puzzle)
  require is_ranked(list) and board.is_in_order() and board.admits(fill, puzzle, list)
  require 0 <= tied < min(hoped.size, to_beat.size) and hoped[tied] > to_beat[tied]
  require every at in 0..tied { hoped[at] == to_beat[at] }
  require fill.sorted_ratings() > to_beat and 0 <= index < board.slots.size

  claim if fill.entries[index].rating is some(rating)
      and board.slots[index].first_rating(list) is some(ceiling) {
    rating >= min(to_beat[tied], ceiling)
  }

  // Otherwise the fill would fall behind just after the ceilings that are as low as this word.
  if fill.entries[index].rating is some(rating) {
    is_below_ceilings(fill, board, puzzle, list)
    compare_counts(fill, board, puzzle, list, rating)
    spec behind = count_up_to(hoped, rating)
    count_finds_place(fill.sorted_ratings(), behind, rating)
    count_finds_place(hoped, behind, rating)
    count_finds_place(hoped, tied, rating)
  }
}

// Sorting keeps a fill's ratings at or below the ceilings, place by place.
proof fn is_below_ceilings(fill: Fill, board: Board, puzzle: Puzzle, list: [RatedWord]) {
  spec ratings = fill.sorted_ratings()
  spec ceilings = sorted_ceilings(board, list)

  require board.is_placement_done(puzzle)
  require is_ranked(list) and board.is_in_order() and board.admits(fill, puzzle, list)

  claim ratings.size == ceilings.size and every at, ceiling in ceilings { ratings[at] <= ceiling }

  // Every rating is within this limit, so the two lists are as long as each other.
  compare_counts(fill, board, puzzle, list, words.top_rating)
  prove every at, ceiling in ceilings { ratings[at] <= ceiling } by {
    compare_counts(fill, board, puzzle, list, ceiling)
    count_finds_place(ratings, at, ceiling)
    count_finds_place(ceilings, at, ceiling)
  }
}

spec fn count_up_to(ratings: [Rating], limit: Int) -> Int {
  ratings.count(rating => rating <= limit)
}

proof fn count_finds_place(sorted: [Rating], at: Int, limit: Int) {
  require sorted.is_sorted()
  claim if 0 <= at < sorted.size { (sorted[at] <= limit) == (count_up_to(sorted, limit) > at) }
}

spec fn is_up_to(rating: Rating?, limit: Int) -> Bool { rating is some(known) and known <= limit }

// A fill has at least as many ratings up to any limit as the ceilings have, and more if one of its
// words is within the limit though its slot's ceiling isn't.
proof fn compare_counts(fill: Fill, board: Board, puzzle: Puzzle, list: [RatedWord], limit: Int) {
  spec in_fill = count_up_to(fill.sorted_ratings(), limit)
  spec in_ceilings = count_up_to(sorted_ceilings(board, list), limit)

  require board.is_placement_done(puzzle)
  require is_ranked(list) and board.is_in_order() and board.admits(fill, puzzle, list)

  claim in_fill >= in_ceilings
  claim (in_fill > in_ceilings) == any index, state in board.slots {
    is_up_to(fill.entries[index].rating, limit) and not is_up_to(state.first_rating(list), limit)
  }

  compare_unsorted(fill.entries, board.slots, list, limit)

  // Sorting doesn't change the fill's count.
  sorting_keeps_count(fill.entries.filter_map(entry => entry.rating), limit)

  // Nor does it change the ceilings' count.
  sorting_keeps_count(board.slots.filter_map(state => state.first_rating(list)), limit)
}

proof fn sorting_keeps_count(ratings: [Rating], limit: Int) {
  claim count_up_to(ratings.sorted(), limit) == count_up_to(ratings, limit)
}

proof fn compare_unsorted(entries: [Entry], slots: [SlotState], list: [RatedWord], limit: Int) {
  spec in_fill = count_up_to(entries.filter_map(entry => entry.rating), limit)
  spec in_ceilings = count_up_to(slots.filter_map(state => state.first_rating(list)), limit)

  require entries.size == slots.size and every index, state in slots {
    if is_up_to(state.first_rating(list), limit) { is_up_to(entries[index].rating, limit) }
  }

  claim in_fill >= in_ceilings
  claim (in_fill > in_ceilings) == any index, state in slots {
    is_up_to(entries[index].rating, limit) and not is_up_to(state.first_rating(list), limit)
  }

  if slots.size > 0 {
    compare_unsorted(entries[..slots.size - 1], slots[..slots.size - 1], list, limit)
  }
}

// While loose words are waiting, a fill has fewer ratings than the board has ceilings. It still
// can't beat the highest of those.
proof fn none_beats_last_ceilings(
  board: Board,
  polished: Fill,
  puzzle: Puzzle,
  list: [RatedWord],
  hoped: [Rating],
) {
  spec ceilings = sorted_ceilings(board, list)

  require obeys_rules(polished, puzzle, list)
  require hoped == ceilings[max(ceilings.size - polished.sorted_ratings().size, 0)..]

  claim if is_ranked(list) and board.is_in_order() {
    every fill: Fill {
      if board.admits(fill, puzzle, list) { fill.sorted_ratings() <= hoped }
    }
  } by {
    prove every fill: Fill {
      if board.admits(fill, puzzle, list) { fill.sorted_ratings() <= hoped }
    } by {
      filler_count_is_fixed(fill, polished, puzzle, list)
      is_below_last_ceilings(fill, board, puzzle, list, hoped)
    }
  }
}

proof fn is_below_last_ceilings(
  fill: Fill,
  board: Board,
  puzzle: Puzzle,
  list: [RatedWord],
  hoped: [Rating],
) {
  spec ratings = fill.sorted_ratings()
  spec ceilings = sorted_ceilings(board, list)

  require is_ranked(list) and board.is_in_order() and board.admits(fill, puzzle, list)
  require hoped == ceilings[max(ceilings.size - ratings.size, 0)..]

  claim ratings.size == hoped.size and every at, ceiling in hoped { ratings[at] <= ceiling }

  compare_counts_above(fill, board, puzzle, list, -1)
  prove every at, ceiling in hoped { ratings[at] <= ceiling } by {
    compare_counts_above(fill, board, puzzle, list, ceiling)
    count_finds_place(ratings, at, ceiling)
    count_finds_place(ceilings, ceilings.size - ratings.size + at, ceiling)
  }
}

spec fn count_above(ratings: [Rating], limit: Int) -> Int {
  ratings.size - count_up_to(ratings, limit)
}

proof fn compare_counts_above(
  fill: Fill,
  board: Board,
  puzzle: Puzzle,
  list: [RatedWord],
  limit: Int,
) {
  require is_ranked(list) and board.is_in_order() and board.admits(fill, puzzle, list)
  claim count_above(fill.sorted_ratings(), limit)
    <= count_above(sorted_ceilings(board, list), limit)

  compare_unsorted_above(fill.entries, board.slots, list, limit)

  // Sorting doesn't change the fill's count.
  sorting_keeps_count(fill.entries.filter_map(entry => entry.rating), limit)

  // Nor does it change the ceilings' count.
  sorting_keeps_count(board.slots.filter_map(state => state.first_rating(list)), limit)
}

proof fn compare_unsorted_above(
  entries: [Entry],
  slots: [SlotState],
  list: [RatedWord],
  limit: Int,
) {
  require entries.size == slots.size and every index, state in slots {
    if entries[index].rating is some(rating) {
      state.first_rating(list) is some(ceiling) and rating <= ceiling
    }
  }

  claim count_above(entries.filter_map(entry => entry.rating), limit)
    <= count_above(slots.filter_map(state => state.first_rating(list)), limit)

  if slots.size > 0 {
    compare_unsorted_above(entries[..slots.size - 1], slots[..slots.size - 1], list, limit)
  }
}
