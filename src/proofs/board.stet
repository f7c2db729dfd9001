part of board

spec fn Board.placeable_count(self, loose: [Word], puzzle: Puzzle) -> Int {
  loose.count(word => @is_placeable(word, puzzle))
}

// The first waiting word that a fill places is among the spots, if those cover the first `done`
// words, and too few of the others could be placed.
proof fn next_is_among(
  spots: [Spot],
  done: Int,
  fill: Fill,
  board: Board,
  puzzle: Puzzle,
  list: [RatedWord],
) {
  spec waiting = board.waiting

  require board.admits(fill, puzzle, list) and not board.is_placement_done(puzzle)
  require 0 <= done <= waiting.size and board.lists_spots(spots, done, puzzle)
  require done == waiting.size
    or board.placeable_count(waiting[done..], puzzle) < puzzle.pick - board.placement.size

  claim board.has_next(spots, fill)

  if waiting.find_where(word => fill.has_as_theme(word)) is some(first) {
    placed_words_are_placeable(waiting[done..], fill, board, puzzle, list)

    // Otherwise every word that the fill places would be among those that are too few.
    prove first < done
    if fill.entries.find_where(entry => entry.word == waiting[first] and entry.rating is none)
        is some(index) {
      prove board.has_room(waiting[first], index, puzzle)
    }
  }
}

proof fn placed_words_are_placeable(
  loose: [Word],
  fill: Fill,
  board: Board,
  puzzle: Puzzle,
  list: [RatedWord],
) {
  require board.admits(fill, puzzle, list) and every word in loose { board.waiting.has(word) }
  claim fill.theme_count(loose) <= board.placeable_count(loose, puzzle)

  prove every index, entry in fill.entries {
    if is_loose(entry, loose) { board.has_room(entry.word, index, puzzle) }
  }
}

proof fn count_skips_unplaced(fill: Fill, loose: [Word], skipped: Int) {
  require 0 <= skipped <= loose.size and every at in 0..skipped { not fill.has_as_theme(loose[at]) }
  claim fill.theme_count(loose[skipped..]) == fill.theme_count(loose)
}

// Placing a fill's next loose word, and leaving out those before it, doesn't rule the fill out.
proof fn placing_keeps_fill(
  spot: Spot,
  fill: Fill,
  before: Board,
  after: Board,
  puzzle: Puzzle,
  list: [RatedWord],
) {
  spec others =
    before.waiting[spot.skipped..spot.waiting_at] + before.waiting[spot.waiting_at + 1..]

  require before.admits(fill, puzzle, list) and before.is_next(spot, fill)
  require allows_grid(after.allowed, fill.grid)
  require identical(after.slots, before.slots.with_item_at(spot.slot, :theme))
  require after.placement.size == before.placement.size + 1
  require after.waiting == if after.is_placement_done(puzzle) { [] } else { others }

  claim after.admits(fill, puzzle, list)

  count_skips_unplaced(fill, before.waiting, spot.skipped)
}

// Each slot that has no listed word left holds a waiting word, and no two hold the same one.
proof fn each_need_takes_a_pick(fill: Fill, board: Board, puzzle: Puzzle, list: [RatedWord]) {
  require board.admits(fill, puzzle, list)
  claim board.slots.count(state => state.needs_loose()) <= puzzle.pick - board.placement.size

  each_word_has_one_entry(fill, board.waiting)
}
