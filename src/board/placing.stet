// Placing the loose words, which are all given slots before any filler is tried.
part of board

// A word and a slot for it, by their positions in the board's `waiting` and `slots`. Once the spot
// is taken, the first `skipped` waiting words won't be placed.
pub data Spot { waiting_at: Size, slot: Size, skipped: Size }

// The fill has this spot's word in this spot's slot, and places none of the words that it skips.
pub spec fn Board.is_next(self, spot: Spot, fill: Fill) -> Bool {
  spot.skipped <= spot.waiting_at < @waiting.size
    and spot.slot < fill.entries.size
    and fill.entries[spot.slot].word == @waiting[spot.waiting_at]
    and fill.entries[spot.slot].rating is none
    and every earlier in 0..spot.skipped { not fill.has_as_theme(@waiting[earlier]) }
}

pub spec fn Board.has_next(self, spots: [Spot], fill: Fill) -> Bool {
  any spot in spots { @is_next(spot, fill) }
}

// Long words go first, while there's still room for them. The file's order has no say, so it can't
// cost a fill.
fn in_placing_order(loose: [Word]) -> List<Word> { loose.sorted_by(word => (-word.size, word[..])) }

// How many more loose words have to be placed.
pub fn Board.to_place(self, puzzle: Puzzle) -> Int { puzzle.pick - @placement.size }

pub fn Board.is_placement_done(self, puzzle: Puzzle) -> Bool { @to_place(puzzle) == 0 }

// Returns ways to place one more loose word, such that each placement has just one of them. A slot
// that has no listed word left needs a loose word, so the tightest of those comes first.
pub fn Board.next_spots(self, puzzle: Puzzle) -> List<Spot> {
  claim every fill: Fill {
    every list: List<RatedWord> {
      if @admits(fill, puzzle, list) and not @is_placement_done(puzzle) { @has_next(result, fill) }
    }
  }

  // There may be too few words that fit, or too few picks left for the slots that need one.
  by_word = @spots_by_word(puzzle)
  needed = @slots.count(state => state.needs_loose())
  prove every fill: Fill {
    every list: List<RatedWord> {
      if @admits(fill, puzzle, list) { needed <= puzzle.pick - @placement.size }
    }
  } by {
    each_need_takes_a_pick(fill, self, puzzle, list)
  }

  if by_word.is_empty() or needed > @to_place(puzzle) { return [] }

  var fewest: List<Spot>? = none
  for index, state in @slots {
    if not state.needs_loose() { continue }
    spots = @spots_in(index, puzzle)
    if fewest is not some(others) or spots.size < others.size { fewest = spots }
  }

  fewest else by_word
}

fn SlotState.needs_loose(self) -> Bool { self is :open(candidates) and candidates.value.is_empty() }

// Returns a spot for each waiting word that fits a slot.
fn Board.spots_in(self, slot: Size, puzzle: Puzzle) -> List<Spot> {
  claim every fill: Fill {
    every list: List<RatedWord> {
      if @admits(fill, puzzle, list) and slot < @slots.size and @slots[slot].needs_loose() {
        @has_next(result, fill)
      }
    }
  }

  var spots = List<Spot>()
  for at, word in @waiting {
    invariant every done in 0..at {
      if allows_word(@allowed, puzzle.slots[slot], @waiting[done]) {
        any spot in spots {
          spot.waiting_at == done and spot.slot == slot and spot.skipped == 0
        }
      }
    }

    if can_go_in(word, puzzle.slots[slot], @allowed) {
      spots.push(Spot { waiting_at: at, slot, skipped: 0 })
    }
  }

  spots
}

// Returns the spots of each waiting word that leaves enough words after it. Each skips the words
// before it, so that no placement is reached twice.
fn Board.spots_by_word(self, puzzle: Puzzle) -> List<Spot> {
  claim every fill: Fill {
    every list: List<RatedWord> {
      if @admits(fill, puzzle, list) and not @is_placement_done(puzzle) { @has_next(result, fill) }
    }
  }

  var spots = List<Spot>(), done: Size = 0
  var placeable = @waiting.count(word => not @slots_for(word, puzzle).is_empty())
  while done < @waiting.size and placeable >= @to_place(puzzle) {
    invariant done <= @waiting.size and placeable == @placeable_count(@waiting[done..], puzzle)
    invariant @lists_spots(spots, done, puzzle)

    slots = @slots_for(@waiting[done], puzzle)
    spots.append(slots.map(slot => Spot { waiting_at: done, slot, skipped: done }))
    if not slots.is_empty() { placeable -= 1 }
    done += 1
  }

  prove every fill: Fill {
    every list: List<RatedWord> {
      if @admits(fill, puzzle, list) and not @is_placement_done(puzzle) { @has_next(spots, fill) }
    }
  } by {
    next_is_among(spots, done, fill, self, puzzle, list)
  }

  spots
}

// Every slot that has room for one of the first `done` waiting words is there with it.
spec fn Board.lists_spots(self, spots: [Spot], done: Int, puzzle: Puzzle) -> Bool {
  every at, word in @waiting {
    every index in 0..@slots.size {
      if at < done and @has_room(word, index, puzzle) {
        any spot in spots {
          spot.waiting_at == at and spot.slot == index and spot.skipped == at
        }
      }
    }
  }
}

spec fn Board.is_placeable(self, word: Word, puzzle: Puzzle) -> Bool {
  any index in 0..@slots.size { @has_room(word, index, puzzle) }
}

spec fn Board.has_room(self, word: Word, index: Int, puzzle: Puzzle) -> Bool {
  0 <= index < min(@slots.size, puzzle.slots.size)
    and @slots[index] is :open(_)
    and allows_word(@allowed, puzzle.slots[index], word)
}

// Returns the open slots that a loose word fits. Those with the most candidates come first, which
// spreads the theme out, since theme words that crowd each other can seldom be filled around.
fn Board.slots_for(self, word: Word, puzzle: Puzzle) -> List<Size> {
  claim every index in 0..@slots.size {
    if @has_room(word, index, puzzle) {
      any found in result { found == index }
    }
  }

  claim every found in result { @has_room(word, found, puzzle) }

  var found = List<Size>()
  for index, state in @slots {
    invariant every done in 0..index {
      if @has_room(word, done, puzzle) {
        any kept in found { kept == done }
      }
    }

    if state is :open(_) and can_go_in(word, puzzle.slots[index], @allowed) { found.push(index) }
  }

  found.sort_by(index => -@slots[index].candidate_count())
  found
}

// Returns the narrowed board with a loose word in a spot, or none if that leaves another slot with
// no word. The words that it skips stop waiting, and so do all the rest if it was the last to
// place.
pub fn Board.after_placing_loose(self, puzzle: Puzzle, list: [RatedWord], spot: Spot) -> Board? {
  claim every fill: Fill {
    if @admits(fill, puzzle, list) and @is_next(spot, fill) {
      result is some(board) and board.admits(fill, puzzle, list)
    }
  }

  claim if @is_in_order() and result is some(board) { board.is_in_order() }

  word = @waiting[spot.waiting_at]
  :open(candidates) = @slots[spot.slot] else panic("a spot is in an open slot")
  as_filler: WordId? = candidates.value.first_where(id => list[id].word == word)
  var board = copy self, stale = List<Size>()
  board.slots[spot.slot] = :theme
  board.placement.push(PlacedWord { word, slot: spot.slot })
  _ = board.waiting.remove(spot.waiting_at)
  drop_count = if board.is_placement_done(puzzle) { board.waiting.size } else { spot.skipped }
  gone = board.waiting[..drop_count] + [word]
  board.waiting.remove_range(0, drop_count)
  board.narrow_squares(puzzle, list, spot.slot, [], [word], edit stale)
  prove every fill: Fill {
    if @admits(fill, puzzle, list) and @is_next(spot, fill) {
      board.admits(fill, puzzle, list) and is_not_filler(as_filler, fill, list)
    }
  } by {
    prove is_loose(fill.entries[spot.slot], [word])
    placing_keeps_fill(spot, fill, self, board, puzzle, list)
  }

  if board.withdraw(puzzle, list, gone, as_filler, stale) { board } else { none }
}

// Narrows the slots that may have been counting on a loose word that's no longer waiting, and takes
// the one that was placed out of their candidates. Returns false if that leaves a slot with no
// word.
fn Board.withdraw(
  edit self,
  puzzle: Puzzle,
  list: [RatedWord],
  gone: [Word],
  placed: WordId?,
  take stale: List<Size>,
) -> Bool {
  claim if (old self).is_in_order() { @is_in_order() }
  claim every fill: Fill {
    if (old self).admits(fill, puzzle, list) and is_not_filler(placed, fill, list) {
      result and @admits(fill, puzzle, list)
    }
  }

  for index, slot in puzzle.slots {
    invariant every fill: Fill {
      if (old self).admits(fill, puzzle, list) and is_not_filler(placed, fill, list) {
        @admits(fill, puzzle, list)
      }
    }

    :open(candidates) = @slots[index] else continue
    if not gone.any(word => can_go_in(word, slot, @allowed)) { continue }

    // Unless a slot is stale, its candidates all fit still, and needn't be read again.
    kept = candidates.value.filter(id => id != placed)
    if stale.has(index) {
      @slots[index] = :open(Frozen.of(kept))
    } else if not @narrow_slot(puzzle, list, index, kept, edit stale) {
      return false
    }
  }

  @propagate(puzzle, list, stale)
}

spec fn is_not_filler(id: WordId?, fill: Fill, list: [RatedWord]) -> Bool {
  if id is some(listed) {
    every entry in fill.entries { not is_entry(listed, entry, list) }
  }
}

pub fn Board.loose_slots(self) -> List<Size> { @placement.map(placed => placed.slot) }
