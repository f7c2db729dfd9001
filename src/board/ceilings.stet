// The bounds that refining keeps. A slot's ceiling is the highest rating that it could still have.
part of board

// Returns the highest rating that the slot could still have, or none if it can only hold a theme
// word. The word list has the most familiar words first, and so do a slot's candidates.
pub fn SlotState.ceiling(self, list: [RatedWord]) -> Rating? {
  claim result == @first_rating(list)

  match self {
    :theme => none
    :open(candidates) => list[try candidates.value.first()].rating
    :placed(id) => list[id].rating
  }
}

// Takes away the candidates that are rated below both `floor` and their slot's ceiling, and narrows
// the board. Returns false if that leaves a slot with no word.
pub fn Board.drop_obscure(edit self, puzzle: Puzzle, list: [RatedWord], floor: Rating) -> Bool {
  claim @has_placement_of(old self)
  claim if (old self).is_in_order() { @is_in_order() }
  claim every fill: Fill {
    if (old self).admits(fill, puzzle, list) and (old self).is_met_by(fill, list, floor) {
      result and @admits(fill, puzzle, list)
    }
  }

  var stale = List<Size>()
  for index in 0..@slots.size {
    invariant every fill: Fill {
      if (old self).admits(fill, puzzle, list) and (old self).is_met_by(fill, list, floor) {
        @admits(fill, puzzle, list)
      }
    }

    :open(candidates) = @slots[index] else continue
    ids = candidates.value
    least = min(floor, list[ids[0]].rating)
    if list[ids[ids.size - 1]].rating >= least { continue }

    @slots[index] = :open(Frozen.of(ids.filter(id => list[id].rating >= least)))
    stale.push(index)
  }

  @propagate(puzzle, list, stale)
}

// The rating of a slot's first candidate, or of the word that's been placed in it.
pub spec fn SlotState.first_rating(self, list: [RatedWord]) -> Rating? {
  id = match self {
    :theme => return none
    :open(candidates) => try candidates.value.first()
    :placed(placed) => placed
  }

  list.get(id)?.rating
}

// Each of the fill's words reaches either `floor` or its slot's ceiling.
pub spec fn Board.is_met_by(self, fill: Fill, list: [RatedWord], floor: Rating) -> Bool {
  @slots.size == fill.entries.size and every index, state in @slots {
    if fill.entries[index].rating is some(rating) and state.first_rating(list) is some(ceiling) {
      rating >= min(floor, ceiling)
    }
  }
}
