// A fill in progress: the words that each slot could still take, and the letters that each square
// could still hold. Each narrows the other. While loose words are waiting to be placed, an open
// slot could also take any of those that fits it.
//
// This file has that narrowing. Its parts place the loose words, pick the next slot to fill, and
// keep the bounds that refining needs.
part board/placing, board/tightest, board/ceilings, proofs/board

import ./fill { Entry, Fill, each_word_has_one_entry, loose_entry_count, obeys_rules }
import ./letters { Letters, all_letters, no_letters }
import ./puzzle { Puzzle, Slot, are_distinct, blank, spells }
import ./words { RatedWord, Rating, Word }

// A word's position in the word list.
pub type WordId = u32

// An open slot's candidates are shared between copies of a board, so a copy is cheap, and the
// search backtracks by dropping one.
pub type SlotState = theme | open(Frozen<List<WordId>>) | placed(WordId)

pub data PlacedWord { word: Word, slot: Size }

// `placement` has the loose words that have been placed, and the rest are to come from `waiting`.
pub type Board {
  pub readonly allowed: List<Letters>,
  pub readonly slots: List<SlotState>,
  pub readonly placement: List<PlacedWord>,
  pub readonly waiting: List<Word>,
}

// The fill is legal, and the board hasn't ruled it out. The claims below say that narrowing never
// loses such a fill, which is why a search that finds nothing proves that there's none.
pub spec fn Board.admits(self, fill: Fill, puzzle: Puzzle, list: [RatedWord]) -> Bool {
  obeys_rules(fill, puzzle, list)
    and allows_grid(@allowed, fill.grid)
    and @slots.size == fill.entries.size
    and (every index, state in @slots { state.allows(fill.entries[index], list, @waiting) })
    and are_distinct(@waiting)
    and fill.theme_count(@waiting) == puzzle.pick - @placement.size
}

// Returns the narrowed board before any choice, or none if some slot is left with no word.
// `candidates` has a list for each slot, and a theme slot's is ignored.
pub fn Board.start(puzzle: Puzzle, list: [RatedWord], candidates: [List<WordId>]) -> Board? {
  claim every fill: Fill {
    if obeys_rules(fill, puzzle, list) and covers(candidates, fill, puzzle, list) {
      result is some(board) and board.admits(fill, puzzle, list)
    }
  }

  claim if result is some(board) and every ids in candidates { is_rising(ids) } {
    board.is_in_order()
  }

  var board = Board {
    allowed: puzzle.squares.map(given => if given == blank {
      all_letters
    } else {
      Letters.only(given)
    }),
    slots: List.filled_by(puzzle.slots.size, index => {
      if puzzle.slots[index].theme is none {
        SlotState.open(Frozen.of(candidates[index]))
      } else {
        SlotState.theme
      }
    }),
    placement: [],
    waiting: if puzzle.pick == 0 { [] } else { in_placing_order(puzzle.pickable) },
  }

  if board.propagate(puzzle, list, List.filled_by(puzzle.slots.size, index => index)) {
    board
  } else {
    none
  }
}

// Narrows the stale slots, and those that cross any that changed, until nothing changes. Returns
// false as soon as a slot has no word left.
fn Board.propagate(edit self, puzzle: Puzzle, list: [RatedWord], take stale: List<Size>) -> Bool {
  claim every fill: Fill {
    if (old self).admits(fill, puzzle, list) { result and @admits(fill, puzzle, list) }
  }

  claim if (old self).is_in_order() { @is_in_order() }
  claim @has_placement_of(old self)

  // The shortest lists go first. They're the cheapest to read, and the likeliest to run out.
  while stale.find_min_by(index => @slots[index].candidate_count()) is some(next) {
    invariant every fill: Fill {
      if (old self).admits(fill, puzzle, list) { @admits(fill, puzzle, list) }
    }

    index = stale.swap_remove(next)
    :open(candidates) = @slots[index] else continue
    kept = candidates.value.filter(id => fits(list[id].word, puzzle.slots[index], @allowed))
    if not @narrow_slot(puzzle, list, index, kept, edit stale) { return false }
  }

  true
}

// Leaves an open slot with these candidates, which all fit it, and narrows its squares. Returns
// false if it has no word left, listed or loose.
fn Board.narrow_slot(
  edit self,
  puzzle: Puzzle,
  list: [RatedWord],
  index: Size,
  take kept: List<WordId>,
  edit stale: List<Size>,
) -> Bool {
  claim @has_placement_of(old self)
  claim if (old self).is_in_order() and is_rising(old kept) { @is_in_order() }
  claim every fill: Fill {
    if (old self).admits(fill, puzzle, list)
        and index < fill.entries.size
        and (has_entry(old kept, fill.entries[index], list)
          or is_loose(fill.entries[index], (old self).waiting)) {
      result and @admits(fill, puzzle, list)
    }
  }

  loose = @waiting.filter(word => can_go_in(word, puzzle.slots[index], @allowed))
  if kept.is_empty() and loose.is_empty() { return false }

  @narrow_squares(puzzle, list, index, kept, loose, edit stale)
  @slots[index] = :open(Frozen.of(kept))
  true
}

fn can_go_in(word: Word, slot: Slot, allowed: [Letters]) -> Bool {
  claim result == allows_word(allowed, slot, word)

  word.size == slot.squares.size and fits(word, slot, allowed)
}

fn fits(word: Word, slot: Slot, allowed: [Letters]) -> Bool {
  claim every grid: List<u8> {
    if allows_grid(allowed, grid) and spells(grid, slot, word) { result }
  }

  for position, square in slot.squares {
    if not allowed[square].has(word[position]) { return false }
  }

  true
}

// Limits a slot's squares to the letters that these listed and loose words put there. A slot that
// crosses a square which changed becomes stale.
fn Board.narrow_squares(
  edit self,
  puzzle: Puzzle,
  list: [RatedWord],
  index: Size,
  ids: [WordId],
  loose: [Word],
  edit stale: List<Size>,
) {
  claim identical(@slots, old @slots) and @has_placement_of(old self)
  claim every fill: Fill {
    if obeys_rules(fill, puzzle, list)
        and allows_grid(old @allowed, fill.grid)
        and (has_entry(ids, fill.entries[index], list) or is_loose(fill.entries[index], loose)) {
      allows_grid(@allowed, fill.grid)
    }
  }

  for position, square in puzzle.slots[index].squares {
    supported = with_loose(letters_at(position, ids, list, @allowed[square]), position, loose)
    if supported == @allowed[square] { continue }

    @allowed[square] = supported
    for crossing in puzzle.slots_at[square] {
      if crossing != index { stale.push_unique(crossing) }
    }
  }
}

// Returns the letters that the words have at a position. They all fit their slot, so there's no
// need to read on once every allowed letter has been seen.
fn letters_at(position: Size, ids: [WordId], list: [RatedWord], allowed: Letters) -> Letters {
  claim result == allowed or every id in ids { result.has(list[id].word[position]) }

  var seen = no_letters
  for at, id in ids {
    invariant every done in ids[..at] { seen.has(list[done].word[position]) }

    seen = seen.plus(list[id].word[position])
    if seen == allowed { break }
  }

  seen
}

fn with_loose(listed: Letters, position: Size, loose: [Word]) -> Letters {
  claim every word in loose { result.has(word[position]) }
  claim every letter: u8 {
    if listed.has(letter) { result.has(letter) }
  }

  var seen = listed
  for word in loose { seen = seen.plus(word[position]) }
  seen
}

// Returns the narrowed board with a word in an open slot, or none if that leaves another slot with
// no word.
pub fn Board.after_placing(
  self,
  puzzle: Puzzle,
  list: [RatedWord],
  index: Size,
  id: WordId,
) -> Board? {
  claim every fill: Fill {
    if @admits(fill, puzzle, list) and is_entry(id, fill.entries[index], list) {
      result is some(board) and board.admits(fill, puzzle, list)
    }
  }

  claim if @is_in_order() and result is some(board) { board.is_in_order() }
  claim if result is some(board) { board.has_placement_of(self) }

  var board = copy self, stale = List<Size>()
  board.slots[index] = :placed(id)
  board.narrow_squares(puzzle, list, index, [id], [], edit stale)
  if board.propagate(puzzle, list, stale) { board } else { none }
}

// Takes an open slot's first few candidates away, and narrows the board. Returns false if that
// leaves a slot with no word.
pub fn Board.drop_first(
  edit self,
  puzzle: Puzzle,
  list: [RatedWord],
  index: Size,
  count: Size,
) -> Bool {
  claim @has_placement_of(old self)
  claim if (old self).is_in_order() { @is_in_order() }
  claim every fill: Fill {
    if (old self).admits(fill, puzzle, list)
        and (old @slots)[index] is :open(before)
        and not has_entry(before.value[..count], fill.entries[index], list) {
      result and @admits(fill, puzzle, list)
    }
  }

  :open(candidates) = @slots[index] else panic("only an open slot has candidates")
  @slots[index] = :open(Frozen.of(copy candidates.value[count..]))
  @propagate(puzzle, list, [index])
}

pub fn Board.has_placed(self, id: WordId) -> Bool {
  @slots.any(state => state is :placed(placed) and placed == id)
}

// Returns the grid with the placed words written in.
pub fn Board.grid(self, puzzle: Puzzle, list: [RatedWord]) -> List<u8> {
  var grid = puzzle.squares
  for index, state in @slots {
    :placed(id) = state else continue
    for position, square in puzzle.slots[index].squares { grid[square] = list[id].word[position] }
  }

  for placed in @placement {
    for position, square in puzzle.slots[placed.slot].squares {
      grid[square] = placed.word[position]
    }
  }

  grid
}

fn SlotState.candidate_count(self) -> Size {
  if self is :open(candidates) { candidates.value.size } else { 0 }
}

// The same loose words have been placed, and the same ones are waiting.
pub spec fn Board.has_placement_of(self, other: Board) -> Bool {
  @placement == other.placement and @waiting == other.waiting
}

pub spec fn allows_grid(allowed: [Letters], grid: [u8]) -> Bool {
  allowed.size == grid.size and every square, letters in allowed { letters.has(grid[square]) }
}

pub spec fn SlotState.allows(self, entry: Entry, list: [RatedWord], waiting: [Word]) -> Bool {
  match self {
    :theme => entry.rating is none and not waiting.has(entry.word)
    :open(candidates) => has_entry(candidates.value, entry, list) or is_loose(entry, waiting)
    :placed(id) => is_entry(id, entry, list)
  }
}

pub spec fn is_loose(entry: Entry, loose: [Word]) -> Bool {
  entry.rating is none and loose.has(entry.word)
}

pub spec fn is_entry(id: WordId, entry: Entry, list: [RatedWord]) -> Bool {
  id < list.size and list[id].word == entry.word and entry.rating == list[id].rating
}

pub spec fn has_entry(ids: [WordId], entry: Entry, list: [RatedWord]) -> Bool {
  any id in ids { is_entry(id, entry, list) }
}

pub spec fn is_rising(ids: [WordId]) -> Bool {
  every i in 0..ids.size {
    every j in 0..i { ids[j] < ids[i] }
  }
}

// Each open slot has its candidates in the word list's order.
pub spec fn Board.is_in_order(self) -> Bool {
  every state in @slots {
    if state is :open(candidates) { is_rising(candidates.value) }
  }
}

// Each filler word of the fill is among its slot's candidates.
pub spec fn covers(
  candidates: [List<WordId>],
  fill: Fill,
  puzzle: Puzzle,
  list: [RatedWord],
) -> Bool {
  candidates.size == puzzle.slots.size
    and fill.entries.size == puzzle.slots.size
    and every index, slot in puzzle.slots {
      if slot.theme is none and fill.entries[index].rating is not none {
        has_entry(candidates[index], fill.entries[index], list)
      }
    }
}

spec fn allows_word(allowed: [Letters], slot: Slot, word: Word) -> Bool {
  word.size == slot.squares.size and every position, square in slot.squares {
    square < allowed.size and allowed[square].has(word[position])
  }
}
