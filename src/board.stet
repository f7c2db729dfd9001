// A fill in progress: the words that each slot could still take, and the letters that each square
// could still hold. Each narrows the other. While loose words are waiting to be placed, an open
// slot could also take any of those that fits it.
part proofs/board

import ./fill { Entry, Fill, each_word_has_one_entry, loose_entry_count, obeys_rules }
import ./letters { Letters, all_letters, no_letters }
import ./puzzle { Puzzle, Slot, are_distinct, blank, spells }
import ./words { RatedWord, Rating, Word }

// A word's position in the word list.
pub type WordId = u32

// An open slot's candidates are shared between copies of a board, so a copy is cheap, and the
// search backtracks by dropping one.
pub type SlotState = theme | open(Frozen<List<WordId>>) | placed(WordId)

// A waiting word and a slot for it, by their positions. Taking the spot leaves out the first
// `skipped` waiting words.
pub data Spot { word: Size, slot: Size, skipped: Size }

pub data PlacedWord { word: Word, slot: Size }

// `placement` has the loose words that have been placed, and the rest are to come from `waiting`.
pub type Board {
  pub readonly allowed: List<Letters>,
  pub readonly slots: List<SlotState>,
  pub readonly placement: List<PlacedWord>,
  pub readonly waiting: List<Word>,
}

// The fill is legal, and the board hasn't ruled it out. The claims below say that narrowing never
// loses such a fill, which is why a search that finds nothing proves that there's none.
pub spec fn Board.admits(self, fill: Fill, puzzle: Puzzle, list: [RatedWord]) -> Bool {
  obeys_rules(fill, puzzle, list)
    and allows_grid(@allowed, fill.grid)
    and @slots.size == fill.entries.size
    and (every index, state in @slots { state.allows(fill.entries[index], list, @waiting) })
    and are_distinct(@waiting)
    and fill.theme_count(@waiting) == puzzle.pick - @placement.size
}

// The same loose words have been placed, and the same ones are waiting.
pub spec fn Board.has_placement_of(self, other: Board) -> Bool {
  @placement == other.placement and @waiting == other.waiting
}

// The fill has this spot's word in this spot's slot, and places none of the words that it skips.
pub spec fn Board.is_next(self, spot: Spot, fill: Fill) -> Bool {
  spot.skipped <= spot.word < @waiting.size
    and spot.slot < fill.entries.size
    and fill.entries[spot.slot].word == @waiting[spot.word]
    and fill.entries[spot.slot].rating is none
    and every earlier in 0..spot.skipped { not fill.has_as_theme(@waiting[earlier]) }
}

pub spec fn Board.has_next(self, spots: [Spot], fill: Fill) -> Bool {
  any spot in spots { @is_next(spot, fill) }
}

pub spec fn allows_grid(allowed: [Letters], grid: [u8]) -> Bool {
  allowed.size == grid.size and every square, letters in allowed { letters.has(grid[square]) }
}

pub spec fn SlotState.allows(self, entry: Entry, list: [RatedWord], waiting: [Word]) -> Bool {
  match self {
    :theme => entry.rating is none and not waiting.has(entry.word)
    :open(candidates) => has_entry(candidates.value, entry, list) or is_loose(entry, waiting)
    :placed(id) => is_entry(id, entry, list)
  }
}

pub spec fn is_loose(entry: Entry, loose: [Word]) -> Bool {
  entry.rating is none and loose.has(entry.word)
}

pub spec fn is_entry(id: WordId, entry: Entry, list: [RatedWord]) -> Bool {
  id < list.size and list[id].word == entry.word and entry.rating == list[id].rating
}

pub spec fn has_entry(ids: [WordId], entry: Entry, list: [RatedWord]) -> Bool {
  any id in ids { is_entry(id, entry, list) }
}

pub spec fn is_rising(ids: [WordId]) -> Bool {
  every i in 0..ids.size {
    every j in 0..i { ids[j] < ids[i] }
  }
}

// Each open slot has its candidates in the word list's order.
pub spec fn Board.is_in_order(self) -> Bool {
  every state in @slots {
    if state is :open(candidates) { is_rising(candidates.value) }
  }
}

// Each filler word of the fill is among its slot's candidates.
pub spec fn covers(
  candidates: [List<WordId>],
  fill: Fill,
  puzzle: Puzzle,
  list: [RatedWord],
) -> Bool {
  candidates.size == puzzle.slots.size
    and fill.entries.size == puzzle.slots.size
    and every index, slot in puzzle.slots {
      if slot.theme is none and fill.entries[index].rating is not none {
        has_entry(candidates[index], fill.entries[index], list)
      }
    }
}

// Returns the narrowed board before any choice, or none if some slot is left with no word.
// `candidates` has a list for each slot, and a theme slot's is ignored.
pub fn Board.start(puzzle: Puzzle, list: [RatedWord], candidates: [List<WordId>]) -> Board? {
  claim every fill: Fill {
    if obeys_rules(fill, puzzle, list) and covers(candidates, fill, puzzle, list) {
      result is some(board) and board.admits(fill, puzzle, list)
    }
  }

  claim if result is some(board) and every ids in candidates { is_rising(ids) } {
    board.is_in_order()
  }

  var board = Board {
    allowed: puzzle.squares.map(given => if given == blank {
      all_letters
    } else {
      Letters.only(given)
    }),
    slots: List.filled_by(puzzle.slots.size, index => {
      if puzzle.slots[index].theme is none {
        SlotState.open(Frozen.of(candidates[index]))
      } else {
        SlotState.theme
      }
    }),
    placement: [],
    waiting: if puzzle.pick == 0 { [] } else { in_placing_order(puzzle.loose) },
  }

  if board.propagate(puzzle, list, List.filled_by(puzzle.slots.size, index => index)) {
    board
  } else {
    none
  }
}

// Long words go first, while there's still room for them. The file's order has no say, so it can't
// cost a fill.
fn in_placing_order(loose: [Word]) -> List<Word> { loose.sorted_by(word => (-word.size, word[..])) }

// How many more loose words have to be placed.
pub fn Board.to_place(self, puzzle: Puzzle) -> Int { puzzle.pick - @placement.size }

// Returns ways to place one more loose word, such that each placement has just one of them. A slot
// that has no listed word left needs a loose word, so the tightest of those comes first.
pub fn Board.next_spots(self, puzzle: Puzzle) -> List<Spot> {
  claim every fill: Fill {
    every list: List<RatedWord> {
      if @admits(fill, puzzle, list) and @placement.size != puzzle.pick { @has_next(result, fill) }
    }
  }

  // There may be too few words that fit, or too few picks left for the slots that need one.
  by_word = @spots_by_word(puzzle)
  needed = @slots.count(state => state.needs_loose())
  prove every fill: Fill {
    every list: List<RatedWord> {
      if @admits(fill, puzzle, list) { needed <= puzzle.pick - @placement.size }
    }
  } by {
    each_need_takes_a_pick(fill, self, puzzle, list)
  }

  if by_word.is_empty() or needed > @to_place(puzzle) { return [] }

  var fewest: List<Spot>? = none
  for index, state in @slots {
    if not state.needs_loose() { continue }
    spots = @spots_in(index, puzzle)
    if fewest is not some(others) or spots.size < others.size { fewest = spots }
  }

  fewest else by_word
}

fn SlotState.needs_loose(self) -> Bool { self is :open(candidates) and candidates.value.is_empty() }

// Returns a spot for each waiting word that fits a slot.
fn Board.spots_in(self, slot: Size, puzzle: Puzzle) -> List<Spot> {
  claim every fill: Fill {
    every list: List<RatedWord> {
      if @admits(fill, puzzle, list) and slot < @slots.size and @slots[slot].needs_loose() {
        @has_next(result, fill)
      }
    }
  }

  var spots = List<Spot>()
  for at, word in @waiting {
    invariant every done in 0..at {
      if allows_word(@allowed, puzzle.slots[slot], @waiting[done]) {
        any spot in spots {
          spot.word == done and spot.slot == slot and spot.skipped == 0
        }
      }
    }

    if can_go_in(word, puzzle.slots[slot], @allowed) {
      spots.push(Spot { word: at, slot, skipped: 0 })
    }
  }

  spots
}

// Returns the spots of each waiting word that leaves enough words after it. Each skips the words
// before it, so that no placement is reached twice.
fn Board.spots_by_word(self, puzzle: Puzzle) -> List<Spot> {
  claim every fill: Fill {
    every list: List<RatedWord> {
      if @admits(fill, puzzle, list) and @placement.size != puzzle.pick { @has_next(result, fill) }
    }
  }

  var spots = List<Spot>(), done: Size = 0
  var placeable = @waiting.count(word => not @slots_for(word, puzzle).is_empty())
  while done < @waiting.size and placeable >= @to_place(puzzle) {
    invariant done <= @waiting.size and placeable == @placeable_count(@waiting[done..], puzzle)
    invariant @lists_spots(spots, done, puzzle)

    slots = @slots_for(@waiting[done], puzzle)
    spots.append(slots.map(slot => Spot { word: done, slot, skipped: done }))
    if not slots.is_empty() { placeable -= 1 }
    done += 1
  }

  prove every fill: Fill {
    every list: List<RatedWord> {
      if @admits(fill, puzzle, list) and @placement.size != puzzle.pick { @has_next(spots, fill) }
    }
  } by {
    next_is_among(spots, done, fill, self, puzzle, list)
  }

  spots
}

// Every slot that has room for one of the first `done` waiting words is there with it.
spec fn Board.lists_spots(self, spots: [Spot], done: Int, puzzle: Puzzle) -> Bool {
  every at, word in @waiting {
    every index in 0..@slots.size {
      if at < done and @has_room(word, index, puzzle) {
        any spot in spots {
          spot.word == at and spot.slot == index and spot.skipped == at
        }
      }
    }
  }
}

spec fn Board.is_placeable(self, word: Word, puzzle: Puzzle) -> Bool {
  any index in 0..@slots.size { @has_room(word, index, puzzle) }
}

spec fn Board.has_room(self, word: Word, index: Int, puzzle: Puzzle) -> Bool {
  0 <= index < min(@slots.size, puzzle.slots.size)
    and @slots[index] is :open(_)
    and allows_word(@allowed, puzzle.slots[index], word)
}

spec fn allows_word(allowed: [Letters], slot: Slot, word: Word) -> Bool {
  word.size == slot.squares.size and every position, square in slot.squares {
    square < allowed.size and allowed[square].has(word[position])
  }
}

// Returns the open slots that a loose word fits. Those with the most candidates come first, which
// spreads the theme out, since theme words that crowd each other can seldom be filled around.
fn Board.slots_for(self, word: Word, puzzle: Puzzle) -> List<Size> {
  claim every index in 0..@slots.size {
    if @has_room(word, index, puzzle) {
      any found in result { found == index }
    }
  }

  claim every found in result { @has_room(word, found, puzzle) }

  var found = List<Size>()
  for index, state in @slots {
    invariant every done in 0..index {
      if @has_room(word, done, puzzle) {
        any kept in found { kept == done }
      }
    }

    if state is :open(_) and can_go_in(word, puzzle.slots[index], @allowed) { found.push(index) }
  }

  found.sort_by(index => -@slots[index].candidate_count())
  found
}

// Returns the narrowed board with a loose word in a spot, or none if that leaves another slot with
// no word. The words that it skips are left out.
pub fn Board.after_placing_loose(self, puzzle: Puzzle, list: [RatedWord], spot: Spot) -> Board? {
  claim every fill: Fill {
    if @admits(fill, puzzle, list) and @is_next(spot, fill) {
      result is some(board) and board.admits(fill, puzzle, list)
    }
  }

  claim if @is_in_order() and result is some(board) { board.is_in_order() }

  word = @waiting[spot.word]
  :open(candidates) = @slots[spot.slot] else panic("a spot is in an open slot")
  as_filler: WordId? = candidates.value.first_where(id => list[id].word == word)
  var board = copy self, stale = List<Size>()
  board.slots[spot.slot] = :theme
  board.placement.push(PlacedWord { word, slot: spot.slot })
  _ = board.waiting.remove(spot.word)
  left_out = if board.to_place(puzzle) == 0 { board.waiting.size } else { spot.skipped }
  gone = board.waiting[..left_out] + [word]
  board.waiting.remove_range(0, left_out)
  board.narrow_squares(puzzle, list, spot.slot, [], [word], edit stale)
  prove every fill: Fill {
    if @admits(fill, puzzle, list) and @is_next(spot, fill) {
      board.admits(fill, puzzle, list) and is_not_filler(as_filler, fill, list)
    }
  } by {
    prove is_loose(fill.entries[spot.slot], [word])
    placing_keeps_fill(spot, fill, self, board, puzzle, list)
  }

  if board.withdraw(puzzle, list, gone, as_filler, stale) { board } else { none }
}

// Narrows the slots that may have been counting on a loose word that's no longer waiting, and takes
// the one that was placed out of their candidates. Returns false if that leaves a slot with no
// word.
fn Board.withdraw(
  edit self,
  puzzle: Puzzle,
  list: [RatedWord],
  gone: [Word],
  placed: WordId?,
  take stale: List<Size>,
) -> Bool {
  claim if (old self).is_in_order() { @is_in_order() }
  claim every fill: Fill {
    if (old self).admits(fill, puzzle, list) and is_not_filler(placed, fill, list) {
      result and @admits(fill, puzzle, list)
    }
  }

  for index, slot in puzzle.slots {
    invariant every fill: Fill {
      if (old self).admits(fill, puzzle, list) and is_not_filler(placed, fill, list) {
        @admits(fill, puzzle, list)
      }
    }

    :open(candidates) = @slots[index] else continue
    if not gone.any(word => can_go_in(word, slot, @allowed)) { continue }

    // Unless a slot is stale, its candidates all fit still, and needn't be read again.
    kept = candidates.value.filter(id => id != placed)
    if stale.has(index) {
      @slots[index] = :open(Frozen.of(kept))
    } else if not @narrow_slot(puzzle, list, index, kept, edit stale) {
      return false
    }
  }

  @propagate(puzzle, list, stale)
}

spec fn is_not_filler(id: WordId?, fill: Fill, list: [RatedWord]) -> Bool {
  if id is some(listed) {
    every entry in fill.entries { not is_entry(listed, entry, list) }
  }
}

// Returns the narrowed board with a word in an open slot, or none if that leaves another slot with
// no word.
pub fn Board.after_placing(
  self,
  puzzle: Puzzle,
  list: [RatedWord],
  index: Size,
  id: WordId,
) -> Board? {
  claim every fill: Fill {
    if @admits(fill, puzzle, list) and is_entry(id, fill.entries[index], list) {
      result is some(board) and board.admits(fill, puzzle, list)
    }
  }

  claim if @is_in_order() and result is some(board) { board.is_in_order() }
  claim if result is some(board) { board.has_placement_of(self) }

  var board = copy self, stale = List<Size>()
  board.slots[index] = :placed(id)
  board.narrow_squares(puzzle, list, index, [id], [], edit stale)
  if board.propagate(puzzle, list, stale) { board } else { none }
}

// Takes an open slot's first few candidates away, and narrows the board. Returns false if that
// leaves a slot with no word.
pub fn Board.drop_first(
  edit self,
  puzzle: Puzzle,
  list: [RatedWord],
  index: Size,
  count: Size,
) -> Bool {
  claim @has_placement_of(old self)
  claim if (old self).is_in_order() { @is_in_order() }
  claim every fill: Fill {
    if (old self).admits(fill, puzzle, list)
        and (old @slots)[index] is :open(before)
        and not has_entry(before.value[..count], fill.entries[index], list) {
      result and @admits(fill, puzzle, list)
    }
  }

  :open(candidates) = @slots[index] else panic("only an open slot has candidates")
  @slots[index] = :open(Frozen.of(copy candidates.value[count..]))
  @propagate(puzzle, list, [index])
}

// The rating of a slot's first candidate, or of the word that's been placed in it.
pub spec fn SlotState.first_rating(self, list: [RatedWord]) -> Rating? {
  id = match self {
    :theme => return none
    :open(candidates) => try candidates.value.first()
    :placed(placed) => placed
  }

  list.get(id)?.rating
}

// Each of the fill's words reaches either `floor` or its slot's ceiling.
pub spec fn Board.is_met_by(self, fill: Fill, list: [RatedWord], floor: Rating) -> Bool {
  @slots.size == fill.entries.size and every index, state in @slots {
    if fill.entries[index].rating is some(rating) and state.first_rating(list) is some(ceiling) {
      rating >= min(floor, ceiling)
    }
  }
}

// Takes away the candidates that are rated below both `floor` and their slot's ceiling, and narrows
// the board. Returns false if that leaves a slot with no word.
pub fn Board.drop_obscure(edit self, puzzle: Puzzle, list: [RatedWord], floor: Rating) -> Bool {
  claim @has_placement_of(old self)
  claim if (old self).is_in_order() { @is_in_order() }
  claim every fill: Fill {
    if (old self).admits(fill, puzzle, list) and (old self).is_met_by(fill, list, floor) {
      result and @admits(fill, puzzle, list)
    }
  }

  var stale = List<Size>()
  for index in 0..@slots.size {
    invariant every fill: Fill {
      if (old self).admits(fill, puzzle, list) and (old self).is_met_by(fill, list, floor) {
        @admits(fill, puzzle, list)
      }
    }

    :open(candidates) = @slots[index] else continue
    ids = candidates.value
    least = min(floor, list[ids[0]].rating)
    if list[ids[ids.size - 1]].rating >= least { continue }

    @slots[index] = :open(Frozen.of(ids.filter(id => list[id].rating >= least)))
    stale.push(index)
  }

  @propagate(puzzle, list, stale)
}

// Returns the highest rating that the slot could still have, or none if it can only hold a theme
// word. The word list has the most familiar words first, and so do a slot's candidates.
pub fn SlotState.ceiling(self, list: [RatedWord]) -> Rating? {
  claim result == @first_rating(list)

  match self {
    :theme => none
    :open(candidates) => list[try candidates.value.first()].rating
    :placed(id) => list[id].rating
  }
}

// How many words a search has taken back from each slot. It's kept when the search backtracks.
pub type Setbacks = List<Size>

pub fn no_setbacks(puzzle: Puzzle) -> Setbacks { List.filled(puzzle.slots.size, 0) }

// Returns the open slot that has the fewest candidates, divided by one more than its setbacks, and
// the first in reading order among equals. Without the setbacks, a corner that can't be filled
// would be left until last, and tried again for every way to fill the rest.
//
// Words that have been placed elsewhere don't count. They're left in the other slots' lists, since
// taking them out would copy those lists at every try.
pub fn Board.tightest_slot(self, setbacks: Setbacks) -> Size? {
  placed = @slots.filter_map(state => if state is :placed(id) { some(id) } else { none })
  var tightest: Size? = none, least_slack = F64.infinity()
  for index, state in @slots {
    :open(candidates) = state else continue
    ids = candidates.value
    weight = F64(1 + setbacks[index])

    // Most lists are too long to win, even if they have every placed word.
    if F64(ids.size - placed.size) / weight >= least_slack { continue }

    slack = F64(ids.size - placed.count(id => has_id(ids, id))) / weight
    if slack < least_slack { (tightest, least_slack) = (index, slack) }
  }

  tightest
}

// The lookup returns ids in rising order, and narrowing keeps that order.
fn has_id(rising: [WordId], id: WordId) -> Bool {
  rising.get(rising.partition_point(other => other < id)) == id
}

pub fn Board.has_placed(self, id: WordId) -> Bool {
  @slots.any(state => state is :placed(placed) and placed == id)
}

pub fn Board.loose_slots(self) -> List<Size> { @placement.map(placed => placed.slot) }

// Returns the grid with the placed words written in.
pub fn Board.grid(self, puzzle: Puzzle, list: [RatedWord]) -> List<u8> {
  var grid = puzzle.squares
  for index, state in @slots {
    :placed(id) = state else continue
    for position, square in puzzle.slots[index].squares { grid[square] = list[id].word[position] }
  }

  for placed in @placement {
    for position, square in puzzle.slots[placed.slot].squares {
      grid[square] = placed.word[position]
    }
  }

  grid
}

fn SlotState.candidate_count(self) -> Size {
  if self is :open(candidates) { candidates.value.size } else { 0 }
}

// Narrows the stale slots, and those that cross any that changed, until nothing changes. Returns
// false as soon as a slot has no word left.
fn Board.propagate(edit self, puzzle: Puzzle, list: [RatedWord], take stale: List<Size>) -> Bool {
  claim every fill: Fill {
    if (old self).admits(fill, puzzle, list) { result and @admits(fill, puzzle, list) }
  }

  claim if (old self).is_in_order() { @is_in_order() }
  claim @has_placement_of(old self)

  // The shortest lists go first. They're the cheapest to read, and the likeliest to run out.
  while stale.find_min_by(index => @slots[index].candidate_count()) is some(next) {
    invariant every fill: Fill {
      if (old self).admits(fill, puzzle, list) { @admits(fill, puzzle, list) }
    }

    index = stale.swap_remove(next)
    :open(candidates) = @slots[index] else continue
    kept = candidates.value.filter(id => fits(list[id].word, puzzle.slots[index], @allowed))
    if not @narrow_slot(puzzle, list, index, kept, edit stale) { return false }
  }

  true
}

// Leaves an open slot with these candidates, which all fit it, and narrows its squares. Returns
// false if it has no word left, listed or loose.
fn Board.narrow_slot(
  edit self,
  puzzle: Puzzle,
  list: [RatedWord],
  index: Size,
  take kept: List<WordId>,
  edit stale: List<Size>,
) -> Bool {
  claim @has_placement_of(old self)
  claim if (old self).is_in_order() and is_rising(old kept) { @is_in_order() }
  claim every fill: Fill {
    if (old self).admits(fill, puzzle, list)
        and index < fill.entries.size
        and (has_entry(old kept, fill.entries[index], list)
          or is_loose(fill.entries[index], (old self).waiting)) {
      result and @admits(fill, puzzle, list)
    }
  }

  loose = @waiting.filter(word => can_go_in(word, puzzle.slots[index], @allowed))
  if kept.is_empty() and loose.is_empty() { return false }

  @narrow_squares(puzzle, list, index, kept, loose, edit stale)
  @slots[index] = :open(Frozen.of(kept))
  true
}

fn can_go_in(word: Word, slot: Slot, allowed: [Letters]) -> Bool {
  claim result == allows_word(allowed, slot, word)

  word.size == slot.squares.size and fits(word, slot, allowed)
}

fn fits(word: Word, slot: Slot, allowed: [Letters]) -> Bool {
  claim every grid: List<u8> {
    if allows_grid(allowed, grid) and spells(grid, slot, word) { result }
  }

  for position, square in slot.squares {
    if not allowed[square].has(word[position]) { return false }
  }

  true
}

// Limits a slot's squares to the letters that these listed and loose words put there. A slot that
// crosses a square which changed becomes stale.
fn Board.narrow_squares(
  edit self,
  puzzle: Puzzle,
  list: [RatedWord],
  index: Size,
  ids: [WordId],
  loose: [Word],
  edit stale: List<Size>,
) {
  claim identical(@slots, old @slots) and @has_placement_of(old self)
  claim every fill: Fill {
    if obeys_rules(fill, puzzle, list)
        and allows_grid(old @allowed, fill.grid)
        and (has_entry(ids, fill.entries[index], list) or is_loose(fill.entries[index], loose)) {
      allows_grid(@allowed, fill.grid)
    }
  }

  for position, square in puzzle.slots[index].squares {
    supported = with_loose(letters_at(position, ids, list, @allowed[square]), position, loose)
    if supported == @allowed[square] { continue }

    @allowed[square] = supported
    for crossing in puzzle.slots_at[square] {
      if crossing != index { stale.push_unique(crossing) }
    }
  }
}

// Returns the letters that the words have at a position. They all fit their slot, so there's no
// need to read on once every allowed letter has been seen.
fn letters_at(position: Size, ids: [WordId], list: [RatedWord], allowed: Letters) -> Letters {
  claim result == allowed or every id in ids { result.has(list[id].word[position]) }

  var seen = no_letters
  for at, id in ids {
    invariant every done in ids[..at] { seen.has(list[done].word[position]) }

    seen = seen.plus(list[id].word[position])
    if seen == allowed { break }
  }

  seen
}

fn with_loose(listed: Letters, position: Size, loose: [Word]) -> Letters {
  claim every word in loose { result.has(word[position]) }
  claim every letter: u8 {
    if listed.has(letter) { result.has(letter) }
  }

  var seen = listed
  for word in loose { seen = seen.plus(word[position]) }
  seen
}
