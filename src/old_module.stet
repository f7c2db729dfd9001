// The editor's old C module, which is in old/. old_module.c connects it to this port.
import ./puzzle { Puzzle }
import ./words { Word }

// The C module's index of a word list.
pub foreign type Lexicon

// Letters and blanks, such as C.T. The C code indexes by these bytes, so nothing else may reach it.
pub type Pattern = List<u8> where it.all(square => square is 'A'..='Z' | '.')

// A slot, as the C code describes one.
pub data Span { start: Size, step: Size, length: Size, is_theme: Bool }

pub type Ending = filled | exhausted | out_of_budget

// What the old filler says that it did. `grid` only means something if it ended with :filled.
pub data Answer { ending: Ending, grid: List<u8>, tries: Size }

pub port OldModule {
  Lexicon.index(words: [Word]) -> Lexicon

  // Returns the positions in the word list of the words that match, in order.
  Lexicon.lookup(self, pattern: Pattern) readonly -> List<u32>

  Lexicon.fill(self, grid: [u8], spans: [Span], budget: Size) readonly -> Answer
    guarded claim result.tries <= budget
    guarded claim if result.ending is :out_of_budget { result.tries == budget }
}

// Runs the old filler on a grid that has the puzzle's letters, and loose words in `loose_slots`.
pub fn fill_in_reading_order(
  lexicon: Lexicon,
  puzzle: Puzzle,
  grid: [u8],
  loose_slots: [Size],
  budget: Size,
) -> Answer {
  claim result.tries <= budget
  claim if result.ending is :out_of_budget { result.tries == budget }

  var spans = puzzle.slots.map(slot => Span {
    start: slot.squares[0],
    step: slot.squares[1] - slot.squares[0],
    length: slot.squares.size,
    is_theme: slot.theme is not none,
  })

  for index in loose_slots { spans[index].is_theme = true }

  lexicon.fill(grid, spans, budget)
}
