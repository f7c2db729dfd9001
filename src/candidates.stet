// The words that each slot starts with, which come from the old module's lookup.
import ./board { WordId, covers, is_rising }
import ./fill { Fill, obeys_rules }
import ./job { Job }
import ./puzzle { Puzzle, Slot, blank }
import ./words { RatedWord, Rating, Word }

// Returns, for each slot, the listed words that have its length and its theme letters.
pub fn look_up(job: Job) -> List<List<WordId>> {
  // allow(slow-guard): a pattern is a few bytes, and testing them keeps the C code in bounds.
  job.puzzle.slots.map(slot => job.lexicon.lookup(slot.read(job.puzzle.squares)))
}

// Drops the words that are rated below `floor`, and those that a named theme entry would repeat.
pub fn usable(
  matches: [List<WordId>],
  puzzle: Puzzle,
  list: [RatedWord],
  floor: Rating,
) -> List<List<WordId>> {
  claim every fill: Fill {
    if obeys_rules(fill, puzzle, list)
        and fill.is_rated_at_least(floor)
        and has_every_match(matches, puzzle, list) {
      covers(result, fill, puzzle, list)
    }
  }

  claim if every ids in matches { is_rising(ids) } {
    every ids in result { is_rising(ids) }
  }

  theme_words = puzzle.slots.filter_map(slot => slot.theme)
  matches.map(
    ids => ids.filter(id => list[id].rating >= floor and not theme_words.has(list[id].word))
  )
}

pub spec fn has_every_match(matches: [List<WordId>], puzzle: Puzzle, list: [RatedWord]) -> Bool {
  matches.size == puzzle.slots.size and every index, slot in puzzle.slots {
    every id, listed in list {
      if suits(listed.word, slot, puzzle) {
        any found in matches[index] { found == id }
      }
    }
  }
}

spec fn suits(word: Word, slot: Slot, puzzle: Puzzle) -> Bool {
  word.size == slot.squares.size and every position, square in slot.squares {
    square < puzzle.squares.size
      and (puzzle.squares[square] == blank or puzzle.squares[square] == word[position])
  }
}

// Nothing is proved about the C code, and one word that it missed could make a grid look
// impossible. So before that's reported, this reads the whole list to see that it missed none.
pub fn is_complete(matches: [List<WordId>], puzzle: Puzzle, list: [RatedWord]) -> Bool {
  claim if result {
    has_every_match(matches, puzzle, list) and every ids in matches { is_rising(ids) }
  }

  if matches.size != puzzle.slots.size { return false }
  for index, slot in puzzle.slots {
    if matches[index] != scan(slot, puzzle, list) { return false }
  }

  true
}

fn scan(slot: Slot, puzzle: Puzzle, list: [RatedWord]) -> List<WordId> {
  claim is_rising(result)
  claim every id, listed in list {
    if suits(listed.word, slot, puzzle) {
      any found in result { found == id }
    }
  }

  pattern = slot.read(puzzle.squares)
  var ids = List<WordId>()
  for id, listed in list {
    if listed.word.size != pattern.size { continue }
    if every position, given in pattern { given == blank or given == listed.word[position] } {
      ids.push(u32(id))
    }
  }

  ids
}
