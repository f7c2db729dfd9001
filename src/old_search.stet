// The old filler knows nothing of loose words, so it's given one placement after another.
import ./fill { Fill, obeys_rules }
import ./job { Job }
import ./old_module { Answer }
import ./puzzle { Slot, blank }
import ./results { Outcome }
import ./words { Word }

pub spec fn is_as_answered(outcome: Outcome, answer: Answer) -> Bool {
  match outcome {
    :filled(fill) => answer.ending is :filled and fill.grid == answer.grid
    :impossible => answer.ending is :exhausted
    :out_of_budget => answer.ending is :out_of_budget
  }
}

// Placing and filling share the one budget.
pub fn run_old_filler(job: Job, edit tries_left: Size) -> Outcome {
  try_placements(job.puzzle.squares, [], job.puzzle.pickable, job, edit tries_left)
}

// `grid` has loose words in `loose_slots` so far, and the rest are to come from `waiting`. Words go
// in the file's order, and slots in reading order.
fn try_placements(
  grid: [u8],
  loose_slots: [Size],
  waiting: [Word],
  job: Job,
  edit tries_left: Size,
) -> Outcome {
  claim tries_left <= old tries_left
  claim if result is :out_of_budget { tries_left == 0 }
  claim if result is :filled(fill) { obeys_rules(fill, job.puzzle, job.list) }
  claim if loose_slots.size == job.puzzle.pick {
    any old_module.fill_in_reading_order(_, given, squares, themed, allowed) returned answer {
      given == job.puzzle
        and squares == grid
        and themed == loose_slots
        and allowed == old tries_left
        and answer.tries == allowed - tries_left
        and is_as_answered(result, answer)
    }
  }

  to_place = job.puzzle.pick - loose_slots.size
  if to_place == 0 {
    return fill_placement(grid, loose_slots, job, edit tries_left)
  }

  must_take = slot_that_last_word_must_take(grid, loose_slots, job)
  for at, word in waiting {
    if waiting.size - at < to_place { break }

    for index, slot in job.puzzle.slots {
      if not is_free(slot, index, loose_slots) { continue }
      next = with_word(grid, slot, word) else continue
      if tries_left == 0 { return :out_of_budget }

      // Writing the word is a try, even if that's as far as the placement gets. So the row's count
      // is the same as if the old filler had been called, and had given up.
      tries_left -= 1
      if must_take is some(needed) and index != needed { continue }

      later = waiting[at + 1..]
      outcome = try_placements(next, loose_slots + [index], later, job, edit tries_left)
      if outcome is not :impossible { return outcome }
    }
  }

  :impossible
}

// The old filler starts with the first free slot, and gives up without a try if no listed word
// matches it. More letters can't mend that, so a loose word has to take the slot. Returns it if
// there's just one word left to do so. While there are more, a later one could, and placing those
// costs tries that have to be counted.
//
// This only saves time. A call of the old filler costs as much as a hundred tries, so an unlucky
// order of the words would otherwise cost many seconds.
fn slot_that_last_word_must_take(grid: [u8], loose_slots: [Size], job: Job) -> Size? {
  if job.puzzle.pick - loose_slots.size != 1 { return none }

  for index, slot in job.puzzle.slots {
    if not is_free(slot, index, loose_slots) { continue }

    // allow(slow-guard): a pattern is a few bytes, and testing them keeps the C code in bounds.
    return if job.lexicon.lookup(slot.read(grid)).is_empty() { index } else { none }
  }

  none
}

fn is_free(slot: Slot, index: Size, loose_slots: [Size]) -> Bool {
  slot.theme is none and not loose_slots.has(index)
}

// Returns the grid with a word written into a slot, or none if it doesn't fit.
fn with_word(grid: [u8], slot: Slot, word: Word) -> List<u8>? {
  if word.size != slot.squares.size { return none }

  var written = copy grid
  for position, square in slot.squares {
    if grid[square] != blank and grid[square] != word[position] { return none }
    written[square] = word[position]
  }

  written
}

fn fill_placement(grid: [u8], loose_slots: [Size], job: Job, edit tries_left: Size) -> Outcome {
  answer = old_module.fill_in_reading_order(job.lexicon, job.puzzle, grid, loose_slots, tries_left)
  tries_left -= answer.tries
  match answer.ending {
    :filled => :filled(
      Fill.check(answer.grid, loose_slots, job.puzzle, job.list)
        else panic("the old filler broke a rule")
    )
    :exhausted => :impossible
    :out_of_budget => :out_of_budget
  }
}
