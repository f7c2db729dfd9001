// The old filler knows nothing of loose words, so it's given one placement after another.
import ./fill { Fill, obeys_rules }
import ./job { Job }
import ./old_module { Answer }
import ./puzzle { Slot, blank }
import ./results { Outcome }
import ./words { Word }

pub spec fn is_as_answered(outcome: Outcome, answer: Answer) -> Bool {
  match outcome {
    :filled(fill) => answer.ending is :filled and fill.grid == answer.grid
    :impossible => answer.ending is :exhausted
    :out_of_budget => answer.ending is :out_of_budget
  }
}

// Placing and filling share the one budget.
pub fn run_old_filler(job: Job, edit tries_left: Size) -> Outcome {
  place_rest(job.puzzle.squares, [], job.puzzle.pickable, job, edit tries_left)
}

// `grid` has loose words in `loose_slots` so far, and the rest are to come from `waiting`. Words go
// in the file's order, and slots in reading order.
fn place_rest(
  grid: [u8],
  loose_slots: [Size],
  waiting: [Word],
  job: Job,
  edit tries_left: Size,
) -> Outcome {
  claim tries_left <= old tries_left
  claim if result is :out_of_budget { tries_left == 0 }
  claim if result is :filled(fill) { obeys_rules(fill, job.puzzle, job.list) }
  claim if loose_slots.size == job.puzzle.pick {
    any old_module.fill_in_reading_order(_, given, squares, themed, allowed) returned answer {
      given == job.puzzle
        and squares == grid
        and themed == loose_slots
        and allowed == old tries_left
        and answer.tries == allowed - tries_left
        and is_as_answered(result, answer)
    }
  }

  to_place = job.puzzle.pick - loose_slots.size
  if to_place == 0 {
    return fill_placement(grid, loose_slots, job, edit tries_left)
  }

  // A call costs as much as a hundred tries, so the old filler is spared the placements that it
  // would give up without one. Otherwise an unlucky order of the words would cost many seconds.
  stuck_at: Size? = if to_place == 1 { first_slot_if_stuck(grid, loose_slots, job) } else { none }

  for at, word in waiting {
    if waiting.size - at < to_place { break }

    for index, slot in job.puzzle.slots {
      if slot.theme is not none or loose_slots.has(index) { continue }
      next = with_word(grid, slot, word) else continue
      if tries_left == 0 { return :out_of_budget }

      tries_left -= 1
      if stuck_at is some(first) and first != index { continue }

      later = waiting[at + 1..]
      outcome = place_rest(next, loose_slots + [index], later, job, edit tries_left)
      if outcome is not :impossible { return outcome }
    }
  }

  :impossible
}

// Returns the slot that the old filler would start with, if no listed word matches it.
fn first_slot_if_stuck(grid: [u8], loose_slots: [Size], job: Job) -> Size? {
  for index, slot in job.puzzle.slots {
    if slot.theme is not none or loose_slots.has(index) { continue }

    // allow(slow-guard): a pattern is a few bytes, and testing them keeps the C code in bounds.
    return if job.lexicon.lookup(slot.read(grid)).is_empty() { index } else { none }
  }

  none
}

// Returns the grid with a word written into a slot, or none if it doesn't fit.
fn with_word(grid: [u8], slot: Slot, word: Word) -> List<u8>? {
  if word.size != slot.squares.size { return none }

  var written = copy grid
  for position, square in slot.squares {
    if grid[square] != blank and grid[square] != word[position] { return none }
    written[square] = word[position]
  }

  written
}

fn fill_placement(grid: [u8], loose_slots: [Size], job: Job, edit tries_left: Size) -> Outcome {
  answer = old_module.fill_in_reading_order(job.lexicon, job.puzzle, grid, loose_slots, tries_left)
  tries_left -= answer.tries
  match answer.ending {
    :filled => :filled(
      Fill.check(answer.grid, loose_slots, job.puzzle, job.list)
        else panic("the old filler broke a rule")
    )
    :exhausted => :impossible
    :out_of_budget => :out_of_budget
  }
}
