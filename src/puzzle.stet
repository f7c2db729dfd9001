// The puzzle to fill: a grid, its numbered slots and its theme entries. This file reads the
// grid, and its parts read the theme and settle how many of its loose words to place.
part puzzle/theme, puzzle/pick

import ./layout { are_numbered, are_the_runs, is_run, starts_run }
import ./lines { BadLine, content_lines }
import ./words { Word }

pub const black: u8 = '#'
pub const blank: u8 = '.'

pub table Direction | letter: Str {
  across            | "A"
  down              | "D"
}

// A run of two or more white squares, which holds one entry.
pub data Slot { number: Int, direction: Direction, squares: List<Size>, theme: Word? = none }

// Returns the name that a clue list has for the slot, such as 12A.
pub fn Slot.name(self) -> Text { "{@number}{@direction.letter}" }

pub spec fn Slot.start(self) -> Int { @squares.first() else 0 }

// Returns what the slot's squares hold in a grid.
pub fn Slot.read(self, grid: [u8]) -> List<u8> { @squares.map(square => grid[square]) }

pub spec fn spells(grid: [u8], slot: Slot, word: Word) -> Bool {
  word.size == slot.squares.size and every position, square in slot.squares {
    square < grid.size and grid[square] == word[position]
  }
}

// `squares` has the rows one after another. Each square is black, blank or a theme letter. The
// slots are in reading order: by number, and across before down. `slots_at` has, for each square,
// the positions in `slots` of those that pass through it. `loose` has the theme words that name no
// slot, in the file's order. `pickable` has those that the book hasn't used, and a fill has to
// place `pick` of them.
pub type Puzzle {
  pub readonly width: Size,
  pub readonly squares: List<u8>,
  pub readonly slots: List<Slot>,
  pub readonly slots_at: List<List<Size>>,
  pub readonly loose: List<Word> = [],
  pub readonly pickable: List<Word> = [],
  pub readonly pick: Size = 0,
  loose_lines: Map<Word, Int> = Map(),  // each loose word's line in the theme file
}
  claim are_the_runs(@slots, @squares, @width)
  claim are_numbered(@slots)
  claim shows_theme(@squares, @slots)
  claim are_distinct(@loose) and are_distinct(@pickable)
  claim every word in @pickable { @loose.has(word) }
  claim every slot in @slots {
    if slot.theme is some(word) { not @loose.has(word) }
  }

pub spec fn are_distinct(loose: [Word]) -> Bool {
  every i in 0..loose.size {
    every j in 0..i { loose[i] != loose[j] }
  }
}

// Each theme word is spelled out in its slot, and the grid has no other letters.
pub spec fn shows_theme(grid: [u8], slots: [Slot]) -> Bool {
  opaque
  (every slot in slots {
    if slot.theme is some(word) { spells(grid, slot, word) }
  })
    and every square, given in grid {
      given == black
        or given == blank
        or any slot in slots { slot.theme is not none and slot.squares.has(square) }
    }
}

// No named entry is used, and the pickable words are just the loose ones that aren't.
pub spec fn Puzzle.does_without(self, used: Set<Word>) -> Bool {
  (every slot in @slots {
    if slot.theme is some(word) { not used.has(word) }
  })
    and every word: Word {
      @pickable.has(word) == (@loose.has(word) and not used.has(word))
    }
}

// Reads a grid, which has a line for each row.
pub fn Puzzle.parse(text: Str) -> Puzzle {
  claim if succeeds {
    result.squares == text.trim_end().lines().flat_map(line => line.trim().bytes)
      and (every line in text.trim_end().lines() { line.trim().size == result.width })
      and result.loose.is_empty()
      and result.pickable.is_empty()
      and result.pick == 0
      and every slot in result.slots { slot.theme is none }
  }

  rows = text.trim_end().lines().map(line => line.trim())
  width = (rows.first() else "").size
  var squares = List<u8>()
  for index, row in rows {
    if not row.bytes.all(square => square == black or square == blank) {
      fail BadLine {
        number: index + 1,
        problem: "a grid has only . for white and # for black (letters go in the theme file)",
      }
    }

    if row.is_empty() {
      fail BadLine { number: index + 1, problem: "a row can't be empty" }
    }

    if row.size != width {
      fail BadLine { number: index + 1, problem: "every row must be as wide as the first" }
    }

    squares.extend(row)
  }

  if not squares.has(blank) {
    fail BadLine { number: 1, problem: "there are no white squares" }
  }

  slots = find_slots(width, squares)
  var slots_at = List.filled(squares.size, List<Size>())
  for index, slot in slots {
    for square in slot.squares { slots_at[square].push(index) }
  }

  Puzzle { width, squares, slots, slots_at }
}

fn find_slots(width: Size, squares: [u8]) -> List<Slot> {
  require width > 0
  claim if succeeds {
    are_the_runs(result, squares, width) and are_numbered(result)
  }

  claim if succeeds {
    every slot in result { slot.theme is none }
  }

  var slots = List<Slot>(), number = 1
  for start, square in squares {
    invariant layout.has_slots_up_to(slots, squares, width, start)
    invariant if slots.last() is some(last) {
      last.start() < start and last.number == number - 1
    } else {
      number == 1
    }

    if square == black { continue }

    count = slots.size
    if run_from(width, squares, start, :across) is some(run) {
      slots.push(Slot { number, direction: :across, squares: run })
    }

    if run_from(width, squares, start, :down) is some(run) {
      slots.push(Slot { number, direction: :down, squares: run })
    }

    if slots.size > count {
      number += 1
    } else if not continues_run(width, squares, start, :across)
        and not continues_run(width, squares, start, :down) {
      problem = "the white square in column {start % width + 1} isn't part of any entry"
      fail BadLine { number: start / width + 1, problem }
    }
  }

  slots
}

// Returns the squares of the run that begins at a white square, if one does.
fn run_from(width: Size, squares: [u8], start: Size, direction: Direction) -> List<Size>? {
  require width > 0 and start < squares.size and squares[start] != black
  claim (result is not none) == starts_run(squares, width, start, direction)
  claim if result is some(run) { is_run(squares, width, direction, run) and run[0] == start }

  if continues_run(width, squares, start, direction) { return none }

  var run: List<Size> = [start]
  while white_neighbor(width, squares, run[run.size - 1], direction, 1) is some(next) {
    run.push(next)
  }

  if run.size >= 2 { run } else { none }
}

fn continues_run(width: Size, squares: [u8], square: Size, direction: Direction) -> Bool {
  white_neighbor(width, squares, square, direction, -1) is not none
}

// Returns the square that's `step` places from another, unless it's black or off the grid.
fn white_neighbor(
  width: Size,
  squares: [u8],
  from: Size,
  direction: Direction,
  step: Int,
) -> Size? {
  if direction is :across and not 0 <= from % width + step < width { return none }
  neighbor = from
    + step * match direction {
      :across => 1
      :down => width
    }

  if (try squares.get(neighbor)) == black { none } else { neighbor }
}
