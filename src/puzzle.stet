// The puzzle to fill: a grid, its numbered slots and its theme entries.
import ./layout { are_numbered, are_the_runs, is_run, starts_run }
import ./lines { BadLine, content_lines }
import ./words { Word }

pub const black: u8 = '#'
pub const blank: u8 = '.'

pub table Direction | letter: Str {
  across            | "A"
  down              | "D"
}

// A run of two or more white squares, which holds one entry.
pub data Slot { number: Int, direction: Direction, squares: List<Size>, theme: Word? = none }

// Returns the name that a clue list has for the slot, such as 12A.
pub fn Slot.name(self) -> Text { "{@number}{@direction.letter}" }

pub spec fn Slot.start(self) -> Int { @squares.first() else 0 }

// Returns what the slot's squares hold in a grid.
pub fn Slot.read(self, grid: [u8]) -> List<u8> { @squares.map(square => grid[square]) }

pub spec fn spells(grid: [u8], slot: Slot, word: Word) -> Bool {
  word.size == slot.squares.size and every position, square in slot.squares {
    square < grid.size and grid[square] == word[position]
  }
}

// `squares` has the rows one after another. Each square is black, blank or a theme letter. The
// slots are in reading order: by number, and across before down. `slots_at` has, for each square,
// the positions in `slots` of those that pass through it. `loose` has the theme words that name no
// slot, in the file's order. `pickable` has those that the book hasn't used, and a fill has to
// place `pick` of them.
pub type Puzzle {
  pub readonly width: Size,
  pub readonly squares: List<u8>,
  pub readonly slots: List<Slot>,
  pub readonly slots_at: List<List<Size>>,
  pub readonly loose: List<Word> = [],
  pub readonly pickable: List<Word> = [],
  pub readonly pick: Size = 0,
}
  claim are_the_runs(@slots, @squares, @width)
  claim are_numbered(@slots)
  claim shows_theme(@squares, @slots)
  claim are_distinct(@loose) and are_distinct(@pickable)
  claim every word in @pickable { @loose.has(word) }
  claim every slot in @slots {
    if slot.theme is some(word) { not @loose.has(word) }
  }

pub spec fn are_distinct(loose: [Word]) -> Bool {
  every i in 0..loose.size {
    every j in 0..i { loose[i] != loose[j] }
  }
}

// Each theme word is spelled out in its slot, and the grid has no other letters.
pub spec fn shows_theme(grid: [u8], slots: [Slot]) -> Bool {
  opaque
  (every slot in slots {
    if slot.theme is some(word) { spells(grid, slot, word) }
  })
    and every square, given in grid {
      given == black
        or given == blank
        or any slot in slots { slot.theme is not none and slot.squares.has(square) }
    }
}

// No named entry is used, and the pickable words are just the loose ones that aren't.
pub spec fn Puzzle.does_without(self, used: Set<Word>) -> Bool {
  (every slot in @slots {
    if slot.theme is some(word) { not used.has(word) }
  })
    and every word: Word {
      @pickable.has(word) == (@loose.has(word) and not used.has(word))
    }
}

// Reads a grid, which has a line for each row.
pub fn Puzzle.parse(text: Str) -> Puzzle {
  claim if succeeds {
    result.squares == text.trim_end().lines().flat_map(line => line.trim().bytes)
      and (every line in text.trim_end().lines() { line.trim().size == result.width })
      and result.loose.is_empty()
      and result.pickable.is_empty()
      and result.pick == 0
      and every slot in result.slots { slot.theme is none }
  }

  rows = text.trim_end().lines().map(line => line.trim())
  width = (rows.first() else "").size
  var squares = List<u8>()
  for index, row in rows {
    if not row.bytes.all(square => square == black or square == blank) {
      fail BadLine {
        number: index + 1,
        problem: "a grid has only . for white and # for black (letters go in the theme file)",
      }
    }

    if row.is_empty() {
      fail BadLine { number: index + 1, problem: "a row can't be empty" }
    }

    if row.size != width {
      fail BadLine { number: index + 1, problem: "every row must be as wide as the first" }
    }

    squares.extend(row)
  }

  if not squares.has(blank) {
    fail BadLine { number: 1, problem: "there are no white squares" }
  }

  slots = find_slots(width, squares)
  var slots_at = List.filled(squares.size, List<Size>())
  for index, slot in slots {
    for square in slot.squares { slots_at[square].push(index) }
  }

  Puzzle { width, squares, slots, slots_at }
}

fn find_slots(width: Size, squares: [u8]) -> List<Slot> {
  require width > 0
  claim if succeeds {
    are_the_runs(result, squares, width) and are_numbered(result)
  }

  claim if succeeds {
    every slot in result { slot.theme is none }
  }

  var slots = List<Slot>(), number = 1
  for start, square in squares {
    invariant layout.has_slots_up_to(slots, squares, width, start)
    invariant if slots.last() is some(last) {
      last.start() < start and last.number == number - 1
    } else {
      number == 1
    }

    if square == black { continue }

    count = slots.size
    if run_from(width, squares, start, :across) is some(run) {
      slots.push(Slot { number, direction: :across, squares: run })
    }

    if run_from(width, squares, start, :down) is some(run) {
      slots.push(Slot { number, direction: :down, squares: run })
    }

    if slots.size > count {
      number += 1
    } else if not continues_run(width, squares, start, :across)
        and not continues_run(width, squares, start, :down) {
      problem = "the white square in column {start % width + 1} isn't part of any entry"
      fail BadLine { number: start / width + 1, problem }
    }
  }

  slots
}

// Returns the squares of the run that begins at a white square, if one does.
fn run_from(width: Size, squares: [u8], start: Size, direction: Direction) -> List<Size>? {
  require width > 0 and start < squares.size and squares[start] != black
  claim (result is not none) == starts_run(squares, width, start, direction)
  claim if result is some(run) { is_run(squares, width, direction, run) and run[0] == start }

  if continues_run(width, squares, start, direction) { return none }

  var run: List<Size> = [start]
  while white_neighbor(width, squares, run[run.size - 1], direction, 1) is some(next) {
    run.push(next)
  }

  if run.size >= 2 { run } else { none }
}

fn continues_run(width: Size, squares: [u8], square: Size, direction: Direction) -> Bool {
  white_neighbor(width, squares, square, direction, -1) is not none
}

// Returns the square that's `step` places from another, unless it's black or off the grid.
fn white_neighbor(
  width: Size,
  squares: [u8],
  from: Size,
  direction: Direction,
  step: Int,
) -> Size? {
  if direction is :across and not 0 <= from % width + step < width { return none }
  neighbor = from
    + step * match direction {
      :across => 1
      :down => width
    }

  if (try squares.get(neighbor)) == black { none } else { neighbor }
}

// Reads a theme file. A line such as "12A ice cream" is written into its slot, and one such as
// "ice cream" is kept as a loose word, unless it's used. Without `pick`, all of those are to be
// placed.
pub fn Puzzle.add_theme(edit self, text: Str, pick: Size? = none, used: Set<Word> = Set()) {
  claim @width == old @width and layout.same_blacks(@squares, old @squares)
  claim if succeeds {
    @slots.count(slot => slot.theme is not none) + @loose.size
      == (old @slots).count(slot => slot.theme is not none)
        + (old @loose).size
        + content_lines(text).size
  }

  claim if succeeds { @pick == (pick else @pickable.size) }
  claim if succeeds and (old self).does_without(used) { @does_without(used) }
  claim if succeeds {
    every (number, line) in content_lines(text) {
      if not names_slot(line) and words.parse_word(number, line) returns word { @loose.has(word) }
    }
  }

  claim if succeeds {
    every (number, line) in content_lines(text) {
      if names_slot(line) and parse_theme_line(number, line) returns entry {
        any slot in @slots {
          slot.name().equals_no_case_ascii(entry.0) and slot.theme == entry.1
        }
      }
    }
  }

  var loose_lines = Map<Word, Int>()
  for (number, line) in content_lines(text) {
    if not names_slot(line) {
      word = words.parse_word(number, line)
      if @has_in_theme(word) {
        fail BadLine { number, problem: "{word} is already in the theme" }
      }

      @loose.push(word)
      if not used.has(word) { @pickable.push(word) }
      loose_lines[word] = number
      continue
    }

    (name, word) = parse_theme_line(number, line)
    index = @slots.find_where(slot => slot.name().equals_no_case_ascii(name))
      else fail BadLine { number, problem: "the grid has no slot named {name}" }
    if @objection(@slots[index], word) is some(problem) { fail BadLine { number, problem } }

    // A named entry can't be passed over as a loose word is, since it has to stay in its slot.
    if used.has(word) {
      fail BadLine { number, problem: "the book has already used {word}" }
    }

    @place(index, word)
  }

  if pick is none and @surplus().first() is some(word) {
    problem = "there's no free slot of {word.size.with_noun("square", "squares")} left for {word}"
    fail BadLine { number: loose_lines[word], problem }
  }

  @pick = pick else @pickable.size
}

// Returns how many of the loose words can have a slot, going by lengths alone.
pub fn Puzzle.max_pick(self) -> Int { @pickable.size - @surplus().size }

// Gives each loose word in turn a free slot of its length, and returns those that get none.
fn Puzzle.surplus(self) -> List<Word> {
  var free_lengths = @slots.filter(slot => slot.theme is none).map(slot => slot.squares.size)
  var surplus = List<Word>()
  for word in @pickable {
    match free_lengths.find(word.size) {
      some(at) => _ = free_lengths.swap_remove(at)
      none => surplus.push(word)
    }
  }

  surplus
}

fn names_slot(line: Str) -> Bool { line.get(0) is some(first) and first.is_digit() }

fn Puzzle.has_in_theme(self, word: Word) -> Bool {
  @loose.has(word) or @slots.any(slot => slot.theme == word)
}

// Returns the slot's name and its word.
fn parse_theme_line(number: Int, line: Str) -> (Str, Word) {
  name = line.words().first() else panic("a content line isn't blank")
  word = words.to_word(line[name.size..].trim()) else {
    problem = "expected a slot and a word made of the letters A to Z, as in 1A APPLE"
    fail BadLine { number, problem }
  }

  (name, word)
}

fn Puzzle.place(edit self, index: Size, word: Word) {
  proved require index < @slots.size and @has_room(@slots[index], word) and not @loose.has(word)
  claim @loose == old @loose and @pickable == old @pickable
  claim @slots == (old @slots).with_item_at(index, Slot { ..(old @slots)[index], theme: word })
  claim @width == old @width and layout.same_blacks(@squares, old @squares)

  spec slot = @slots[index]
  proof layout.run_rises(@squares, @width, slot.direction, slot.squares)
  for position, square in @slots[index].squares {
    invariant every done in 0..position { @squares[slot.squares[done]] == word[done] }
    invariant every other, given in old @squares {
      @squares[other] == given or (given == blank and slot.squares.has(other))
    }

    @squares[square] = word[position]
  }

  @slots[index].theme = word
  proof layout.theme_keeps_layout(old @slots, old @squares, @slots, @squares, @width)
}

spec fn Puzzle.has_room(self, slot: Slot, word: Word) -> Bool {
  slot.theme is none and word.size == slot.squares.size and every position, square in slot.squares {
    square < @squares.size and (@squares[square] == blank or @squares[square] == word[position])
  }
}

// Says why a theme word can't go in a slot, or returns none if it can.
fn Puzzle.objection(self, slot: Slot, word: Word) -> Text? {
  claim if result is none { @has_room(slot, word) and not @loose.has(word) }

  if slot.theme is some(other) { return "{slot.name()} already holds {other}" }
  if @has_in_theme(word) { return "{word} is already in the theme" }
  if word.size != slot.squares.size {
    return "{slot.name()} has {slot.squares.size} squares, but {word} has {word.size.with_noun("letter", "letters")}"
  }

  for position, held in slot.read(@squares) {
    if held != blank and held != word[position] {
      return "letter {position + 1} of {word} crosses the {Char(held)} of another theme entry"
    }
  }

  none
}
