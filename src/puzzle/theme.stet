// Reading the theme file.
part of puzzle

// Reads a theme file. A line such as "12A ice cream" is a named entry, and one such as "ice cream"
// is a loose word. No loose word is to be placed until `set_pick` has been called.
pub fn Puzzle.add_theme(edit self, text: Str, used: Set<Word> = Set()) {
  claim @width == old @width and layout.same_blacks(@squares, old @squares)
  claim if succeeds {
    @slots.count(slot => slot.theme is not none) + @loose.size
      == (old @slots).count(slot => slot.theme is not none)
        + (old @loose).size
        + content_lines(text).size
  }

  claim if succeeds and (old self).does_without(used) { @does_without(used) }
  claim if succeeds {
    every (number, line) in content_lines(text) {
      if not names_slot(line) and words.parse_word(number, line) returns word { @loose.has(word) }
    }
  }

  claim if succeeds {
    every (number, line) in content_lines(text) {
      if names_slot(line) and parse_named_entry(number, line) returns entry {
        any slot in @slots {
          slot.name().equals_no_case_ascii(entry.0) and slot.theme == entry.1
        }
      }
    }
  }

  for (number, line) in content_lines(text) {
    if names_slot(line) {
      @add_named_entry(number, line, used)
    } else {
      @add_loose_word(number, line, used)
    }
  }
}

// A used word is passed over: it's still a loose word, but it can't be picked.
fn Puzzle.add_loose_word(edit self, number: Int, line: Str, used: Set<Word>) {
  word = words.parse_word(number, line)
  if @has_in_theme(word) {
    fail BadLine { number, problem: "{word} is already in the theme" }
  }

  @loose.push(word)
  @loose_lines[word] = number
  if not used.has(word) { @pickable.push(word) }
}

fn Puzzle.add_named_entry(edit self, number: Int, line: Str, used: Set<Word>) {
  (name, word) = parse_named_entry(number, line)
  index = @slots.find_where(slot => slot.name().equals_no_case_ascii(name))
    else fail BadLine { number, problem: "the grid has no slot named {name}" }
  if @objection(@slots[index], word) is some(problem) { fail BadLine { number, problem } }

  // A named entry can't be passed over as a loose word is, since it has to stay in its slot.
  if used.has(word) {
    fail BadLine { number, problem: "the book has already used {word}" }
  }

  @place(index, word)
}

fn names_slot(line: Str) -> Bool { line.get(0) is some(first) and first.is_digit() }

fn Puzzle.has_in_theme(self, word: Word) -> Bool {
  @loose.has(word) or @slots.any(slot => slot.theme == word)
}

// Returns the slot's name and its word.
fn parse_named_entry(number: Int, line: Str) -> (Str, Word) {
  name = line.words().first() else panic("a content line isn't blank")
  word = words.to_word(line[name.size..].trim()) else {
    problem = "expected a slot and a word made of the letters A to Z, as in 1A APPLE"
    fail BadLine { number, problem }
  }

  (name, word)
}

fn Puzzle.place(edit self, index: Size, word: Word) {
  proved require index < @slots.size and @has_room(@slots[index], word) and not @loose.has(word)
  claim @loose == old @loose and @pickable == old @pickable
  claim @slots == (old @slots).with_item_at(index, Slot { ..(old @slots)[index], theme: word })
  claim @width == old @width and layout.same_blacks(@squares, old @squares)

  spec slot = @slots[index]
  proof layout.run_rises(@squares, @width, slot.direction, slot.squares)
  for position, square in @slots[index].squares {
    invariant every done in 0..position { @squares[slot.squares[done]] == word[done] }
    invariant every other, given in old @squares {
      @squares[other] == given or (given == blank and slot.squares.has(other))
    }

    @squares[square] = word[position]
  }

  @slots[index].theme = word
  proof layout.theme_keeps_layout(old @slots, old @squares, @slots, @squares, @width)
}

spec fn Puzzle.has_room(self, slot: Slot, word: Word) -> Bool {
  slot.theme is none and word.size == slot.squares.size and every position, square in slot.squares {
    square < @squares.size and (@squares[square] == blank or @squares[square] == word[position])
  }
}

// Says why a theme word can't go in a slot, or returns none if it can.
fn Puzzle.objection(self, slot: Slot, word: Word) -> Text? {
  claim if result is none { @has_room(slot, word) and not @loose.has(word) }

  if slot.theme is some(other) { return "{slot.name()} already holds {other}" }
  if @has_in_theme(word) { return "{word} is already in the theme" }
  if word.size != slot.squares.size {
    return "{slot.name()} has {slot.squares.size} squares, but {word} has {word.size.with_noun("letter", "letters")}"
  }

  for position, held in slot.read(@squares) {
    if held != blank and held != word[position] {
      return "letter {position + 1} of {word} crosses the {Char(held)} of another theme entry"
    }
  }

  none
}
