// How many of the loose words a fill has to place.
part of puzzle

pub data PickTooLarge { message: Text }

// Sets the pick, once the whole theme has been read. It's `asked`, or else all the pickable words.
// Either way, that many have to have slots. If `asked` is none, the first word that doesn't is
// reported as a bad line of the theme file.
pub fn Puzzle.set_pick(edit self, asked: Size?) {
  claim @has_grid_and_theme_of(old self)
  claim if succeeds { @pick == (asked else @pickable.size) }

  match asked {
    some(pick) => if pick > @max_pick() { fail PickTooLarge { message: @describe_shortage(pick) } }
    none => if @surplus().first() is some(word) {
      problem = "there's no free slot of {word.size.with_noun("square", "squares")} left for {word}"
      fail BadLine { number: @loose_lines[word], problem }
    }
  }

  @pick = asked else @pickable.size
}

// The two puzzles differ in nothing but their picks.
pub spec fn Puzzle.has_grid_and_theme_of(self, other: Puzzle) -> Bool {
  @width == other.width
    and @squares == other.squares
    and @slots == other.slots
    and @slots_at == other.slots_at
    and @loose == other.loose
    and @pickable == other.pickable
}

fn Puzzle.describe_shortage(self, pick: Size) -> Text {
  placeable = @max_pick().with_noun("loose word", "loose words")
  pickable = Set.of(@pickable)
  passed_over = @loose.filter(word => not pickable.has(word)).join(", ")
  reason = if passed_over.is_empty() { "" } else { " (the book has already used {passed_over})" }
  "--pick is {pick}, but only {placeable} can have a slot{reason}"
}

// Returns how many of the loose words can have a slot, going by lengths alone.
pub fn Puzzle.max_pick(self) -> Int { @pickable.size - @surplus().size }

// Gives each loose word in turn a free slot of its length, and returns those that get none.
fn Puzzle.surplus(self) -> List<Word> {
  var free_lengths = @slots.filter(slot => slot.theme is none).map(slot => slot.squares.size)
  var surplus = List<Word>()
  for word in @pickable {
    match free_lengths.find(word.size) {
      some(at) => _ = free_lengths.swap_remove(at)
      none => surplus.push(word)
    }
  }

  surplus
}
