// These tests call the real C code, in its sandbox.
import ./fixtures { ample_budget, job_of, read_puzzle, ring }
import ./model { Sample }
import ./model_searches

fn look_up(lexicon: Lexicon, pattern: Str) -> List<u32> { lexicon.lookup(copy pattern.bytes) }

test "a lookup finds the words that match, in the list's order" {
  lexicon = Lexicon.index(["CUT", "CATS", "DOG", "CAT", "ZZZ"])
  expect look_up(lexicon, "C.T") == [0, 3]
  expect look_up(lexicon, "...") == [0, 2, 3, 4]
  expect look_up(lexicon, "ZZZ") == [4]
  expect look_up(lexicon, each("", "..", "C.G", ".....")).is_empty()
  expect look_up(Lexicon.index([]), "...").is_empty()
}

// The first and last letters are enough to make words overlap.
table Letter | text: Str {
  a          | "A"
  z          | "Z"
}

test "a lookup agrees with a plain scan" (spellings: List<List<Letter>>, pattern: List<Letter?>) {
  listed = spellings.filter(letters => letters.size > 0)
  var expected = List<u32>()
  for id, letters in listed {
    if letters.size != pattern.size { continue }
    if every i, wanted in pattern { wanted is none or wanted == letters[i] } {
      expected.push(u32(id))
    }
  }

  lexicon = Lexicon.index(listed.map(letters => Word(letters.map(letter => letter.text).join(""))))
  expect look_up(lexicon, pattern.map(letter => letter?.text else ".").join("")) == expected
}

fn fill(grid: Str, theme: Str, listed: [Word], budget: Size) -> Answer {
  puzzle = read_puzzle(grid, theme)
  fill_in_reading_order(Lexicon.index(listed), puzzle, puzzle.squares, [], budget)
}

test "the old filler goes in reading order, and backs out of a dead end" {
  // It tries CAT COW TOP, then CAT COW TEN WIN.
  expect fill(ring, "", ["CAT", "COW", "TOP", "TEN", "WIN"], 100)
    == Answer { ending: :filled, grid: copy "CATO#EWIN".bytes, tries: 5 }
}

test "the old filler uses no word twice, not even a theme word" {
  expect fill(ring, each("", "1A TOT"), ["TOT", "TAT", "TUT"], 100).ending == :exhausted
  expect fill(ring, "1A TNT", ["TOT", "TAT", "TUT"], 100).grid == "TNTO#ATUT".bytes
}

test "the old filler tells a spent budget from a finished search" {
  listed: List<Word> = ["CAT", "COW", "TOP", "TEN", "WIN"]
  budget = each(0..5)
  expect fill(ring, "", listed, budget) is Answer { ending: :out_of_budget, tries, .. }
    and tries == budget
  expect fill(ring, "", listed, 5).ending == :filled
  expect fill(ring, "1A ZIP", listed, 0).ending == :exhausted
  expect fill("...", "1A ZIP", listed, 0).ending == :filled
}

test "the old filler agrees with the model" (seed: u64) {
  sample = Sample.from_seed(seed)
  answer = fill(
    sample.grid_file(),
    sample.theme_file(),
    sample.ratings.map((word, _) => Word(word)),
    ample_budget,
  )
  fills = sample.all_fills()
  expect answer.ending == if fills.is_empty() { :exhausted } else { :filled }
  expect fills.is_empty() or fills.has(answer.grid.utf8_lossy())
}

test "the old filler makes the same choices as a plain one that goes in reading order" {
  for seed in 0..600 {
    sample = Sample.from_seed(u64(seed))
    job = job_of(sample)
    expected = model_searches.search(sample, :reading_order, 0, 200)
    answer = fill_in_reading_order(job.lexicon, job.puzzle, job.puzzle.squares, [], 200)
    summary: Text = match answer.ending {
      :filled => job.puzzle.slots.map(slot => slot.read(answer.grid).utf8_lossy()).join(" ")
      :exhausted => "no fill"
      :out_of_budget => "out of budget"
    }

    expect (summary, answer.tries) == (expected.summary(sample), expected.tries)
  }
}
