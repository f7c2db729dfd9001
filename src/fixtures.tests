// What the tests of several modules start from.
import ./job { Job }
import ./model { Sample }
import ./puzzle { Puzzle }
import ./words

// Its slots are 1A, 1D, 2D and 3A: the top, the left, the right and the bottom.
pub const ring = "...\n.#.\n..."

// The same, but with four squares across.
pub const frame = "....\n.##.\n...."

// No search of a test's puzzle needs this many tries.
pub const ample_budget = 1_000_000

// Reads a puzzle from the text of its files, as the command does.
pub fn read_puzzle(grid: Str, theme: Str = "", pick: Size? = none, used: Str = "") -> Puzzle {
  var puzzle = Puzzle.parse(grid)
  puzzle.add_theme(theme, words.parse_used(used))
  puzzle.set_pick(pick)
  puzzle
}

pub fn read_job(grid: Str, theme: Str, list: Str, pick: Size? = none) -> Job {
  Job(read_puzzle(grid, theme, pick), words.parse_list(list))
}

pub fn job_of(sample: Sample) -> Job {
  read_job(sample.grid_file(), sample.theme_file(), sample.list_file(), sample.pick)
}
