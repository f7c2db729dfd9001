// crossfill GRID WORDS [--theme FILE] [--used FILE] [--pick N] [--min-rating N] [--budget N]
//   [--no-table]
import cli
import io
import system
import ./comparison { Verdict }
import ./job { Job }
import ./lines { BadLine, plain_text }
import ./puzzle { PickTooLarge, Puzzle }
import ./report { ReportOptions, report }
import ./words { Rating, Word }

// Fills a crossword grid with familiar words, and compares the new search with the old one.
data Options {
  grid: cli.File,            // a row on each line, with . for white and # for black
  list: cli.File,            // rated words, on lines such as APPLE;90
  theme: cli.File?,          // theme entries, on lines such as 1A APPLE, or just APPLE for any slot
  used: cli.File?,           // words to keep out because the book has used them, one on each line
  pick: Size?,               // place just this many of the theme words that name no slot
  min_rating: Rating = 0,    // use no word that's rated lower
  budget: Size = 1_000_000,  // how many words each search may try (refining gets a tenth)
  no_table: Bool,            // leave out the table of searches
}

Options is cli.Cli {
  grid as "GRID", list as "WORDS", theme as "--theme FILE", used as "--used FILE"
}

type BadInput { message: Text }

const bad_input_code: u8 = 2
const lost_output_code: u8 = 4

table exit_code(verdict: Verdict) -> u8 {
  :filled(_, _)  => 0
  :impossible    => 1
  :out_of_budget => 3
}

// Reads a file and parses it, and names the file in any failure.
fn load<T: Owned>(file: cli.File, parse: fn(Str) -> T fails BadLine) -> T {
  text = io.read_text(file.path()) catch e { fail BadInput { message: e.unquoted() } }

  parse(plain_text(text)) catch bad { fail in_file(file, bad) }
}

fn in_file(file: cli.File, bad: BadLine) -> BadInput {
  BadInput { message: "{file.text()}, line {bad.number}: {bad.problem}" }
}

spec fn was_read(text: Str, file: cli.File) -> Bool {
  any io.read_text(path, _) returned saved {
    path == file.path() and plain_text(saved) returned text
  }
}

// The words are the used file's, or there are none if there's no such file.
spec fn were_used(used: Set<Word>, options: Options) -> Bool {
  match options.used {
    none => used.is_empty()
    some(file) => any words.parse_used(text) returned parsed {
      identical(parsed, used) and was_read(text, file)
    }
  }
}

// The puzzle is the grid file's, with the theme file's entries if there is one.
spec fn was_asked_for(puzzle: Puzzle, options: Options) -> Bool {
  any Puzzle.parse(grid) returned empty {
    was_read(grid, options.grid) and match options.theme {
      none => puzzle.has_grid_and_theme_of(empty)
      some(file) => any Puzzle.add_theme(themed, theme, _) returned _ {
        puzzle.has_grid_and_theme_of(themed) and was_read(theme, file)
      }
    }
  }
}

fn load_used(options: Options) -> Set<Word> {
  claim if succeeds { were_used(result, options) }

  file = options.used else return Set()
  load(file, text => words.parse_used(text))
}

fn load_puzzle(options: Options, used: Set<Word>) -> Puzzle {
  claim if succeeds {
    was_asked_for(result, options)
      and result.pick == (options.pick else result.pickable.size)
      and result.does_without(used)
  }

  var puzzle = load(options.grid, text => Puzzle.parse(text))
  if options.theme is some(file) { load(file, text => puzzle.add_theme(text, used)) }

  puzzle.set_pick(options.pick) catch e {
    fail match e {
      PickTooLarge(large) => BadInput { message: large.message }
      BadLine(bad) => in_file(options.theme else panic("loose words come from a theme file"), bad)
    }
  }

  puzzle
}

fn run(options: Options) -> (Text, u8) {
  claim comparison.compare.calls.size <= 1 and Puzzle.parse.calls.size <= 1
  claim before Puzzle.add_theme(empty, _, _) { Puzzle.parse returned empty }
  claim if succeeds {
    any comparison.compare(job, budget) returned compared {
      budget == options.budget
        and was_asked_for(job.puzzle, options)
        and job.puzzle.pick == (options.pick else job.puzzle.pickable.size)
        and (any words.parse_list(text, floor, used) returned parsed {
          parsed == job.list
            and floor == options.min_rating
            and was_read(text, options.list)
            and were_used(used, options)
            and job.puzzle.does_without(used)
        })
        and result.0 == report(compared, job.puzzle, ReportOptions {
          min_rating: options.min_rating,
          has_used_file: options.used is not none,
          has_table: not options.no_table,
        })
        and match compared.verdict {
          :filled(_, _) => result.1 == 0
          :impossible => result.1 == 1
          :out_of_budget => result.1 == 3
        }
    }
  }

  // No entry of the printed fill is in the used file, whether it's filler or part of the theme.
  claim words.parse_used.calls.size <= 1
  claim every comparison.compare(_, _) returned compared {
    every words.parse_used(_) returned used {
      if compared.verdict is :filled(_, refining) {
        every entry in refining.outcome.fill.entries { not used.has(entry.word) }
      }
    }
  }

  used = load_used(options)
  puzzle = load_puzzle(options, used)
  list = load(options.list, text => words.parse_list(text, options.min_rating, used))
  job = Job(puzzle, list)

  compared = comparison.compare(job, options.budget)
  output = report(compared, job.puzzle, ReportOptions {
    min_rating: options.min_rating,
    has_used_file: options.used is not none,
    has_table: not options.no_table,
  })

  (output, exit_code(compared.verdict))
}

fn main() -> u8 {
  claim run.calls.size <= 1
  claim every run(_) returned ran {
    result == lost_output_code or (io.printed() == ran.0.bytes and result == ran.1)
  }

  claim if run failed _ { result == 2 }

  // Scripts act on these codes, so nothing else may exit with them. --help quits before `run`.
  claim if result == 0 {
    any comparison.compare(_, _) returned compared { compared.verdict is :filled(_, _) }
  }

  claim if result == 1 {
    any comparison.compare(_, _) returned compared { compared.verdict is :impossible }
  }

  claim if result == 3 {
    any comparison.compare(_, _) returned compared { compared.verdict is :out_of_budget }
  }

  options = cli.read<Options>("crossfill", reject_repeats: true) catch e { return cli.report(e) }
  (output, code) = run(options) catch bad {
    return io.report(bad_input_code, "crossfill: {system.unquoted_line(bad.message)}")
  }

  io.write_stdout(output) catch e {
    return io.report(lost_output_code, "crossfill: the output is incomplete: {e}")
  }

  code
}
