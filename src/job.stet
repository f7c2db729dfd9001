// What every search is given, and none changes.
import ./old_module { Lexicon, OldModule }
import ./puzzle { Puzzle }
import ./words { RatedWord, is_ranked }

// `list` has the words that may be filler, and `lexicon` is the old module's index of them.
pub type Job {
  pub readonly puzzle: Puzzle,
  pub readonly list: List<RatedWord>,
  pub readonly lexicon: Lexicon,
}
  claim is_ranked(@list)

pub fn Job.new(take puzzle: Puzzle, take list: List<RatedWord>) -> Job {
  proved require is_ranked(list)
  claim identical(result.puzzle, old puzzle) and result.list == old list

  // The comparison is fair: the old filler gets every word.
  claim before OldModule.index(words) { words == (old list).map(listed => listed.word) }

  lexicon = Lexicon.index(list.map(listed => listed.word))
  Job { puzzle, list, lexicon }
}
