// The editor's old C module, which is in old/. old_module.c connects it to this port.
import ./words { Word }

// The C module's index of a word list.
pub foreign type Lexicon

// Letters and blanks, such as C.T. The C code indexes by these bytes, so nothing else may reach it.
pub type Pattern = List<u8> where it.all(square => square is 'A'..='Z' | '.')

pub port OldModule {
  Lexicon.index(words: [Word]) -> Lexicon

  // Returns the positions in the word list of the words that match, in order.
  Lexicon.lookup(self, pattern: Pattern) readonly -> List<u32>
}
