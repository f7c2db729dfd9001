// Words, the editor's rated list of them, and those that her book has used.
import ./lines { BadLine, content_lines }

pub const top_rating = 100

// How familiar a word is, from 0 for obscure to 100 for a word that everyone knows.
pub type Rating = Int where 0 <= it <= top_rating

// A word as it goes into a grid.
pub type Word = Text where it.size > 0 and it.bytes.all(letter => letter is 'A'..='Z')

pub data RatedWord { word: Word, rating: Rating }

// Returns a word or a phrase as a grid has it, so "ice cream" becomes ICECREAM.
pub fn to_word(phrase: Str) -> Word? {
  var letters = ""
  for typed in phrase.chars {
    if not is_punctuation(typed) { letters.push_char(typed) }
  }

  Word.of(letters.upper_ascii())
}

// Reads a line that's just a word or a phrase.
pub fn parse_word(number: Int, line: Str) -> Word {
  to_word(line) else fail BadLine { number, problem: "a word must be made of the letters A to Z" }
}

// Spaces, hyphens and apostrophes, as a keyboard types them and as a word processor sets them.
fn is_punctuation(typed: Char) -> Bool {
  typed is ' ' | '\u{a0}' | '-' | '\u{2010}' | '\u{2011}' | '\'' | '‘' | '’'
}

// Reads the words that the book has used, of which there's one on each line.
pub fn parse_used(text: Str) -> Set<Word> {
  claim if succeeds {
    every word: Word {
      result.has(word) == any (_, line) in content_lines(text) { to_word(line) == word }
    }
  }

  var used = Set<Word>()
  for (number, line) in content_lines(text) { used.put(parse_word(number, line)) }
  used
}

// Reads lines such as "apple;90", and leaves out the words that are used or are rated below
// `min_rating`. The words come in the order that the searches try them: the most familiar first,
// and alphabetically among equals.
pub fn parse_list(text: Str, min_rating: Rating = 0, used: Set<Word> = Set()) -> List<RatedWord> {
  claim if succeeds {
    every listed in result { not used.has(listed.word) }
  }

  claim if succeeds {
    every listed in result {
      listed.rating >= min_rating and last_rating(content_lines(text), listed.word) == listed.rating
    }
  }

  claim if succeeds {
    every word: Word {
      if last_rating(content_lines(text), word) is some(rating)
          and rating >= min_rating
          and not used.has(word) {
        any listed in result { listed.word == word }
      }
    }
  }

  // Both searches tell words apart by their positions, so one that was here twice could be
  // repeated.
  claim if succeeds { has_each_word_once(result) }
  claim if succeeds { is_ranked(result) }

  var ratings = Map<Word, Rating>()
  lines = content_lines(text)
  for at, (number, line) in lines {
    invariant every any_word: Word { ratings.get(any_word) == last_rating(lines[..at], any_word) }

    (word, rating) = parse_line(number, line)
    ratings[word] = rating
  }

  rank(ratings, min_rating, used)
}

// The rating on the last line that has the word, if any has.
spec fn last_rating(lines: [(Int, Str)], word: Word) -> Rating? {
  (number, line) = lines.last() else return none
  if parse_line(number, line) returns parsed and parsed.0 == word {
    parsed.1
  } else {
    last_rating(lines[..lines.size - 1], word)
  }
}

spec fn has_each_word_once(list: [RatedWord]) -> Bool {
  every i in 0..list.size {
    every j in 0..i { list[i].word != list[j].word }
  }
}

// The most familiar words come first.
pub spec fn is_ranked(list: [RatedWord]) -> Bool {
  every i in 0..list.size {
    every j in 0..i { list[j].rating >= list[i].rating }
  }
}

fn rank(ratings: Map<Word, Rating>, min_rating: Rating, used: Set<Word>) -> List<RatedWord> {
  claim has_each_word_once(result) and is_ranked(result)
  claim every listed in result {
    ratings.get(listed.word) == listed.rating
      and listed.rating >= min_rating
      and not used.has(listed.word)
  }

  claim every word, rating in ratings {
    if rating >= min_rating and not used.has(word) {
      any listed in result { listed.word == word }
    }
  }

  var list = ratings.map((word, rating) => RatedWord { word, rating })
  list.retain(listed => listed.rating >= min_rating and not used.has(listed.word))
  list.sort_by(listed => (-listed.rating, listed.word[..]))
  list
}

fn parse_line(number: Int, line: Str) -> (Word, Rating) {
  (phrase, some(digits)) = line.cut(';')
    else fail BadLine { number, problem: "expected a word and a rating, as in APPLE;90" }
  word = parse_word(number, phrase.trim())
  rating = parse_rating(digits.trim())
    else fail BadLine { number, problem: "a rating must be a whole number from 0 to {top_rating}" }
  (word, rating)
}

fn parse_rating(digits: Str) -> Rating? { Rating.of(try digits.parse_digits(10)) }
