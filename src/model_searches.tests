// Plain versions of the searches, which say which fill each finds and how many words it tries.
// Like the model that they run on, they call none of the program's code.
import ./model { Place, Sample, agree }

pub type Method = reading_order | tightest_first

// A fill has the word for every place.
pub type Ending = filled(Map<Place, Text>) | no_fill | out_of_budget

pub data Search { ending: Ending, tries: Int }

// The words that each place could still take, the most familiar first.
type Choices = Map<Place, List<Text>>

// Searches among the words that are rated `floor` or higher.
pub fn search(sample: Sample, method: Method, floor: Int, budget: Int) -> Search {
  var tries = 0
  ending = extend(sample.theme, first_choices(sample, floor), method, budget, edit tries)
  Search { ending, tries }
}

fn first_choices(sample: Sample, floor: Int) -> Choices {
  ranked = sample.ratings.keys()
    .filter(word => sample.ratings[word] >= floor and not sample.theme.values().has(word))
    .sorted_by(word => (-sample.ratings[word], word[..]))
  Map.of(model.places(sample.rows), place => {
    (place, ranked.filter(word => word.size == place.squares.size))
  })
}

// Returns a fill's ratings, without the theme and from the lowest up.
pub fn ratings(sample: Sample, fill: Map<Place, Text>) -> List<Int> {
  filler = fill.keys().filter(place => not sample.theme.has(place))
  filler.map(place => sample.ratings[fill[place]]).sorted()
}

pub data Refining { best: Map<Place, Text>, tries: Int = 0, ran_out: Bool = false }

pub fn refine(sample: Sample, polished: Map<Place, Text>, budget: Int) -> Refining {
  var refining = Refining { best: polished }
  choices = first_choices(sample, ratings(sample, polished).min() else 0)
  refining.explore(sample, sample.theme, choices, budget)
  refining
}

// Looks at the fills that have the tightest place's first word, and then at those that don't.
fn Refining.explore(
  edit self,
  sample: Sample,
  written: Map<Place, Text>,
  choices: Choices,
  budget: Int,
) {
  var left = narrowed(matching(choices, written))
  if left.any((_, words) => words.is_empty()) { return }

  hoped = ratings(sample, Map.of(left.keys(), place => (place, left[place][0])))
  to_beat = ratings(sample, @best)
  if not model.beats(hoped, to_beat) { return }

  // No place may fall from its best word to one below the first rating that would be beaten.
  var tied = 0
  while hoped[tied] == to_beat[tied] { tied += 1 }
  var affordable = copy left
  for place, words in left {
    if written.has(place) { continue }
    floor = min(to_beat[tied], sample.ratings[words[0]])
    affordable[place].retain(word => sample.ratings[word] >= floor)
  }

  if affordable != left { return @explore(sample, written, affordable, budget) }

  used = written.values()
  open = left.keys().filter(place => not written.has(place))
  place = open.min_by(each_place => left[each_place].count(word => not used.has(word))) else {
    @best = written
    return
  }

  at = left[place].find_where(word => not used.has(word)) else return
  if @tries == budget {
    @ran_out = true
    return
  }

  @tries += 1
  var longer = written
  longer[place] = left[place][at]
  @explore(sample, longer, left, budget)
  left[place].remove_range(0, at + 1)
  @explore(sample, written, left, budget)
}

fn extend(
  written: Map<Place, Text>,
  choices: Choices,
  method: Method,
  budget: Int,
  edit tries: Int,
) -> Ending {
  open = choices.keys().filter(place => not written.has(place))
  if open.is_empty() { return :filled(written) }

  var left = matching(choices, written)
  if method is :tightest_first { left = narrowed(left) }
  for each_place in open {
    left[each_place].retain(word => not written.values().has(word))
  }

  place = match method {
    :reading_order => open[0]
    :tightest_first => open.sorted_by(each_place => left[each_place].size)[0]
  }

  for word in left[place] {
    if tries == budget { return :out_of_budget }

    tries += 1
    var longer = written
    longer[place] = word
    ending = extend(longer, choices, method, budget, edit tries)
    if ending is not :no_fill { return ending }
  }

  :no_fill
}

// Keeps the words that agree with the letters that have been written.
fn matching(choices: Choices, written: Map<Place, Text>) -> Choices {
  Map.of(choices.keys(), place => {
    words: List<Text> = if written.get(place) is some(word) { [word] } else { choices[place] }
    (place, words.filter(word => written.all((other, held) => agree(place, word, other, held))))
  })
}

// Drops each word that has no partner in a place that crosses it, until there are none to drop.
fn narrowed(choices: Choices) -> Choices {
  fewer = Map.of(choices.keys(), place => {
    kept = choices[place].filter(word => choices.all((other, partners) => {
      not place.crosses(other) or partners.any(partner => agree(place, word, other, partner))
    }))

    (place, kept)
  })

  if fewer == choices { fewer } else { narrowed(fewer) }
}
