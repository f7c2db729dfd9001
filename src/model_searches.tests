// Plain versions of the searches, which say which fill each finds and how many words it tries.
// Like the model that they run on, they call none of the program's code.
import ./model { Place, Sample, agree }

pub type Method = reading_order | tightest_first

// A fill has the word for every place. `placed` is the puzzle with the loose words in its theme.
pub data Fill { placed: Sample, words: Map<Place, Text> }

pub fn Fill.ratings(self) -> List<Int> { ratings(@placed, @words) }

pub type Ending = filled(Fill) | no_fill | out_of_budget

pub data Search { ending: Ending, tries: Int }

// Returns a search's fill as its words in reading order, or else why it has none.
pub fn Search.summary(self, sample: Sample) -> Text {
  match @ending {
    :filled(fill) => model.places(sample.rows).map(place => fill.words[place]).join(" ")
    :no_fill => "no fill"
    :out_of_budget => "out of budget"
  }
}

// The words that each place could still take, the most familiar first.
type Choices = Map<Place, List<Text>>

// How many words a search has taken back from each place, if it's taken any.
type Setbacks = Map<Place, Int>

// Returns the place with the fewest unused words for its setbacks, or none if all are written.
fn tightest(written: Map<Place, Text>, left: Choices, setbacks: Setbacks) -> Place? {
  used = written.values()
  var found: Place? = none, fewest = 0, found_weight = 0
  for place, words in left {
    unused = words.count(word => not used.has(word))
    weight = 1 + (setbacks.get(place) else 0)
    if not written.has(place) and (found is none or unused * found_weight < fewest * weight) {
      (found, fewest, found_weight) = (place, unused, weight)
    }
  }

  found
}

// Searches among the words that are rated `floor` or higher.
pub fn search(sample: Sample, method: Method, floor: Int, budget: Int) -> Search {
  var setbacks: Setbacks = Map(), tries = 0
  turn = if method is :tightest_first { 10 * model.places(sample.rows).size } else { budget }
  ending = place_and_extend(sample, method, floor, turn, budget, edit setbacks, edit tries)
  Search { ending, tries }
}

// Each way to place the next loose word gets `turn` tries, and ten times more in each later round.
fn place_and_extend(
  sample: Sample,
  method: Method,
  floor: Int,
  take turn: Int,
  budget: Int,
  edit setbacks: Setbacks,
  edit tries: Int,
) -> Ending {
  if sample.pick == 0 {
    choices = first_choices(sample, floor)
    return match method {
      :reading_order => extend_in_order(sample, sample.theme, choices, budget, edit tries)
      :tightest_first =>
        extend_tightest(sample, sample.theme, choices, budget, edit setbacks, edit tries)
    }
  }

  var steps = next_steps(sample, method, floor)
  while not steps.is_empty() {
    for step in replace(edit steps, []) {
      if tries == budget { return :out_of_budget }

      tries += 1
      ending = place_and_extend(
        step,
        method,
        floor,
        budget,
        min(budget, tries + turn),
        edit setbacks,
        edit tries,
      )
      if ending is :filled(_) { return ending }
      if ending is :out_of_budget { steps.push(step) }
    }

    turn *= 10
  }

  :no_fill
}

// Returns a puzzle for each way to place one more loose word. If no place needs one, that leaves
// out the words before it.
fn next_steps(take sample: Sample, method: Method, floor: Int) -> List<Sample> {
  if method is :tightest_first {
    sample.loose.sort()
    sample.loose.sort_by(word => -word.size)
  }

  (left, filler) = choices_while_placing(sample, floor)
  homes = sample.loose.map(word => {
    free = sample.free_places(word.size)
    match method {
      :reading_order =>
        free.filter(place => sample.theme.all((other, held) => agree(place, word, other, held)))
      :tightest_first =>
        free.filter(place => left[place].has(word)).sorted_by(place => -filler[place].size)
    }
  })

  var steps = List<Sample>()
  if method is :tightest_first {
    needy = filler.keys().filter(place => not sample.theme.has(place) and filler[place].is_empty())
    if left.any((_, words) => words.is_empty()) or needy.size > sample.pick { return steps }
    if homes.count(places => not places.is_empty()) < sample.pick { return steps }
    if needy.min_by(each_place => left[each_place].size) is some(place) {
      for word in left[place] {
        var step = Sample { ..sample, pick: sample.pick - 1 }
        step.loose.retain(other => other != word)
        step.theme[place] = word
        steps.push(step)
      }

      return steps
    }
  }

  for at, word in sample.loose {
    // The old filler doesn't look ahead to see whether the later words fit.
    if homes[at..].count(places => method is :reading_order or not places.is_empty())
        < sample.pick {
      break
    }

    for place in homes[at] {
      var step = Sample { ..sample, loose: copy sample.loose[at + 1..], pick: sample.pick - 1 }
      step.theme[place] = word
      steps.push(step)
    }
  }

  steps
}

// Returns the listed and loose words that each place could take, and then just the listed ones.
fn choices_while_placing(sample: Sample, floor: Int) -> (Choices, Choices) {
  listed = first_choices(sample, floor)
  both = Map.of(listed.keys(), place => {
    (place, listed[place] + sample.loose.filter(word => word.size == place.squares.size))
  })

  left = narrowed(matching(both, sample.theme))
  filler =
    Map.of(listed.keys(), place => (place, listed[place].filter(word => left[place].has(word))))
  (left, filler)
}

fn first_choices(sample: Sample, floor: Int) -> Choices {
  ranked = sample.ratings.keys()
    .filter(word => sample.ratings[word] >= floor and not sample.theme.values().has(word))
    .sorted_by(word => (-sample.ratings[word], word[..]))
  Map.of(model.places(sample.rows), place => {
    (place, ranked.filter(word => word.size == place.squares.size))
  })
}

// Returns a fill's ratings, without the theme and from the lowest up.
fn ratings(sample: Sample, fill: Map<Place, Text>) -> List<Int> {
  filler = fill.keys().filter(place => not sample.theme.has(place))
  filler.map(place => sample.ratings[fill[place]]).sorted()
}

pub data Refining { best: Fill, setbacks: Setbacks = Map(), tries: Int = 0, ran_out: Bool = false }

pub fn refine(sample: Sample, polished: Fill, budget: Int) -> Refining {
  var refining = Refining { best: polished }
  refining.place_and_explore(sample, polished, budget)
  refining
}

fn Refining.place_and_explore(edit self, sample: Sample, polished: Fill, budget: Int) {
  floor = polished.ratings().min() else 0
  if sample.pick == 0 {
    // A search that isn't done after its round's tries starts again, with twice as many.
    var round = 20 * model.places(sample.rows).size
    loop {
      @ran_out = false
      @explore(sample, sample.theme, first_choices(sample, floor), min(budget, @tries + round))
      if not @ran_out or @tries == budget { return }
      round *= 2
    }
  }

  (_, filler) = choices_while_placing(sample, floor)
  fillable = filler.keys().filter(place => not filler[place].is_empty())
  highest = ratings(sample, Map.of(fillable, place => (place, filler[place][0])))
  var steps = next_steps(sample, :tightest_first, floor)
  steps.sort_by(step => not step.theme.all((place, word) => {
    sample.theme.has(place) or polished.placed.theme.get(place) == word
  }))

  for step in steps {
    if not model.beats(highest.last_items(@best.ratings().size), @best.ratings()) { return }
    if @tries == budget {
      @ran_out = true
      return
    }

    @tries += 1
    @place_and_explore(step, polished, budget)
    if @ran_out { return }
  }
}

// Looks at the fills that have the tightest place's first word, and then at those that don't.
fn Refining.explore(
  edit self,
  sample: Sample,
  written: Map<Place, Text>,
  choices: Choices,
  budget: Int,
) {
  var left = narrowed(matching(choices, written))
  if left.any((_, words) => words.is_empty()) { return }

  hoped = ratings(sample, Map.of(left.keys(), place => (place, left[place][0])))
  to_beat = @best.ratings()
  if not model.beats(hoped, to_beat) { return }

  // No place may fall from its best word to one below the first rating that would be beaten.
  var tied = 0
  while hoped[tied] == to_beat[tied] { tied += 1 }
  var affordable = copy left
  for place, words in left {
    if written.has(place) { continue }
    floor = min(to_beat[tied], sample.ratings[words[0]])
    affordable[place].retain(word => sample.ratings[word] >= floor)
  }

  if affordable != left { return @explore(sample, written, affordable, budget) }

  used = written.values()
  place = tightest(written, left, @setbacks) else {
    @best = Fill { placed: sample, words: written }
    return
  }

  at = left[place].find_where(word => not used.has(word)) else return
  if @tries == budget {
    @ran_out = true
    return
  }

  @tries += 1
  var longer = written
  longer[place] = left[place][at]
  @explore(sample, longer, left, budget)
  if @ran_out { return }

  @setbacks.increment(place)
  left[place].remove_range(0, at + 1)
  @explore(sample, written, left, budget)
}

fn extend_in_order(
  sample: Sample,
  written: Map<Place, Text>,
  choices: Choices,
  budget: Int,
  edit tries: Int,
) -> Ending {
  places = choices.keys()
  place = places.first_where(each_place => not written.has(each_place))
    else return :filled(Fill { placed: sample, words: written })
  for word in matching(choices, written)[place] {
    if written.values().has(word) { continue }
    if tries == budget { return :out_of_budget }

    tries += 1
    var longer = written
    longer[place] = word
    ending = extend_in_order(sample, longer, choices, budget, edit tries)
    if ending is not :no_fill { return ending }
  }

  :no_fill
}

// Looks for a fill that has the tightest place's first word, and then for one that doesn't.
fn extend_tightest(
  sample: Sample,
  written: Map<Place, Text>,
  choices: Choices,
  budget: Int,
  edit setbacks: Setbacks,
  edit tries: Int,
) -> Ending {
  var left = narrowed(matching(choices, written))
  place =
    tightest(written, left, setbacks) else return :filled(Fill { placed: sample, words: written })
  at = left[place].find_where(word => not written.values().has(word)) else return :no_fill
  if tries == budget { return :out_of_budget }

  tries += 1
  var longer = written
  longer[place] = left[place][at]
  ending = extend_tightest(sample, longer, left, budget, edit setbacks, edit tries)
  if ending is not :no_fill { return ending }

  setbacks.increment(place)
  left[place].remove_range(0, at + 1)
  extend_tightest(sample, written, left, budget, edit setbacks, edit tries)
}

// Keeps the words that agree with the letters that have been written.
fn matching(choices: Choices, written: Map<Place, Text>) -> Choices {
  Map.of(choices.keys(), place => {
    words: List<Text> = if written.get(place) is some(word) { [word] } else { choices[place] }
    (place, words.filter(word => written.all((other, held) => agree(place, word, other, held))))
  })
}

// Drops each word that has no partner in a place that crosses it, until there are none to drop.
fn narrowed(choices: Choices) -> Choices {
  fewer = Map.of(choices.keys(), place => {
    kept = choices[place].filter(word => choices.all((other, partners) => {
      not place.crosses(other) or partners.any(partner => agree(place, word, other, partner))
    }))

    (place, kept)
  })

  if fewer == choices { fewer } else { narrowed(fewer) }
}
