// Picking the slot to fill next.
part of board

// How many words a search has taken back from each slot. It's kept when the search backtracks.
pub type Setbacks = List<Size>

pub fn no_setbacks(puzzle: Puzzle) -> Setbacks { List.filled(puzzle.slots.size, 0) }

// Returns the open slot that has the fewest candidates, divided by one more than its setbacks, and
// the first in reading order among equals. Without the setbacks, a corner that can't be filled
// would be left until last, and tried again for every way to fill the rest.
//
// Words that have been placed elsewhere don't count. They're left in the other slots' lists, since
// taking them out would copy those lists at every try.
pub fn Board.tightest_slot(self, setbacks: Setbacks) -> Size? {
  placed = @slots.filter_map(state => if state is :placed(id) { some(id) } else { none })
  var tightest: Size? = none, least_slack = F64.infinity()
  for index, state in @slots {
    :open(candidates) = state else continue
    ids = candidates.value
    weight = F64(1 + setbacks[index])

    // Most lists are too long to win, even if they have every placed word.
    if F64(ids.size - placed.size) / weight >= least_slack { continue }

    slack = F64(ids.size - placed.count(id => has_id(ids, id))) / weight
    if slack < least_slack { (tightest, least_slack) = (index, slack) }
  }

  tightest
}

// The lookup returns ids in rising order, and narrowing keeps that order.
fn has_id(rising: [WordId], id: WordId) -> Bool {
  rising.get(rising.partition_point(other => other < id)) == id
}
