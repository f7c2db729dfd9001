part of layout

// Writing in a theme word changes no run and no number.
pub proof fn theme_keeps_layout(
  before: [Slot],
  empty: [u8],
  after: [Slot],
  grid: [u8],
  width: Int,
) {
  require same_blacks(grid, empty)
  require after.size == before.size and every i, slot in after {
    slot.number == before[i].number
      and slot.direction == before[i].direction
      and slot.squares == before[i].squares
  }

  require are_the_runs(before, empty, width) and are_numbered(before)
  claim are_the_runs(after, grid, width) and are_numbered(after)

  // Without these two steps, the proof takes a long search.
  prove every i, slot in after { is_run(grid, width, slot.direction, slot.squares) } by {
    prove is_run(empty, width, before[i].direction, before[i].squares)
  }

  // The same slot still begins each run.
  prove every square in 0..grid.size {
    has_slot_for(after, grid, width, square, :across)
      and has_slot_for(after, grid, width, square, :down)
  } by {
    prove has_slot_for(before, grid, width, square, :across)
      and has_slot_for(before, grid, width, square, :down)
  }
}

// Every run is some slot's squares, from end to end, whatever letters have been written in.
pub proof fn run_has_slot(
  slots: [Slot],
  empty: [u8],
  grid: [u8],
  width: Int,
  direction: Direction,
  run: [Size],
) {
  require are_the_runs(slots, empty, width) and same_blacks(grid, empty)
  require is_run(grid, width, direction, run)
  claim any slot in slots { slot.direction == direction and slot.squares == run }

  prove is_run(empty, width, direction, run)

  if slots.first_where(slot => slot.direction == direction and slot.start() == run[0])
      is some(slot) {
    start_decides_run(empty, width, direction, run, slot.squares)
  }
}

proof fn start_decides_run(
  grid: [u8],
  width: Int,
  direction: Direction,
  run: [Size],
  other: [Size],
) {
  require is_run(grid, width, direction, run) and is_run(grid, width, direction, other)
  require run[0] == other[0]
  claim run == other
}

// No square is in a run twice.
pub proof fn run_rises(grid: [u8], width: Int, direction: Direction, run: [Size]) {
  require width > 0 and is_run(grid, width, direction, run)
  claim every later in 0..run.size {
    every earlier in 0..later { run[earlier] < run[later] }
  }
}
