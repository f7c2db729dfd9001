// Where a grid's slots have to be, for claims. A grid is its rows one after another, and a white
// square is any that isn't black, so this suits an empty grid and a filled one alike.
part proofs/layout

import ./puzzle { Direction, Slot, black }

spec fn is_white(grid: [u8], square: Int) -> Bool {
  0 <= square < grid.size and grid[square] != black
}

// How far it is from a square to the next one.
spec fn stride(width: Int, direction: Direction) -> Int {
  if direction is :across { 1 } else { width }
}

// The square and the next one are both white, and the edge of the grid isn't between them.
spec fn is_joined(grid: [u8], width: Int, square: Int, direction: Direction) -> Bool {
  is_white(grid, square)
    and is_white(grid, square + stride(width, direction))
    and (direction is :down or not ends_row(width, square))
}

pub spec fn ends_row(width: Int, square: Int) -> Bool { width > 0 and square % width == width - 1 }

pub spec fn starts_run(grid: [u8], width: Int, square: Int, direction: Direction) -> Bool {
  is_joined(grid, width, square, direction)
    and not is_joined(grid, width, square - stride(width, direction), direction)
}

// Two or more squares are each joined to the next, and no other is joined to either end.
pub spec fn is_run(grid: [u8], width: Int, direction: Direction, run: [Size]) -> Bool {
  run.size >= 2
    and starts_run(grid, width, run[0], direction)
    and not is_joined(grid, width, run[run.size - 1], direction)
    and every i in 1..run.size {
      is_joined(grid, width, run[i - 1], direction)
        and run[i] == run[i - 1] + stride(width, direction)
    }
}

// Each slot is a run, each run has a slot, and no white square stands alone.
pub spec fn are_the_runs(slots: [Slot], grid: [u8], width: Int) -> Bool {
  opaque
  width > 0
    and (every slot in slots { is_run(grid, width, slot.direction, slot.squares) })
    and has_slots_up_to(slots, grid, width, grid.size)
    and has_neighbors_up_to(grid, width, grid.size)
}

pub spec fn has_slots_up_to(slots: [Slot], grid: [u8], width: Int, end: Int) -> Bool {
  every square in 0..end {
    has_slot_for(slots, grid, width, square, :across)
      and has_slot_for(slots, grid, width, square, :down)
  }
}

spec fn has_slot_for(
  slots: [Slot],
  grid: [u8],
  width: Int,
  square: Int,
  direction: Direction,
) -> Bool {
  if starts_run(grid, width, square, direction) {
    any slot in slots { slot.direction == direction and slot.start() == square }
  }
}

spec fn has_neighbors_up_to(grid: [u8], width: Int, end: Int) -> Bool {
  every square in 0..end {
    if is_white(grid, square) {
      has_neighbor(grid, width, square, :across) or has_neighbor(grid, width, square, :down)
    }
  }
}

spec fn has_neighbor(grid: [u8], width: Int, square: Int, direction: Direction) -> Bool {
  is_joined(grid, width, square, direction)
    or is_joined(grid, width, square - stride(width, direction), direction)
}

// The slots are in reading order, so none is there twice. The number goes up by one at each square
// that begins any.
pub spec fn are_numbered(slots: [Slot]) -> Bool {
  opaque
  (if slots.size > 0 { slots[0].number == 1 })
    and every i in 1..slots.size { follows(slots[i], slots[i - 1]) }
}

spec fn follows(slot: Slot, earlier: Slot) -> Bool {
  if slot.start() == earlier.start() {
    slot.number == earlier.number and earlier.direction is :across and slot.direction is :down
  } else {
    slot.number == earlier.number + 1 and slot.start() > earlier.start()
  }
}

pub spec fn same_blacks(grid: [u8], other: [u8]) -> Bool {
  grid.size == other.size
    and every square in 0..grid.size { (grid[square] == black) == (other[square] == black) }
}
