// What the tests of several modules start from.

// Its slots are 1A, 1D, 2D and 3A: the top, the left, the right and the bottom.
pub const ring = "...\n.#.\n..."

// The same, but with four squares across.
pub const frame = "....\n.##.\n...."

// No search of a test's puzzle needs this many tries.
pub const ample_budget = 1_000_000
