// A set of the letters A to Z, with one bit for each.
pub type Letters { bits: u32 }

Letters is Equal

pub const no_letters = Letters { bits: 0 }
pub const all_letters = Letters { bits: ((1 << 26) - 1) << 1 }

// The low five bits of A to Z are 1 to 26.
fn bit(letter: u8) -> u32 { u32(1) << (letter & 31) }

pub fn Letters.only(letter: u8) -> Letters {
  claim result.has(letter)

  Letters { bits: bit(letter) }
}

pub fn Letters.has(self, letter: u8) -> Bool { (@bits & bit(letter)) != 0 }

pub fn Letters.plus(self, letter: u8) -> Letters {
  claim result.has(letter)
  claim every other: u8 {
    if @has(other) { result.has(other) }
  }

  Letters { bits: @bits | bit(letter) }
}

test "each letter has a place of its own" {
  first = u8(each(65..=90))
  second = u8(each(65..=90))
  expect Letters.only(first).has(second) == (first == second)
  expect Letters.only(first).plus(second).has(first) and no_letters.plus(second).has(second)
  expect all_letters.has(first) and not no_letters.has(first)
}
