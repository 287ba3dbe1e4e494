// The numbers that go in cells, sets of them, and the one idea that the puzzle is built on.

// A cell has six corners to hold pencil marks, so no board uses more than six numbers.
pub const max_numbers = 6

pub type Number = Int where 0 <= it < max_numbers

// The lowest whole number that isn't among `numbers`. This is what a clue shows.
pub fn smallest_missing(numbers: [Number]) -> Int {
  claim 0 <= result <= max_numbers and not numbers.any(number => number == result)
  claim every smaller in 0..result { numbers.has(smaller) }

  for candidate in 0..max_numbers {
    if not numbers.has(candidate) { return candidate }
  }

  max_numbers
}

// The solver asks about these millions of times, so each number is one bit.
pub data NumberSet { bits: u8 = 0 }

// The numbers from 0 up to `limit`, without `limit` itself.
pub fn NumberSet.below(limit: Int) -> NumberSet {
  require 0 <= limit <= max_numbers
  claim every number: Number { result.has(number) == (number < limit) }

  NumberSet { bits: (u8(1) << limit) - 1 }
}

pub fn NumberSet.matching(is_wanted: pure fn(Number) -> Bool) -> NumberSet {
  claim every number: Number { result.has(number) == is_wanted(number) }

  var found = NumberSet {}
  for number in 0..max_numbers {
    if is_wanted(number) { found = found.including(number) }
  }

  found
}

pub fn NumberSet.has(self, number: Number) -> Bool { (@bits >> number) & 1 == 1 }

pub fn NumberSet.is_empty(self) -> Bool {
  claim result == (every number: Number { not @has(number) })

  @bits & 0b111111 == 0
}

pub fn NumberSet.including(self, number: Number) -> NumberSet {
  claim every other: Number { result.has(other) == (@has(other) or other == number) }

  NumberSet { bits: @bits | (u8(1) << number) }
}

pub fn NumberSet.without(self, number: Number) -> NumberSet {
  claim every other: Number { result.has(other) == (@has(other) and other != number) }

  NumberSet { bits: @bits & ~(u8(1) << number) }
}

// Whether it has nothing from `limit` up, even in the bits that stand for no number.
pub fn NumberSet.is_below(self, limit: Int) -> Bool {
  require 0 <= limit <= max_numbers

  @bits >> limit == 0
}

// Whether it has this number and no other.
pub fn NumberSet.is_only(self, number: Number) -> Bool {
  claim result == (every other: Number { @has(other) == (other == number) })

  @bits & 0b111111 == u8(1) << number
}

// Its number, if it has exactly one.
pub fn NumberSet.single(self) -> Number? {
  claim every number: Number { (result == some(number)) == @is_only(number) }

  for number in 0..max_numbers {
    if @is_only(number) { return number }
  }

  none
}

pub fn NumberSet.list(self) -> List<Number> {
  claim every number: Number { result.has(number) == @has(number) }

  var numbers = List<Number>()
  for number in 0..max_numbers {
    if @has(number) { numbers.push(number) }
  }

  numbers
}
