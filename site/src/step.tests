import ./options { opening_options }
import ./sketch { board_from }

// The row promises a 0 and a 1, and the 0 that runs down to the left keeps a 0 out of cell 0.
fn two_cells() -> Board {
  board_from(4, """
          0/
    2>  .   .
    """)
}

fn only_home(number: Number, home: Int, struck: Number) -> Step {
  Step {
    promises: [Promise { clue: 1, number, homes: [home] }],
    room: [home],
    strikes: [Strike { cell: home, number: struck }],
  }
}

fn is_accepted(step: Step) -> Bool { step.is_justified(two_cells(), opening_options(two_cells())) }

test "a clue leaves the numbers above it open" {
  expect opening_options(two_cells()).map(set => set.list()) == [[1, 3], [0, 1, 3]]
}

test "a promise with one home keeps other numbers out of it" {
  step = only_home(0, 1, 3)
  var options = opening_options(two_cells())
  expect step.advances(two_cells(), options)
  step.apply(edit options)
  expect options[1].list() == [0, 1]
  expect step.is_justified(two_cells(), options) and not step.advances(two_cells(), options)
}

test "a bad argument is refused" {
  expect not is_accepted(only_home(0, 1, 0))  // It strikes the promised number itself.
  expect not is_accepted(only_home(1, 1, 3))  // It overlooks the other home for a 1.
  expect not is_accepted(only_home(2, 1, 3))  // A 2 doesn't promise a 2.
}

test "two promises fill two cells, but one promise counted twice doesn't" {
  zero = Promise { clue: 1, number: 0, homes: [1] }
  one = Promise { clue: 1, number: 1, homes: [0, 1] }
  strikes: List<Strike> = [Strike { cell: 0, number: 3 }]
  expect is_accepted(Step { promises: [zero, one], room: [0, 1], strikes })
  expect not is_accepted(Step { promises: [one, one], room: [0, 1], strikes })
}
