import ./sketch { board_from }

// The row promises a 0 and a 1, and a 0 is forbidden in its first cell.
fn row() -> Board {
  board_from(4, """
          0/
    2>  .   .   .
    """)
}

expect troubles(row(), [none, none, none]).is_empty()
expect fate_of(row(), [none, none, none], [0, 1, 2], 0) == :open([1, 2])
expect fate_of(row(), [none, some(3), none], [0, 1, 2], 1) == :open([0, 2])
expect fate_of(row(), [none, some(1), none], [0, 1, 2], 1) == :kept

test "a number has no home once its cells are filled or forbidden" {
  expect troubles(row(), [none, some(1), some(3)])
    == [Trouble { clue: 1, number: 0, cells: [0, 1, 2] }]
}

test "a forbidden number blames only the cells that hold it" {
  expect troubles(row(), [none, none, some(2)]) == [Trouble { clue: 1, number: 2, cells: [2] }]
}

test "a full board has no trouble just when it's solved" {
  filling: List<Number> = [each(0..4), each(0..4), each(0..4)]
  expect troubles(row(), filling.map(number => some(number))).is_empty()
    == row().is_solved_by(filling)
}
