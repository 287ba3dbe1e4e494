import ./sketch { board_from }

// Its cells are numbered 0 and 1, then 2 and 3, then 4 and 5.
fn flower() -> Board {
  board_from(4, """
            1/
          .   3
    0>  .   2o  .
          .   .
                2^
    """)
}

test "a clue watches its ring, or its line on both sides of a ring's clue" {
  expect flower().clues.map(clue => clue.area) == [[0, 2], [2, 3], [0, 1, 2, 3, 4, 5], [0, 5]]
}

test "a solution may repeat numbers, and may have numbers larger than a clue" {
  expect flower().is_solved_by([0, 3, 3, 1, 3, 1])
}

test "a filling that breaks any one rule isn't a solution" {
  expect not flower().is_solved_by([0, 3, 3, 1, 2, 1])  // The ring forbids a 2.
  expect not flower().is_solved_by([0, 3, 3, 1, 3, 3])  // The last line promises a 1.
  expect not flower().is_solved_by([0, 1, 3, 1, 3, 1])  // The given has changed.
  expect not flower().is_solved_by([0, 3, 3, 1, 4, 1])  // This board has no 4.
  expect not flower().is_solved_by([0, 3, 3, 1, 3])
}

test "a clue forbids its own number and no other" {
  expect [0, 1, 2, 3].map(number => flower().clues_forbidding(2, number)) == [[1], [0], [2], []]
  expect flower().clues_forbidding(0, 2) == [2, 3]
}
