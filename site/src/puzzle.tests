import ./grades { technique_of }
import ./lessons { lesson }
import ./sketch { board_from }

test "each lesson has its known solution" {
  expect Grade.all.map(grade => lesson(grade).solution.map(n => "{n}").join("")) == [
    "00012110222",
    "10102021102",
    "01100212002",
    "10212001210",
    "02102102121",
  ]
}

test "a lesson opens with its grade's technique, and the grade before can't begin it" {
  grade = each(Grade.all)
  puzzle = lesson(grade)
  expect technique_of(puzzle.steps[0]) == some(grade.teaches)
  if grade.easier() is some(easier) { expect work_through(puzzle.board, easier).steps.is_empty() }
}

test "a board that needs a guess about a larger number isn't a puzzle" {
  // The last cell could be a 0 or a 2. A solver that took the 1 to cap the row would finish it.
  expect Puzzle.of(board_from(3, "1>  0   ."), :honey) is none
  expect Puzzle.of(board_from(2, "1>  0   ."), :sprout)?.solution == some([0, 0])
}

test "a board with no solution isn't a puzzle" {
  expect Puzzle.of(board_from(3, "3>  .   ."), :honey) is none
  expect Puzzle.of(board_from(3, "2>  0   0"), :honey) is none
  expect Puzzle.of(board_from(3, "1>  0   1"), :honey) is none
}
