// What to tell a player who asks for help.
import ./deduction { Deduction, is_reasoned, keeps_to_grade }
import ./finding { are_news, are_true_of }
import ./penciled { are_in_view, with_shown_steps }
import ./puzzle { Puzzle }
import ./reasoning { next_deduction }
import ./sheet { Sheet }
import ./slips { Slip, first_slip, has_no_slip, is_slip }

// A slip comes before any deduction, since reasoning on from it would lead nowhere.
pub type Hint = slip(Slip) | deduction(Deduction)

pub fn hint_for(puzzle: Puzzle, sheet: Sheet) -> Hint? {
  require sheet.fits(puzzle.board)

  // There's always a hint until the puzzle is solved, and it keeps to the grade's techniques.
  claim (result is none) == is_solved(puzzle, sheet)
  claim if result is some(:deduction(found)) {
    keeps_to_grade(found, puzzle.grade) and are_true_of(found.findings, puzzle.solution)
  }

  // A deduction's reasons hold and are in view, and it tells the player something new.
  claim if result is some(:deduction(found)) {
    is_reasoned(found, puzzle.board, sheet.written(puzzle.board))
      and are_in_view(found.options, puzzle.board, sheet)
      and are_news(found.findings, sheet.written(puzzle.board), sheet)
  }

  // Nothing that's right is called a slip, and nothing is deduced while there is one.
  claim if result is some(:slip(slip)) { is_slip(slip, puzzle, sheet) }
  claim if result is some(:deduction(_)) { has_no_slip(puzzle, sheet, []) }

  if is_solved(puzzle, sheet) { return none }
  if first_slip(puzzle, sheet, []) is some(slip) { return :slip(slip) }
  noted = with_shown_steps(puzzle.board, puzzle.grade, sheet)
  :deduction(try next_deduction(puzzle.board, puzzle.grade, puzzle.steps, noted))
}

pub fn is_solved(puzzle: Puzzle, sheet: Sheet) -> Bool {
  require sheet.entries.size == puzzle.board.cells.size

  sheet.written(puzzle.board) == puzzle.solution.map(number => some(number))
}
