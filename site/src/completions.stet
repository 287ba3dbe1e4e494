// A *completion* is a solution that has all the numbers written so far. Hints reason from options
// that leave none out, so what they conclude is true of every one.
import ./board { Board }
import ./numbers { Number, NumberSet }
import ./options { Options, admits, is_within, opening_options }
import ./sheet { Written }
import ./step { Step, steps_are_sound }
import ./trouble { agrees }

pub spec fn completes(board: Board, written: Written, filling: [Number]) -> Bool {
  board.is_solved_by(filling) and agrees(written, filling)
}

pub spec fn keeps_completions(board: Board, written: Written, options: Options) -> Bool {
  every filling: List<Number> {
    not completes(board, written, filling) or admits(options, filling)
  }
}

// What each cell could hold, going by the clues and the written numbers alone.
pub fn options_beside(board: Board, written: Written) -> Options {
  require written.size == board.cells.size
  proved require every at, cell in board.cells { cell.given is none or written[at] is not none }
  claim is_within(result, opening_options(board)) and keeps_completions(board, written, result)
  claim are_open_where_empty(board, written, result)

  opening = opening_options(board)
  List.filled_by(opening.size, cell => {
    NumberSet.matching(
      number => opening[cell].has(number) and (written[cell] else number) == number
    )
  })
}

// Whether each empty cell has lost only what its clues forbid.
pub spec fn are_open_where_empty(board: Board, written: Written, options: Options) -> Bool {
  options.size == written.size and every cell, numbers in options {
    written[cell] is not none or every number: Number {
      numbers.has(number) == (number < board.number_count and not board.is_forbidden(cell, number))
    }
  }
}

// Takes out what the step strikes, which loses no completion.
pub fn narrow_by(step: Step, board: Board, written: Written, edit options: Options) {
  proved require step.is_justified(board, options), keeps_completions(board, written, options)
  claim is_within(options, old options) and keeps_completions(board, written, options)

  spec before = options
  step.apply(edit options)
  prove every filling: List<Number> {
    if completes(board, written, filling) { admits(options, filling) }
  } by {
    steps_are_sound(board, before, step, filling)
  }
}
