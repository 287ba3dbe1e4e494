// What each cell could still hold, as far as anyone has reasoned.
import ./board { Board }
import ./numbers { Number, NumberSet }

pub type Options = List<NumberSet>

// Whether this filling hasn't been ruled out.
pub spec fn admits(options: Options, filling: [Number]) -> Bool {
  options.size == filling.size
    and every cell in 0..filling.size { options[cell].has(filling[cell]) }
}

// Whether `narrow` has ruled out all that `wide` has.
pub spec fn is_within(narrow: Options, wide: Options) -> Bool {
  narrow.size == wide.size and every cell in 0..wide.size {
    every number: Number { not narrow[cell].has(number) or wide[cell].has(number) }
  }
}

// The options before any reasoning.
pub fn opening_options(board: Board) -> Options {
  // A clue takes away its own number, and never a larger one.
  claim result.size == board.cells.size
  claim every cell in 0..result.size {
    every number: Number {
      result[cell].has(number)
        == (number < board.number_count
          and (board.cells[cell].given else number) == number
          and not board.is_forbidden(cell, number))
    }
  }

  List.filled_by(board.cells.size, cell => opening_numbers(board, cell))
}

fn opening_numbers(board: Board, cell: Int) -> NumberSet {
  require 0 <= cell < board.cells.size
  claim every number: Number {
    result.has(number)
      == (number < board.number_count
        and (board.cells[cell].given else number) == number
        and not board.is_forbidden(cell, number))
  }

  given = board.cells[cell].given
  NumberSet.matching(number => {
    number < board.number_count
      and (given else number) == number
      and not board.is_forbidden(cell, number)
  })
}
