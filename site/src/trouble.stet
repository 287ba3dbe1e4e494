// How each promise is faring on a board that's partly filled, and which clues are broken.
import ./board { Board }
import ./numbers { Number, max_numbers }
import ./sheet { Written }

pub type Fate = kept | open(homes: List<Int>) | homeless

// How a promise that `number` is in these cells stands. Pencil marks are only guesses, so they
// never take a home away.
pub fn fate_of(board: Board, written: Written, cells: [Int], number: Number) -> Fate {
  require cells.all(cell => 0 <= cell < written.size)
  claim (result is :kept) == (any cell in cells { written[cell] == some(number) })
  claim (result is :homeless) == has_no_home(board, written, cells, number)
  claim if result is :open(homes) {
    not homes.is_empty() and homes == cells.filter(cell => is_home(board, written, cell, number))
  }

  if cells.any(cell => written[cell] == some(number)) { return :kept }
  homes = cells.filter(cell => written[cell] is none and not board.is_forbidden(cell, number))
  if homes.is_empty() { :homeless } else { :open(homes) }
}

// A number's home is an empty cell where no clue forbids it.
spec fn is_home(board: Board, written: Written, cell: Int, number: Number) -> Bool {
  (written.get(cell) else none) is none
    and every clue in board.clues { clue.missing != number or not clue.area.has(cell) }
}

// Each cell holds another number, or is empty and watched by a clue that forbids this one.
pub spec fn has_no_home(board: Board, written: Written, cells: [Int], number: Number) -> Bool {
  every cell in cells {
    match written.get(cell) else none {
      some(other) => other != number
      none => any clue in board.clues { clue.missing == number and clue.area.has(cell) }
    }
  }
}

// A clue is broken over one number, which it either promises or forbids. `cells` are to blame.
pub data Trouble { clue: Int, number: Number, cells: List<Int> }

pub fn troubles(board: Board, written: Written) -> List<Trouble> {
  require written.size == board.cells.size

  // A promised number that has no home left is always reported, with all the cells that block it.
  claim every index, clue in board.clues {
    every number in 0..clue.missing {
      if has_no_home(board, written, clue.area, number) {
        result.has(Trouble { clue: index, number, cells: clue.area })
      }
    }
  }

  // So is a forbidden number, with the cells that hold it.
  claim every index, clue in board.clues {
    every number in 0..max_numbers {
      cells = holders(written, clue.area, number)
      if number == clue.missing and not cells.is_empty() {
        result.has(Trouble { clue: index, number, cells })
      }
    }
  }

  // Even on a board that's broken, no other clue or cell gets the blame.
  claim every trouble in result { is_real(board, written, trouble) }

  // There are no false alarms: nothing is reported while the board can still be solved.
  claim every filling: List<Number> {
    if board.is_solved_by(filling) and agrees(written, filling) { result.is_empty() }
  }

  var found = List<Trouble>()
  for clue in 0..board.clues.size {
    for number in 0..max_numbers {
      if trouble_with(board, written, clue, number) is some(trouble) { found.push(trouble) }
    }
  }

  // Whatever was found is real, and a board that can be solved has no real trouble.
  prove every filling: List<Number> {
    if board.is_solved_by(filling) and agrees(written, filling) { found.is_empty() }
  } by {
    if found.first() is some(trouble) {
      solvable_boards_have_no_trouble(board, written, trouble, filling)
    }
  }

  found
}

proof fn solvable_boards_have_no_trouble(
  board: Board,
  written: Written,
  trouble: Trouble,
  filling: [Number],
) {
  require board.is_solved_by(filling), agrees(written, filling)
  claim not is_real(board, written, trouble)
}

pub spec fn is_real(board: Board, written: Written, trouble: Trouble) -> Bool {
  clue = board.clues.get(trouble.clue) else return false
  if trouble.number < clue.missing {
    return trouble.cells == clue.area and has_no_home(board, written, clue.area, trouble.number)
  }

  trouble.number == clue.missing and not trouble.cells.is_empty() and every cell in trouble.cells {
    clue.area.has(cell) and (written.get(cell) else none) == some(trouble.number)
  }
}

fn trouble_with(board: Board, written: Written, index: Int, number: Number) -> Trouble? {
  clue = board.clues[index]
  if clue.promises(number) and fate_of(board, written, clue.area, number) is :homeless {
    return Trouble { clue: index, number, cells: clue.area }
  }

  if not clue.forbids(number) { return none }
  intruders = holders(written, clue.area, number)
  if intruders.is_empty() { none } else { Trouble { clue: index, number, cells: intruders } }
}

fn holders(written: Written, cells: [Int], number: Number) -> List<Int> {
  require cells.all(cell => 0 <= cell < written.size)
  claim every cell: Int {
    result.has(cell) == (cells.has(cell) and written[cell] == some(number))
  }

  cells.filter(cell => written[cell] == some(number))
}

// Whether the filling has every number that's been written.
pub spec fn agrees(written: Written, filling: [Number]) -> Bool {
  written.size == filling.size
    and every cell in 0..written.size { (written[cell] else filling[cell]) == filling[cell] }
}
