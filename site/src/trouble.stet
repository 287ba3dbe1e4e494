// How each promise is faring on a board that's partly filled, and which clues are broken.
import ./board { Board }
import ./numbers { Number, max_numbers }
import ./sheet { Written }

pub type Fate = kept | open(homes: List<Int>) | homeless

// How a promise that `number` is in these cells stands. Pencil marks are only guesses, so they
// never take a home away.
pub fn fate_of(board: Board, written: Written, cells: [Int], number: Number) -> Fate {
  require cells.all(cell => 0 <= cell < written.size)
  claim (result is :kept) == (any cell in cells { written[cell] == some(number) })
  claim (result is :homeless) == has_no_home(board, written, cells, number)

  if cells.any(cell => written[cell] == some(number)) { return :kept }
  homes = cells.filter(cell => written[cell] is none and not board.is_forbidden(cell, number))
  if homes.is_empty() { :homeless } else { :open(homes) }
}

// Each cell holds another number, or is empty and watched by a clue that forbids this one.
spec fn has_no_home(board: Board, written: Written, cells: [Int], number: Number) -> Bool {
  every cell in cells {
    match written.get(cell) else none {
      some(other) => other != number
      none => any clue in board.clues { clue.missing == number and clue.area.has(cell) }
    }
  }
}

// A clue is broken over one number, which it either promises or forbids. `cells` are to blame.
pub data Trouble { clue: Int, number: Number, cells: List<Int> }

pub fn troubles(board: Board, written: Written) -> List<Trouble> {
  require written.size == board.cells.size

  // A promised number that has no home left is always reported, with all the cells that block it.
  claim every index, clue in board.clues {
    every number in 0..clue.missing {
      if has_no_home(board, written, clue.area, number) {
        result.has(Trouble { clue: index, number, cells: clue.area })
      }
    }
  }

  // There are no false alarms: nothing is reported while the board can still be solved.
  claim every filling: List<Number> {
    if board.is_solved_by(filling) and agrees(written, filling) { result.is_empty() }
  }

  var found = List<Trouble>()
  for clue in 0..board.clues.size {
    for number in 0..max_numbers {
      if trouble_with(board, written, clue, number) is some(trouble) { found.push(trouble) }
    }
  }

  found
}

fn trouble_with(board: Board, written: Written, index: Int, number: Number) -> Trouble? {
  clue = board.clues[index]
  if clue.promises(number) and fate_of(board, written, clue.area, number) is :homeless {
    return Trouble { clue: index, number, cells: clue.area }
  }

  if not clue.forbids(number) { return none }
  intruders = clue.area.filter(cell => written[cell] == some(number))
  if intruders.is_empty() { none } else { Trouble { clue: index, number, cells: intruders } }
}

// Whether the filling has every number that's been written.
pub spec fn agrees(written: Written, filling: [Number]) -> Bool {
  written.size == filling.size
    and every cell in 0..written.size { (written[cell] else filling[cell]) == filling[cell] }
}
