// Draws a hint's promises as groups of the player's own.
import ./board { Board }
import ./completions { completes }
import ./numbers { Number }
import ./sheet { Group, Sheet, Written, is_kept_by }
import ./step { Promise }
import ./trouble { fate_of }

pub fn draw_promises(board: Board, promises: [Promise], edit sheet: Sheet) {
  // It takes nothing away.
  claim sheet.entries == (old sheet).entries and sheet.groups.starts_with((old sheet).groups)

  written = sheet.written(board)
  for promise in promises {
    if group_for(board, written, promise) is some(group) { sheet.groups.push_unique(group) }
  }
}

// It has all the promise's homes, as with "Mark the 2", and not just those that the hint's earlier
// steps have left.
fn group_for(board: Board, written: Written, promise: Promise) -> Group? {
  require 0 <= promise.clue < board.clues.size, board.clues[promise.clue].promises(promise.number)

  // It's true of every solution that has the numbers written so far.
  claim every filling: List<Number> {
    if result is some(group) and completes(board, written, filling) { is_kept_by(group, filling) }
  }

  area = board.clues[promise.clue].area
  :open(homes) = fate_of(board, written, area, promise.number) else return none

  // The clue's promise is kept somewhere in its area, and that can only be in a home.
  prove every filling: List<Number> {
    if completes(board, written, filling) {
      any cell in homes { filling[cell] == promise.number }
    }
  } by {
    prove any cell in area { filling[cell] == promise.number }
  }

  if homes.size > 1 { Group { number: promise.number, cells: homes } } else { none }
}
