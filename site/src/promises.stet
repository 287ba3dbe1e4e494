// Draws a hint's promises as groups of the player's own.
import ./board { Board }
import ./deduction { Promise }
import ./sheet { Group, Sheet }
import ./trouble { fate_of }

// Each is drawn over all its homes, as "Mark the 2" draws it, and not just those that the hint's
// earlier steps have left.
pub fn draw_promises(board: Board, promises: [Promise], edit sheet: Sheet) {
  written = sheet.written(board)
  for promise in promises {
    area = board.clues[promise.clue].area
    :open(homes) = fate_of(board, written, area, promise.number) else continue
    if homes.size > 1 {
      sheet.groups.push_unique(Group { number: promise.number, cells: homes })
    }
  }
}
