// What cells and clues are called, for those who can't see the board.
import ./board { Board, Clue }
import ./hex { Direction }
import ./sheet { Sheet }

pub fn describe_cell(board: Board, sheet: Sheet, cell: Int) -> Text {
  entry = sheet.entries[cell]
  marks = entry.pencil.list().map(number => "{number}")
  contents = if board.cells[cell].given is some(number) {
    "given {number}"
  } else if entry.ink is some(number) {
    "{number}"
  } else if marks.is_empty() {
    "empty"
  } else {
    "penciled {marks.join(" ")}"
  }

  "{cell_name(board, cell)}: {contents}"
}

pub fn cell_name(board: Board, cell: Int) -> Text {
  row = board.cells[cell].place.r
  along = board.cells[..cell].count(other => other.place.r == row)
  "row {row - board.cells[0].place.r + 1}, cell {along + 1}"
}

pub fn clue_name(board: Board, clue: Clue) -> Text {
  match clue.watch {
    :ring => "Clue {clue.missing}, ring through {cell_name(board, clue.area[0])}"
    :line(direction) => {
      first = clue.area.min_by(cell => board.cells[cell].place.distance(clue.place))
        else panic("a line has no cells")
      "Clue {clue.missing}, line {heading(direction)} from {cell_name(board, first)}"
    }
  }
}

table heading(direction: Direction) -> Str {
  :right     => "right"
  :down_left => "down and left"
  :up_left   => "up and left"
}
