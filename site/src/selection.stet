// Which cells the next number will go to, and where the keyboard is on the board.
import ./board { Board }
import ./hex { Hex }

pub type Spot = cell(Int) | clue(Int)
pub type Arrow = left | right | up | down

// `is_used` is true once a number has gone to these cells.
pub data Selection { cursor: Spot? = none, cells: List<Int> = [], is_used: Bool = false }

pub fn Selection.of(spot: Spot) -> Selection {
  Selection { cursor: spot, cells: if spot is :cell(cell) { [cell] } else { [] } }
}

// Adds a cell, or takes it out if it's already there.
pub fn Selection.toggle(edit self, cell: Int) {
  if @cells.find(cell) is some(at) { @cells.remove(at) } else { @cells.push(cell) }
  (@cursor, @is_used) = (:cell(cell), false)
}

// Moves the cursor, and adds its cell to those that are selected.
pub fn Selection.extend(edit self, spot: Spot) {
  if spot is :cell(cell) { @cells.push_unique(cell) }
  (@cursor, @is_used) = (spot, false)
}

pub fn Selection.clue(self) -> Int? {
  if @cursor is some(:clue(clue)) and @cells.is_empty() { clue } else { none }
}

pub fn Spot.id(self) -> HtmlName {
  match self {
    :cell(cell) => "cell-{cell}"
    :clue(clue) => "clue-{clue}"
  }
}

fn Spot.place(self, board: Board) -> Hex {
  match self {
    :cell(cell) => board.cells[cell].place
    :clue(clue) => board.clues[clue].place
  }
}

// The spot that an arrow key leads to. At the edge of the board, it stays where it is.
pub fn Spot.toward(self, board: Board, arrow: Arrow) -> Spot {
  from = @place(board)
  spots = List.filled_by(board.cells.size, cell => Spot.cell(cell))
    + List.filled_by(board.clues.size, clue => Spot.clue(clue))

  ahead = spots.filter(spot => lies_toward(from, spot.place(board), arrow))
  ahead.min_by(spot => (spot.place(board).column() - aim(from, arrow)).abs()) else self
}

fn lies_toward(from: Hex, to: Hex, arrow: Arrow) -> Bool {
  match arrow {
    :left => to.r == from.r and to.q < from.q
    :right => to.r == from.r and to.q > from.q
    :up => to.r == from.r - 1
    :down => to.r == from.r + 1
  }
}

// Nothing is straight above or below a place, so those moves zigzag, and each undoes the other.
fn aim(from: Hex, arrow: Arrow) -> Int {
  if arrow is :left | :right { return from.column() }
  from.column() + if from.r.floor_mod(2) == 0 { 1 } else { -1 }
}
