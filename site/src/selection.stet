// Which cells the next number will go to, and where the keyboard is on the board.
import ./board { Board }
import ./hex { Hex }

pub type Spot = cell(Int) | clue(Int)
pub type Arrow = left | right | up | down

pub data Selection {
  cursor: Spot? = none,
  cells: List<Int> = [],
  // Whether a number has gone to these cells, which finishes a group.
  is_used: Bool = false,
  // Whether plain arrows have taken the cursor outside them.
  has_strayed: Bool = false,
}

pub fn Selection.of(spot: Spot) -> Selection {
  Selection { cursor: spot, cells: if spot is :cell(cell) { [cell] } else { [] } }
}

// Adds a cell, or takes it out if it's already there.
pub fn Selection.toggle(edit self, cell: Int) {
  if @cells.find(cell) is some(at) { @cells.remove(at) } else { @cells.push(cell) }
  (@cursor, @is_used, @has_strayed) = (:cell(cell), false, false)
}

// Moves the cursor, and adds its cell to those that are selected.
pub fn Selection.extend(edit self, spot: Spot) {
  if spot is :cell(cell) { @cells.push_unique(cell) }
  (@cursor, @is_used, @has_strayed) = (spot, false, false)
}

// Moves the cursor, and leaves the cells as they are.
pub fn Selection.move_cursor(edit self, spot: Spot) {
  @cursor = spot
  if not @is_cursor_inside() { @has_strayed = true }
}

// Moves the cursor, and picks the cell that it leaves as well as the one that it reaches.
pub fn Selection.sweep(edit self, to: Spot) {
  spec starts_afresh = old @is_used and old @has_strayed

  // Every swept cell is picked, and no other is added.
  claim @cursor == some(to) and every cell: Int {
    if is_swept(cell, old @cursor, to) {
      @cells.has(cell)
    } else {
      not @cells.has(cell) or (old @cells).has(cell)
    }
  }

  // A finished group that the cursor has left is dropped whole, and any other is kept whole.
  claim if starts_afresh {
    if old @cursor is some(:cell(_)) or to is :cell(_) {
      every cell in @cells { is_swept(cell, old @cursor, to) }
    }
  } else {
    every cell in old @cells { @cells.has(cell) }
  }

  // Between two clues there's no cell to start a group with.
  if @cursor is not some(:cell(_)) and to is :clue(_) {
    @cursor = to
    return
  }

  if @is_used and @has_strayed { @cells.clear() }
  if @cursor is some(:cell(cell)) { @cells.push_unique(cell) }
  @extend(to)
}

spec fn is_swept(cell: Int, from: Spot?, to: Spot) -> Bool {
  from == some(:cell(cell)) or to == :cell(cell)
}

// A cursor that came back before the group was finished hasn't moved away from it.
pub fn Selection.mark_used(edit self) {
  @is_used = true
  if @is_cursor_inside() { @has_strayed = false }
}

fn Selection.is_cursor_inside(self) -> Bool { @cursor is some(:cell(cell)) and @cells.has(cell) }

pub fn Selection.clue(self) -> Int? {
  if @cursor is some(:clue(clue)) and @cells.is_empty() { clue } else { none }
}

pub fn Spot.id(self) -> HtmlName {
  match self {
    :cell(cell) => "cell-{cell}"
    :clue(clue) => "clue-{clue}"
  }
}

fn Spot.place(self, board: Board) -> Hex {
  match self {
    :cell(cell) => board.cells[cell].place
    :clue(clue) => board.clues[clue].place
  }
}

// The spot that an arrow key leads to. At the edge of the board, it stays where it is.
pub fn Spot.toward(self, board: Board, arrow: Arrow) -> Spot {
  from = @place(board)
  spots = List.filled_by(board.cells.size, cell => Spot.cell(cell))
    + List.filled_by(board.clues.size, clue => Spot.clue(clue))

  ahead = spots.filter(spot => lies_toward(from, spot.place(board), arrow))
  ahead.min_by(spot => (spot.place(board).column() - aim(from, arrow)).abs()) else self
}

fn lies_toward(from: Hex, to: Hex, arrow: Arrow) -> Bool {
  match arrow {
    :left => to.r == from.r and to.q < from.q
    :right => to.r == from.r and to.q > from.q
    :up => to.r == from.r - 1
    :down => to.r == from.r + 1
  }
}

// Nothing is straight above or below a place, so those moves zigzag, and each undoes the other.
fn aim(from: Hex, arrow: Arrow) -> Int {
  if arrow is :left | :right { return from.column() }
  from.column() + if from.r.floor_mod(2) == 0 { 1 } else { -1 }
}
