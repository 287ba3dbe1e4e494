// The page's state. Other files read it, and change it only through the functions here.
import router
import extra/undo { History }
import ./level { Level, first_level }
import ./numbers { Number }
import ./selection { Arrow, Selection, Spot }
import ./sheet { Sheet }
import ./spotlight { trouble_spotlight }
import ./trouble

pub table Tool | label: Str {
  write        | "Write"
  pencil       | "Pencil"
}

live requested = Level.from_address(router.query("grade"), router.query("seed")) else first_level

pub var level = @requested
pub var puzzle = @level.puzzle()
pub var sheet = Sheet.blank(@puzzle.board)
pub var history = History<Sheet>.new()
pub var selection = Selection {}
pub var tool = Tool.write

pub live board = @puzzle.board
pub live written = @sheet.written(@board)
pub live troubles = trouble.troubles(@board, @written)
pub live alarm = trouble_spotlight(@written, @troubles)

// The clues that watch the selected cell.
pub live watchers = if @selection.cells is [cell] {
  @board.clues_watching(cell)
} else {
  List<Int>()
}

task follow_address {
  restart on @requested

  if @requested != @level { open(@requested) }
}

// Everything changes together, so that no view sees one puzzle's marks on another's board.
fn open(chosen: Level) {
  @level = chosen
  @puzzle = chosen.puzzle()
  @sheet = Sheet.blank(@puzzle.board)
  @history.clear()
  @selection = Selection {}
  @tool = :write
}

pub fn choose_tool(chosen: Tool) { @tool = chosen }

// A press on a cell or a clue.
pub fn pick(spot: Spot, is_adding: Bool) {
  if spot is :cell(cell) and is_adding {
    @selection.toggle(cell)
  } else {
    @selection = Selection.of(spot)
  }
}

pub fn drag_over(cell: Int) {
  if @selection.cursor != some(:cell(cell)) { @selection.extend(:cell(cell)) }
}

pub fn move(arrow: Arrow, is_adding: Bool) {
  spot = if @selection.cursor is some(from) { from.toward(@board, arrow) } else { Spot.cell(0) }
  if is_adding { @selection.extend(spot) } else { @selection = Selection.of(spot) }
}

pub fn deselect() { @selection = Selection {} }

pub fn enter(number: Number) {
  cells = @selection.cells
  if number >= @board.number_count or cells.is_empty() { return }
  @selection.is_used = true
  match @tool {
    :write => change(it => it.toggle_ink(@board, cells[0], number))
    :pencil => change(it => it.toggle_pencil(@board, cells, number))
  }
}

pub fn erase() { change(it => it.erase(@selection.cells)) }
pub fn pencil_all() { change(it => it.pencil_all(@board)) }
pub fn start_over() { change(it => it = Sheet.blank(@board)) }

pub fn undo() { @history.undo(edit @sheet) }
pub fn redo() { @history.redo(edit @sheet) }

fn change(make_change: fn(edit Sheet)) {
  var changed = @sheet
  make_change(edit changed)
  if changed != @sheet { @history.record(replace(edit @sheet, changed)) }
}
