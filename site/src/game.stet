// The page's state. Other files read it, and change it only through the functions here.
import router
import extra/undo { History }
import ./explanation { explain }
import ./hints { Hint, hint_for }
import ./level { Level, first_level }
import ./numbers { Number }
import ./selection { Arrow, Selection, Spot }
import ./sheet { Group, Sheet }
import ./spotlight { Spotlight, trouble_spotlight }
import ./trouble { fate_of }

pub table Tool | label: Str {
  write        | "Write"
  pencil       | "Pencil"
  group        | "Group"
}

// How much of a hint shows. A guide shows all of it, and goes on to the next by itself.
pub type Help = nudge | answer | guide

live requested = Level.from_address(router.query("grade"), router.query("seed")) else first_level

pub var level = @requested
pub var puzzle = @level.puzzle()
pub var sheet = Sheet.blank(@puzzle.board)
pub var history = History<Sheet>.new()
pub var selection = Selection {}
var chosen_tool = Tool.write
pub var help = Help.guide
pub var hint = opening_hint()

// A number that's written in several cells at once can only mean that it's in one of them.
pub live tool = if @chosen_tool == :write and @selection.cells.size > 1 {
  Tool.group
} else {
  @chosen_tool
}

pub live board = @puzzle.board
pub live written = @sheet.written(@board)
pub live troubles = trouble.troubles(@board, @written)
pub live alarm = trouble_spotlight(@written, @troubles)
pub live explanation = @hint.map(shown => explain(@board, @written, shown))

pub live hint_light = match @explanation {
  some(shown) if @help == :nudge => shown.light.clues_alone()
  some(shown) => shown.light
  none => Spotlight {}
}

// The clues that watch the selected cell.
pub live watchers = if @selection.cells is [cell] {
  @board.clues_watching(cell)
} else {
  List<Int>()
}

task follow_address {
  restart on @requested

  if @requested != @level { open(@requested) }
}

// Everything changes together, so that no view sees one puzzle's marks on another's board.
fn open(chosen: Level) {
  @level = chosen
  @puzzle = chosen.puzzle()
  @sheet = Sheet.blank(@puzzle.board)
  @history.clear()
  @selection = Selection {}
  @chosen_tool = :write
  @help = :guide
  @hint = opening_hint()
}

// A lesson starts with its guide on.
fn opening_hint() -> Hint? {
  if @level.seed is none { hint_for(@puzzle, @sheet) } else { none }
}

pub fn choose_tool(tool: Tool) {
  @chosen_tool = tool
  if tool == :write and @selection.cells.last() is some(cell) {
    @selection = Selection { ..@selection, cursor: :cell(cell), cells: [cell] }
  }
}

// A press on a cell or a clue. With the Group tool, presses gather cells until a number is entered.
pub fn pick(spot: Spot, is_adding: Bool) {
  is_gathering = @chosen_tool == :group and not @selection.is_used
  if spot is :cell(cell) and (is_adding or is_gathering) {
    @selection.toggle(cell)
  } else {
    @selection = Selection.of(spot)
  }
}

pub fn drag_over(cell: Int) {
  if @selection.cursor != some(:cell(cell)) { @selection.extend(:cell(cell)) }
}

// With the Group tool, the cursor moves by itself, and Space picks the cell that it's on.
pub fn move(arrow: Arrow, is_adding: Bool) {
  spot = if @selection.cursor is some(from) { from.toward(@board, arrow) } else { Spot.cell(0) }
  if is_adding {
    @selection.extend(spot)
  } else if @chosen_tool == :group {
    @selection.cursor = spot
  } else {
    @selection = Selection.of(spot)
  }
}

pub fn pick_at_cursor() {
  if @selection.cursor is some(spot) { pick(spot, false) }
}

pub fn select_group(group: Group) { @selection = Selection { cells: group.cells, is_used: true } }
pub fn deselect() { @selection = Selection {} }

pub fn enter(number: Number) {
  if not can_enter(number) { return }
  if @selection.clue() is some(clue) { return mark_promise(clue, number) }
  cells = @selection.cells
  @selection.is_used = true
  match @tool {
    :write => change(it => it.toggle_ink(@board, cells[0], number))
    :pencil => change(it => it.toggle_pencil(@board, cells, number))
    :group => toggle_group(Group { number, cells })
  }
}

pub fn can_enter(number: Number) -> Bool {
  if @selection.clue() is some(clue) { return @board.clues[clue].promises(number) }
  number < @board.number_count and @selection.cells.size >= if @tool == :group { 2 } else { 1 }
}

// Draws the homes of a clue's promise as a group, or if there's only one, selects it.
fn mark_promise(clue: Int, number: Number) {
  :open(homes) = fate_of(@board, @written, @board.clues[clue].area, number) else return
  if homes is [home] {
    @selection = Selection.of(:cell(home))
    @chosen_tool = :write
  } else {
    toggle_group(Group { number, cells: homes })
  }
}

pub fn toggle_group(group: Group) { change(it => it.toggle_group(group.cells, group.number)) }
pub fn erase() { change(it => it.erase(@selection.cells)) }
pub fn pencil_all() { change(it => it.pencil_all(@board)) }
pub fn start_over() { change(it => it = Sheet.blank(@board)) }

// The Hint button gives a nudge, and then the answer, but never changes the sheet.
pub fn ask_for_hint() {
  if @hint is none {
    @hint = hint_for(@puzzle, @sheet)
    @help = :nudge
  } else if @help == :nudge {
    @help = :answer
  }
}

pub fn follow_hint() {
  shown = @hint else return
  if @help == :nudge { return ask_for_hint() }
  change(it => shown.carry_out(edit it))
  finish_hint()
}

pub fn close_hint() { @hint = none }

fn finish_hint() {
  @hint = if @help == :guide { hint_for(@puzzle, @sheet) } else { none }
}

pub fn undo() {
  var earlier = @sheet
  if @history.undo(edit earlier) { show(earlier) }
}

pub fn redo() {
  var later = @sheet
  if @history.redo(edit later) { show(later) }
}

fn change(make_change: fn(edit Sheet)) {
  var changed = @sheet
  make_change(edit changed)
  if changed == @sheet { return }
  @history.record(@sheet)
  show(changed)
}

// Every change to the sheet comes through here, so a hint can't outlive what it was about.
fn show(take changed: Sheet) {
  before = replace(edit @sheet, changed)
  if @hint is some(shown) and shown.is_spent(@puzzle, before, @sheet) { finish_hint() }
}
