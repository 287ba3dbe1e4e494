// What's selected and which tool is in hand, and so what a press or a number does.
import ./game
import ./numbers { Number }
import ./selection { Arrow, Selection, Spot }
import ./sheet { Group }
import ./trouble { fate_of }

pub table Tool | label: Str {
  write        | "Write"
  pencil       | "Pencil"
  group        | "Group"
}

pub var selection = Selection {}
var chosen_tool = Tool.write

// A number that's written in several cells at once can only mean that it's in one of them.
pub live tool = if @chosen_tool == :write and @selection.cells.size > 1 {
  Tool.group
} else {
  @chosen_tool
}

// The clues that watch the selected cell.
pub live watchers = if @selection.cells is [cell] {
  game.board.clues_watching(cell)
} else {
  List<Int>()
}

// The groups whose chips have the pointer and the focus.
var pointed_group: Group? = none
var focused_group: Group? = none

// The group that stands out on the board, while the player's others fade.
pub live singled_out = if @pointed_group is some(group) { some(group) } else { @focused_group }

pub fn point_at_chip(take group: Group?) { @pointed_group = group }
pub fn focus_chip(take group: Group?) { @focused_group = group }

pub fn forget_chip(group: Group) {
  if @pointed_group == some(group) { @pointed_group = none }
  if @focused_group == some(group) { @focused_group = none }
}

pub fn reset() { (@selection, @chosen_tool) = (Selection {}, :write) }

pub fn choose_tool(tool: Tool) {
  @chosen_tool = tool
  if tool == :write and @selection.cells.last() is some(cell) {
    @selection = Selection { ..@selection, cursor: :cell(cell), cells: [cell] }
  }
}

// A press on a cell or a clue. With the Group tool, presses gather cells until a number is entered.
pub fn pick(spot: Spot, is_adding: Bool) {
  is_gathering = @chosen_tool == :group and not @selection.is_used
  if spot is :cell(cell) and (is_adding or is_gathering) {
    @selection.toggle(cell)
  } else {
    @selection = Selection.of(spot)
  }
}

pub fn drag_over(cell: Int) {
  if @selection.cursor != some(:cell(cell)) { @selection.extend(:cell(cell)) }
}

// With the Group tool, the cursor moves by itself, and Space or Shift picks the cells.
pub fn move(arrow: Arrow, is_adding: Bool) {
  spot = if @selection.cursor is some(from) { from.toward(game.board, arrow) } else { Spot.cell(0) }
  if @chosen_tool == :group {
    if is_adding { @selection.sweep(spot) } else { @selection.move_cursor(spot) }
  } else if is_adding {
    @selection.extend(spot)
  } else {
    @selection = Selection.of(spot)
  }
}

pub fn pick_at_cursor() {
  if @selection.cursor is some(spot) { pick(spot, false) }
}

pub fn select_group(group: Group) { @selection = Selection { cells: group.cells, is_used: true } }
pub fn deselect() { @selection = Selection {} }

pub fn enter(number: Number) {
  if not can_enter(number) { return }
  if @selection.clue() is some(clue) { return mark_promise(clue, number) }
  cells = @selection.cells
  @selection.mark_used()
  match @tool {
    :write => game.change(it => it.toggle_ink(game.board, cells[0], number))
    :pencil => game.change(it => it.toggle_pencil(game.board, cells, number))
    :group => game.toggle_group(Group { number, cells })
  }
}

pub fn can_enter(number: Number) -> Bool {
  if @selection.clue() is some(clue) { return game.board.clues[clue].promises(number) }
  number < game.board.number_count and @selection.cells.size >= if @tool == :group { 2 } else { 1 }
}

// Draws the homes of a clue's promise as a group, or if there's only one, selects it.
fn mark_promise(clue: Int, number: Number) {
  :open(homes) = fate_of(game.board, game.written, game.board.clues[clue].area, number) else return
  if homes is [home] {
    @selection = Selection.of(:cell(home))
    @chosen_tool = :write
  } else {
    game.toggle_group(Group { number, cells: homes })
  }
}

pub fn erase() { game.change(it => it.erase(@selection.cells)) }
