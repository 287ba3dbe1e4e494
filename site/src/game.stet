// The puzzle that's open, and the player's work on it.
import router
import extra/undo { History }
import widgets/toasts
import ./advice
import ./controls
import ./level { Level, first_level }
import ./hints
import ./penciled { with_shown_steps }
import ./progress
import ./sheet { Group, Sheet }
import ./spotlight { alarm_for }
import ./trouble

live requested = Level.from_address(router.query("grade"), router.query("seed"))

pub var level = @requested else progress.last_level() else first_level
pub var puzzle = @level.puzzle()
pub var sheet = progress.sheet_for(@level, @puzzle)
pub var history = History<Sheet>.new()

pub live board = @puzzle.board
pub live written = @sheet.written(@board)
pub live is_solved = hints.is_solved(@puzzle, @sheet)
pub live troubles = trouble.troubles(@board, @written)
pub live alarm = alarm_for(@board, @written)

task follow_address {
  restart on @requested

  chosen = @requested else {
    if router.query("grade") is not none {
      toasts.show("That address doesn’t name a puzzle.", kind: :warning)
    }

    return router.replace(@level.address())
  }

  if chosen != @level { open(chosen) }
  progress.remember(chosen)
}

// Everything changes together, so that no view sees one puzzle's marks on another's board.
fn open(chosen: Level) {
  @level = chosen
  @puzzle = chosen.puzzle()
  @sheet = progress.sheet_for(chosen, @puzzle)
  @history.clear()
  controls.reset()
  advice.reset()
}

pub fn toggle_group(group: Group) { change(it => it.toggle_group(group.cells, group.number)) }
pub fn pencil_all() { change(it => it.pencil_all(@board)) }

pub fn start_over() {
  change(it => it = Sheet.blank(@board))
  advice.reset()
}

pub fn undo() {
  var earlier = @sheet
  if @history.undo(edit earlier) { show(earlier) }
}

pub fn redo() {
  var later = @sheet
  if @history.redo(edit later) { show(later) }
}

pub fn change(make_change: fn(edit Sheet)) {
  // The change may fill or erase one of a step's cells, so save it first (see penciled.stet).
  before = with_shown_steps(@board, @puzzle.grade, @sheet)
  var changed = before
  make_change(edit changed)
  if changed == before { return }
  @history.record(@sheet)
  show(changed)
}

// Saving comes first, since that's when a tab may learn that its sheet is out of date. The change
// was then made to the wrong sheet, so it gives way to the other tab's work.
fn show(take changed: Sheet) {
  if not progress.save(@level, @puzzle, @sheet, changed) { return catch_up() }
  @sheet = changed
  advice.notice_change()
  if @is_solved { controls.reset() }
}

// Takes in another tab's work on this puzzle. The history goes, or Undo would erase that work.
pub fn catch_up() {
  saved = progress.sheet_for(@level, @puzzle)
  if saved == @sheet { return }
  @history.clear()
  @sheet = saved
  advice.notice_change()
}
