// What's kept in the browser between visits.
//
// A tab that's busy doesn't see what others save, so it would undo their work if it wrote back more
// than its own puzzle. Each sheet and each tick therefore has a key to itself.
import json { Json }
import storage
import ./game
import ./level { Level, course }
import ./grades { Grade }
import ./hints
import ./locker
import ./puzzle { Puzzle }
import ./sheet { Sheet }

const prefix = "smallest-missing-number/"
const last_key = prefix + "last"

fn sheet_key(level: Level) -> Text { "{prefix}sheet/{level.key()}" }
fn tick_key(level: Level) -> Text { "{prefix}solved/{level.key()}" }

// Earlier versions kept everything under one key, which is now only read. Both collections go by a
// level's key.
data Saved { sheets: Map<Text, Sheet> = Map(), solved: Set<Text> = Set(), last: Level? = none }
Saved is Json

live old_save = storage.slot("smallest-missing-number", Saved {}, on.outside_change: catch_up())
live other_tabs = storage.watch(prefix, on.outside_change: catch_up())

// Only the levels of the courses show their ticks.
var ticked = read_ticks()

fn read_ticks() -> List<Level> {
  Grade.all
    .flat_map(grade => course(grade))
    .filter(level => locker.get(tick_key(level)) is not none)
}

fn catch_up() {
  @ticked = read_ticks()
  game.catch_up()
}

// A tab that's frozen, or in the back/forward cache, doesn't hear what other tabs save.
task read_on_waking {
  loop {
    await Window.wait_for(["visibilitychange", "pageshow"])
    @old_save.read_again()
    catch_up()
  }
}

pub fn last_level() -> Level? {
  text = locker.get(last_key) else return @old_save.value.last
  json.try_decode<Level>(text)
}

pub fn remember(level: Level) { locker.set(last_key, json.encode(level)) }

pub fn is_solved(level: Level) -> Bool {
  @ticked.has(level) or @old_save.value.solved.has(level.key())
}

// Where a grade's link leads: the first of its course that's still to be solved.
pub fn next_in(grade: Grade) -> Level {
  course(grade).first_where(level => not is_solved(level)) else Level { grade }
}

pub fn sheet_for(level: Level, puzzle: Puzzle) -> Sheet {
  if saved_sheet(level) is some(sheet) and sheet.fits(puzzle.board) { return sheet }
  Sheet.blank(puzzle.board)
}

fn saved_sheet(level: Level) -> Sheet? {
  text = locker.get(sheet_key(level)) else return @old_save.value.sheets.get(level.key())
  json.try_decode<Sheet>(text)
}

// Returns false, and saves nothing, if another tab has saved something other than `before`.
// A puzzle keeps its tick if it's started over.
pub fn save(level: Level, puzzle: Puzzle, before: Sheet, after: Sheet) -> Bool {
  if sheet_for(level, puzzle) != before { return false }
  locker.set(sheet_key(level), json.encode(after))
  if hints.is_solved(puzzle, after) {
    locker.set(tick_key(level), "true")
    @ticked.push_unique(level)
  }

  true
}
