// Reads and writes what's kept in the browser between visits, and hears what other tabs save.
import json
import storage
import ./game
import ./grades { Grade }
import ./hints
import ./level { Level, course }
import ./locker
import ./puzzle { Puzzle }
import ./saves { Item, OldSave, key_prefix, tick_text }
import ./sheet { Sheet }

live old_save = storage.slot("smallest-missing-number", OldSave {}, on.outside_change: reread())
live other_tabs = storage.watch(key_prefix, on.outside_change: reread())

// The old save stands in for any item that hasn't been saved since, and is never written.
fn text_of(item: Item) -> Text? {
  locker.get(item.key()) else return @old_save.value.text_of(item)
}

fn keep(item: Item, take text: Text) { locker.set(item.key(), text) }

// Only the levels of the courses show their ticks.
var ticked = read_ticks()

fn read_ticks() -> List<Level> {
  Grade.all.flat_map(grade => course(grade)).filter(level => text_of(:tick(level)) is not none)
}

fn reread() {
  @ticked = read_ticks()
  game.catch_up()
}

// A tab that's frozen, or in the back/forward cache, doesn't hear what other tabs save.
task read_on_waking {
  loop {
    await Window.wait_for(["visibilitychange", "pageshow"])
    @old_save.read_again()
    reread()
  }
}

pub fn last_level() -> Level? { json.try_decode<Level>(try text_of(:last_level)) }

pub fn remember(level: Level) { keep(:last_level, json.encode(level)) }

pub fn is_solved(level: Level) -> Bool { @ticked.has(level) }

// Where a grade's link leads: the first of its course that's still to be solved.
pub fn next_in(grade: Grade) -> Level {
  course(grade).first_where(level => not is_solved(level)) else Level { grade }
}

pub fn sheet_for(level: Level, puzzle: Puzzle) -> Sheet {
  if saved_sheet(level) is some(sheet) and sheet.fits(puzzle.board) { return sheet }
  Sheet.blank(puzzle.board)
}

fn saved_sheet(level: Level) -> Sheet? { json.try_decode<Sheet>(try text_of(:sheet(level))) }

// Returns false, and saves nothing, if another tab has saved something other than `before`.
// A puzzle keeps its tick if it's started over.
pub fn save(level: Level, puzzle: Puzzle, before: Sheet, after: Sheet) -> Bool {
  if sheet_for(level, puzzle) != before { return false }
  keep(:sheet(level), json.encode(after))
  if hints.is_solved(puzzle, after) {
    keep(:tick(level), tick_text)
    @ticked.push_unique(level)
  }

  true
}
