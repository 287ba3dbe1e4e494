// What's kept in the browser between visits.
import json { Json }
import storage
import ./game
import ./level { Level, course }
import ./grades { Grade }
import ./hints
import ./puzzle { Puzzle }
import ./sheet { Sheet }

// Both collections go by a level's key.
data Saved { sheets: Map<Text, Sheet> = Map(), solved: Set<Text> = Set(), last: Level? = none }
Saved is Json

live store = storage.slot("smallest-missing-number", Saved {}, on.outside_change: game.catch_up())

pub live last_level = @store.value.last

// A tab that's frozen, or in the back/forward cache, doesn't hear what other tabs save.
task read_on_waking {
  loop {
    await Window.wait_for(["visibilitychange", "pageshow"])
    @store.read_again()
  }
}

pub fn is_solved(level: Level) -> Bool { @store.value.solved.has(level.key()) }

// Where a grade's link leads: the first of its course that's still to be solved.
pub fn next_in(grade: Grade) -> Level {
  course(grade).first_where(level => not is_solved(level)) else Level { grade }
}

pub fn sheet_for(level: Level, puzzle: Puzzle) -> Sheet { @store.value.sheet_for(level, puzzle) }

fn Saved.sheet_for(self, level: Level, puzzle: Puzzle) -> Sheet {
  if @sheets.get(level.key()) is some(sheet) and sheet.fits(puzzle.board) { return sheet }
  Sheet.blank(puzzle.board)
}

pub fn remember(level: Level) { @store.change(saved => saved.last = level) }

// Returns false, and saves nothing, if another tab has saved something other than `before`.
// A puzzle keeps its tick if it's started over.
pub fn save(level: Level, puzzle: Puzzle, before: Sheet, after: Sheet) -> Bool {
  @store.change(saved => {
    if saved.sheet_for(level, puzzle) != before { return false }
    saved.sheets[level.key()] = after
    if hints.is_solved(puzzle, after) { saved.solved.add(level.key()) }
    true
  })
}
