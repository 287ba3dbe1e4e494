// The items that are kept in the browser, and where this version and earlier ones keep each.
//
// A tab that's busy doesn't see what others save, so it would undo their work if it wrote back more
// than its own puzzle. Each item therefore has a key to itself.
import json { Json }
import ./level { Level }
import ./sheet { Sheet }

pub const key_prefix = "smallest-missing-number/"

// A tick is there once its level has been solved.
pub type Item = last_level | sheet(Level) | tick(Level)

pub const tick_text = "true"

pub fn Item.key(self) -> Text {
  match self {
    :last_level => "{key_prefix}last"
    :sheet(level) => "{key_prefix}sheet/{level.key()}"
    :tick(level) => "{key_prefix}solved/{level.key()}"
  }
}

// Earlier versions kept every item in one of these. Both collections go by a level's key.
pub data OldSave {
  sheets: Map<Text, Sheet> = Map(),
  solved: Set<Text> = Set(),
  last: Level? = none,
}

pub OldSave is Json

// The item as this version would have saved it.
pub fn OldSave.text_of(self, item: Item) -> Text? {
  match item {
    :last_level => json.encode(try @last)
    :sheet(level) => json.encode(try @sheets.get(level.key()))
    :tick(level) => if @solved.has(level.key()) { tick_text } else { none }
  }
}
