// Which puzzle is being played, and its address.
import json { Json }
import ./generator { Seed, grow }
import ./grades { Grade }
import ./lessons { lesson }
import ./puzzle { Puzzle }

// With no seed, it's the grade's lesson.
pub data Level { grade: Grade, seed: Seed? = none }
pub Level is Json { is_saved = true }

pub const first_level = Level { grade: :sprout }

// It's none if the address doesn't name a puzzle.
pub fn Level.from_address(grade: Str?, seed: Str?) -> Level? {
  known = try Grade.from_name(try grade)
  digits = seed else return Level { grade: known }
  Level { grade: known, seed: try Seed.of(try digits.to_int()) }
}

pub fn Level.address(self) -> Href {
  if @seed is some(seed) { "?grade={@grade.name}&seed={seed}" } else { "?grade={@grade.name}" }
}

// What its work is saved under.
pub fn Level.key(self) -> Text { "{@grade.name}-{@seed else 0}" }

pub fn Level.title(self) -> Text {
  if @seed is some(seed) { "{@grade.title} {seed}" } else { "{@grade.title} lesson" }
}

pub fn Level.puzzle(self) -> Puzzle {
  if @seed is some(seed) { grow(@grade, seed) } else { lesson(@grade) }
}

// Each grade offers its lesson and this many seeds, and any other seed can be typed in.
const course_seeds = 5

pub fn course(grade: Grade) -> List<Level> {
  List.filled_by(course_seeds + 1, seed => Level { grade, seed: Seed.of(seed) })
}

// The end of a grade's course leads to the next grade's lesson.
pub fn Level.next(self) -> Level {
  if @seed == some(course_seeds) and @grade.harder() is some(grade) { return Level { grade } }
  Level { grade: @grade, seed: Seed.of((@seed else 0) + 1) else 1 }
}
