// The hint that's showing, if there is one.
import ./explanation { explain }
import ./game
import ./hints { Hint, hint_for }
import ./sheet { Sheet }
import ./spotlight { Spotlight }

// How much of a hint shows. A guide shows all of it, and goes on to the next by itself.
pub type Help = nudge | answer | guide

pub var help = Help.guide
pub var hint = opening_hint()

pub live explanation = @hint.map(shown => explain(game.board, game.written, shown))

pub live light = match @explanation {
  some(shown) if @help == :nudge => shown.light.clues_alone()
  some(shown) => shown.light
  none => Spotlight {}
}

// A lesson starts with its guide on.
fn opening_hint() -> Hint? {
  if game.level.seed is none { hint_for(game.puzzle, game.sheet) } else { none }
}

pub fn reset() { (@help, @hint) = (:guide, opening_hint()) }

// The Hint button gives a nudge, and then the answer, but never changes the sheet.
pub fn ask() {
  if @hint is none {
    @hint = hint_for(game.puzzle, game.sheet)
    @help = :nudge
  } else if @help == :nudge {
    @help = :answer
  }

  Window.scroll_into_view("coach")
}

pub fn follow() {
  shown = @hint else return
  if @help == :nudge { return ask() }
  game.change(it => shown.carry_out(edit it))
  move_on()
}

pub fn close() { @hint = none }

// Hears of every change to the sheet, so that a hint can't outlive what it was about.
pub fn notice_change(before: Sheet) {
  if @hint is some(shown) and shown.is_spent(game.puzzle, before, game.sheet) { move_on() }
}

fn move_on() {
  @hint = if @help == :guide { hint_for(game.puzzle, game.sheet) } else { none }
}
