// The hint that's showing, if there is one.
import ./explanation { explain }
import ./game
import ./hints { Hint, hint_for }
import ./promises { draw_promises }
import ./spotlight { Spotlight }

// How much of a hint shows. A guide shows all of it, and goes on to the next by itself.
pub type Help = nudge | answer | guide

pub var help = Help.guide
pub var hint = opening_hint()

// The sheet as it was when the hint was given.
var asked_on = game.sheet

pub live explanation = @hint.map(shown => explain(game.board, game.written, shown))

pub live light = match @explanation {
  some(shown) if @help == :nudge => shown.light.clues_alone()
  some(shown) => shown.light
  none => Spotlight {}
}

pub live offers_groups = @help != :nudge
  and @hint is some(:deduction(found))
  and found.step.promises.size >= 2

// A lesson starts with its guide on.
fn opening_hint() -> Hint? {
  if game.level.seed is none { hint_for(game.puzzle, game.sheet) } else { none }
}

pub fn reset() { give(opening_hint(), :guide) }

fn give(take next: Hint?, how_much: Help) {
  (@hint, @help, @asked_on) = (next, how_much, game.sheet)
}

// The Hint button gives a nudge, and then the answer, but never changes the sheet.
pub fn ask() {
  if @hint is none {
    give(hint_for(game.puzzle, game.sheet), :nudge)
  } else if @help == :nudge {
    @help = :answer
  }

  Window.scroll_into_view("coach")
}

pub fn follow() {
  shown = @hint else return
  if @help == :nudge { return ask() }
  game.change(it => shown.carry_out(@asked_on, edit it))
  move_on()
}

pub fn draw_groups() {
  some(:deduction(found)) = @hint else return
  game.change(it => draw_promises(game.board, found.step.promises, edit it))
  close()
}

pub fn close() { @hint = none }

// Hears of every change to the sheet, so that a hint can't outlive what it was about.
pub fn notice_change() {
  if @hint is some(shown) and shown.is_spent(game.puzzle, @asked_on, game.sheet) { move_on() }
}

fn move_on() {
  if @help == :guide { give(hint_for(game.puzzle, game.sheet), :guide) } else { close() }
}
