// The hint that's showing, or else what Combine found, if there's either.
import ./crowds { Combination }
import ./explanation { explain }
import ./following { carry_out }
import ./game
import ./hints { Hint, hint_for }
import ./promises { draw_promises }
import ./report { report_on }
import ./scrolling
import ./slips { slip_beside }
import ./spent { is_spent }
import ./spotlight { Spotlight }

// How much of a hint shows. A guide shows all of it, and goes on to the next by itself.
pub type Help = nudge | answer | guide

pub var help = Help.guide
pub var hint = opening_hint()

// The sheet as it was when the hint was given.
var asked_on = game.sheet

pub var combination: Combination? = none

pub live is_guiding = @help == :guide and @hint is not none
pub live report = @combination.map(found => report_on(found))
pub live explanation = @hint.map(shown => explain(game.board, game.written, shown))

pub live light = match @explanation {
  some(shown) if @help == :nudge => shown.light.clues_alone()
  some(shown) => shown.light
  none => @report?.light else Spotlight {}
}

pub live offers_groups =
  @help != :nudge and @hint is some(:deduction(found)) and found.promises().size >= 2

// A lesson starts with its guide on.
fn opening_hint() -> Hint? {
  if game.level.seed is none { hint_for(game.puzzle, game.sheet) } else { none }
}

pub fn reset() { give(opening_hint(), :guide) }

fn give(take next: Hint?, how_much: Help) {
  (@hint, @help, @asked_on) = (next, how_much, game.sheet)
  close_report()
}

// The Hint button gives a nudge, and then the answer, but never changes the sheet. A slip that's
// been made since the hint was given takes its place.
pub fn ask() {
  if @hint is none {
    give(hint_for(game.puzzle, game.sheet), :nudge)
  } else if @hint is some(:deduction(found))
      and slip_beside(found, game.puzzle, game.sheet) is some(slip) {
    give(:slip(slip), if @help == :guide { :guide } else { :nudge })
  } else if @help == :nudge {
    @help = :answer
  }

  scrolling.show_notes()
}

pub fn follow() {
  shown = @hint else return
  if @help == :nudge { return ask() }
  game.change(it => carry_out(shown, @asked_on, edit it))
  move_on()
}

pub fn draw_groups() {
  some(:deduction(found)) = @hint else return
  game.change(it => draw_promises(game.board, found.promises(), edit it))
  close()
}

pub fn close() { @hint = none }

pub fn combine() {
  if game.sheet.groups.is_empty() { return }
  close()
  @combination = crowds.combine(game.board, game.sheet)
  scrolling.show_report()
}

pub fn fill_in_fit() {
  some(:fit(_, findings)) = @combination else return
  game.change(it => crowds.fill_in(findings, edit it))
}

pub fn close_report() { @combination = none }

// Hears of every change to the sheet, so that no note can outlive what it was about.
pub fn notice_change() {
  close_report()
  if @hint is some(shown) and is_spent(shown, game.puzzle, @asked_on, game.sheet) { move_on() }
}

fn move_on() {
  if @help == :guide { give(hint_for(game.puzzle, game.sheet), :guide) } else { close() }
}
