// Everything that scrolls the page, or keeps it from scrolling.
import page

// Whether style.css puts the notes below the board, and not in a panel that scrolls.
fn are_notes_below_board() -> Bool { Window.matches_media("(max-width: 860px)") }

// Whether keypad.css keeps the keypad in front of those notes.
fn is_keypad_in_front() -> Bool {
  are_notes_below_board() and Window.matches_media("(min-height: 501px)")
}

pub fn show_notes() { Window.scroll_into_view("coach") }

pub fn show_report() {
  Window.scroll_into_view("report")
  if is_keypad_in_front() { Window.scroll_into_view("board") }
}

// Another note, a larger font or a scroll can hide part of a lesson's step. The board is brought
// in last, so that it's the one that shows if there's no room for both.
pub fn show_guided_step() {
  if not is_keypad_in_front() { return }

  // A reload first puts the page back where it was.
  _ = await Window.next_frame()
  show_notes()
  Window.scroll_into_view("board")
}

// How tall <main> stays while the board is pressed. A press can take a note away, and a page that's
// scrolled to its end would then slide down under the finger by the note's height.
pub var held_height: F64? = none

// The press hasn't been drawn yet, so this measures the page as it was before it.
pub fn hold() {
  if not are_notes_below_board() { return }
  release.stop()
  @held_height = page.rect("main")?.height
}

// A tap's click comes just after the finger lifts, and goes to whatever is under it by then.
pub action release() {
  restart if running

  await sleep(100ms)
  @held_height = none
}
