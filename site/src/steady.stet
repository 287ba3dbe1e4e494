// Keeps the page from jumping under a finger. A press on the board can take a note away, and a page
// that's scrolled to its end would then slide down by the note's height.
import page

// The screens on which style.css puts the notes below the board, and not in a panel that scrolls.
const notes_below_board = "(max-width: 860px)"

// How tall <main> stays while the board is pressed.
pub var height: F64? = none

// The press hasn't been drawn yet, so this measures the page as it was before it.
pub fn hold() {
  if not Window.matches_media(notes_below_board) { return }
  release.stop()
  @height = page.rect("main")?.height
}

// A tap's click comes just after the finger lifts, and goes to whatever is under it by then.
pub action release() {
  restart if running

  await sleep(100ms)
  @height = none
}
