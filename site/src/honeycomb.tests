import test_tabs { BrowserTab, css, wait }
import ./helpers { cell, clue, digits, listed, open_on_phone, outlined, pencil_marks }

with test_tabs

// Points here are in the window, since a finger stays where it is if the page moves.
fn middle_of(tab: BrowserTab, target: Str) -> Point {
  box = tab.bounding_box(target)
  Point { x: box.x + box.width / 2.0, y: box.y + box.height / 2.0 }
}

fn on_page(tab: BrowserTab, point: Point) -> Point {
  page = tab.bounding_box(css("html"))
  point - Point { x: page.x, y: page.y }
}

fn put_finger(tab: BrowserTab, point: Point) {
  Point { x, y } = on_page(tab, point)
  tab.finger_down(css("html"), x, y)
}

fn lift_finger_at(tab: BrowserTab, point: Point) {
  Point { x, y } = on_page(tab, point)
  tab.finger_move(css("html"), x, y)
  tab.finger_up()
}

fn slide(tab: BrowserTab, from: Point, to: Point) {
  put_finger(tab, from)
  lift_finger_at(tab, to)
}

fn scroll_to_end(tab: BrowserTab) {
  wait(1s)
  tab.scroll_by(css("html"), 0.0, 2000.0)
}

// The clue's note makes the page longer, and goes when a cell is pressed.
fn open_below_a_clue() -> BrowserTab {
  tab = open_on_phone("/?grade=honey&seed=1")
  tab.tap(clue(0))
  scroll_to_end(tab)
  tab
}

fn tap_cell_27(tab: BrowserTab) {
  middle = middle_of(tab, cell(27))
  slide(tab, middle, middle + Point { x: 1.0 })
  expect outlined(tab, "selected") == [27]
}

test "at the end of the page, a tap that moves a pixel selects its cell alone" {
  tab = open_below_a_clue()
  tap_cell_27(tab)
  tab.press("1")
  expect digits(tab)[27] == '1' and listed(tab).is_empty()
}

test "at the end of the page, a tap with the Pencil marks its cell alone" {
  tab = open_below_a_clue()
  tab.tap("Pencil")
  tap_cell_27(tab)
  tab.press("1")
  expect pencil_marks(tab, 27) == "1" and tab.count(css(".pencil")) == 1
}

test "at the end of the page, a drag selects the two cells that it was aimed at" {
  tab = open_below_a_clue()
  slide(tab, middle_of(tab, cell(26)), middle_of(tab, cell(27)))
  expect outlined(tab, "selected") == [26, 27]
}
