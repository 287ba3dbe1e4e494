import test_tabs { BrowserTab, css, wait }
import ./helpers { cell, clue, digits, listed, open_on_phone, outlined, pencil_marks }

with test_tabs

// Points here are in the window, since a finger stays where it is if the page moves.
fn middle_of(tab: BrowserTab, target: Str) -> Point {
  box = tab.bounding_box(target)
  Point { x: box.x + box.width / 2.0, y: box.y + box.height / 2.0 }
}

fn on_page(tab: BrowserTab, point: Point) -> Point {
  page = tab.bounding_box(css("html"))
  point - Point { x: page.x, y: page.y }
}

fn put_finger(tab: BrowserTab, point: Point) {
  Point { x, y } = on_page(tab, point)
  tab.finger_down(css("html"), x, y)
}

fn lift_finger_at(tab: BrowserTab, point: Point) {
  Point { x, y } = on_page(tab, point)
  tab.finger_move(css("html"), x, y)
  tab.finger_up()
}

fn slide(tab: BrowserTab, from: Point, to: Point) {
  put_finger(tab, from)
  lift_finger_at(tab, to)
}

fn scroll_to_end(tab: BrowserTab) {
  wait(1s)
  tab.scroll_by(css("html"), 0.0, 2000.0)
}

// The clue's note makes the page longer, and goes when a cell is pressed.
fn open_below_a_clue() -> BrowserTab {
  tab = open_on_phone("/?grade=honey&seed=1", has_touch: true)
  tab.tap(clue(0))
  scroll_to_end(tab)
  tab
}

fn tap_cell_27(tab: BrowserTab) {
  middle = middle_of(tab, cell(27))
  slide(tab, middle, middle + Point { x: 1.0 })
  expect outlined(tab, "selected") == [27]
}

test "at the end of the page, a tap that moves a pixel selects its cell alone" {
  tab = open_below_a_clue()
  tap_cell_27(tab)
  tab.press("1")
  expect digits(tab)[27] == '1' and listed(tab).is_empty()
}

fn page_length(tab: BrowserTab) -> F64 { tab.bounding_box(css("html")).height }

test "the page keeps its length while a finger is down, and gives it up once that lifts" {
  tab = open_on_phone("/?grade=honey&seed=1", has_touch: true)
  short = page_length(tab)
  tab.tap(clue(0))
  long = page_length(tab)
  expect long > short
  put_finger(tab, middle_of(tab, cell(27)))
  wait(1s)
  expect outlined(tab, "selected") == [27] and page_length(tab) == long
  tab.finger_up()
  wait(1s)
  expect page_length(tab) == short
}

test "at the end of the page, a tap with the Pencil marks its cell alone" {
  tab = open_below_a_clue()
  tab.tap("Pencil")
  tap_cell_27(tab)
  tab.press("1")
  expect pencil_marks(tab, 27) == "1" and tab.count(css(".pencil")) == 1
}

test "at the end of the page, a drag selects the two cells that it was aimed at" {
  tab = open_below_a_clue()
  slide(tab, middle_of(tab, cell(26)), middle_of(tab, cell(27)))
  expect outlined(tab, "selected") == [26, 27]
}

// Each cell whose whole tile is between the window's top and the keypad, with its middle.
fn cells_in_view(tab: BrowserTab) -> List<(Int, Point)> {
  keypad = tab.bounding_box(css(".keypad"))
  var found = List<(Int, Point)>()
  for index, box in tab.bounding_boxes(css(".tile")) {
    if box.y >= 0.0 and box.y + box.height <= keypad.y {
      found.push((index, middle_of(tab, cell(index))))
    }
  }

  found
}

test "a tap selects its cell and does nothing else, whichever note it takes away" {
  set_time_limit(120s)
  address = "/?grade={each("sprout", "bud", "honey")}&seed=2"
  tab = open_on_phone(address, has_touch: true)
  keys = each("clue", "escape right shift+right")
  for is_highest in [true, false] {
    if keys == "clue" {
      tab.click(clue(0))
    } else {
      for key in keys.split(' ') { tab.press(key) }
    }

    scroll_to_end(tab)
    in_view = cells_in_view(tab)
    (index, middle) = in_view[if is_highest { 0 } else { in_view.size - 1 }]
    slide(tab, middle, middle + Point { x: if is_highest { 0.0 } else { 3.0 } })
    wait(1s)
    expect outlined(tab, "selected") == [index] and tab.address() == address
  }
}

test "a tap at a cell's edge that wobbles doesn't select the next one" {
  tab = open_on_phone("/?grade=honey&seed=1", has_touch: true)
  (from, to) = (middle_of(tab, cell(22)), middle_of(tab, cell(23)))
  edge = from + (to - from) * 0.45
  slide(tab, edge, edge + Point { x: 9.0 })
  expect outlined(tab, "selected") == [22]
}

test "a board that's scrolled under a resting finger selects nothing more" {
  tab = open_on_phone("/?grade=honey&seed=1", has_touch: true)
  middle = middle_of(tab, cell(8))
  distance = middle_of(tab, cell(27)).y - middle.y
  put_finger(tab, middle)
  tab.scroll_by(css("html"), 0.0, distance)
  lift_finger_at(tab, middle + Point { x: 1.0 })
  expect outlined(tab, "selected") == [8]
}

test "a tap on the top row doesn't land on the link above it" {
  tab = open_on_phone("/?grade=sprout&seed=2", has_touch: true)
  tab.tap(clue(0))
  scroll_to_end(tab)
  tab.tap(cell(1))
  wait(1s)
  expect tab.address() == "/?grade=sprout&seed=2" and outlined(tab, "selected") == [1]
}
