// What the page tests share. Cells and clues are numbered in reading order, from 0.
import test_tabs { BrowserTab, css, open_blank_tab, open_tab }
import ./geometry { Point }
import ./grades { Grade }

// A grade's lesson, with its guide closed.
pub fn open_unguided(grade: Grade) -> BrowserTab {
  tab = open_tab("/?grade={grade.name}")
  tab.click("Close the hint")
  tab
}

pub fn open_on_phone(address: Str, has_touch: Bool = false) -> BrowserTab {
  tab = open_blank_tab()
  if has_touch { tab.add_touch_screen() }
  tab.resize(390, 800)
  tab.visit(address)
  tab
}

pub fn cell(index: Int) -> Text { css("#cell-{index}") }

pub fn write(tab: BrowserTab, index: Int, number: Int) {
  tab.click(cell(index))
  tab.press("{number}")
}

pub fn pencil(tab: BrowserTab, index: Int, number: Int) {
  tab.press("p")
  write(tab, index, number)
  tab.press("w")
}

pub fn draw(tab: BrowserTab, cells: [Int], number: Int) {
  for key in ["escape", "g"] { tab.press(key) }

  for index in cells { tab.click(cell(index)) }

  for key in ["{number}", "w"] { tab.press(key) }
}

// What the chips of the player's groups say.
pub fn listed(tab: BrowserTab) -> List<Text> { tab.texts(css("[aria-label='Your groups'] li")) }

// The number that's drawn in each cell, with a dot for none.
pub fn digits(tab: BrowserTab) -> Text {
  List
    .filled_by(tab.count(css(".tile")), index => {
      tab.texts(css("[data-cell='{index}'] .digit")).first() else "."
    })
    .join("")
}

pub fn pencil_marks(tab: BrowserTab, index: Int) -> Text {
  tab.texts(css("[data-cell='{index}'] .pencil")).join("")
}

// The cells that have an outline of this kind.
pub fn outlined(tab: BrowserTab, kind: Str) -> List<Int> { cells_with(tab, ".outline.{kind}") }

pub fn cells_with(tab: BrowserTab, selector: Str) -> List<Int> {
  List
    .filled_by(tab.count(css(".tile")), index => index)
    .filter(index => tab.count(css("{selector}[data-cell='{index}']")) > 0)
}

// Each cell that has crosses, with the numbers that are crossed out there.
pub fn crosses(tab: BrowserTab) -> List<(Int, Text)> {
  cells_with(tab, ".cross")
    .map(index => (index, tab.texts(css(".cross[data-cell='{index}']")).join("")))
}

pub fn clue(index: Int) -> Text { css("#clue-{index}") }

// The clues whose areas are painted with a band of this kind.
pub fn painted(tab: BrowserTab, kind: Str) -> List<Int> {
  List
    .filled_by(tab.count(css(".clue")), index => index)
    .filter(index => tab.count(css(".band.{kind}[data-clue='{index}']")) > 0)
}

// The coach's heading, and then each of its paragraphs.
pub fn coach_says(tab: BrowserTab) -> List<Text> { tab.texts(css(".coach h2, .coach p")) }

// The cells that have a bead of this number.
pub fn beads(tab: BrowserTab, number: Int) -> List<Int> {
  cells_with(tab, ".bead[data-number='{number}']")
}

// The numbers in a path or a transform.
pub fn figures(tab: BrowserTab, target: Str, attribute: Str) -> List<F64> {
  text = tab.attribute(target, attribute) else panic("it has no such attribute")
  spaced = text.bytes.map(byte => if byte is '0'..='9' | '.' | '-' { byte } else { ' ' })
  spaced.utf8_lossy().split(' ').list().filter_map(word => word.to_float())
}

pub fn position(tab: BrowserTab, target: Str) -> Point {
  [x, y] = figures(tab, target, "transform") else panic("it isn't a translation")
  Point { x, y }
}

pub fn ask_twice(tab: BrowserTab) {
  for _ in 0..2 { tab.click("Hint") }
}

pub fn erase(tab: BrowserTab, index: Int) {
  tab.click(cell(index))
  tab.click("Erase")
}

// The rest are about the Bud lesson, whose first step pencils 1 and 2 in cells 5 and 6.
pub fn pencil_the_pair(tab: BrowserTab) {
  for (index, number) in [(5, 1), (5, 2), (6, 1), (6, 2)] { pencil(tab, index, number) }
}

pub fn write_five_numbers(tab: BrowserTab) {
  for (index, number) in [(0, 0), (3, 0), (4, 0), (1, 1), (2, 1)] { write(tab, index, number) }
}

pub fn expect_only_home_in_cell_8(tab: BrowserTab) {
  expect coach_says(tab) == [
    "Only home",
    "The lit clue needs a 0. What’s crossed out was ruled out by an earlier step. The 0 has just one home left.",
    "So the outlined cell must be 0.",
  ]
  expect outlined(tab, "target") == [8] and beads(tab, 0) == [8]
  expect tab.texts(css(".cross[data-cell='5']")) == ["0"]
}

pub fn expect_tight_fit_in_cells_5_and_8(tab: BrowserTab) {
  expect coach_says(tab)[0] == "Tight fit" and outlined(tab, "target") == [5, 8]
  expect coach_says(tab)[2] == "So each outlined cell must be 0 or 2."
}
