import test_tabs { BrowserTab, css, open_blank_tab, open_tab }
import ./helpers { beads, cell, coach_says, outlined, pencil, write }

with test_tabs

const bud_lesson = "/?grade=bud"

fn open_with_pair_by_hand() -> BrowserTab {
  tab = open_tab(bud_lesson)
  tab.click("Close the hint")
  for (index, number) in [(5, 1), (5, 2), (6, 1), (6, 2)] { pencil(tab, index, number) }

  tab
}

fn write_five_numbers(tab: BrowserTab) {
  for (index, number) in [(0, 0), (3, 0), (4, 0), (1, 1), (2, 1)] { write(tab, index, number) }
}

fn ask_twice(tab: BrowserTab) {
  for _ in 0..2 { tab.click("Hint") }
}

fn erase(tab: BrowserTab, index: Int) {
  tab.click(cell(index))
  tab.click("Erase")
}

fn expect_only_home_in_cell_8(tab: BrowserTab) {
  expect coach_says(tab) == [
    "Only home",
    "The lit clue needs a 0. What’s crossed out was ruled out by an earlier step. The 0 has just one home left.",
    "So the outlined cell must be 0.",
  ]
  expect outlined(tab, "target") == [8] and beads(tab, 0) == [8]
  expect tab.texts(css(".cross[data-cell='5']")) == ["0"]
}

fn expect_tight_fit_in_cells_5_and_8(tab: BrowserTab) {
  expect coach_says(tab)[0] == "Tight fit" and outlined(tab, "target") == [5, 8]
  expect coach_says(tab)[2] == "So each outlined cell must be 0 or 2."
}

test "a hint builds on a step that was penciled by hand, until its marks are erased" {
  tab = open_with_pair_by_hand()
  write_five_numbers(tab)
  ask_twice(tab)
  expect_only_home_in_cell_8(tab)
  tab.reload()
  expect_only_home_in_cell_8(tab)
  expect_only_home_in_cell_8(open_tab(bud_lesson))
  tab.click("Close the hint")
  for index in [5, 6] { erase(tab, index) }

  ask_twice(tab)
  expect_tight_fit_in_cells_5_and_8(tab)
}

test "a hint builds on a step that Combine penciled" {
  tab = open_tab(bud_lesson)
  for label in ["Draw the groups", "Combine", "Fill it in"] { tab.click(label) }

  write_five_numbers(tab)
  ask_twice(tab)
  expect_only_home_in_cell_8(tab)
}

test "a hint builds on a step in work that was saved before steps were" {
  (zero, one, pair) = (`{"ink":0}`, `{"ink":1}`, `{"pencil":{"bits":6}}`)
  entries = [zero, one, one, zero, zero, pair, pair, `{}`, `{}`, `{}`, `{}`].join(",")
  tab = open_blank_tab()
  tab.store(:local, "smallest-missing-number", `{"sheets":{"bud-0":{"entries":[` + entries + "]}}}")
  tab.visit(bud_lesson)
  expect_only_home_in_cell_8(tab)
}
