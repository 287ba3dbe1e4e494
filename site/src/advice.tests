import test_tabs { open_tab }
import ./helpers {
  ask_twice, coach_says, digits, draw, erase, expect_only_home_in_cell_8,
  expect_tight_fit_in_cells_5_and_8, open_unguided, outlined, pencil, pencil_marks, pencil_the_pair,
  write_five_numbers,
}

with test_tabs

const bud_lesson = "/?grade=bud"

test "an open hint closes when a step that outdates it is penciled, or comes back by Undo" {
  tab = open_unguided(:bud)
  write_five_numbers(tab)
  tab.click("Hint")
  pencil_the_pair(tab)
  ask_twice(tab)
  expect_only_home_in_cell_8(tab)
  tab.click("Close the hint")
  for index in [5, 6] { erase(tab, index) }

  ask_twice(tab)
  expect_tight_fit_in_cells_5_and_8(tab)
  for _ in 0..2 { tab.click("Undo") }

  expect coach_says(tab).is_empty()
  ask_twice(tab)
  expect_only_home_in_cell_8(tab)
  tab.click("Fill it in")
  expect digits(tab)[8] == '0' and pencil_marks(tab, 5) == "12" and pencil_marks(tab, 6) == "12"
}

test "a guide moves on when a step that outdates it is penciled, in its tab or another" {
  (tab, other) = (open_tab(bud_lesson), open_tab(bud_lesson))
  write_five_numbers(tab)
  expect_tight_fit_in_cells_5_and_8(tab)
  pencil_the_pair(tab)
  expect_only_home_in_cell_8(tab)
  expect_only_home_in_cell_8(other)
}

test "Hint points out a slip that was made under a guide, which then goes on" {
  tab = open_tab("/?grade=sprout")
  pencil(tab, 7, 2)
  expect coach_says(tab)[0] == "Last number"
  ask_twice(tab)
  expect coach_says(tab)[0] == "A slip" and outlined(tab, "target") == [7]
  tab.click("Take it out")
  expect coach_says(tab)[0] == "Last number"
}

test "half-made marks in a hint's own cell are a start on it, and not a slip" {
  tab = open_tab(bud_lesson)
  pencil(tab, 5, 1)
  tab.click("Hint")
  expect coach_says(tab)[0] == "Crossed pair"
  tab.click("Fill it in")
  expect pencil_marks(tab, 5) == "12" and pencil_marks(tab, 6) == "12"
}

// The answers in cells 0, 5, 6 and 10 are 0, 2, 1 and 2.
test "Hint points out any slip that isn't a start on the open hint, however much of that shows" {
  tab = open_tab(bud_lesson)
  presses = each(0..=2)
  if presses > 0 { tab.click("Close the hint") }
  for _ in 0..presses { tab.click("Hint") }

  (marks, group, slip) = each(
    ([(0, 1)].list(), List<Int>(), [0].list()),
    ([(5, 0)].list(), List<Int>(), [5].list()),
    ([(5, 1), (5, 0)].list(), List<Int>(), [5].list()),
    ([(5, 1), (10, 0)].list(), List<Int>(), [10].list()),
    ([(6, 2)].list(), [5, 6].list(), [5, 6].list()),
  )
  for (index, number) in marks { pencil(tab, index, number) }

  if not group.is_empty() { draw(tab, group, 0) }
  expect coach_says(tab)[0] == "Crossed pair"
  tab.click("Hint")
  expect coach_says(tab)[0] == "A slip"

  // Only a guide gives the answer away at once.
  expect outlined(tab, "target").is_empty() == (presses > 0)
  tab.click("Hint")
  expect outlined(tab, "target") == slip
}
