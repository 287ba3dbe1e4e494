import test_tabs { open_tab }
import ./helpers {
  ask_twice, coach_says, digits, erase, expect_only_home_in_cell_8,
  expect_tight_fit_in_cells_5_and_8, open_unguided, pencil_marks, pencil_the_pair,
  write_five_numbers,
}

with test_tabs

const bud_lesson = "/?grade=bud"

test "an open hint closes when a step that outdates it is penciled, or comes back by Undo" {
  tab = open_unguided(:bud)
  write_five_numbers(tab)
  tab.click("Hint")
  pencil_the_pair(tab)
  ask_twice(tab)
  expect_only_home_in_cell_8(tab)
  tab.click("Close the hint")
  for index in [5, 6] { erase(tab, index) }

  ask_twice(tab)
  expect_tight_fit_in_cells_5_and_8(tab)
  for _ in 0..2 { tab.click("Undo") }

  expect coach_says(tab).is_empty()
  ask_twice(tab)
  expect_only_home_in_cell_8(tab)
  tab.click("Fill it in")
  expect digits(tab)[8] == '0' and pencil_marks(tab, 5) == "12" and pencil_marks(tab, 6) == "12"
}

test "a guide moves on when a step that outdates it is penciled, in its tab or another" {
  (tab, other) = (open_tab(bud_lesson), open_tab(bud_lesson))
  write_five_numbers(tab)
  expect_tight_fit_in_cells_5_and_8(tab)
  pencil_the_pair(tab)
  expect_only_home_in_cell_8(tab)
  expect_only_home_in_cell_8(other)
}
