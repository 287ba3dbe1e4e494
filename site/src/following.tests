// What "Fill it in" does to the pencil marks that are already there.
import test_tabs { open_tab }
import ./helpers { open_unguided, pencil_marks, write }

with test_tabs

test "filling in a pair trims the pencil marks that are there" {
  tab = open_tab("/?grade=leaf")
  tab.click("Pencil all")
  expect pencil_marks(tab, 3) == "012"
  tab.click("Fill it in")
  expect pencil_marks(tab, 3) == "01"
}

test "filling in a pair completes marks that were half made" {
  tab = open_tab("/?grade=leaf")
  tab.press("p")
  write(tab, 0, 0)
  tab.click("Fill it in")
  expect pencil_marks(tab, 0) == "01" and pencil_marks(tab, 3) == "01"
}

test "filling in a pair doesn't bring back a number that the player had ruled out" {
  tab = open_unguided(:leaf)
  tab.click("Pencil all")
  tab.press("p")
  write(tab, 3, 1)
  expect pencil_marks(tab, 3) == "02"
  for label in ["Hint", "Show me", "Fill it in"] { tab.click(label) }

  expect pencil_marks(tab, 0) == "01" and pencil_marks(tab, 3) == "0"
}
