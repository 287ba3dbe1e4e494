import test_tabs { css, open_tab, role }
import ./keys
import ./helpers { cell, coach_says, digits, open_unguided, outlined, pencil_marks, write }

with test_tabs

const leaf_lesson = "/?grade=leaf"

test "numbers come from the keypad or the keyboard, and a given can't be changed" {
  tab = open_tab(leaf_lesson)
  tab.click(cell(0))
  tab.click(role(:button, "1"))
  write(tab, 4, 2)
  write(tab, 10, 0)
  tab.press("backspace")
  expect digits(tab) == "1...2.....2"
  expect tab.name_of(cell(4)) == "row 2, cell 3: 2"
}

test "a number that the board doesn't use, or that has nowhere to go, does nothing" {
  tab = open_tab(leaf_lesson)
  tab.press("1")
  write(tab, 0, 4)
  expect digits(tab) == "..........2" and tab.is_disabled("Undo")
}

test "holding a key writes its number once" {
  tab = open_tab(leaf_lesson)
  tab.click(cell(0))
  tab.key_down("1")
  tab.key_repeat("1")
  expect digits(tab) == "1.........2"
}

test "holding Backspace erases a number, and not the pencil marks under it" {
  tab = open_tab(leaf_lesson)
  tab.click("Pencil all")
  write(tab, 0, 1)
  tab.key_down("backspace")
  tab.key_repeat("backspace")
  expect digits(tab) == "..........2" and pencil_marks(tab, 0) == "01"
}

test "holding H gives a nudge, and not the answer" {
  tab = open_tab("/?grade=sprout&seed=1")
  tab.key_down("h")
  tab.key_repeat("h")
  expect coach_says(tab)
    == ["Last number", "Look for a cell where the lit clues forbid all but one number."]
}

test "a held key does no more than one press, unless it moves or steps through the history" {
  shortcuts = keys.commands.filter(command => command.id is not :undo | :redo)
  key = each(shortcuts.map(command => Text(command.keys)) + ["delete", "space", "0", "1"])
  tab = open_unguided(:leaf)
  tab.click("Pencil all")
  write(tab, 0, 1)
  tab.press(each("w", "p", "g"))
  tab.key_down(key)
  pressed = (tab.screen(), outlined(tab, "selected"))
  tab.key_repeat(key)
  expect (tab.screen(), outlined(tab, "selected")) == pressed
}

test "held arrows and a held Undo keep going" {
  tab = open_tab(leaf_lesson)
  for index in [0, 1, 2] { write(tab, index, 1) }

  tab.key_down("right")
  tab.key_repeat("right")
  expect outlined(tab, "selected") == [4]
  for key in ["ctrl", "z"] { tab.key_down(key) }

  tab.key_repeat("z")
  expect digits(tab) == "1.........2"
}

test "typing a seed writes nothing on the board" {
  tab = open_tab(leaf_lesson)
  tab.click(cell(0))
  tab.press_in("Seed", "1")
  expect digits(tab) == "..........2"
}

test "pencil marks hide under a number, and come back when it's erased" {
  tab = open_tab(leaf_lesson)
  tab.click("Pencil")
  write(tab, 0, 3)
  tab.press("1")
  expect pencil_marks(tab, 0) == "13" and tab.name_of(cell(0)) == "row 1, cell 1: penciled 1 3"
  tab.press("w")
  tab.press("0")
  expect pencil_marks(tab, 0) == "" and digits(tab) == "0.........2"
  tab.click("Erase")
  expect pencil_marks(tab, 0) == "13"
}

test "Pencil all leaves out only what the clues forbid, and keeps larger numbers" {
  tab = open_tab("/?grade=sprout")
  tab.click("Pencil all")
  expect [0, 3, 4, 7].map(index => pencil_marks(tab, index)) == ["0", "013", "012", "02"]
}

test "Undo and Redo step through the changes, and Undo takes back Start over" {
  tab = open_tab(leaf_lesson)
  write(tab, 0, 1)
  write(tab, 1, 0)
  tab.click("Start over")
  expect digits(tab) == "..........2"
  tab.click("Undo")
  expect digits(tab) == "10........2"
  tab.press("ctrl+z")
  expect digits(tab) == "1.........2"
  tab.click("Redo")
  expect digits(tab) == "10........2"
}

test "Undo can't bring one puzzle's marks into another" {
  tab = open_tab("/?grade=leaf&seed=1")
  write(tab, 13, 1)
  tab.click("Leaf lesson")
  tab.press("ctrl+z")
  expect digits(tab) == "..........2" and outlined(tab, "selected").is_empty()
}

test "the arrow keys move the selection, and with Shift they extend it" {
  tab = open_tab(leaf_lesson)
  for key in ["right", "right", "down"] { tab.press(key) }

  expect outlined(tab, "selected") == [3] and tab.is_focused(css("#board"))
  tab.press("shift+right")
  expect outlined(tab, "selected") == [3, 4]
  tab.press("escape")
  expect outlined(tab, "selected").is_empty()
}

test "a drag selects the cells that it crosses, and stops when it's interrupted" {
  tab = open_tab(leaf_lesson)
  tab.finger_down(cell(2), 40.0, 40.0)
  tab.finger_move(cell(3), 45.0, 50.0)
  tab.cancel_touch()
  tab.hover(cell(4))
  expect outlined(tab, "selected") == [2, 3]
  tab.drag(cell(8), cell(9))
  tab.hover(cell(0))
  expect outlined(tab, "selected") == [8, 9]
}
