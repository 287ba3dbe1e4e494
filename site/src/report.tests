import test_tabs { BrowserTab, css, open_tab }
import ./helpers {
  ask_twice, beads, cell, coach_says, digits, draw, listed, open_unguided, outlined, pencil,
  pencil_marks, write,
}

with test_tabs

const nothing_new: List<Text> = ["Nothing new", "Combine finds nothing new in your groups."]

fn open_with_hints_groups(grade: Str) -> BrowserTab {
  tab = open_tab("/?grade={grade}")
  tab.click("Draw the groups")
  tab
}

fn combined(tab: BrowserTab) -> List<Text> {
  tab.click("Combine")
  coach_says(tab)
}

fn is_anything_red(tab: BrowserTab) -> Bool {
  tab.count(css(".broken, .trouble, .blocking, .alarm, [aria-invalid=true]")) > 0
}

test "a pair of groups fits, and is filled in as one step of Undo" {
  tab = open_with_hints_groups("bud")
  expect combined(tab) == [
    "Your groups fit",
    "You need a 2 and a 1. That’s 2 groups in 2 cells, and no cell can keep two. Each cell has to keep one that runs through it.",
    "If your marks are right, each outlined cell must be 1 or 2.",
  ]
  expect outlined(tab, "target") == [5, 6]
  tab.click("Fill it in")
  expect pencil_marks(tab, 5) == "12" and pencil_marks(tab, 6) == "12"
  expect coach_says(tab).is_empty() and outlined(tab, "target").is_empty()
  expect combined(tab) == nothing_new and tab.count(css(".thread")) == 2
  tab.click("Undo")
  expect tab.count(css(".pencil")) == 0 and listed(tab).size == 2
  tab.click("Undo")
  expect listed(tab).is_empty()
}

test "pencil marks squeeze a group down to one cell, and then to a clash" {
  tab = open_with_hints_groups("bud")
  for label in ["Combine", "Fill it in"] { tab.click(label) }

  draw(tab, [4, 5, 6], 0)
  expect listed(tab)[2] == "0 in 1 cell" and beads(tab, 0) == [4]
  expect combined(tab) == [
    "Your groups fit",
    "You need a 0. That’s 1 group in 1 cell, since no other is open to it.",
    "If your marks are right, the outlined cell must be 0.",
  ]
  expect outlined(tab, "target") == [4] and tab.texts(css(".bead")) == ["0"]
  pencil(tab, 4, 2)
  expect coach_says(tab).is_empty() and listed(tab)[2] == "0 is penciled out"
  expect not is_anything_red(tab)
  expect combined(tab) == [
    "Your groups clash",
    "You need a 0. That’s 1 group in 0 cells, since none of the outlined cells is open to it.",
    "So something you’ve entered is wrong.",
  ]
  expect outlined(tab, "target") == [4, 5, 6] and not is_anything_red(tab)
  pencil(tab, 4, 0)
  expect listed(tab)[2] == "0 in 1 cell"
}

test "a clash comes before a smaller fit, and Hint closes it" {
  tab = open_unguided(:bud)
  for number in [2, 1, 0] { draw(tab, [5, 6], number) }

  expect combined(tab) == [
    "Your groups clash",
    "You need a 2, a 1 and a 0. That’s 3 groups in 2 cells, and no cell can keep two.",
    "So something you’ve entered is wrong.",
  ]
  expect outlined(tab, "target") == [5, 6]
  expect not tab.is_visible("Fill it in") and not is_anything_red(tab)
  ask_twice(tab)
  expect coach_says(tab) == ["A slip", "None of the outlined cells holds a 0."]
}

test "a loop of four groups fits, and no three of them do" {
  tab = open_with_hints_groups("bloom")
  for nth, cells in [[2, 5], [6, 8], [5, 8], [2, 6]] {
    tab.click(css(".chip:nth-child({nth + 1}) button:first-child"))
    expect outlined(tab, "selected") == cells
  }

  expect listed(tab) == ["2 in 2 cells", "2 in 2 cells", "0 in 2 cells", "0 in 2 cells"]
  tab.press("escape")
  expect combined(tab)[2] == "If your marks are right, each outlined cell must be 0 or 2."
  expect outlined(tab, "target") == [2, 5, 6, 8]
  tab.click(css(".chip:nth-child({each(1..=4)}) button:last-child"))
  expect combined(tab) == nothing_new
}

test "a fit with a shared cell narrows only that one" {
  tab = open_unguided(:honey)
  draw(tab, [2, 5], 1)
  ask_twice(tab)
  tab.click("Draw the groups")
  for nth, cells in [[2, 5], [5, 6], [2, 6]] {
    tab.click(css(".chip:nth-child({nth + 1}) button:first-child"))
    expect outlined(tab, "selected") == cells
  }

  tab.press("escape")
  expect combined(tab) == [
    "Your groups fit",
    "You need a 1, a 0 and a 0. That’s 3 groups in 3 cells, and only the outlined cell can keep two. Any other number there would leave too few cells for them.",
    "If your marks are right, the outlined cell must be 0.",
  ]
  expect outlined(tab, "target") == [6]
  tab.click("Fill it in")
  expect digits(tab) == "......0...." and tab.count(css(".pencil")) == 0
  expect listed(tab) == ["1 in 2 cells", "0 is placed", "0 is placed"]
}

test "Combine takes false groups at their word, and Hint then finds the slip" {
  tab = open_unguided(:sprout)
  for number in [0, 1] { draw(tab, [8, 9], number) }

  expect combined(tab)[2] == "If your marks are right, each outlined cell must be 0 or 1."
  tab.click("Fill it in")
  ask_twice(tab)
  expect coach_says(tab)
    == ["A slip", "The outlined cell’s pencil marks leave out the number that belongs there."]
  expect outlined(tab, "target") == [8]
}

test "the fewest groups come first, and then the earliest, and only their threads show" {
  tab = open_unguided(:sprout)
  for (cells, number) in [([5, 6], 0), ([8, 9], 0), ([8, 9], 1), ([5, 6], 1)] {
    draw(tab, cells, number)
  }

  tab.click("Combine")
  expect outlined(tab, "target") == [5, 6] and beads(tab, 0) == [5, 6] and beads(tab, 1) == [5, 6]
  draw(tab, [4, 5, 6], 2)
  expect listed(tab)[4] == "2 in 1 cell" and tab.count(css(".thread")) == 5
  expect combined(tab)[2] == "If your marks are right, the outlined cell must be 2."
  expect outlined(tab, "target") == [4] and tab.texts(css(".bead")) == ["2"]
}

test "two groups that one number could keep don't fit" {
  tab = open_unguided(:sprout)
  draw(tab, [5, 6], 0)
  draw(tab, [5, 6, 7], 0)
  pencil(tab, 7, 2)
  expect listed(tab) == ["0 in 2 cells", "0 in 2 cells"] and combined(tab) == nothing_new
}

test "cells that are narrowed differently are read out in order" {
  tab = open_unguided(:sprout)
  for (cells, number) in [([4, 7], 2), ([4, 6], 1), ([6, 7], 0)] { draw(tab, cells, number) }

  expect combined(tab)[2]
    == "If your marks are right, in reading order, the outlined cells must be 1 or 2; 0 or 1; 0 or 2."
}

test "a group with no home is a clash, and stays as red as it was" {
  tab = open_unguided(:sprout)
  draw(tab, [5, 6], 2)
  expect is_anything_red(tab) and combined(tab)[0] == "Your groups clash"
  expect outlined(tab, "target") == [5, 6] and tab.count(css(".thread.broken")) == 1
}

test "the C key needs groups, and then closes a lesson's hint for good" {
  tab = open_tab("/?grade=bud")
  tab.press("c")
  expect coach_says(tab)[0] == "Crossed pair" and not tab.is_visible("Combine")
  draw(tab, [5, 6], 1)
  expect tab.is_visible("Combine")
  tab.press("ctrl+c")
  expect coach_says(tab)[0] == "Crossed pair"
  tab.press("c")
  expect coach_says(tab) == nothing_new
  write(tab, 0, 0)
  expect coach_says(tab).is_empty()
}

test "the note closes by its button, for a hint, with its puzzle, and on any change" {
  tab = open_with_hints_groups("bud")
  other = open_tab("/?grade=bud")
  tab.press("c")

  // None of these changes the work on this puzzle.
  tab.click(cell(0))
  for key in ["p", "backspace", "w"] { tab.press(key) }

  write(open_tab("/?grade=leaf"), 0, 0)
  expect tab.is_visible("Your groups fit")
  match each("close", "hint", "puzzle", "number", "mark", "group", "undo", "over", "tab") {
    "close" => tab.click("Close the note")
    "hint" => tab.press("h")
    "puzzle" => tab.click("Bud 1")
    "number" => write(tab, 0, 0)
    "mark" => pencil(tab, 0, 0)
    "group" => draw(tab, [0, 1], 0)
    "undo" => tab.click("Undo")
    "over" => tab.click("Start over")
    else => pencil(other, 0, 0)
  }

  expect not tab.is_visible("Your groups fit")
  expect tab.is_visible(css(".hint .verdict")) or outlined(tab, "target").is_empty()
}
