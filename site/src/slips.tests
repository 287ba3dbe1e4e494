// Which mistakes Hint points out, in what order, and how it shows them.
import test_tabs { css, open_tab }
import ./following { carry_out }
import ./helpers {
  ask_twice, cell, coach_says, digits, draw, open_unguided, outlined, pencil, pencil_marks,
  pencil_the_pair, write, write_five_numbers,
}
import ./hints { hint_for }
import ./lessons { lesson }

with test_tabs

const bud_lesson = "/?grade=bud"

test "slips are pointed out and mended one at a time, and right marks are left alone" {
  puzzle = lesson(:sprout)
  var sheet = Sheet.blank(puzzle.board)
  sheet.toggle_group([0, 3], 1)
  sound = sheet
  sheet.toggle_group([0, 1], 3)
  sheet.toggle_pencil(puzzle.board, [2], 3)
  sheet.toggle_ink(puzzle.board, 7, 3)
  slips: List<Slip> = [
    :wrong_number(7),
    :wrong_pencil(2),
    :wrong_group(Group { number: 3, cells: [0, 1] }),
  ]
  for slip in slips {
    expect hint_for(puzzle, sheet) == some(:slip(slip))
    carry_out(:slip(slip), copy sheet, edit sheet)
  }

  expect sheet == sound
}

test "a hint points out a wrong number that hasn't broken a clue yet" {
  tab = open_unguided(:sprout)
  write(tab, 3, 3)
  expect coach_says(tab).is_empty()
  tab.click("Hint")
  tab.click("Show me")
  expect coach_says(tab) == ["A slip", "The 3 that’s outlined in gold is wrong."]
  expect outlined(tab, "target") == [3]
  tab.click("Take it out")
  expect digits(tab) == "..........."
}

test "a hint outlines a false group, and names its number" {
  (number, cells) = each((1, [8, 9].list()), (3, [0, 4, 10].list()))
  tab = open_unguided(:sprout)
  tab.click("Group")
  for index in cells { tab.click(cell(index)) }

  for key in ["{number}", "w"] { tab.press(key) }

  tab.click("Hint")
  expect tab.texts(css(".hint p")) == ["One of your groups isn’t true."]
  expect outlined(tab, "target").is_empty()
  tab.click("Hint")
  expect tab.texts(css(".hint p")) == ["None of the outlined cells holds a {number}."]
  expect outlined(tab, "target") == cells
}

test "a hint outlines the cell whose pencil marks leave out its number" {
  index = each(7, 3)
  tab = open_unguided(:sprout)
  tab.click("Pencil")
  write(tab, index, 2)
  ask_twice(tab)
  expect coach_says(tab)
    == ["A slip", "The outlined cell’s pencil marks leave out the number that belongs there."]
  expect outlined(tab, "target") == [index]
}

test "wrong numbers are pointed out in reading order, and then wrong marks" {
  tab = open_unguided(:sprout)
  write(tab, 6, 0)
  write(tab, 3, 3)
  for number in [1, 3] { pencil(tab, 2, number) }

  for (index, nudge) in [
    (3, "One of your numbers isn’t in the solution."),
    (6, "One of your numbers isn’t in the solution."),
    (2, "Some pencil marks leave out the number that belongs there."),
  ] {
    expect pencil_marks(tab, 2) == "13"
    tab.click("Hint")
    expect tab.texts(css(".hint p")) == [nudge] and outlined(tab, "target").is_empty()
    tab.click("Hint")
    expect outlined(tab, "target") == [index]
    tab.click("Take it out")
  }

  expect digits(tab) == "..........." and pencil_marks(tab, 2) == ""
}

test "a slip comes before a hint that builds on marks" {
  tab = open_unguided(:bud)
  pencil_the_pair(tab)
  write_five_numbers(tab)
  pencil(tab, 8, 2)
  ask_twice(tab)
  expect coach_says(tab)[0] == "A slip" and outlined(tab, "target") == [8]
}

test "Hint points out a slip that was made under a guide, which then goes on" {
  tab = open_tab("/?grade=sprout")
  pencil(tab, 7, 2)
  expect coach_says(tab)[0] == "Last number"
  ask_twice(tab)
  expect coach_says(tab)[0] == "A slip" and outlined(tab, "target") == [7]
  tab.click("Take it out")
  expect coach_says(tab)[0] == "Last number"
}

test "half-made marks in a hint's own cell are a start on it, and not a slip" {
  tab = open_tab(bud_lesson)
  pencil(tab, 5, 1)
  tab.click("Hint")
  expect coach_says(tab)[0] == "Crossed pair"
  tab.click("Fill it in")
  expect pencil_marks(tab, 5) == "12" and pencil_marks(tab, 6) == "12"
}

// The answers in cells 0, 5, 6 and 10 are 0, 2, 1 and 2.
test "Hint points out any slip that isn't a start on the open hint, however much of that shows" {
  tab = open_tab(bud_lesson)
  presses = each(0..=2)
  if presses > 0 { tab.click("Close the hint") }
  for _ in 0..presses { tab.click("Hint") }

  (marks, group, slip) = each(
    ([(0, 1)].list(), List<Int>(), [0].list()),
    ([(5, 0)].list(), List<Int>(), [5].list()),
    ([(5, 1), (5, 0)].list(), List<Int>(), [5].list()),
    ([(5, 1), (10, 0)].list(), List<Int>(), [10].list()),
    ([(6, 2)].list(), [5, 6].list(), [5, 6].list()),
  )
  for (index, number) in marks { pencil(tab, index, number) }

  if not group.is_empty() { draw(tab, group, 0) }
  expect coach_says(tab)[0] == "Crossed pair"
  tab.click("Hint")
  expect coach_says(tab)[0] == "A slip"

  // Only a guide gives the answer away at once.
  expect outlined(tab, "target").is_empty() == (presses > 0)
  tab.click("Hint")
  expect outlined(tab, "target") == slip
}
