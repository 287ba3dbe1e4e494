import test_tabs { css, open_tab }
import ./helpers { cell, clue, coach_says, open_unguided, outlined, painted, write }

with test_tabs

// Most of these use the first lesson. Its clues are 0: the 3 at the top, 1: the first row's 1, 2:
// the second row's 2, 3: the ring's 2, 4: the 1 on the right, 5: the third row's 3, and 6 and 7:
// the two 3s at the bottom.

test "a selected cell shows the clues that watch it" {
  tab = open_unguided(:sprout)
  tab.click(cell(6))
  expect painted(tab, "watching") == [3, 5, 7]
}

test "a clue is read out, and claims nothing about larger numbers" {
  tab = open_unguided(:sprout)
  tab.click(clue(3))
  expect painted(tab, "chosen") == [3]
  expect coach_says(tab)
    == ["A clue of 2", "Its ring has a 0 and a 1, and no 2. It says nothing about larger numbers."]
  tab.click(clue(5))
  expect coach_says(tab)[1] == "Its line has a 0, a 1 and a 2, and no 3."
}

test "a line's band runs from its clue to its last cell" {
  tab = open_unguided(:sprout)
  tab.click(clue(5))
  expect tab.attribute(css(".band"), "d") == some("M-50.0 259.8 L350.0 259.8")
}

test "a clue's dots fill as its promises are kept" {
  tab = open_unguided(:sprout)
  write(tab, 4, 1)
  write(tab, 6, 1)
  expect tab.count(css("#clue-5 .pip")) == 3 and tab.count(css("#clue-5 .pip.kept")) == 1
  expect tab.count(css("#clue-5 .pip:nth-last-child(2).kept")) == 1
}

test "when a promised number has no home, the clue and the blocking cells are highlighted" {
  tab = open_unguided(:sprout)

  // The top 3 needs a 2, and the ring forbids one in cells 1 and 5. That leaves cell 8.
  write(tab, 8, 0)
  expect tab.count(css(".clue[aria-invalid=true]")) == 1
  expect tab.attribute(clue(0), "aria-invalid") == some("true") and painted(tab, "alarm") == [0]
  expect outlined(tab, "blocking") == [1, 5, 8]
  expect tab.texts(css(".cross[data-cell='1'], .cross[data-cell='5']")) == ["2", "2"]
  expect tab.count(css(".blamed")) == 1 and tab.count(css("#clue-3.blamed")) == 1
  expect coach_says(tab) == [
    "No home for a 2",
    "The red 3 promises a 2 in its line, but each of its cells is either filled, or barred to a 2 by another clue.",
  ]
  tab.click("Undo")
  expect outlined(tab, "blocking").is_empty() and painted(tab, "alarm").is_empty()
}

test "a forbidden number is highlighted with its clue, and a larger one isn't" {
  tab = open_unguided(:sprout)
  write(tab, 3, 3)
  expect painted(tab, "alarm").is_empty()
  write(tab, 0, 1)
  expect painted(tab, "alarm") == [1] and outlined(tab, "blocking") == [0]
  expect coach_says(tab) == ["A forbidden 1", "The red 1 says that its line has no 1."]
}

test "when one number breaks several clues, each of them is highlighted" {
  tab = open_unguided(:sprout)
  write(tab, 2, 2)
  expect painted(tab, "alarm") == [2, 3] and outlined(tab, "blocking") == [2]
  expect coach_says(tab)[2] == "2 clues are broken in all."
}

test "a ring's band circles its clue" {
  tab = open_unguided(:sprout)
  tab.click(clue(3))
  expect tab.attribute(clue(3), "transform") == some("translate(200.0 173.2)")
  expect tab.attribute(css(".band"), "d")
    == some("M200.0 173.2 m-100 0 a100 100 0 0 0 200 0 a100 100 0 0 0 -200 0")
}

test "each drop points along its line" {
  tab = open_unguided(:sprout)
  turns = [1, 0, 7].map(index => tab.attribute(css("#clue-{index} .body"), "transform") else "")
  expect turns == ["rotate(0)", "rotate(120)", "rotate(240)"]
}

test "a clue of 0 promises nothing, and the highest clue promises every number" {
  tab = open_tab("/?grade=sprout&seed=1")
  tab.click(clue(0))
  expect coach_says(tab) == ["A clue of 4", "Its ring has every number from 0 to 3."]
  tab.click(clue(5))
  expect coach_says(tab)
    == ["A clue of 0", "Its line has no 0. It says nothing about larger numbers."]
}
