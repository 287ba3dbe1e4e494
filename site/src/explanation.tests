// What a deduction says, and what it lights up.
import test_tabs { css, open_tab }
import ./generator { grow }
import ./grades { Grade }
import ./helpers {
  ask_twice, beads, coach_says, crosses, open_unguided, outlined, painted, pencil_marks, write,
}
import ./puzzle { Puzzle }
import ./turns { turns_of }

with test_tabs

test "the first lesson explains a last number, and moves on to an only home" {
  tab = open_tab("/?grade=sprout")
  expect coach_says(tab) == [
    "Last number",
    "The lit clues forbid a 1, a 2 and a 3 where they meet, and this board’s numbers stop at 3.",
    "So the outlined cell must be 0.",
  ]
  expect painted(tab, "hinted") == [1, 3, 7] and outlined(tab, "target") == [0]
  write(tab, 0, 0)
  write(tab, 1, 0)
  expect coach_says(tab) == [
    "Only home",
    "The lit clue needs a 2. What’s crossed out is forbidden by a circled clue. The 2 has just one home left.",
    "So the outlined cell must be 2.",
  ]
  expect painted(tab, "hinted") == [0] and outlined(tab, "target") == [8]
  expect tab.texts(css(".cross[data-cell='5']")) == ["2"] and tab.count(css(".cross")) == 1
  expect tab.count(css("#clue-3.cited")) == 1
}

test "a last number crosses out the cell's other numbers, even once a lone mark is left there" {
  tab = open_tab("/?grade=sprout")
  said = coach_says(tab)
  expect said[0] == "Last number" and crosses(tab) == [(0, "123")]
  expect tab.count(css(".thread")) == 0
  for label in ["Close the hint", "Pencil all"] { tab.click(label) }

  expect pencil_marks(tab, 0) == "0"
  ask_twice(tab)
  expect coach_says(tab) == said and crosses(tab) == [(0, "123")]
  expect tab.count(css(".thread")) == 0
}

test "a nudge letters its clues, and gives nothing else away" {
  tab = open_unguided(:bud)
  tab.click("Hint")
  expect coach_says(tab)
    == ["Crossed pair", "Look at clue A and clue B. Where can each promised number still go?"]
  expect tab.texts(css(".letter")) == ["A", "B"]
  expect outlined(tab, "target").is_empty() and tab.count(css(".cross, .thread")) == 0
}

test "a hint gives both reasons when a clue makes one cross and an earlier step another" {
  tab = open_tab("/?grade=leaf")
  tab.click("Fill it in")
  expect coach_says(tab) == [
    "Only home",
    "The lit clue needs a 2. What’s crossed out is forbidden by a circled clue, or was ruled out by an earlier step. The 2 has just one home left.",
    "So the outlined cell must be 2.",
  ]
  expect outlined(tab, "target") == [4] and crosses(tab) == [(2, "2"), (3, "2")]
  expect tab.count(css(".cited")) == 1
}

test "a crossed pair names both clues" {
  tab = open_tab("/?grade=bud")
  expect coach_says(tab) == [
    "Crossed pair",
    "Clue A needs a 2 and clue B needs a 1. What’s crossed out is forbidden by a circled clue. That’s 2 promises in 2 cells, which leaves no room for anything else.",
    "So each outlined cell must be 1 or 2.",
  ]
  expect tab.texts(css("#clue-3 .letter, #clue-5 .letter")) == ["A", "B"]
  expect beads(tab, 1) == [5, 6] and beads(tab, 2) == [5, 6]
}

test "the other lessons open with their own conclusions" {
  (grade, title, verdict, cells) = each(
    ("leaf", "Tight fit", "So each outlined cell must be 0 or 1.", [0, 3].list()),
    ("bloom", "Squeeze", "So each outlined cell must be 0 or 2.", [2, 5, 6, 8].list()),
    ("honey", "Shared home", "So the outlined cell must be 0.", [6].list()),
  )
  tab = open_tab("/?grade={grade}")
  expect coach_says(tab)[0] == title and coach_says(tab)[2] == verdict
  expect outlined(tab, "target") == cells
}

test "the other lessons open with their own arguments" {
  (grade, ending) = each(
    ("leaf", "That’s 2 promises in 2 cells, which leaves no room for anything else."),
    (
      "bloom",
      "That’s 4 promises in 4 cells, and no cell can keep two. Each cell has to keep one that runs through it.",
    ),
    (
      "honey",
      "That’s 3 promises in 3 cells, and a cell can only keep two where threads of one number meet. Any other number in an outlined cell would leave too few cells for them.",
    ),
  )
  expect coach_says(open_tab("/?grade={grade}"))[1].ends_with(ending)
}

test "cells that are left with different numbers are read out in order" {
  findings: List<Finding> = [
    Finding { cell: 2, numbers: NumberSet.below(2) },
    Finding { cell: 5, numbers: NumberSet.below(3) },
  ]
  expect conclusion(findings)
    == "So in reading order, the outlined cells must be 0 or 1; 0, 1 or 2."
}

// What a player is told who follows the hints from a clean board to the end.
fn explanations_of(puzzle: Puzzle) -> List<Explanation> {
  board = puzzle.board
  turns_of(puzzle).map(turn => explain(board, turn.sheet.written(board), :deduction(turn.hint)))
}

test "every only home ends by naming the number that belongs in its cell" {
  set_time_limit(120s)
  puzzle = grow(each(Grade.all), each(1..=3))
  only_homes = explanations_of(puzzle).filter(told => told.title == "Only home")
  expect not only_homes.is_empty()
  for told in only_homes {
    [home] = told.light.cells else panic("it doesn't outline one cell")
    expect told.answer[0].ends_with(". The {puzzle.solution[home]} has just one home left.")
  }
}

test "an argument counts the threads that are drawn, and the cells that they run through" {
  set_time_limit(120s)
  grade = each(Grade.all.filter(grade => grade != :sprout))
  crowded = explanations_of(grow(grade, each(1..=3))).filter(told => told.light.groups.size > 1)
  expect crowded.any(told => told.title == grade.teaches.title)
  for told in crowded {
    threads = told.light.groups
    cells = Set.of(threads.flat_map(thread => thread.cells))
    expect told.answer[0].contains("That’s {threads.size} promises in {cells.size} cells, ")

    // A cell could keep two promises just where threads of one number meet.
    beads = threads.flat_map(thread => thread.cells.map(cell => (cell, thread.number)))
    do_meet = Set.of(beads).size < beads.size
    expect told.answer[0].contains("where threads of one number meet") == do_meet
  }
}
