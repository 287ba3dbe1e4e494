// When a hint that's already open stays, and when it closes or its guide moves on.
import test_tabs { open_tab }
import ./generator { grow }
import ./grades { Grade }
import ./helpers {
  ask_twice, cell, coach_says, digits, erase, expect_only_home_in_cell_8,
  expect_tight_fit_in_cells_5_and_8, open_unguided, outlined, painted, pencil_marks,
  pencil_the_pair, write, write_five_numbers,
}
import ./lessons { lesson }
import ./sheet { Entry }
import ./slips { slip_beside }
import ./turns { options_as_marked, turns_of }

with test_tabs

const bud_lesson = "/?grade=bud"

test "a crossed pair stays up while it's being penciled" {
  tab = open_tab(bud_lesson)
  tab.press("p")
  for (index, number) in [(5, 1), (5, 2), (6, 1)] { write(tab, index, number) }

  expect coach_says(tab)[0] == "Crossed pair"
  tab.press("2")
  expect coach_says(tab)[1].contains("ruled out by an earlier step")
    and outlined(tab, "target") == [4]
}

test "a hint goes when the number that it relied on is undone" {
  tab = open_tab("/?grade=sprout")
  tab.click("Fill it in")
  tab.click("Close the hint")
  tab.click("Hint")
  expect coach_says(tab).size == 2
  tab.click("Undo")
  expect coach_says(tab).is_empty() and painted(tab, "hinted").is_empty()
}

test "a hint goes once it's penciled by hand, without asking for ruled-out numbers back" {
  tab = open_unguided(:leaf)
  tab.press("p")
  write(tab, 3, 0)
  tab.click("Hint")
  write(tab, 0, 0)
  expect coach_says(tab)[0] == "Tight fit"
  tab.press("1")
  expect coach_says(tab).is_empty()
}

test "taking back a lesson's pencil marks brings its guide back to that step" {
  tab = open_tab("/?grade=bud")
  tab.click("Fill it in")
  expect coach_says(tab)[1].contains("ruled out by an earlier step")
  tab.click(cell(6))
  tab.click(each("Undo", "Erase"))
  expect coach_says(tab)[0] == "Crossed pair"
}

test "an open hint closes when a step that outdates it is penciled, or comes back by Undo" {
  tab = open_unguided(:bud)
  write_five_numbers(tab)
  tab.click("Hint")
  pencil_the_pair(tab)
  ask_twice(tab)
  expect_only_home_in_cell_8(tab)
  tab.click("Close the hint")
  for index in [5, 6] { erase(tab, index) }

  ask_twice(tab)
  expect_tight_fit_in_cells_5_and_8(tab)
  for _ in 0..2 { tab.click("Undo") }

  expect coach_says(tab).is_empty()
  ask_twice(tab)
  expect_only_home_in_cell_8(tab)
  tab.click("Fill it in")
  expect digits(tab)[8] == '0' and pencil_marks(tab, 5) == "12" and pencil_marks(tab, 6) == "12"
}

test "a guide moves on when a step that outdates it is penciled, in its tab or another" {
  (tab, other) = (open_tab(bud_lesson), open_tab(bud_lesson))
  write_five_numbers(tab)
  expect_tight_fit_in_cells_5_and_8(tab)
  pencil_the_pair(tab)
  expect_only_home_in_cell_8(tab)
  expect_only_home_in_cell_8(other)
}

test "a hint that's open as marks appear stays just if it keeps to them" {
  set_time_limit(120s)
  puzzle = grow(each(Grade.leaf, Grade.bud, Grade.bloom, Grade.honey), each(1..=10))
  for turn in turns_of(puzzle) {
    erased = Sheet { ..turn.sheet, entries: turn.sheet.entries.map(it => Entry { ink: it.ink }) }
    some(:deduction(found)) = hint_for(puzzle, erased) else panic("there's no slip")
    marked = options_as_marked(puzzle.board, turn.sheet)
    is_outdated = found.promises().any(it => it.homes.any(cell => not marked[cell].has(it.number)))
      or found.findings.any(it => it.numbers.list().any(number => not marked[it.cell].has(number)))
    is_done = found.findings.all(
      it => it.numbers.single() is none and it.numbers == turn.sheet.entries[it.cell].pencil
    )
    expect is_spent(:deduction(found), puzzle, erased, turn.sheet) == (is_outdated or is_done)
  }
}

test "a lesson's step stays while its marks are half made, whichever come first" {
  puzzle = lesson(each(Grade.leaf, Grade.bud, Grade.bloom, Grade.honey))
  for turn in turns_of(puzzle) {
    marks = turn.hint.findings.flat_map(it => it.numbers.list().map(number => (it.cell, number)))
    for made in 0..(1 << marks.size) - 1 {
      var sheet = copy turn.sheet
      for at, mark in marks {
        if (made >> at) & 1 == 1 { sheet.toggle_pencil(puzzle.board, [mark.0], mark.1) }
      }

      expect not is_spent(:deduction(turn.hint), puzzle, turn.sheet, sheet)
      expect slip_beside(turn.hint, puzzle, sheet) is none
    }
  }
}
