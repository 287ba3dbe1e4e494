// Which deductions are given, and that they lead to the end.
import test_tabs { css, open_tab }
import ./generator { grow }
import ./grades { Grade }
import ./helpers { coach_says, digits }
import ./sketch { board_from }
import ./turns { findings_of, turns_from }

test "following the hints solves a puzzle, whichever cells the player has filled" {
  set_time_limit(120s)
  puzzle = grow(each(Grade.all), each(1..=3))
  spacing = each(100, 7, 3)
  var sheet = Sheet.blank(puzzle.board)
  for cell in spacing - 1..puzzle.solution.size by spacing {
    sheet.toggle_ink(puzzle.board, cell, puzzle.solution[cell])
  }

  // The search never needs the spare steps, which wouldn't be worded for this moment.
  for turn in turns_from(puzzle, sheet) {
    expect next_deduction(puzzle.board, puzzle.grade, [], turn.sheet) == some(turn.hint)
  }
}

test "a hint says nothing about a cell that a larger number could fill" {
  board = board_from(4, "2>  0   1   .")
  expect next_deduction(board, :honey, [], Sheet.blank(board)) is none
}

test "a cell whose other numbers are all forbidden takes the last one" {
  puzzle = Puzzle.of(board_from(2, "1>  0   ."), :sprout) else panic("no puzzle")
  some(:deduction(found)) = hint_for(puzzle, Sheet.blank(puzzle.board)) else panic("no hint")
  expect found.technique() == some(:last_number)
  expect findings_of(Hint.deduction(found)) == [(1, [0])]
}

test "after the Bud lesson's crossed pair, only homes finish it" with test_tabs {
  tab = open_tab("/?grade=bud")
  var titles = List<Text>()
  while tab.is_enabled("Hint") {
    titles.push(coach_says(tab)[0])
    tab.click("Fill it in")
  }

  expect titles.size == 11 and titles[0] == "Crossed pair"
  expect titles[1..].all(title => title == "Only home")
}

test "hints alone finish the hardest grade, and name only its techniques" with test_tabs {
  set_time_limit(120s)
  tab = open_tab("/?grade=honey&seed=1")
  listed = tab.texts(css("summary span"))
  var named = Set<Text>()
  while tab.is_enabled("Hint") {
    tab.click("Hint")
    tab.click("Show me")
    named.add(coach_says(tab)[0])
    tab.click("Fill it in")
  }

  expect digits(tab) == "30210241321043132121342300221002"
  expect named.has("Shared home")
  for title in named { expect listed.has(title) }
}
