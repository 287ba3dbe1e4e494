import test_tabs { open_tab }
import ./generator { grow }
import ./grades { Grade }
import ./helpers { ask_twice, beads, coach_says, draw, listed }
import ./sketch { board_from }
import ./turns { turns_of }

test "a hint's groups are drawn in the order that it names them, as one step of Undo"
    with test_tabs {
  tab = open_tab("/?grade=bud")
  tab.click("Draw the groups")
  expect coach_says(tab).is_empty() and listed(tab) == ["2 in 2 cells", "1 in 2 cells"]
  expect beads(tab, 2) == [5, 6] and beads(tab, 1) == [5, 6]
  tab.click("Undo")
  expect listed(tab).is_empty() and tab.is_disabled("Undo")
}

test "a promise that's already drawn stays as it is" with test_tabs {
  tab = open_tab("/?grade=bud")
  draw(tab, [5, 6], 1)
  for _ in 0..2 {
    tab.click("Draw the groups")
    expect coach_says(tab).is_empty() and listed(tab) == ["1 in 2 cells", "2 in 2 cells"]
    ask_twice(tab)
  }

  // The second press drew nothing, so there's no step of Undo for it.
  tab.click("Undo")
  expect listed(tab) == ["1 in 2 cells"]
}

test "only the reasons for two or more promises offer to draw them" with test_tabs {
  tab = open_tab("/?grade=sprout")
  for title in ["Last number", "Last number", "Only home"] {
    expect coach_says(tab)[0] == title and not tab.is_visible("Draw the groups")
    tab.click("Fill it in")
  }

  tab.click("Leaf")
  for label in ["Close the hint", "Hint"] { tab.click(label) }

  expect not tab.is_visible("Draw the groups")
  tab.click("Show me")
  expect tab.is_visible("Draw the groups")
}

test "a promise is drawn over all its homes, unless it has just one, is kept or is a repeat" {
  board = board_from(4, "3>  .   .   .")
  promises = [1, 0, 1, 2].map(number => Promise { clue: 0, number, homes: [1] })
  var sheet = Sheet.blank(board)
  sheet.toggle_ink(board, 0, 2)
  sheet.toggle_pencil(board, [2], 3)
  draw_promises(board, promises, edit sheet)
  expect sheet.groups == [Group { number: 1, cells: [1, 2] }, Group { number: 0, cells: [1, 2] }]

  sheet.groups.clear()
  sheet.toggle_ink(board, 2, 2)
  draw_promises(board, promises, edit sheet)
  expect sheet.groups.is_empty()
}

// A hint names its clues in order, and under each clue its numbers.
test "every hint lists its promises in the order that it names them" {
  set_time_limit(120s)
  for turn in turns_of(grow(each(Grade.all), each(1..=3))) {
    expect turn.hint.promises() == turn.hint.promises().sorted_by(promise => promise.clue)
  }
}
