import ./generator { grow }
import ./grades { Grade, technique_of }
import ./lessons { lesson }
import ./numbers { Number }
import ./sketch { board_from }

// Each finding, as its cell and what's left there.
fn findings(hint: Hint?) -> List<(Int, List<Number>)> {
  some(:deduction(found)) = hint else return []
  found.findings.map(finding => (finding.cell, finding.numbers.list()))
}

test "following the hints solves a puzzle, whichever cells the player has filled" {
  set_time_limit(120s)
  puzzle = grow(each(Grade.all), each(1..=3))
  spacing = each(100, 7, 3)
  var sheet = Sheet.blank(puzzle.board)
  for cell in spacing - 1..puzzle.solution.size by spacing {
    sheet.toggle_ink(puzzle.board, cell, puzzle.solution[cell])
  }

  while hint_for(puzzle, sheet) is some(hint) {
    before = sheet
    expect hint is :deduction(_)

    // The search never needs the spare steps, which wouldn't be worded for this moment.
    expect next_deduction(puzzle.board, puzzle.grade, [], sheet).map(found => Hint.deduction(found))
      == some(hint)
    hint.carry_out(copy sheet, edit sheet)
    expect sheet != before
  }

  expect is_solved(puzzle, sheet)
}

test "a hint doesn't pencil in a number that an earlier hint ruled out" {
  puzzle = grow(:bud, 3)
  var sheet = Sheet.blank(puzzle.board), marks = List<List<Number>>()
  while hint_for(puzzle, sheet) is some(hint) {
    hint.carry_out(copy sheet, edit sheet)
    marks.push_unique(sheet.entries[9].pencil.list())
  }

  expect marks == [[], [0, 1], [1]]
}

test "a hint says nothing about a cell that a larger number could fill" {
  board = board_from(4, "2>  0   1   .")
  expect next_deduction(board, :honey, [], Sheet.blank(board)) is none
}

test "a cell whose other numbers are all forbidden takes the last one" {
  puzzle = Puzzle.of(board_from(2, "1>  0   ."), :sprout) else panic("no puzzle")
  some(:deduction(found)) = hint_for(puzzle, Sheet.blank(puzzle.board)) else panic("no hint")
  expect technique_of(found.step) == some(:last_number)
  expect findings(Hint.deduction(found)) == [(1, [0])]
}

test "a step is passed over once the pencil marks show all of it" {
  puzzle = lesson(:bud)
  var sheet = Sheet.blank(puzzle.board)
  for number in [1, 2] { sheet.toggle_pencil(puzzle.board, [5], number) }

  expect findings(hint_for(puzzle, sheet)) == [(5, [1, 2]), (6, [1, 2])]
  for number in [1, 2] { sheet.toggle_pencil(puzzle.board, [6], number) }

  expect findings(hint_for(puzzle, sheet)) == [(4, [0])]
}

test "a lucky pencil mark isn't used as a reason" {
  puzzle = lesson(:sprout)
  var sheet = Sheet.blank(puzzle.board)
  for cell, answer in puzzle.solution { sheet.toggle_pencil(puzzle.board, [cell], answer) }

  expect hint_for(puzzle, sheet) == hint_for(puzzle, Sheet.blank(puzzle.board))
}

test "slips are pointed out and mended one at a time, and right marks are left alone" {
  puzzle = lesson(:sprout)
  var sheet = Sheet.blank(puzzle.board)
  sheet.toggle_group([0, 3], 1)
  sound = sheet
  sheet.toggle_group([0, 1], 3)
  sheet.toggle_pencil(puzzle.board, [2], 3)
  sheet.toggle_ink(puzzle.board, 7, 3)
  slips: List<Hint> = [
    :wrong_number(7),
    :wrong_pencil(2),
    :wrong_group(Group { number: 3, cells: [0, 1] }),
  ]
  for slip in slips {
    expect hint_for(puzzle, sheet) == some(slip)
    slip.carry_out(copy sheet, edit sheet)
  }

  expect sheet == sound
}
