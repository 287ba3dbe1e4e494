import random
import ./generator { Seed, grow }
import ./grades { Grade, Technique }
import ./lessons { lesson }
import ./level { Level }
import ./numbers { Number, NumberSet }
import ./search { find_step }
import ./sheet { Entry }
import ./sketch { board_from }
import ./step { Strike }
import ./turns { Turn, follow_hint, options_as_marked, play_out, turns_from, turns_of }

// Each finding, as its cell and what's left there.
fn findings(hint: Hint?) -> List<(Int, List<Number>)> {
  some(:deduction(found)) = hint else return []
  found.findings.map(finding => (finding.cell, finding.numbers.list()))
}

test "following the hints solves a puzzle, whichever cells the player has filled" {
  set_time_limit(120s)
  puzzle = grow(each(Grade.all), each(1..=3))
  spacing = each(100, 7, 3)
  var sheet = Sheet.blank(puzzle.board)
  for cell in spacing - 1..puzzle.solution.size by spacing {
    sheet.toggle_ink(puzzle.board, cell, puzzle.solution[cell])
  }

  // The search never needs the spare steps, which wouldn't be worded for this moment.
  for turn in turns_from(puzzle, sheet) {
    expect next_deduction(puzzle.board, puzzle.grade, [], turn.sheet) == some(turn.hint)
  }
}

test "a hint doesn't pencil in a number that an earlier hint ruled out" {
  entries = turns_of(grow(:bud, 3)).map(turn => turn.after.entries[9])
  expect Set.of(entries.map(entry => entry.pencil.list())).keys() == [[], [0, 1]]
  expect entries.last()?.ink == some(1)
}

fn says(turn: Turn) -> (Technique?, List<(Int, List<Number>)>) {
  (turn.hint.technique(), findings(Hint.deduction(turn.hint)))
}

test "in Bud 3, the sixth hint pencils the marks that stay in cell 9" {
  expect says(turns_of(grow(:bud, 3))[5]).1.has((9, [0, 1]))
}

test "a promise that penciled steps have left one cell is an only home" {
  turns = turns_of(grow(:leaf, 8))
  expect says(turns[12]).1 == [(0, [1, 2]), (8, [1, 2])]
  expect says(turns[15]) == (some(:only_home), [(14, [0])])
  expect turns.size == 19
}

test "a tight fit's threads and conclusion leave out what an earlier hint penciled out" {
  turns = turns_of(grow(:bloom, 8))
  expect says(turns[4]).1.has((16, [0, 1, 2, 3]))
  (technique, left) = says(turns[7])
  expect technique == some(:tight_fit) and left.map(finding => finding.0) == [12, 14, 15, 16]
  expect left[3].1 == [0, 1, 3]
  fives = turns[7].hint.promises().filter(promise => promise.number == 5)
  expect fives.map(promise => copy promise.homes) == [[12, 14, 15]]
}

fn expect_hints_keep_to_their_marks(puzzle: Puzzle) {
  for turn in turns_of(puzzle) {
    expect turn.sheet.entries.all(entry => entry.pencil.single() is none)
    marked = options_as_marked(puzzle.board, turn.sheet)
    for promise in turn.hint.promises() {
      expect promise.homes.all(cell => marked[cell].has(promise.number))
    }

    for finding in turn.hint.findings {
      expect finding.numbers.list().all(number => marked[finding.cell].has(number))
    }

    :step(step) = turn.hint.reason else continue
    expect find_step(puzzle.board, marked, puzzle.grade) == some(step)
  }
}

test "hints keep to the marks that hints made, and give the easiest step that those leave" {
  set_time_limit(120s)
  grade = each(Grade.all)
  seed = each(0..=30)
  expect_hints_keep_to_their_marks(Level { grade, seed: Seed.of(seed) }.puzzle())
}

// Follows the hints to the end, and crosses off the marks that each pencils, down to the answers.
fn expect_steps_to_outlast_crossing_off(puzzle: Puzzle, edit start: Sheet) {
  var taken_out = List<Strike>()
  play_out(puzzle, edit start, (found, sheet) => {
    for strike in taken_out {
      Strike { cell, number } = strike
      expect not found.promises().any(it => it.number == number and it.homes.has(cell))
      expect not found.findings.any(it => it.cell == cell and it.numbers.has(number))
    }

    before = copy sheet
    follow_hint(found, edit sheet)
    expect sheet != before
    if found.reason is :step(step) { taken_out.extend(step.strikes) }
    for finding in found.findings {
      sheet.entries[finding.cell].pencil = NumberSet {}.including(puzzle.solution[finding.cell])
    }
  })
}

// Each game starts with other numbers written, and its steps are still saved once it's erased.
test "what a hint penciled out stays out, whatever was penciled and erased there before" {
  set_time_limit(120s)
  puzzle = grow(each(Grade.bud, Grade.bloom, Grade.honey), each(1..=30))
  var rng = random.new(1), sheet = Sheet.blank(puzzle.board)
  for _ in 0..10 {
    sheet.entries = puzzle.solution.map(answer => Entry {
      ink: if rng.below(4) == 0 { some(answer) } else { none },
    })

    expect_steps_to_outlast_crossing_off(puzzle, edit sheet)
  }
}

test "a hint says nothing about a cell that a larger number could fill" {
  board = board_from(4, "2>  0   1   .")
  expect next_deduction(board, :honey, [], Sheet.blank(board)) is none
}

test "a cell whose other numbers are all forbidden takes the last one" {
  puzzle = Puzzle.of(board_from(2, "1>  0   ."), :sprout) else panic("no puzzle")
  some(:deduction(found)) = hint_for(puzzle, Sheet.blank(puzzle.board)) else panic("no hint")
  expect found.technique() == some(:last_number)
  expect findings(Hint.deduction(found)) == [(1, [0])]
}

test "a step is passed over once the pencil marks show all of it" {
  puzzle = lesson(:bud)
  var sheet = Sheet.blank(puzzle.board)
  for number in [1, 2] { sheet.toggle_pencil(puzzle.board, [5], number) }

  expect findings(hint_for(puzzle, sheet)) == [(5, [1, 2]), (6, [1, 2])]
  for number in [1, 2] { sheet.toggle_pencil(puzzle.board, [6], number) }

  expect findings(hint_for(puzzle, sheet)) == [(4, [0])]
}

test "a lucky pencil mark isn't used as a reason" {
  puzzle = lesson(:sprout)
  var sheet = Sheet.blank(puzzle.board)
  for cell, answer in puzzle.solution { sheet.toggle_pencil(puzzle.board, [cell], answer) }

  expect hint_for(puzzle, sheet) == hint_for(puzzle, Sheet.blank(puzzle.board))
}
