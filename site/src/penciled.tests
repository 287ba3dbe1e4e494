// Which of the player's pencil marks a new hint builds on.
import random
import test_tabs { BrowserTab, css, open_blank_tab, open_tab }
import ./following { carry_out }
import ./generator { Seed, grow }
import ./grades { Technique }
import ./helpers {
  ask_twice, beads, cell, coach_says, crosses, draw, erase, expect_only_home_in_cell_8,
  expect_tight_fit_in_cells_5_and_8, open_unguided, outlined, pencil, pencil_marks, pencil_the_pair,
  write, write_five_numbers,
}
import ./hints { Hint, hint_for }
import ./lessons { lesson }
import ./level { Level }
import ./numbers { Number, NumberSet }
import ./options { opening_options }
import ./search { find_step }
import ./sheet { Entry, Group }
import ./sketch { board_from }
import ./step { Strike }
import ./turns { Turn, findings_of, follow_hint, options_as_marked, play_out, turns_of }
import ./puzzle { Puzzle }

with test_tabs

const bud_lesson = "/?grade=bud"

fn open_with_pair_by_hand() -> BrowserTab {
  tab = open_unguided(:bud)
  pencil_the_pair(tab)
  tab
}

test "a hint builds on a step that was penciled by hand, until its marks are erased" {
  tab = open_with_pair_by_hand()
  write_five_numbers(tab)
  ask_twice(tab)
  expect_only_home_in_cell_8(tab)
  tab.reload()
  expect_only_home_in_cell_8(tab)
  expect_only_home_in_cell_8(open_tab(bud_lesson))
  tab.click("Close the hint")
  for index in [5, 6] { erase(tab, index) }

  ask_twice(tab)
  expect_tight_fit_in_cells_5_and_8(tab)
}

test "a hint builds on a step that Combine penciled" {
  tab = open_tab(bud_lesson)
  for label in ["Draw the groups", "Combine", "Fill it in"] { tab.click(label) }

  write_five_numbers(tab)
  ask_twice(tab)
  expect_only_home_in_cell_8(tab)
}

test "a hint builds on a step in work that was saved before steps were" {
  (zero, one, pair) = (`{"ink":0}`, `{"ink":1}`, `{"pencil":{"bits":6}}`)
  entries = [zero, one, one, zero, zero, pair, pair, `{}`, `{}`, `{}`, `{}`].join(",")
  tab = open_blank_tab()
  tab.store(:local, "smallest-missing-number", `{"sheets":{"bud-0":{"entries":[` + entries + "]}}}")
  tab.visit(bud_lesson)
  expect_only_home_in_cell_8(tab)
}

test "a saved step counts where the marks no longer show it in full" {
  work = `{"entries":[{"ink":0},{"ink":1},{"ink":1},{"ink":0},{"ink":0},{"pencil":{"bits":6}},`
    + `{"ink":1},{},{},{},{}],"groups":[]`
  steps = `,"steps":[{"promises":[{"clue":3,"number":2,"homes":[5,6]},`
    + `{"clue":5,"number":1,"homes":[5,6]}],"room":[5,6],`
    + `"strikes":[{"cell":5,"number":0},{"cell":6,"number":0}]}]`
  tab = open_blank_tab()
  tab.store(:local, "smallest-missing-number/sheet/bud-0", work + steps + `}`)
  tab.visit(bud_lesson)
  expect_only_home_in_cell_8(tab)
  expect crosses(tab) == [(5, "0")]
  tab.store(:local, "smallest-missing-number/sheet/bud-0", work + `}`)
  tab.reload()
  expect coach_says(tab)[0] == "Only home" and outlined(tab, "target") == [5]
  expect coach_says(tab)[2] == "So the outlined cell must be 2."
}

test "a step still counts once its other cell is filled, after a reload and in another tab" {
  tab = open_with_pair_by_hand()
  write(tab, 6, 1)
  write_five_numbers(tab)
  tab.reload()
  expect_only_home_in_cell_8(tab)
  expect_only_home_in_cell_8(open_tab(bud_lesson))
}

test "undoing a step's marks stops hints building on them, and Redo brings them back" {
  tab = open_unguided(:bud)
  write_five_numbers(tab)
  pencil_the_pair(tab)
  ask_twice(tab)
  expect_only_home_in_cell_8(tab)
  for _ in 0..4 { tab.click("Undo") }

  ask_twice(tab)
  expect_tight_fit_in_cells_5_and_8(tab)
  tab.click("Close the hint")
  for _ in 0..4 { tab.click("Redo") }

  ask_twice(tab)
  expect_only_home_in_cell_8(tab)
}

test "a number that's penciled back into a cell is a home again" {
  tab = open_with_pair_by_hand()
  write_five_numbers(tab)
  pencil(tab, 5, 0)
  ask_twice(tab)
  expect_tight_fit_in_cells_5_and_8(tab)
}

fn follow_hints(tab: BrowserTab, count: Int) {
  for _ in 0..count {
    ask_twice(tab)
    tab.click("Fill it in")
  }
}

// Two steps have narrowed cell 11, though the marks of the first were erased before the second.
fn open_with_two_steps_in_cell_11() -> BrowserTab {
  tab = open_tab("/?grade=bloom&seed=20")
  follow_hints(tab, 3)
  write(tab, 21, 1)
  follow_hints(tab, 2)
  write(tab, 4, 0)
  for index in [8, 11, 12] { erase(tab, index) }

  follow_hints(tab, 3)
  expect pencil_marks(tab, 0) == "03" and pencil_marks(tab, 11) == "03"
  write(tab, 8, 5)
  write(tab, 1, 1)
  tab
}

test "a step still counts when a cell's marks are crossed off down to one" {
  set_time_limit(120s)
  tab = open_with_two_steps_in_cell_11()
  pencil(tab, 11, 0)
  for _ in 0..2 {
    ask_twice(tab)
    expect coach_says(tab)[0] == "Only home"
    expect coach_says(tab)[2] == "So the outlined cell must be 1."
    expect outlined(tab, "target") == [12] and tab.texts(css(".cross[data-cell='11']")) == ["1"]
    tab.reload()
  }
}

test "a cell that two steps leave one number gets an only home, with no other thread" {
  set_time_limit(120s)
  tab = open_with_two_steps_in_cell_11()
  pencil(tab, 11, 0)
  loop {
    ask_twice(tab)
    expect not beads(tab, 0).has(11) and not beads(tab, 1).has(11)
    if outlined(tab, "target").has(11) { break }
    tab.click("Fill it in")
  }

  expect coach_says(tab)[0] == "Only home" and beads(tab, 3) == [11]
  expect coach_says(tab)[2] == "So the outlined cell must be 3."
}

test "a cell's marks still count when those of the step's other cell are erased" {
  tab = open_tab("/?grade=bud")
  tab.click("Fill it in")
  tab.click(cell(5))
  tab.click("Erase")
  expect coach_says(tab)[0] == "Only home" and outlined(tab, "target") == [0]
  expect tab.texts(css(".cross[data-cell='6']")) == ["0"]
  tab.click(cell(6))
  tab.click("Erase")
  expect coach_says(tab)[0] == "Crossed pair"
}

test "a fit that rests on a guessed group isn't used as a reason" {
  tab = open_unguided(:bud)
  for number in [0, 1] { draw(tab, [0, 1], number) }

  for label in ["Combine", "Fill it in"] { tab.click(label) }

  expect pencil_marks(tab, 0) == "01"
  ask_twice(tab)
  expect coach_says(tab)[0] == "Crossed pair"
}

// Hints are the same however their steps were penciled. This notes the steps before each change, as
// the page does.
test "hints that are copied by hand lead to the same hints as filling them in" {
  set_time_limit(120s)
  puzzle = grow(each(Grade.all), each(3, 8, 9, 14))
  var copied = Sheet.blank(puzzle.board)
  for turn in turns_of(puzzle) {
    expect hint_for(puzzle, copied) == some(:deduction(turn.hint))
    copied = Sheet {
      ..with_shown_steps(puzzle.board, puzzle.grade, copied),
      entries: turn.after.entries,
    }
  }
}

fn marks(numbers: [Number]) -> NumberSet { NumberSet.matching(number => numbers.has(number)) }

test "a step is passed over once the pencil marks show all of it" {
  puzzle = lesson(:bud)
  var sheet = Sheet.blank(puzzle.board)
  for number in [1, 2] { sheet.toggle_pencil(puzzle.board, [5], number) }

  expect findings_of(hint_for(puzzle, sheet)) == [(5, [1, 2]), (6, [1, 2])]
  for number in [1, 2] { sheet.toggle_pencil(puzzle.board, [6], number) }

  expect findings_of(hint_for(puzzle, sheet)) == [(4, [0])]
}

test "a lucky pencil mark isn't used as a reason" {
  puzzle = lesson(:sprout)
  var sheet = Sheet.blank(puzzle.board)
  for cell, answer in puzzle.solution { sheet.toggle_pencil(puzzle.board, [cell], answer) }

  expect hint_for(puzzle, sheet) == hint_for(puzzle, Sheet.blank(puzzle.board))
}

test "right marks that no step accounts for aren't used as a reason" {
  puzzle = lesson(each(Grade.leaf, Grade.bud, Grade.bloom, Grade.honey))
  blank = Sheet.blank(puzzle.board)
  first = hint_for(puzzle, blank)
  for cell, answer in puzzle.solution {
    for other in 0..puzzle.board.number_count {
      var sheet = copy blank
      sheet.entries[cell].pencil = marks([answer, other])
      expect hint_for(puzzle, sheet) == first
    }
  }
}

test "penciling every answer changes none of Sprout's hints" {
  puzzle = grow(:sprout, each(1..=10))
  for turn in turns_of(puzzle) {
    var guessed = copy turn.sheet
    for cell, answer in puzzle.solution { guessed.entries[cell].pencil = marks([answer]) }

    expect hint_for(puzzle, guessed) == some(:deduction(turn.hint))
  }
}

test "a harder grade's step counts too" {
  board = lesson(:bud).board
  var sheet = Sheet.blank(board)
  for cell in [5, 6] { sheet.entries[cell].pencil = marks([1, 2]) }

  expect penciled_options(board, with_shown_steps(board, :sprout, sheet))[5] == marks([1, 2])
}

test "a fit of five promises counts only if they're drawn as groups" {
  board = lesson(:bud).board
  var sheet = Sheet.blank(board)
  sheet.entries[6].pencil = marks([1, 2])
  expect with_shown_steps(board, :bud, sheet).steps.is_empty()
  sheet.toggle_group([1, 5], 1)
  sheet.toggle_group([0, 1], 0)
  sheet.toggle_group([5, 6], 2)
  sheet.toggle_group([0, 6, 10], 1)
  sheet.toggle_group([6, 10], 2)
  expect penciled_options(board, with_shown_steps(board, :bud, sheet))[6] == marks([1, 2])
}

test "a step lapses while a number that it rested on is taken out" {
  board = board_from(4, "2>  .   .   .")
  var sheet = Sheet.blank(board)
  sheet.toggle_ink(board, 2, 3)
  for cell in [0, 1] { sheet.entries[cell].pencil = marks([0, 1]) }

  sheet = with_shown_steps(board, :leaf, sheet)
  for left in [marks([0, 1, 3]), marks([0, 1])] {
    sheet.toggle_ink(board, 2, 3)
    expect penciled_options(board, sheet)[0] == left
  }
}

test "saved steps count in any order, and penciling one again doesn't save it twice" {
  puzzle = grow(:bloom, 8)
  for turn in turns_of(puzzle) {
    hint = Hint.deduction(turn.hint)
    reversed = Sheet { ..turn.sheet, steps: turn.sheet.steps.reversed() }
    expect hint_for(puzzle, reversed) == some(hint)
    var twice = copy turn.after
    carry_out(hint, turn.sheet, edit twice)
    expect twice == turn.after
  }
}

test "a saved step that doesn't hold is ignored" {
  puzzle = lesson(:bud)
  var sheet = Sheet.blank(puzzle.board)
  sheet.entries[5].pencil = marks([1, 2])
  first = hint_for(puzzle, sheet)
  promises: List<Promise> = [Promise { clue: each(-1, 3, 99), number: 1, homes: [5] }]
  sheet.steps.push(Step { promises, room: [5], strikes: [Strike { cell: each(5, 99), number: 0 }] })
  expect hint_for(puzzle, sheet) == first
}

// Marks every promise, and lets Combine play. It finds fits that no grade lists.
test "hints keep to the marks that Combine made from promises" {
  set_time_limit(120s)
  puzzle = grow(each(Grade.leaf, Grade.bloom, Grade.honey), each(1..=8))
  board = puzzle.board
  var start = Sheet.blank(board)
  for promise in open_promises(board, opening_options(board)) {
    start.groups.push_unique(Group { number: promise.number, cells: promise.homes })
  }

  start.groups.retain(group => group.cells.size > 1)
  play_out(puzzle, edit start, (found, sheet) => {
    written = sheet.written(board)
    for cell, entry in sheet.entries {
      if written[cell] is none and entry.pencil != NumberSet {} and found.reason is :step(_) {
        expect found.options[cell] == entry.pencil
      }
    }

    sheet = with_shown_steps(board, puzzle.grade, sheet)
    if crowds.combine(board, sheet) is :fit(_, findings) {
      crowds.fill_in(findings, edit sheet)
    } else {
      follow_hint(found, edit sheet)
    }
  })
}

test "a hint doesn't pencil in a number that an earlier hint ruled out" {
  entries = turns_of(grow(:bud, 3)).map(turn => turn.after.entries[9])
  expect Set.of(entries.map(entry => entry.pencil.list())).keys() == [[], [0, 1]]
  expect entries.last()?.ink == some(1)
}

fn says(turn: Turn) -> (Technique?, List<(Int, List<Number>)>) {
  (turn.hint.technique(), findings_of(Hint.deduction(turn.hint)))
}

test "in Bud 3, the sixth hint pencils the marks that stay in cell 9" {
  expect says(turns_of(grow(:bud, 3))[5]).1.has((9, [0, 1]))
}

test "a promise that penciled steps have left one cell is an only home" {
  turns = turns_of(grow(:leaf, 8))
  expect says(turns[12]).1 == [(0, [1, 2]), (8, [1, 2])]
  expect says(turns[15]) == (some(:only_home), [(14, [0])])
  expect turns.size == 19
}

test "a tight fit's threads and conclusion leave out what an earlier hint penciled out" {
  turns = turns_of(grow(:bloom, 8))
  expect says(turns[4]).1.has((16, [0, 1, 2, 3]))
  (technique, left) = says(turns[7])
  expect technique == some(:tight_fit) and left.map(finding => finding.0) == [12, 14, 15, 16]
  expect left[3].1 == [0, 1, 3]
  fives = turns[7].hint.promises().filter(promise => promise.number == 5)
  expect fives.map(promise => copy promise.homes) == [[12, 14, 15]]
}

fn expect_hints_keep_to_their_marks(puzzle: Puzzle) {
  for turn in turns_of(puzzle) {
    expect turn.sheet.entries.all(entry => entry.pencil.single() is none)
    marked = options_as_marked(puzzle.board, turn.sheet)
    for promise in turn.hint.promises() {
      expect promise.homes.all(cell => marked[cell].has(promise.number))
    }

    for finding in turn.hint.findings {
      expect finding.numbers.list().all(number => marked[finding.cell].has(number))
    }

    :step(step) = turn.hint.reason else continue
    expect find_step(puzzle.board, marked, puzzle.grade) == some(step)
  }
}

test "hints keep to the marks that hints made, and give the easiest step that those leave" {
  set_time_limit(120s)
  grade = each(Grade.all)
  seed = each(0..=30)
  expect_hints_keep_to_their_marks(Level { grade, seed: Seed.of(seed) }.puzzle())
}

// Follows the hints to the end, and crosses off the marks that each pencils, down to the answers.
fn expect_steps_to_outlast_crossing_off(puzzle: Puzzle, edit start: Sheet) {
  var taken_out = List<Strike>()
  play_out(puzzle, edit start, (found, sheet) => {
    for strike in taken_out {
      Strike { cell, number } = strike
      expect not found.promises().any(it => it.number == number and it.homes.has(cell))
      expect not found.findings.any(it => it.cell == cell and it.numbers.has(number))
    }

    before = copy sheet
    follow_hint(found, edit sheet)
    expect sheet != before
    if found.reason is :step(step) { taken_out.extend(step.strikes) }
    for finding in found.findings {
      sheet.entries[finding.cell].pencil = NumberSet {}.including(puzzle.solution[finding.cell])
    }
  })
}

// Each game starts with other numbers written, and its steps are still saved once it's erased.
test "what a hint penciled out stays out, whatever was penciled and erased there before" {
  set_time_limit(120s)
  puzzle = grow(each(Grade.bud, Grade.bloom, Grade.honey), each(1..=30))
  var rng = random.new(1), sheet = Sheet.blank(puzzle.board)
  for _ in 0..10 {
    sheet.entries = puzzle.solution.map(answer => Entry {
      ink: if rng.below(4) == 0 { some(answer) } else { none },
    })

    expect_steps_to_outlast_crossing_off(puzzle, edit sheet)
  }
}
