// What to tell a player who asks for help.
import ./numbers { Number }
import ./puzzle { Puzzle }
import ./reasoning { Deduction, are_in_view, are_news, are_true_of, is_reasoned, next_deduction }
import ./sheet { Entry, Group, Sheet, is_kept_by, is_ruled_out }

// A slip comes before any deduction, since reasoning on from it would lead nowhere.
pub type Hint =
  | wrong_number(cell: Int)
  | wrong_pencil(cell: Int)
  | wrong_group(group: Group)
  | deduction(Deduction)

pub fn hint_for(puzzle: Puzzle, sheet: Sheet) -> Hint? {
  require sheet.fits(puzzle.board)

  // There's always a hint until the puzzle is solved, and it keeps to the grade's techniques.
  claim (result is none) == is_solved(puzzle, sheet)
  claim if result is some(:deduction(found)) {
    puzzle.grade.allows(found.step) and are_true_of(found.findings, puzzle.solution)
  }

  // A deduction's reasons hold and are in view, and it tells the player something new.
  claim if result is some(:deduction(found)) {
    is_reasoned(found, puzzle.board, sheet.written(puzzle.board))
      and are_in_view(found.options, puzzle.board, sheet)
      and are_news(found.findings, sheet.written(puzzle.board), sheet)
  }

  // Nothing that's right is called a slip, and nothing is deduced while there is one.
  claim match result {
    some(:wrong_number(cell)) => is_wrong_number(puzzle, sheet, cell)
    some(:wrong_pencil(cell)) => is_wrong_pencil(puzzle, sheet, cell)
    some(:wrong_group(group)) => sheet.groups.has(group) and not is_kept_by(group, puzzle.solution)
    some(:deduction(_)) => has_no_slip(puzzle, sheet)
    none => true
  }

  if is_solved(puzzle, sheet) { return none }
  if first_slip(puzzle, sheet) is some(slip) { return slip }
  :deduction(try next_deduction(puzzle.board, puzzle.grade, puzzle.steps, sheet))
}

// The player wrote a number there, and the solution has another.
spec fn is_wrong_number(puzzle: Puzzle, sheet: Sheet, cell: Int) -> Bool {
  puzzle.board.cells.get(cell) is some(place)
    and place.given is none
    and sheet.entries.get(cell) is some(entry)
    and entry.ink is some(number)
    and puzzle.solution.get(cell) != some(number)
}

// Pencil marks are showing there, and the solution's number isn't one of them.
spec fn is_wrong_pencil(puzzle: Puzzle, sheet: Sheet, cell: Int) -> Bool {
  puzzle.board.cells.get(cell) is some(place)
    and place.given is none
    and sheet.entries.get(cell) is some(entry)
    and entry.ink is none
    and puzzle.solution.get(cell) is some(answer)
    and not entry.pencil.has(answer)
    and any mark: Number { entry.pencil.has(mark) }
}

spec fn has_no_slip(puzzle: Puzzle, sheet: Sheet) -> Bool {
  (every group in sheet.groups { is_kept_by(group, puzzle.solution) })
    and every cell in 0..sheet.entries.size {
      not is_wrong_number(puzzle, sheet, cell) and not is_wrong_pencil(puzzle, sheet, cell)
    }
}

pub fn is_solved(puzzle: Puzzle, sheet: Sheet) -> Bool {
  require sheet.entries.size == puzzle.board.cells.size

  sheet.written(puzzle.board) == puzzle.solution.map(number => some(number))
}

fn first_slip(puzzle: Puzzle, sheet: Sheet) -> Hint? {
  written = sheet.written(puzzle.board)
  for cell, answer in puzzle.solution {
    if (written[cell] else answer) != answer { return :wrong_number(cell) }
  }

  for cell, answer in puzzle.solution {
    marks = sheet.entries[cell].pencil
    if written[cell] is none and not marks.list().is_empty() and not marks.has(answer) {
      return :wrong_pencil(cell)
    }
  }

  group = try sheet.groups.first_where(group => {
    not group.cells.any(cell => puzzle.solution[cell] == group.number)
  })

  :wrong_group(group)
}

// Does what the hint says, which for a slip is to take it out. `asked_on` is the sheet as it was
// when the hint was given, since any marks made after that may be half of the hint's own.
pub fn Hint.carry_out(self, asked_on: Sheet, edit sheet: Sheet) {
  require asked_on.entries.size == sheet.entries.size

  // It never brings back a number that the player's marks had ruled out.
  claim sheet.entries.size == asked_on.entries.size and every cell, entry in sheet.entries {
    every number: Number {
      not entry.pencil.has(number)
        or (old sheet).entries[cell].pencil.has(number)
        or not is_ruled_out(asked_on.entries[cell], number)
    }
  }

  match self {
    :wrong_number(cell) => sheet.entries[cell].ink = none
    :wrong_pencil(cell) => sheet.entries[cell] = Entry {}
    :wrong_group(group) => sheet.groups.retain(other => other != group)
    :deduction(found) => for finding in found.findings { finding.show(asked_on, edit sheet) }
  }
}

// Whether a hint that was given for one sheet has nothing more to say about a later one. A
// deduction stays while its pencil marks are being made, one key at a time.
pub fn Hint.is_spent(self, puzzle: Puzzle, asked_on: Sheet, sheet: Sheet) -> Bool {
  // A deduction never outlives the numbers that it was reasoned from, or the marks that show the
  // steps before it.
  claim if self is :deduction(found) and not result {
    asked_on.written(puzzle.board) == sheet.written(puzzle.board)
      and are_in_view(found.options, puzzle.board, sheet)
  }

  :deduction(found) = self else return hint_for(puzzle, sheet) != some(self)
  if asked_on.written(puzzle.board) != sheet.written(puzzle.board) { return true }
  if not found.is_supported_by(puzzle.board, sheet) { return true }
  found.findings.all(finding => {
    marks = sheet.entries[finding.cell].pencil
    finding.is_shown(sheet)
      and finding.marks_after(asked_on).list().all(number => marks.has(number))
  })
}
