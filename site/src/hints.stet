// What to tell a player who asks for help.
import ./board { Board }
import ./deduction { Deduction, is_reasoned, keeps_to_grade }
import ./finding { are_in_order, are_news, are_true_of, is_filled_in }
import ./numbers { Number }
import ./options { Options, opening_options }
import ./penciled { are_in_view, options_left, with_shown_steps }
import ./puzzle { Puzzle }
import ./reasoning { next_deduction }
import ./sheet { Entry, Group, Sheet, is_kept_by, is_ruled_out }

// A slip comes before any deduction, since reasoning on from it would lead nowhere.
pub type Hint =
  | wrong_number(cell: Int)
  | wrong_pencil(cell: Int)
  | wrong_group(group: Group)
  | deduction(Deduction)

pub fn hint_for(puzzle: Puzzle, sheet: Sheet) -> Hint? {
  require sheet.fits(puzzle.board)

  // There's always a hint until the puzzle is solved, and it keeps to the grade's techniques.
  claim (result is none) == is_solved(puzzle, sheet)
  claim if result is some(:deduction(found)) {
    keeps_to_grade(found, puzzle.grade) and are_true_of(found.findings, puzzle.solution)
  }

  // A deduction's reasons hold and are in view, and it tells the player something new.
  claim if result is some(:deduction(found)) {
    is_reasoned(found, puzzle.board, sheet.written(puzzle.board))
      and are_in_view(found.options, puzzle.board, sheet)
      and are_news(found.findings, sheet.written(puzzle.board), sheet)
  }

  // Nothing that's right is called a slip, and nothing is deduced while there is one.
  claim match result {
    some(:wrong_number(cell)) => is_wrong_number(puzzle, sheet, cell)
    some(:wrong_pencil(cell)) => is_wrong_pencil(puzzle, sheet, cell)
    some(:wrong_group(group)) => sheet.groups.has(group) and not is_kept_by(group, puzzle.solution)
    some(:deduction(_)) => has_no_slip(puzzle, sheet)
    none => true
  }

  if is_solved(puzzle, sheet) { return none }
  if first_slip(puzzle, sheet, []) is some(slip) { return slip }
  noted = with_shown_steps(puzzle.board, puzzle.grade, sheet)
  :deduction(try next_deduction(puzzle.board, puzzle.grade, puzzle.steps, noted))
}

// The player wrote a number there, and the solution has another.
spec fn is_wrong_number(puzzle: Puzzle, sheet: Sheet, cell: Int) -> Bool {
  puzzle.board.cells.get(cell) is some(place)
    and place.given is none
    and sheet.entries.get(cell) is some(entry)
    and entry.ink is some(number)
    and puzzle.solution.get(cell) != some(number)
}

// Pencil marks are showing there, and the solution's number isn't one of them.
spec fn is_wrong_pencil(puzzle: Puzzle, sheet: Sheet, cell: Int) -> Bool {
  puzzle.board.cells.get(cell) is some(place)
    and place.given is none
    and sheet.entries.get(cell) is some(entry)
    and entry.ink is none
    and puzzle.solution.get(cell) is some(answer)
    and not entry.pencil.has(answer)
    and any mark: Number { entry.pencil.has(mark) }
}

spec fn is_slip(hint: Hint, puzzle: Puzzle, sheet: Sheet) -> Bool {
  match hint {
    :wrong_number(cell) => is_wrong_number(puzzle, sheet, cell)
    :wrong_pencil(cell) => is_wrong_pencil(puzzle, sheet, cell)
    :wrong_group(group) => sheet.groups.has(group) and not is_kept_by(group, puzzle.solution)
    :deduction(_) => false
  }
}

spec fn has_no_slip(puzzle: Puzzle, sheet: Sheet) -> Bool {
  (every group in sheet.groups { is_kept_by(group, puzzle.solution) })
    and every cell in 0..sheet.entries.size {
      not is_wrong_number(puzzle, sheet, cell) and not is_wrong_pencil(puzzle, sheet, cell)
    }
}

pub fn is_solved(puzzle: Puzzle, sheet: Sheet) -> Bool {
  require sheet.entries.size == puzzle.board.cells.size

  sheet.written(puzzle.board) == puzzle.solution.map(number => some(number))
}

// A slip on a sheet that this deduction is open on. Some of the numbers that it leaves in a cell
// are a start on it, even if the answer isn't among them yet.
pub fn slip_beside(found: Deduction, puzzle: Puzzle, sheet: Sheet) -> Hint? {
  require sheet.fits(puzzle.board)

  // It finds a slip if there's any but such a start, and calls nothing else one.
  claim if result is some(slip) { is_slip(slip, puzzle, sheet) }
  claim if result is some(:wrong_pencil(cell)) { not is_begun(found, sheet, cell) }
  claim if result is none {
    (every group in sheet.groups { is_kept_by(group, puzzle.solution) })
      and every cell in 0..sheet.entries.size {
        not is_wrong_number(puzzle, sheet, cell)
          and (not is_wrong_pencil(puzzle, sheet, cell) or is_begun(found, sheet, cell))
      }
  }

  begun = found.findings.filter(finding => {
    sheet.entries[finding.cell].pencil.list().all(mark => finding.numbers.has(mark))
  })

  cells = begun.map(finding => finding.cell)
  prove every cell in 0..sheet.entries.size { cells.has(cell) == is_begun(found, sheet, cell) }
  first_slip(puzzle, sheet, cells)
}

// Whether the deduction is about this cell, and leaves it every number that's marked there.
spec fn is_begun(found: Deduction, sheet: Sheet, cell: Int) -> Bool {
  sheet.entries.get(cell) is some(entry) and any finding in found.findings {
    finding.cell == cell
      and every mark: Number { finding.numbers.has(mark) or not entry.pencil.has(mark) }
  }
}

// It passes over the pencil marks in the cells that are `unfinished`.
fn first_slip(puzzle: Puzzle, sheet: Sheet, unfinished: [Int]) -> Hint? {
  require sheet.fits(puzzle.board)
  claim if result is some(slip) { is_slip(slip, puzzle, sheet) }
  claim if result is some(:wrong_pencil(cell)) { not unfinished.has(cell) }
  claim if result is none {
    (every group in sheet.groups { is_kept_by(group, puzzle.solution) })
      and every cell in 0..sheet.entries.size {
        not is_wrong_number(puzzle, sheet, cell)
          and (not is_wrong_pencil(puzzle, sheet, cell) or unfinished.has(cell))
      }
  }

  written = sheet.written(puzzle.board)
  for cell, answer in puzzle.solution {
    if (written[cell] else answer) != answer { return :wrong_number(cell) }
  }

  for cell, answer in puzzle.solution {
    if unfinished.has(cell) { continue }
    if written[cell] is none and not sheet.entries[cell].allows(answer) {
      return :wrong_pencil(cell)
    }
  }

  group = try sheet.groups.first_where(group => {
    not group.cells.any(cell => puzzle.solution[cell] == group.number)
  })

  :wrong_group(group)
}

// Does what the hint says, which for a slip is to take it out. `asked_on` is the sheet as it was
// when the hint was given, since any marks made after that may be half of the hint's own.
pub fn Hint.carry_out(self, asked_on: Sheet, edit sheet: Sheet) {
  require asked_on.entries.size == sheet.entries.size

  // It never brings back a number that the player's marks had ruled out.
  claim sheet.entries.size == asked_on.entries.size and every cell, entry in sheet.entries {
    every number: Number {
      not entry.pencil.has(number)
        or (old sheet).entries[cell].pencil.has(number)
        or not is_ruled_out(asked_on.entries[cell], number)
    }
  }

  // It touches only what it's about.
  claim if self is not :wrong_group(_) { sheet.groups == (old sheet).groups }
  claim every cell, entry in sheet.entries {
    is_about(self, cell) or entry == (old sheet).entries[cell]
  }

  // It keeps a step that it pencils, and forgets none.
  claim sheet.steps.starts_with((old sheet).steps)
  claim if self is :deduction(found) and found.reason is :step(step) {
    sheet.steps.has(step)
      or every finding in found.findings { finding.numbers.single() is not none }
  }

  claim if self is :deduction(found) and are_in_order(found.findings) {
    every finding in found.findings { is_filled_in(finding, asked_on, old sheet, sheet) }
  }

  match self {
    :wrong_number(cell) => sheet.entries[cell].ink = none
    :wrong_pencil(cell) => sheet.entries[cell] = Entry {}
    :wrong_group(group) => sheet.groups.retain(other => other != group)
    :deduction(found) => {
      for at, finding in found.findings {
        invariant every cell, entry in sheet.entries {
          found.findings[..at].any(done => done.cell == cell) or entry == (old sheet).entries[cell]
        }

        finding.show(asked_on, edit sheet)
      }

      if found.reason is :step(step) and found.findings.any(it => it.numbers.single() is none) {
        sheet.steps.push_unique(step)
      }
    }
  }
}

spec fn is_about(hint: Hint, cell: Int) -> Bool {
  match hint {
    :wrong_number(wrong) | :wrong_pencil(wrong) => cell == wrong
    :wrong_group(_) => false
    :deduction(found) => found.findings.any(finding => finding.cell == cell)
  }
}

// Filling in a deduction makes no slip, and always narrows the sheet. A sheet can only narrow so
// often, and there's a hint until it's solved, so following deductions solves it.
pub proof fn deductions_lead_on(puzzle: Puzzle, sheet: Sheet) {
  require sheet.fits(puzzle.board)
  claim if hint_for(puzzle, sheet) returns hint {
    if hint is some(:deduction(found)) {
      if filled_in(found, sheet) returns after {
        has_no_slip(puzzle, after) and is_narrower(after, sheet)
      }
    }
  }

  if hint_for(puzzle, sheet) returns hint {
    if hint is some(:deduction(found)) {
      if filled_in(found, sheet) returns after { filling_in_narrows(puzzle, sheet, found, after) }
    }
  }
}

// A claim can't make a call that edits its argument, so it calls this.
fn filled_in(found: Deduction, sheet: Sheet) -> Sheet {
  var after = sheet
  Hint.deduction(found).carry_out(sheet, edit after)
  after
}

proof fn filling_in_narrows(puzzle: Puzzle, sheet: Sheet, found: Deduction, after: Sheet) {
  require sheet.entries.size == puzzle.board.cells.size, has_no_slip(puzzle, sheet)
  require are_true_of(found.findings, puzzle.solution)
  require are_news(found.findings, sheet.written(puzzle.board), sheet)

  require after.entries.size == sheet.entries.size, after.groups == sheet.groups
  require every cell, entry in after.entries {
    is_about(:deduction(found), cell) or entry == sheet.entries[cell]
  }

  require every finding in found.findings { is_filled_in(finding, sheet, sheet, after) }

  claim has_no_slip(puzzle, after)
  claim is_narrower(after, sheet)
}

// Whether every number stays written and every ruled-out one stays out, and some cell has changed.
spec fn is_narrower(narrow: Sheet, wide: Sheet) -> Bool {
  narrow.entries.size == wide.entries.size
    and (every cell, entry in wide.entries {
      (entry.ink is none or narrow.entries[cell].ink == entry.ink) and every number: Number {
        not is_ruled_out(entry, number) or is_ruled_out(narrow.entries[cell], number)
      }
    })
    and any cell, entry in wide.entries {
      narrow.entries[cell].ink != entry.ink or any number: Number {
        narrow.entries[cell].pencil.has(number) != entry.pencil.has(number)
      }
    }
}

// Whether the sheet still has the pencil marks of the steps that this deduction passed over.
fn is_supported_by(found: Deduction, board: Board, sheet: Sheet) -> Bool {
  require sheet.entries.size == board.cells.size, found.options.size == board.cells.size
  claim result == are_in_view(found.options, board, sheet)

  written = sheet.written(board)
  for cell, opening in opening_options(board) {
    showing = sheet.entries[cell].narrow(opening).list()
    if written[cell] is none and not showing.all(number => found.options[cell].has(number)) {
      return false
    }
  }

  true
}

fn is_outdated(found: Deduction, left: Options) -> Bool {
  require found.findings.all(finding => 0 <= finding.cell < left.size)
  claim result == not keeps_within(found, left)

  found.promises().any(it => it.homes.any(cell => not left[cell].has(it.number)))
    or found.findings.any(it => it.numbers.list().any(number => not left[it.cell].has(number)))
}

// Whether every number that it threads through a cell, or offers there, is one of these options.
spec fn keeps_within(found: Deduction, options: Options) -> Bool {
  (every promise in found.promises() {
    every cell in promise.homes { options.get(cell) is some(left) and left.has(promise.number) }
  })
    and every finding in found.findings {
      options.get(finding.cell) is some(left)
        and every number: Number { left.has(number) or not finding.numbers.has(number) }
    }
}

// Whether a hint that was given for one sheet has nothing more to say about a later one. A
// deduction stays while its pencil marks are being made, one key at a time.
pub fn Hint.is_spent(self, puzzle: Puzzle, asked_on: Sheet, sheet: Sheet) -> Bool {
  // A deduction never outlives the numbers that it was reasoned from, or the marks that show the
  // steps before it.
  claim if self is :deduction(found) and not result {
    asked_on.written(puzzle.board) == sheet.written(puzzle.board)
      and are_in_view(found.options, puzzle.board, sheet)
  }

  // Nor does it stay to thread or offer a number that a penciled step has taken out of a cell.
  claim if self is :deduction(found) and not result {
    if options_left(puzzle.board, puzzle.grade, sheet) returns left { keeps_within(found, left) }
  }

  // A slip only stays up while it's still a mistake, and a deduction stays while it's of use.
  claim match self {
    :wrong_number(cell) => result or is_wrong_number(puzzle, sheet, cell)
    :wrong_pencil(cell) => result or is_wrong_pencil(puzzle, sheet, cell)
    :wrong_group(group) => result or sheet.groups.has(group)
    :deduction(found) => not (result
      and asked_on.written(puzzle.board) == sheet.written(puzzle.board)
      and are_in_view(found.options, puzzle.board, sheet)
      and are_news(found.findings, sheet.written(puzzle.board), sheet)
      and if options_left(puzzle.board, puzzle.grade, sheet) returns left {
        keeps_within(found, left)
      })
  }

  :deduction(found) = self else return hint_for(puzzle, sheet) != some(self)
  if asked_on.written(puzzle.board) != sheet.written(puzzle.board) { return true }
  if not is_supported_by(found, puzzle.board, sheet) { return true }
  if is_outdated(found, options_left(puzzle.board, puzzle.grade, sheet)) { return true }
  found.findings.all(finding => {
    marks = sheet.entries[finding.cell].pencil
    wanted = asked_on.entries[finding.cell].narrow(finding.numbers)
    finding.is_shown(sheet) and wanted.list().all(number => marks.has(number))
  })
}
