// What "Fill it in" and "Take it out" do to the sheet, and why following hints solves the puzzle.
import ./deduction { Deduction }
import ./finding { are_in_order, are_news, are_true_of, is_filled_in }
import ./hints { Hint, hint_for }
import ./numbers { Number }
import ./puzzle { Puzzle }
import ./sheet { Entry, Sheet, is_ruled_out }
import ./slips { has_no_slip }

// Does what the hint says, which for a slip is to take it out. `asked_on` is the sheet as it was
// when the hint was given, since any marks made after that may be half of the hint's own.
pub fn carry_out(hint: Hint, asked_on: Sheet, edit sheet: Sheet) {
  require asked_on.entries.size == sheet.entries.size

  // It never brings back a number that the player's marks had ruled out.
  claim sheet.entries.size == asked_on.entries.size and every cell, entry in sheet.entries {
    every number: Number {
      not entry.pencil.has(number)
        or (old sheet).entries[cell].pencil.has(number)
        or not is_ruled_out(asked_on.entries[cell], number)
    }
  }

  // It touches only what it's about.
  claim if hint is not :slip(:wrong_group(_)) { sheet.groups == (old sheet).groups }
  claim every cell, entry in sheet.entries {
    is_about(hint, cell) or entry == (old sheet).entries[cell]
  }

  // It keeps a step that it pencils, and forgets none.
  claim sheet.steps.starts_with((old sheet).steps)
  claim if hint is :deduction(found) and found.reason is :step(step) {
    sheet.steps.has(step)
      or every finding in found.findings { finding.numbers.single() is not none }
  }

  claim if hint is :deduction(found) and are_in_order(found.findings) {
    every finding in found.findings { is_filled_in(finding, asked_on, old sheet, sheet) }
  }

  match hint {
    :slip(:wrong_number(cell)) => sheet.entries[cell].ink = none
    :slip(:wrong_pencil(cell)) => sheet.entries[cell] = Entry {}
    :slip(:wrong_group(group)) => sheet.groups.retain(other => other != group)
    :deduction(found) => {
      for at, finding in found.findings {
        invariant every cell, entry in sheet.entries {
          found.findings[..at].any(done => done.cell == cell) or entry == (old sheet).entries[cell]
        }

        finding.show(asked_on, edit sheet)
      }

      if found.reason is :step(step) and found.findings.any(it => it.numbers.single() is none) {
        sheet.steps.push_unique(step)
      }
    }
  }
}

spec fn is_about(hint: Hint, cell: Int) -> Bool {
  match hint {
    :slip(:wrong_number(wrong) | :wrong_pencil(wrong)) => cell == wrong
    :slip(:wrong_group(_)) => false
    :deduction(found) => found.findings.any(finding => finding.cell == cell)
  }
}

// Filling in a deduction makes no slip, and always narrows the sheet. A sheet can only narrow so
// often, and there's a hint until it's solved, so following deductions solves it.
pub proof fn deductions_lead_on(puzzle: Puzzle, sheet: Sheet) {
  require sheet.fits(puzzle.board)
  claim if hint_for(puzzle, sheet) returns hint {
    if hint is some(:deduction(found)) {
      if filled_in(found, sheet) returns after {
        has_no_slip(puzzle, after, []) and is_narrower(after, sheet)
      }
    }
  }

  if hint_for(puzzle, sheet) returns hint {
    if hint is some(:deduction(found)) {
      if filled_in(found, sheet) returns after { filling_in_narrows(puzzle, sheet, found, after) }
    }
  }
}

// A claim can't make a call that edits its argument, so it calls this.
fn filled_in(found: Deduction, sheet: Sheet) -> Sheet {
  var after = sheet
  carry_out(:deduction(found), sheet, edit after)
  after
}

proof fn filling_in_narrows(puzzle: Puzzle, sheet: Sheet, found: Deduction, after: Sheet) {
  require sheet.entries.size == puzzle.board.cells.size, has_no_slip(puzzle, sheet, [])
  require are_true_of(found.findings, puzzle.solution)
  require are_news(found.findings, sheet.written(puzzle.board), sheet)

  require after.entries.size == sheet.entries.size, after.groups == sheet.groups
  require every cell, entry in after.entries {
    is_about(:deduction(found), cell) or entry == sheet.entries[cell]
  }

  require every finding in found.findings { is_filled_in(finding, sheet, sheet, after) }

  claim has_no_slip(puzzle, after, [])
  claim is_narrower(after, sheet)
}

// Whether every number stays written and every ruled-out one stays out, and some cell has changed.
spec fn is_narrower(narrow: Sheet, wide: Sheet) -> Bool {
  narrow.entries.size == wide.entries.size
    and (every cell, entry in wide.entries {
      (entry.ink is none or narrow.entries[cell].ink == entry.ink) and every number: Number {
        not is_ruled_out(entry, number) or is_ruled_out(narrow.entries[cell], number)
      }
    })
    and any cell, entry in wide.entries {
      narrow.entries[cell].ink != entry.ink or any number: Number {
        narrow.entries[cell].pencil.has(number) != entry.pencil.has(number)
      }
    }
}
