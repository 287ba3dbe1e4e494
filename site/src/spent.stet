// Notices when a hint that's open should close, because it's done or has gone stale.
import ./board { Board }
import ./deduction { Deduction }
import ./finding { are_news }
import ./hints { Hint, hint_for }
import ./numbers { Number }
import ./options { Options, opening_options }
import ./penciled { are_in_view, options_left }
import ./puzzle { Puzzle }
import ./sheet { Sheet }
import ./slips { is_slip }

// Whether a hint that was given for one sheet has nothing more to say about a later one. A
// deduction stays while its pencil marks are being made, one key at a time.
pub fn is_spent(hint: Hint, puzzle: Puzzle, asked_on: Sheet, sheet: Sheet) -> Bool {
  // A slip only stays up while it's still a mistake.
  claim if hint is :slip(slip) and not result { is_slip(slip, puzzle, sheet) }

  // A deduction only stays while it still stands. It does stay then, if it's still news.
  claim if hint is :deduction(found) and not result { still_stands(found, puzzle, asked_on, sheet) }
  claim if hint is :deduction(found) and still_stands(found, puzzle, asked_on, sheet) {
    if are_news(found.findings, sheet.written(puzzle.board), sheet) { not result }
  }

  :deduction(found) = hint else return hint_for(puzzle, sheet) != some(hint)
  if asked_on.written(puzzle.board) != sheet.written(puzzle.board) { return true }
  if not is_supported_by(found, puzzle.board, sheet) { return true }
  if is_outdated(found, options_left(puzzle.board, puzzle.grade, sheet)) { return true }
  found.findings.all(finding => {
    marks = sheet.entries[finding.cell].pencil
    wanted = asked_on.entries[finding.cell].narrow(finding.numbers)
    finding.is_shown(sheet) and wanted.list().all(number => marks.has(number))
  })
}

// Whether the sheet still has the numbers that it was reasoned from, and the marks that show the
// steps before it, and no penciled step has taken out a number that it threads or offers.
spec fn still_stands(found: Deduction, puzzle: Puzzle, asked_on: Sheet, sheet: Sheet) -> Bool {
  asked_on.written(puzzle.board) == sheet.written(puzzle.board)
    and are_in_view(found.options, puzzle.board, sheet)
    and if options_left(puzzle.board, puzzle.grade, sheet) returns left {
      keeps_within(found, left)
    }
}

// Whether every number that it threads through a cell, or offers there, is one of these options.
spec fn keeps_within(found: Deduction, options: Options) -> Bool {
  (if found.reason is :step(step) {
    every promise in step.promises {
      every cell in promise.homes { options.get(cell) is some(left) and left.has(promise.number) }
    }
  })
    and every finding in found.findings {
      options.get(finding.cell) is some(left)
        and every number: Number { left.has(number) or not finding.numbers.has(number) }
    }
}

// Whether the sheet still has the pencil marks of the steps that this deduction passed over.
fn is_supported_by(found: Deduction, board: Board, sheet: Sheet) -> Bool {
  require sheet.entries.size == board.cells.size, found.options.size == board.cells.size
  claim result == are_in_view(found.options, board, sheet)

  written = sheet.written(board)
  for cell, opening in opening_options(board) {
    showing = sheet.entries[cell].narrow(opening).list()
    if written[cell] is none and not showing.all(number => found.options[cell].has(number)) {
      return false
    }
  }

  true
}

fn is_outdated(found: Deduction, left: Options) -> Bool {
  require found.findings.all(finding => 0 <= finding.cell < left.size)
  claim result == not keeps_within(found, left)

  found.promises().any(it => it.homes.any(cell => not left[cell].has(it.number)))
    or found.findings.any(it => it.numbers.list().any(number => not left[it.cell].has(number)))
}
