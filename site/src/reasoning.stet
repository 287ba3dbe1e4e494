// Works out the next thing that a player could conclude. Nothing here sees the solution, so a hint
// can only follow from the clues and the numbers on the board.
import ./board { Board }
import ./completions {
  are_open_where_empty, completes, keeps_completions, narrow_by, options_beside,
}
import ./deduction { Deduction, are_left_by, is_last_number, is_reasoned, keeps_to_grade }
import ./finding { Finding, are_in_order, are_news, are_true_of }
import ./grades { Grade }
import ./numbers { Number }
import ./options { Options, admits, is_within, opening_options }
import ./penciled { are_in_view, penciled_options }
import ./puzzle { never_run_out }
import ./search { find_step }
import ./settled { fill_home, leave_a_choice, only_home, settled_boards_are_full }
import ./sheet { Sheet, Written }
import ./step { Step, Strike }

// The easiest step that the sheet doesn't show yet. Pencil marks aren't taken on trust: they only
// count where a step accounts for them. `spares` are tried if the search finds nothing.
pub fn next_deduction(board: Board, grade: Grade, spares: [Step], sheet: Sheet) -> Deduction? {
  require sheet.entries.size == board.cells.size
  proved require every step in spares { grade.allows(step) }
  claim if result is some(found) { keeps_to_grade(found, grade) }
  claim if result is some(found) { is_reasoned(found, board, sheet.written(board)) }
  claim if result is some(found) { are_news(found.findings, sheet.written(board), sheet) }
  claim if result is some(found) { are_in_view(found.options, board, sheet) }

  // It brings back nothing that the sheet's steps penciled out, except to rule it out once more in
  // a cell that they've left one number. A last number needs only clues.
  claim if result is some(found) and found.reason is :step(step) {
    if penciled_options(board, sheet) returns start {
      every cell, numbers in found.options {
        every number: Number {
          not numbers.has(number)
            or start[cell].has(number)
            or (start[cell].single() is not none and step.strikes.has(Strike { cell, number }))
        }
      }
    }
  }

  // This holds on any board, even one whose larger numbers could go many ways. What's concluded is
  // true of every one of those ways.
  claim every filling: List<Number> {
    if result is some(found) and completes(board, sheet.written(board), filling) {
      are_true_of(found.findings, filling)
    }
  }

  // It never gives up while a board that the spare steps finish has an empty cell.
  claim every filling: List<Number> {
    if completes(board, sheet.written(board), filling) and never_run_out(board, spares, filling) {
      result is not none or not sheet.written(board).has(none)
    }
  }

  written = sheet.written(board)
  if last_number(board, written, options_beside(board, written)) is some(found) { return found }
  var options = penciled_options(board, sheet)
  spec start = options
  loop {
    invariant is_within(options, start)
    invariant is_within(options, opening_options(board))
      and keeps_completions(board, written, options)
    invariant are_in_view(options, board, sheet)
    invariant every cell, numbers in options {
      written[cell] is not none or numbers.single() is none or numbers == start[cell]
    }

    // The search would pass over an only home in a cell that's settled.
    if only_home(board, written, options) is some(promise)
        and options[promise.homes[0]].single() is not none {
      return fill_home(board, promise, options)
    }

    step = next_step(board, grade, spares, options) else {
      prove every filling: List<Number> {
        if completes(board, written, filling) and never_run_out(board, spares, filling) {
          not written.has(none)
        }
      } by {
        if completes(board, written, filling) and never_run_out(board, spares, filling) {
          prove every cell, numbers in options { numbers.is_only(filling[cell]) }
          settled_boards_are_full(board, spares, written, options, filling)
        }
      }

      return none
    }

    before = options
    findings = follow(board, written, step, edit options)
    if not findings.all(finding => finding.is_shown(sheet)) {
      return Deduction { options: before, reason: :step(step), findings }
    }
  }
}

fn last_number(board: Board, written: Written, options: Options) -> Deduction? {
  proved require written.size == board.cells.size, are_open_where_empty(board, written, options)
  proved require every at, cell in board.cells { cell.given is none or written[at] is not none }
  claim if result is some(found) {
    found.options == options
      and found.reason is :last_number
      and found.findings.size == 1
      and is_last_number(board, found.findings[0])
  }

  claim if result is none { leave_a_choice(board, written) }

  for cell, numbers in options {
    if written[cell] is none and numbers.single() is not none {
      return Deduction { options, reason: :last_number, findings: [Finding { cell, numbers }] }
    }
  }

  none
}

fn next_step(board: Board, grade: Grade, spares: [Step], options: Options) -> Step? {
  proved require every step in spares { grade.allows(step) }
  claim if result is some(step) { grade.allows(step) and step.advances(board, options) }
  claim if result is none { not spares.any(step => step.advances(board, options)) }

  if find_step(board, options, grade) is some(step)
      and grade.allows(step)
      and step.advances(board, options) {
    return step
  }

  spares.first_where(step => step.advances(board, options))
}

// Takes the step, and says what's left in each cell that it bears on.
fn follow(board: Board, written: Written, step: Step, edit options: Options) -> List<Finding> {
  proved require step.is_justified(board, options), keeps_completions(board, written, options)
  claim is_within(options, old options) and keeps_completions(board, written, options)
  claim every cell, numbers in options {
    written[cell] is not none
      or numbers == (old options)[cell]
      or result.has(Finding { cell, numbers })
  }

  claim are_left_by(result, step, old options) and are_in_order(result)
  claim every finding in result {
    0 <= finding.cell < written.size and written[finding.cell] is none
  }

  claim every filling: List<Number> {
    if admits(options, filling) { are_true_of(result, filling) }
  }

  before = options
  narrow_by(step, board, written, edit options)

  // Where each cell keeps one promise, all of them are worth marking, even any that lost nothing.
  is_full = not step.room.any(cell => step.is_shared(cell))
  var findings = List<Finding>()
  for cell, numbers in options {
    if written[cell] is not none { continue }
    is_crowded = is_full and step.room.has(cell)
    if is_crowded or numbers != before[cell] { findings.push(Finding { cell, numbers }) }
  }

  findings
}
