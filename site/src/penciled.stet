// The steps that the player has penciled in, and the options that they leave for hints.
//
// A mark may be a guess, so it only counts where a step accounts for it. Marks can't show a step
// once one of its cells is filled or erased, so steps are saved in `Sheet.steps`, in two ways:
//
// - `carry_out` saves the step of a hint that it pencils in.
// - `game.change` calls `with_shown_steps` just *before* each move, which saves those that were
//   penciled by hand or by Combine while the marks still show them in full.
//
// So a step that the last move finished isn't saved yet, and nor is one in work from an early
// version. That's why `hint_for` and `options_left` call `with_shown_steps` again, on a copy.
//
// No saved step is trusted. `penciled_options` replays those that still hold, and takes a number
// out of a cell only if the cell's marks leave it out too.
import ./board { Board }
import ./completions { keeps_completions, narrow_by, options_beside }
import ./crowds { fitting_promises }
import ./finding { Finding }
import ./grades { Grade, technique_of }
import ./numbers { Number, NumberSet }
import ./options { Options, is_within, opening_options }
import ./search { open_promises, step_of }
import ./sheet { Sheet, Written, is_ruled_out }
import ./step { Promise, Step }

// What each cell could hold, after all the steps that are penciled on this sheet, saved or not.
pub fn options_left(board: Board, grade: Grade, sheet: Sheet) -> Options {
  penciled_options(board, with_shown_steps(board, grade, sheet))
}

// What each cell could hold, without the numbers that the sheet's saved steps took out of it and
// its marks still leave out.
pub fn penciled_options(board: Board, sheet: Sheet) -> Options {
  require sheet.entries.size == board.cells.size
  claim is_within(result, opening_options(board)) and are_in_view(result, board, sheet)
  claim keeps_completions(board, sheet.written(board), result)

  // What a step that still holds took out of a cell stays out, while the cell's marks leave it out.
  claim every step in sheet.steps {
    not step.is_justified(board, result) or every strike in step.strikes {
      not is_ruled_out(sheet.entries[strike.cell], strike.number)
        or not result[strike.cell].has(strike.number)
    }
  }

  written = sheet.written(board)
  bare = options_beside(board, written)
  reached = options_after(board, written, sheet.steps, bare)
  options = List.filled_by(bare.size, cell => {
    marked = sheet.entries[cell].narrow(bare[cell])
    NumberSet.matching(number => reached[cell].has(number) or marked.has(number))
  })

  // A step that holds with these options held with the narrower ones too, so it was taken.
  prove is_within(reached, options)
  prove every step in sheet.steps {
    not step.is_justified(board, options) or step.is_justified(board, reached)
  }

  options
}

// Takes each of the steps that still holds. One doesn't if a number that it rested on has gone.
fn options_after(board: Board, written: Written, steps: [Step], bare: Options) -> Options {
  proved require keeps_completions(board, written, bare)
  claim is_within(result, bare) and keeps_completions(board, written, result)
  claim not steps.any(step => step.advances(board, result))

  var options = bare
  while steps.first_where(step => step.advances(board, options)) is some(step) {
    narrow_by(step, board, written, edit options)
  }

  options
}

// Whether the player can see all that's been ruled out of the empty cells: either a clue forbids
// it, or pencil marks leave it out.
pub spec fn are_in_view(options: Options, board: Board, sheet: Sheet) -> Bool {
  options.size == sheet.entries.size and every cell, entry in sheet.entries {
    sheet.written(board)[cell] is not none or every number: Number {
      options[cell].has(number)
        or number >= board.number_count
        or board.is_forbidden(cell, number)
        or is_ruled_out(entry, number)
    }
  }
}

// The same sheet, whose steps now include all that its marks show. It only proposes them.
pub fn with_shown_steps(board: Board, grade: Grade, sheet: Sheet) -> Sheet {
  require sheet.entries.size == board.cells.size
  claim result.entries == sheet.entries and result.groups == sheet.groups
  claim result.steps.starts_with(sheet.steps)

  var steps = sheet.steps, options = penciled_options(board, sheet)
  while shown_step(board, grade, sheet, options) is some(step) {
    step.apply(edit options)
    steps.push_unique(step)
  }

  Sheet { ..sheet, steps }
}

// The smallest step that narrows these options, and that the marks show in full.
fn shown_step(board: Board, grade: Grade, sheet: Sheet, options: Options) -> Step? {
  // This runs on every move, and most have no marks to account for.
  are_accounted_for =
    options.size.all_below(cell => sheet.entries[cell].narrow(options[cell]) == options[cell])

  if are_accounted_for { return none }
  shown = try fitting_promises(open_promises(board, options), (promises, findings) => {
    findings.all(finding => finding.numbers.single() is none and finding.is_shown(sheet))
      and findings.any(finding => finding.numbers != options[finding.cell])
      and not is_luck(grade, sheet, step_of(promises, options), findings)
  })

  step_of(shown, options)
}

// Whether marks that agree with the step are too little to show that the player took it.
fn is_luck(grade: Grade, sheet: Sheet, step: Step, findings: [Finding]) -> Bool {
  is_large_and_undrawn(step, sheet)
    or is_harder_and_guessed(step, findings, grade, sheet)
    or hides_smaller_step(step, findings)
}

// A fit that's too large for any technique only comes from the player's groups.
fn is_large_and_undrawn(step: Step, sheet: Sheet) -> Bool {
  technique_of(step) is none and not step.promises.all(promise => is_drawn(promise, sheet))
}

fn is_drawn(promise: Promise, sheet: Sheet) -> Bool {
  sheet.groups.any(group => {
    group.number == promise.number and promise.homes.all(cell => group.cells.has(cell))
  })
}

// Lone marks may be guesses at the answers, which mustn't pass for a harder grade's step.
fn is_harder_and_guessed(step: Step, findings: [Finding], grade: Grade, sheet: Sheet) -> Bool {
  findings.all(finding => sheet.entries[finding.cell].pencil.single() is not none)
    and not grade.allows(step)
}

// One cell's marks can't show a smaller step that's hidden inside a shared home.
fn hides_smaller_step(step: Step, findings: [Finding]) -> Bool {
  findings.size == 1
    and fitting_promises(step.promises, (_, _) => true) is some(inner)
    and inner.size < step.promises.size
}
