// Recognizes the steps that the player has penciled in, by hand or with Combine. It only proposes,
// and a hint checks each step before it builds on it.
import ./board { Board }
import ./crowds { find_fit }
import ./deduction { Promise, Step }
import ./grades { Grade }
import ./options { Options }
import ./reasoning { Finding, penciled_options }
import ./search { open_promises, step_of }
import ./sheet { Group, Sheet }

// The same sheet, whose steps now include all that its marks show.
pub fn with_shown_steps(board: Board, grade: Grade, sheet: Sheet) -> Sheet {
  require sheet.entries.size == board.cells.size
  claim result.entries == sheet.entries and result.groups == sheet.groups
  claim result.steps.starts_with(sheet.steps)

  var steps = sheet.steps, options = penciled_options(board, sheet)
  while shown_step(board, grade, sheet, options) is some(step) {
    step.apply(edit options)
    steps.push_unique(step)
  }

  Sheet { ..sheet, steps }
}

// The smallest step that narrows these options, and that the marks show in full.
fn shown_step(board: Board, grade: Grade, sheet: Sheet, options: Options) -> Step? {
  promises = open_promises(board, options)
  groups = promises.map(promise => Group { number: promise.number, cells: promise.homes })
  chosen = try find_fit(groups, (positions, findings) => {
    findings.all(finding => finding.numbers.single() is none and finding.is_shown(sheet))
      and findings.any(finding => finding.numbers != options[finding.cell])
      // Guesses at the answers would otherwise pass for steps that the player has never met.
      and (findings.any(finding => sheet.entries[finding.cell].pencil.single() is none)
        or grade.allows(step_of(positions.map(at => promises[at]), options)))
  })

  step_of(chosen.map(at => promises[at]), options)
}
