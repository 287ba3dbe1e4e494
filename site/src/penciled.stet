// Recognizes the steps that the player has penciled in, by hand or with Combine. It only proposes,
// and a hint checks each step before it builds on it.
import ./board { Board }
import ./crowds { find_fit }
import ./finding { Finding }
import ./grades { Grade, technique_of }
import ./options { Options }
import ./reasoning { penciled_options }
import ./search { open_promises, step_of }
import ./sheet { Group, Sheet }
import ./step { Promise, Step }

// The same sheet, whose steps now include all that its marks show.
pub fn with_shown_steps(board: Board, grade: Grade, sheet: Sheet) -> Sheet {
  require sheet.entries.size == board.cells.size
  claim result.entries == sheet.entries and result.groups == sheet.groups
  claim result.steps.starts_with(sheet.steps)

  var steps = sheet.steps, options = penciled_options(board, sheet)
  while shown_step(board, grade, sheet, options) is some(step) {
    step.apply(edit options)
    steps.push_unique(step)
  }

  Sheet { ..sheet, steps }
}

// The smallest step that narrows these options, and that the marks show in full.
fn shown_step(board: Board, grade: Grade, sheet: Sheet, options: Options) -> Step? {
  // This runs on every move, and most have no marks to account for.
  are_accounted_for =
    options.size.all_below(cell => { sheet.entries[cell].narrow(options[cell]) == options[cell] })

  if are_accounted_for { return none }
  promises = open_promises(board, options)
  chosen = try find_fit(groups_of(promises), (positions, findings) => {
    findings.all(finding => finding.numbers.single() is none and finding.is_shown(sheet))
      and findings.any(finding => finding.numbers != options[finding.cell])
      and not is_luck(grade, sheet, step_of(positions.map(at => promises[at]), options), findings)
  })

  step_of(chosen.map(at => promises[at]), options)
}

// Whether marks that agree with the step are too little to show that the player took it.
fn is_luck(grade: Grade, sheet: Sheet, step: Step, findings: [Finding]) -> Bool {
  // A fit that's too large for any technique only comes from the player's groups.
  if technique_of(step) is none and not step.promises.all(promise => is_drawn(promise, sheet)) {
    return true
  }

  // Guesses at the answers would otherwise pass for steps that the player has never met.
  are_lone = findings.all(finding => sheet.entries[finding.cell].pencil.single() is not none)
  if are_lone and not grade.allows(step) { return true }

  // One cell's marks can't show a smaller step that's hidden inside a shared home.
  findings.size == 1
    and find_fit(groups_of(step.promises), (_, _) => true) is some(inner)
    and inner.size < step.promises.size
}

fn is_drawn(promise: Promise, sheet: Sheet) -> Bool {
  sheet.groups.any(group => {
    group.number == promise.number and promise.homes.all(cell => group.cells.has(cell))
  })
}

fn groups_of(promises: [Promise]) -> List<Group> {
  promises.map(promise => Group { number: promise.number, cells: promise.homes })
}
