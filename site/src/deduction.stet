// A hint that isn't about a slip, and what it takes for one to be sound.
import ./board { Board }
import ./completions { keeps_completions }
import ./finding { Finding }
import ./grades { Grade, Technique, technique_of }
import ./numbers { Number }
import ./options { Options }
import ./sheet { Written }
import ./step { Promise, Step, Strike }

// In a last number, the clues forbid all of a cell's numbers but one. Every other technique is a
// step, which argues from promises.
pub type Reason = last_number | step(Step)

// `options` has what each cell could hold just before it.
pub data Deduction { options: Options, reason: Reason, findings: List<Finding> }

pub fn Deduction.technique(self) -> Technique? {
  match @reason {
    :last_number => :last_number
    :step(step) => technique_of(step)
  }
}

// The promises that it draws as threads.
pub fn Deduction.promises(self) -> [Promise] {
  match @reason {
    :last_number => []
    :step(step) => step.promises
  }
}

pub spec fn keeps_to_grade(found: Deduction, grade: Grade) -> Bool {
  found.technique() is some(technique) and grade.lists(technique)
}

// Whether it starts from options that leave out no solution, and its reason gives its findings.
pub spec fn is_reasoned(found: Deduction, board: Board, written: Written) -> Bool {
  keeps_completions(board, written, found.options) and match found.reason {
    :last_number => found.findings.size == 1 and is_last_number(board, found.findings[0])
    :step(step) =>
      step.advances(board, found.options) and are_left_by(found.findings, step, found.options)
  }
}

// Whether it has one number, and the clues forbid all of the board's others there.
pub spec fn is_last_number(board: Board, finding: Finding) -> Bool {
  finding.numbers.single() is not none and every number: Number {
    finding.numbers.has(number)
      == (number < board.number_count and not board.is_forbidden(finding.cell, number))
  }
}

// Whether each finding has just those of its cell's options that the step doesn't strike.
pub spec fn are_left_by(findings: [Finding], step: Step, options: Options) -> Bool {
  every finding in findings {
    0 <= finding.cell < options.size and every number: Number {
      finding.numbers.has(number)
        == (options[finding.cell].has(number)
          and not step.strikes.has(Strike { cell: finding.cell, number }))
    }
  }
}
