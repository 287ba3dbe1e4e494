// A hint that isn't about a slip, and what it takes for one to be sound.
import ./board { Board }
import ./completions { keeps_completions }
import ./finding { Finding }
import ./numbers { Number }
import ./options { Options }
import ./sheet { Written }
import ./step { Step, Strike }

// `options` has what each cell could hold just before the step.
pub data Deduction { options: Options, step: Step, findings: List<Finding> }

// Whether it starts from options that leave out no solution, and its argument gives its findings.
pub spec fn is_reasoned(found: Deduction, board: Board, written: Written) -> Bool {
  keeps_completions(board, written, found.options)
    and if found.step.promises.is_empty() {
      found.findings.size == 1 and is_last_number(board, found.findings[0])
    } else {
      found.step.advances(board, found.options)
        and are_left_by(found.findings, found.step, found.options)
    }
}

// Whether it has one number, and the clues forbid all of the board's others there.
pub spec fn is_last_number(board: Board, finding: Finding) -> Bool {
  finding.numbers.single() is not none and every number: Number {
    finding.numbers.has(number)
      == (number < board.number_count and not board.is_forbidden(finding.cell, number))
  }
}

// Whether each finding has just those of its cell's options that the step doesn't strike.
pub spec fn are_left_by(findings: [Finding], step: Step, options: Options) -> Bool {
  every finding in findings {
    0 <= finding.cell < options.size and every number: Number {
      finding.numbers.has(number)
        == (options[finding.cell].has(number)
          and not step.strikes.has(Strike { cell: finding.cell, number }))
    }
  }
}
