// Hints for a *settled* cell: one that's still empty, though penciled steps have together left it
// one number. The search passes over it, since there's nothing more to rule out there.
import ./board { Board, Clue }
import ./completions { completes }
import ./deduction { Deduction, are_left_by }
import ./finding { Finding }
import ./numbers { Number, NumberSet }
import ./options { Options, admits, is_within, opening_options }
import ./puzzle { is_down_to, never_run_out }
import ./sheet { Written }
import ./step { Promise, Step, Strike, steps_are_sound }

// The first promise whose one home is still empty.
pub fn only_home(board: Board, written: Written, options: Options) -> Promise? {
  require written.size == board.cells.size, options.size == board.cells.size
  claim if result is some(promise) {
    promise.is_made(board, options)
      and promise.homes is [home]
      and written[home] is none
      and options[home].has(promise.number)
  }

  claim if result is none { has_no_only_home(board, written, options) }

  for index, clue in board.clues {
    for number in 0..clue.missing {
      home = clue.area.first_where(cell => options[cell].has(number)) else continue
      is_alone = clue.area.all(cell => cell == home or not options[cell].has(number))
      if is_alone and written[home] is none {
        return Promise { clue: index, number, homes: [home] }
      }
    }
  }

  none
}

spec fn has_no_only_home(board: Board, written: Written, options: Options) -> Bool {
  every clue in board.clues {
    every number in 0..clue.missing {
      every home in clue.area {
        written[home] is not none
          or not options[home].has(number)
          or any cell in clue.area { cell != home and options[cell].has(number) }
      }
    }
  }
}

// The only home for a settled cell. A deduction's step has to rule something out, and nothing is
// left to rule out there. So this one starts from all that the clues allow in the cell, and strikes
// the others again. That's sound, since the promise forces the number without the steps that
// settled the cell, and it means that the hint doesn't rest on the cell's own marks.
pub fn fill_home(board: Board, promise: Promise, options: Options) -> Deduction {
  spec home = promise.homes[0]
  proved require promise.homes.size == 1, promise.is_made(board, options)
  proved require is_within(options, opening_options(board))
  proved require options[home].is_only(promise.number)
  proved require opening_options(board)[home].single() is none
  claim result.reason is :step(step)
    and step.promises == [promise]
    and step.advances(board, result.options)
    and are_left_by(result.findings, step, result.options)
  claim result.findings == [Finding { cell: home, numbers: options[home] }]
  claim result.options.size == options.size and every cell, numbers in result.options {
    numbers == if cell == home { opening_options(board)[cell] } else { options[cell] }
  }

  cell = promise.homes[0]
  var before = options
  before[cell] = opening_options(board)[cell]
  others = before[cell].without(promise.number).list()
  strikes = others.map(number => Strike { cell, number })
  Deduction {
    options: before,
    reason: :step(Step { promises: [promise], room: [cell], strikes }),
    findings: [Finding { cell, numbers: options[cell] }],
  }
}

// Whether the clues leave no empty cell just one number.
pub spec fn leave_a_choice(board: Board, written: Written) -> Bool {
  every cell, numbers in opening_options(board) {
    written[cell] is not none or every number: Number { not numbers.is_only(number) }
  }
}

// Once every cell is down to its answer, an empty one is a last number or an only home.
pub proof fn settled_boards_are_full(
  board: Board,
  spares: [Step],
  written: Written,
  options: Options,
  filling: [Number],
) {
  require completes(board, written, filling), never_run_out(board, spares, filling)
  require admits(options, filling), is_down_to(options, filling)
  require leave_a_choice(board, written), has_no_only_home(board, written, options)
  claim not written.has(none)

  if written.find(none) is some(cell) {
    prove every other: Number {
      other == filling[cell] or not opening_options(board)[cell].has(other)
    } by {
      if other != filling[cell] and opening_options(board)[cell].has(other) {
        answers_are_needed(board, spares, filling, cell, other)
      }
    }
  }
}

// Where spare steps finish a board, no second solution differs from the first.
proof fn finished_boards_are_unique(
  board: Board,
  spares: [Step],
  filling: [Number],
  other: [Number],
) {
  require board.is_solved_by(filling), board.is_solved_by(other)
  require never_run_out(board, spares, filling)
  claim other == filling

  both: Options = List.filled_by(
    filling.size,
    cell => NumberSet {}.including(filling[cell]).including(other[cell]),
  )
  prove is_within(both, opening_options(board)) and admits(both, filling) and admits(both, other)
  prove every step in spares { not step.advances(board, both) } by {
    if step.is_justified(board, both) {
      steps_are_sound(board, both, step, filling)
      steps_are_sound(board, both, step, other)
    }
  }

  // No step can strike either solution, so there can't have been a choice between them.
  prove is_down_to(both, filling)
}

// If the clues allow another number in a cell, then its own keeps a promise that no other cell
// does.
proof fn answers_are_needed(
  board: Board,
  spares: [Step],
  filling: [Number],
  cell: Int,
  other: Number,
) {
  require board.is_solved_by(filling), never_run_out(board, spares, filling)
  require 0 <= cell < filling.size, other != filling[cell], opening_options(board)[cell].has(other)
  claim any clue in board.clues { is_sole_keeper(clue, filling, cell) }

  changed: List<Number> =
    List.filled_by(filling.size, at => if at == cell { other } else { filling[at] })
  if not any clue in board.clues { is_sole_keeper(clue, filling, cell) } {
    prove every clue in board.clues { clue.is_true_of(changed) }
    finished_boards_are_unique(board, spares, filling, changed)
  }
}

spec fn is_sole_keeper(clue: Clue, filling: [Number], cell: Int) -> Bool {
  clue.area.has(cell)
    and clue.promises(filling[cell])
    and every other in clue.area { other == cell or filling[other] != filling[cell] }
}
