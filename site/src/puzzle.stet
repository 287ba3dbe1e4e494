// A board that has been worked through to its end, which is the only kind that the page shows.
import ./board { Board }
import ./grades { Grade }
import ./numbers { Number }
import ./options { Options, admits, is_within, opening_options }
import ./search { find_step }
import ./step { Step, steps_are_sound }

pub type Puzzle {
  pub readonly board: Board,
  pub readonly grade: Grade,
  pub readonly solution: List<Number>,
  pub readonly steps: List<Step>,
}
  // It has exactly one solution.
  claim @board.is_solved_by(@solution)
  claim every filling: List<Number> { not @board.is_solved_by(filling) or filling == @solution }
  // Its grade's techniques finish it.
  claim every step in @steps { @grade.allows(step) }
  claim never_run_out(@board, @steps, @solution)

// Whatever has been ruled out so far, and in whatever order, either every cell is down to its
// number in the filling or one of these steps rules out more.
pub spec fn never_run_out(board: Board, steps: [Step], filling: [Number]) -> Bool {
  every options: Options {
    if is_within(options, opening_options(board)) {
      is_down_to(options, filling) or steps.any(step => step.advances(board, options))
    }
  }
}

// Whether no cell has an option left but its number in the filling.
pub spec fn is_down_to(options: Options, filling: [Number]) -> Bool {
  options.size == filling.size and every cell in 0..filling.size {
    every number: Number { not options[cell].has(number) or number == filling[cell] }
  }
}

// It's none unless the grade's techniques finish the board.
pub fn Puzzle.of(board: Board, grade: Grade) -> Puzzle? {
  claim if result is some(puzzle) { puzzle.board == board and puzzle.grade == grade }

  Workings { steps, options } = work_through(board, grade)
  solution = try last_options(options)
  if not board.is_solved_by(solution) { return none }
  Puzzle { board, grade, solution, steps }
}

// The steps that were taken on a board, and the options that they left.
pub data Workings { steps: List<Step>, options: Options }

// Takes the grade's steps for as long as there are any.
pub fn work_through(board: Board, grade: Grade) -> Workings {
  claim every step in result.steps { grade.allows(step) }
  claim keeps_solutions(board, result.options)
  claim leads_to(board, result.steps, result.options)

  var steps = List<Step>(), options = opening_options(board)
  loop {
    step = find_step(board, options, grade) else break
    if not (grade.allows(step) and step.advances(board, options)) {
      panic("the search proposed a bad step")
    }

    take_step(board, step, edit options)
    steps.push(step)
  }

  Workings { steps, options }
}

fn take_step(board: Board, step: Step, edit options: Options) {
  proved require step.is_justified(board, options), keeps_solutions(board, options)
  claim keeps_solutions(board, options)
  claim every other: Options {
    if is_within(other, old options) { is_within(other, options) or step.advances(board, other) }
  }

  spec before = options
  step.apply(edit options)
  prove every filling: List<Number> {
    if board.is_solved_by(filling) { admits(options, filling) }
  } by {
    steps_are_sound(board, before, step, filling)
  }
}

spec fn keeps_solutions(board: Board, options: Options) -> Bool {
  every filling: List<Number> { not board.is_solved_by(filling) or admits(options, filling) }
}

// Whether anyone who hasn't yet ruled out all that `reached` has can take one of these steps.
spec fn leads_to(board: Board, steps: [Step], reached: Options) -> Bool {
  every options: Options {
    if is_within(options, opening_options(board)) {
      is_within(options, reached) or steps.any(step => step.advances(board, options))
    }
  }
}

// Each cell's last option, if every cell is down to one.
fn last_options(options: Options) -> List<Number>? {
  claim if result is some(filling) { is_down_to(options, filling) }

  var filling = List<Number>()
  for numbers in options { filling.push(try numbers.single()) }

  filling
}
