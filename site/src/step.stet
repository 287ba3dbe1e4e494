// One step of reasoning, and the check that it's sound.
//
// Every technique is the same argument. Some promises have to be kept within a few cells. If a cell
// took a certain number, the promises would outnumber the cells left for them, so it can't.
import ./board { Board }
import ./numbers { Number }
import ./options { Options, admits }

// A clue's promise that `number` is in its area, and the cells there that could still hold it.
pub data Promise { clue: Int, number: Number, homes: List<Int> }

// A number that a cell can't hold.
pub data Strike { cell: Int, number: Number }

// `room` has the homes of all the promises.
pub data Step { promises: List<Promise>, room: List<Int>, strikes: List<Strike> }

// Whether the clue does promise this number, and no possible home has been left out.
pub fn Promise.is_made(self, board: Board, options: Options) -> Bool {
  clue = board.clues.get(@clue) else return false
  clue.promises(@number)
    and @homes.all(cell => clue.area.has(cell))
    and clue.area.all(cell => @homes.has(cell) or not could_hold(options, cell, @number))
}

fn could_hold(options: Options, cell: Int, number: Number) -> Bool {
  0 <= cell < options.size and options[cell].has(number)
}

// Whether this cell could keep both promises at once.
pub fn Promise.can_share(self, other: Promise, cell: Int) -> Bool {
  @number == other.number and @homes.has(cell) and other.homes.has(cell)
}

// Whether each of these promises needs one of these cells to itself.
fn are_rivals(promises: [Promise], cells: [Int]) -> Bool {
  claim result == every later in 0..promises.size {
    every earlier in 0..later {
      every cell in cells { not promises[earlier].can_share(promises[later], cell) }
    }
  }

  for later in 0..promises.size {
    for earlier in 0..later {
      if cells.any(cell => promises[earlier].can_share(promises[later], cell)) { return false }
    }
  }

  true
}

// The promises that would still need a home, if that number were written in that cell.
fn Strike.unkept(self, promises: [Promise]) -> List<Promise> {
  promises.filter(promise => not (promise.number == @number and promise.homes.has(@cell)))
}

// Whether writing that number in that cell would leave too few cells for the promises.
pub fn Strike.is_forced(self, promises: [Promise], room: [Int]) -> Bool {
  unkept = @unkept(promises)
  rest = room.filter(cell => cell != @cell)
  unkept.size > rest.size and are_rivals(unkept, rest)
}

// Whether this cell could keep two of the step's promises at once.
pub fn Step.is_shared(self, cell: Int) -> Bool { not are_rivals(@promises, [cell]) }

pub fn Step.is_justified(self, board: Board, options: Options) -> Bool {
  @promises.all(promise => promise.is_made(board, options))
    and @promises.all(promise => promise.homes.all(cell => @room.has(cell)))
    and @strikes.all(strike => 0 <= strike.cell < options.size)
    and @strikes.all(strike => strike.is_forced(@promises, @room))
}

// Whether the step is justified, and rules out something new.
pub fn Step.advances(self, board: Board, options: Options) -> Bool {
  @is_justified(board, options)
    and @strikes.any(strike => could_hold(options, strike.cell, strike.number))
}

pub fn Step.apply(self, edit options: Options) {
  require @strikes.all(strike => 0 <= strike.cell < options.size)
  claim options.size == (old options).size
  claim every cell in 0..options.size {
    every number: Number {
      options[cell].has(number)
        == ((old options)[cell].has(number) and not @strikes.has(Strike { cell, number }))
    }
  }

  for strike in @strikes {
    options[strike.cell] = options[strike.cell].without(strike.number)
  }
}

// A justified step never strikes out a number that some solution has there. Since a solution may
// have any numbers above a clue, no step can be relying on their presence or their absence.
pub proof fn steps_are_sound(board: Board, options: Options, step: Step, filling: [Number]) {
  require board.is_solved_by(filling), admits(options, filling), step.is_justified(board, options)
  claim every strike in step.strikes { filling[strike.cell] != strike.number }

  prove every promise in step.promises {
    promise.homes.has(keeper(promise, filling))
      and filling.get(keeper(promise, filling)) == some(promise.number)
  } by {
    promises_are_kept(board, options, promise, filling)
  }

  prove every strike in step.strikes { filling[strike.cell] != strike.number } by {
    if filling[strike.cell] == strike.number {
      rivals_need_room(
        strike.unkept(step.promises),
        step.room.filter(cell => cell != strike.cell),
        filling,
      )
    }
  }
}

pub proof fn promises_are_kept(
  board: Board,
  options: Options,
  promise: Promise,
  filling: [Number],
) {
  require board.is_solved_by(filling), admits(options, filling), promise.is_made(board, options)
  claim promise.homes.has(keeper(promise, filling))
    and filling.get(keeper(promise, filling)) == some(promise.number)
}

// The cell that keeps a promise in this filling, or -1 if none does.
pub spec fn keeper(promise: Promise, filling: [Number]) -> Int {
  promise.homes.first_where(cell => filling.get(cell) == some(promise.number)) else -1
}

// Rivals are kept by different cells, so there can't be more of them than cells.
proof fn rivals_need_room(promises: [Promise], cells: [Int], filling: [Number]) {
  require are_rivals(promises, cells)
  require every promise in promises {
    keeper(promise, filling) >= 0 and cells.has(keeper(promise, filling))
  }

  claim promises.size <= cells.size

  pigeonhole(promises, promise => keeper(promise, filling), cells)
}
