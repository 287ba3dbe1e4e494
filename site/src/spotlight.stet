// What the board highlights, apart from the selection.
import ./board { Board }
import ./numbers { Number }
import ./sheet { Group, Written }
import ./step { Strike }
import ./trouble { Trouble, agrees, has_no_home, troubles }

pub data Spotlight {
  // The clues in question, whose areas are painted.
  clues: List<Int> = [],
  // The cells to look at.
  cells: List<Int> = [],
  // The numbers that are drawn crossed out, where they can't go.
  crosses: List<Strike> = [],
  // The promises that are drawn as threads.
  groups: List<Group> = [],
  // Whether the clues have letters, for the words to call them by.
  is_lettered: Bool = false,
}

pub fn Spotlight.letter_of(self, clue: Int) -> Char? {
  if not @is_lettered { return none }
  Char('A' + u8(try @clues.find(clue)))
}

// Just the clues, which is all that a nudge gives away.
pub fn Spotlight.clues_alone(self) -> Spotlight {
  Spotlight { clues: @clues, is_lettered: @is_lettered }
}

// What's highlighted in red.
pub fn alarm_for(board: Board, written: Written) -> Spotlight {
  require written.size == board.cells.size

  // A promise with no home lights its clue and its cells, and is crossed out in the empty ones.
  claim every index, clue in board.clues {
    every number in 0..clue.missing {
      if has_no_home(board, written, clue.area, number) {
        result.clues.has(index) and every cell in clue.area {
          result.cells.has(cell)
            and (written[cell] is not none or result.crosses.has(Strike { cell, number }))
        }
      }
    }
  }

  // Every cross has a circled clue that forbids it.
  claim every cross in result.crosses {
    any index, clue in board.clues {
      result.leans_on(board, index) and clue.missing == cross.number and clue.area.has(cross.cell)
    }
  }

  // However wrong the written numbers are, no cross rules out the number that belongs there.
  claim every filling: List<Number> {
    if board.is_solved_by(filling) {
      every cross in result.crosses { filling[cross.cell] != cross.number }
    }
  }

  // Nothing is lit while the board can still be solved.
  claim every filling: List<Number> {
    if board.is_solved_by(filling) and agrees(written, filling) {
      result.clues.is_empty() and result.cells.is_empty() and result.crosses.is_empty()
    }
  }

  trouble_spotlight(written, troubles(board, written))
}

// The broken clues and their blocking cells. An empty cell blocks a number by being barred to it,
// so that number is crossed out there.
fn trouble_spotlight(written: Written, troubles: [Trouble]) -> Spotlight {
  claim every trouble in troubles {
    result.clues.has(trouble.clue) and every cell in trouble.cells { result.cells.has(cell) }
  }

  claim every clue in result.clues {
    any trouble in troubles { trouble.clue == clue }
  }

  claim every cell in result.cells {
    any trouble in troubles { trouble.cells.has(cell) }
  }

  claim every trouble in troubles {
    every cell in trouble.cells {
      (written.get(cell) else none) is not none
        or result.crosses.has(Strike { cell, number: trouble.number })
    }
  }

  claim every cross in result.crosses {
    (written.get(cross.cell) else none) is none and any trouble in troubles {
      trouble.number == cross.number and trouble.cells.has(cross.cell)
    }
  }

  var light = Spotlight {}
  for trouble in troubles {
    light.clues.push_unique(trouble.clue)
    for cell in trouble.cells {
      light.cells.push_unique(cell)
      if written[cell] is none {
        light.crosses.push_unique(Strike { cell, number: trouble.number })
      }
    }
  }

  light
}

// Whether this clue is the reason for one of the crosses, and so is circled.
pub fn Spotlight.leans_on(self, board: Board, clue: Int) -> Bool {
  require 0 <= clue < board.clues.size
  claim result == any cross in @crosses {
    board.clues[clue].missing == cross.number and board.clues[clue].area.has(cross.cell)
  }

  @crosses.any(cross => board.clues_forbidding(cross.cell, cross.number).has(clue))
}
