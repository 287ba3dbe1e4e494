// What the board highlights, apart from the selection.
import ./board { Board }
import ./deduction { Strike }
import ./sheet { Group, Written }
import ./trouble { Trouble }

pub data Spotlight {
  // The clues in question, whose areas are painted.
  clues: List<Int> = [],
  // The cells to look at.
  cells: List<Int> = [],
  // The numbers that are drawn crossed out, where they can't go.
  crosses: List<Strike> = [],
  // The promises that are drawn, in place of the player's groups.
  groups: List<Group> = [],
  // Whether the clues have letters, for the words to call them by.
  is_lettered: Bool = false,
}

pub fn Spotlight.letter_of(self, clue: Int) -> Char? {
  if not @is_lettered { return none }
  Char('A' + u8(try @clues.find(clue)))
}

// Just the clues, which is all that a nudge gives away.
pub fn Spotlight.clues_alone(self) -> Spotlight {
  Spotlight { clues: @clues, is_lettered: @is_lettered }
}

// The broken clues and their blocking cells. An empty cell blocks a number by being barred to it,
// so that number is crossed out there.
pub fn trouble_spotlight(written: Written, troubles: [Trouble]) -> Spotlight {
  claim every trouble in troubles {
    result.clues.has(trouble.clue) and every cell in trouble.cells { result.cells.has(cell) }
  }

  claim every clue in result.clues {
    any trouble in troubles { trouble.clue == clue }
  }

  claim every cell in result.cells {
    any trouble in troubles { trouble.cells.has(cell) }
  }

  var light = Spotlight {}
  for trouble in troubles {
    light.clues.push_unique(trouble.clue)
    for cell in trouble.cells {
      light.cells.push_unique(cell)
      if written[cell] is none {
        light.crosses.push_unique(Strike { cell, number: trouble.number })
      }
    }
  }

  light
}

// Whether this clue is the reason for one of the crosses.
pub fn Spotlight.leans_on(self, board: Board, clue: Int) -> Bool {
  @crosses.any(cross => board.clues_forbidding(cross.cell, cross.number).has(clue))
}
