// What the tests share that play whole puzzles, with no page.
import ./board { Board }
import ./deduction { Deduction }
import ./following { carry_out }
import ./hints { Hint, hint_for, is_solved }
import ./numbers { Number, NumberSet }
import ./options { Options }
import ./puzzle { Puzzle }
import ./sheet { Sheet }

// Asks for hints until the puzzle is solved, and has `respond` make a move after each.
pub fn play_out(puzzle: Puzzle, edit sheet: Sheet, respond: fn(Deduction, edit Sheet)) {
  while hint_for(puzzle, sheet) is some(hint) {
    :deduction(found) = hint else panic("a move made a slip")
    before = copy sheet
    respond(found, edit sheet)
    expect sheet != before
  }

  expect is_solved(puzzle, sheet)
}

pub fn follow_hint(found: Deduction, edit sheet: Sheet) {
  carry_out(:deduction(found), copy sheet, edit sheet)
}

// A hint, with the sheet that it's given for and the one that filling it in leaves.
pub data Turn { sheet: Sheet, hint: Deduction, after: Sheet }

// The turns of a player who only follows the hints, from this sheet to the end.
pub fn turns_from(puzzle: Puzzle, take start: Sheet) -> List<Turn> {
  var turns = List<Turn>()
  play_out(puzzle, edit start, (hint, sheet) => {
    before = copy sheet
    follow_hint(hint, edit sheet)
    turns.push(Turn { sheet: before, hint, after: sheet })
  })

  turns
}

pub fn turns_of(puzzle: Puzzle) -> List<Turn> { turns_from(puzzle, Sheet.blank(puzzle.board)) }

// A slow model of what each cell can hold, which shares no code with penciled.stet. It takes marks
// at their word, as they can be taken if hints made them.
pub fn options_as_marked(board: Board, sheet: Sheet) -> Options {
  written = sheet.written(board)
  List.filled_by(written.size, cell => {
    marks = sheet.entries[cell].pencil
    NumberSet.matching(number => {
      if written[cell] is some(shown) { return number == shown }
      if not marks.list().is_empty() { return marks.has(number) }
      number < board.number_count and not board.is_forbidden(cell, number)
    })
  })
}

// Each finding, as its cell and what's left there.
pub fn findings_of(hint: Hint?) -> List<(Int, List<Number>)> {
  some(:deduction(found)) = hint else return []
  found.findings.map(finding => (finding.cell, finding.numbers.list()))
}
