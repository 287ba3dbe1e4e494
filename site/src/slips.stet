// Finds the player's mistakes. This is the only part of a hint that goes by the solution.
import ./deduction { Deduction }
import ./numbers { Number }
import ./puzzle { Puzzle }
import ./sheet { Group, Sheet, is_kept_by }

pub type Slip = wrong_number(cell: Int) | wrong_pencil(cell: Int) | wrong_group(group: Group)

pub spec fn is_slip(slip: Slip, puzzle: Puzzle, sheet: Sheet) -> Bool {
  match slip {
    :wrong_number(cell) => is_wrong_number(puzzle, sheet, cell)
    :wrong_pencil(cell) => is_wrong_pencil(puzzle, sheet, cell)
    :wrong_group(group) => sheet.groups.has(group) and not is_kept_by(group, puzzle.solution)
  }
}

// The player wrote a number there, and the solution has another.
spec fn is_wrong_number(puzzle: Puzzle, sheet: Sheet, cell: Int) -> Bool {
  puzzle.board.cells.get(cell) is some(place)
    and place.given is none
    and sheet.entries.get(cell) is some(entry)
    and entry.ink is some(number)
    and puzzle.solution.get(cell) != some(number)
}

// Pencil marks are showing there, and the solution's number isn't one of them.
spec fn is_wrong_pencil(puzzle: Puzzle, sheet: Sheet, cell: Int) -> Bool {
  puzzle.board.cells.get(cell) is some(place)
    and place.given is none
    and sheet.entries.get(cell) is some(entry)
    and entry.ink is none
    and puzzle.solution.get(cell) is some(answer)
    and not entry.pencil.has(answer)
    and any mark: Number { entry.pencil.has(mark) }
}

// Whether the sheet has no slip, apart from any in the marks of the cells that are `unfinished`.
pub spec fn has_no_slip(puzzle: Puzzle, sheet: Sheet, unfinished: [Int]) -> Bool {
  (every group in sheet.groups { is_kept_by(group, puzzle.solution) })
    and every cell in 0..sheet.entries.size {
      not is_wrong_number(puzzle, sheet, cell)
        and (not is_wrong_pencil(puzzle, sheet, cell) or unfinished.has(cell))
    }
}

// Numbers come first, then pencil marks, and then groups. It passes over the marks in the cells
// that are `unfinished`.
pub fn first_slip(puzzle: Puzzle, sheet: Sheet, unfinished: [Int]) -> Slip? {
  require sheet.fits(puzzle.board)
  claim if result is some(slip) { is_slip(slip, puzzle, sheet) }
  claim if result is some(:wrong_pencil(cell)) { not unfinished.has(cell) }
  claim if result is none { has_no_slip(puzzle, sheet, unfinished) }

  written = sheet.written(puzzle.board)
  for cell, answer in puzzle.solution {
    if (written[cell] else answer) != answer { return :wrong_number(cell) }
  }

  for cell, answer in puzzle.solution {
    if unfinished.has(cell) { continue }
    if written[cell] is none and not sheet.entries[cell].allows(answer) {
      return :wrong_pencil(cell)
    }
  }

  group = try sheet.groups.first_where(group => {
    not group.cells.any(cell => puzzle.solution[cell] == group.number)
  })

  :wrong_group(group)
}

// A slip on a sheet that this deduction is open on. Some of the numbers that it leaves in a cell
// are a start on it, even if the answer isn't among them yet.
pub fn slip_beside(found: Deduction, puzzle: Puzzle, sheet: Sheet) -> Slip? {
  require sheet.fits(puzzle.board)

  // It finds a slip if there's any but such a start, and calls nothing else one.
  claim if result is some(slip) { is_slip(slip, puzzle, sheet) }
  claim if result is some(:wrong_pencil(cell)) { not is_begun(found, sheet, cell) }
  claim if result is none { has_no_slip(puzzle, sheet, begun_cells(found, sheet)) }

  begun = found.findings.filter(finding => {
    sheet.entries[finding.cell].pencil.list().all(mark => finding.numbers.has(mark))
  })

  cells = begun.map(finding => finding.cell)
  prove every cell in 0..sheet.entries.size { cells.has(cell) == is_begun(found, sheet, cell) }
  first_slip(puzzle, sheet, cells)
}

spec fn begun_cells(found: Deduction, sheet: Sheet) -> [Int] {
  range_list(0, sheet.entries.size).filter(cell => is_begun(found, sheet, cell))
}

// Whether the deduction is about this cell, and leaves it every number that's marked there.
spec fn is_begun(found: Deduction, sheet: Sheet, cell: Int) -> Bool {
  sheet.entries.get(cell) is some(entry) and any finding in found.findings {
    finding.cell == cell
      and every mark: Number { finding.numbers.has(mark) or not entry.pencil.has(mark) }
  }
}
