// All that the player has put on a board: numbers, pencil marks and groups.
import json { Json }
import ./board { Board }
import ./numbers { Number, NumberSet }
import ./options { opening_options }
import ./step { Step }

// Pencil marks stay under a number, and show again if it's erased.
pub data Entry { ink: Number? = none, pencil: NumberSet = NumberSet {} }

// Whether there are pencil marks, and they leave this number out.
pub spec fn is_ruled_out(entry: Entry, number: Number) -> Bool {
  not entry.pencil.has(number) and any mark: Number { entry.pencil.has(mark) }
}

// Whether its pencil marks, if any, include this number.
pub fn Entry.allows(self, number: Number) -> Bool {
  claim result == not is_ruled_out(self, number)

  @pencil.is_empty() or @pencil.has(number)
}

// Those of these numbers that it allows.
pub fn Entry.narrow(self, numbers: NumberSet) -> NumberSet {
  claim every number: Number {
    result.has(number) == (numbers.has(number) and not is_ruled_out(self, number))
  }

  NumberSet.matching(number => numbers.has(number) and @allows(number))
}

// The second kind of mark, which says that `number` lies somewhere in these cells.
pub data Group { number: Number, cells: List<Int> }

pub spec fn is_kept_by(group: Group, filling: [Number]) -> Bool {
  any cell in group.cells { filling.get(cell) == some(group.number) }
}

// Whether one cell could keep both groups.
fn Group.meets(self, other: Group) -> Bool {
  @number == other.number and @cells.any(cell => other.cells.has(cell))
}

// Which stitch to draw each group's thread in, where 0 is a plain line.
pub fn stitches(groups: [Group]) -> List<Int> {
  // Threads of one number that pass through one cell never look like a single group.
  claim result.size == groups.size and every later, group in groups {
    every earlier, other in groups[..later] {
      result[earlier] != result[later]
        or other.number != group.number
        or every cell in group.cells { not other.cells.has(cell) }
    }
  }

  var chosen = List<Int>()
  for at, group in groups {
    var stitch = 0
    while at.any_below(earlier => chosen[earlier] == stitch and group.meets(groups[earlier])) {
      stitch += 1
    }

    chosen.push(stitch)
  }

  chosen
}

// `steps` are those that have been penciled in. penciled.stet tells how they're saved and used.
pub data Sheet { entries: List<Entry>, groups: List<Group> = [], steps: List<Step> = [] }
pub Sheet is Json { is_saved = true }

// The number that shows in each cell, whether it was given or written.
pub type Written = List<Number?>

pub fn Sheet.blank(board: Board) -> Sheet {
  Sheet { entries: List.filled(board.cells.size, Entry {}) }
}

// Whether it could have been made on this board. A saved one might not have been.
pub fn Sheet.fits(self, board: Board) -> Bool {
  @entries.size == board.cells.size
    and @entries.all(entry => entry.fits(board))
    and @groups.all(group => group.fits(board) and @groups.count(other => other == group) == 1)
}

fn Entry.fits(self, board: Board) -> Bool {
  (@ink else 0) < board.number_count and @pencil.is_below(board.number_count)
}

fn Group.fits(self, board: Board) -> Bool {
  @number < board.number_count
    and @cells.size >= 2
    and @cells.all(cell => 0 <= cell < board.cells.size)
    and (@cells.size - 1).all_below(at => @cells[at] < @cells[at + 1])
}

pub fn Sheet.written(self, board: Board) -> Written {
  require @entries.size == board.cells.size
  claim result.size == board.cells.size

  // Nothing that the player does can change a given.
  claim every at, cell in board.cells { cell.given is none or result[at] == cell.given }

  List.filled_by(board.cells.size, cell => @number_in(board, cell))
}

fn Sheet.number_in(self, board: Board, cell: Int) -> Number? {
  if board.cells[cell].given is some(given) { given } else { @entries[cell].ink }
}

// The cells of a group that could still take its number, if the pencil marks are right.
pub fn Sheet.open_cells(self, board: Board, group: Group) -> List<Int> {
  claim every cell: Int {
    result.has(cell) == (group.cells.has(cell) and is_open(board, self, cell, group.number))
  }

  group.cells.filter(cell => {
    @number_in(board, cell) is none
      and not board.is_forbidden(cell, group.number)
      and @entries[cell].allows(group.number)
  })
}

// It's empty, no clue forbids the number there, and its pencil marks, if any, include that number.
pub spec fn is_open(board: Board, sheet: Sheet, cell: Int, number: Number) -> Bool {
  board.cells.get(cell) is some(place)
    and place.given is none
    and sheet.entries.get(cell) is some(entry)
    and entry.ink is none
    and not is_ruled_out(entry, number)
    and every clue in board.clues { clue.missing != number or not clue.area.has(cell) }
}

// Writing a number a second time takes it out.
pub fn Sheet.toggle_ink(edit self, board: Board, cell: Int, number: Number) {
  if board.cells[cell].given is not none { return }
  @entries[cell].ink = if @entries[cell].ink == some(number) { none } else { number }
}

// Adds the mark to the empty ones of these cells, or takes it out if they all have it.
pub fn Sheet.toggle_pencil(edit self, board: Board, cells: [Int], number: Number) {
  empty = cells.filter(cell => @number_in(board, cell) is none)
  is_everywhere = empty.all(cell => @entries[cell].pencil.has(number))
  for cell in empty {
    marks = @entries[cell].pencil
    @entries[cell].pencil = if is_everywhere {
      marks.without(number)
    } else {
      marks.including(number)
    }
  }
}

// Drawing a group a second time takes it out.
pub fn Sheet.toggle_group(edit self, cells: [Int], number: Number) {
  require cells.size >= 2

  group = Group { number, cells: cells.sorted() }
  if @groups.find(group) is some(at) { @groups.remove(at) } else { @groups.push(group) }
}

// Takes off the top layer of these cells: their numbers, or else their pencil marks, or else the
// groups that they're in.
pub fn Sheet.erase(edit self, cells: [Int]) {
  if cells.any(cell => @entries[cell].ink is not none) {
    for cell in cells { @entries[cell].ink = none }
  } else if cells.any(cell => @entries[cell] != Entry {}) {
    for cell in cells { @entries[cell] = Entry {} }
  } else {
    @groups.retain(group => not group.cells.any(cell => cells.has(cell)))
  }
}

// Gives each bare cell a mark for every number that no clue forbids there.
pub fn Sheet.pencil_all(edit self, board: Board) {
  for cell, numbers in opening_options(board) {
    if board.cells[cell].given is none and @entries[cell] == Entry {} {
      @entries[cell].pencil = numbers
    }
  }
}
