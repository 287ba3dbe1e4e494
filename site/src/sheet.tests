import ./following { carry_out }
import ./grades { Grade }
import ./hints { hint_for }
import ./lessons { lesson }
import ./sketch { board_from }

fn row() -> Board { board_from(4, "2>  .   .   3   .") }

fn marks(sheet: Sheet) -> List<List<Number>> { sheet.entries.map(entry => entry.pencil.list()) }

test "a number is written, replaced and taken out, but never over a given" {
  var sheet = Sheet.blank(row())
  sheet.toggle_ink(row(), 0, 1)
  sheet.toggle_ink(row(), 0, 0)
  sheet.toggle_ink(row(), 1, 1)
  sheet.toggle_ink(row(), 1, 1)
  sheet.toggle_ink(row(), 2, 0)
  expect sheet.written(row()) == [some(0), none, some(3), none]
}

test "a pencil mark goes in all the empty cells before it comes out of any" {
  var sheet = Sheet.blank(row())
  sheet.toggle_pencil(row(), [0], 1)
  sheet.toggle_pencil(row(), [0, 1, 2], 1)
  expect marks(sheet) == [[1], [1], [], []]
  sheet.toggle_pencil(row(), [0, 1, 2], 1)
  expect sheet == Sheet.blank(row())
}

test "a group is the same group in whatever order it's drawn" {
  var sheet = Sheet.blank(row())
  sheet.toggle_group([1, 0], 0)
  sheet.toggle_group([1, 0], 1)
  sheet.toggle_group([0, 1], 0)
  expect sheet.groups == [Group { number: 1, cells: [0, 1] }]
}

test "erasing takes off the number, then the pencil marks, then the groups" {
  var sheet = Sheet.blank(row())
  sheet.toggle_group([0, 1], 0)
  sheet.toggle_group([1, 3], 1)
  sheet.toggle_pencil(row(), [0], 1)
  sheet.toggle_ink(row(), 0, 0)
  sheet.erase([0])
  expect sheet.written(row())[0] is none and marks(sheet)[0] == [1]
  sheet.erase([0])
  expect marks(sheet)[0].is_empty() and sheet.groups.size == 2
  sheet.erase([0])
  expect sheet.groups == [Group { number: 1, cells: [1, 3] }]
}

test "penciling everything keeps larger numbers, and leaves the player's own marks alone" {
  var sheet = Sheet.blank(row())
  sheet.toggle_pencil(row(), [1], 0)
  sheet.pencil_all(row())
  expect marks(sheet) == [[0, 1, 3], [0], [], [0, 1, 3]]
}

test "a sheet from another board doesn't fit" {
  blank = Sheet.blank(row())
  expect blank.fits(row())
  expect not Sheet { entries: [] }.fits(row())
  expect not Sheet { entries: List.filled(4, Entry { ink: 4 }) }.fits(row())
  expect not Sheet { ..blank, groups: [Group { number: 0, cells: [0, 4] }] }.fits(row())
}

// As much of the sheet as a player could copy onto a clean board, one move at a time.
fn copied_by_hand(sheet: Sheet, board: Board) -> Sheet {
  keypad = NumberSet.below(board.number_count).list()
  cells = List.filled_by(board.cells.size, cell => cell)
  var copied = Sheet.blank(board)
  for cell, entry in sheet.entries {
    for number in keypad {
      if entry.pencil.has(number) { copied.toggle_pencil(board, [cell], number) }
    }

    if entry.ink is some(number) and keypad.has(number) { copied.toggle_ink(board, cell, number) }
  }

  for group in sheet.groups {
    picked = cells.filter(cell => group.cells.has(cell))
    if picked.size >= 2 and keypad.has(group.number) { copied.toggle_group(picked, group.number) }
  }

  copied
}

test "a cell's marks fit just if a player could have made them" {
  board = board_from(each(2..=6), "1>  .   .")
  for bits in 0..256 {
    for ink in [none, some(0), some(3), some(4), some(5)] {
      sheet = Sheet { entries: [Entry {}, Entry { ink, pencil: NumberSet { bits: u8(bits) } }] }
      expect sheet.fits(board) == (copied_by_hand(sheet, board) == sheet)
    }
  }
}

// Every list of up to three of these.
fn short_lists<T: Copy>(items: [T]) -> List<List<T>> {
  var lists: List<List<T>> = [[]]
  for first in items {
    lists.push([first])
    for second in items {
      lists.push([first, second])
      for third in items { lists.push([first, second, third]) }
    }
  }

  lists
}

test "groups fit just if a player could have drawn them" {
  board = row()
  number: Number = each(3, 4)
  alone = short_lists([-1, 0, 1, 2, 3, 4]).map(cells => [Group { number, cells }].list())
  together = short_lists([
    Group { number: 0, cells: [0, 1] },
    Group { number: 1, cells: [0, 1] },
    Group { number: 0, cells: [1, 0] },
    Group { number: 0, cells: [0, 1, 3] },
  ])
  for groups in alone + together {
    sheet = Sheet { ..Sheet.blank(board), groups }
    expect sheet.fits(board) == (copied_by_hand(sheet, board) == sheet)
  }
}

// Every lesson has these cells and these numbers.
type Place = Int where 0 <= it < 11
type Digit = Int where 0 <= it < 4

type Move =
  | ink(Place, Digit)
  | pencil(Set<Place>, Digit)
  | group(Set<Place>, Digit)
  | erase(Set<Place>)
  | pencil_all
  | follow_hint

test "whatever a player does, the sheet still fits, and so opens again" (
  grade: Grade,
  moves: List<Move>,
) {
  puzzle = lesson(grade)
  board = puzzle.board
  var sheet = Sheet.blank(board)
  for move in moves {
    match move {
      :ink(cell, number) => sheet.toggle_ink(board, cell, number)
      :pencil(cells, number) => sheet.toggle_pencil(board, cells.keys(), number)
      :group(cells, number) => if cells.size >= 2 { sheet.toggle_group(cells.keys(), number) }
      :erase(cells) => sheet.erase(cells.keys())
      :pencil_all => sheet.pencil_all(board)
      :follow_hint => if hint_for(puzzle, sheet) is some(hint) {
        carry_out(hint, copy sheet, edit sheet)
      }
    }

    expect sheet.fits(board)
  }
}
