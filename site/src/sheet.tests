import ./sketch { board_from }

fn row() -> Board { board_from(4, "2>  .   .   3   .") }

fn marks(sheet: Sheet) -> List<List<Number>> { sheet.entries.map(entry => entry.pencil.list()) }

test "a number is written, replaced and taken out, but never over a given" {
  var sheet = Sheet.blank(row())
  sheet.toggle_ink(row(), 0, 1)
  sheet.toggle_ink(row(), 0, 0)
  sheet.toggle_ink(row(), 1, 1)
  sheet.toggle_ink(row(), 1, 1)
  sheet.toggle_ink(row(), 2, 0)
  expect sheet.written(row()) == [some(0), none, some(3), none]
}

test "a pencil mark goes in all the empty cells before it comes out of any" {
  var sheet = Sheet.blank(row())
  sheet.toggle_pencil(row(), [0], 1)
  sheet.toggle_pencil(row(), [0, 1, 2], 1)
  expect marks(sheet) == [[1], [1], [], []]
  sheet.toggle_pencil(row(), [0, 1, 2], 1)
  expect sheet == Sheet.blank(row())
}

test "a group is the same group in whatever order it's drawn" {
  var sheet = Sheet.blank(row())
  sheet.toggle_group([1, 0], 0)
  sheet.toggle_group([1, 0], 1)
  sheet.toggle_group([0, 1], 0)
  expect sheet.groups == [Group { number: 1, cells: [0, 1] }]
}

test "erasing takes off the number, then the pencil marks, then the groups" {
  var sheet = Sheet.blank(row())
  sheet.toggle_group([0, 1], 0)
  sheet.toggle_group([1, 3], 1)
  sheet.toggle_pencil(row(), [0], 1)
  sheet.toggle_ink(row(), 0, 0)
  sheet.erase([0])
  expect sheet.written(row())[0] is none and marks(sheet)[0] == [1]
  sheet.erase([0])
  expect marks(sheet)[0].is_empty() and sheet.groups.size == 2
  sheet.erase([0])
  expect sheet.groups == [Group { number: 1, cells: [1, 3] }]
}

test "penciling everything keeps larger numbers, and leaves the player's own marks alone" {
  var sheet = Sheet.blank(row())
  sheet.toggle_pencil(row(), [1], 0)
  sheet.pencil_all(row())
  expect marks(sheet) == [[0, 1, 3], [0], [], [0, 1, 3]]
}

test "a sheet from another board doesn't fit" {
  blank = Sheet.blank(row())
  expect blank.fits(row())
  expect not Sheet { entries: [] }.fits(row())
  expect not Sheet { entries: List.filled(4, Entry { ink: 4 }) }.fits(row())
  expect not Sheet { ..blank, groups: [Group { number: 0, cells: [0, 4] }] }.fits(row())
}
