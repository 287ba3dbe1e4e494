import ./generator { grow }
import ./grades { Grade }

test "the arrow keys reach every cell and every clue" {
  set_time_limit(120s)
  board = grow(each(Grade.all), 2).board
  var reached: List<Spot> = [:cell(0)], next = 0
  while next < reached.size {
    from = reached[next]
    for arrow in Arrow.all { reached.push_unique(from.toward(board, arrow)) }

    next += 1
  }

  expect reached.size == board.cells.size + board.clues.size
}

test "going down and then up comes back to the same cell" {
  board = grow(:sprout, 1).board
  start = Spot.cell(each(0..11))
  expect start.toward(board, :down) != start
  expect start.toward(board, :down).toward(board, :up) == start
}
