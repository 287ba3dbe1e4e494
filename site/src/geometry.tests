import ./sketch { board_from }

test "a pixel maps back to the drawing, in a box that's wider than the frame" {
  frame = Frame { origin: Point { x: -100.0, y: 50.0 }, width: 400.0, height: 200.0 }

  // It's drawn at half size, with 50 spare pixels on each side.
  expect frame.point_at(Point { x: 50.0, y: 0.0 }, 300.0, 100.0) == frame.origin
  expect frame.point_at(Point { x: 250.0, y: 100.0 }, 300.0, 100.0) == Point { x: 300.0, y: 250.0 }
}

test "a drag along the edge between two cells catches neither" {
  board = board_from(2, ".   .")
  expect [30.0, 50.0, 70.0].map(x => cell_caught_at(board, Point { x })) == [some(0), none, some(1)]
}
