// Places on a honeycomb, and the lines and rings through them.

// `r` counts rows downward, and `q` counts places along a row.
pub data Hex { q: Int, r: Int }

// The three ways that a line runs. They're a third of a turn apart, so that on the rim of a board
// no two lines need the same place for their clues.
pub table Direction | q: Int | r: Int | degrees: Int {
  right             | 1      | 0      | 0
  down_left         | -1     | 1      | 120
  up_left           | 0      | -1     | 240
}

pub fn Hex.moved(self, direction: Direction, steps: Int) -> Hex {
  Hex { q: @q + direction.q * steps, r: @r + direction.r * steps }
}

// The fewest steps between two places.
pub fn Hex.distance(self, other: Hex) -> Int {
  (q, r) = (@q - other.q, @r - other.r)
  (q.abs() + r.abs() + (q + r).abs()) / 2
}

// Whether a walk from `start` in that direction comes here.
pub fn Hex.is_ahead_of(self, start: Hex, direction: Direction) -> Bool {
  self != start and start.moved(direction, @distance(start)) == self
}

// How far across the page this is, in halves of a cell.
pub fn Hex.column(self) -> Int { 2 * @q + @r }

// A six-sided patch with this many rows, in reading order. Three rows have 7 places, four have 12,
// five have 19, six have 27 and seven have 37.
pub fn patch(rows: Int) -> List<Hex> {
  low = -(rows / 2)
  high = low + rows - 1
  var places = List<Hex>()
  for r in low..=high {
    for q in low..=high {
      if low <= q + r <= high { places.push(Hex { q, r }) }
    }
  }

  places
}

// The place just before each line of a patch, with the way that the line runs from it.
pub fn line_starts(places: [Hex]) -> List<(Hex, Direction)> {
  var starts = List<(Hex, Direction)>()
  for direction in Direction.all {
    for place in places {
      before = place.moved(direction, -1)
      if not places.has(before) { starts.push((before, direction)) }
    }
  }

  starts
}
