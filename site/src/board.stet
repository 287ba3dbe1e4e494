// A board with its clues, and what it means to solve it.
import ./hex { Direction, Hex }
import ./numbers { Number, NumberSet, max_numbers, smallest_missing }

// A cell is known by its position in its board's list.
pub data Cell { place: Hex, given: Number? = none }

pub type Watch = line(Direction) | ring

// `missing` is the number that the clue shows, and `area` has the cells that it watches.
pub data Clue { place: Hex, watch: Watch, missing: Int, area: List<Int> }
  where 0 <= missing <= max_numbers

// Its cells take the numbers below `number_count`.
pub data Board { number_count: Int, cells: List<Cell>, clues: List<Clue> }
  where 1 <= number_count <= max_numbers
    and clues.all(clue => clue.area.all(cell => 0 <= cell < cells.size))

// A line runs right across the board, and passes over any ring's clue on its way.
pub fn watched_cells(cells: [Cell], place: Hex, watch: Watch) -> List<Int> {
  var area = List<Int>()
  for index, cell in cells {
    is_watched = match watch {
      :line(direction) => cell.place.is_ahead_of(place, direction)
      :ring => cell.place.distance(place) == 1
    }

    if is_watched { area.push(index) }
  }

  area
}

pub fn Clue.promises(self, number: Number) -> Bool { number < @missing }
pub fn Clue.forbids(self, number: Number) -> Bool { number == @missing }
pub fn Clue.promised(self) -> List<Number> { NumberSet.below(@missing).list() }

// Whether the clue is right about a filled board.
pub fn Clue.is_true_of(self, filling: [Number]) -> Bool {
  require @area.all(cell => 0 <= cell < filling.size)

  // Every smaller number is there, and its own isn't. Larger numbers don't come into it.
  claim result
    == ((every number in 0..@missing {
      any cell in @area { filling[cell] == number }
    }) and (every cell in @area { filling[cell] != @missing }))

  smallest_missing(@area.map(cell => filling[cell])) == @missing
}

// These are all the rules of the puzzle. In particular, a number may repeat anywhere.
pub fn Board.is_solved_by(self, filling: [Number]) -> Bool {
  filling.size == @cells.size
    and filling.all(number => number < @number_count)
    and @cells.size.all_below(cell => (@cells[cell].given else filling[cell]) == filling[cell])
    and @clues.all(clue => clue.is_true_of(filling))
}

// The clues that watch this cell, by their positions.
pub fn Board.clues_watching(self, cell: Int) -> List<Int> {
  List.filled_by(@clues.size, clue => clue).filter(clue => @clues[clue].area.has(cell))
}

pub fn Board.clues_forbidding(self, cell: Int, number: Number) -> List<Int> {
  @clues_watching(cell).filter(clue => @clues[clue].forbids(number))
}

pub fn Board.is_forbidden(self, cell: Int, number: Number) -> Bool {
  @clues.any(clue => clue.forbids(number) and clue.area.has(cell))
}
