// A board with its clues, and what it means to solve it.
import ./hex { Direction, Hex }
import ./numbers { Number, NumberSet, max_numbers, smallest_missing }

// A cell is known by its position in its board's list.
pub data Cell { place: Hex, given: Number? = none }

pub type Watch = line(Direction) | ring

// `missing` is the number that the clue shows, and its board fills `area` with the cells that it
// watches.
pub data Clue { place: Hex, watch: Watch, missing: Int, area: List<Int> = [] }
  where 0 <= missing <= max_numbers

// Its cells take the numbers below `number_count`.
pub type Board {
  pub readonly number_count: Int,
  pub readonly cells: List<Cell>,
  pub readonly clues: List<Clue>,
}
  where 1 <= number_count <= max_numbers
    and clues.all(clue => clue.area.all(cell => 0 <= cell < cells.size))
  // A clue's area is just the line that it points along, or the ring round it.
  claim every clue in @clues { is_area_of(clue.area, @cells, clue.place, clue.watch) }

// Whether `area` has each cell that's in sight of such a clue, once and in order, and no other.
spec fn is_area_of(area: [Int], cells: [Cell], place: Hex, watch: Watch) -> Bool {
  (every at in 1..area.size { area[at - 1] < area[at] })
    and every index, cell in cells { area.has(index) == is_in_sight(cell.place, place, watch) }
}

// Lines and rings as a player sees them: in rows down the page, and halves of a cell across it.
spec fn is_in_sight(cell: Hex, clue: Hex, watch: Watch) -> Bool {
  down = cell.r - clue.r
  across = 2 * (cell.q - clue.q) + down
  match watch {
    :line(:right) => down == 0 and across > 0
    :line(:down_left) => down > 0 and across == -down
    :line(:up_left) => down < 0 and across == down
    :ring => (down == 0 and across.abs() == 2) or (down.abs() == 1 and across.abs() == 1)
  }
}

pub fn Board.new(number_count: Int, take cells: List<Cell>, clues: [Clue]) -> Board {
  require 1 <= number_count <= max_numbers

  watching = clues.map(clue => Clue { ..clue, area: watched_cells(cells, clue.place, clue.watch) })
  Board { number_count, cells, clues: watching }
}

pub fn Board.set_given(edit self, cell: Int, given: Number?) { @cells[cell].given = given }

// Has each clue show the number that's missing from its area in this filling.
pub fn Board.number_clues(edit self, filling: [Number]) {
  for edit clue in @clues {
    clue.missing = smallest_missing(clue.area.map(cell => filling[cell]))
  }
}

pub fn Board.without_clue_at(self, place: Hex) -> Board {
  Board { ..self, clues: @clues.filter(clue => clue.place != place) }
}

// A line runs right across the board, and passes over any ring's clue on its way.
fn watched_cells(cells: [Cell], place: Hex, watch: Watch) -> List<Int> {
  claim is_area_of(result, cells, place, watch)

  var area = List<Int>()
  for index, cell in cells {
    is_watched = match watch {
      :line(direction) => cell.place.is_ahead_of(place, direction)
      :ring => cell.place.distance(place) == 1
    }

    if is_watched { area.push(index) }
  }

  area
}

pub fn Clue.promises(self, number: Number) -> Bool { number < @missing }
pub fn Clue.forbids(self, number: Number) -> Bool { number == @missing }
pub fn Clue.promised(self) -> List<Number> { NumberSet.below(@missing).list() }

// Whether the clue is right about a filled board.
pub fn Clue.is_true_of(self, filling: [Number]) -> Bool {
  require @area.all(cell => 0 <= cell < filling.size)

  // Every smaller number is there, and its own isn't. Larger numbers don't come into it.
  claim result
    == ((every number in 0..@missing {
      any cell in @area { filling[cell] == number }
    }) and (every cell in @area { filling[cell] != @missing }))

  smallest_missing(@area.map(cell => filling[cell])) == @missing
}

// These are all the rules of the puzzle. In particular, a number may repeat anywhere.
pub fn Board.is_solved_by(self, filling: [Number]) -> Bool {
  filling.size == @cells.size
    and filling.all(number => number < @number_count)
    and @cells.size.all_below(cell => (@cells[cell].given else filling[cell]) == filling[cell])
    and @clues.all(clue => clue.is_true_of(filling))
}

// The clues that watch this cell, by their positions.
pub fn Board.clues_watching(self, cell: Int) -> List<Int> {
  List.filled_by(@clues.size, clue => clue).filter(clue => @clues[clue].area.has(cell))
}

pub fn Board.clues_forbidding(self, cell: Int, number: Number) -> List<Int> {
  @clues_watching(cell).filter(clue => @clues[clue].forbids(number))
}

pub fn Board.is_forbidden(self, cell: Int, number: Number) -> Bool {
  @clues.any(clue => clue.forbids(number) and clue.area.has(cell))
}
