// Grows a puzzle from a grade and a seed. People share seeds and save their work on them, so a
// change here that alters any puzzle breaks both. pins.tests pins some to catch that.
import random { Rng }
import ./board { Board, Cell, Clue }
import ./filling { tight_filling }
import ./grades { Grade }
import ./hex { Hex, line_starts, patch }
import ./numbers { Number }
import ./puzzle { Puzzle, work_through }

pub const max_seed = 999_999

pub type Seed = Int where 1 <= it <= max_seed

// In the rarest grade, about one attempt in six needs its own technique, so this soon ends.
pub fn grow(grade: Grade, seed: Seed) -> Puzzle {
  claim result.grade == grade

  var rng = random.stream(seed, Int(grade))
  loop {
    board = sparse_board(grade, edit rng)
    if grade.easier() is some(easier) and is_finished_by(board, easier) { continue }
    if Puzzle.of(board, grade) is some(puzzle) { return puzzle }
  }
}

// A board that the grade's techniques finish, but wouldn't with one given or one line fewer.
fn sparse_board(grade: Grade, edit rng: Rng) -> Board {
  var board = blank_board(grade, edit rng)
  solution = tight_filling(board, edit rng)
  board.number_clues(solution)
  add_givens(edit board, solution, grade, edit rng)
  remove_spare_givens(edit board, grade)
  remove_spare_lines(edit board, grade, edit rng)
  board
}

// A board with a clue for every line and for a few rings, which don't have their numbers yet.
fn blank_board(grade: Grade, edit rng: Rng) -> Board {
  places = patch(grade.rows)
  rings = ring_places(places, grade.rings, edit rng)
  cells = places.filter(place => not rings.has(place)).map(place => Cell { place })
  var clues = rings.map(place => Clue { place, watch: :ring, missing: 0 })
  for (place, direction) in line_starts(places) {
    clues.push(Clue { place, watch: :line(direction), missing: 0 })
  }

  Board(grade.number_count, cells, clues)
}

// Places that are off the rim and don't touch, so that each has a whole ring of six cells.
fn ring_places(places: [Hex], count: Int, edit rng: Rng) -> List<Hex> {
  var inner = places.filter(place => places.count(other => other.distance(place) == 1) == 6)
  loop {
    rng.shuffle(edit inner)
    var rings = List<Hex>()
    for place in inner {
      if rings.all(ring => ring.distance(place) > 1) { rings.push(place) }
      if rings.size == count { return rings }
    }
  }
}

// Stet promises that `rng.below` gives the same numbers in later releases, but not `rng.choice`.
fn add_givens(edit board: Board, solution: [Number], grade: Grade, edit rng: Rng) {
  loop {
    undecided = undecided_cells(board, grade)
    if undecided.is_empty() { return }
    cell = undecided[rng.below(undecided.size)]
    board.set_given(cell, solution[cell])
  }
}

fn remove_spare_givens(edit board: Board, grade: Grade) {
  for cell in 0..board.cells.size {
    given = board.cells[cell].given else continue
    board.set_given(cell, none)
    if not is_finished_by(board, grade) { board.set_given(cell, given) }
  }
}

fn remove_spare_lines(edit board: Board, grade: Grade, edit rng: Rng) {
  var places = board.clues.filter(clue => clue.watch != :ring).map(clue => clue.place)
  rng.shuffle(edit places)
  for place in places {
    fewer = board.without_clue_at(place)
    if is_finished_by(fewer, grade) { board = fewer }
  }
}

fn is_finished_by(board: Board, grade: Grade) -> Bool { undecided_cells(board, grade).is_empty() }

fn undecided_cells(board: Board, grade: Grade) -> List<Int> {
  options = work_through(board, grade).options
  List.filled_by(options.size, cell => cell).filter(cell => options[cell].single() is none)
}
