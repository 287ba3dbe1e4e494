// Chooses the numbers that a new puzzle will have as its solution.
import random { Rng }
import ./board { Board, Clue }
import ./numbers { Number, max_numbers }

const changes_per_cell = 30

// With random numbers, most clues would be low, and most cells would have to be given. So this
// changes one cell at a time, until nearly every cell is the only keeper of some promise.
pub fn tight_filling(board: Board, edit rng: Rng) -> List<Number> {
  var filling: List<Number> = List.filled_by(board.cells.size, _ => rng.below(board.number_count))
  var least = slack(board, filling)
  for _ in 0..changes_per_cell * filling.size {
    cell = rng.below(filling.size)
    before = replace(edit filling[cell], rng.below(board.number_count))
    changed = slack(board, filling)

    // Taking a slightly worse filling now and then gets it out of dead ends.
    if changed <= least + rng.below(3) { least = changed } else { filling[cell] = before }
  }

  filling
}

fn slack(board: Board, filling: [Number]) -> Int {
  var duties = List.filled(filling.size, 0)
  for clue in board.clues { add_duties(clue, filling, edit duties) }

  duties.sum(cell_slack)
}

// Counts a duty for each cell that alone keeps one of this clue's promises.
fn add_duties(clue: Clue, filling: [Number], edit duties: [Int]) {
  var counts = [0; max_numbers]
  for cell in clue.area { counts[filling[cell]] += 1 }

  missing = counts.find(0) else max_numbers
  for cell in clue.area {
    if filling[cell] < missing and counts[filling[cell]] == 1 { duties[cell] += 1 }
  }
}

// A cell with two duties is where promises overlap, and one with none is hard to pin down.
table cell_slack(duties: Int) -> Int {
  0    => 8
  1    => 1
  else => 0
}
