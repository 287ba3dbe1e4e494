// A player who knows only what the page's list of techniques says. It shares nothing with the
// search or with `technique_of`, so it checks that a grade lists what its puzzles really take.
import ./board { Board }
import ./generator { grow }
import ./lessons { lesson }

// The numbers that each cell can still take.
type Notes = List<List<Int>>

data Need { clue: Int, number: Int, homes: List<Int> }

fn first_notes(board: Board) -> Notes {
  List.filled_by(board.cells.size, cell => {
    if board.cells[cell].given is some(given) { return [Int(given)] }
    List
      .filled_by(board.number_count, number => number)
      .filter(number => not board.clues.any(clue => clue.missing == number and clue.area.has(cell)))
  })
}

fn needs_of(board: Board, notes: Notes) -> List<Need> {
  var needs = List<Need>()
  for index, clue in board.clues {
    for number in 0..clue.missing {
      homes = clue.area.filter(cell => notes[cell].has(number))
      is_kept = homes.any(cell => notes[cell].size == 1)
      if not is_kept { needs.push(Need { clue: index, number, homes }) }
    }
  }

  needs
}

fn homes_of(crowd: [Need]) -> List<Int> {
  var homes = List<Int>()
  for cell in crowd.flat_map(need => copy need.homes) { homes.push_unique(cell) }

  homes
}

// Every choice of up to four needs with up to four homes, and every choice of one clue's needs.
fn crowds_from(needs: [Need], chosen: [Need]) -> List<List<Need>> {
  var crowds = List<List<Need>>()
  for at, need in needs {
    crowd = chosen + [copy need]
    is_small = crowd.size <= 4 and homes_of(crowd).size <= 4
    if is_small or crowd.all(other => other.clue == need.clue) {
      crowds.append(crowds_from(needs[at + 1..], crowd))
      crowds.push(crowd)
    }
  }

  crowds
}

// The cells that have to keep one of the crowd's promises, by this technique.
fn keepers(technique: Technique, crowd: [Need]) -> List<Int> {
  homes = homes_of(crowd)
  if homes.size != crowd.size { return [] }
  is_one_clue = crowd.all(need => need.clue == crowd[0].clue)
  shared = homes.filter(cell => {
    here = crowd.filter(need => need.homes.has(cell))
    here.any(need => here.count(other => other.number == need.number) > 1)
  })

  match technique {
    :only_home if crowd.size == 1 => homes
    :tight_fit if is_one_clue => homes
    :crossed_pair if crowd.size == 2 and crowd[0].number != crowd[1].number => homes
    :squeeze if crowd.size is 3..=4 and shared.is_empty() => homes
    :shared_home if crowd.size is 3..=4 and shared.size == 1 => shared
    else => []
  }
}

fn can_finish(board: Board, techniques: [Technique]) -> Bool {
  var notes = first_notes(board)
  loop {
    before = copy notes
    for crowd in crowds_from(needs_of(board, notes), []) {
      for cell in techniques.flat_map(technique => keepers(technique, crowd)) {
        notes[cell].retain(
          number => crowd.any(need => need.number == number and need.homes.has(cell))
        )
      }
    }

    if notes == before { return notes.all(numbers => numbers.size == 1) }
  }
}

test "the techniques as the page describes them finish a seed, and an easier grade's don't" {
  set_time_limit(120s)
  grade = each(Grade.all)
  board = grow(grade, each(1, 2, 3, 4, 5, 387)).board
  expect can_finish(board, grade.techniques())
  if grade.easier() is some(easier) { expect not can_finish(board, easier.techniques()) }
}

test "they finish each lesson, which needs its own grade too" {
  grade = each(Grade.all)
  expect can_finish(lesson(grade).board, grade.techniques())
  if grade.easier() is some(easier) {
    expect not can_finish(lesson(grade).board, easier.techniques())
  }
}
