import ./grades { technique_of }

// Counts the ways to finish a filling by trying every number in every cell. It knows nothing of
// the techniques, and works out each clue for itself.
fn count_solutions(board: Board, edit filling: List<Number>) -> Int {
  if not board.clues.all(clue => could_be_true(clue, filling)) { return 0 }
  cell = board.cells.get(filling.size) else return 1
  var count = 0
  for number in 0..board.number_count {
    if (cell.given else number) != number { continue }
    filling.push(number)
    count += count_solutions(board, edit filling)
    filling.pop()
  }

  count
}

fn could_be_true(clue: Clue, filling: [Number]) -> Bool {
  var is_seen = [false; 7], blanks = 0
  for cell in clue.area {
    if cell < filling.size { is_seen[filling[cell]] = true } else { blanks += 1 }
  }

  not is_seen[clue.missing] and is_seen[..clue.missing].count(seen => not seen) <= blanks
}

test "trying every filling finds just one solution" {
  set_time_limit(120s)
  puzzle = grow(each(Grade.sprout, Grade.leaf, Grade.bud), each(1..=4))
  var filling = List<Number>()
  expect count_solutions(puzzle.board, edit filling) == 1
}

test "a puzzle uses its grade's new technique, has whole rings and gives little away" {
  set_time_limit(120s)
  grade = each(Grade.all)
  puzzle = grow(grade, each(1, 2, 3, 500, max_seed))
  expect puzzle.steps.any(step => technique_of(step) == some(grade.teaches))
  rings = puzzle.board.clues.filter(clue => clue.watch == :ring)
  expect rings.size == grade.rings and rings.all(ring => ring.area.size == 6)
  expect 4 * puzzle.board.cells.count(cell => cell.given is not none) <= puzzle.solution.size
}

// The solution with each given in brackets, and then each clue with the first cell that it watches.
fn fingerprint(puzzle: Puzzle) -> Text {
  var text = ""
  for at, cell in puzzle.board.cells {
    text.add(if cell.given is some(given) { "[{given}]" } else { "{puzzle.solution[at]}" })
  }

  text + puzzle.board.clues.map(clue => " {clue.missing}@{clue.area[0]}").join("")
}

test "a seed always grows the same puzzle" {
  set_time_limit(120s)
  expect Grade.all.map(grade => fingerprint(grow(grade, 1))) == [
    "11020100200232111 4@7 3@0 2@0 3@3 1@6 0@11 0@14 3@0 3@1 3@2 2@5 3@10 2@2 3@1 3@3 0@0",
    "0[2]220001211204[0]3[0] 3@3 5@8 1@0 3@0 1@1 2@6 2@10 3@2 3@1 3@7 1@3",
    "0130121243100201130[4]014 5@4 4@9 4@12 3@7 2@0 3@3 2@15 2@19 0@1 5@2 4@6 1@14 2@2 4@1 2@11 3@7 5@0",
    "13252320[4]01111[4]022310000 6@0 3@12 5@8 0@0 0@3 2@11 0@0 4@1 3@2 2@10 2@15 4@2 5@1 3@11 3@6 2@0",
    "30210241321043132121342[3]00221002 5@5 5@12 1@22 0@9 5@20 4@0 5@9 5@19 3@28 4@0 3@1 1@2 3@3 5@8 3@2 5@1 5@4 0@0",
  ]
}
