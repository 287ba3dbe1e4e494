// Shared links and saved work rely on an address always giving the same puzzle. If one of these
// fails, undo whatever changed the puzzles. Don't record new answers.
import codec
import sha256
import test_tabs { css, open_blank_tab, open_tab }
import ./geometry { center, translation }
import ./grades { Grade }
import ./helpers { beads, digits, pencil_marks }
import ./level { Level, course }
import ./names { clue_name }
import ./puzzle { Puzzle }

// All that a link or a saved sheet relies on: each cell and each clue, in order and with its place.
fn fingerprint(puzzle: Puzzle) -> Text {
  var text = "{puzzle.board.number_count} numbers\n"
  for at, cell in puzzle.board.cells {
    number = if cell.given is some(given) { "[{given}]" } else { "{puzzle.solution[at]}" }
    text.add("{cell.place.q},{cell.place.r} {number}\n")
  }

  for clue in puzzle.board.clues {
    watch = if clue.watch is :line(direction) { "{direction.q},{direction.r}" } else { "ring" }
    area = clue.area.map(cell => "{cell}").join(" ")
    text.add("{clue.place.q},{clue.place.r} {clue.missing} {watch}: {area}\n")
  }

  text
}

fn digest(levels: [Level]) -> Text {
  text = levels.map(level => fingerprint(level.puzzle())).join("")
  codec.hex(sha256.sha256(text)[..6])
}

test "the lessons and the seeds on the shelf haven't changed" {
  set_time_limit(120s)
  expect Grade.all.map(grade => digest(course(grade)))
    == ["36292774f405", "5e4de4402d94", "670926fa778a", "cf7a681dcb60", "cc777f72c5cb"]
}

test "each grade's first hundred seeds, and a hundred spread over the rest, haven't changed" {
  set_time_limit(120s)
  (grade, pinned) = each(
    (Grade.sprout, "01e702c2bd98"),
    (Grade.leaf, "e9948a1445de"),
    (Grade.bud, "4ab48898b8ad"),
    (Grade.bloom, "812b85c55b7a"),
    (Grade.honey, "dd4c4ed1959a"),
  )
  first = List.filled_by(100, n => Level { grade, seed: 1 + n })
  spread = List.filled_by(100, n => Level { grade, seed: 999_999 - 9_973 * n })
  expect digest(first + spread) == pinned
}

// The tests above run as native code, but the page grows its puzzles in JavaScript.
test "a link opens the puzzle that's pinned" with test_tabs {
  set_time_limit(120s)
  (grade, seed) = (each(Grade.all), each(12, 999_999))
  board = Level { grade, seed }.puzzle().board
  tab = open_tab("/?grade={grade.name}&seed={seed}")
  expect digits(tab)
    == board.cells.map(cell => cell.given.map(given => "{given}") else ".").join("")
  expect tab.count(css(".clue")) == board.clues.size
  for index, clue in board.clues {
    expect tab.name_of(helpers.clue(index)) == clue_name(board, clue)
    expect tab.attribute(helpers.clue(index), "transform") == some(translation(center(clue.place)))
  }
}

test "work that the first release saved opens in the same cells" with test_tabs {
  bare = `,{"pencil":{"bits":0}}`.repeat(21)
  saved = `{"sheets":{"bud-12":{"entries":[{"ink":1,"pencil":{"bits":0}},{"pencil":{"bits":9}}`
    + bare
    + `],"groups":[{"number":0,"cells":[11,12]}]}},`
    + `"solved":["bud-0","bud-2"],"last":{"grade":"bud","seed":12}}`
  tab = open_blank_tab()
  tab.store(:local, "smallest-missing-number", saved)
  tab.visit("/")
  expect tab.address() == "/?grade=bud&seed=12" and digits(tab) == "1....................1."
  expect pencil_marks(tab, 1) == "03" and beads(tab, 0) == [11, 12]
  expect tab.texts(css(".seeds .solved")) == ["Lesson", "2"]
}
