// Boards that are drawn as text, for the lessons and the tests.
import ./board { Board, Cell, Clue, Watch }
import ./hex { Hex }
import ./numbers { Number }

// Places are four characters apart, and each row is shifted by two. A dot is an empty cell, and a
// digit by itself is a given. A clue is a digit and then a sign: `>` for a line to the right, `/`
// for one down to the left, `^` for one up to the left, and `o` for a ring.
pub fn board_from(number_count: Int, sketch: Str) -> Board {
  var cells = List<Cell>(), clues = List<Clue>()
  for row, line in sketch.lines() {
    for at in 0..line.size by 2 {
      mark = line[at..min(at + 2, line.size)].trim()
      if mark.is_empty() { continue }
      place = Hex { q: (at / 2 - row).floor_div(2), r: row }
      digit = mark[..1].to_int()
      if watch_from(mark[1..]) is some(watch) {
        clues.push(Clue { place, watch, missing: digit else panic("a clue has no number") })
      } else {
        given = digit.map(number => Number.of(number) else panic("a given is too large"))
        cells.push(Cell { place, given })
      }
    }
  }

  Board(number_count, cells, clues)
}

table watch_from(sign: Str) -> Watch? {
  ">"  => some(:line(:right))
  "/"  => some(:line(:down_left))
  "^"  => some(:line(:up_left))
  "o"  => some(:ring)
  else => none
}
