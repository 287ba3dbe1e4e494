// The board, in SVG. Its colors are in honeycomb.css.
import ./board { Clue }
import ./game
import ./geometry { center, frame_of, hexagon, translation }
import ./names { cell_name, clue_name }

const cell_outline = hexagon(54.0)

// A drop that points to the right.
const line_badge = "M50 0 L21.5 25 A33 33 0 1 1 21.5 -25 Z"

live board = game.puzzle.board

pub view Honeycomb() {
  <svg id="board" viewBox={frame_of(@board).view_box()} role="listbox" aria-label="Board">
    for index in 0..@board.cells.size { <Tile index={index}/> }
    for index, clue in @board.clues key index { <Badge clue={clue}/> }
  </svg>
}

view Tile(index: Int) {
  live cell = @board.cells[index]

  <g
    class="tile"
    class.given={@cell.given is not none}
    role="option"
    aria-label={cell_name(@board, index)}
    transform={translation(center(@cell.place))}
  >
    <path d={cell_outline}/>
    if @cell.given is some(number) { <text class="digit">"{number}"</text> }
  </g>
}

view Badge(clue: Clue) {
  <g
    class="clue"
    role="option"
    aria-label={clue_name(@board, clue)}
    transform={translation(center(clue.place))}
  >
    match clue.watch {
      :line(direction) => <path
        class="body"
        d={line_badge}
        transform="rotate({direction.degrees})"
      />
      :ring => {
        <circle class="orbit" r="43"/>
        <circle class="body" r="34"/>
      }
    }
    <text>"{clue.missing}"</text>
  </g>
}
