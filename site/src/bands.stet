// Strokes of a highlighter over the cells that a clue watches.
import ./board { Board, Clue }
import ./advice
import ./controls
import ./game
import ./geometry { center, spacing }

pub view Bands() {
  if advice.light.clues.is_empty() and game.troubles.is_empty() {
    for clue in controls.watchers { <Band kind="watching" clue={clue}/> }
  }
  for clue in advice.light.clues { <Band kind="hinted" clue={clue}/> }
  if controls.selection.clue() is some(clue) { <Band kind="chosen" clue={clue}/> }
  for clue in game.alarm.clues { <Band kind="alarm" clue={clue}/> }
}

view Band(kind: Literal, clue: Int) {
  <path class="band {kind}" data-clue={clue} d={band_path(game.board, game.board.clues[clue])}/>
}

fn band_path(board: Board, clue: Clue) -> Text {
  start = center(clue.place)
  if clue.watch == :ring {
    half_turn = "a{spacing} {spacing} 0 0 0"
    return "M{start.coordinates()} m{-spacing} 0 {half_turn} {2.0 * spacing} 0 {half_turn} {-2.0 * spacing} 0"
  }

  places = clue.area.map(cell => board.cells[cell].place)
  farthest = places.max_by(place => place.distance(clue.place)) else panic("a line has no cells")
  "M{start.coordinates()} L{center(farthest).coordinates()}"
}
