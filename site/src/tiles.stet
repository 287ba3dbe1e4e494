// The cells themselves, which take the presses, and the outlines that pick some of them out.
import ./advice
import ./controls
import ./game
import ./geometry { center, hexagon, translation }
import ./names { describe_cell }
import ./selection { Spot }

const tile_shape = hexagon(54.0)
const outline_shape = hexagon(52.0)
const inner_shape = hexagon(45.0)

// `on.grab` is sent the event when a pointer goes down on a cell.
pub view Tiles(on.grab: PointerEvent) {
  for index, cell in game.board.cells key index {
    <path
      id={Spot.cell(index).id()}
      class="tile"
      class.given={cell.given is not none}
      class.solved={game.is_solved}
      style.animation-delay="{90 * cell.place.distance(game.board.cells[0].place)}ms"
      data-number={game.written[index]}
      role="option"
      aria-label={describe_cell(game.board, game.sheet, index)}
      aria-selected={controls.selection.cells.has(index)}
      aria-invalid={game.alarm.cells.has(index)}
      d={tile_shape}
      transform={translation(center(cell.place))}
      on.pointerdown={
        if event.button != 0 { return }
        controls.pick(:cell(index), event.shift or event.ctrl or event.meta)
        on.grab(event)
      }
    />
  }
}

pub view Outlines() {
  for cell in advice.light.cells { <Outline kind="target" cell={cell}/> }
  for cell in game.alarm.cells { <Outline kind="blocking" cell={cell}/> }
  for cell in controls.selection.cells { <Outline kind="selected" cell={cell}/> }
  if controls.selection.cursor is some(:cell(cell)) { <Outline kind="cursor" cell={cell}/> }
}

view Outline(kind: Literal, cell: Int) {
  // The selection moves inside a highlight, since the cell just played is often the one to blame.
  live is_lit = game.alarm.cells.has(cell) or advice.light.cells.has(cell)
  live is_inside = @is_lit and kind is "selected" | "cursor"

  <path
    class="outline {kind}"
    data-cell={cell}
    d={if @is_inside { inner_shape } else { outline_shape }}
    transform={translation(center(game.board.cells[cell].place))}
  />
}
