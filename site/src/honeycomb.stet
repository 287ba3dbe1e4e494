// The board in SVG, as layers from the bottom up.
import ./advice
import ./badges { Badges }
import ./bands { Bands }
import ./controls
import ./game
import ./geometry { Point, cell_caught_at, frame_of }
import ./keys
import ./marks { Marks }
import ./scrolling
import ./threads { Beads, Threads }
import ./tiles { Outlines, Tiles }

// How many pixels a pointer may wobble on the screen, and still be a tap.
const tap_reach = 10.0

// A pointer that has gone down on a cell, and where that was in the window.
data Press { pointer: Int, start: Point }

fn in_window(event: PointerEvent) -> Point { Point { x: event.client_x, y: event.client_y } }

pub view Honeycomb() {
  // The press that's drawing a selection, so that a second finger can't join in.
  var press: Press? = none
  live frame = frame_of(game.board)

  fn drag(event: PointerEvent) {
    Press { pointer, start } = @press else return
    if pointer != event.id or (in_window(event) - start).length() <= tap_reach { return }
    point = @frame.point_at(Point { x: event.x, y: event.y }, event.width, event.height)
    if cell_caught_at(game.board, point) is some(cell) { controls.drag_over(cell) }
  }

  fn let_go() {
    @press = none
    scrolling.release()
  }

  <svg
    id="board"
    class.small={game.level.seed is none}
    class.reported={advice.report is not none}
    viewBox={@frame.view_box()}
    role="listbox"
    aria-label="Board"
    aria-multiselectable="true"
    aria-activedescendant={controls.selection.cursor.map(spot => spot.id())}
    tabindex="0"
    on.keydown.space.prevent={keys.press_space_on_board(event)}
    on.pointerdown={
      scrolling.hold()
      if event.target_is_self { controls.deselect() }
    }
    on.pointermove={drag(event)}
    on.pointerup={let_go()}
    on.pointercancel={let_go()}
  >
    <Tiles on.grab={@press = Press { pointer: value.id, start: in_window(value) }}/>
    <g class="drawing" aria-hidden="true">
      <Bands/>
      <Outlines/>
      <Threads/>
      <Marks/>
      <Beads/>
    </g>
    <Badges/>
  </svg>
}
