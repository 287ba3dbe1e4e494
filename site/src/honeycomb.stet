// The board in SVG, as layers from the bottom up.
import ./advice
import ./badges { Badges }
import ./bands { Bands }
import ./controls
import ./game
import ./geometry { Point, cell_caught_at, frame_of }
import ./keys
import ./marks { Marks }
import ./threads { Beads, Threads }
import ./tiles { Outlines, Tiles }

pub view Honeycomb() {
  // The pointer that's drawing a selection, so that a second finger can't join in.
  var dragger: Int? = none
  live frame = frame_of(game.board)

  fn drag(event: PointerEvent) {
    if @dragger != some(event.id) { return }
    point = @frame.point_at(Point { x: event.x, y: event.y }, event.width, event.height)
    if cell_caught_at(game.board, point) is some(cell) { controls.drag_over(cell) }
  }

  <svg
    id="board"
    class.small={game.level.seed is none}
    class.reported={advice.report is not none}
    viewBox={@frame.view_box()}
    role="listbox"
    aria-label="Board"
    aria-multiselectable="true"
    aria-activedescendant={controls.selection.cursor.map(spot => spot.id())}
    tabindex="0"
    on.keydown.space.prevent={keys.press_space_on_board(event)}
    on.pointerdown={if event.target_is_self { controls.deselect() }}
    on.pointermove={drag(event)}
    on.pointerup={@dragger = none}
    on.pointercancel={@dragger = none}
  >
    <Tiles on.grab={@dragger = value}/>
    <g class="drawing" aria-hidden="true">
      <Bands/>
      <Outlines/>
      <Threads/>
      <Marks/>
      <Beads/>
    </g>
    <Badges/>
  </svg>
}
