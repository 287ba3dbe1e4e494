// The tools, the numbers and the other buttons that change the sheet.
import icons { Drawing, Icon }
import ./advice
import ./controls { Tool }
import ./game

pub view Keypad() {
  <section class="keypad" aria-label="Keypad">
    <div class="tools" role="group" aria-label="Tool">
      for tool in Tool.all {
        <button
          class="plain"
          aria-pressed={tool == controls.tool}
          on.click={controls.choose_tool(tool)}
        >
          <Icon name={icon_of(tool)}/>
          {tool.label}
        </button>
      }
    </div>
    <div class="numbers" data-tool={controls.tool.name}>
      for number in 0..game.board.number_count {
        <button
          class="plain"
          data-number={number}
          disabled={not controls.can_enter(number)}
          on.click={controls.enter(number)}
        >
          <span>"{number}"</span>
        </button>
      }
    </div>
    <div class="edits">
      <Edit
        label="Erase"
        icon={icons.eraser}
        disabled={controls.selection.cells.is_empty()}
        on.click={controls.erase()}
      />
      <Edit
        label="Undo"
        icon={icons.undo_2}
        disabled={not game.history.can_undo()}
        on.click={game.undo()}
      />
      <Edit
        label="Redo"
        icon={icons.redo_2}
        disabled={not game.history.can_redo()}
        on.click={game.redo()}
      />
      <Edit
        label="Pencil all"
        icon={icons.grip}
        data-tip="Pencil in every number that no clue forbids"
        on.click={game.pencil_all()}
      />
      <Edit
        label="Start over"
        icon={icons.rotate_ccw}
        data-tip="Clear the board. Undo brings it back."
        on.click={game.start_over()}
      />
      <Edit label="Hint" icon={icons.lightbulb} disabled={game.is_solved} on.click={advice.ask()}/>
    </div>
  </section>
}

view Edit(label: Str, icon: Drawing, ...button) {
  <button class="ghost" ...><Icon name={icon}/>{label}</button>
}

table icon_of(tool: Tool) -> Drawing {
  :write  => icons.pen_tool
  :pencil => icons.pencil
  :group  => icons.waypoints
}
