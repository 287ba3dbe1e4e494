// The numbers and the pencil marks in the cells.
import ./advice
import ./game
import ./geometry { center, corner, translation }
import ./step { Strike }

pub view Marks() {
  for index, cell in game.board.cells key index {
    <g data-cell={index} transform={translation(center(cell.place))}>
      if game.written[index] is some(number) {
        <text key={number} class="digit" class.given={cell.given is not none} data-number={number}>
          "{number}"
        </text>
      } else {
        for number in game.sheet.entries[index].pencil.list() {
          <text class="pencil" data-number={number} transform={translation(corner(number))}>
            "{number}"
          </text>
        }
      }
    </g>
  }
  for index, cross in advice.light.crosses key index { <Cross cross={cross} is_trouble={false}/> }
  for index, cross in game.alarm.crosses key index { <Cross cross={cross} is_trouble={true}/> }
}

// A number that can't go in a cell, struck through in its own corner.
view Cross(cross: Strike, is_trouble: Bool) {
  live point = center(game.board.cells[cross.cell].place) + corner(cross.number)

  <g
    class="cross"
    class.trouble={is_trouble}
    data-cell={cross.cell}
    transform={translation(@point)}
  >
    <circle r="14"/>
    <path d="M-10 10 L10 -10"/>
    <text>"{cross.number}"</text>
  </g>
}
