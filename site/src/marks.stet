// The numbers and the pencil marks in the cells.
import ./game
import ./geometry { center, corner, translation }

pub view Marks() {
  for index, cell in game.board.cells key index {
    <g data-cell={index} transform={translation(center(cell.place))}>
      if game.written[index] is some(number) {
        <text key={number} class="digit" class.given={cell.given is not none} data-number={number}>
          "{number}"
        </text>
      } else {
        for number in game.sheet.entries[index].pencil.list() {
          <text class="pencil" data-number={number} transform={translation(corner(number))}>
            "{number}"
          </text>
        }
      }
    </g>
  }
}
