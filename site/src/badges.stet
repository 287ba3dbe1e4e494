// The clues: a drop that points along its line, or a disc in the middle of its ring.
import ./board { Clue }
import ./game
import ./geometry { center, translation }
import ./names { clue_name }
import ./selection { Spot }

const drop_shape = "M46 0 L23.7 23 A33 33 0 1 1 23.7 -23 Z"

pub view Badges() {
  for index, clue in game.board.clues key index { <Badge index={index} clue={clue}/> }
}

view Badge(index: Int, clue: Clue) {
  <g
    id={Spot.clue(index).id()}
    class="clue"
    role="option"
    aria-label={clue_name(game.board, clue)}
    aria-selected={game.selection.cursor == some(:clue(index))}
    transform={translation(center(clue.place))}
    on.pointerdown={game.pick(:clue(index), false)}
  >
    <circle class="reach" r="48"/>
    match clue.watch {
      :line(direction) => <path
        class="body"
        d={drop_shape}
        transform="rotate({direction.degrees})"
      />
      :ring => {
        <circle class="orbit" r="43"/>
        <circle class="body" r="34"/>
      }
    }
    <text>"{clue.missing}"</text>
  </g>
}
