// The clues: a drop that points along its line, or a disc in the middle of its ring.
import ./board { Clue }
import ./advice
import ./controls
import ./game
import ./geometry { center, polar, translation }
import ./names { clue_name }
import ./selection { Spot }
import ./trouble { Fate, fate_of }

const drop_shape = "M46 0 L23.7 23 A33 33 0 1 1 23.7 -23 Z"

pub view Badges() {
  for index, clue in game.board.clues key index { <Badge index={index} clue={clue}/> }
}

view Badge(index: Int, clue: Clue) {
  live fates = clue.promised().map(number => fate_of(game.board, game.written, clue.area, number))
  live is_broken = game.alarm.clues.has(index)

  <g
    id={Spot.clue(index).id()}
    class="clue"
    class.done={not @is_broken and clue.area.all(cell => game.written[cell] is not none)}
    class.lit={advice.light.clues.has(index)}
    class.cited={advice.light.leans_on(game.board, index)}
    class.blamed={game.alarm.leans_on(game.board, index)}
    aria-invalid={@is_broken}
    role="option"
    aria-label={clue_name(game.board, clue)}
    aria-selected={controls.selection.cursor == some(:clue(index))}
    transform={translation(center(clue.place))}
    on.pointerdown={controls.pick(:clue(index), false)}
  >
    <circle class="reach" r="48"/>
    match clue.watch {
      :line(direction) => <path
        class="body"
        d={drop_shape}
        transform="rotate({direction.degrees})"
      />
      :ring => {
        <circle class="orbit" r="43"/>
        <circle class="body" r="34"/>
      }
    }
    <text y={if clue.missing == 0 { 0 } else { -4 }}>
      "{clue.missing}"
    </text>
    for number, fate in @fates key number { <Pip number={number} count={@fates.size} fate={fate}/> }
    if advice.light.letter_of(index) is some(letter) {
      <g class="letter" transform="translate(-30 -30)">
        <circle r="16"/>
        <text>"{letter}"</text>
      </g>
    }
  </g>
}

// There's a dot under a clue for each number that it promises, which fills once that's kept.
view Pip(number: Int, count: Int, fate: Fate) {
  <circle
    class="pip"
    class.kept={fate is :kept}
    r="3.4"
    transform={translation(polar(24.0, 90 + 12 * (count - 1) - 24 * number))}
  />
}
