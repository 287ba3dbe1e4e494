// The card that says what's going on, with the most pressing thing first.
import ./game
import ./groups { PromiseButtons }
import ./wording { explain_clue, explain_trouble, trouble_title }

pub view Coach() {
  <section class="coach" aria-label="Coach" aria-live="polite">
    if game.troubles.first() is some(trouble) {
      <Note kind="trouble" title={trouble_title(game.board, trouble)}>
        <p>{explain_trouble(game.board, game.written, trouble)}</p>
      </Note>
    } else if game.selection.clue() is some(index) {
      clue = game.board.clues[index]
      <Note kind="reading" title="A clue of {clue.missing}">
        <p>{explain_clue(game.board, clue)}</p>
        <PromiseButtons clue={clue}/>
      </Note>
    } else if game.tool == :group {
      <Note kind="resting" title="Drawing a group">
        <p>"Pick two or more cells, then choose the number that must lie somewhere among them."</p>
      </Note>
    } else {
      <Note kind="resting" title={game.level.title()}>
        <p>
          "Fill every cell with a number from 0 to {game.board.number_count - 1}. Numbers may repeat. Press a clue to read it."
        </p>
      </Note>
    }
  </section>
}

view Note(kind: Literal, title: Str, children: view()) {
  <div class="note {kind}">
    <h2>{title}</h2>
    children()
  </div>
}
