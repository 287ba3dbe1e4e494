// The notes that say what's going on, with the most pressing first.
import icons { Icon }
import ./explanation { Explanation }
import ./advice
import ./controls
import ./game
import ./groups { PromiseButtons }
import ./report { Report }
import ./scrolling
import ./wording { explain_clue, explain_trouble, trouble_title }

pub view Coach() {
  task show_guided_step {
    run while advice.is_guiding
    restart on advice.hint

    await scrolling.show_guided_step()
  }

  <section id="coach" class="coach" aria-label="Coach" aria-live="polite" tabindex="-1">
    // This comes straight after the board, so that a phone has room for both.
    if advice.report is some(report) { <CombineNote report={report}/> }
    if game.is_solved { <SolvedNote/> }
    if game.troubles.first() is some(trouble) {
      <Note kind="trouble" title={trouble_title(game.board, trouble)}>
        <p>{explain_trouble(game.board, game.written, trouble)}</p>
        if game.alarm.clues.size > 1 { <p>"{game.alarm.clues.size} clues are broken in all."</p> }
      </Note>
    }
    if controls.selection.clue() is some(index) {
      clue = game.board.clues[index]
      <Note kind="reading" title="A clue of {clue.missing}">
        <p>{explain_clue(game.board, clue)}</p>
        <PromiseButtons clue={clue}/>
      </Note>
    } else if controls.tool == :group {
      <Note kind="reading" title="Drawing a group">
        <p>"Pick two or more cells, then choose the number that must lie somewhere among them."</p>
      </Note>
    }
    if advice.explanation is some(explanation) { <HintNote explanation={explanation}/> }
  </section>
}

view SolvedNote() {
  live next = game.level.next()

  task show_itself { scrolling.show_notes() }

  <Note kind="solved" title="Every promise kept">
    <p>
      if game.level.seed is none {
        "You’ve finished this lesson."
      } else {
        "You’ve solved {game.level.title()}."
      }
    </p>
    <a class="button primary" href={@next.address()}>
      "Play {@next.title()}" <Icon name={icons.arrow_right}/>
    </a>
  </Note>
}

view HintNote(explanation: Explanation) {
  <Note kind="hint" title={explanation.title}>
    if advice.help == :nudge {
      <p>{explanation.nudge}</p>
    } else {
      <Argument paragraphs={explanation.answer}/>
    }
    <footer>
      <button class="primary small" on.click={advice.follow()}>
        if advice.help == :nudge {
          "Show me"
        } else if advice.hint is some(:deduction(_)) {
          "Fill it in"
        } else {
          "Take it out"
        }
      </button>
      if advice.offers_groups {
        <button class="small" on.click={advice.draw_groups()}>"Draw the groups"</button>
      }
      if advice.help == :guide { <small>"or select a cell and do it yourself"</small> }
    </footer>
    <CloseButton aria-label="Close the hint" on.click={advice.close()}/>
  </Note>
}

view CombineNote(report: Report) {
  <Note id="report" kind="combination" title={report.title}>
    <Argument paragraphs={report.paragraphs}/>
    if advice.combination is some(:fit(_, _)) {
      <button class="primary small" on.click={advice.fill_in_fit()}>"Fill it in"</button>
    }
    <CloseButton aria-label="Close the note" on.click={advice.close_report()}/>
  </Note>
}

// The reasons, and then what follows from them.
view Argument(paragraphs: [Text]) {
  for index, paragraph in paragraphs key index { <p class.verdict={index > 0}>{paragraph}</p> }
}

view CloseButton(...button) {
  <button class="ghost icon small close" ...><Icon name={icons.x}/></button>
}

view Note(kind: Literal, title: Str, children: view(), ...div) {
  <div class="note {kind}" ...>
    <h2>{title}</h2>
    children()
  </div>
}
