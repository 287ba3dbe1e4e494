// The page's frame, which holds the board and the panel beside it.
import site
import widgets/toasts { ToastList }
import widgets/tooltips { Tooltips }
import ./coach { Coach }
import ./game
import ./groups { GroupList }
import ./honeycomb { Honeycomb }
import ./keypad { Keypad }
import ./keys
import ./rules_dialog { RulesButton }
import ./scrolling
import ./teaching { Caption, TechniqueList }
import ./shelf { GradeLinks, SeedLinks }

const config = site.Config { base: "./" }

view Page() {
  <div class="page" on.keydown={keys.press(event)}>
    <title>"{game.level.title()} · The Smallest Missing Number"</title>
    <header class="masthead">
      <hgroup>
        <h1>"The Smallest Missing Number"</h1>
        <p>"Each clue is the lowest number that its line or ring doesn’t have."</p>
      </hgroup>
      <RulesButton/>
      <GradeLinks/>
    </header>
    <main style.min-height={if scrolling.held_height is some(height) { "{height}px" }}>
      <section class="table" aria-label="Puzzle">
        <SeedLinks/>
        <Caption/>
        <Honeycomb key={game.level.title()}/>
      </section>
      <aside>
        <Keypad/>
        <Coach/>
        <GroupList/>
        <TechniqueList/>
      </aside>
    </main>
    <Tooltips/>
    <ToastList/>
  </div>
}
