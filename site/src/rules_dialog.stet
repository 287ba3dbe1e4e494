// "How to play", with a line of cells to try the rule on.
import icons { Icon }
import widgets/dialog { Dialog }
import widgets/shortcuts
import ./keys
import ./numbers { Number, NumberSet, smallest_missing }
import ./wording { some_of }

pub view RulesButton() {
  var is_open = false

  <button class="ghost" aria-label="How to play" on.click={@is_open = true}>
    <Icon name={icons.circle_help}/>
    <span class="wide-only">"How to play"</span>
  </button>
  if @is_open {
    <Dialog class="rules" aria-label="Rules" on.close={@is_open = false}>
      <header>
        <h2>"How to play"</h2>
        <button class="ghost icon" aria-label="Close" on.click={@is_open = false}>
          <Icon name={icons.x}/>
        </button>
      </header>
      <Rules/>
    </Dialog>
  }
}

view Rules() {
  <p>
    "A clue shows the "
    <b>"smallest number that’s missing"</b>
    " from the cells it watches. Press these cells to change them, and watch the clue."
  </p>
  <SampleLine/>
  <ul>
    <li>
      "A "
      <b>"drop"</b>
      " watches the whole line that it points along, past any disc on the way. A "
      <b>"disc"</b>
      " watches the ring of six cells round it."
    </li>
    <li>
      "Numbers may repeat, and a clue says nothing about larger numbers. There’s one solution, and you never need to guess."
    </li>
    <li>"A clue has a dot for each number that it promises, which fills when that’s there."</li>
    <li>
      <b>"Pencil marks"</b>
      " note what a cell might be. A "
      <b>"group"</b>
      " notes that a number must lie somewhere in several cells: drag through them, and choose the number."
    </li>
  </ul>
  <GroupRules/>
  <HintRules/>
  <div class="wide-only">
    <h3>"Keys"</h3>
    <p>
      "The arrows move, and the digits enter numbers. Shift selects several cells, and so does Space when you’re drawing a group."
    </p>
    <shortcuts.Sheet commands={keys.commands}/>
  </div>
}

view GroupRules() {
  <h3>"Putting groups to work"</h3>
  <ul>
    <li>
      "A group’s cell is "
      <b>"open"</b>
      " if it’s empty, no clue forbids the number there, and its pencil marks, if any, include that number. Beads, threads and chips use only open cells. If your marks close them all, the group is penciled out until you restore one. Point at a chip, or focus it, to fade your other groups. A hint’s threads hide your groups, but under a lesson’s guide they still show, faded."
    </li>
    <li>
      <b>"Combine"</b>
      " looks at crowds of one to six unplaced groups, and the cells open to them. A cell is shared if it’s open to two that have the same number. It shows one crowd: a clash before a fit, then the smallest, then the earliest in your list."
    </li>
    <li>
      "Groups "
      <b>"clash"</b>
      " if they outnumber their cells, and share none. Then something you’ve entered is wrong."
    </li>
    <li>
      "Groups "
      <b>"fit"</b>
      " if they have just as many cells, and share at most one. The shared cell, or else every cell, must take a number from the groups that are open there. If that’s news, “Fill it in” writes or pencils it. Combine never looks at the solution, so it’s only as right as your marks. Its note goes when you change them."
    </li>
    <li>
      "When a hint gives its reasons for two or more promises, "
      <b>"Draw the groups"</b>
      " adds them to yours, apart from any that’s already drawn or has just one home."
    </li>
  </ul>
}

view HintRules() {
  <h3>"Hints and your pencil marks"</h3>
  <p>
    "A hint points out any slip first, and otherwise starts from your pencil marks. Once a step is penciled in, by a hint, by Combine or by hand, the numbers that it took out stay out, and Hint gives the easiest technique that’s left. Where it matters, they’re crossed out as “ruled out by an earlier step”."
  </p>
  <p>
    "That lasts while the cell’s marks leave the number out. Erase or undo them, and hints stop building on them, until new marks leave it out again. A mark that no step accounts for is never a reason, even if it’s right, and a cell that’s down to one number needs it written."
  </p>
  <p>
    "An open hint closes, or a lesson’s guide moves on, once you pencil a step that outdates it. Press Hint again to check for a new slip. Half-made marks in the hint’s own cells count as a start on it."
  </p>
}

const sample_limit = 5

view SampleLine() {
  var numbers: List<Number> = [1, 4, 0, 2]
  live missing = smallest_missing(@numbers)

  <div class="sample">
    <output aria-label="The clue"><span>"{@missing}"</span></output>
    for index, number in @numbers key index {
      <button
        class="plain"
        data-number={number}
        aria-label="Sample cell {index + 1}: {number}"
        on.click={@numbers[index] = (@numbers[index] + 1) % sample_limit}
      >
        "{number}"
      </button>
    }
  </div>
  <p class="reading" role="status">{reading(@numbers)}</p>
}

fn reading(numbers: [Number]) -> Text {
  missing = smallest_missing(numbers)
  present = NumberSet.below(missing).list()
  if missing == 0 { return "There’s no 0, so nothing else matters." }
  "There’s {some_of(present)}, but no {missing}."
}
