# The Smallest Missing Number

This is a number-placing puzzle that you play in a browser. You fill a honeycomb with small numbers, which may repeat. Each clue watches a line or a ring of cells, and shows the smallest number that isn't there. So a 3 promises a 0, a 1 and a 2, forbids a 3, and says nothing about a 4.

The page teaches you how those promises squeeze each other. It has five grades, each with a guided lesson and 999,999 numbered puzzles, called seeds. Each grade adds a technique to those before it, and you never need to guess. The table gives the sizes of the seeds, and the lessons are smaller.

| Grade | Cells | Numbers | What it adds |
|-|-|-|-|
| Sprout | 17 | 0 to 3 | In a **Last number**, clues forbid all but one number in a cell. In an **Only home**, a promise has one cell left. |
| Leaf | 17 | 0 to 4 | In a **Tight fit**, one clue's promises have only as many cells as they need. |
| Bud | 23 | 0 to 4 | In a **Crossed pair**, two clues need different numbers in the same two cells. |
| Bloom | 24 | 0 to 5 | In a **Squeeze**, three or four promises from several clues fill that many cells. |
| Honey | 32 | 0 to 5 | In a **Shared home**, cells run so short that one where two promises of a number meet has to keep one. |

## Start it and play

The page is written in Stet, and has no server of its own. With Stet and Node 22.15 or later, run this in the project's folder:

    stet run --watch

Then open http://127.0.0.1:8080/?grade=sprout, which is the first lesson.

1. The top row's left cell is outlined. A 1, a 2 and a 3 all watch it, and this board's numbers stop at 3, so it must be 0. Click it, and press 0.
2. The cell beside it is a Last number too. Click it, and press 0.
3. The 3 at the top needs a 2 in its line. You've filled that line's first cell, and the ring's 2 forbids one in its second. That leaves an Only home at the left of the bottom row. Click it, and press 2.
4. Go on by yourself, or keep pressing **Fill it in**, until the page says "Every promise kept".

**Pencil** notes what a cell might be. A **group** notes that a number must lie somewhere in several cells, and is drawn as a thread with a bead in each. To draw one, drag through the cells and choose the number, or press a clue and mark one of its promises. **Combine** tells you what your groups add up to.

**Hint** says where to look, then why, and then fills it in if you ask. It first points out any *slip*, which is a wrong number, pencil marks that leave out the answer, or a false group. Otherwise it gives a *deduction*. That's a Last number, or else a *step*, which uses one of the other techniques to rule numbers out.

"How to play" lists the keys. Your work is saved in the browser, and a puzzle's address, such as `?grade=bud&seed=12`, gives everyone the same board.

## What's proved, and what's only tested

The proofs cover the code that works out the answers, for calls that return. They're about a hint as it's first given, unless they say that it's open. The files named here are in site/src, and [the exact rules](#the-exact-rules) define the other terms.

- **A clue means what it says.** Every smaller number is in its area, its own isn't, and larger ones don't matter. Its area is just its line or ring (board.stet).
- **Every puzzle has exactly one solution, and its grade's techniques finish it,** in whatever order you work. The generator isn't proved, but proved code solves each board that it proposes, and throws away any that fails (puzzle.stet).
- **Hints never assume anything about larger numbers.** Even on a board with many solutions, a deduction is true of every one that has the numbers written so far. So are its crosses and threads (reasoning.stet, step.stet, explanation.stet).
- **There's a hint until the puzzle is solved.** A deduction uses one of the grade's techniques, follows from its reasons, and tells you something new. In a Last number, clues forbid all the cell's other numbers (hints.stet).
- **A deduction leans only on what you can see.** It treats a number as ruled out of an empty cell only if a clue forbids it there, or your marks leave it out (hints.stet). That those marks came from a step, and not from a guess, is only tested.
- **What a saved step ruled out stays out,** though only part of this is proved. Filling in a hint saves the step that it pencils, and forgets no other. Reasoning from the saved steps keeps a number out of a cell while the step's reasons still show, and the cell's marks leave it out (following.stet, penciled.stet, reasoning.stet). It's only tested that Hint reasons from all the saved steps, recognizes those made by hand or by Combine, keeps threads out of those cells, and chooses the easiest technique.
- **An open deduction is found to be stale** if a written number changes, a mark that it leans on goes, or it threads or offers a number that a recognized step keeps out (spent.stet).
- **Filling in a deduction makes no slip, and always makes progress,** so hints can't go round in circles. No hint touches a cell that it isn't about, or pencils in a number that your marks had ruled out (following.stet).
- **Only a real mistake is called a slip,** and no deduction is given while there is one. While a deduction is open, any slip but a start on it is found. A slip's hint outlines just the cells of the mistake (slips.stet, hints.stet, explanation.stet).
- **A promised number with no home is always reported,** with its clue and blocking cells. The number is crossed out in the empty ones, and each cross has a circled clue that forbids it. A forbidden number is reported too, and nothing is while the board can still be solved (trouble.stet, spotlight.stet).
- **Combine is right whenever your work is.** What it concludes is true of every way to fill the board that keeps your numbers, marks and groups, and has no forbidden number. It shows a clash only if there's no such way. Filling in a fit changes only the cells that it narrows (crowds.stet). That it finds a crowd whenever there is one, which one it shows, and what it writes are only tested, against trying every crowd on 3,000 sheets.
- **A promise's homes and a group's open cells are just those that the rules below give** (trouble.stet, sheet.stet).
- **Drawing a hint's groups takes nothing away,** and the group that's made for a promise is true of every solution that has the numbers written so far (promises.stet). Which promises are drawn, and in what order, is only tested.
- **With the Group tool, Shift and an arrow pick the cell that the cursor leaves and the one that it reaches, and add no other.** Cells already picked stay, unless they're a finished group that the cursor has left (selection.stet). Noticing that it's finished and has been left is only tested.
- **Nothing that you do changes a given,** and groups of one number that share a cell get different stitches, such as a plain and a dotted thread (sheet.stet).

Everything else is only tested:

- Tests read back all that the page draws and says, and check its selection, taps, scrolling, undo and saving, in one tab or several. They also check that it looks for a stale hint after each change and for a slip at each press of Hint, and that taking out a slip removes it.
- A solver with code of its own checks which technique a step counts as, by the page's descriptions.
- Tests check that the generator ends, that a puzzle needs its grade's new technique, and that the lessons and 200 seeds of each grade never change.
- Tests follow the hints through the lessons and seeds 1 to 30 of each grade. No hint threads or offers a number that an earlier one penciled out, none leaves a lone mark, and each is the easiest that the marks leave.
- Scripts in Chromium check that Hint and Combine answer within a second in Honey, and that a move stays while a second window opens another puzzle.

## The exact rules

### The board

A line runs right across the board, past any ring's clue in its way. A number's *home* is an empty cell where no clue forbids it. For a clue, pencil marks never take a home away.

A clue turns red only for a forbidden number, or a promised number with no home. In the second case all its cells are blocking, so all are outlined. Promises that merely crowd each other don't turn it red, so a 3 that still needs a 0 and a 1, with one empty cell, isn't highlighted until that cell is filled.

Start over doesn't ask first, since Undo takes it back. That only lasts until you reload, open another puzzle, or play this one in another tab.

### Selecting

A tap selects only the cell that you touch, and becomes a drag once it has moved more than 10 pixels on the screen. If a press takes a note away, the page keeps its length until just after you let go, so the board doesn't slide under your finger.

With the Group tool, the arrows move the cursor alone. Shift and an arrow sweep cells into the selection, and never unpick a cell or pick a clue. Once plain arrows have taken the cursor outside a finished group, even if they bring it back, the next cell that's swept starts a new group.

### Groups

A group's cell is *open* if it's empty, no clue forbids the number there, and its pencil marks, if any, include that number. A group's beads and thread use only its open cells, and its chip in your list counts them. A group keeps all its cells, so restoring a mark opens one again.

A group whose number is written in one of its cells "is placed", and leaves the board. One that "has no home" is red. Any other with no open cell "is penciled out", and is drawn in its empty cells, but not in red.

Pointing at a chip, or focusing it, fades your other groups. If one chip is pointed at and another has the focus, the pointer wins.

A hint's threads don't go by open cells, but by the steps that you've penciled in, and they take the place of your groups. While a lesson's guide is on, your groups show too, faded, even at a step that has no threads. One that has the same beads as a hint's thread is drawn just once, as the hint's.

A hint that shows its reasons for two or more promises offers **Draw the groups**. That adds each promise as "Mark the 2" would, in the order that the hint names them, as one step of Undo, and closes the hint. It skips a promise that has just one home, or if you already have a group of its number on exactly its homes.

### Combine

While you have groups, the Combine button or the C key looks at *crowds*. A crowd is one to six unplaced groups, and its cells are those open to any of them. A cell is *shared* if it's open to two of them that have the same number.

- A *clash* has fewer cells than groups, and none shared. "Your groups clash" outlines its cells, or if it has none, its group's. Something that you've entered is wrong, but nothing turns red for it.
- A *fit* has as many cells as groups, and at most one shared. It narrows the shared cell, or if there's none, every cell, to the numbers of its groups that are open there. It counts only if that leaves some cell one number, or would change some cell's marks. "Your groups fit" outlines the cells that it narrows. "Fill it in" writes each single number and pencils the rest, as one step of Undo.

Combine shows one crowd, and only that crowd's threads. A clash comes before any fit, then the fewest groups, and then the earliest in your list, comparing first groups, then second, and so on. If there's no crowd, it says so, and all your threads stay. It works in every grade, even after a slip, and never looks at the solution.

Its note comes before any other, and closes any hint or guide. The note goes when you close it, press Hint or open another puzzle, and on any change to your numbers, marks or groups, even from another tab.

### What a hint builds on

Only the search for slips looks at the solution. A deduction rests on the clues, the written numbers and the steps that you've *penciled in*, whether by a hint, by Combine or by hand. A step is penciled in once each cell that it outlines has marks, and none that the step rules out. It may be any technique, even a harder grade's, or a larger fit of promises that you've drawn as groups.

A number that such a step took out of a cell stays out. No thread of it runs through the cell, no conclusion offers it there, and a hint that uses a promise of it crosses it out as "ruled out by an earlier step". Hint gives the easiest technique that's left, so a promise that's down to one cell is an Only home.

That lasts while the cell's own marks leave the number out, however many others you cross off, and whatever becomes of the step's other cells. Steps are saved with your work, so they outlast a reload, and tabs share them.

- If you erase or undo a step's marks, hints stop building on it. It may count again once new marks leave its number out, even if they're a guess, since it's still true and is checked before it's used.
- A mark that no step accounts for is never a reason, even if it's right. So if you reason ahead of the hints, one may thread a number through a cell whose marks leave it out. Nor is a fit a reason if it rests on such a mark, or on a group that no clue promises.
- If you take out a number that a step rested on, the step doesn't count until that number is back.
- A step that leaves a cell one number counts once that number is written. A lone mark doesn't do, and lone marks by themselves never count as a harder grade's step.
- A Shared home doesn't count if some of its promises make a smaller step.
- Two steps may together leave a cell one number, and both still count. A hint gives that number as an Only home, once a promise has no other.
- Work that was saved before hints read marks has no record of its steps. Those that it still shows in full count, and one that's partly filled in may not.

### While a hint is open

A hint that goes stale closes, or a guide moves on, even if the cause was Undo, Redo or another tab. One that's still true stays, even if an easier one has appeared.

Pressing Hint or "Show me" points out a slip that you've made meanwhile. Marks in one of the hint's own cells are a *start* on it, and no slip, if they're all among the numbers that it leaves there. Now and then such marks also show a whole other step, which makes the hint stale like any other. Once the hint has gone, marks that leave out the answer are a slip again.

Filling in a hint narrows the marks that you had when it was given, so it finishes any that you've changed in its cells since.

### Saving

Each move is saved at once, and tabs share your work. Each puzzle is saved by itself, so nothing that another tab does with a different puzzle can take your work away. If a tab has missed another's work on its puzzle, a move there is dropped, and that work is shown instead.

If the browser refuses a save, a warning shows and play goes on. Each later move tries again, as does the warning's button.

Earlier versions kept all the puzzles in one save. That's still read for each puzzle that you haven't played since, and is never changed, so an earlier version would show your work as it was then.

A puzzle opens clean if its save doesn't fit the board, and other puzzles keep their work. A save doesn't fit if it has a number or a mark that the board doesn't use, a group whose cells are out of order or repeated, or a group that's there twice. The same goes for text that can't be read at all, as when it's been edited to have a 7 in a cell. But in the earlier versions' save, one unreadable entry may open clean every puzzle that you haven't played since.

### On a phone

At 390 by 800, a lesson opens with its board and its whole hint above the keypad, and each step scrolls them back there if it has to. Where a window is too short for both, the board shows. The exception is a reload after you've scrolled further than the reloaded page goes, which opens at its end. Combine brings its note and the board into view in the same way, and a tall board shrinks a little to make room.

## Limits

- Stet's pages are experimental, and this one has only been tried in Chromium. Touch was emulated there, and not tried on a real phone.
- The page pauses while it makes a puzzle. A Honey seed usually took about a third of a second, and the slowest of the first 400 took a second and a half. Of 20,000 seeds of each grade, those that needed the most attempts took about as long.
- On five Honey seeds with 57 to 72 groups, Hint and Combine took about a tenth of a second at most. There's no limit on groups, and with several hundred the page can pause for longer.
- The browser has no lock on its storage. So if two tabs move on the *same* puzzle before either has seen the other's move, the later one wins. That takes moves a few milliseconds apart, or one in a tab that's still busy, as it is while it makes its puzzle.
- A browser crash may lose the last minute of play, since the browser can take that long to put a save on disk.
- A double tap on "Show me" may fill the hint in, which Undo takes back.
- Forced high-contrast colors aren't supported. In dark ones, the chosen tool's name can't be read.

## The code

    stet test --scripts   # some tests need Chromium, and the scripts in test/ need Python too
    stet prove
    stet release          # writes the site to site/dist

| Part | Files in site/src |
|-|-|
| The rules | numbers, hex, board, sheet, trouble |
| Solving | options, step, grades, search, puzzle |
| Deductions | completions, finding, deduction, penciled, settled, reasoning |
| Hints and Combine | slips, hints, following, spent, promises, crowds |
| Making puzzles | filling, generator, sketch, lessons, level |
| What to show | geometry, selection, spotlight, explanation, report, wording, names |
| State | game, controls, advice, keys, scrolling |
| Saving | saves, progress, locker |
| The board's views | honeycomb, tiles, bands, threads, marks, badges |
| The other views | app, shelf, keypad, coach, groups, teaching, rules_dialog |

To learn how hints work, start at `hint_for` in hints.stet. The top of penciled.stet tells how steps are saved and found again.

A test lies beside the file whose rule it checks, even if it goes through the page. So a test of hints and pencil marks is in penciled.tests if it's about what a new hint builds on, spent.tests if it's about whether an open one stays, following.tests if it's about what filling in does to marks, and slips.tests if it's about a mistake. The shared helpers are in helpers.tests for the page, and in turns.tests for whole games. Spec functions and slow models are kept apart from the code that they check, even where they look alike.

The page uses Stet's look, icons, dialog, toasts, tooltips, shortcuts and extra/undo. It leaves widgets/tabs, since the grades are links to addresses and not panels. The arrows and digits are handled beside widgets/shortcuts, so that the help sheet isn't a row for each of them.
