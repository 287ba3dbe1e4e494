# The Smallest Missing Number

A number-placing puzzle on a honeycomb. Each clue watches a line or a ring of cells, and shows the smallest number that isn't there. So a 3 promises a 0, a 1 and a 2, forbids a 3, and says nothing about a 4. Numbers may repeat.

It's a web page with no server, written in Stet. Stet's pages are experimental, and this one has only been tried in Chromium.

    stet run --watch    # serves it at http://127.0.0.1:8080, and needs Node 22.15 or later
    stet test           # some of the tests need Chromium, and --scripts needs Python too
    stet prove
    stet release        # writes the site to site/dist

## Playing

Select a cell, and choose a number. **Pencil** notes what a cell might be. A **group** notes that a number must lie somewhere in several cells: drag through them and choose the number, or press a clue and mark one of its promises. **Hint** says where to look, then why, and then fills it in if you ask. "How to play" lists the keys.

A tap selects only the cell that you touch. It becomes a drag once it has moved more than 10 pixels on the screen. If a press takes a note away, the page keeps its length until just after you let go, so the board doesn't slide under your finger.

With the Group tool, the arrows move the cursor alone. Shift and an arrow pick the cell that it leaves and the one that it reaches, and never unpick a cell or pick a clue. Once plain arrows have taken the cursor outside a finished group, even if they bring it back, the next cell that's swept starts a new group. The cells of an unfinished group stay picked.

Each grade has a guided lesson and 999,999 seeds, and adds a technique to those before it. A puzzle's address, such as `?grade=bud&seed=12`, gives everyone the same board.

Your work is saved in the browser, and tabs share it. Each puzzle is saved by itself, so nothing that another tab does with a different puzzle can take your work away. If a tab has missed another's work on its puzzle, a move there is dropped, and that work is shown instead. The browser leaves one instant uncovered, since it has no lock on its storage: if two tabs make moves on the *same* puzzle before either has seen the other's, the later one wins. That takes moves a few milliseconds apart, or one made in a tab that's still busy, as it is while it makes its puzzle.

If the browser refuses a save, a warning shows and play goes on. Each later move tries again, as does the warning's button.

A puzzle opens clean if its save doesn't fit the board, and other puzzles keep their work. That covers a number or a pencil mark that the board doesn't use, a group whose cells are out of order or repeated, a group that's there twice, and text that can't be read at all, as when it's been edited to have a 7 written in a cell.

Earlier versions kept all the puzzles in one save. That's still read, for each puzzle that you haven't played since, and is never changed. So going back to an earlier version would show your work as it was then.

| Grade | Cells | Numbers | What it adds |
|-|-|-|-|
| Sprout | 17 | 0 to 3 | **Last number:** clues forbid all but one number in a cell. **Only home:** a promise has one cell left |
| Leaf | 17 | 0 to 4 | **Tight fit:** one clue's promises have only as many cells as they need |
| Bud | 23 | 0 to 4 | **Crossed pair:** two clues need different numbers in the same two cells |
| Bloom | 24 | 0 to 5 | **Squeeze:** three or four promises from several clues fill that many cells |
| Honey | 32 | 0 to 5 | **Shared home:** cells run so short that one where two promises of a number meet has to keep one |

On a phone of 390 by 800, a lesson opens with its board and its whole hint above the keypad, and each step scrolls them back there if it has to. Where a window is too short for both, the board shows. The exception is a reload after you've scrolled further than the reloaded page goes, which opens at its end.

### Open cells

A group's cell is *open* if it's empty, no clue forbids the number there, and its pencil marks, if any, include that number. A group's beads and thread use only its open cells, and its chip counts them. A group keeps all its cells, so restoring a mark opens one again.

A group whose number is written in one of its cells "is placed", and leaves the board. One that "has no home" is red. Any other with no open cell "is penciled out": it's drawn in its empty cells, and isn't red. A hint's threads don't go by open cells, but by the steps that you've penciled in.

Pointing at a chip, or focusing it, fades your other groups on the board. If one chip is pointed at and another has the focus, the pointer wins.

A hint's threads take the place of your groups. But while a lesson's guide is on, your groups show too, faded, even at a step that has no threads. One that has the same beads as a hint's thread is drawn just once, as the hint's.

### Combine

While you have groups, the **Combine** button beside them, or the C key, looks at *crowds*. A crowd is one to six unplaced groups, and its cells are those open to any of them. A cell is *shared* if it's open to two of them that have the same number.

- A *clash* has fewer cells than groups, and none shared. "Your groups clash" outlines its cells, or if it has none, its group's. Something that you've entered is wrong, but nothing turns red for it.
- A *fit* has as many cells as groups, and at most one shared. It narrows the shared cell, or if there's none, every cell, to the numbers of its groups that are open there. It counts only if that leaves some cell one number, or would change some cell's pencil marks. "Your groups fit" outlines the cells that it narrows. "Fill it in" writes each single number and pencils the rest, as one step of Undo.

Combine shows one crowd: a clash before any fit, then the fewest groups, then the earliest in your list, comparing first groups, then second, and so on. Only that crowd's threads show. If there's none, it says so, and all your threads stay. It works in every grade, and even after a slip. It never looks at the solution, so it's only as right as your marks are.

Its note closes any hint, and a lesson's guide with it. You can close the note. Hint closes it too, as does opening another puzzle, or any change to your numbers, marks or groups, even from another tab. The note comes before any other, and at 390 by 800 Combine brings it and the board into view above the keypad. A tall board shrinks a little to make room.

### Groups from a hint

A hint that shows its reasons for two or more promises also offers **Draw the groups**. That adds each promise as "Mark the 2" would, in the order that the hint names them, and closes the hint. It's one step of Undo. It skips a promise that has just one home, or that's already drawn, which means that you have a group of its number on exactly its homes.

### Hints and pencil marks

A hint starts from the steps that you've *penciled in*, whether by a hint, by Combine or by hand. A step is penciled in once each cell that it outlines has pencil marks, and none that the step rules out. It may be any technique, even a harder grade's, or a larger fit of promises that you've drawn as groups.

A number that such a step took out of a cell stays out. No thread of it runs through the cell, no conclusion offers it there, and a hint that uses a promise of it crosses it out as "ruled out by an earlier step". Hint gives the easiest technique that's left, so a promise that's down to one cell is an Only home.

That lasts while the cell's own marks leave the number out, however many others you cross off, and whatever becomes of the step's other cells. The steps are saved with your work, so it outlasts a reload, and other tabs share it. Erase or undo the marks, and hints stop building on them, until new marks leave the number out again.

A hint that's open keeps up with you. If it threads or offers a number that a step has since taken out, it closes, or a guide moves on. That goes for a step that Undo, Redo or another tab brings, too. Any other stays, even if an easier one has appeared.

Pressing Hint or "Show me" points out a slip that you've made while a hint was open. Marks in one of that hint's own cells are a start on it, and no slip, if they're all among the numbers that it leaves there. Now and then such marks also show a whole other step, which outdates the hint like any other. Once the hint has gone, marks that leave out the answer are a slip again.

Hints still assume nothing that the clues and your numbers don't prove, so:

- A mark that no step accounts for is never a reason, even if it's right. Nor is a fit that rests on such a mark, or on a group that no clue promises.
- If you take out a number that a step rested on, the step doesn't count until that number is back.
- A step that leaves a cell one number counts once that number is written. A lone pencil mark doesn't do, and lone marks by themselves never count as a harder grade's step. A Shared home doesn't count if some of its promises make a smaller step.
- Two steps may together leave a cell one number, and both still count. A hint gives that number as an Only home, once a promise has no other.
- Work that was saved before hints read marks has no record of its steps. Those that it still shows in full count, and one that's partly filled in may not.

### Decisions

The brief left these open:

- A line runs right across the board, past any ring's clue in its way.
- A number's *home* is an empty cell where no clue forbids it. For a clue, pencil marks never take a home away. When there's no home left, every cell of the clue is blocking, so all are outlined. The number is crossed out in the empty ones, and the clues that forbid it there are circled.
- A hint first points out a wrong number, pencil marks that leave out the answer, or a false group. Only that looks at the solution. A deduction rests on the clues, the written numbers and the steps that you've penciled in.
- Filling in a hint narrows the pencil marks that you had when it was given. Marks that you change in its cells while it's showing count as a start on it, so it finishes them.

The owner decided these:

- **A clue turns red only for a forbidden number, or a promised number with no home.** Pencil marks, and promises that merely crowd each other, don't turn it red. So a 3 that still needs a 0 and a 1, with one empty cell, isn't highlighted until that cell is filled. Nor is a number whose homes you've all penciled away.
- **Start over doesn't ask first, since Undo takes it back.** That only lasts until you reload, open another puzzle, or play this one in another tab.
- **A browser crash may lose the last minute of play.** Each move is saved at once, but the browser can take that long to put it on disk.
- **A right mark that no step accounts for is no reason.** So if you reason ahead of the hints, one may thread a number through a cell whose marks leave it out.
- **A step whose marks were erased may count again** once new marks leave its number out, even if they were a guess. The step is still true, and is checked again before it's used.
- **One unreadable entry in a save may open every puzzle clean.** That's so of the one save that earlier versions kept, for the puzzles that you haven't played since.
- **A double tap on "Show me" may fill the hint in,** since Undo takes that back.
- **Forced high-contrast colors aren't supported.** In dark ones, the chosen tool's name can't be read.

## The rules it keeps

These are proved of the code that works out the answers, for calls that return. How the page uses and draws those answers is only tested. The files are in site/src.

The rules about hints are for a hint as it's first given, unless they say that it's open. A *deduction* is any hint that isn't about a slip.

- **A clue means what the brief says:** every smaller number is in its area, its own isn't, and larger ones don't matter. Its area is just its line or ring (board.stet).
- **Hints never assume anything about larger numbers.** Even on a board with many solutions, a deduction is true of every one that has the numbers written so far. So are its crosses and threads (reasoning.stet, step.stet, explanation.stet).
- **Every puzzle has exactly one solution, and its grade's techniques finish it,** in whatever order you work (puzzle.stet). The generator isn't proved, but proved code solves each board that it proposes, and throws away any that fails.
- **There's a hint until the puzzle is solved.** A deduction uses one of the grade's techniques, follows from its reasons, and tells you something new. In a Last number, clues forbid all the cell's other numbers (hints.stet, reasoning.stet).
- **A deduction leans only on what you can see.** It treats a number as ruled out of an empty cell only if a clue forbids it there, or your pencil marks leave it out. It's found to be stale once that stops being so, or a written number changes (hints.stet, reasoning.stet). That those marks came from a step, and not from a guess, is only tested.
- **A number that a penciled step took out of a cell stays out of later conclusions.** Only part of this is proved (reasoning.stet, hints.stet):
  - Filling in a hint saves the step that it pencils, and forgets no other.
  - Reasoning from the saved steps keeps the number out, while the step's reasons still show on the board, and the cell's marks leave the number out.
  - The rest is only tested: that Hint reasons from all the saved steps, recognizes those made by hand or by Combine, keeps threads out of those cells, and chooses the easiest technique.
- **An open deduction is found to be stale if it threads or offers a number that a penciled step keeps out** (hints.stet). Recognizing those steps is only tested, as above.
- **Filling in a deduction makes no slip, and always makes progress,** so hints can't go round in circles. No hint touches a cell that it isn't about, or pencils in a number that your marks had ruled out (hints.stet).
- **Only a real mistake is called a slip,** and no deduction is given while there is one. While a deduction is open, a slip is found if there's any but a start on it. A slip's hint outlines just the cells of the mistake (hints.stet, explanation.stet).
- **A promised number with no home is always reported,** with its clue and blocking cells to highlight. The number is crossed out in the empty ones, and each cross has a circled clue that forbids it. A forbidden number is reported too. Nothing is reported while the board can still be solved (trouble.stet, spotlight.stet).
- **Combine is right whenever your work is.** What it concludes is true of every way to fill the board that keeps your numbers, pencil marks and groups, and has no forbidden number. It shows a clash only if there's no such way. Filling in a fit changes only the cells that it narrows (crowds.stet). That it finds a crowd whenever there is one, which one it shows, and what it writes in those cells, are only tested.
- **A promise's homes and a group's open cells are just those that the rules above give** (trouble.stet, sheet.stet).
- **Drawing a hint's groups takes nothing away,** and the group that's made for a promise is true of every solution that has the numbers written so far (promises.stet). Which promises are drawn, and in what order, is only tested.
- **With the Group tool, Shift and an arrow pick the cell that the cursor leaves and the one that it reaches, and add no other.** The cells already picked stay, unless they're a finished group that the cursor has left (selection.stet). Noticing that a group is finished, and that the cursor has left it, is only tested.
- **Nothing you do changes a given** (sheet.stet).
- **Groups of one number that share a cell get different stitches,** such as a plain and a dotted thread (sheet.stet).

These are only tested:

- That a line or a ring is drawn over its area.
- Which technique a step is counted as. teaching.tests solves puzzles by the page's descriptions of the techniques, with code of its own.
- That the generator ends, that a seed always gives the same puzzle (pins.tests has the lessons and 200 seeds of each grade), and that the puzzle needs its grade's new technique. The page pauses while it generates. In Chromium, a Honey seed usually took about a third of a second, and the slowest of the first 400 took a second and a half. Of 20,000 seeds of each grade, those that needed the most attempts took about as long.
- That if you only follow hints, none threads or offers a number that an earlier one penciled out, none leaves a lone mark, and each is the easiest step that the marks leave. hints.tests follows the lessons and seeds 1 to 30 of each grade. It also plays games that erase marks and cross them off. penciled.tests has steps that are made by hand and by Combine, lucky marks, and old saves.
- That Hint answers within a second in Honey. test/speed.py times it in Chromium all through a game, and as every cell is penciled down. On five seeds, its slowest answer took about a tenth of a second.
- That taking out a slip removes it, and that the page checks for a stale hint after each change, and for a slip at each press of Hint.
- That tabs on different puzzles keep each other's work, even if they save at once. test/windows.py makes a move in Chromium while a second window is opening Honey 34.
- That a save which doesn't fit is refused, and that whatever the page saves opens again.
- That Combine shows the crowd that the rules above choose. crowds.tests compares it with trying every crowd, on 3,000 scribbled sheets.
- That Combine answers within a second with every promise of a Honey puzzle marked. test/speed.py times it in Chromium all through a game, and as the cells are penciled down. On five seeds with 57 to 72 groups, its slowest answer took under a tenth of a second. There's no limit on groups, and with several hundred the page can pause for longer.
- That a tap selects its cell and does nothing else, wherever the page is scrolled. Touch was emulated in Chromium at 390 by 800, and not tried on a real phone.
- That each step of each lesson, and Combine's note, is clear of the keypad, in Chromium at 390 by 800.
- All that the page draws and says, including the highlights and the wording of hints, and its selection, undo and saving, with one tab or several.

## The code

| | |
|-|-|
| The rules | numbers, hex, board, sheet, trouble |
| Reasoning | options, step, grades, search, puzzle, reasoning, settled, penciled, hints, promises, crowds |
| Making puzzles | filling, generator, sketch, lessons, level |
| What to show | geometry, selection, spotlight, explanation, report, wording, names |
| State | game, controls, advice, progress, locker, keys, steady |
| The board's views | honeycomb, tiles, bands, threads, marks, badges |
| The other views | app, shelf, keypad, coach, groups, teaching, rules_dialog |

It uses Stet's look, icons, dialog, toasts, tooltips, shortcuts and extra/undo. It leaves widgets/tabs, since the grades are links to addresses and not panels. The arrows and digits are handled beside widgets/shortcuts, so that the help sheet isn't a row for each of them.
