# Reviews

## 2027-01-09, at 60cd7da

A second look at the same code, where the review below didn't go: two tabs at once, touch, and the built page's own answers. Two more bugs, both seen in Chromium. Cells are counted from 0, in reading order.

### Bugs

**1. A move is lost if another tab is opening a different puzzle at that moment.**

- *Input:* Open Bud 1 clean in one window, and select cell 0. In a second window, go to Honey 34, by its address or by the Seed field. While that window is still making its puzzle, press 1 in the first.
- *Right answer:* The 1 stays, since nothing else touched Bud 1. README.md says "Each move is saved at once", and drops a move only where a tab has missed another's work on the same puzzle.
- *What it did:* The 1 showed, and then vanished when Honey 34 appeared. There was no message, Undo and Redo were both disabled, and a reload didn't bring it back.
- It needs quick timing. The move was lost in all 8 tries made 0.05 to 0.2 s after asking for Honey 34, and in none from 0.3 s on. With the second window's processor slowed four times, it was lost up to 1 s after. README.md has seen a seed take 1.5 s.
- *Also seen* with one window: in Honey 1, middle-click the link to seed 2, and write a number about 0.1 s later.

**2. On a phone, one tap can select two cells that are rows apart.**

- *Input:* Open Honey 1 clean at 390 by 800. Tap the ring clue of 5 in the second row. Its "Mark the…" buttons are behind the keypad, so swipe to the end of the page. Tap cell 27 (row 6, cell 3), with the finger moving one pixel while it's down. Press 1.
- *Right answer:* Cell 27 alone is selected, and 1 is written there, as happens if the finger is perfectly still. README.md says "Select a cell, and choose a number".
- *What it did:* The page jumped under the finger, cells 27 and 8 were both selected, and the tool changed to Group. The 1 wasn't written, and a group of 1 was drawn on those two cells. With the Pencil, the 1 was marked in both cells, and Hint then reported a slip.
- The same steps, with the first clue and the last cell but one, did it on 9 of the 25 puzzles with seeds 1 to 5, in every grade. A mouse does it too, in a window of that size. On Honey 1, it didn't happen when the page was 40 pixels or more short of its end.

### For the owner to decide

- **Should pressing Hint look for slips again while a hint is open?** In the Sprout lesson, leave the guide on, pencil only a 2 in cell 7, and press Hint twice. It still shows the Last number, and a reload then shows the slip. README.md limits its rules to a hint as first given, but How to play says "A hint points out any slip first". This is close to bug 1 of the review below.
- **Should a group show while a lesson's guide is on?** The Bud lesson says "Draw each promise as a Group to see it". A group of 1 drawn there on cells 0 and 1 gets its chip, but no beads, since the hint's threads take the place of yours.
- **Should a double tap on "Show me" fill the hint in?** At 390 by 800, the second tap landed on "Fill it in" in Sprout 1, Bud 3 and Honey 2, so the reasons were gone before they could be read. Undo takes the number back.
- **Is high contrast meant to work?** With dark forced colors, the chosen tool's name is black on near black. The board is still clear.

### What was tried

- **The proved rules, on the built page.** On 1,200 random seeds across the five grades, a separate solver read each board from the drawing. Each had one solution, and hints reached it with the grade's techniques, always using its new one. No conclusion or cross was false. On three boards of random numbers for each seed, the red clues and blocking cells were right.
- **Several windows, taking turns:** one puzzle and different ones, Start over and Undo, a frozen tab, and Back from another page. All kept their work.
- **Saves:** full or blocked storage shows a warning, and play goes on. Nine kinds of damage to a saved step broke nothing. Undo goes back 1,000 moves.
- **Input:** touch drags, a pinch, a drag that's let go off the board, keys after the focused button has gone, Caps Lock, the number pad, odd text in the Seed field, and serving the site from a subfolder. A lesson was looked at in four more phone sizes, and a hint in dark mode.
- **Speed:** with up to 127 small groups, true or false, Combine took under 0.1 s. The slowest of Honey 1 to 400 opened in 0.25 s.
- **Not tried:** a real phone (touch was emulated), a screen reader, and other browsers.

## 2027-01-09, at 612f725

Two bugs, both in hints that read pencil marks. Each brings back what the ticket complained of. Neither gives a false conclusion. Cells are counted from 0, in reading order.

### Bugs

**1. A hint that's open ignores a step that's penciled meanwhile, and "Fill it in" then takes that step's marks away.**

- *Input:* Open the Bud lesson clean, and close the hint. Write 0 in cells 0, 3 and 4, and 1 in cells 1 and 2. Press Hint once, which only says where to look. Pencil 1 and 2 in cells 5 and 6, and press Hint twice.
- *Right answer:* An Only home, with 0 in cell 8, and the 0 crossed out in cell 5. This is the board of the ticket's case 1, and README.md says of a number that a penciled step took out, "No thread of it runs through the cell, no conclusion offers it there".
- *What it did:* It gave a Tight fit, with a thread of 0 through cell 5, and "each outlined cell must be 0 or 2". "Fill it in" then changed cell 5's marks from 1 and 2 to 0 and 2.
- *Also seen* with the lesson's guide left on, as it is by default, where a reload then gives the Only home. And after the ticket's case 2, if you press Undo twice to get the marks back, and then Hint.
- README.md's decision that marks changed under a hint "count as a start on it" describes that "Fill it in". But these marks are a whole step of their own, and the decision doesn't allow the thread or the conclusion.

**2. Crossing off one more pencil mark can make hints forget a step that a hint penciled.**

- *Input:* Open Bloom 20 clean. To *follow* a hint is to press Hint twice and "Fill it in".
  1. Follow three hints, write 1 in cell 21, and follow two more. The last pencils cells 8, 11 and 12.
  2. Write 0 in cell 4, and erase the marks in cells 8, 11 and 12.
  3. Follow three hints. The last pencils 0 and 3 in cells 0 and 11, so it takes the 1 out of cell 11.
  4. Write 5 in cell 8, and 1 in cell 1. Hint now rightly gives an Only home, with 1 in cell 12. Close it.
  5. Take the 0 mark out of cell 11, which leaves its answer, a 3. Press Hint twice.
- *Right answer:* The same Only home, with the 1 crossed out in cell 11. By the ticket and README.md, a number stays out "while the cell's marks leave the number out". README.md's exception is for a step that leaves one number, and this one left two.
- *What it did:* It gave a Tight fit on cells 11 and 12, with a thread of 1 through cell 11, and "each outlined cell must be 1 or 3". A reload gives the same.
- It's rare: 3 of 1,450 random games that erased and narrowed marks, and none of 1,450 that only narrowed them. The others were on Bud 44 and Bloom 50.

### For the owner to decide

- **Should erased marks be forgotten for good?** After the ticket's case 2, pencil a lone 2 in cell 5, leave cell 6 bare, and ask for a new hint. It's an Only home, whose 0 "was ruled out by an earlier step", though the board shows no such step. The same board without that history gives the Tight fit. How to play says "A guess is never used as a reason".
- **Should a right mark count when no step accounts for it?** README.md says no. So with the five numbers of case 1 and just a 2 penciled in cell 5, a hint threads a 0 through that cell. A player who reasons ahead of the hints will meet this.
- **Should one unreadable entry clear every puzzle?** As README.md says, a 7 edited into Leaf 8's save also opened the Bud lesson clean. The old text stays in storage, under a key that ends in `.unread`. I found no way to cause this by playing.

### What was tried

- **Hints against the marks,** in tests that aren't committed. The lessons and the first 600 to 1,500 seeds of Leaf to Honey were each played seven ways: by hints, by hand a key at a time, after Pencil all, by Combine, and mixtures with numbers written ahead. On fewer seeds, steps were also penciled by hand in any order. Every new hint kept to the marks and was the easiest, but for README.md's exception of a Shared home with a smaller step inside it.
- **README.md's other gaps:** taking out a number after a step, a half-penciled step, and a save with no steps. In the cases tried, the next hint was a sensible one.
- **The built page in Chromium:** 13,000 random clicks, keys and reloads, at desktop and phone sizes, raised no error, and no reload changed a number or a mark. Keys don't reach the board through How to play. Bad addresses open the last puzzle.
- **Speed:** on Honey 6 to 65, with hints, lone marks and wrong numbers, the slowest press took 0.18 s. With 500 Honey puzzles saved (2 MB), a move took under 0.1 s.
- **Not tried:** two tabs at once, which progress.tests covers, touch, and other browsers.
