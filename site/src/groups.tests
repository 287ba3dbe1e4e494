import test_tabs { BrowserTab, css, open_tab, role }
import ./grades { Grade }
import ./helpers {
  ask_twice, beads, cell, cells_with, clue, coach_says, digits, draw, listed, open_unguided,
  outlined, pencil, write,
}

with test_tabs

const sprout_lesson = "/?grade=sprout"

test "a group takes cells that needn't touch, and the next press starts a new one" {
  tab = open_tab(sprout_lesson)
  write(tab, 0, 0)
  tab.click("Group")
  for index in [4, 7, 9, 9] { tab.click(cell(index)) }

  tab.press("2")
  tab.press("0")
  tab.click(cell(5))
  expect beads(tab, 2) == [4, 7] and beads(tab, 0) == [4, 7]
  expect outlined(tab, "selected") == [5]
  expect listed(tab) == ["2 in 2 cells", "0 in 2 cells"]
}

test "one cell isn't a group" {
  tab = open_tab(sprout_lesson)
  tab.press("g")
  write(tab, 4, 1)
  expect tab.is_disabled(role(:button, "1")) and listed(tab).is_empty()
  expect digits(tab) == "..........."
}

test "dragging through cells and then choosing a number draws a group" {
  tab = open_tab(sprout_lesson)
  tab.drag(cell(5), cell(6))
  expect tab.attribute("Group", "aria-pressed") == some("true")
  tab.press("1")
  expect beads(tab, 1) == [5, 6] and digits(tab) == "..........."
  write(tab, 0, 0)
  expect digits(tab) == "0.........."
}

test "a group can be drawn with the keyboard alone" {
  tab = open_tab(sprout_lesson)
  for key in ["g", "right", "space", "right", "down", "right", "space", "0"] { tab.press(key) }

  expect beads(tab, 0) == [0, 3]
}

test "a group shrinks as its cells fill, and leaves the board once it's kept" {
  tab = open_tab(sprout_lesson)
  draw(tab, [4, 5, 6], 0)
  write(tab, 5, 1)
  expect beads(tab, 0) == [4, 6] and listed(tab) == ["0 in 2 cells"]
  write(tab, 4, 0)
  expect beads(tab, 0).is_empty() and listed(tab) == ["0 is placed"]
  tab.click("Erase")
  expect beads(tab, 0) == [4, 6]
}

test "a group with no home left turns red, and can be removed" {
  tab = open_tab(sprout_lesson)
  draw(tab, [4, 5], 2)
  expect tab.count(css(".thread.broken")) == 0
  write(tab, 4, 0)
  expect tab.count(css(".thread.broken")) == 1 and listed(tab) == ["2 has no home"]
  tab.click("Remove 2 has no home")
  expect tab.count(css(".thread")) == 0 and listed(tab).is_empty()
}

test "a group's beads, thread and chip leave out a cell where a clue forbids its number" {
  tab = open_unguided(:sprout)
  draw(tab, [4, 5, 7], 2)
  expect beads(tab, 2) == [4, 7] and listed(tab) == ["2 in 2 cells"]
  thread = tab.attribute(css(".thread .line"), "d")
  tab.click("Remove 2 in 2 cells")
  draw(tab, [4, 7], 2)
  expect tab.attribute(css(".thread .line"), "d") == thread
}

test "pencil marks close a group's cells, and restoring a mark opens one again" {
  tab = open_unguided(:sprout)
  draw(tab, [4, 5, 6], 0)
  pencil(tab, 5, 1)
  expect beads(tab, 0) == [4, 6] and listed(tab) == ["0 in 2 cells"]
  pencil(tab, 4, 2)
  tab.reload()
  tab.click("Close the hint")
  expect beads(tab, 0) == [6] and listed(tab) == ["0 in 1 cell"]
  pencil(tab, 5, 0)
  expect beads(tab, 0) == [5, 6] and listed(tab) == ["0 in 2 cells"]
}

test "a group that's penciled out is drawn in its empty cells, and isn't red" {
  tab = open_unguided(:sprout)
  draw(tab, [4, 5, 7], 2)
  write(tab, 7, 0)
  pencil(tab, 4, 1)
  expect beads(tab, 2) == [4, 5] and listed(tab) == ["2 is penciled out"]
  expect tab.count(css(".broken, [aria-invalid=true]")) == 0
}

test "a hint's threads take no notice of open cells" {
  tab = open_unguided(:sprout)
  draw(tab, [5, 6, 7], 2)
  expect beads(tab, 2) == [7]
  ask_twice(tab)
  expect coach_says(tab) == ["A slip", "None of the outlined cells holds a 2."]
  expect beads(tab, 2) == [5, 6, 7]
}

fn open_with_three_groups() -> BrowserTab {
  tab = open_unguided(:sprout)
  for (cells, number) in [([5, 6], 0), ([4, 5], 1), ([4, 7], 2)] { draw(tab, cells, number) }

  tab
}

fn chip(number: Int) -> Text { css(".chip[data-number='{number}'] button:first-child") }

// The numbers whose threads are faded. Their beads have to be too.
fn faded(tab: BrowserTab) -> List<Int> {
  numbers = [0, 1, 2].filter(number => tab.count(css(".thread.faded[data-number='{number}']")) > 0)
  expect tab.texts(css(".bead.faded")) == numbers.flat_map(number => ["{number}", "{number}"])
  numbers
}

test "pointing at a chip, or focusing it, fades the other groups" {
  tab = open_with_three_groups()
  expect faded(tab).is_empty()
  tab.hover(chip(1))
  expect faded(tab) == [0, 2]
  tab.hover(cell(0))
  expect faded(tab).is_empty()
  tab.focus(each(chip(0), "Remove 0 in 2 cells"))
  expect faded(tab) == [1, 2]
  tab.hover(chip(2))
  expect faded(tab) == [0, 1]
  tab.hover(cell(0))
  expect faded(tab) == [1, 2]
  tab.focus(css("#board"))
  expect faded(tab).is_empty()
}

test "a chip that has gone fades nothing, even once its group is back" {
  tab = open_with_three_groups()
  tab.click("Remove 2 in 2 cells")
  expect faded(tab).is_empty()
  tab.hover(cell(0))
  tab.press("ctrl+z")
  expect listed(tab).size == 3 and faded(tab).is_empty()
}

test "a chip doesn't fade a hint's threads" {
  tab = open_tab("/?grade=bud")
  draw(tab, [5, 6], 1)
  tab.hover(chip(1))
  expect tab.count(css(".thread")) == 2 and faded(tab).is_empty()
}

// The cells where beads of this number are faded, or else at full strength.
fn beads_drawn(tab: BrowserTab, number: Int, are_faded: Bool) -> List<Int> {
  strength = if are_faded { ".faded" } else { ":not(.faded)" }
  cells_with(tab, ".bead{strength}[data-number='{number}']")
}

test "under a lesson's guide a group shows faded, beside the hint's own threads" {
  tab = open_tab("/?grade=bud")
  draw(tab, [0, 1], 1)
  for _ in 0..2 {
    expect coach_says(tab)[0] == "Crossed pair"
    expect beads_drawn(tab, 1, true) == [0, 1] and tab.count(css(".thread.faded")) == 1
    expect beads_drawn(tab, 1, false) == [5, 6] and beads_drawn(tab, 2, false) == [5, 6]
    expect tab.count(css(".thread:not(.faded)")) == 2
    tab.reload()
  }

  tab.click("Close the hint")
  expect beads(tab, 1) == [0, 1] and tab.count(css(".thread")) == 1 and faded(tab).is_empty()
}

// It's compared with a tab that has the same groups and no guide, and one that has no groups.
test "at each step of a lesson every group shows, and only the hint's threads at full strength" {
  set_time_limit(120s)
  grade = each(Grade.all)
  address = "/?grade={grade.name}"
  (tab, unguided) = (open_tab(address), open_unguided(grade))
  bare = open_tab(address, browser: "bare")
  for index in 0..tab.count(css(".clue")) {
    for number in 0..3 {
      tab.click(clue(index))
      if tab.count(css(".coach .chip:not(.drawn)[data-number='{number}']")) > 0 {
        tab.click("Mark the {number}")
      }
    }
  }

  expect unguided.count(css(".bead")) > 0
  while tab.is_enabled("Hint") {
    for number in 0..3 {
      (mine, hinted) = (beads(unguided, number), beads(bare, number))
      expect beads_drawn(tab, number, false) == hinted
      expect beads(tab, number) == Set.of(mine + hinted).keys().sorted()
    }

    for each_tab in [tab, bare] { each_tab.click("Fill it in") }
  }
}

test "under a guide, pointing at a chip fades the other groups further" {
  tab = open_tab("/?grade=bud")
  for number in [0, 1] { draw(tab, [0, 1], number) }

  expect tab.texts(css(".bead.legible")) == ["0", "0", "1", "1"]
  tab.hover(chip(1))
  expect tab.texts(css(".bead.legible")) == ["1", "1"] and faded(tab) == [0, 1]
}

test "a hint that isn't a guide hides the groups while it shows its threads" {
  tab = open_unguided(:bud)
  draw(tab, [0, 1], 1)
  tab.click("Hint")
  expect beads_drawn(tab, 1, false) == [0, 1]
  tab.click("Hint")
  expect beads(tab, 1) == [5, 6] and faded(tab).is_empty()
}

test "two groups of one number that meet are told apart" {
  tab = open_tab(sprout_lesson)
  draw(tab, [4, 5], 0)
  draw(tab, [5, 6], 0)
  draw(tab, [5, 6], 1)
  expect tab.count(css(".thread")) == 3 and tab.count(css(".thread.dashed")) == 1
}

test "in a chain of three groups, the middle one is told apart from both ends" {
  tab = open_tab(sprout_lesson)
  for first in each([4, 6, 5], [4, 5, 6]) { draw(tab, [first, first + 1], 0) }

  expect tab.count(css(".thread")) == 3 and tab.count(css(".thread.dashed")) == 1
}

test "four groups that share a cell each have their own stitch" {
  tab = open_tab(sprout_lesson)
  for other in [2, 4, 6, 9] { draw(tab, [5, other], 0) }

  lines = [1, 2, 3, 4].map(nth => css(".thread:nth-child({nth} of .thread) .line"))
  expect lines.map(line => tab.attribute(line, "stroke-dasharray") else "plain")
    == ["plain", "1 9", "14 9", "14 9 1 9"]
}

test "a clue draws its promise over just the cells that could keep it" {
  tab = open_tab(sprout_lesson)
  tab.click(clue(5))
  tab.click("Mark the 2")
  expect beads(tab, 2) == [4, 7]

  // The top 3 has only one home for its 2.
  tab.click(clue(0))
  tab.click("Mark the 2")
  expect outlined(tab, "selected") == [8] and listed(tab).size == 1
}

test "a group's beads and thread are drawn at its number's corner of its cells" {
  tab = open_tab(sprout_lesson)
  draw(tab, [4, 6], 1)

  // Those cells are centered at (50, 259.8) and (250, 259.8), and a 1 goes in the top corner.
  expect tab.attribute(css(".bead[data-cell='4']"), "transform") == some("translate(50.0 231.3)")
  expect tab.attribute(css(".thread .line"), "d") == some("M50.0 231.3 Q150.0 191.3 250.0 231.3 ")
}
