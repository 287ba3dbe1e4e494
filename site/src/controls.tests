import test_tabs { BrowserTab, css, open_tab }
import ./helpers { beads, coach_says, listed, open_unguided, outlined }

with test_tabs

fn open_and_press(keys: Str) -> BrowserTab {
  tab = open_unguided(:sprout)
  for key in keys.split(' ') { tab.press(key) }

  tab
}

test "a sweep with Shift has the cell that it started from" {
  tab = open_and_press("g right down down left shift+right shift+right 2 0")
  expect beads(tab, 0) == [4, 5, 6] and listed(tab) == ["2 in 1 cell", "0 in 3 cells"]
  expect tab.count(css(".broken")) == 0
}

test "a sweep away from a finished group starts a new one" {
  tab = open_and_press("g right space right space 0 down down down shift+right 2")
  expect beads(tab, 0) == [0, 1] and beads(tab, 2) == [9, 10]
}

test "a sweep adds to a group that isn't finished" {
  tab = open_and_press("g right space down down shift+right")
  expect outlined(tab, "selected") == [0, 5, 6]
}

test "a sweep adds to a finished group until plain arrows take the cursor outside it" {
  (arrows, selected) = each(("left", [0, 1, 2].list()), ("left left right", [0, 2].list()))
  tab = open_and_press("g right shift+right 0 {arrows} shift+down")
  expect outlined(tab, "selected") == selected
}

test "a sweep passes over a clue without picking it" {
  tab = open_and_press("g right down shift+right")
  expect outlined(tab, "selected") == [2] and coach_says(tab)[0] == "Drawing a group"
  for key in ["shift+right", "1"] { tab.press(key) }

  expect beads(tab, 1) == [2, 3]
}

test "a sweep from one clue to another picks neither, even after a finished group" {
  tab = open_and_press("g right shift+right 0 left left shift+down")
  expect tab.count(css(".clue[aria-selected=true]")) == 1
  expect coach_says(tab)[0] == "Drawing a group"
}

test "with Write and Pencil, Shift adds to the cells that a number has gone to" {
  tab = open_and_press("{each("w", "p")} right right shift+left 0 shift+down")
  expect outlined(tab, "selected") == [0, 1, 2]
}

type Key = arrow(Arrow) | shift(Arrow) | space | number
type Keys = List<Key> where it.size <= 12

// It's empty while the cursor is on a clue.
fn under_cursor(tab: BrowserTab) -> List<Int> { outlined(tab, "cursor") }

// Presses the keys with the Group tool, and after each compares the selection with the cells that
// the player has picked for this group.
fn expect_picks(keys: [Key]) {
  tab = open_tab("/?grade=sprout")
  for key in ["g", "right"] { tab.press(key) }

  var picked = List<Int>(), is_finished = false, has_moved_away = false
  for key in keys {
    from = under_cursor(tab)
    match key {
      :arrow(arrow) => {
        tab.press(arrow.name)
        if not under_cursor(tab).any(cell => picked.has(cell)) { has_moved_away = true }
      }
      :shift(arrow) => {
        tab.press("shift+{arrow.name}")
        for cell in from + under_cursor(tab) {
          if is_finished and has_moved_away { picked.clear() }
          picked.push_unique(cell)
          (is_finished, has_moved_away) = (false, false)
        }
      }
      :space => {
        tab.press("space")
        if is_finished or from.is_empty() { picked.clear() }
        for cell in from {
          if picked.find(cell) is some(at) { picked.remove(at) } else { picked.push(cell) }
        }

        (is_finished, has_moved_away) = (false, false)
      }
      :number => if picked.size >= 2 {
        tab.press("0")
        is_finished = true
        if from.any(cell => picked.has(cell)) { has_moved_away = false }
      }
    }

    expect outlined(tab, "selected") == picked.sorted()
  }

  // However its cells were picked, a group is still there after a reload.
  groups = css("[aria-label='Your groups'] li")
  drawn = tab.texts(groups)
  tab.reload()
  expect tab.texts(groups) == drawn
}

test "a group has every cell that was swept, and none from a finished one that was left" (
  before: Keys,
  after: Keys,
) {
  set_time_limit(120s)

  // Few drawn lists would finish a group by themselves.
  expect_picks(before + [Key.shift(:down), Key.shift(:left), Key.number] + after)
}
