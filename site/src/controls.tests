import test_tabs { BrowserTab, css, open_tab }
import ./helpers { outlined }

with test_tabs

type Key = arrow(Arrow) | shift(Arrow) | space | number
type Keys = List<Key> where it.size <= 12

// It's empty while the cursor is on a clue.
fn under_cursor(tab: BrowserTab) -> List<Int> { outlined(tab, "cursor") }

// Presses the keys with the Group tool, and after each compares the selection with the cells that
// the player has picked for this group.
fn expect_picks(keys: [Key]) {
  tab = open_tab("/?grade=sprout")
  for key in ["g", "right"] { tab.press(key) }

  var picked = List<Int>(), is_finished = false, has_moved_away = false
  for key in keys {
    from = under_cursor(tab)
    match key {
      :arrow(arrow) => {
        tab.press(arrow.name)
        if not under_cursor(tab).any(cell => picked.has(cell)) { has_moved_away = true }
      }
      :shift(arrow) => {
        tab.press("shift+{arrow.name}")
        for cell in from + under_cursor(tab) {
          if is_finished and has_moved_away { picked.clear() }
          picked.push_unique(cell)
          (is_finished, has_moved_away) = (false, false)
        }
      }
      :space => {
        tab.press("space")
        if is_finished or from.is_empty() { picked.clear() }
        for cell in from {
          if picked.find(cell) is some(at) { picked.remove(at) } else { picked.push(cell) }
        }

        (is_finished, has_moved_away) = (false, false)
      }
      :number => if picked.size >= 2 {
        tab.press("0")
        is_finished = true
        if from.any(cell => picked.has(cell)) { has_moved_away = false }
      }
    }

    expect outlined(tab, "selected") == picked.sorted()
  }

  // However its cells were picked, a group is still there after a reload.
  groups = css("[aria-label='Your groups'] li")
  drawn = tab.texts(groups)
  tab.reload()
  expect tab.texts(groups) == drawn
}

test "a group has every cell that was swept, and none from a finished one that was left" (
  before: Keys,
  after: Keys,
) {
  set_time_limit(120s)

  // Few drawn lists would finish a group by themselves.
  expect_picks(before + [Key.shift(:down), Key.shift(:left), Key.number] + after)
}
