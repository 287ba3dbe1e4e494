import random
import test_tabs { BrowserTab, css, open_tab, role, wait }
import ./crowds { combine }
import ./grades { Grade }
import ./helpers { ask_twice, clue, coach_says, draw, open_on_phone, outlined, write }
import ./board { Board }
import ./level { Level }
import ./report { report_on }
import ./sheet { Group, Sheet }

with test_tabs

test "a first visit opens the first lesson" {
  tab = open_tab("/")
  expect tab.texts(css(".seeds [aria-current]")) == ["Lesson"]
  expect tab.count(css(".tile")) == 11
  expect tab.texts(css(".clue")) == ["3", "1", "2", "2", "1", "3", "3", "3"]
  expect tab.is_visible(role(:option, "Clue 3, line up and left from row 4, cell 2"))
}

test "the example in README.md plays as it's told" {
  tab = open_tab("/?grade=sprout")
  for (title, index, number) in [
    ("Last number", 0, 0), ("Last number", 1, 0), ("Only home", 8, 2),
  ] {
    expect coach_says(tab)[0] == title and outlined(tab, "target") == [index]
    write(tab, index, number)
  }

  while tab.is_visible("Fill it in") { tab.click("Fill it in") }

  expect coach_says(tab)[0] == "Every promise kept"
}

test "a grade and a seed choose the puzzle, and Back returns to the last one" {
  tab = open_tab("/")
  tab.click("Leaf")
  tab.click("Leaf 1")
  expect tab.address() == "/?grade=leaf&seed=1"
  expect tab.texts(css(".digit")) == ["2", "0", "0"]
  tab.back()
  expect tab.texts(css(".digit")) == ["2"]
}

test "any seed can be typed in, but not one that's out of range" {
  tab = open_tab("/?grade=sprout&seed=77")
  expect tab.value("Seed") == "77"
  tab.type("Seed", "0")
  tab.press("enter")
  expect tab.address() == "/?grade=sprout&seed=77"
  tab.type("Seed", "4821")
  tab.press("enter")
  expect tab.address() == "/?grade=sprout&seed=4821"
}

test "Random seed opens a puzzle of the same grade, and not always the same one" {
  set_time_limit(120s)
  tab = open_tab("/?grade=honey")
  var seeds = Set<Int>()
  for _ in 0..3 {
    tab.click("Random seed")
    seed = tab.address().strip_prefix("/?grade=honey&seed=")?.to_int() else panic("it has no seed")
    expect 1 <= seed <= 999_999 and tab.count(css(".tile")) == 32
    seeds.add(seed)
  }

  expect seeds.size > 1
}

test "each grade lists its own techniques and those before it" {
  tab = open_tab("/?grade=sprout&seed=1")
  expect tab.texts(css("summary span")) == ["Last number", "Only home"]
  tab.click("Bud")
  expect tab.texts(css("summary span")) == ["Last number", "Only home", "Tight fit", "Crossed pair"]
}

test "the caption gives the board's range of numbers, and the keypad has just those" {
  tab = open_tab("/?grade=leaf&seed=1")
  expect tab.has_text(css(".caption"), "from 0 to 4.")
  expect tab.texts(css(".numbers button")) == ["0", "1", "2", "3", "4"]
}

test "the sample line in the rules follows its cells, and keys there don't reach the board" {
  tab = open_tab("/")
  tab.click(css("#cell-0"))
  tab.click("How to play")
  expect tab.texts(css("output, .rules .reading")) == ["3", "There’s a 0, a 1 and a 2, but no 3."]
  tab.click("Sample cell 4: 2")
  expect tab.texts(css("output")) == ["2"]
  tab.click("Sample cell 3: 0")
  expect tab.texts(css("output, .rules .reading"))
    == ["0", "There’s no 0, so nothing else matters."]
  tab.press("0")
  tab.click("Close")
  expect tab.count(css(".digit")) == 0
}

test "the rules explain groups, and list Combine's key" {
  tab = open_tab("/")
  tab.click("How to play")
  expect tab.texts(css(".rules h3 + ul b"))
    == ["open", "Combine", "clash", "fit", "Draw the groups"]
  expect tab.has_text(css(".rules dl"), "Combine your groups")
}

test "the rules say what hints do with pencil marks" {
  tab = open_tab("/")
  tab.click("How to play")
  expect tab.is_visible("Hints and your pencil marks")
  expect tab.has_text(css(".rules"), "the numbers that it took out stay out")
  expect tab.has_text(css(".rules"), "once you pencil a step that outdates it")
}

test "the largest board and the keypad fit on a phone together" {
  tab = open_tab("/?grade=honey&seed=1")
  tab.resize(each(360, 390), 740)
  expect not tab.overflows_horizontally(css("html"))
  expect not tab.bounding_box(css("#board")).overlaps(tab.bounding_box(css(".keypad")))
  expect tab.bounding_box(css("#cell-0")).width >= 32.0
}

test "on a phone, a hint is brought out from behind the keypad" {
  tab = open_tab("/?grade=honey&seed=1")
  tab.resize(390, 700)
  ask_twice(tab)
  wait(1s)
  note = tab.bounding_box(css(".hint"))
  expect note.y + note.height <= tab.bounding_box(css(".keypad")).y
}

// Every cell and clue, and the whole hint, lie between the window's top and the keypad.
fn expect_step_in_view(tab: BrowserTab) { expect_in_view(tab, css(".hint")) }

fn expect_in_view(tab: BrowserTab, note: Str) {
  wait(1s)
  keypad = tab.bounding_box(css(".keypad"))
  expect keypad.y + keypad.height <= 800.0
  for box in tab.bounding_boxes(css(".tile, .clue")) + [tab.bounding_box(note)] {
    expect box.y >= 0.0 and box.y + box.height <= keypad.y
    expect box.x >= 0.0 and box.x + box.width <= 390.0
  }
}

test "on a phone, a newcomer sees the board and the whole of the first hint" {
  expect_step_in_view(open_on_phone(each("/", "/?grade=honey")))
}

test "on a phone, every step of every lesson is in view, whatever note is above its hint" {
  set_time_limit(120s)
  tab = open_on_phone("/?grade={each(Grade.all).name}")
  expect_step_in_view(tab)
  note_from = each(none, some("Group"), some(clue(0)))
  if note_from is some(target) { tab.click(target) }
  while tab.is_enabled("Hint") {
    tab.click("Fill it in")
    if tab.is_enabled("Hint") { expect_step_in_view(tab) }
  }

  tab.click("Start over")
  expect_step_in_view(tab)
}

test "on a phone, a lesson's step is in view however the page was scrolled before it" {
  set_time_limit(120s)
  tab = open_on_phone("/?grade=honey")
  next = each("step", "reload", "link", "back")

  // An open technique makes the page longer. A reload would then hold it at its end (README.md).
  if next != "reload" { tab.click(css("summary", text: "Last number")) }
  tab.scroll_by(css("html"), 0.0, 800.0)
  match next {
    "step" => tab.click("Fill it in")
    "reload" => tab.reload()
    "link" => tab.click("Bloom")
    else => {
      tab.click("Honey 1")
      tab.back()
    }
  }

  expect_step_in_view(tab)
}

// Groups of so many numbers, on as many cells, which are chosen to give Combine the most to say.
fn wordiest_groups(board: Board, count: Int) -> List<Group> {
  var rng = random.new(1), tried = List<Sheet>()
  var empty = List.filled_by(board.cells.size, at => at).filter(at => board.cells[at].given is none)
  for _ in 0..300 {
    rng.shuffle(edit empty)
    var sheet = Sheet.blank(board)
    for number in 0..count { sheet.toggle_group(empty[..count], number) }

    tried.push(sheet)
  }

  wordiest = tried.max_by(sheet => report_on(combine(board, sheet)).paragraphs.join("").size)
  wordiest?.groups else panic("nothing was tried")
}

test "on a phone, Combine brings the board and its note into view, whatever else is showing" {
  set_time_limit(120s)

  // Leaf 37 has the tallest board of the first 40 seeds of each grade.
  (level, count) = each(
    (Level { grade: :sprout }, 3),
    (Level { grade: :leaf, seed: 37 }, 5),
    (Level { grade: :honey, seed: 15 }, 6),
  )
  board = level.puzzle().board
  groups = wordiest_groups(board, count)
  tab = open_on_phone("/{level.address()}")
  for group in groups { draw(tab, group.cells, group.number) }

  tab.click("Combine")
  expect tab.has_text(css("#report"), "{count} groups in {count} cells")
  expect_in_view(tab, css("#report"))

  // A forbidden number and a selected clue each add a note.
  spare = List.filled_by(board.cells.size, at => at).first_where(cell => {
    board.cells[cell].given is none
      and not groups[0].cells.has(cell)
      and board.is_forbidden(cell, 3)
  })

  write(tab, spare else panic("no cell forbids a 3"), 3)
  tab.click(clue(0))
  for distance in [2000.0, -2000.0] {
    tab.scroll_by(css("html"), 0.0, distance)
    tab.press("c")
    expect tab.count(css(".note")) == 3
    expect_in_view(tab, css("#report"))
  }
}

test "pressing things at random never breaks the page" {
  set_time_limit(120s)
  tab = open_tab(each("/", "/?grade=bloom", "/?grade=leaf&seed=2"))
  tab.click(css("#cell-0"))
  tab.run_random_steps(60)
}
