import test_tabs { BrowserTab, css, open_blank_tab, open_tab, wait }
import ./helpers { beads, clue, coach_says, digits, open_unguided, outlined, pencil_marks, write }
import ./numbers { NumberSet }
import ./sheet { Entry, Group }

with test_tabs

const sprout_lesson = "/?grade=sprout"
const old_key = "smallest-missing-number"
const lesson_key = "smallest-missing-number/sheet/sprout-0"

fn solve_lesson(tab: BrowserTab) {
  for index, number in [0, 0, 0, 1, 2, 1, 1, 0, 2, 2, 2] { write(tab, index, number) }
}

test "solving a puzzle ticks it off and offers the next" {
  tab = open_tab(sprout_lesson)
  solve_lesson(tab)
  expect coach_says(tab) == ["Every promise kept", "You’ve finished this lesson."]
  expect tab.texts(css(".seeds .solved")) == ["Lesson"] and tab.is_disabled("Hint")
  tab.click("Play Sprout 1")
  expect tab.address() == "/?grade=sprout&seed=1" and coach_says(tab).is_empty()
  tab.click("Leaf")
  tab.click("Sprout")
  expect tab.address() == "/?grade=sprout&seed=1"
}

test "a full board with one wrong number isn't solved" {
  tab = open_tab(sprout_lesson)
  for index, number in [0, 0, 0, 1, 2, 1, 1, 0, 2, 2, 0] { write(tab, index, number) }

  expect coach_says(tab)[0] == "No home for a 2" and tab.count(css(".solved")) == 0
  expect outlined(tab, "blocking") == [0, 6, 10]
}

test "a puzzle that's started over keeps its tick" {
  tab = open_tab(sprout_lesson)
  solve_lesson(tab)
  tab.click("Start over")
  tab.reload()
  expect digits(tab) == "..........." and tab.texts(css(".seeds .solved")) == ["Lesson"]
}

test "each puzzle keeps its numbers, pencil marks and groups, and the last one reopens" {
  tab = open_unguided(:sprout)
  write(tab, 0, 0)
  tab.press("p")
  write(tab, 3, 1)
  tab.click(clue(5))
  tab.press("2")
  tab.click("Bud")
  write(tab, 0, 0)
  tab.visit("/")
  expect tab.address() == "/?grade=bud" and digits(tab) == "0......2..."
  tab.click("Sprout")
  tab.click("Close the hint")
  expect digits(tab) == "0.........." and pencil_marks(tab, 3) == "1" and beads(tab, 2) == [4, 7]
}

test "two tabs share a puzzle, and Undo in one can't erase the other's work" {
  (first, second, elsewhere) =
    (open_tab(sprout_lesson), open_tab(sprout_lesson), open_tab("/?grade=bud"))
  write(first, 0, 0)
  write(elsewhere, 0, 0)
  expect first.is_enabled("Undo")
  write(second, 1, 0)
  expect digits(first) == "00........." and first.is_disabled("Undo")
  expect coach_says(first)[0] == "Only home" and elsewhere.address() == "/?grade=bud"
}

fn all_stored(tab: BrowserTab) -> Map<Text, Text?> {
  Map.of(tab.stored_keys(:local), key => (copy key, tab.stored(:local, key)))
}

// Plays in another tab, which sees the storage as it was at `seen`. That's all that a browser shows
// a tab until it's no longer busy. Whatever that tab writes then arrives in this one.
fn play_from(
  seen: Map<Text, Text?>,
  tab: BrowserTab,
  address: Str,
  play: fn(BrowserTab),
  is_heard: Bool = true,
) {
  other = open_blank_tab(browser: "other")
  for key in other.stored_keys(:local) { other.store(:local, key, none) }

  for key, text in seen { other.store(:local, key, text) }

  other.visit(address)
  play(other)
  for key, text in all_stored(other) {
    if seen.get(key) != some(text) { tab.store(:local, key, text, is_heard: is_heard) }
  }

  other.close()
}

// Plays in another tab, whose saves this one doesn't hear.
fn play_behind_its_back(tab: BrowserTab, address: Str, play: fn(BrowserTab)) {
  play_from(all_stored(tab), tab, address, play, is_heard: false)
}

test "a move stays if it's made while another tab is opening a different puzzle" {
  tab = open_tab("/?grade=bud&seed=1")
  seen = all_stored(tab)
  write(tab, 0, 1)
  play_from(seen, tab, "/?grade=honey&seed=34", _ => {})
  expect digits(tab)[0] == '1' and tab.is_enabled("Undo")
  tab.reload()
  expect digits(tab)[0] == '1'
}

test "a tab that was asleep doesn't erase what another did on its puzzle" {
  tab = open_tab(sprout_lesson)
  play_behind_its_back(tab, sprout_lesson, other => write(other, 0, 0))
  write(tab, 1, 0)
  expect digits(tab) == "0.........." and tab.is_disabled("Undo")
  tab.reload()
  expect digits(tab) == "0.........."
}

test "a tab that was asleep keeps its next number if another played a different puzzle" {
  tab = open_tab(sprout_lesson)
  play_behind_its_back(tab, "/?grade=bud", other => write(other, 0, 0))
  write(tab, 1, 0)
  expect digits(tab) == ".0........." and tab.is_enabled("Undo")
  tab.click("Bud")
  expect digits(tab) == "0......2..."
}

test "a tab shows what it missed as soon as it's looked at again" {
  tab = open_tab(sprout_lesson)
  tab.hide()
  play_behind_its_back(tab, sprout_lesson, other => write(other, 0, 0))
  tab.show()
  write(tab, 1, 0)
  expect digits(tab) == "00........."
}

test "work that can't be saved outlasts a look at another tab or another puzzle" {
  tab = open_tab(sprout_lesson)
  tab.set_storage_full(true)
  write(tab, 0, 0)
  tab.hide()
  tab.show()
  tab.click("Leaf")
  tab.click("Sprout")
  write(tab, 1, 0)
  expect digits(tab) == "00........."
}

type Place = Int where 0 <= it < 3
type Move = write(Place) | undo | redo | start_over | fill_in
type Turn = here(Move) | unheard_on_this_puzzle(Place) | unheard_on_another(Place)
type Turns = List<Turn> where it.size <= 8

fn make(tab: BrowserTab, move: Move) {
  match move {
    :write(place) => write(tab, place, 0)
    :undo => tab.press("ctrl+z")
    :redo => tab.press("ctrl+shift+z")
    :start_over => tab.click("Start over")
    :fill_in => tab.click(css(".hint .primary"))
  }
}

type Moves = List<Move> where it.size <= 3

test "whatever two tabs do at once on different puzzles, both keep their work" (
  here: Moves,
  there: Moves,
) {
  set_time_limit(120s)
  tab = open_tab(sprout_lesson)
  seen = all_stored(tab)
  for move in here + [Move.write(2)] { make(tab, move) }

  mine = (digits(tab), tab.is_enabled("Undo"))
  var theirs = ""
  play_from(seen, tab, "/?grade=bud", other => {
    for move in there { make(other, move) }

    theirs = digits(other)
  })

  expect (digits(tab), tab.is_enabled("Undo")) == mine
  tab.reload()
  expect digits(tab) == mine.0
  tab.click("Bud")
  expect digits(tab) == theirs
}

test "two tabs that solve different puzzles at once both keep their ticks" {
  tab = open_tab(sprout_lesson)
  seen = all_stored(tab)
  solve_lesson(tab)
  play_from(seen, tab, "/?grade=bud", other => {
    while other.is_enabled("Hint") { other.click("Fill it in") }
  })

  expect tab.texts(css(".seeds .solved")) == ["Lesson"]
  tab.click("Bud")
  expect tab.address() == "/?grade=bud&seed=1"
}

// What a reload would show of the first lesson.
fn saved_digits(tab: BrowserTab) -> Text {
  text = tab.stored(:local, lesson_key) else return "..........."
  sheet = json.try_decode<Sheet>(text) else panic("it can't be read")
  sheet.entries.map(entry => entry.ink.map(number => "{number}") else ".").join("")
}

test "a move only replaces work that the player could see, and what it shows is saved" (
  turns: Turns,
) {
  set_time_limit(120s)
  tab = open_tab(sprout_lesson)
  var shown = digits(tab)
  for turn in turns {
    match turn {
      :here(move) => {
        (was_shown, was_saved) = (copy shown, saved_digits(tab))
        make(tab, move)
        shown = digits(tab)
        saved = saved_digits(tab)
        if was_shown != was_saved { expect saved == was_saved }
        if shown != was_shown or saved != was_saved { expect shown == saved }
        if was_shown == was_saved and move is :write(place) {
          expect shown[place] != was_shown[place]
        }
      }
      :unheard_on_this_puzzle(place) =>
        play_behind_its_back(tab, sprout_lesson, other => write(other, place, 0))
      :unheard_on_another(place) =>
        play_behind_its_back(tab, "/?grade=bud", other => write(other, place, 0))
    }
  }
}

test "saved work that's damaged, or doesn't fit, gives a clean board" {
  tab = open_blank_tab()
  (key, text) = each(
    (old_key, "[1,"),
    (old_key, `{"sheets":{"sprout-0":{"entries":[{"ink":1}]}}}`),
    (lesson_key, "[1,"),
    (lesson_key, `{"entries":[{"ink":1}]}`),
  )
  tab.store(:local, key, text)
  tab.visit(sprout_lesson)
  write(tab, 1, 0)
  expect digits(tab) == ".0........."
}

// A save of the first lesson, with these marks in its first cell.
fn lesson_sheet(pencil_bits: u8, groups: [Group]) -> Sheet {
  var entries = List.filled(11, Entry {})
  entries[0].pencil = NumberSet { bits: pencil_bits }
  Sheet { entries, groups }
}

test "a save that the page couldn't have written opens clean, and other puzzles are kept" {
  pair = Group { number: 0, cells: [0, 3] }
  impossible = each(
    lesson_sheet(0b100001, []),
    lesson_sheet(0b1000001, []),
    lesson_sheet(0, [Group { number: 0, cells: [3, 0] }]),
    lesson_sheet(0, [Group { number: 0, cells: [0, 3, 3] }]),
    lesson_sheet(0, [pair, Group { ..pair, number: 1 }, pair]),
  )
  tab = open_tab("/?grade=bud")
  write(tab, 0, 0)
  var saved = OldSave {}
  saved.sheets["sprout-0"] = impossible
  (key, text) = each((old_key, json.encode(saved)), (lesson_key, json.encode(impossible)))
  tab.store(:local, key, text)
  tab.visit(sprout_lesson)
  expect pencil_marks(tab, 0) == "" and tab.count(css(".chip")) == 0
  write(tab, 1, 0)
  tab.reload()
  expect digits(tab) == ".0........."
  tab.click("Bud")
  expect digits(tab) == "0......2..."
}

test "work that was saved under the one old key opens, and what's done to it afterwards stays" {
  sheet = `{"entries":[{"ink":0},{},{},{"pencil":{"bits":2}},{},{},{},{},{},{},{}]}`
  tab = open_blank_tab()
  rest = `},"solved":["leaf-0"],"last":{"grade":"bud"}}`
  tab.store(:local, old_key, `{"sheets":{"sprout-0":` + sheet + `,"bud-0":` + sheet + rest)
  tab.visit("/")
  expect tab.address() == "/?grade=bud" and digits(tab) == "0......2..."
  tab.click("Start over")
  tab.click("Leaf")
  expect tab.address() == "/?grade=leaf&seed=1" and tab.texts(css(".seeds .solved")) == ["Lesson"]
  tab.click("Sprout")
  write(tab, 1, 0)
  tab.visit("/")
  expect digits(tab) == "00........." and pencil_marks(tab, 3) == "1"
  tab.click("Bud")
  expect digits(tab) == ".......2..."
}

test "what an earlier version saves in another tab shows, at once or when this tab is looked at" {
  tab = open_tab(sprout_lesson)
  is_heard = each(true, false)
  if not is_heard { tab.hide() }
  sheet = `{"entries":[{"ink":0},{},{},{},{},{},{},{},{},{},{}]}`
  text = `{"sheets":{"sprout-0":` + sheet + `},"solved":["sprout-2"]}`
  tab.store(:local, old_key, text, is_heard: is_heard)
  if not is_heard { tab.show() }
  expect digits(tab) == "0.........." and tab.texts(css(".seeds .solved")) == ["2"]
  write(tab, 1, 0)
  expect saved_digits(tab) == "00........." and tab.stored(:local, old_key) == some(text)
}

const unsaved_warning = "Your changes couldn't be saved on this device."

test "a warning shows while work can't be saved, and all of it is saved once there's room" {
  tab = open_tab(sprout_lesson)
  tab.set_storage_full(true)
  write(tab, 0, 0)
  tab.click("Bud")
  tab.click("Try again")
  wait(1m)
  expect tab.is_visible(unsaved_warning)
  tab.set_storage_full(false)
  if each(true, false) { tab.click("Try again") } else { write(tab, 0, 0) }
  wait(1s)
  expect not tab.is_visible(unsaved_warning) and saved_digits(tab) == "0.........."
}

test "a warning that's dismissed doesn't come back with each move" {
  tab = open_tab(sprout_lesson)
  tab.set_storage_full(true)
  write(tab, 0, 0)
  expect tab.is_visible(unsaved_warning)
  tab.click("Dismiss")
  write(tab, 1, 0)
  wait(1s)
  expect not tab.is_visible(unsaved_warning)
}

test "work that couldn't be saved doesn't later replace another tab's on that puzzle" {
  tab = open_tab(sprout_lesson)
  tab.set_storage_full(true)
  write(tab, 0, 0)
  tab.click("Bud")
  tab.set_storage_full(false)
  play_behind_its_back(tab, sprout_lesson, other => write(other, 1, 0))
  write(tab, 0, 0)
  expect saved_digits(tab) == ".0........."
}

test "the puzzle can still be played when nothing can be saved" {
  tab = open_tab(sprout_lesson)
  tab.set_storage_full(true)
  solve_lesson(tab)
  expect coach_says(tab)[0] == "Every promise kept"
}

test "an address that names no puzzle says so, and opens another" {
  tab = open_tab("/?grade=bud&seed=0")
  expect tab.is_visible("That address doesn’t name a puzzle.") and tab.address() == sprout_lesson
}
