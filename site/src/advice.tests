// What the Hint button and a lesson's guide do, whichever hint they give.
import test_tabs { open_tab }
import ./helpers { coach_says, digits, outlined, painted }

with test_tabs

test "a hint nudges, then answers, and only changes the board when it's told to" {
  tab = open_tab("/?grade=sprout&seed=1")
  blank = digits(tab)
  expect coach_says(tab).is_empty()
  tab.click("Hint")
  expect painted(tab, "hinted").size > 0 and outlined(tab, "target").is_empty()
  for _ in 0..3 { tab.press("h") }

  [target] = outlined(tab, "target") else panic("no cell is outlined")
  expect digits(tab) == blank
  tab.click("Fill it in")
  expect digits(tab)[target] == "11020100200232111"[target] and coach_says(tab).is_empty()
  tab.click("Undo")
  expect digits(tab) == blank
}

test "starting a lesson over brings its guide back to the first step" {
  tab = open_tab("/?grade=leaf")
  tab.click("Fill it in")
  expect coach_says(tab)[0] == "Only home"
  tab.click("Start over")
  expect coach_says(tab)[0] == "Tight fit"
}
