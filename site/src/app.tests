import test_tabs { css, open_tab, role }

with test_tabs

test "a first visit opens the first lesson" {
  tab = open_tab("/")
  expect tab.texts(css(".seeds [aria-current]")) == ["Lesson"]
  expect tab.count(css(".tile")) == 11
  expect tab.texts(css(".clue")) == ["3", "1", "2", "2", "1", "3", "3", "3"]
  expect tab.is_visible(role(:option, "Clue 3, line up and left from row 4, cell 2"))
}

test "a grade and a seed choose the puzzle, and Back returns to the last one" {
  tab = open_tab("/")
  tab.click("Leaf")
  tab.click("Leaf 1")
  expect tab.address() == "/?grade=leaf&seed=1"
  expect tab.texts(css(".digit")) == ["2", "0", "0"]
  tab.back()
  expect tab.texts(css(".digit")) == ["2"]
}

test "any seed can be typed in, but not one that's out of range" {
  tab = open_tab("/?grade=sprout&seed=77")
  expect tab.value("Seed") == "77"
  tab.type("Seed", "0")
  tab.press("enter")
  expect tab.address() == "/?grade=sprout&seed=77"
  tab.type("Seed", "4821")
  tab.press("enter")
  expect tab.address() == "/?grade=sprout&seed=4821"
}
