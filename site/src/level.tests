import ./generator { max_seed }

expect Level.from_address("bud", "12") == some(Level { grade: :bud, seed: 12 })
expect Level.from_address("bud", none) == some(Level { grade: :bud })
expect Level.from_address("bud", each("0", "-1", "1000000", "x", "")) is none
expect Level.from_address("weed", "1") is none and Level.from_address(none, none) is none

test "the course runs from each lesson, through five seeds, to the next grade" {
  expect first_level.next().title() == "Sprout 1"
  expect Level { grade: :sprout, seed: 5 }.next().title() == "Leaf lesson"
  expect Level { grade: :sprout, seed: 70 }.next().title() == "Sprout 71"
  expect Level { grade: :honey, seed: 5 }.next().title() == "Honey 6"
  expect Level { grade: :honey, seed: max_seed }.next().title() == "Honey 1"
}
