import ./numbers { Number }
import ./step { Promise }

// Each promise is written as its clue, its number and its homes.
fn named(promises: [(Int, Number, List<Int>)]) -> Technique? {
  technique_of(Step {
    promises: promises.map(((clue, number, homes)) => Promise { clue, number, homes }),
    room: [0, 1, 2, 3, 4],
    strikes: [],
  })
}

expect Grade.sprout.techniques() == [:last_number, :only_home]
expect Grade.bud.techniques() == [:last_number, :only_home, :tight_fit, :crossed_pair]
expect Grade.honey.techniques() == Technique.all

test "a step is named by its shape" {
  expect named([(0, 1, [0])]) == some(:only_home)
  expect named([(0, 0, [0, 1]), (0, 1, [0, 1])]) == some(:tight_fit)
  expect named([(0, 0, [0, 1]), (1, 1, [0, 1])]) == some(:crossed_pair)
  expect named([(0, 0, [0, 1]), (0, 1, [1, 2]), (1, 2, [0, 2])]) == some(:squeeze)
  expect named([(0, 0, [0, 1]), (1, 0, [1, 2]), (2, 2, [0, 2])]) == some(:shared_home)
}

test "no grade lists a squeeze of five promises" {
  expect named([(0, 0, [0, 1]), (1, 1, [1, 2]), (2, 2, [2, 3]), (3, 3, [3, 4]), (4, 4, [4, 0])])
    is none
}

test "no grade lists a step with no promises" { expect named([]) is none }
