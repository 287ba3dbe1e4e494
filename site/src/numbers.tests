expect smallest_missing([]) == 0
expect smallest_missing([1, 2, 3]) == 0
expect smallest_missing([2, 0, 1]) == 3
expect smallest_missing([5, 4, 3, 2, 1, 0]) == 6

test "repeats and larger numbers make no difference to a clue" {
  expect smallest_missing([0, 1]) == 2
  expect smallest_missing([0, 0, 1, 1]) == 2
  expect smallest_missing([5, 0, 3, 1, 3]) == 2
}

test "a set lists its numbers in order" {
  expect NumberSet.below(4).without(1).including(5).list() == [0, 2, 3, 5]
  expect NumberSet {}.list().is_empty()
  expect NumberSet.below(2).without(0).is_only(1) and not NumberSet.below(2).is_only(1)
}
