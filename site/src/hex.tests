const center = Hex { q: 0, r: 0 }

expect [3, 4, 5, 6, 7].map(rows => patch(rows).size) == [7, 12, 19, 27, 37]
expect patch(7).count(place => place.distance(center) == 1) == 6
expect patch(7).count(place => place.distance(center) == 3) == 18

test "a line runs only one way from its start" {
  ahead = patch(5).filter(place => place.is_ahead_of(center, :down_left))
  expect ahead == [Hex { q: -1, r: 1 }, Hex { q: -2, r: 2 }]
}

test "every place is on three lines, and no two lines start in the same place" {
  rows = each(3..=7)
  starts = line_starts(patch(rows))
  expect starts.size == 3 * rows
  expect Set.of(starts.map(start => start.0)).size == starts.size
  for place in patch(rows) {
    expect starts.count(((start, direction)) => place.is_ahead_of(start, direction)) == 3
  }
}
