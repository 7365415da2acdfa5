import ./rules { HeatCount }

// Divides swimmers who are named by their rank, so 1 is the fastest.
fn heats_of(
  swimmers: Size,
  lanes: LaneCount,
  circle_heats: HeatCount,
  min_heat: HeatSize = 1,
) -> List<List<Int>> {
  divide(List.filled_by(swimmers, at => at + 1), Rules { lanes, circle_heats, min_heat })
}

test "the last heats are circle seeded, and the rest are in time order" {
  expect heats_of(15, lanes: 4, circle_heats: 2)
    == [[13, 14, 15], [9, 10, 11, 12], [2, 4, 6, 8], [1, 3, 5, 7]]
}

test "an event with few heats is all circle seeded" {
  expect heats_of(7, lanes: 4, circle_heats: 3) == [[2, 4, 6], [1, 3, 5, 7]]
  expect heats_of(4, lanes: 4, circle_heats: 3) == [[1, 2, 3, 4]]
}

test "with one circle-seeded heat or none, every heat is in time order" {
  expect heats_of(11, lanes: 4, circle_heats: each(0, 1))
    == [[9, 10, 11], [5, 6, 7, 8], [1, 2, 3, 4]]
}

test "no swimmers need no heats" { expect heats_of(0, lanes: 8, circle_heats: 3).is_empty() }

test "the largest settings don't overflow" {
  most = Int.max_value()
  expect heats_of(3, lanes: most, circle_heats: most, min_heat: each(1, most)) == [[1, 2, 3]]
}

test "a small first heat takes the slowest of the second" {
  expect heats_of(13, lanes: 6, circle_heats: 1, min_heat: 3)
    == [[11, 12, 13], [7, 8, 9, 10], [1, 2, 3, 4, 5, 6]]
}

test "a second heat that's left too small takes the slowest of the third" {
  expect heats_of(13, lanes: 4, circle_heats: 0, min_heat: 3)
    == [[11, 12, 13], [8, 9, 10], [5, 6, 7], [1, 2, 3, 4]]
}

test "circle-seeded heats give up their slowest, and nobody else moves" {
  expect heats_of(13, lanes: 4, circle_heats: 3, min_heat: 1)
    == [[13], [3, 6, 9, 12], [2, 5, 8, 11], [1, 4, 7, 10]]
  expect heats_of(13, lanes: 4, circle_heats: 3, min_heat: 3)
    == [[11, 12, 13], [3, 6, 9], [2, 5, 8], [1, 4, 7, 10]]
}

test "an impossible minimum is met as nearly as it can be" {
  rules = Rules { lanes: 4, circle_heats: 0, min_heat: 3 }
  expect [1, 2, 3, 4, 5, 6].map(swimmers => reachable_minimum(swimmers, rules))
    == [1, 2, 3, 3, 2, 3]
  expect divide([1, 2, 3, 4, 5], rules) == [[4, 5], [1, 2, 3]]
}
