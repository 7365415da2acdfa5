// Divides swimmers who are named by their rank, so 1 is the fastest.
fn heats_of(swimmers: Size, lanes: LaneCount, circle_heats: HeatCount) -> List<List<Int>> {
  divide(List.filled_by(swimmers, at => at + 1), Rules { lanes, circle_heats })
}

test "the last heats are circle seeded, and the rest are in time order" {
  expect heats_of(15, lanes: 4, circle_heats: 2)
    == [[13, 14, 15], [9, 10, 11, 12], [2, 4, 6, 8], [1, 3, 5, 7]]
}

test "an event with few heats is all circle seeded" {
  expect heats_of(7, lanes: 4, circle_heats: 3) == [[2, 4, 6], [1, 3, 5, 7]]
  expect heats_of(4, lanes: 4, circle_heats: 3) == [[1, 2, 3, 4]]
}

test "with one circle-seeded heat or none, every heat is in time order" {
  expect heats_of(11, lanes: 4, circle_heats: each(0, 1))
    == [[9, 10, 11], [5, 6, 7, 8], [1, 2, 3, 4]]
}

test "no swimmers need no heats" { expect heats_of(0, lanes: 8, circle_heats: 3).is_empty() }

test "the largest settings don't overflow" {
  expect heats_of(3, lanes: Int.max_value(), circle_heats: Int.max_value()) == [[1, 2, 3]]
}
