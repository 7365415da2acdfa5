fn lane_order(lane_count: LaneCount) -> List<Int> {
  List.filled_by(lane_count, seed => lane_for(seed, lane_count))
}

test "the usual pools have the usual lane orders" {
  expect lane_order(1) == [1]
  expect lane_order(2) == [1, 2]
  expect lane_order(5) == [3, 4, 2, 5, 1]
  expect lane_order(6) == [3, 4, 2, 5, 1, 6]
  expect lane_order(8) == [4, 5, 3, 6, 2, 7, 1, 8]
  expect lane_order(9) == [5, 6, 4, 7, 3, 8, 2, 9, 1]
  expect lane_order(10) == [5, 6, 4, 7, 3, 8, 2, 9, 1, 10]
}

test "the largest lane count doesn't overflow" {
  most = Int.max_value()
  expect lane_for(most - 2, most) == most
  expect lane_for(most - 1, most) == 1
}
