// Circle seeding: deals swimmers around some heats, like cards.

// Deals `ranked`, which is fastest first, starting with the last heat and moving toward the first.
// Returns the heats with the top seed's last, each with its fastest swimmer first.
pub fn deal<T: Copy>(ranked: [T], heat_count: Size) -> List<List<T>> {
  require heat_count > 0 or ranked.is_empty()

  claim result.size == heat_count
  claim every swimmer: T {
    result.sum(heat => heat.count_of(swimmer)) == ranked.count_of(swimmer)
  }

  claim every at, heat in result { heat.size == (ranked.size + at) / heat_count }
  claim every at, heat in result {
    every round, swimmer in heat {
      identical(swimmer, ranked[round * heat_count + (heat_count - 1 - at)])
    }
  }

  var heats = List.filled(heat_count, List<T>())
  for rank, swimmer in ranked { heats[heat_count - 1 - rank % heat_count].push(swimmer) }
  heats
}

test "the fastest goes in the last heat, the next in the one before, and around again" {
  expect deal([1, 2, 3, 4, 5, 6], 3) == [[3, 6], [2, 5], [1, 4]]
}

test "the first heats miss out on an unfinished round" {
  expect deal([1, 2, 3, 4, 5, 6, 7], 3) == [[3, 6], [2, 5], [1, 4, 7]]
}

test "one heat takes everyone, and no heats take nobody" {
  expect deal([1, 2, 3], 1) == [[1, 2, 3]]
  expect deal(List<Int>(), 0).is_empty()
}
