// Divides an event's ranked swimmers into heats.
import ./circle
import ./lanes { LaneCount }
import ./rules { HeatSize, Rules }

// Returns the organizer's minimum if this many swimmers can meet it, and otherwise the largest
// minimum that they can.
pub fn reachable_minimum(swimmers: Size, rules: Rules) -> HeatSize {
  claim result <= rules.min_heat

  // It only settles for less if no number of heats would do better.
  claim if swimmers > 0 and result < rules.min_heat {
    every heat_count: Size {
      not (heat_count * (result + 1) <= swimmers <= heat_count * rules.lanes)
    }
  }

  if swimmers == 0 { return rules.min_heat }
  min(rules.min_heat, swimmers / swimmers.ceil_div(rules.lanes))
}

// True if the first heat is the slowest few of `ranked`, the second the next slowest, and so on.
spec fn is_in_time_order<T: Exact>(heats: [List<T>], ranked: [T]) -> Bool {
  every at, heat in heats {
    end = ranked.size - heats[..at].sum(earlier => earlier.size)
    heat.size <= end <= ranked.size and identical(heat, ranked[end - heat.size..end])
  }
}

// Divides `ranked`, which is fastest first, into as few heats as the lanes allow. Returns them
// slowest first, whatever order they're to swim in, each with its fastest swimmer first.
pub fn divide<T: Copy>(ranked: [T], rules: Rules) -> List<List<T>> {
  claim result.size == ranked.size.ceil_div(rules.lanes)
  claim every swimmer: T {
    result.sum(heat => heat.count_of(swimmer)) == ranked.count_of(swimmer)
  }

  claim every heat in result {
    reachable_minimum(ranked.size, rules) <= heat.size <= rules.lanes
  }

  spec circled = min(rules.circle_heats, ranked.size.ceil_div(rules.lanes))
  spec early = ranked.size.ceil_div(rules.lanes) - circled

  // The fastest swimmer is in the last heat, the next in the one before, and so on around.
  claim every at in early..result.size {
    every round, swimmer in result[at] {
      identical(swimmer, ranked[round * circled + (result.size - 1 - at)])
    }
  }

  claim is_in_time_order(result[..early], ranked)

  // Even with no circle, the fastest swimmer is in the last heat.
  claim if ranked.size > 0 {
    result[result.size - 1].size > 0 and identical(result[result.size - 1][0], ranked[0])
  }

  // The circle has only swimmers who rank ahead of everyone in the early heats.
  claim every at in early..result.size {
    every round in 0..result[at].size {
      round * circled + (result.size - 1 - at)
        < ranked.size - result[..early].sum(heat => heat.size)
    }
  }

  // A heat only has an empty lane if the early heats before it have no swimmer to spare.
  claim every at, heat in result {
    every before in 0..min(at, early) {
      heat.size == rules.lanes or result[before].size == reachable_minimum(ranked.size, rules)
    }
  }

  minimum = reachable_minimum(ranked.size, rules)
  heat_count = ranked.size.ceil_div(rules.lanes)
  circle_heats = min(rules.circle_heats, heat_count)
  early_heats = heat_count - circle_heats

  // The circle fills its heats, unless the early heats need its slowest swimmers.
  circle_size = min(circle_heats * rules.lanes, ranked.size - early_heats * minimum)

  fill_in_time_order(ranked[circle_size..], early_heats, minimum, rules.lanes)
    + circle.deal(ranked[..circle_size], circle_heats)
}

// Fills the heats from the slow end of `ranked`. Each takes the swimmers that the heats after it
// have no room for, and then their slowest, if it needs them to reach the minimum.
fn fill_in_time_order<T: Copy>(
  ranked: [T],
  heat_count: Size,
  minimum: HeatSize,
  lanes: LaneCount,
) -> List<List<T>> {
  require heat_count * minimum <= ranked.size <= heat_count * lanes

  claim result.size == heat_count
  claim every swimmer: T {
    result.sum(heat => heat.count_of(swimmer)) == ranked.count_of(swimmer)
  }

  claim every heat in result { minimum <= heat.size <= lanes }
  claim is_in_time_order(result, ranked)
  claim result.sum(heat => heat.size) == ranked.size
  claim every at, heat in result {
    heat.size == minimum or every later in at + 1..heat_count { result[later].size == lanes }
  }

  claim if ranked.size == heat_count * minimum {
    every heat in result { heat.size == minimum }
  }

  var heats = List<List<T>>(), waiting = ranked.size
  for at in 0..heat_count {
    invariant (heat_count - at) * minimum <= waiting <= (heat_count - at) * lanes
    invariant heats.size == at and waiting == ranked.size - heats.sum(heat => heat.size)

    // The heats so far are the slow end of `ranked`, and the first `waiting` swimmers are left.
    invariant is_in_time_order(heats, ranked)

    // Once a heat takes more than the minimum, those who are left exactly fill the later heats.
    invariant every done, heat in heats {
      heat.size == minimum
        or waiting == (heat_count - at) * lanes
          and every later in done + 1..at { heats[later].size == lanes }
    }

    invariant every swimmer: T {
      heats.sum(heat => heat.count_of(swimmer)) + ranked[..waiting].count_of(swimmer)
        == ranked.count_of(swimmer)
    }

    heats_after = heat_count - 1 - at
    size = max(waiting - heats_after * lanes, minimum)
    heats.push(ranked[waiting - size..waiting])
    waiting -= size
  }

  heats
}
