// Divides an event's ranked swimmers into heats.
import ./circle
import ./lanes { LaneCount }

pub type HeatCount = Int where it >= 0, "can't be negative"
pub type HeatSize = Int where it >= 1, "must be at least 1"

// What the organizer chose.
pub data Rules { lanes: LaneCount, circle_heats: HeatCount, min_heat: HeatSize }

// Returns the organizer's minimum if this many swimmers can meet it, and otherwise the largest
// minimum that they can.
pub fn reachable_minimum(swimmers: Size, rules: Rules) -> HeatSize {
  claim result <= rules.min_heat

  // It only settles for less if no number of heats would do better.
  claim if swimmers > 0 and result < rules.min_heat {
    every heat_count: Size {
      not (heat_count * (result + 1) <= swimmers <= heat_count * rules.lanes)
    }
  }

  if swimmers == 0 { return rules.min_heat }
  min(rules.min_heat, swimmers / swimmers.ceil_div(rules.lanes))
}

// Divides `ranked`, which is fastest first, into as few heats as the lanes allow. Returns them in
// the order that they swim, each with its fastest swimmer first.
pub fn divide<T: Copy>(ranked: [T], rules: Rules) -> List<List<T>> {
  claim result.size == ranked.size.ceil_div(rules.lanes)
  claim every swimmer: T {
    result.sum(heat => heat.count_of(swimmer)) == ranked.count_of(swimmer)
  }

  claim every heat in result {
    reachable_minimum(ranked.size, rules) <= heat.size <= rules.lanes
  }

  minimum = reachable_minimum(ranked.size, rules)
  heat_count = ranked.size.ceil_div(rules.lanes)
  circle_heats = min(rules.circle_heats, heat_count)
  early_heats = heat_count - circle_heats

  // The circle fills its heats, unless the early heats need its slowest swimmers.
  circle_size = min(circle_heats * rules.lanes, ranked.size - early_heats * minimum)

  fill_in_time_order(ranked[circle_size..], early_heats, minimum, rules.lanes)
    + circle.deal(ranked[..circle_size], circle_heats)
}

// Fills the heats from the slow end of `ranked`. Each takes the swimmers that the heats after it
// have no room for, and then their slowest, if it needs them to reach the minimum.
fn fill_in_time_order<T: Copy>(
  ranked: [T],
  heat_count: Size,
  minimum: HeatSize,
  lanes: LaneCount,
) -> List<List<T>> {
  require heat_count * minimum <= ranked.size <= heat_count * lanes

  claim result.size == heat_count
  claim every swimmer: T {
    result.sum(heat => heat.count_of(swimmer)) == ranked.count_of(swimmer)
  }

  claim every heat in result { minimum <= heat.size <= lanes }

  var heats = List<List<T>>(), waiting = ranked.size
  for at in 0..heat_count {
    invariant (heat_count - at) * minimum <= waiting <= (heat_count - at) * lanes
    invariant 0 <= waiting <= ranked.size
    invariant every swimmer: T {
      heats.sum(heat => heat.count_of(swimmer)) + ranked[..waiting].count_of(swimmer)
        == ranked.count_of(swimmer)
    }

    heats_after = heat_count - 1 - at
    size = max(waiting - heats_after * lanes, minimum)
    heats.push(ranked[waiting - size..waiting])
    waiting -= size
  }

  heats
}
