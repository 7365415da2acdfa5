// Divides an event's ranked swimmers into heats.
import ./circle
import ./lanes { LaneCount }

pub type HeatCount = Int where it >= 0, "can't be negative"

// What the organizer chose.
pub data Rules { lanes: LaneCount, circle_heats: HeatCount }

// Divides `ranked`, which is fastest first, into as few heats as the lanes allow. Returns them in
// the order that they swim, each with its fastest swimmer first.
pub fn divide<T: Copy>(ranked: [T], rules: Rules) -> List<List<T>> {
  claim result.size == ranked.size.ceil_div(rules.lanes)
  claim every swimmer: T {
    result.sum(heat => heat.count_of(swimmer)) == ranked.count_of(swimmer)
  }

  claim every heat in result { 1 <= heat.size <= rules.lanes }

  heat_count = ranked.size.ceil_div(rules.lanes)
  circle_heats = min(rules.circle_heats, heat_count)
  early_heats = heat_count - circle_heats
  circle_size = min(circle_heats * rules.lanes, ranked.size)

  fill_in_time_order(ranked[circle_size..], early_heats, rules.lanes)
    + circle.deal(ranked[..circle_size], circle_heats)
}

// Fills the heats from the slow end of `ranked`. Each takes only the swimmers that the heats after
// it have no room for, so the empty lanes are in the first heat.
fn fill_in_time_order<T: Copy>(ranked: [T], heat_count: Size, lanes: LaneCount) -> List<List<T>> {
  require (heat_count - 1) * lanes < ranked.size <= heat_count * lanes

  claim result.size == heat_count
  claim every swimmer: T {
    result.sum(heat => heat.count_of(swimmer)) == ranked.count_of(swimmer)
  }

  claim every heat in result { 1 <= heat.size <= lanes }

  var heats = List<List<T>>(), waiting = ranked.size
  for at in 0..heat_count {
    invariant 0 <= waiting <= ranked.size
    invariant every swimmer: T {
      heats.sum(heat => heat.count_of(swimmer)) + ranked[..waiting].count_of(swimmer)
        == ranked.count_of(swimmer)
    }

    heats_after = heat_count - 1 - at
    size = waiting - heats_after * lanes
    heats.push(ranked[waiting - size..waiting])
    waiting -= size
  }

  heats
}
