// Seeds one event: ranks its entrants, divides them into heats and gives out the lanes.
import ./heats { Rules }
import ./lanes { LaneCount, off_center }
import ./names
import ./ranking { Entrant, is_faster, ranks_ahead }

pub data Event { title: Text, rules: Rules, entrants: List<Entrant> }

pub data Start { lane: Int, entrant: Entrant }

// Its starts are in lane order.
pub data Heat { starts: List<Start> }

pub data SeededEvent {
  title: Text,
  rules: Rules,
  heats: List<Heat>,               // in the order that they swim
  alternates: List<Entrant> = [],  // in rank order
  misses_minimum: Bool,
  has_tie_at_limit: Bool = false,
}

pub spec fn Heat.times_entered(self, entrant: Entrant) -> Int {
  @starts.count(start => start.entrant == entrant)
}

// True if each swimmer has a lane of their own that the pool has.
spec fn Heat.fits_pool(self, lane_count: Int) -> Bool {
  (every start in @starts { 1 <= start.lane <= lane_count })
    and @starts.all_distinct(start => start.lane)
}

// True if nobody is further from the center than a slower swimmer.
spec fn Heat.has_fastest_in_center(self, lane_count: Int) -> Bool {
  every a in @starts {
    every b in @starts {
      if is_faster(a.entrant, b.entrant) {
        off_center(a.lane, lane_count) <= off_center(b.lane, lane_count)
      }
    }
  }
}

// True if nobody is further from the center than an empty lane.
spec fn Heat.fills_from_center(self, lane_count: Int) -> Bool {
  every start in @starts {
    every lane in 1..=lane_count {
      if off_center(lane, lane_count) < off_center(start.lane, lane_count) {
        @starts.any(other => other.lane == lane)
      }
    }
  }
}

// True if the first of `ranked` has the best lane, the second the next best, and so on.
spec fn Heat.has_lanes_by_rank(self, ranked: [Entrant], lane_count: LaneCount) -> Bool {
  ranked.size <= lane_count and every place, entrant in ranked {
    @starts.has(Start { lane: lanes.lane_for(place, lane_count), entrant })
  }
}

spec fn Heat.has_nobody_faster_than(self, other: Heat) -> Bool {
  every a in @starts {
    every b in other.starts { not is_faster(a.entrant, b.entrant) }
  }
}

// Where a heat is in the running order, if it's at `at` when the slowest swim first.
spec fn SeededEvent.position(self, at: Int) -> Int {
  if @rules.order is :fastest_first { @heats.size - 1 - at } else { at }
}

pub fn seed(event: Event, draw: Int) -> SeededEvent {
  claim result.title == event.title and result.rules == event.rules
  claim every entrant: Entrant {
    result.heats.sum(heat => heat.times_entered(entrant)) + result.alternates.count_of(entrant)
      == event.entrants.count_of(entrant)
  }

  // Only those who rank outside the limit are alternates, and they stay in rank order.
  spec in_order = ranking.rank(event.entrants, event.title, draw)
  spec swimming = min(event.entrants.size, event.rules.limit else event.entrants.size)
  claim result.alternates == in_order[swimming..]

  // Nobody is left out for a slower swimmer, or for one who lost the draw to them.
  claim every alternate in result.alternates {
    every heat in result.heats {
      every start in heat.starts {
        not is_faster(alternate, start.entrant)
          and not ranks_ahead(alternate, start.entrant, names.key(event.title), draw)
      }
    }
  }

  // The tie is marked exactly when someone has a lane with the first alternate's time.
  claim result.has_tie_at_limit
    == (result.alternates.first() is some(first) and any heat in result.heats {
      any start in heat.starts { start.entrant.time == first.time }
    })

  claim every heat in result.heats { heat.fits_pool(event.rules.lanes) }
  claim every heat in result.heats { heat.has_fastest_in_center(event.rules.lanes) }
  claim every heat in result.heats { heat.fills_from_center(event.rules.lanes) }

  // The heats are those of `divide`, in the same order or in reverse, so its claims hold for them
  // too.
  spec planned = heats.divide(in_order[..swimming], event.rules)
  claim result.heats.size == planned.size
  claim every at, heat in result.heats {
    every entrant: Entrant {
      heat.times_entered(entrant) == planned[result.position(at)].count_of(entrant)
    }
  }

  // Lanes go by rank, so the draw settles a tie for lanes as it does for heats.
  claim every at, heat in result.heats {
    heat.has_lanes_by_rank(planned[result.position(at)], event.rules.lanes)
  }

  // Outside the circle, nobody is seeded into an earlier heat than a slower swimmer.
  claim every at in 0..result.heats.size - event.rules.circle_heats {
    every later in at + 1..result.heats.size {
      result.heats[result.position(at)].has_nobody_faster_than(result.heats[result.position(later)])
    }
  }

  // Nobody is faster than the best swimmer of the last heat, or of heat 1 if the fastest swim
  // first.
  claim if not result.heats.is_empty() {
    any best in result.heats[result.position(result.heats.size - 1)].starts {
      every entrant in event.entrants { not is_faster(entrant, best.entrant) }
    }
  }

  claim result.heats.is_empty() == event.entrants.is_empty()
  claim result.misses_minimum
    == any heat in result.heats { heat.starts.size < event.rules.min_heat }

  // The minimum is only missed if no number of heats could meet it.
  claim if result.misses_minimum {
    every count: Size {
      not (count * event.rules.min_heat <= swimming <= count * event.rules.lanes)
    }
  }

  rules = event.rules
  ranked = ranking.rank(event.entrants, event.title, draw)
  cut = min(ranked.size, rules.limit else ranked.size)
  divided = heats.divide(ranked[..cut], rules)
  proof circle_is_fastest_first(ranked[..cut], rules)
  proof early_heats_are_slower(ranked[..cut], rules)

  var running_order = divided.map(swimmers => give_out_lanes(swimmers, rules.lanes))
  if rules.order is :fastest_first { running_order.reverse() }

  SeededEvent {
    title: event.title,
    rules,
    heats: running_order,
    alternates: ranked[cut..],
    misses_minimum: divided.any(swimmers => swimmers.size < rules.min_heat),
    has_tie_at_limit: cut < ranked.size and ranked[cut - 1].time == ranked[cut].time,
  }
}

pub proof fn entry_order_is_ignored(a: Event, b: Event, draw: Int) {
  require a.title == b.title, a.rules == b.rules, is_permutation(a.entrants, b.entrants)

  claim seed(a, draw) == seed(b, draw)

  ranking.entry_order_is_ignored(a.entrants, b.entrants, a.title, draw)
}

// Dealing keeps each circle-seeded heat fastest first, which its lanes rely on.
proof fn circle_is_fastest_first(ranked: [Entrant], rules: Rules) {
  require ranked.sorted(is_faster)

  spec divided = heats.divide(ranked, rules)
  spec circled = min(rules.circle_heats, divided.size)
  claim every at in divided.size - circled..divided.size { divided[at].sorted(is_faster) }
}

// An early heat is taken from the slow end, behind everyone in the heats after it.
proof fn early_heats_are_slower(ranked: [Entrant], rules: Rules) {
  require ranked.sorted(is_faster)

  spec divided = heats.divide(ranked, rules)
  spec circled = min(rules.circle_heats, divided.size)
  spec early = divided.size - circled
  claim every at in 0..early {
    every later in at + 1..divided.size {
      every a in divided[at] {
        every b in divided[later] { not is_faster(a, b) }
      }
    }
  } by {
    // The circle ranks ahead of all the early heats, which include this one.
    if later >= early {
      prove divided[..at + 1].sum(heat => heat.size) <= divided[..early].sum(heat => heat.size)
    }
  }
}

// `swimmers` is fastest first.
fn give_out_lanes(swimmers: [Entrant], lane_count: LaneCount) -> Heat {
  require swimmers.size <= lane_count

  claim result.starts.size == swimmers.size
  claim every entrant: Entrant { result.times_entered(entrant) == swimmers.count_of(entrant) }
  claim every start in result.starts { swimmers.has(start.entrant) }
  claim result.fits_pool(lane_count)
  claim result.fills_from_center(lane_count)
  claim result.has_lanes_by_rank(swimmers, lane_count)
  claim if swimmers.sorted(is_faster) { result.has_fastest_in_center(lane_count) }

  var starts = List<Start>()
  for place, entrant in swimmers {
    starts.push(Start { lane: lanes.lane_for(place, lane_count), entrant })
  }

  prove every place in 0..starts.size {
    every lane in 1..=lane_count {
      if off_center(lane, lane_count) < off_center(starts[place].lane, lane_count) {
        starts.any(other => other.lane == lane)
      }
    }
  } by {
    lanes.no_better_lane_is_skipped(place, lane, lane_count)
  }

  starts.sort_by(start => start.lane)
  Heat { starts }
}
