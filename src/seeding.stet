// Seeds one event: ranks its entrants, divides them into heats and gives out the lanes.
import ./heats
import ./lanes { LaneCount, off_center }
import ./names
import ./ranking { Entrant, is_faster, ranks_ahead }
import ./rules { Order, Rules }

pub data Event { title: Text, rules: Rules, entrants: List<Entrant> }

pub data Start { lane: Int, entrant: Entrant }

// Its starts are in lane order.
pub data Heat { starts: List<Start> }

pub data SeededEvent {
  title: Text,
  rules: Rules,
  heats: List<Heat>,               // in the order that they swim
  alternates: List<Entrant> = [],  // in rank order
  misses_minimum: Bool,
  has_tie_at_limit: Bool = false,
}

pub spec fn Heat.times_entered(self, entrant: Entrant) -> Int {
  @starts.count(start => start.entrant == entrant)
}

// True if each swimmer has a lane of their own that the pool has.
spec fn Heat.fits_pool(self, lane_count: Int) -> Bool {
  (every start in @starts { 1 <= start.lane <= lane_count })
    and @starts.all_distinct(start => start.lane)
}

// True if nobody is further from the center than a slower swimmer.
spec fn Heat.has_fastest_in_center(self, lane_count: Int) -> Bool {
  every a in @starts {
    every b in @starts {
      if is_faster(a.entrant, b.entrant) {
        off_center(a.lane, lane_count) <= off_center(b.lane, lane_count)
      }
    }
  }
}

// True if nobody is further from the center than an empty lane.
spec fn Heat.fills_from_center(self, lane_count: Int) -> Bool {
  every start in @starts {
    every lane in 1..=lane_count {
      if off_center(lane, lane_count) < off_center(start.lane, lane_count) {
        @starts.any(other => other.lane == lane)
      }
    }
  }
}

// True if the first of `ranked` has the best lane, the second the next best, and so on.
spec fn Heat.has_lanes_by_rank(self, ranked: [Entrant], lane_count: LaneCount) -> Bool {
  ranked.size <= lane_count and every place, entrant in ranked {
    @starts.has(Start { lane: lanes.lane_for(place, lane_count), entrant })
  }
}

spec fn Heat.has_nobody_faster_than(self, other: Heat) -> Bool {
  every a in @starts {
    every b in other.starts { not is_faster(a.entrant, b.entrant) }
  }
}

pub fn seed(event: Event, draw: Int) -> SeededEvent {
  claim result.title == event.title and result.rules == event.rules
  claim every entrant: Entrant {
    result.heats.sum(heat => heat.times_entered(entrant)) + result.alternates.count_of(entrant)
      == event.entrants.count_of(entrant)
  }

  // Those within the limit are seeded by themselves, so the claims of `seed_heats` hold for them.
  // The others are alternates, in rank order.
  spec in_order = ranking.rank(event.entrants, event.title, draw)
  spec swimming = min(event.entrants.size, event.rules.limit else event.entrants.size)
  claim result.heats == seed_heats(in_order[..swimming], event.rules)
  claim result.alternates == in_order[swimming..]

  // Nobody is left out for a slower swimmer, or for one who lost the draw to them.
  claim every alternate in result.alternates {
    every heat in result.heats {
      every start in heat.starts {
        not is_faster(alternate, start.entrant)
          and not ranks_ahead(alternate, start.entrant, names.key(event.title), draw)
      }
    }
  }

  // The tie is marked exactly when someone has a lane with the first alternate's time.
  claim result.has_tie_at_limit
    == (result.alternates.first() is some(first) and any heat in result.heats {
      any start in heat.starts { start.entrant.time == first.time }
    })

  claim result.heats.is_empty() == event.entrants.is_empty()
  claim result.misses_minimum
    == any heat in result.heats { heat.starts.size < event.rules.min_heat }

  // The minimum is only missed if no number of heats could meet it.
  claim if result.misses_minimum {
    every count: Size {
      not (count * event.rules.min_heat <= swimming <= count * event.rules.lanes)
    }
  }

  rules = event.rules
  ranked = ranking.rank(event.entrants, event.title, draw)
  cut = min(ranked.size, rules.limit else ranked.size)
  seeded = seed_heats(ranked[..cut], rules)

  SeededEvent {
    title: event.title,
    rules,
    misses_minimum: seeded.any(heat => heat.starts.size < rules.min_heat),
    has_tie_at_limit: cut < ranked.size and ranked[cut - 1].time == ranked[cut].time,
    heats: seeded,
    alternates: ranked[cut..],
  }
}

// Where a heat is in the running order, if it's at `at` when the slowest swim first.
spec fn position(at: Int, heat_count: Int, order: Order) -> Int {
  if order is :fastest_first { heat_count - 1 - at } else { at }
}

// Gives everyone in `ranked` a heat and a lane. Returns the heats in the order that they swim.
fn seed_heats(ranked: [Entrant], rules: Rules) -> List<Heat> {
  proved require ranked.sorted(is_faster)

  claim every entrant: Entrant {
    result.sum(heat => heat.times_entered(entrant)) == ranked.count_of(entrant)
  }

  claim every heat in result {
    every start in heat.starts { ranked.has(start.entrant) }
  }

  claim every entrant in ranked {
    any heat in result {
      any start in heat.starts { start.entrant == entrant }
    }
  }

  claim every heat in result { heat.fits_pool(rules.lanes) }
  claim every heat in result { heat.has_fastest_in_center(rules.lanes) }
  claim every heat in result { heat.fills_from_center(rules.lanes) }
  claim every heat in result {
    heat.starts.size >= heats.reachable_minimum(ranked.size, rules)
  }

  // The heats are those of `divide`, in order or in reverse, so its claims hold for them too.
  spec planned = heats.divide(ranked, rules)
  claim result.size == planned.size
  claim every at, heat in result {
    every entrant: Entrant {
      heat.times_entered(entrant)
        == planned[position(at, result.size, rules.order)].count_of(entrant)
    }
  }

  // Lanes go by rank, so the draw settles a tie for lanes as it does for heats.
  claim every at, heat in result {
    heat.has_lanes_by_rank(planned[position(at, result.size, rules.order)], rules.lanes)
  }

  // Outside the circle, nobody is seeded into an earlier heat than a slower swimmer.
  claim every at in 0..result.size - rules.circle_heats {
    every later in at + 1..result.size {
      result[position(at, result.size, rules.order)].has_nobody_faster_than(
        result[position(later, result.size, rules.order)]
      )
    }
  }

  // The top seed swims in the last heat, or in heat 1 if the fastest swim first.
  claim if ranked.first() is some(best) {
    result[if rules.order is :fastest_first { 0 } else { result.size - 1 }].times_entered(best) > 0
  }

  divided = heats.divide(ranked, rules)
  proof circle_is_fastest_first(ranked, rules)
  proof early_heats_are_slower(ranked, rules)
  proof heats_have_the_ranked(ranked, rules)

  seeded = divided.map(swimmers => give_out_lanes(swimmers, rules.lanes))
  prove every entrant: Entrant {
    seeded.sum(heat => heat.times_entered(entrant)) == ranked.count_of(entrant)
  } by {
    lanes_lose_nobody(divided, seeded, entrant)
  }

  prove every heat in seeded { heat.has_fastest_in_center(rules.lanes) }
  prove every swimmer in ranked {
    any heat in seeded {
      any start in heat.starts { start.entrant == swimmer }
    }
  }

  prove every at in 0..seeded.size - rules.circle_heats {
    every later in at + 1..seeded.size { seeded[at].has_nobody_faster_than(seeded[later]) }
  }

  in_running_order(seeded, rules.order)
}

fn in_running_order(take seeded: List<Heat>, order: Order) -> List<Heat> {
  claim result.size == (old seeded).size
  claim every at, heat in result { heat == (old seeded)[position(at, result.size, order)] }
  claim every at, heat in old seeded { heat == result[position(at, result.size, order)] }
  claim every entrant: Entrant {
    result.sum(heat => heat.times_entered(entrant))
      == (old seeded).sum(heat => heat.times_entered(entrant))
  }

  if order is :fastest_first { seeded.reverse() }
  seeded
}

pub proof fn entry_order_is_ignored(a: Event, b: Event, draw: Int) {
  require a.title == b.title, a.rules == b.rules, is_permutation(a.entrants, b.entrants)

  claim seed(a, draw) == seed(b, draw)

  ranking.entry_order_is_ignored(a.entrants, b.entrants, a.title, draw)
}

proof fn lanes_lose_nobody(divided: [List<Entrant>], seeded: [Heat], entrant: Entrant) {
  require seeded.size == divided.size
  require every at, heat in seeded { heat.times_entered(entrant) == divided[at].count_of(entrant) }

  claim seeded.sum(heat => heat.times_entered(entrant))
    == divided.sum(heat => heat.count_of(entrant))

  if seeded.size > 0 {
    lanes_lose_nobody(divided[..divided.size - 1], seeded[..seeded.size - 1], entrant)
  }
}

proof fn heats_have_the_ranked(ranked: [Entrant], rules: Rules) {
  spec divided = heats.divide(ranked, rules)
  claim every heat in divided {
    every swimmer in heat { ranked.has(swimmer) }
  }

  claim every swimmer in ranked {
    any heat in divided { heat.has(swimmer) }
  }
}

// Dealing keeps each circle-seeded heat fastest first, which its lanes rely on.
proof fn circle_is_fastest_first(ranked: [Entrant], rules: Rules) {
  require ranked.sorted(is_faster)

  spec divided = heats.divide(ranked, rules)
  spec circled = min(rules.circle_heats, divided.size)
  claim every at in divided.size - circled..divided.size { divided[at].sorted(is_faster) }
}

// An early heat is taken from the slow end, behind everyone in the heats after it.
proof fn early_heats_are_slower(ranked: [Entrant], rules: Rules) {
  require ranked.sorted(is_faster)

  spec divided = heats.divide(ranked, rules)
  spec circled = min(rules.circle_heats, divided.size)
  spec early = divided.size - circled
  claim every at in 0..early {
    every later in at + 1..divided.size {
      every a in divided[at] {
        every b in divided[later] { not is_faster(a, b) }
      }
    }
  } by {
    // The circle ranks ahead of all the early heats, which include this one.
    if later >= early {
      prove divided[..at + 1].sum(heat => heat.size) <= divided[..early].sum(heat => heat.size)
    }
  }
}

// `swimmers` is fastest first.
fn give_out_lanes(swimmers: [Entrant], lane_count: LaneCount) -> Heat {
  require swimmers.size <= lane_count

  claim result.starts.size == swimmers.size
  claim every entrant: Entrant { result.times_entered(entrant) == swimmers.count_of(entrant) }
  claim every start in result.starts { swimmers.has(start.entrant) }
  claim result.fits_pool(lane_count)
  claim result.fills_from_center(lane_count)
  claim result.has_lanes_by_rank(swimmers, lane_count)
  claim if swimmers.sorted(is_faster) { result.has_fastest_in_center(lane_count) }

  var starts = List<Start>()
  for place, entrant in swimmers {
    starts.push(Start { lane: lanes.lane_for(place, lane_count), entrant })
  }

  prove every place in 0..starts.size {
    every lane in 1..=lane_count {
      if off_center(lane, lane_count) < off_center(starts[place].lane, lane_count) {
        starts.any(other => other.lane == lane)
      }
    }
  } by {
    lanes.no_better_lane_is_skipped(place, lane, lane_count)
  }

  starts.sort_by(start => start.lane)
  Heat { starts }
}
