import ./rules { Limit }
import ./times

const six_lanes = Rules { lanes: 6, circle_heats: 2, min_heat: 3 }

// Swimmer 1 is the fastest, and entered last.
fn event_of(size: Size) -> Event {
  entrants = List.filled_by(size, at => Entrant { name: "{at + 1}", team: "", time: 3000 + at })
  Event { title: "50 Free", rules: six_lanes, entrants: entrants.reversed() }
}

// Gives each start as lane:name.
fn describe(event: SeededEvent) -> List<Text> {
  event.heats.map(heat => heat.starts.map(start => "{start.lane}:{start.entrant.name}").join(" "))
}

test "an event is ranked, divided and given lanes" {
  seeded = seed(event_of(14), draw: 1)
  expect describe(seeded) == ["2:14 3:12 4:13", "1:10 2:6 3:2 4:4 5:8", "1:9 2:5 3:1 4:3 5:7 6:11"]
  expect not seeded.misses_minimum
}

test "an event too small for the minimum is seeded, and marked" {
  seeded = seed(event_of(2), draw: 1)
  expect describe(seeded) == ["3:1 4:2"]
  expect seeded.misses_minimum
}

test "fastest first reverses the heats after the minimum is met, and keeps their lanes" {
  event = Event { ..event_of(14), rules: Rules { ..six_lanes, order: :fastest_first } }
  expect describe(seed(event, draw: 1))
    == ["1:9 2:5 3:1 4:3 5:7 6:11", "1:10 2:6 3:2 4:4 5:8", "2:14 3:12 4:13"]
}

fn limited(event: Event, limit: Limit) -> SeededEvent {
  seed(Event { ..event, rules: Rules { ..event.rules, limit } }, draw: 1)
}

test "a limit seeds the fastest as if nobody else had entered, and the rest are alternates" {
  limit = each(1..=15)
  seeded = limited(event_of(14), limit)
  alone = seed(event_of(min(limit, 14)), draw: 1)
  expect seeded.heats == alone.heats
  expect seeded.misses_minimum == alone.misses_minimum
  expect seeded.alternates == event_of(14).entrants.reversed()[min(limit, 14)..]
}

test "only a tie across the limit is marked, and swimmers with no time are tied" {
  entered: List<times.Time?> = [3000, 3000, 3100, 3200, 3200, 3200, none, none]
  entrants = List.filled_by(8, at => Entrant { name: "{at}", team: "", time: entered[at] })
  event = Event { ..event_of(0), entrants }
  expect List.filled_by(9, at => at + 1).filter(limit => limited(event, limit).has_tie_at_limit)
    == [1, 4, 5, 7]
}
