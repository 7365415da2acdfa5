fn entrant(name: Str, time: Time? = none) -> Entrant { Entrant { name, team: "", time } }

fn ranked_names(entrants: [Entrant], event: Str = "50 Free", draw: Int = 1) -> Text {
  rank(entrants, event, draw).map(ranked => ranked.name).join(" ")
}

test "the fastest rank first, and no time ranks behind the slowest time" (draw: Int) {
  entrants = [
    entrant("Ann"),
    entrant("Bo", Int.max_value()),
    entrant("Cy", 999),
    entrant("Di", 1000),
  ]
  expect ranked_names(entrants, draw: draw) == "Cy Di Bo Ann"
}

test "a scratch doesn't redraw the others' ties" (draw: Int) {
  entrants = ["Ann", "Bo", "Cy", "Di"].map(name => entrant(name, 3000))
  expect rank(entrants[1..], "50 Free", draw)
    == rank(entrants, "50 Free", draw).filter(ranked => ranked.name != "Ann")
}

// Each is a way to write "Zoë Lee".
const spellings: List<Text> = [
  "ZOË LEE",
  " Zoë \u{a0}Lee ",
  "Zoe\u{308} Lee",
  "Zoe\u{200b}\u{308} Lee",
  "\u{feff}Zoë \u{2060} L\u{ad}ee",
]

// Returns where a swimmer ranks in a tie with nine others.
fn place_in_tie(name: Str, team: Str, event: Str, draw: Int) -> Int? {
  swimmer = Entrant { name, team, time: none }
  rank(List.filled_by(9, at => entrant("{at}")) + [swimmer], event, draw).find(swimmer)
}

test "the draw treats two spellings of a name, a team or an event alike" {
  (usual, other) = ("Zoë Lee", spellings[each(0..spellings.size)])
  for draw in 0..5 {
    place = place_in_tie(usual, usual, usual, draw)
    expect place_in_tie(other, usual, usual, draw) == place
    expect place_in_tie(usual, other, usual, draw) == place
    expect place_in_tie(usual, usual, other, draw) == place
  }
}

test "every order of a three-way tie is drawn about as often" {
  entrants = ["Ann", "Bo", "Cy"].map(name => entrant(name))
  var counts = Map<Text, Int>()
  for draw in 0..1200 { counts.increment(ranked_names(entrants, draw: draw)) }
  expect counts.size == 6
  expect counts.all((_, count) => 160 <= count <= 240)
}

// These orders were worked out with another SHA-256, and must not change between releases.
test "the draw depends on the number and the event" {
  entrants = ["Ann", "Bo", "Cy", "Di"].map(name => entrant(name, 3000))
  expect ranked_names(entrants, "50 Free", draw: 1) == "Ann Cy Di Bo"
  expect ranked_names(entrants, "50 Free", draw: 2) == "Cy Di Bo Ann"
  expect ranked_names(entrants, "50 Back", draw: 1) == "Bo Ann Cy Di"
}
