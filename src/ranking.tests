fn entrant(name: Str, time: Time? = none) -> Entrant { Entrant { name, team: "", time } }

fn ranked_names(entrants: [Entrant], event: Str = "50 Free", draw: Int = 1) -> Text {
  rank(entrants, event, draw).map(ranked => ranked.name).join(" ")
}

test "the fastest rank first, and no time ranks behind the slowest time" (draw: Int) {
  entrants = [
    entrant("Ann"),
    entrant("Bo", Int.max_value()),
    entrant("Cy", 999),
    entrant("Di", 1000),
  ]
  expect ranked_names(entrants, draw: draw) == "Cy Di Bo Ann"
}

test "a scratch doesn't redraw the others' ties" (draw: Int) {
  entrants = ["Ann", "Bo", "Cy", "Di"].map(name => entrant(name, 3000))
  expect rank(entrants[1..], "50 Free", draw)
    == rank(entrants, "50 Free", draw).filter(ranked => ranked.name != "Ann")
}

test "every order of a three-way tie is drawn about as often" {
  entrants = ["Ann", "Bo", "Cy"].map(name => entrant(name))
  var counts = Map<Text, Int>()
  for draw in 0..1200 { counts.increment(ranked_names(entrants, draw: draw)) }
  expect counts.size == 6
  expect counts.all((_, count) => 160 <= count <= 240)
}

// These orders were worked out with another SHA-256, and must not change between releases.
test "the draw depends on the number and the event" {
  entrants = ["Ann", "Bo", "Cy", "Di"].map(name => entrant(name, 3000))
  expect ranked_names(entrants, "50 Free", draw: 1) == "Ann Cy Di Bo"
  expect ranked_names(entrants, "50 Free", draw: 2) == "Cy Di Bo Ann"
  expect ranked_names(entrants, "50 Back", draw: 1) == "Bo Ann Cy Di"
}
