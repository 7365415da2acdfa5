fn start(lane: Int, name: Str, team: Str, time: times.Time?) -> Start {
  Start { lane, entrant: Entrant { name, team, time } }
}

test "columns line up across an event's heats, and a missed minimum is noted" {
  rules = Rules { lanes: 2, circle_heats: 1, min_heat: 2 }
  event = SeededEvent {
    title: "1 Girls 100 Free",
    rules,
    heats: [
      Heat { starts: [start(1, "Zoë Müller", "", none)] },
      Heat { starts: [start(1, "Ann", "Otters", 5950), start(2, "李娜", "Eels", 6245)] },
    ],
    misses_minimum: true,
  }

  expect format([event], rules, draw: 2027) == """
    HEAT SHEET
    2 lanes, 1 heat circle seeded, minimum heat size 2, draw 2027

    1 Girls 100 Free
    ================
    Note: a minimum heat size of 2 is impossible with 3 entrants in 2 heats.
    Heat  Lane  Name        Team       Time
       1     1  Zoë Müller               NT

       2     1  Ann         Otters    59.50
       2     2  李娜        Eels    1:02.45

    """
}
