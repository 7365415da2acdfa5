const usual = Rules { lanes: 8, circle_heats: 3, min_heat: 3 }

fn file_of(rows: [Str]) -> Text { "event,name,team,time\n{rows.join("\n")}" }

fn describe(rows: [Str]) -> List<Text> {
  read(file_of(rows), :as_entered(usual)).events.map(event => {
    "{event.title}: {event.entrants.map(entrant => entrant.name).join(" ")}"
  })
}

test "entries are gathered by event, and events are in the order of their numbers" {
  expect describe(["10 Fly,Ann,A,NT", "9 Free,Ann,A,NT", "10 Fly,Bo,A,NT"])
    == ["9 Free: Ann", "10 Fly: Ann Bo"]
}

test "an event that's spelled two ways has one title, whichever comes first" {
  expect describe(["50 free,Ann,A,NT", "50  Free,Bo,A,NT"]) == ["50 Free: Ann Bo"]
  expect describe(["50  Free,Bo,A,NT", "50 free,Ann,A,NT"]) == ["50 Free: Bo Ann"]
}

test "namesakes on different teams are different swimmers" {
  expect describe(["50 Free,Ann,A,NT", "50 Free,Ann,B,NT"]) == ["50 Free: Ann Ann"]
}

test "a swimmer who is entered twice is reported along with the other problems" {
  file = file_of(["50 Free,Ann Lee,A,NT", "50 free,ANN  LEE,a,28.50", "50 Free,,A,NT"])
  expect read(file, :as_entered(usual)) fails BadEntries {
    problems: [
      Problem { line: 3, message: "ANN LEE is already entered in 50 free, on line 2" },
      Problem { line: 4, message: "the name is blank" },
    ],
  }
}

test "invisible characters don't make another event, or hide a repeated entry" {
  expect describe(["50 Free,Ann,A,NT", "50 Fr\u{ad}ee,Bo,A,NT"]) == ["50 Free: Ann Bo"]

  repeat = each("50 \u{200b}Free,Ann,A,NT", "50 Free,A\u{200b}nn,A,NT", "50 Free,Ann,A\u{2060},NT")
  expect read(file_of(["50 Free,Ann,A,NT", repeat]), :as_entered(usual)) fails BadEntries { .. }
}

test "titles that differ by a space or a zero are different events, in one order" {
  rows = ["1 50 Free,Ann,A,NT", "150 Free,Ann,A,NT", "01 50 Free,Ann,A,NT"]
  expect describe(each(rows.list(), rows.reversed()))
    == ["01 50 Free: Ann", "1 50 Free: Ann", "150 Free: Ann"]
}

test "events are in the same order whichever apostrophe or dash was typed" {
  (plain, other) = each(("'", "’"), ("'", "`"), ("'", "´"), ("-", "–"))

  // Each pair is in order. Those that differ only by a zero are then ordered as they're spelled.
  titles = each(["a# 9", "a# 10"], ["a#z", "ab"], ["a# 01", "a# 1"], ["A# 1", "a# 01"])
  first = titles[0].replace("#", each(plain, other))
  second = titles[1].replace("#", each(plain, other))
  expect describe(["{second},Bo,A,NT", "{first},Ann,A,NT"]) == ["{first}: Ann", "{second}: Bo"]
}

const listed: List<Listing> = [
  Listing { title: "Women's 50 free", rules: Rules { ..usual, lanes: 6 } },
  Listing { title: "9 Back", rules: usual },
  Listing { title: "1 Fly", rules: Rules { ..usual, circle_heats: 1 } },
]

test "listed events keep their order, spelling and rules, even if nobody entered" {
  rows = ["1 FLY,Ann,A,NT", "WOMEN’S 50 Free,Bo,A,NT", "1 Fly,Cy,A,NT"]
  events = read(file_of(rows), :listed(listed)).events
  expect events.map(event => Listing { title: event.title, rules: event.rules }) == listed
  expect events.map(event => event.entrants.map(entrant => entrant.name).join(" "))
    == ["Bo", "", "Ann Cy"]
}

test "each entry for an unlisted event is reported along with the other problems" {
  rows = ["1 Fyl,Ann,A,NT", "1 Fly,Bo,A,NT", "1 Fly,,A,NT", "1 Fly,Bo,A,NT", "1 fyl,Cy,A,NT"]
  expect read(file_of(rows), :listed(listed)) fails BadEntries {
    problems: [
      Problem { line: 2, message: "\"1 Fyl\" isn't in the events file" },
      Problem { line: 4, message: "the name is blank" },
      Problem { line: 5, message: "Bo is already entered in 1 Fly, on line 3" },
      Problem { line: 6, message: "\"1 fyl\" isn't in the events file" },
    ],
  }
}

test "a file with no entries is refused, though events are listed" {
  expect read(file_of([]), :listed(listed)) fails BadEntries {
    problems: [Problem { line: 1, message: "there are no entries after the header" }],
  }
}

test "an entry that's left out has no say in its event's title" {
  file = file_of(["50 FREE,Ann,A,NT", "50 free,Ann,A,28.50"])
  expect read(file, :as_entered(usual), keep_fastest: true).events.map(event => event.title)
    == ["50 free"]
}

test "when the fastest are kept, every other problem is reported, but no repeat" {
  rows = ["1 Fyl,Ann,A,NT", "1 Fyl,Ann,A,30.00", "1 Fly,Bo,A,NT", "1 Fly,Bo,A,NT", "1 Fly,,A,NT"]
  blank_name = Problem { line: 6, message: "the name is blank" }
  expect read(file_of(rows), :as_entered(usual), keep_fastest: true) fails BadEntries {
    problems: [blank_name],
  }

  expect read(file_of(rows), :listed(listed), keep_fastest: true) fails BadEntries {
    problems: [
      Problem { line: 2, message: "\"1 Fyl\" isn't in the events file" },
      Problem { line: 3, message: "\"1 Fyl\" isn't in the events file" },
      blank_name,
    ],
  }
}
