// Compares the program with a slow model, which follows the spec's words a step at a time and
// calls none of the program's code.
import codec
import random
import sha256
import ./heats { Rules }
import ./meet
import ./sheet

// Swimmers are named by their rank, and 0 is the fastest.
fn model_heats(swimmers: Int, rules: Rules) -> List<List<Int>> {
  var model = List<List<Int>>()
  while model.size * rules.lanes < swimmers { model.push([]) }
  first_circled = max(model.size - rules.circle_heats, 0)

  var next = 0
  for _ in 0..rules.lanes {
    for at in reverse first_circled..model.size {
      if next < swimmers {
        model[at].push(next)
        next += 1
      }
    }
  }

  for at in reverse 0..first_circled {
    while model[at].size < rules.lanes and next < swimmers {
      model[at].push(next)
      next += 1
    }
  }

  var minimum = rules.min_heat
  while minimum * model.size > swimmers { minimum -= 1 }
  for at in 0..model.size {
    while model[at].size < minimum {
      slowest = model[at + 1..].flat_map(heat => heat).max() else panic("the minimum is possible")
      for edit heat in model { heat.retain(swimmer => swimmer != slowest) }
      model[at].push(slowest)
    }
  }

  model.map(heat => heat.sorted())
}

// Nearest the center first. Of two that are as near, an even pool takes the lower lane first, and
// an odd pool the higher.
fn model_lanes(count: Int) -> List<Int> {
  List
    .filled_by(count, at => at + 1)
    .sorted_by(lane => ((2 * lane - count - 1).abs(), if count % 2 == 0 { lane } else { -lane }))
}

test "every small event is divided as the model says" {
  for lanes in 1..=10 {
    for circle_heats in 0..=4 {
      for min_heat in 1..=lanes {
        rules = Rules { lanes, circle_heats, min_heat }
        for swimmers in 0..=6 * lanes {
          expect heats.divide(List.filled_by(swimmers, rank => rank), rules)
            == model_heats(swimmers, rules)
        }
      }
    }
  }
}

// Both tables are in sheet order. They're short, so that events are large and ties are common.
table Race | title: Str {
  free     | "9 women's 11-12 free"
  fly      | "10 fly"
}

table Pace | text: Str {
  quick    | "9.99"
  fast     | "59.99"
  steady   | "1:00.00"
  slow     | "10:00.00"
  untimed  | "NT"
}

// Ways to write a name, a team or an event, none of which may change the seeding.
type Spelling = plain | capitals | spaced | hidden_char | curly_apostrophe | en_dash

// Returns what the sheet should show for `word`, which is in small letters.
fn Spelling.shown(self, word: Str) -> Text {
  match self {
    :plain | :spaced => word
    :capitals => word.upper_ascii()
    :hidden_char => "{word[..1]}\u{200b}{word[1..]}"
    :curly_apostrophe => word.replace("'", "’")
    :en_dash => word.replace("-", "–")
  }
}

fn Spelling.typed(self, word: Str) -> Text {
  if self is :spaced { " {word.replace(" ", " \u{a0}")} " } else { @shown(word) }
}

data Swimmer {
  race: Race,
  name: Text,
  team: Text,
  pace: Pace,
  race_spelling: Spelling,
  name_spelling: Spelling,
  team_spelling: Spelling,
}

// Returns the words of each line that the sheet should have below its heading.
fn model_sheet(swimmers: [Swimmer], rules: Rules, draw: Int) -> List<Text> {
  var lines = List<Text>()
  for race in Race.all {
    ranked = swimmers
      .filter(swimmer => swimmer.race == race)
      .sorted_by(
        swimmer => (
          Int(swimmer.pace),
          codec.hex(sha256.sha256("{draw}\n{race.title}\n{swimmer.name}\n{swimmer.team}")),
        )
      )
    if ranked.is_empty() { continue }

    model = model_heats(ranked.size, rules)
    lines.push(ranked.map(swimmer => swimmer.race_spelling.shown(race.title)).sorted()[0])
    if model.any(heat => heat.size < rules.min_heat) { lines.push("Note") }
    lines.push("Heat Lane Name Team Time")
    for at, heat in model {
      for lane in 1..=rules.lanes {
        place = model_lanes(rules.lanes).find(lane) else panic("every lane is in the order")
        rank = heat.get(place) else continue
        swimmer = ranked[rank]
        name = swimmer.name_spelling.shown(swimmer.name)
        team = swimmer.team_spelling.shown(swimmer.team)
        lines.push("{at + 1} {lane} {name} {team} {swimmer.pace.text}")
      }
    }
  }

  lines
}

fn real_sheet(swimmers: [Swimmer], rules: Rules, draw: Int) -> Text {
  rows = swimmers.map(swimmer => {
    race = swimmer.race_spelling.typed(swimmer.race.title)
    name = swimmer.name_spelling.typed(swimmer.name)
    "{race},{name},{swimmer.team_spelling.typed(swimmer.team)},{swimmer.pace.text}"
  })

  events = meet.read("event,name,team,time\n{rows.join("\n")}", rules)
  sheet.format(meet.seed(events, draw), rules, draw)
}

fn without_layout(text: Str) -> List<Text> {
  text.lines()[2..]
    .filter(line => not line.is_empty() and not line.starts_with("="))
    .map(line => if line.starts_with("Note: ") { "Note" } else { line.words().list().join(" ") })
}

type Entered = Int where 1 <= it <= 80
type Small = Int where 1 <= it <= 10

test "the sheet is the model's, whatever the order and spelling of the entries" (
  count: Entered,
  lanes: Small,
  circle: Small,
  minimum: Small,
  draw: Int,
  seed: Int,
) {
  var rng = random.new(seed)
  var swimmers = List.filled_by(count, at => Swimmer {
    race: Race.all[rng.below(Race.all.size)],
    name: "o'neil-lee {at / 2}",  // Each has a namesake on the other team.
    team: if at % 2 == 0 { "eels" } else { "st mary's sea-otters" },
    pace: Pace.all[rng.below(Pace.all.size)],
    race_spelling: Spelling.all[rng.below(Spelling.all.size)],
    name_spelling: Spelling.all[rng.below(Spelling.all.size)],
    team_spelling: Spelling.all[rng.below(Spelling.all.size)],
  })

  rules = Rules { lanes, circle_heats: circle - 1, min_heat: min(minimum, lanes) }

  printed = real_sheet(swimmers, rules, draw)
  expect without_layout(printed) == model_sheet(swimmers, rules, draw)

  rng.shuffle(edit swimmers)
  expect real_sheet(swimmers, rules, draw) == printed
}
