// Compares the program with a slow model, which follows the spec's words a step at a time and
// calls none of the program's code.
import codec
import random
import sha256
import server/scenarios { write_file }
import ./heats
import ./main { run_rows, with_tool }
import ./meet
import ./rows { Problem }
import ./rules { Rules }
import ./schedule
import ./sheet

// Swimmers are named by their rank, and 0 is the fastest.
fn model_heats(swimmers: Int, rules: Rules) -> List<List<Int>> {
  var model = List<List<Int>>()
  while model.size * rules.lanes < swimmers { model.push([]) }
  first_circled = max(model.size - rules.circle_heats, 0)

  var next = 0
  for _ in 0..rules.lanes {
    for at in reverse first_circled..model.size {
      if next < swimmers {
        model[at].push(next)
        next += 1
      }
    }
  }

  for at in reverse 0..first_circled {
    while model[at].size < rules.lanes and next < swimmers {
      model[at].push(next)
      next += 1
    }
  }

  var minimum = rules.min_heat
  while minimum * model.size > swimmers { minimum -= 1 }
  for at in 0..model.size {
    while model[at].size < minimum {
      slowest = model[at + 1..].flat_map(heat => heat).max() else panic("the minimum is possible")
      for edit heat in model { heat.retain(swimmer => swimmer != slowest) }
      model[at].push(slowest)
    }
  }

  model.map(heat => heat.sorted())
}

// Nearest the center first. Of two that are as near, an even pool takes the lower lane first, and
// an odd pool the higher.
fn model_lanes(count: Int) -> List<Int> {
  List
    .filled_by(count, at => at + 1)
    .sorted_by(lane => ((2 * lane - count - 1).abs(), if count % 2 == 0 { lane } else { -lane }))
}

test "every small event is divided as the model says" {
  for lanes in 1..=10 {
    for circle_heats in 0..=4 {
      for min_heat in 1..=lanes {
        rules = Rules { lanes, circle_heats, min_heat }
        for swimmers in 0..=6 * lanes {
          expect heats.divide(List.filled_by(swimmers, rank => rank), rules)
            == model_heats(swimmers, rules)
        }
      }
    }
  }
}

// Both tables are in sheet order. They're short, so that events are large and ties are common.
table Race | title: Str {
  free     | "9 women's 11-12 free"
  fly      | "10 fly"
}

table Pace | text: Str {
  quick    | "9.99"
  fast     | "59.99"
  steady   | "1:00.00"
  slow     | "10:00.00"
  untimed  | "NT"
}

// Ways to write a name, a team or an event, none of which may change the seeding.
type Spelling =
  | plain
  | capitals
  | spaced
  | hidden_char
  | curly_apostrophe
  | acute_accent
  | backtick
  | okina
  | prime
  | en_dash

// Returns what the sheet should show for `word`, which is in small letters.
fn Spelling.shown(self, word: Str) -> Text {
  match self {
    :plain | :spaced => word
    :capitals => word.upper_ascii()
    :hidden_char => "{word[..1]}\u{200b}{word[1..]}"
    :curly_apostrophe => word.replace("'", "’")
    :acute_accent => word.replace("'", "\u{b4}")
    :backtick => word.replace("'", "`")
    :okina => word.replace("'", "\u{2bb}")
    :prime => word.replace("'", "\u{2032}")
    :en_dash => word.replace("-", "–")
  }
}

fn Spelling.typed(self, word: Str) -> Text {
  if self is :spaced { " {word.replace(" ", " \u{a0}")} " } else { @shown(word) }
}

data Swimmer {
  race: Race,
  name: Text,
  team: Text,
  pace: Pace,
  race_spelling: Spelling,
  name_spelling: Spelling,
  team_spelling: Spelling,
}

// Returns the words of each line that an event should have below its title and settings.
fn model_event(race: Race, swimmers: [Swimmer], rules: Rules, draw: Int) -> List<Text> {
  var ranked = swimmers
    .filter(swimmer => swimmer.race == race)
    .sorted_by(
      swimmer => (
        Int(swimmer.pace),
        codec.hex(sha256.sha256("{draw}\n{race.title}\n{swimmer.name}\n{swimmer.team}")),
      )
    )
  if ranked.is_empty() { return ["No entries."] }

  var alternates = List<Swimmer>()
  while rules.limit is some(limit) and ranked.size > limit {
    alternates.insert(0, ranked.remove(ranked.size - 1))
  }

  var model = model_heats(ranked.size, rules), lines = List<Text>()
  if rules.order is :fastest_first { model.reverse() }
  if model.any(heat => heat.size < rules.min_heat) { lines.push("Note") }
  if alternates.first()?.pace == ranked.last()?.pace { lines.push(tie_note) }
  lines.push("Heat Lane Name Team Time")
  for at, heat in model {
    for lane in 1..=rules.lanes {
      place = model_lanes(rules.lanes).find(lane) else panic("every lane is in the order")
      rank = heat.get(place) else continue
      lines.push("{at + 1} {lane} {ranked[rank].shown()}")
    }
  }

  for at, swimmer in alternates { lines.push("Alt {at + 1} {swimmer.shown()}") }
  lines
}

const tie_note = "Note: the draw decided who made the limit."

fn Swimmer.shown(self) -> Text {
  "{@name_spelling.shown(@name)} {@team_spelling.shown(@team)} {@pace.text}"
}

// Returns the words of each line that the sheet should have below its heading.
fn model_sheet(swimmers: [Swimmer], rules: Rules, draw: Int) -> List<Text> {
  var lines = List<Text>()
  for race in Race.all {
    entered = swimmers.filter(swimmer => swimmer.race == race)
    if entered.is_empty() { continue }

    lines.push(entered.map(swimmer => swimmer.race_spelling.shown(race.title)).sorted()[0])
    lines += model_event(race, swimmers, rules, draw)
  }

  lines
}

fn entries_file(swimmers: [Swimmer]) -> Text {
  rows = swimmers.map(swimmer => {
    race = swimmer.race_spelling.typed(swimmer.race.title)
    name = swimmer.name_spelling.typed(swimmer.name)
    "{race},{name},{swimmer.team_spelling.typed(swimmer.team)},{swimmer.pace.text}"
  })

  "event,name,team,time\n{rows.join("\n")}"
}

fn real_sheet(swimmers: [Swimmer], rules: Rules, draw: Int) -> Text {
  events = meet.read(entries_file(swimmers), :as_entered(rules)).events
  sheet.format(meet.seed(events, draw), rules, draw)
}

fn without_layout(text: Str) -> List<Text> {
  text.lines()[2..]
    .filter(line => not line.is_empty() and not line.starts_with("="))
    .map(line => if line.starts_with("Note: a minimum") {
      "Note"
    } else {
      line.words().list().join(" ")
    })
}

fn random_swimmers(count: Size, edit rng: random.Rng) -> List<Swimmer> {
  List.filled_by(count, at => Swimmer {
    race: Race.all[rng.below(Race.all.size)],
    name: "o'neil-lee {at / 2}",  // Each has a namesake on the other team.
    team: if at % 2 == 0 { "eels" } else { "st mary's sea-otters" },
    pace: Pace.all[rng.below(Pace.all.size)],
    race_spelling: Spelling.all[rng.below(Spelling.all.size)],
    name_spelling: Spelling.all[rng.below(Spelling.all.size)],
    team_spelling: Spelling.all[rng.below(Spelling.all.size)],
  })
}

type Entered = Int where 1 <= it <= 80
type Small = Int where 1 <= it <= 10

test "the sheet is the model's, whatever the order and spelling of the entries" (
  count: Entered,
  lanes: Small,
  circle: Small,
  minimum: Small,
  draw: Int,
  seed: Int,
) {
  var rng = random.new(seed)
  var swimmers = random_swimmers(count, edit rng)
  rules = Rules { lanes, circle_heats: circle - 1, min_heat: min(minimum, lanes) }

  printed = real_sheet(swimmers, rules, draw)
  expect without_layout(printed) == model_sheet(swimmers, rules, draw)

  rng.shuffle(edit swimmers)
  expect real_sheet(swimmers, rules, draw) == printed
}

// A row of the events file, and the rules that it should give.
data ListedRace { race: Race, title: Text, row: Text, rules: Rules }

// Leaves about half of the cells blank. The minimum is only blank if the usual one fits the lanes.
fn random_listing(race: Race, usual: Rules, edit rng: random.Rng) -> ListedRace {
  var rules = usual
  var cells: List<Text> = ["", "", "", "", ""]
  if rng.below(2) == 0 {
    rules.lanes = 1 + rng.below(10)
    cells[0] = "{rules.lanes}"
  }

  if rng.below(2) == 0 {
    rules.circle_heats = rng.below(5)
    cells[1] = "{rules.circle_heats}"
  }

  if rng.below(2) == 0 or rules.min_heat > rules.lanes {
    rules.min_heat = 1 + rng.below(rules.lanes)
    cells[2] = "{rules.min_heat}"
  }

  cells[3] = ["", "Slowest First", "fastest first", "FASTEST FIRST"][rng.below(4)]
  if cells[3].lower_ascii() == "fastest first" { rules.order = :fastest_first }
  if rng.below(2) == 0 {
    limit = 1 + rng.below(30)
    rules.limit = limit
    cells[4] = "{limit}"
  }

  spelling = Spelling.all[rng.below(Spelling.all.size)]
  row = "{spelling.typed(race.title)},{cells.join(",")}"
  ListedRace { race, title: spelling.shown(race.title), row, rules }
}

fn model_settings(rules: Rules) -> Text {
  var parts: List<Text> = [
    if rules.lanes == 1 { "1 lane" } else { "{rules.lanes} lanes" },
    "{rules.circle_heats} {if rules.circle_heats == 1 { "heat" } else { "heats" }} circle seeded",
    "minimum heat size {rules.min_heat}",
  ]
  if rules.order is :fastest_first { parts.push("fastest first") }
  if rules.limit is some(limit) { parts.push("limit {limit}") }
  parts.join(", ")
}

fn events_file(listed: [ListedRace]) -> Text {
  "event,lanes,circle,min-heat,order,limit\n{listed.map(race => race.row).join("\n")}"
}

fn real_listed_sheet(swimmers: [Swimmer], listed: [ListedRace], usual: Rules, draw: Int) -> Text {
  events =
    meet.read(entries_file(swimmers), meet.read_plan(events_file(listed).bytes, usual)).events
  sheet.format(meet.seed(events, draw), usual, draw, shows_settings: true)
}

test "each listed event is the model's, whatever the other events and the order of either file" (
  count: Entered,
  lanes: Small,
  circle: Small,
  minimum: Small,
  draw: Int,
  seed: Int,
) {
  var rng = random.new(seed)
  var swimmers = random_swimmers(count, edit rng)
  usual = Rules { lanes, circle_heats: circle - 1, min_heat: min(minimum, lanes) }
  listed = Race.all.map(race => random_listing(race, usual, edit rng))

  // The model sees one event at a time. Each is tried first, last and alone.
  for chosen in [listed, listed.reversed(), listed[..1].list(), listed[1..].list()] {
    rng.shuffle(edit swimmers)
    entered = swimmers.filter(swimmer => chosen.any(listing => listing.race == swimmer.race))
    if entered.is_empty() { continue }

    expected = chosen.flat_map(listing => {
      [listing.title, model_settings(listing.rules)].list()
        + model_event(listing.race, swimmers, listing.rules, draw)
    })

    expect without_layout(real_listed_sheet(entered, chosen, usual, draw)) == expected
  }
}

// The position of the line that should be kept for this swimmer.
fn model_kept(swimmer: Swimmer, all: [Swimmer]) -> Int {
  own = List.filled_by(all.size, at => at).filter(at => {
    all[at].race == swimmer.race and all[at].name == swimmer.name and all[at].team == swimmer.team
  })

  own.sorted_by(
    at => (
      Int(all[at].pace),
      all[at].name_spelling.shown(swimmer.name),
      all[at].team_spelling.shown(swimmer.team),
      all[at].race_spelling.shown(swimmer.race.title),
    )
  )[0]
}

// Returns the lines that are kept, and the number, name and kept line of each of the others.
fn model_keep_fastest(all: [Swimmer]) -> (List<Swimmer>, List<(Int, Text, Int)>) {
  var kept = List<Swimmer>(), left_out = List<(Int, Text, Int)>()
  for at, swimmer in all {
    best = model_kept(swimmer, all)
    if best == at {
      kept.push(swimmer)
    } else {
      left_out.push((at + 2, swimmer.name_spelling.shown(swimmer.name), best + 2))
    }
  }

  (kept, left_out)
}

fn reports(read: meet.Meet) -> List<(Int, Text, Int)> {
  read.left_out.map(gone => (gone.entry.line, gone.entry.entrant.name, gone.kept_line))
}

test "keeping the fastest gives the sheet of the model's kept lines, in any order" (
  lanes: Small,
  sendings: Small,
  draw: Int,
  seed: Int,
) {
  // Each sending has the same names, with times, events and spellings of its own.
  var rng = random.new(seed), swimmers = List<Swimmer>()
  for _ in 0..sendings { swimmers += random_swimmers(1 + rng.below(12), edit rng) }

  usual = Rules { lanes, circle_heats: 3, min_heat: min(3, lanes) }
  listed = Race.all.map(race => random_listing(race, usual, edit rng))
  plan = meet.read_plan(events_file(listed).bytes, usual)

  // Both orders have to give the sheet of these lines.
  kept = model_keep_fastest(swimmers).0
  for _ in 0..2 {
    file = entries_file(swimmers)
    left_out = model_keep_fastest(swimmers).1

    alone = meet.read(file, :as_entered(usual), keep_fastest: true)
    printed = sheet.format(meet.seed(alone.events, draw), usual, draw)
    expect without_layout(printed) == model_sheet(kept, usual, draw)
    expect printed == real_sheet(kept, usual, draw)
    expect reports(alone) == left_out

    whole = meet.read(file, plan, keep_fastest: true)
    expect sheet.format(meet.seed(whole.events, draw), usual, draw, shows_settings: true)
      == real_listed_sheet(kept, listed, usual, draw)
    expect reports(whole) == left_out

    rng.shuffle(edit swimmers)
  }
}

// Titles for the columns that the sheet doesn't use, and what a message should add to their number.
table Extra | title: Str     | named: Str  | is_notes: Bool {
  club      | "club"         | " (club)"   | false
  course    | " Course "     | " (Course)" | false
  note      | "note"         | " (note)"   | false
  untitled  | ""             | ""          | false
  hidden    | "\u{200b}"     | ""          | false
  notes     | "notes"        | ""          | true
  shouted   | " NO\u{ad}TES" | ""          | true
}

// A line of the entries, with the plain spelling of its cell in each extra column.
data WideLine { swimmer: Swimmer, cells: List<Text> }

// Most cells are the swimmer's usual one for the event, so that many files are accepted.
fn random_wide_line(take swimmer: Swimmer, extras: [Extra], edit rng: random.Rng) -> WideLine {
  words: List<Text> = ["", "o'neil-lee", "oneil-lee", "st mary's"]
  usual = Int(swimmer.race) + swimmer.team.size
  var cells = List<Text>()
  for at, extra in extras {
    is_odd = extra.is_notes or rng.below(12) == 0
    cells.push(words[if is_odd { rng.below(4) } else { (usual + at) % 4 }])
  }

  WideLine { swimmer, cells }
}

// Each extra column comes just before one of the usual four, or after them all.
fn wide_file(lines: [WideLine], extras: [Extra], edit rng: random.Rng) -> Text {
  var rows = entries_file(lines.map(line => line.swimmer))
    .lines()
    .map(row => { row.split(',').map(cell => copy cell) })

  for at, extra in extras {
    rows[0].insert(2 * at, extra.title)
    for number, line in lines {
      (word, spelling) = (line.cells[at], Spelling.all[rng.below(Spelling.all.size)])
      blank = ["", " ", "\u{200b}"][rng.below(3)]
      rows[number + 1].insert(2 * at, if word.is_empty() { blank } else { spelling.typed(word) })
    }
  }

  rows.map(row => row.join(",")).join("\n")
}

fn model_disagreements(lines: [WideLine], extras: [Extra]) -> List<Problem> {
  var problems = List<Problem>()
  for at, line in lines {
    own = line.swimmer
    first = lines.find_where(other => {
      (other.swimmer.race, other.swimmer.name, other.swimmer.team) == (own.race, own.name, own.team)
    }) else panic("the line itself is the swimmer's")

    for column, extra in extras {
      if extra.is_notes or line.cells[column] == lines[first].cells[column] { continue }

      (name, race) = (own.name_spelling.shown(own.name), own.race_spelling.shown(own.race.title))
      repeat = "{name} is already entered in {race}, on line {first + 2}"
      message = "{repeat}, but column {2 * column + 1}{extra.named} differs"
      problems.push(Problem { line: at + 2, message })
      break
    }
  }

  problems
}

test "a line is left out just when it agrees in every column but the time and the notes" (
  sendings: Small,
  seed: Int,
) {
  var rng = random.new(seed), lines = List<WideLine>()
  extras = List.filled_by(1 + rng.below(5), _ => Extra.all[rng.below(Extra.all.size)])
  for _ in 0..sendings {
    for swimmer in random_swimmers(1 + rng.below(4), edit rng) {
      lines.push(random_wide_line(swimmer, extras, edit rng))
    }
  }

  file = wide_file(lines, extras, edit rng)
  usual = Rules { lanes: 4, circle_heats: 3, min_heat: 1 }
  listed = Race.all.map(race => schedule.Listing { title: race.title, rules: usual })
  problems = model_disagreements(lines, extras)
  if problems.is_empty() {
    left_out = model_keep_fastest(lines.map(line => line.swimmer)).1
    expect reports(meet.read(file, :as_entered(usual), keep_fastest: true)) == left_out
    expect reports(meet.read(file, :listed(listed), keep_fastest: true)) == left_out
  } else {
    bad = meet.BadEntries { problems }
    expect meet.read(file, :as_entered(usual), keep_fastest: true) fails bad
    expect meet.read(file, :listed(listed), keep_fastest: true) fails bad
  }
}

// A name or a team as it's typed, as it's compared, and without its accents.
data Word { typed: Text, key: Text, bare: Text }

fn word(typed: Str, key: Str, bare: Str) -> Word { Word { typed, key, bare } }

const drawn_names: List<Word> = [
  word("Zoe Sorensen", "zoe sorensen", "zoe sorensen"),
  word("Zoë Sorensen", "zoë sorensen", "zoe sorensen"),
  word("ZOE\u{308} SORENSEN", "zoë sorensen", "zoe sorensen"),
  word("Zo\u{200b}é Sørensen", "zoé sørensen", "zoe sorensen"),
  word("Zoey Sorensen", "zoey sorensen", "zoey sorensen"),
  word("Nguyễn O’Neil", "nguyễn o'neil", "nguyen o'neil"),
  word("nguyen o'neil", "nguyen o'neil", "nguyen o'neil"),
]

const drawn_teams: List<Word> = [
  word("", "", ""),
  word("\u{200b}", "", ""),
  word("Malmo", "malmo", "malmo"),
  word("MALMÖ", "malmö", "malmo"),
  word("Otters", "otters", "otters"),
]

// Accents count in an event's title, so these are two events.
const drawn_events: List<Text> = ["Elite", "Élite"]

data DrawnLine { number: Int, event: Text, name: Word, team: Word, seconds: Int }

fn DrawnLine.row(self) -> Text { "{@event},{@name.typed},{@team.typed},{@seconds}.00" }

// No two have the same time.
fn random_lines(edit rng: random.Rng) -> List<DrawnLine> {
  var times = List.filled_by(1 + rng.below(14), at => 30 + at)
  rng.shuffle(edit times)
  List.filled_by(times.size, at => DrawnLine {
    number: at + 2,
    event: drawn_events[rng.below(drawn_events.size)],
    name: drawn_names[rng.below(drawn_names.size)],
    team: drawn_teams[rng.below(drawn_teams.size)],
    seconds: times[at],
  })
}

// What standard error should have, found by comparing every line with every other.
fn model_messages(lines: [DrawnLine]) -> Text {
  var messages = "", kept = List<DrawnLine>(), warnings = ""
  for line in lines {
    own = lines.filter(other => {
      (other.event, other.name.key, other.team.key) == (line.event, line.name.key, line.team.key)
    })

    best = own.sorted_by(other => other.seconds)[0].number
    if best != line.number {
      messages += "heats: line {line.number}: left out {line.name.typed}, since line {best} is kept\n"
      continue
    }

    alike = kept
      .filter(other => other.event == line.event and other.name.bare == line.name.bare)
      .filter(
        other => other.team.bare == line.team.bare or other.team.key == "" or line.team.key == ""
      )
    if alike.first() is some(earliest) {
      warnings += "heats: line {line.number}: {line.name.typed} may be the swimmer on line {earliest.number}\n"
    }

    kept.push(line)
  }

  messages + warnings
}

test "each kept line that looks like an earlier one gets one warning, and no other does"
    with scenarios {
  with_tool(() => {
    var rng = random.new(2027)
    write_file("events.csv", "event,limit\nElite,2\nÉlite,\n")
    for _ in 0..100 {
      lines = random_lines(edit rng)
      rows = ["event,name,team,time"] + lines.map(line => line.row())
      expected = model_messages(lines)
      events = ["", "--events events.csv"][rng.below(2)]
      ran = run_rows(rows, "--keep-fastest {events}")
      expect (ran.exit_code, ran.stderr) == (0, expected)
      if not expected.contains("left out") { expect run_rows(rows, events) == ran }
    }
  })
}
