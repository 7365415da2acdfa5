// Lays out the heat sheet as plain text.
import unicode
import ./ranking { Entrant }
import ./rules { Rules }
import ./seeding { Event, Heat, SeededEvent, Start }
import ./times

// With `shows_settings`, each event has a line that gives its own.
pub fn format(
  events: [SeededEvent],
  rules: Rules,
  draw: Int,
  shows_settings: Bool = false,
) -> Text {
  claim result
    == heading(rules, draw).bytes
      + events.flat_map(event => format_event(event, shows_settings).bytes)

  var sheet = heading(rules, draw)
  for event in events { sheet += format_event(event, shows_settings) }
  sheet
}

// The heading gives the settings, so that anyone with the same files can make the same sheet.
fn heading(rules: Rules, draw: Int) -> Text { "HEAT SHEET\n{describe_rules(rules)}, draw {draw}\n" }

fn describe_rules(rules: Rules) -> Text {
  lanes = rules.lanes.with_noun("lane", "lanes")
  circle = rules.circle_heats.with_noun("heat", "heats")
  "{lanes}, {circle} circle seeded, minimum heat size {rules.min_heat}"
}

const no_entries = "No entries.\n"
const tie_note = "Note: the draw decided who made the limit.\n"

fn format_event(event: SeededEvent, shows_settings: Bool) -> Text {
  // An event is under its own title and settings, with just the notes that apply to it.
  spec top = underlined(event.title).bytes + if shows_settings { settings(event).bytes } else { [] }
  spec notes = (if event.misses_minimum { minimum_note(event).bytes } else { [] })
    + if event.has_tie_at_limit { tie_note.bytes } else { [] }
  claim if event.heats.is_empty() {
    result == top + no_entries.bytes
  } else {
    result == top + notes + format_rows(table_rows(event)).bytes
  }

  var text = underlined(event.title)
  if shows_settings { text += settings(event) }
  if event.heats.is_empty() { return text + no_entries }
  if event.misses_minimum { text += minimum_note(event) }
  if event.has_tie_at_limit { text += tie_note }
  text + format_rows(table_rows(event))
}

fn underlined(title: Str) -> Text {
  claim result.starts_with("\n{title}\n")

  "\n{title}\n{"=".repeat(unicode.display_width(title))}\n"
}

fn settings(event: SeededEvent) -> Text {
  var line = describe_rules(event.rules)
  if event.rules.order is :fastest_first { line += ", fastest first" }
  if event.rules.limit is some(limit) { line += ", limit {limit}" }
  line + "\n"
}

fn minimum_note(event: SeededEvent) -> Text { "Note: {describe_shortfall(event)}.\n" }

// Says why an event misses the minimum heat size.
pub fn describe_shortfall(event: SeededEvent) -> Text {
  entrants = event.heats.sum(heat => heat.starts.size).with_noun("entrant", "entrants")
  heats = event.heats.size.with_noun("heat", "heats")
  "a minimum heat size of {event.rules.min_heat} is impossible with {entrants} in {heats}"
}

// A swimmer's place on the sheet. Heats are numbered from 1.
spec data Slot { heat: Int, lane: Int, entrant: Entrant }

// Every start of the heats, in the order that they swim.
spec fn lineup(heats: [Heat]) -> [Slot] {
  last = heats.last() else return []
  lineup(heats[..heats.size - 1]) + slots(heats.size, last.starts)
}

spec fn slots(heat: Int, starts: [Start]) -> [Slot] {
  starts.map(start => Slot { heat, lane: start.lane, entrant: start.entrant })
}

spec fn shows(row: [Text], slot: Slot) -> Bool {
  row.size == 5
    and row[0] == signed_decimal(slot.heat)
    and row[1] == signed_decimal(slot.lane)
    and row[2] == slot.entrant.name
    and row[3] == slot.entrant.team
    and row[4] == times.format(slot.entrant.time)
}

// True if, blank rows aside, there's one row for each slot, in order, and no others.
spec fn show_exactly(rows: [List<Text>], wanted: [Slot]) -> Bool {
  filled = rows.filter(row => row.size > 0)
  filled.size == wanted.size and every at, slot in wanted { shows(filled[at], slot) }
}

spec fn shows_alternate(row: [Text], place: Int, entrant: Entrant) -> Bool {
  row.size == 5
    and row[0] == "Alt ".bytes + signed_decimal(place)
    and row[1] == ""
    and row[2] == entrant.name
    and row[3] == entrant.team
    and row[4] == times.format(entrant.time)
}

// True if the table has the heats' rows, and then, if there are alternates, a blank row and one for
// each of them.
spec fn show_event(rows: [List<Text>], event: SeededEvent) -> Bool {
  if event.alternates.is_empty() { return show_exactly(rows, lineup(event.heats)) }

  gap = rows.size - event.alternates.size - 1
  gap >= 0
    and show_exactly(rows[..gap], lineup(event.heats))
    and rows[gap].is_empty()
    and every at, entrant in event.alternates {
      shows_alternate(rows[gap + 1 + at], at + 1, entrant)
    }
}

fn table_rows(event: SeededEvent) -> List<List<Text>> {
  claim show_event(result, event)

  var rows = swimmer_rows(event.heats)
  if not event.alternates.is_empty() { rows.push([]) }
  for at, entrant in event.alternates { rows.push(row_for("Alt {at + 1}", "", entrant)) }
  rows
}

fn row_for(take heat: Text, take lane: Text, entrant: Entrant) -> List<Text> {
  [heat, lane, entrant.name, entrant.team, times.format(entrant.time)]
}

// Every row has its heat, so that a search for a swimmer's name finds both heat and lane.
fn swimmer_rows(heats: [Heat]) -> List<List<Text>> {
  claim show_exactly(result, lineup(heats))

  var rows = List<List<Text>>()
  for at, heat in heats {
    invariant show_exactly(rows, lineup(heats[..at]))

    if at > 0 { rows.push([]) }
    for done, start in heat.starts {
      invariant show_exactly(rows, lineup(heats[..at]) + slots(at + 1, heat.starts[..done]))

      rows.push(row_for("{at + 1}", "{start.lane}", start.entrant))
    }
  }

  rows
}

const column_titles: List<Text> = ["Heat", "Lane", "Name", "Team", "Time"]
const alignments: List<unicode.Align> = [:right, :right, :left, :left, :right]

fn format_rows(take rows: List<List<Text>>) -> Text {
  claim result == unicode.format_table([column_titles] + old rows, alignments)

  rows.insert(0, column_titles)
  unicode.format_table(rows, alignments)
}

// Each of an event's entrants has exactly one row, in a heat or as an alternate, and nobody else
// has any.
pub proof fn everyone_has_one_row(event: Event, draw: Int, entrant: Entrant) {
  require ranking.are_different_swimmers(event.entrants)

  spec seeded = seeding.seed(event, draw)
  claim show_event(table_rows(seeded), seeded)
  claim lineup(seeded.heats).count(slot => slot.entrant == entrant)
      + seeded.alternates.count_of(entrant)
    == if event.entrants.has(entrant) { 1 } else { 0 }

  lineup_has_every_start(seeded.heats, entrant)
  prove event.entrants.count_of(entrant) <= 1
}

proof fn lineup_has_every_start(heats: [Heat], entrant: Entrant) {
  claim lineup(heats).count(slot => slot.entrant == entrant)
    == heats.sum(heat => heat.times_entered(entrant))
}
