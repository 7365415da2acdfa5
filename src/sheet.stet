// Lays out the heat sheet as plain text.
import unicode
import ./heats { Rules }
import ./seeding { SeededEvent }
import ./times

// The heading gives the settings, so that anyone with the entries can make the same sheet.
pub fn format(events: [SeededEvent], rules: Rules, draw: Int) -> Text {
  lanes = rules.lanes.with_noun("lane", "lanes")
  circle = rules.circle_heats.with_noun("heat", "heats")
  var sheet = "HEAT SHEET\n"
  sheet += "{lanes}, {circle} circle seeded, minimum heat size {rules.min_heat}, draw {draw}\n"

  for event in events {
    sheet += "\n{event.title}\n{"=".repeat(unicode.display_width(event.title))}\n"
    if event.misses_minimum { sheet += "Note: {describe_shortfall(event, rules)}.\n" }
    sheet += format_heats(event)
  }

  sheet
}

// Says why an event misses the minimum heat size.
pub fn describe_shortfall(event: SeededEvent, rules: Rules) -> Text {
  entrants = event.heats.sum(heat => heat.starts.size).with_noun("entrant", "entrants")
  heats = event.heats.size.with_noun("heat", "heats")
  "a minimum heat size of {rules.min_heat} is impossible with {entrants} in {heats}"
}

// Every row has its heat, so that a search for a swimmer's name finds both heat and lane.
fn format_heats(event: SeededEvent) -> Text {
  var rows: List<List<Text>> = [["Heat", "Lane", "Name", "Team", "Time"]]
  for at, heat in event.heats {
    if at > 0 { rows.push([]) }
    for start in heat.starts {
      entrant = start.entrant
      rows.push([
        "{at + 1}",
        "{start.lane}",
        entrant.name,
        entrant.team,
        times.format(entrant.time),
      ])
    }
  }

  unicode.format_table(rows, [:right, :right, :left, :left, :right])
}
