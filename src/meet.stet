// Turns the entries file into a meet's events.
import ./entries { Entry, Problem }
import ./names
import ./seeding { Event }

// The problems are in line order.
pub data BadEntries { problems: List<Problem> }

// Returns the events in the order of their titles. One bad entry fails the whole file, since a
// sheet without it would leave a swimmer out.
pub fn read(file: [u8]) -> List<Event> {
  contents = entries.read(file)
  problems = contents.problems + find_repeats(contents.entries)
  if not problems.is_empty() {
    fail BadEntries { problems: problems.sorted_by(problem => problem.line) }
  }

  group_into_events(contents.entries)
}

// A swimmer is known by their name and team.
fn find_repeats(all: [Entry]) -> List<Problem> {
  var first_lines = Map<(Text, Text, Text), Int>(), problems = List<Problem>()
  for entry in all {
    key = (names.key(entry.event), names.key(entry.entrant.name), names.key(entry.entrant.team))
    if first_lines.get(key) is some(first) {
      message = "{entry.entrant.name} is already entered in {entry.event}, on line {first}"
      problems.push(Problem { line: entry.line, message })
    } else {
      first_lines[key] = entry.line
    }
  }

  problems
}

fn group_into_events(all: [Entry]) -> List<Event> {
  claim result.sum(event => event.entrants.size) == all.size

  var events = Map<Text, Event>()
  for entry in all {
    edit event =
      events.get_or_insert(names.key(entry.event), Event { title: entry.event, entrants: [] })
    event.entrants.push(entry.entrant)

    // Taking the first spelling would let the order of the entries show in the sheet.
    if entry.event < event.title { event.title = entry.event }
  }

  events.values().sorted_by(event => (names.sort_key(event.title), event.title))
}
