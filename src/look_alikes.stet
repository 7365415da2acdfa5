// Finds the swimmers who may be one person entered twice. They may be two people, so all of them
// stay on the sheet, in a lane or as an alternate.
import ./entries { Entry }
import ./names

// A swimmer who may be the one on an earlier line.
pub data LookAlike { line: Int, name: Text, earlier_line: Int }

pub spec fn look_alike(a: Entry, b: Entry) -> Bool {
  (a_team, b_team) = (names.bare_key(a.entrant.team), names.bare_key(b.entrant.team))
  names.key(a.event) == names.key(b.event)
    and names.bare_key(a.entrant.name) == names.bare_key(b.entrant.name)
    and (a_team == b_team or a_team == "" or b_team == "")
}

// True if no entry before the one at `first` looks like the one at `at`, and that one does.
spec fn is_earliest(first: Int, at: Int, all: [Entry]) -> Bool {
  0 <= first <= at < all.size
    and look_alike(all[first], all[at])
    and every i in 0..first { not look_alike(all[i], all[at]) }
}

// Returns each entry that looks like an earlier one, in order.
pub fn find(all: [Entry]) -> List<LookAlike> {
  // No pair goes unnoticed.
  claim every at, entry in all {
    if all[..at].any(earlier => look_alike(earlier, entry)) {
      result.any(found => found.line == entry.line)
    }
  }

  // There's no false alarm, and the line that's named is the earliest.
  claim every found in result {
    any at, entry in all {
      found.line == entry.line and found.name == entry.entrant.name and any first in 0..at {
        is_earliest(first, at, all) and found.earlier_line == all[first].line
      }
    }
  }

  var found = List<LookAlike>()
  for at, first in find_earliest(all) {
    if first == at { continue }
    found.push(LookAlike {
      line: all[at].line,
      name: all[at].entrant.name,
      earlier_line: all[first].line,
    })
  }

  found
}

// For each entry, returns the position of the first that looks like it, which may be its own.
fn find_earliest(all: [Entry]) -> List<Size> {
  claim result.size == all.size
  claim every at, first in result { is_earliest(first, at, all) }

  // The first position of each event and name, on any team and on each team.
  var on_any_team = Map<(Text, Text), Size>(), on_team = Map<(Text, Text, Text), Size>()
  var earliest = List<Size>()
  for at, entry in all {
    invariant earliest.size == at and every i, first in earliest { is_earliest(first, i, all) }
    invariant every key, first in on_any_team { first < at and name_in_event(all[first]) == key }
    invariant every key, first in on_team { first < at and name_on_team(all[first]) == key }
    invariant every i in 0..at {
      on_any_team.get(name_in_event(all[i])) is some(first) and first <= i
    }

    invariant every i in 0..at {
      on_team.get(name_on_team(all[i])) is some(first) and first <= i
    }

    (event, name) = (names.key(entry.event), names.bare_key(entry.entrant.name))
    team = names.bare_key(entry.entrant.team)
    namesake = on_any_team.get_or_insert((event, name), at)
    teammate = on_team.get_or_insert((event, name, team), at)
    teamless = on_team.get((event, name, "")) else at
    earliest.push(if team.is_empty() { namesake } else { min(teammate, teamless) })
  }

  earliest
}

spec fn name_in_event(entry: Entry) -> (Text, Text) {
  (names.key(entry.event), names.bare_key(entry.entrant.name))
}

spec fn name_on_team(entry: Entry) -> (Text, Text, Text) {
  (names.key(entry.event), names.bare_key(entry.entrant.name), names.bare_key(entry.entrant.team))
}
