// Deals with swimmers who are entered more than once in an event.
import ./entries { Entry }
import ./names
import ./ranking { is_same_swimmer }
import ./rows { Problem }

pub spec fn is_repeat(a: Entry, b: Entry) -> Bool {
  names.key(a.event) == names.key(b.event) and is_same_swimmer(a.entrant, b.entrant)
}

// True if nobody is entered twice in one event, under any spelling.
pub spec fn has_no_repeats(all: [Entry]) -> Bool {
  every i in 0..all.size {
    every j in 0..i { not is_repeat(all[i], all[j]) }
  }
}

// A swimmer is known by their name and team.
fn identity(entry: Entry) -> (Text, Text, Text) {
  (names.key(entry.event), names.key(entry.entrant.name), names.key(entry.entrant.team))
}

pub fn find_repeats(all: [Entry]) -> List<Problem> {
  claim result.is_empty() == has_no_repeats(all)

  var first_lines = Map<(Text, Text, Text), Int>(), problems = List<Problem>()
  for at, entry in all {
    // The map has just the swimmers so far, so there's a problem once any of them is repeated.
    invariant problems.is_empty() == has_no_repeats(all[..at])
    invariant every i in 0..at {
      identity(all[i]) returns _ and first_lines.has(identity(all[i]))
    }

    invariant every seen, _ in first_lines {
      any i in 0..at { identity(all[i]) == seen }
    }

    key = identity(entry)
    if first_lines.get(key) is some(first) {
      message = "{entry.entrant.name} is already entered in {entry.event}, on line {first}"
      problems.push(Problem { line: entry.line, message })
    } else {
      first_lines[key] = entry.line
    }
  }

  problems
}
