// Deals with swimmers who are entered more than once in an event.
import ./entries { Entry }
import ./names
import ./ranking { is_same_swimmer }
import ./rows { Problem }

// An entry that gave way to the same swimmer's entry on another line.
pub data LeftOut { entry: Entry, kept_line: Int }

// Each list is in the order of the entries. If there are problems, there can be no sheet.
pub data Sifted {
  kept: List<Entry> = [],
  left_out: List<LeftOut> = [],
  problems: List<Problem> = [],
}

pub spec fn is_repeat(a: Entry, b: Entry) -> Bool {
  names.key(a.event) == names.key(b.event) and is_same_swimmer(a.entrant, b.entrant)
}

// True if nobody is entered twice in one event, under any spelling.
pub spec fn has_no_repeats(all: [Entry]) -> Bool {
  every i in 0..all.size {
    every j in 0..i { not is_repeat(all[i], all[j]) }
  }
}

// A repeat is a problem, unless the organizer has asked to keep the fastest.
pub fn sift(take all: List<Entry>, keeps_fastest: Bool) -> Sifted {
  if keeps_fastest { return keep_fastest(all) }

  problems = find_repeats(all)
  Sifted { kept: all, problems }
}

type Identity = (Text, Text, Text)

// A swimmer is known by their name and team.
fn identity(entry: Entry) -> Identity {
  (names.key(entry.event), names.key(entry.entrant.name), names.key(entry.entrant.team))
}

fn find_repeats(all: [Entry]) -> List<Problem> {
  claim result.is_empty() == has_no_repeats(all)

  var first_lines = Map<Identity, Int>(), problems = List<Problem>()
  for at, entry in all {
    // The map has just the swimmers so far, so there's a problem once any of them is repeated.
    invariant problems.is_empty() == has_no_repeats(all[..at])
    invariant every i in 0..at {
      identity(all[i]) returns _ and first_lines.has(identity(all[i]))
    }

    invariant every seen, _ in first_lines {
      any i in 0..at { identity(all[i]) == seen }
    }

    key = identity(entry)
    if first_lines.get(key) is some(first) {
      message = "{entry.entrant.name} is already entered in {entry.event}, on line {first}"
      problems.push(Problem { line: entry.line, message })
    } else {
      first_lines[key] = entry.line
    }
  }

  problems
}

// Keeps each swimmer's fastest entry in each event, and leaves out their others.
fn keep_fastest(all: [Entry]) -> Sifted {
  var sifted = Sifted {}
  for at, best in find_best(all) {
    if best == at {
      sifted.kept.push(all[at])
    } else {
      sifted.left_out.push(LeftOut { entry: all[at], kept_line: all[best].line })
    }
  }

  sifted
}

// For each entry, returns the position of that swimmer's best in that event. Of entries that are
// alike, the first is the best.
fn find_best(all: [Entry]) -> List<Size> {
  keys = all.map(identity)
  var best = Map<Identity, Size>()
  for at, key in keys {
    edit leader = best.get_or_insert(key, at)
    if is_better(all[at], all[leader]) { leader = at }
  }

  keys.map(key => best.get(key) else panic("every swimmer has a best entry"))
}

// Spelling settles a tie. The kept entry's spelling is printed, so taking the earlier line would
// let the order of the entries show in the sheet.
fn is_better(a: Entry, b: Entry) -> Bool {
  (x, y) = (a.entrant, b.entrant)
  if x.time != y.time {
    return (x.time is none, x.time else 0) < (y.time is none, y.time else 0)
  }

  (x.name[..], x.team[..], a.event[..]) < (y.name[..], y.team[..], b.event[..])
}
