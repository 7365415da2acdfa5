// Deals with swimmers who are entered more than once in an event.
import ./entries { DetailColumn, Entry, has_keys }
import ./names
import ./ranking { is_faster, is_same_swimmer }
import ./rows { Problem }
import ./times

// An entry that gave way to the same swimmer's entry on another line.
pub data LeftOut { entry: Entry, kept_line: Int }

// Each list is in the order of the entries. If there are problems, there can be no sheet.
pub data Sifted { kept: List<Entry>, left_out: List<LeftOut>, problems: List<Problem> }

pub spec fn is_repeat(a: Entry, b: Entry) -> Bool {
  names.key(a.event) == names.key(b.event) and is_same_swimmer(a.entrant, b.entrant)
}

// True if nobody is entered twice in one event, under any spelling.
pub spec fn has_no_repeats(all: [Entry]) -> Bool {
  every i in 0..all.size {
    every j in 0..i { not is_repeat(all[i], all[j]) }
  }
}

// True if these have the same cell, under some spelling, in every detail column.
pub spec fn agree(a: Entry, b: Entry) -> Bool {
  a.details.map(cell => names.key(cell)) == b.details.map(cell => names.key(cell))
}

// True if nothing but the time, the notes and spelling tells a swimmer's lines in an event apart.
pub spec fn all_repeats_agree(all: [Entry]) -> Bool {
  every a in all {
    every b in all {
      if is_repeat(a, b) { agree(a, b) }
    }
  }
}

// True if there's nothing wrong with whatever repeats there are.
pub spec fn are_allowed(all: [Entry], keep_fastest: Bool) -> Bool {
  if keep_fastest { all_repeats_agree(all) } else { has_no_repeats(all) }
}

// True if `a` is faster than `b`, or as fast with a spelling that sorts earlier.
pub spec fn is_preferred(a: Entry, b: Entry) -> Bool {
  if a.entrant.time != b.entrant.time { return is_faster(a.entrant, b.entrant) }

  (a.entrant.name, a.entrant.team, a.event) < (b.entrant.name, b.entrant.team, b.event)
}

// True if `kept` has one of each swimmer's entries in each event, and none of theirs is preferred.
pub spec fn are_best_of(kept: [Entry], all: [Entry]) -> Bool {
  has_keys(all)
    and has_no_repeats(kept)
    and (every best in kept { all.has(best) })
    and every entry in all {
      any best in kept { is_repeat(best, entry) and not is_preferred(entry, best) }
    }
}

// A repeat is a problem, unless the organizer has asked to keep the fastest and its details agree.
pub fn sift(take all: List<Entry>, columns: [DetailColumn], keep_fastest: Bool) -> Sifted {
  claim result.problems.is_empty() == are_allowed(old all, keep_fastest)
  claim if keep_fastest {
    are_best_of(result.kept, old all)
  } else {
    result.kept == old all and result.left_out.is_empty()
  }

  // Each entry is either kept or left out, and never both.
  claim is_permutation(result.kept + result.left_out.map(gone => gone.entry), old all)

  // The line that's named in an entry's place is kept, and is the same swimmer's in that event.
  claim every gone in result.left_out {
    any best in result.kept { best.line == gone.kept_line and is_repeat(best, gone.entry) }
  }

  // Nobody loses their lane to a line that the file tells apart from theirs.
  claim if result.problems.is_empty() {
    every gone in result.left_out {
      any best in result.kept {
        best.line == gone.kept_line and is_repeat(best, gone.entry) and agree(best, gone.entry)
      }
    }
  }

  firsts = find_firsts(all)
  if not keep_fastest {
    problems = find_repeats(all, firsts)
    return Sifted { kept: all, left_out: [], problems }
  }

  (kept, left_out) = keep_best(all, firsts)
  Sifted { kept, left_out, problems: find_disagreements(all, firsts, columns) }
}

type Identity = (Text, Text, Text)

// A swimmer is known by their name and team.
fn identity(entry: Entry) -> Identity {
  (names.key(entry.event), names.key(entry.entrant.name), names.key(entry.entrant.team))
}

// True if `firsts` has, for each entry, the position of that swimmer's first entry in that event.
spec fn are_firsts(firsts: [Size], all: [Entry]) -> Bool {
  firsts.size == all.size
    and has_keys(all)
    and (every at, first in firsts { first <= at and is_repeat(all[first], all[at]) })
    and every i in 0..all.size {
      every j in 0..all.size {
        if is_repeat(all[i], all[j]) { firsts[i] == firsts[j] }
      }
    }
}

// Works out whose line is whose. From here on, a swimmer is known by their first entry's position.
fn find_firsts(all: [Entry]) -> List<Size> {
  claim are_firsts(result, all)

  var seen = Map<Identity, Size>(), firsts = List<Size>()
  for at, entry in all {
    invariant firsts.size == at and has_keys(all[..at])
    invariant every swimmer, first in seen { first < at and identity(all[first]) == swimmer }
    invariant every i in 0..at {
      identity(all[i]) returns _ and seen.get(identity(all[i])) == firsts[i] and firsts[i] <= i
    }

    firsts.push(seen.get_or_insert(identity(entry), at))
  }

  firsts
}

// Each of a swimmer's lines in an event is a problem, except the first.
fn find_repeats(all: [Entry], firsts: [Size]) -> List<Problem> {
  proved require are_firsts(firsts, all)

  claim result.is_empty() == has_no_repeats(all)

  var problems = List<Problem>()
  for at, first in firsts {
    if first == at { continue }
    problems.push(Problem { line: all[at].line, message: describe_repeat(all[at], all[first]) })
  }

  problems
}

fn describe_repeat(entry: Entry, first: Entry) -> Text {
  "{entry.entrant.name} is already entered in {entry.event}, on line {first.line}"
}

// A line is a problem if its details differ from those of that swimmer's first line in the event.
fn find_disagreements(all: [Entry], firsts: [Size], columns: [DetailColumn]) -> List<Problem> {
  proved require are_firsts(firsts, all)

  claim result.is_empty() == all_repeats_agree(all)

  // Most files have no details, and so need no list of their keys.
  if all.all(entry => entry.details.is_empty()) { return [] }

  details = all.map(detail_keys)
  var problems = List<Problem>()
  for at, first in firsts {
    invariant if problems.is_empty() {
      every i in 0..at { details[i] == details[firsts[i]] }
    } else {
      not all_repeats_agree(all)
    }

    differing = first_difference(details[at], details[first]) else continue
    column = describe_column(columns[differing])
    message = "{describe_repeat(all[at], all[first])}, but {column} differs"
    problems.push(Problem { line: all[at].line, message })
  }

  problems
}

fn detail_keys(entry: Entry) -> List<Text> { entry.details.map(cell => names.key(cell)) }

// Returns the position of the first cell that differs, or none if they're all the same.
fn first_difference(a: [Text], b: [Text]) -> Size? {
  require a.size == b.size

  claim (result is none) == (a == b)

  for at, cell in a {
    if cell != b[at] { return at }
  }

  none
}

// The number is there since a title can be blank, or the same as another.
fn describe_column(column: DetailColumn) -> Text {
  number = "column {column.at + 1}"
  if column.title.is_empty() { number } else { "{number} ({column.title})" }
}

// Returns each swimmer's best entry in each event, and then the others, which are left out.
fn keep_best(all: [Entry], firsts: [Size]) -> (List<Entry>, List<LeftOut>) {
  proved require are_firsts(firsts, all)

  claim are_best_of(result.0, all)
  claim is_permutation(result.0 + result.1.map(gone => gone.entry), all)
  claim every gone in result.1 {
    any best in result.0 { best.line == gone.kept_line and is_repeat(best, gone.entry) }
  }

  positions = find_best(all, firsts)
  var kept = List<Entry>(), left_out = List<LeftOut>()
  for at, best in positions {
    invariant has_no_repeats(kept)
    invariant is_permutation(kept + left_out.map(gone => gone.entry), all[..at])
    invariant every i in 0..at {
      if positions[i] == i { kept.has(all[i]) }
    }

    invariant every entry in kept {
      any i in 0..at { positions[i] == i and all[i] == entry }
    }

    invariant every gone in left_out {
      any i in 0..at {
        gone.entry == all[i] and gone.kept_line == all[positions[i]].line
      }
    }

    if best == at {
      kept.push(all[at])
    } else {
      left_out.push(LeftOut { entry: all[at], kept_line: all[best].line })
    }
  }

  (kept, left_out)
}

// For each entry, returns the position of that swimmer's best in that event. Of entries that are
// alike, the first is the best.
fn find_best(all: [Entry], firsts: [Size]) -> List<Size> {
  proved require are_firsts(firsts, all)

  claim result.size == all.size
  claim every at, best in result {
    best < all.size and is_repeat(all[best], all[at]) and not is_preferred(all[at], all[best])
  }

  claim every i in 0..all.size {
    every j in 0..all.size {
      if is_repeat(all[i], all[j]) { result[i] == result[j] }
    }
  }

  // Each swimmer's best so far is noted at the position of their first entry.
  var leaders = copy firsts
  for at, first in firsts {
    invariant every i, leader in leaders { leader < all.size and is_repeat(all[leader], all[i]) }
    invariant every i in 0..at { not is_preferred(all[i], all[leaders[firsts[i]]]) }

    if is_better(all[at], all[leaders[first]]) { leaders[first] = at }
  }

  firsts.map(first => leaders[first])
}

// Spelling settles a tie. The kept entry's spelling is printed, so taking the earlier line would
// let the order of the entries show in the sheet.
fn is_better(a: Entry, b: Entry) -> Bool {
  claim result == is_preferred(a, b)

  (x, y) = (a.entrant, b.entrant)
  if x.time != y.time { return times.sort_key(x.time) < times.sort_key(y.time) }

  (x.name[..], x.team[..], a.event[..]) < (y.name[..], y.team[..], b.event[..])
}
