// Deals with swimmers who are entered more than once in an event.
import ./entries { DetailColumn, Entry, has_keys }
import ./names
import ./ranking { is_faster, is_same_swimmer }
import ./rows { Problem }
import ./times

// An entry that gave way to the same swimmer's entry on another line.
pub data LeftOut { entry: Entry, kept_line: Int }

// Each list is in the order of the entries. If there are problems, there can be no sheet.
pub data Sifted {
  kept: List<Entry> = [],
  left_out: List<LeftOut> = [],
  problems: List<Problem> = [],
}

pub spec fn is_repeat(a: Entry, b: Entry) -> Bool {
  names.key(a.event) == names.key(b.event) and is_same_swimmer(a.entrant, b.entrant)
}

// True if nobody is entered twice in one event, under any spelling.
pub spec fn has_no_repeats(all: [Entry]) -> Bool {
  every i in 0..all.size {
    every j in 0..i { not is_repeat(all[i], all[j]) }
  }
}

// True if these have the same cell, under some spelling, in every detail column.
pub spec fn agree(a: Entry, b: Entry) -> Bool {
  a.details.map(cell => names.key(cell)) == b.details.map(cell => names.key(cell))
}

// True if nothing but the time, the notes and spelling tells a swimmer's lines in an event apart.
pub spec fn all_repeats_agree(all: [Entry]) -> Bool {
  every a in all {
    every b in all {
      if is_repeat(a, b) { agree(a, b) }
    }
  }
}

// True if there's nothing wrong with whatever repeats there are.
pub spec fn are_allowed(all: [Entry], keeps_fastest: Bool) -> Bool {
  if keeps_fastest { all_repeats_agree(all) } else { has_no_repeats(all) }
}

// True if `a` is faster than `b`, or as fast with a spelling that sorts earlier.
pub spec fn is_preferred(a: Entry, b: Entry) -> Bool {
  if a.entrant.time != b.entrant.time { return is_faster(a.entrant, b.entrant) }

  (a.entrant.name, a.entrant.team, a.event) < (b.entrant.name, b.entrant.team, b.event)
}

// True if `kept` has one of each swimmer's entries in each event, and none of theirs is preferred.
pub spec fn are_best_of(kept: [Entry], all: [Entry]) -> Bool {
  has_keys(all)
    and has_no_repeats(kept)
    and (every best in kept { all.has(best) })
    and every entry in all {
      any best in kept { is_repeat(best, entry) and not is_preferred(entry, best) }
    }
}

// A repeat is a problem, unless the organizer has asked to keep the fastest and its details agree.
pub fn sift(take all: List<Entry>, columns: [DetailColumn], keeps_fastest: Bool) -> Sifted {
  claim result.problems.is_empty() == are_allowed(old all, keeps_fastest)
  claim if keeps_fastest {
    are_best_of(result.kept, old all)
  } else {
    result.kept == old all and result.left_out.is_empty()
  }

  // Each entry is either kept or left out, and never both.
  claim is_permutation(result.kept + result.left_out.map(gone => gone.entry), old all)

  // The line that's named in an entry's place is kept, and is the same swimmer's in that event.
  claim every gone in result.left_out {
    any best in result.kept { best.line == gone.kept_line and is_repeat(best, gone.entry) }
  }

  // Nobody loses their lane to a line that the file tells apart from theirs.
  claim if result.problems.is_empty() {
    every gone in result.left_out {
      any best in result.kept {
        best.line == gone.kept_line and is_repeat(best, gone.entry) and agree(best, gone.entry)
      }
    }
  }

  if keeps_fastest {
    return Sifted { ..keep_fastest(all), problems: find_disagreements(all, columns) }
  }

  problems = find_repeats(all)
  Sifted { kept: all, problems }
}

type Identity = (Text, Text, Text)

// A swimmer is known by their name and team.
fn identity(entry: Entry) -> Identity {
  (names.key(entry.event), names.key(entry.entrant.name), names.key(entry.entrant.team))
}

fn find_repeats(all: [Entry]) -> List<Problem> {
  claim result.is_empty() == has_no_repeats(all)

  var first_lines = Map<Identity, Int>(), problems = List<Problem>()
  for at, entry in all {
    // The map has just the swimmers so far, so there's a problem once any of them is repeated.
    invariant problems.is_empty() == has_no_repeats(all[..at])
    invariant every i in 0..at {
      identity(all[i]) returns _ and first_lines.has(identity(all[i]))
    }

    invariant every seen, _ in first_lines {
      any i in 0..at { identity(all[i]) == seen }
    }

    key = identity(entry)
    if first_lines.get(key) is some(first) {
      problems.push(Problem { line: entry.line, message: describe_repeat(entry, first) })
    } else {
      first_lines[key] = entry.line
    }
  }

  problems
}

fn describe_repeat(entry: Entry, first_line: Int) -> Text {
  "{entry.entrant.name} is already entered in {entry.event}, on line {first_line}"
}

// A line is a problem if its details differ from those of that swimmer's first line in the event.
fn find_disagreements(all: [Entry], columns: [DetailColumn]) -> List<Problem> {
  claim result.is_empty() == all_repeats_agree(all)

  // Most files have no details, and then there's no need to work out who each line is for.
  if all.all(entry => entry.details.is_empty()) { return [] }

  swimmers = all.map(identity)
  details = all.map(detail_keys)
  var firsts = Map<Identity, Size>(), problems = List<Problem>()
  for at, swimmer in swimmers {
    invariant every seen, first in firsts { first < at and swimmers[first] == seen }
    invariant every i in 0..at { firsts.has(swimmers[i]) }
    invariant if problems.is_empty() {
      every i in 0..at {
        firsts.get(swimmers[i]) is some(first) and details[i] == details[first]
      }
    } else {
      not all_repeats_agree(all)
    }

    first = firsts.get_or_insert(swimmer, at)
    if details[at] == details[first] { continue }

    column = describe_column(columns[first_difference(details[at], details[first])])
    message = "{describe_repeat(all[at], all[first].line)}, but {column} differs"
    problems.push(Problem { line: all[at].line, message })
  }

  problems
}

fn detail_keys(entry: Entry) -> List<Text> { entry.details.map(cell => names.key(cell)) }

fn first_difference(a: [Text], b: [Text]) -> Size {
  var at = 0
  while a[at] == b[at] { at += 1 }
  at
}

// The number is there since a title can be blank, or the same as another.
fn describe_column(column: DetailColumn) -> Text {
  number = "column {column.at + 1}"
  if column.title.is_empty() { number } else { "{number} ({column.title})" }
}

// Keeps each swimmer's fastest entry in each event, and leaves out their others.
fn keep_fastest(all: [Entry]) -> Sifted {
  claim result.problems.is_empty() and are_best_of(result.kept, all)
  claim is_permutation(result.kept + result.left_out.map(gone => gone.entry), all)
  claim every gone in result.left_out {
    any best in result.kept { best.line == gone.kept_line and is_repeat(best, gone.entry) }
  }

  positions = find_best(all)
  var sifted = Sifted {}
  for at, best in positions {
    invariant sifted.problems.is_empty() and has_no_repeats(sifted.kept)
    invariant is_permutation(sifted.kept + sifted.left_out.map(gone => gone.entry), all[..at])
    invariant every i in 0..at {
      if positions[i] == i { sifted.kept.has(all[i]) }
    }

    invariant every entry in sifted.kept {
      any i in 0..at { positions[i] == i and all[i] == entry }
    }

    invariant every gone in sifted.left_out {
      any i in 0..at {
        gone.entry == all[i] and gone.kept_line == all[positions[i]].line
      }
    }

    if best == at {
      sifted.kept.push(all[at])
    } else {
      sifted.left_out.push(LeftOut { entry: all[at], kept_line: all[best].line })
    }
  }

  sifted
}

// For each entry, returns the position of that swimmer's best in that event. Of entries that are
// alike, the first is the best.
fn find_best(all: [Entry]) -> List<Size> {
  claim result.size == all.size and has_keys(all)
  claim every at, best in result {
    best < all.size and is_repeat(all[best], all[at]) and not is_preferred(all[at], all[best])
  }

  claim every i in 0..all.size {
    every j in 0..all.size {
      if is_repeat(all[i], all[j]) { result[i] == result[j] }
    }
  }

  keys = all.map(identity)
  var best = Map<Identity, Size>()
  for at, key in keys {
    invariant every seen, leader in best { leader < at and keys[leader] == seen }
    invariant every i in 0..at {
      best.get(keys[i]) is some(leader) and not is_preferred(all[i], all[leader])
    }

    edit leader = best.get_or_insert(key, at)
    if is_better(all[at], all[leader]) { leader = at }
  }

  keys.map(key => best.get(key) else panic("every swimmer has a best entry"))
}

// Spelling settles a tie. The kept entry's spelling is printed, so taking the earlier line would
// let the order of the entries show in the sheet.
fn is_better(a: Entry, b: Entry) -> Bool {
  claim result == is_preferred(a, b)

  (x, y) = (a.entrant, b.entrant)
  if x.time != y.time { return times.sort_key(x.time) < times.sort_key(y.time) }

  (x.name[..], x.team[..], a.event[..]) < (y.name[..], y.team[..], b.event[..])
}
