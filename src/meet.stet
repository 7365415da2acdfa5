// Turns the organizer's files into a meet's events, and seeds them.
part proofs/meet

import ./entries { Entry, has_keys }
import ./look_alikes { LookAlike }
import ./names
import ./ranking { Entrant, are_different_swimmers, is_faster, is_same_swimmer }
import ./repeats { LeftOut, are_allowed, are_best_of, has_no_repeats, is_repeat }
import ./rows { Problem }
import ./rules { Rules }
import ./schedule { Listing }
import ./seeding { Event, SeededEvent }

// Which events a meet has.
pub type Plan =
  | as_entered(Rules)      // those that the entries name, in title order, all with these rules
  | listed(List<Listing>)  // those in the events file, in its order, even if nobody entered

// The events have just the entries that were kept. The other lists are in line order.
pub data Meet { events: List<Event>, left_out: List<LeftOut>, look_alikes: List<LookAlike> }

// A file is refused with all of its problems, in line order.
pub data BadEvents { problems: List<Problem> }
pub data BadEntries { problems: List<Problem> }

// The entrants of the event whose title has this key, in the order that they were entered.
spec fn entered_in(key: Str, all: [Entry]) -> [Entrant] {
  all.filter(entry => names.key(entry.event) == key).map(entry => entry.entrant)
}

// True if some entry spells its event this way, and none has a spelling of it that sorts earlier.
spec fn is_first_spelling(title: Str, all: [Entry]) -> Bool {
  all.any(entry => entry.event == title) and every entry in all {
    if names.key(entry.event) == names.key(title) { title <= entry.event }
  }
}

spec fn is_printed_before(a: Str, b: Str) -> Bool {
  opaque
  (names.sort_key(a), a) < (names.sort_key(b), b)
}

// True if each entry's event is there once, in order, with exactly the swimmers who entered it.
pub spec fn are_events_of(events: [Event], all: [Entry]) -> Bool {
  has_keys(all)
    and (every entry in all {
      events.any(event => names.key(event.title) == names.key(entry.event))
    })
    and events.all_distinct(event => names.key(event.title))
    and (every event in events { event.entrants == entered_in(names.key(event.title), all) })
    and (every event in events { is_first_spelling(event.title, all) })
    and events.sorted((a, b) => is_printed_before(a.title, b.title))
}

// True if these are the swimmers of `entered`, each with the fastest time that they have there.
pub spec fn have_fastest_times(entrants: [Entrant], entered: [Entrant]) -> Bool {
  opaque
  (every sent in entered { entrants.any(entrant => is_same_swimmer(entrant, sent)) })
    and every entrant in entrants {
      entered.has(entrant) and every sent in entered {
        if is_same_swimmer(entrant, sent) { not is_faster(sent, entrant) }
      }
    }
}

// True if each entry is for an event that's listed, under some spelling.
pub spec fn are_all_listed(all: [Entry], listed: [Listing]) -> Bool {
  every entry in all {
    any listing in listed { names.key(listing.title) == names.key(entry.event) }
  }
}

// True if these are the listed events, in order, each with exactly the swimmers who entered it.
pub spec fn are_listed_events(events: [Event], listed: [Listing], all: [Entry]) -> Bool {
  has_keys(all) and events.size == listed.size and every at, listing in listed {
    events[at].title == listing.title
      and events[at].rules == listing.rules
      and events[at].entrants == entered_in(names.key(listing.title), all)
  }
}

// True if these are the events that the plan calls for, with these entries in them.
pub spec fn follow_plan(events: [Event], plan: Plan, all: [Entry]) -> Bool {
  match plan {
    :as_entered(rules) => are_events_of(events, all) and events.all(event => event.rules == rules)
    :listed(listed) => are_all_listed(all, listed) and are_listed_events(events, listed, all)
  }
}

// `usual` has the command's settings. One bad row fails the whole events file.
pub fn read_plan(events_file: [u8]?, usual: Rules) -> Plan {
  claim if events_file is some(given) {
    succeeds == schedule.read(given, usual).problems.is_empty()
      and if succeeds { result == :listed(schedule.read(given, usual).listed) }
  } else {
    succeeds and result == :as_entered(usual)
  }

  file = events_file else return :as_entered(usual)
  contents = schedule.read(file, usual)
  if not contents.problems.is_empty() { fail BadEvents { problems: contents.problems } }
  :listed(contents.listed)
}

// One bad entry fails the whole file, since a sheet without it would leave a swimmer out. An entry
// for an event that the plan doesn't allow is a bad one, even if it would be left out.
pub fn read(file: [u8], plan: Plan, keep_fastest: Bool = false) -> Meet {
  spec given = entries.read(file)
  spec chosen = repeats.sift(given.entries, given.detail_columns, keep_fastest)
  claim succeeds
    == (given.problems.is_empty()
      and are_allowed(given.entries, keep_fastest)
      and if plan is :listed(listed) { are_all_listed(given.entries, listed) })
  claim if succeeds {
    follow_plan(result.events, plan, chosen.kept)
      and result.left_out == chosen.left_out
      and result.look_alikes == look_alikes.find(chosen.kept)
  }

  claim if succeeds {
    every event in result.events { are_different_swimmers(event.entrants) }
  }

  // Nobody is seeded by a slower time than their best.
  claim if succeeds and keep_fastest {
    every event in result.events {
      have_fastest_times(event.entrants, entered_in(names.key(event.title), given.entries))
    }
  }

  // The theorems in proofs/meet.stet can only use what `sift` claims if they know that it returned.
  claim if succeeds {
    repeats.sift(given.entries, given.detail_columns, keep_fastest) returns _
  }

  contents = entries.read(file)
  unlisted = if plan is :listed(listed) { find_unlisted(contents.entries, listed) } else { [] }
  sifted = repeats.sift(contents.entries, contents.detail_columns, keep_fastest)
  refuse_problems(contents.problems + unlisted + sifted.problems)

  events = match plan {
    :as_entered(rules) => group_into_events(sifted.kept, rules)
    :listed(listed) => fill_listed_events(sifted.kept, listed)
  }

  prove every event in events { are_different_swimmers(event.entrants) } by {
    nobody_enters_twice(names.key(event.title), chosen.kept)
  }

  prove every event in events {
    if keep_fastest {
      have_fastest_times(event.entrants, entered_in(names.key(event.title), given.entries))
    }
  } by {
    fastest_are_kept(names.key(event.title), chosen.kept, given.entries)
  }

  Meet { events, left_out: sifted.left_out, look_alikes: look_alikes.find(sifted.kept) }
}

fn refuse_problems(problems: [Problem]) {
  if not problems.is_empty() {
    fail BadEntries { problems: problems.sorted_by(problem => problem.line) }
  }
}

fn find_unlisted(all: [Entry], listed: [Listing]) -> List<Problem> {
  claim result.is_empty() == are_all_listed(all, listed)

  keys = Set.of(listed.map(listing => names.key(listing.title)))
  var problems = List<Problem>()
  for entry in all {
    if not keys.has(names.key(entry.event)) {
      message = "\"{entry.event}\" isn't in the events file"
      problems.push(Problem { line: entry.line, message })
    }
  }

  problems
}

fn fill_listed_events(all: [Entry], listed: [Listing]) -> List<Event> {
  claim are_listed_events(result, listed, all)

  var entered = Map<Text, List<Entrant>>()
  for entry in all {
    entered.get_or_insert(names.key(entry.event), []).push(entry.entrant)
  }

  listed.map(listing => Event {
    title: listing.title,
    rules: listing.rules,
    entrants: entered.get(names.key(listing.title)) else [],
  })
}

fn group_into_events(all: [Entry], rules: Rules) -> List<Event> {
  claim result.sum(event => event.entrants.size) == all.size
  claim are_events_of(result, all)
  claim every event in result { event.rules == rules }

  var events = Map<Text, Event>()
  for at, entry in all {
    invariant events.values().sum(event => event.entrants.size) == at
    invariant every earlier in all[..at] { events.has(names.key(earlier.event)) }
    invariant has_keys(all[..at])
    invariant every key, event in events { key == names.key(event.title) and event.rules == rules }
    invariant every key, event in events { event.entrants == entered_in(key, all[..at]) }
    invariant every _, event in events { is_first_spelling(event.title, all[..at]) }

    edit event = events.get_or_insert(names.key(entry.event), Event {
      title: entry.event,
      rules,
      entrants: [],
    })

    event.entrants.push(entry.entrant)

    // Taking the earliest entry's spelling would let the order of the entries show in the sheet.
    if entry.event < event.title { event.title = entry.event }
  }

  // All but the order holds already, and sorting keeps it.
  unsorted = events.values()
  prove has_keys(all)
  prove every entry in all {
    unsorted.any(event => names.key(event.title) == names.key(entry.event))
  }

  prove unsorted.all_distinct(event => names.key(event.title))
  prove every event in unsorted {
    event.entrants == entered_in(names.key(event.title), all)
      and is_first_spelling(event.title, all)
  }

  sorted = in_title_order(unsorted)
  proof permutation_has_same_items(sorted, unsorted)
  proof permutation_distinct(sorted, unsorted, event => names.key(event.title))
  sorted
}

fn in_title_order(events: [Event]) -> List<Event> {
  claim is_permutation(result, events)
  claim result.sorted((a, b) => is_printed_before(a.title, b.title))

  prove is_strict_weak_order(events, (a, b) => is_printed_before(a.title, b.title))

  // The sort's key gives that order. Without this step, the proof needs a much longer search.
  prove every a in events {
    every b in events {
      is_printed_before(a.title, b.title)
        == ((names.sort_key(a.title), a.title) < (names.sort_key(b.title), b.title))
    }
  } by {
    unfold is_printed_before(a.title, b.title)
  }

  events.sorted_by(event => (names.sort_key(event.title), event.title))
}

pub fn seed(events: [Event], draw: Int) -> List<SeededEvent> {
  claim result.size == events.size
  claim every at, event in events { result[at] == seeding.seed(event, draw) }

  events.map(event => seeding.seed(event, draw))
}
