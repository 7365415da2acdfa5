// The theorems about whole meets, and then the lemmas behind them and the claims in meet.stet.
part of meet

// Neither an entry's line nor its details show on the sheet.
spec fn as_seeded(entry: Entry) -> Entry { Entry { ..entry, line: 0, details: [] } }

spec fn are_reordered(a: [Entry], b: [Entry]) -> Bool {
  is_permutation(a.map(as_seeded), b.map(as_seeded))
}

// Two files with the same entries are seeded alike, down to their events' titles and order.
pub proof fn entry_order_is_ignored(a: [u8], b: [u8], rules: Rules, keep_fastest: Bool, draw: Int) {
  spec (in_a, in_b) = (entries.read(a), entries.read(b))
  spec first = read(a, :as_entered(rules), keep_fastest)
  spec second = read(b, :as_entered(rules), keep_fastest)
  claim if are_reordered(in_a.entries, in_b.entries)
      and read(a, :as_entered(rules), keep_fastest) returns _
      and read(b, :as_entered(rules), keep_fastest) returns _
      and seed(first.events, draw) returns x
      and seed(second.events, draw) returns y {
    x == y
  } by {
    spec kept_a = repeats.sift(in_a.entries, in_a.detail_columns, keep_fastest).kept
    spec kept_b = repeats.sift(in_b.entries, in_b.detail_columns, keep_fastest).kept
    if keep_fastest {
      same_entries_are_kept(in_a.entries, in_b.entries, kept_a, kept_b)
    }

    same_seeding(kept_a, kept_b, first.events, second.events, rules, draw)
  }
}

// An event is seeded alike in any two meets that give it the same row of the events file and the
// same entrants, wherever that row is, and whatever else either file has.
pub proof fn other_events_are_ignored(
  a: [u8],
  a_listed: [Listing],
  a_at: Size,
  b: [u8],
  b_listed: [Listing],
  b_at: Size,
  keep_fastest: Bool,
  draw: Int,
) {
  require a_at < a_listed.size, b_at < b_listed.size, a_listed[a_at] == b_listed[b_at]

  spec key = names.key(a_listed[a_at].title)
  spec (in_a, in_b) = (entries.read(a), entries.read(b))
  spec first = read(a, :listed(a_listed), keep_fastest)
  spec second = read(b, :listed(b_listed), keep_fastest)
  claim if read(a, :listed(a_listed), keep_fastest) returns _
      and read(b, :listed(b_listed), keep_fastest) returns _
      and is_permutation(entered_in(key, in_a.entries), entered_in(key, in_b.entries))
      and seed(first.events, draw) returns x
      and seed(second.events, draw) returns y {
    x[a_at] == y[b_at]
  } by {
    spec kept_a = repeats.sift(in_a.entries, in_a.detail_columns, keep_fastest).kept
    spec kept_b = repeats.sift(in_b.entries, in_b.detail_columns, keep_fastest).kept
    if keep_fastest {
      same_entrants_are_kept(key, in_a.entries, in_b.entries, kept_a, kept_b)
    }

    seeding.entry_order_is_ignored(first.events[a_at], second.events[b_at], draw)
  }
}

// An entry that's accepted is in one of the listed events, and in no other.
pub proof fn each_entry_has_one_event(all: [Entry], listed: [Listing], events: [Event]) {
  require schedule.are_different_events(listed), are_all_listed(all, listed)
  require are_listed_events(events, listed, all)

  claim every entry in all {
    events.any(
      event => names.key(event.title) == names.key(entry.event)
        and event.entrants.has(entry.entrant)
    )
  }

  claim events.all_distinct(event => names.key(event.title))
}

// If one order of the entries is refused for a repeat, so is every other.
pub proof fn repeats_are_found_in_any_order(a: [Entry], b: [Entry]) {
  require are_reordered(a, b)

  claim has_no_repeats(a) == has_no_repeats(b)

  permutation_all_pairs(a.map(as_seeded), b.map(as_seeded), (x, y) => not is_repeat(x, y))
}

// Sorting needs the order to be consistent.
proof fn titles_are_ordered(a: Str, b: Str, c: Str) {
  about is_printed_before(a, b), is_printed_before(a, c)
  claim not (is_printed_before(a, b) and is_printed_before(b, a))
  claim not is_printed_before(a, c) or is_printed_before(a, b) or is_printed_before(b, c)

  // The prover knows that text is totally ordered, but has to be told that the runs are.
  spec (x, y, z) = (names.sort_key(a), names.sort_key(b), names.sort_key(c))
  prove not x.0 < z.0 or x.0 < y.0 or y.0 < z.0
  prove x.0 < y.0 or y.0 < x.0 or x.0 == y.0
}

proof fn nobody_enters_twice(key: Str, all: [Entry]) {
  require has_no_repeats(all), has_keys(all)

  claim are_different_swimmers(entered_in(key, all))

  if all.last() is some(last) {
    spec earlier = all[..all.size - 1]
    nobody_enters_twice(key, earlier)
    if names.key(last.event) == key {
      prove every entrant in entered_in(key, earlier) {
        earlier.any(entry => entry.entrant == entrant and names.key(entry.event) == key)
      }
    }
  }
}

proof fn same_entries(a: [Entry], b: [Entry]) {
  require are_reordered(a, b)

  claim every x in a { b.any(y => y.event == x.event and y.entrant == x.entrant) }
}

// A title is the spelling that sorts first, which is the same in any order.
proof fn titles_carry_over(a: [Entry], b: [Entry], first: [Event], second: [Event]) {
  require are_reordered(a, b), are_events_of(first, a), are_events_of(second, b)

  claim every event in first { second.any(other => other.title == event.title) } by {
    prove b.any(entry => entry.event == event.title)
    prove second.any(other => names.key(other.title) == names.key(event.title))
  }

  same_entries(b, a)
}

// Both lists have the same titles and ascend strictly, so they are equal.
proof fn same_titles(a: [Entry], b: [Entry], first: [Event], second: [Event]) {
  require are_reordered(a, b), are_events_of(first, a), are_events_of(second, b)

  claim first.map(event => event.title) == second.map(event => event.title)

  titles_carry_over(a, b, first, second)
  titles_carry_over(b, a, second, first)
  titles_ascend(first, a)
  same_members_sorted(
    first.map(event => event.title),
    second.map(event => event.title),
    (x, y) => is_printed_before(x, y),
  )
}

proof fn titles_ascend(events: [Event], all: [Entry]) {
  require are_events_of(events, all)

  claim events.map(event => event.title).strictly_sorted((x, y) => is_printed_before(x, y))

  prove every j in 0..events.size {
    every i in 0..j {
      is_printed_before(events[i].title, events[j].title)
        and not is_printed_before(events[j].title, events[i].title)
    }
  } by {
    only_equal_titles_tie(events[i].title, events[j].title)
  }
}

proof fn only_equal_titles_tie(a: Str, b: Str) {
  claim is_printed_before(a, b) or is_printed_before(b, a) or a == b
}

proof fn same_entrants(key: Str, a: [Entry], b: [Entry]) {
  require are_reordered(a, b), has_keys(a), has_keys(b)

  claim is_permutation(entered_in(key, a), entered_in(key, b))

  lines_are_ignored(key, a)
  lines_are_ignored(key, b)
}

proof fn lines_are_ignored(key: Str, all: [Entry]) {
  require has_keys(all)

  claim entered_in(key, all.map(as_seeded)) == entered_in(key, all)

  if all.last() is some(last) {
    spec earlier = all[..all.size - 1]
    lines_are_ignored(key, earlier)
  }
}

proof fn same_seeding(
  a: [Entry],
  b: [Entry],
  first: [Event],
  second: [Event],
  rules: Rules,
  draw: Int,
) {
  require are_reordered(a, b), are_events_of(first, a), are_events_of(second, b)
  require first.all(event => event.rules == rules), second.all(event => event.rules == rules)

  claim seed(first, draw) == seed(second, draw) by {
    same_titles(a, b, first, second)
    prove every at in 0..first.size { seed(first, draw)[at] == seed(second, draw)[at] } by {
      same_entrants(names.key(first[at].title), a, b)
      seeding.entry_order_is_ignored(first[at], second[at], draw)
    }
  }
}

proof fn fastest_are_kept(key: Str, kept: [Entry], all: [Entry]) {
  claim if are_best_of(kept, all) {
    have_fastest_times(entered_in(key, kept), entered_in(key, all))
  } by {
    entrants_are_entries(key, kept)
    entrants_are_entries(key, all)
    none_is_preferred(kept, all)
    unfold have_fastest_times(entered_in(key, kept), entered_in(key, all))
  }
}

proof fn entrants_are_entries(key: Str, all: [Entry]) {
  require has_keys(all)

  claim every entrant in entered_in(key, all) {
    any entry in all { entry.entrant == entrant and names.key(entry.event) == key }
  }

  claim every entry in all {
    if names.key(entry.event) == key { entered_in(key, all).has(entry.entrant) }
  }
}

proof fn none_is_preferred(kept: [Entry], all: [Entry]) {
  require are_best_of(kept, all)

  claim every best in kept {
    every entry in all {
      if is_repeat(best, entry) { not repeats.is_preferred(entry, best) }
    }
  }
}

proof fn same_entries_are_kept(a: [Entry], b: [Entry], kept_a: [Entry], kept_b: [Entry]) {
  require are_reordered(a, b), are_best_of(kept_a, a), are_best_of(kept_b, b)

  claim are_reordered(kept_a, kept_b)

  kept_entries_carry_over(a, b, kept_a, kept_b)
  kept_entries_carry_over(b, a, kept_b, kept_a)
  same_members(kept_a.map(as_seeded), kept_b.map(as_seeded))
}

// Each is at least as good as the other, and only entries that are alike tie.
proof fn kept_entries_carry_over(a: [Entry], b: [Entry], kept_a: [Entry], kept_b: [Entry]) {
  require are_reordered(a, b), are_best_of(kept_a, a), are_best_of(kept_b, b)

  claim every x in kept_a {
    any y in kept_b { y.event == x.event and y.entrant == x.entrant }
  }

  same_entries(a, b)
  same_entries(b, a)
  none_is_preferred(kept_a, a)
}

proof fn same_entrants_are_kept(
  key: Str,
  a: [Entry],
  b: [Entry],
  kept_a: [Entry],
  kept_b: [Entry],
) {
  require are_best_of(kept_a, a), are_best_of(kept_b, b)
  require is_permutation(entered_in(key, a), entered_in(key, b))

  claim is_permutation(entered_in(key, kept_a), entered_in(key, kept_b))

  // Each list has all of the other's entrants, and none of them twice.
  kept_entrants_carry_over(key, a, b, kept_a, kept_b)
  kept_entrants_carry_over(key, b, a, kept_b, kept_a)
  nobody_enters_twice(key, kept_a)
  nobody_enters_twice(key, kept_b)
  same_members(entered_in(key, kept_a), entered_in(key, kept_b))
}

proof fn kept_entrants_carry_over(
  key: Str,
  a: [Entry],
  b: [Entry],
  kept_a: [Entry],
  kept_b: [Entry],
) {
  require are_best_of(kept_a, a), are_best_of(kept_b, b)
  require is_permutation(entered_in(key, a), entered_in(key, b))

  claim every entrant in entered_in(key, kept_a) { entered_in(key, kept_b).has(entrant) }

  entrants_are_entries(key, a)
  entrants_are_entries(key, b)
  entrants_are_entries(key, kept_a)
  entrants_are_entries(key, kept_b)
  permutation_has_same_items(entered_in(key, a), entered_in(key, b))
  none_is_preferred(kept_a, a)
  prove every x in kept_a {
    if names.key(x.event) == key {
      any y in kept_b { names.key(y.event) == key and y.entrant == x.entrant }
    }
  } by {
    if names.key(x.event) == key {
      prove entered_in(key, b).has(x.entrant)
      prove any twin in b { names.key(twin.event) == key and twin.entrant == x.entrant }
      prove every y in kept_b {
        if names.key(y.event) == key {
          any twin in a { names.key(twin.event) == key and twin.entrant == y.entrant }
        }
      }
    }
  }
}

proof fn same_members<T: Exact>(a: [T], b: [T]) {
  require a.all_distinct(x => x), b.all_distinct(x => x)
  require every x in a { b.has(x) }, every x in b { a.has(x) }

  claim is_permutation(a, b)
}
