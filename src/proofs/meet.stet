// The lemmas behind the claims in meet.stet.
part of meet

// Sorting needs the order to be consistent.
proof fn titles_are_ordered(a: Str, b: Str, c: Str) {
  about is_printed_before(a, b), is_printed_before(a, c)
  claim not (is_printed_before(a, b) and is_printed_before(b, a))
  claim not is_printed_before(a, c) or is_printed_before(a, b) or is_printed_before(b, c)

  // The prover knows that text is totally ordered, but has to be told that the runs are.
  spec (x, y, z) = (names.sort_key(a), names.sort_key(b), names.sort_key(c))
  prove not x.0 < z.0 or x.0 < y.0 or y.0 < z.0
  prove x.0 < y.0 or y.0 < x.0 or x.0 == y.0
}

proof fn nobody_is_in_an_event_twice(events: [Event], all: [Entry]) {
  require has_no_repeats(all), are_events_of(events, all)

  claim every event in events { are_different_swimmers(event.entrants) } by {
    nobody_enters_twice(names.key(event.title), all)
  }
}

proof fn nobody_enters_twice(key: Str, all: [Entry]) {
  require has_no_repeats(all), has_keys(all)

  claim are_different_swimmers(entered_in(key, all))

  if all.last() is some(last) {
    spec earlier = all[..all.size - 1]
    nobody_enters_twice(key, earlier)
    if names.key(last.event) == key {
      prove every entrant in entered_in(key, earlier) {
        earlier.any(entry => entry.entrant == entrant and names.key(entry.event) == key)
      }
    }
  }
}

proof fn same_entries(a: [Entry], b: [Entry]) {
  require are_reordered(a, b)

  claim every x in a { b.any(y => y.event == x.event and y.entrant == x.entrant) }
}

// A title is the spelling that sorts first, which is the same in any order.
proof fn titles_carry_over(a: [Entry], b: [Entry], first: [Event], second: [Event]) {
  require are_reordered(a, b), are_events_of(first, a), are_events_of(second, b)

  claim every event in first { second.any(other => other.title == event.title) } by {
    prove b.any(entry => entry.event == event.title)
    prove second.any(other => names.key(other.title) == names.key(event.title))
  }

  same_entries(b, a)
}

// Both lists have the same titles and ascend strictly, so they are equal.
proof fn same_titles(a: [Entry], b: [Entry], first: [Event], second: [Event]) {
  require are_reordered(a, b), are_events_of(first, a), are_events_of(second, b)

  claim first.map(event => event.title) == second.map(event => event.title)

  titles_carry_over(a, b, first, second)
  titles_carry_over(b, a, second, first)
  titles_ascend(first, a)
  same_members_sorted(
    first.map(event => event.title),
    second.map(event => event.title),
    (x, y) => is_printed_before(x, y),
  )
}

proof fn titles_ascend(events: [Event], all: [Entry]) {
  require are_events_of(events, all)

  claim events.map(event => event.title).strictly_sorted((x, y) => is_printed_before(x, y))

  prove every j in 0..events.size {
    every i in 0..j {
      is_printed_before(events[i].title, events[j].title)
        and not is_printed_before(events[j].title, events[i].title)
    }
  } by {
    only_equal_titles_tie(events[i].title, events[j].title)
  }
}

proof fn only_equal_titles_tie(a: Str, b: Str) {
  claim is_printed_before(a, b) or is_printed_before(b, a) or a == b
}

proof fn same_entrants(key: Str, a: [Entry], b: [Entry]) {
  require are_reordered(a, b), has_keys(a), has_keys(b)

  claim is_permutation(entered_in(key, a), entered_in(key, b))

  lines_are_ignored(key, a)
  lines_are_ignored(key, b)
}

proof fn lines_are_ignored(key: Str, all: [Entry]) {
  require has_keys(all)

  claim entered_in(key, all.map(without_line)) == entered_in(key, all)

  if all.last() is some(last) {
    spec earlier = all[..all.size - 1]
    lines_are_ignored(key, earlier)
  }
}

proof fn same_seeding(
  a: [Entry],
  b: [Entry],
  first: [Event],
  second: [Event],
  rules: Rules,
  draw: Int,
) {
  require are_reordered(a, b), are_events_of(first, a), are_events_of(second, b)
  require first.all(event => event.rules == rules), second.all(event => event.rules == rules)

  claim seed(first, draw) == seed(second, draw) by {
    same_titles(a, b, first, second)
    prove every at in 0..first.size { seed(first, draw)[at] == seed(second, draw)[at] } by {
      same_entrants(names.key(first[at].title), a, b)
      seeding.entry_order_is_ignored(first[at], second[at], draw)
    }
  }
}
