// The lemmas behind the claims in meet.stet.
part of meet

proof fn titles_are_ordered(a: Str, b: Str, c: Str) {
  about is_printed_before(a, b), is_printed_before(a, c)
  claim not (is_printed_before(a, b) and is_printed_before(b, a))
  claim not is_printed_before(a, c) or is_printed_before(a, b) or is_printed_before(b, c)
}

proof fn nobody_is_in_an_event_twice(events: [Event], all: [Entry]) {
  require has_no_repeats(all), are_events_of(events, all)

  claim every event in events { are_different_swimmers(event.entrants) } by {
    nobody_enters_twice(names.key(event.title), all)
  }
}

proof fn nobody_enters_twice(key: Str, all: [Entry]) {
  require has_no_repeats(all), has_keys(all)

  claim are_different_swimmers(entered_in(key, all))

  if all.last() is some(last) {
    spec earlier = all[..all.size - 1]
    nobody_enters_twice(key, earlier)
    prove all == earlier + [last]
    if names.key(last.event) == key {
      prove entered_in(key, all) == entered_in(key, earlier) + [last.entrant]
      prove every entry in earlier { not is_repeat(last, entry) }
      prove every entrant in entered_in(key, earlier) {
        earlier.any(entry => entry.entrant == entrant and names.key(entry.event) == key)
      }

      prove every entrant in entered_in(key, earlier) { not is_same_swimmer(last.entrant, entrant) }
    } else {
      prove entered_in(key, all) == entered_in(key, earlier)
    }
  }
}
