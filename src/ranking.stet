// Puts an event's entrants in order, from fastest to slowest.
import sha256
import ./names
import ./times { Time }

pub data Entrant { name: Text, team: Text, time: Time? }

// True if `a` has to rank ahead of `b`, whatever the draw.
pub spec fn is_faster(a: Entrant, b: Entrant) -> Bool {
  a.time is some(time) and (b.time is none or b.time is some(other) and time < other)
}

// True if these are one swimmer, however the name and team are spelled.
pub spec fn is_same_swimmer(a: Entrant, b: Entrant) -> Bool {
  names.key(a.name) == names.key(b.name) and names.key(a.team) == names.key(b.team)
}

// True if nobody is in the list twice, under any spelling.
pub spec fn are_different_swimmers(entrants: [Entrant]) -> Bool {
  every i in 0..entrants.size {
    every j in 0..i { not is_same_swimmer(entrants[i], entrants[j]) }
  }
}

// The whole order of an event: by time, and then by the draw.
pub spec fn ranks_ahead(a: Entrant, b: Entrant, event_key: Str, draw: Int) -> Bool {
  opaque
  if a.time != b.time { return is_faster(a, b) }

  (a_name, a_team) = (names.key(a.name), names.key(a.team))
  (b_name, b_team) = (names.key(b.name), names.key(b.team))
  (ticket(draw, event_key, a_name, a_team), a_name, a_team, a.name, a.team)
    < (ticket(draw, event_key, b_name, b_team), b_name, b_team, b.name, b.team)
}

// Returns the entrants fastest first, with those who have no time last. The draw settles ties.
pub fn rank(entrants: [Entrant], event: Str, draw: Int) -> List<Entrant> {
  claim is_permutation(result, entrants)
  claim result.sorted(is_faster)
  claim result.sorted((a, b) => ranks_ahead(a, b, names.key(event), draw))

  event_key = names.key(event)
  entrants.sorted_by(entrant => standing(entrant, event_key, draw))
}

type Standing = (times.SortKey, u64, Text, Text, Text, Text)

// The lower standing ranks first. The keys only matter if two tickets are equal, and the spelling
// if a swimmer is entered twice. They keep entry order out of those cases too.
fn standing(entrant: Entrant, event_key: Str, draw: Int) -> Standing {
  (name, team) = (names.key(entrant.name), names.key(entrant.team))
  drawn = ticket(draw, event_key, name, team)
  (times.sort_key(entrant.time), drawn, name, team, entrant.name, entrant.team)
}

// The lowest ticket wins a tie. It's a hash and not a shuffle, so that a late entry or a scratch
// doesn't redraw other swimmers' ties. Changing it would change the sheets that organizers have
// already published.
fn ticket(draw: Int, event_key: Str, name_key: Str, team_key: Str) -> u64 {
  sha256.sha256("{draw}\n{event_key}\n{name_key}\n{team_key}").load_be64(0)
}

pub proof fn entry_order_is_ignored(a: [Entrant], b: [Entrant], event: Str, draw: Int) {
  require is_permutation(a, b)

  spec key = names.key(event)
  spec first = rank(a, event, draw)
  spec second = rank(b, event, draw)
  claim first == second by {
    prove every i in 1..second.size {
      ranks_ahead(second[i - 1], second[i], key, draw) or second[i - 1] == second[i]
    } by {
      only_equals_tie(second[i - 1], second[i], key, draw)
    }

    permutation_sorted(first, second, (x, y) => ranks_ahead(x, y, key, draw))
  }
}

proof fn only_equals_tie(a: Entrant, b: Entrant, key: Str, draw: Int) {
  claim ranks_ahead(a, b, key, draw) or ranks_ahead(b, a, key, draw) or a == b
}

spec fn is_same_entry(a: Entrant, b: Entrant) -> Bool { is_same_swimmer(a, b) and a.time == b.time }

// If an event is ranked again, any two swimmers stay in the same order, whoever else has entered or
// scratched, and however their names, their teams and the event are now spelled.
pub proof fn ties_are_never_redrawn(
  entrants: [Entrant],
  event: Str,
  new_entrants: [Entrant],
  new_event: Str,
  draw: Int,
) {
  require names.key(event) == names.key(new_event)

  spec was = rank(entrants, event, draw)
  spec now = rank(new_entrants, new_event, draw)
  claim every b in 0..was.size {
    every a in 0..b {
      every x in 0..now.size {
        every y in 0..now.size {
          if not is_same_swimmer(was[a], was[b])
              and is_same_entry(was[a], now[x])
              and is_same_entry(was[b], now[y]) {
            x < y
          }
        }
      }
    }
  } by {
    spec key = names.key(event)
    spelling_is_ignored(was[a], was[b], now[x], now[y], key, draw)
    prove ranks_ahead(now[x], now[y], key, draw)
    prove x != y
  }
}

// `new_a` and `new_b` are `a` and `b`, perhaps spelled another way.
proof fn spelling_is_ignored(
  a: Entrant,
  b: Entrant,
  new_a: Entrant,
  new_b: Entrant,
  key: Str,
  draw: Int,
) {
  require not is_same_swimmer(a, b), is_same_entry(a, new_a), is_same_entry(b, new_b)

  claim ranks_ahead(b, a, key, draw) or ranks_ahead(new_a, new_b, key, draw)
}
