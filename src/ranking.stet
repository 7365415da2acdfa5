// Puts an event's entrants in order, from fastest to slowest.
import sha256
import ./names
import ./times { Time }

pub data Entrant { name: Text, team: Text, time: Time? }

// True if `a` has to rank ahead of `b`, whatever the draw.
pub spec fn is_faster(a: Entrant, b: Entrant) -> Bool {
  a.time is some(time) and (b.time is none or b.time is some(other) and time < other)
}

// Returns the entrants fastest first, with those who have no time last. The draw settles ties.
pub fn rank(entrants: [Entrant], event: Str, draw: Int) -> List<Entrant> {
  claim is_permutation(result, entrants)
  claim result.sorted(is_faster)

  // The name and team only matter if two tickets are equal. They keep entry order out of that too.
  entrants.sorted_by(
    entrant => (
      entrant.time is none,
      entrant.time else 0,
      ticket(entrant, event, draw),
      entrant.name,
      entrant.team,
    )
  )
}

pub proof fn entry_order_is_ignored(a: [Entrant], b: [Entrant], event: Str, draw: Int) {
  require is_permutation(a, b)

  claim rank(a, event, draw) == rank(b, event, draw)
}

// The lowest ticket wins a tie. It's a hash and not a shuffle, so that a late entry or a scratch
// doesn't redraw other swimmers' ties. Changing it would change the sheets that organizers have
// already published.
fn ticket(entrant: Entrant, event: Str, draw: Int) -> u64 {
  keys = [event, entrant.name[..], entrant.team[..]].map(names.key)
  sha256.sha256("{draw}\n{keys.join("\n")}").load_be64(0)
}
