# Notes

## Open questions about the spec
- **Should an impossible minimum stop the sheet?** The spec only says that it's reported. Most meets
  have an event with one or two entrants, so the sheet is still printed, with that event's smallest
  heat as large as it can be. The event gets a note, standard error a warning, and the exit code is
  3. A minimum above the lane count can't be met by any event, and is refused outright.
- **What if filling the first heat leaves the second too small?** The minimum is taken to hold for
  every heat, so the second is filled the same way, from the slowest of the heats after it, and so
  on. That keeps the earlier heats in time order.
- **Which side of the center comes first?** The usual one: 4 5 3 6 2 7 1 8 in eight lanes, and
  3 4 2 5 1 in five. Lanes are numbered from 1, even in a ten-lane pool.
- **Are "50 Free" and "50Free" one event?** They're taken to be two, as are the swimmers "Jo Ann" and
  "Joann". Ignoring spaces altogether would merge "1 50 Free" with "150 Free", and redraw published
  ties.
- **Should the two apostrophes count as one?** They don't, so "Women's 50 Free" and "Women’s 50 Free"
  are seeded as two events, and "O'Neil" and "O’Neil" can both swim in one, with no warning. Merging
  them would redraw published ties for names and events that have the curly one.
- **Should Turkish capitals match?** ı doesn't match I, nor İ i, so "Kızlar" and "KIZLAR" are two
  events. Matching them would also make "Sıla" and "Sila" one swimmer, and redraw published ties.
- **Is any time too fast to believe?** None above zero is. `1.02`, typed for 1:02.00, is seeded first,
  and so is the `1` that's left of `1:02.45` in a file that was cut short. A floor would catch those.
- **Should a ditto mark repeat the cell above?** It doesn't. One that a spreadsheet has saved is read
  as an event, a name or a team that's called `"`.

## Rules that must always hold
1. Every entrant swims exactly once in their event. If an entry can't be read, there is no sheet.
   If a sheet is printed, every line below the header, blank rows aside, is exactly one swimmer on it.
2. No two swimmers share a lane, and nobody gets a lane that the pool doesn't have.
3. The fastest are dealt around the last heats, starting with the very last. The rest fill the
   earlier heats in time order, and swimmers with no time rank slowest.
4. In a heat, nobody is further from the center than a slower swimmer.
5. No heat is smaller than the minimum, unless that's impossible, and then the organizer is told.
6. The same entries and draw number give the same sheet, whatever order the entries are in.
7. A scratch or a late entry redraws nobody else's tie, and another spelling of the same name, team
   or event redraws none at all.

## Other rules
- An event with fewer heats than are to be circle seeded has all of its heats circle seeded.
- Swimmers with no time are tied with each other, so the draw orders them too.
- Names, teams and events are compared without regard to case, spacing or invisible characters.
  Accents and punctuation count, and so does where one word ends and the next begins.
- A time that could be a slip for another is refused: `28:50`, `102.45`, `1:2.45` and `0.00`. So are
  thousandths, a decimal comma and a course letter, as in `28.50Y`.
- Every row has to have as many cells as the header. Rows whose cells are all blank are skipped, even
  if one of those cells has a line break.
- A control character inside an event, a name, a team or a time is refused. That includes the
  invisible marks that change the direction of text.
- A file with no entries is refused. After a bad header, a misplaced quote, a lone CR outside quotes
  or text that isn't UTF-8, later problems aren't looked for.
- An event that's spelled several ways is printed with the spelling that sorts first, which puts
  capitals before small letters.
