# Notes

## Open questions about the spec
None.

## Rules that must always hold
1. Every entrant is on the sheet exactly once in their event, in a lane or as an alternate, and no
   alternate ranks ahead of a swimmer who has a lane. If an entry or the events file can't be read,
   there is no sheet. If a sheet is printed, every line below the entries' header, blank rows aside,
   is either exactly one swimmer on it or, with `--keep-fastest`, reported as left out, and never both.
2. No two swimmers share a lane, and nobody gets a lane that the pool doesn't have.
3. The fastest are dealt around the last heats, starting with the very last. The rest fill the
   earlier heats in time order, and swimmers with no time rank slowest. An event that's swum fastest
   first has the same heats and lanes, with the heats in reverse.
4. In a heat, nobody is further from the center than a slower swimmer.
5. No heat is smaller than the minimum, unless that's impossible, and then the organizer is told.
   Alternates don't count.
6. The same entries, settings and draw number give the same sheet, whatever order the entries are in.
7. A scratch or a late entry redraws nobody else's tie, and another spelling of the same name, team
   or event redraws none at all.
8. Which apostrophe or dash was typed never changes anyone's event, heat or lane.
9. An event's heats, lanes and alternates depend only on its own entries, its own settings and the
   draw number, never on another event or the order of either file.
10. With `--keep-fastest`, a swimmer's time on the sheet is the fastest that they entered in that event.
11. A line is only left out for one that agrees with it in every column but the time and the notes.

Rules 2 to 5 hold in each event with its own settings.

## Other rules
- `--min-heat` above `--lanes` is a wrong option, even if every event in the events file overrides them.
- When a minimum is impossible, that event's smallest heat is as large as it can be.
- The minimum holds for every heat. If filling the first leaves the second too small, that's filled
  the same way, from the slowest of the heats after it, and so on.
- Lanes go 4 5 3 6 2 7 1 8 in eight lanes, and 3 4 2 5 1 in five. They're numbered from 1, even in a
  ten-lane pool.
- An event with fewer heats than are to be circle seeded has all of its heats circle seeded.
- Swimmers with no time are tied with each other, so the draw orders them too.
- Names, teams and events are compared without regard to case, spacing or invisible characters.
  Accents and punctuation count, and so does where one word ends and the next begins, so "50 Free"
  and "50Free" are two events. Turkish ı and İ don't match I and i.
- In those comparisons, in the order of events and in the draw, U+2018, U+2019, U+02BC, U+00B4, U+0060,
  U+02BB and U+2032 count as the plain apostrophe, and U+2010 to U+2014 and U+2212 as the plain hyphen.
  U+1FFD and U+1FEF are apostrophes too, since Unicode counts them as U+00B4 and U+0060. Names and teams
  print as typed.
  `ŉ` (U+0149) is a letter of its own, which matches neither `ʼn` nor `'n`.
- A time that could be a slip for another is refused: `28:50`, `102.45` and `1:2.45`. So are
  thousandths, a decimal comma and a course letter, as in `28.50Y`. `0.00` is refused as too fast.
- Every row has to have as many cells as the header. Rows whose cells are all blank are skipped, even
  if one of those cells has a line break.
- The quote marks that can't be all of an event, a name or a team are `"`, `“`, `”`, `〃` and the
  apostrophes. Spaces and invisible characters among them make no difference.
- A control character inside an event, a name, a team or a time is refused. That includes the
  invisible marks that change the direction of text. Other invisible characters are ignored in a time,
  as they are in a name, so a cell with nothing else in it means no time.
- A file with no entries is refused. In either file, after a bad header, a misplaced quote, a lone CR
  outside quotes or text that isn't UTF-8, later problems aren't looked for.
- Without an events file, an event that's spelled several ways is printed with the spelling that sorts
  first, which puts capitals before small letters, and plain marks before the others.
- Without an events file, events that differ only by leading zeros are in the order of their printed
  titles, taking the marks as plain, so "01 Free" is before "1 Free".
- The events file's column titles and `order` are compared as names are. A column with no title is
  refused like any other unknown one, and only `notes` may be there twice.
- In an event's settings, as in a time, control characters are refused and other invisible ones are
  ignored. Its numbers, `limit` included, are read as the options' are: `+6` and `06` are 6, and `6.0`
  or one above 9,223,372,036,854,775,807 is refused.
- Each bad row of the events file is listed with its first problem. An event that's listed again is
  reported even if its first row has a bad setting.
- Both files are read before either is checked, so an unreadable one gives exit code 2 even if the
  other is bad.
- With `--keep-fastest`, if several of a swimmer's lines share the best time, or none has a time, the
  one whose spelling sorts first is kept: by name, then team, then event. Their order can't decide,
  since the spelling shows on the sheet (rule 6). Of lines that are spelled alike, the first is kept.
- A line that can't be read, such as one with a bad time, doesn't count as a swimmer's first line.
- When a line disagrees with the swimmer's first, the column is named by its number, from 1, and by
  its title if it has one.
- A line that's left out has no say in how its event's title is spelled.
- Left-out lines and look-alikes are reported before the sheet is written, so they're all reported
  even if the sheet is cut short. Their names' spaces are tidied, as on the sheet.
- For look-alikes, accents are ignored as a search box ignores them. So ø, ł, ı and æ match o, l, i
  and ae, and wide letters match plain ones, but й doesn't match и, and the vowel signs of Hindi or
  Thai count. Accents in an event's title count, and the ignored columns don't.
