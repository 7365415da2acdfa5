# Notes

## Rules that must always hold
1. Every entrant is on the sheet exactly once in their event, in a lane or as an alternate, and no
   alternate ranks ahead of a swimmer who has a lane. If an entry or the events file can't be read,
   there is no sheet. If a sheet is printed, every line below the entries' header, blank rows aside,
   is either exactly one swimmer on it or, with `--keep-fastest`, reported as left out, and never both.
2. No two swimmers share a lane, and nobody gets a lane that their event's pool doesn't have.
3. The fastest are dealt around their event's last heats, starting with the very last. The rest fill
   the earlier heats in time order, and swimmers with no time rank slowest. An event that's swum
   fastest first has the same heats and lanes, with the heats in reverse.
4. In a heat, nobody is further from the center than a slower swimmer.
5. No heat is smaller than its event's minimum, unless that's impossible, and then the organizer is
   told. Alternates don't count.
6. The order of the entries never changes the sheet. An event's heats, lanes and alternates depend
   only on its own entries, its own settings and the draw number, and never on another event or the
   order of either file.
7. A scratch or a late entry redraws nobody else's tie. Another spelling of the same name, team or
   event, such as one with another apostrophe or dash, changes nobody's event, heat or lane.
8. With `--keep-fastest`, a swimmer's time on the sheet is the fastest that they entered in that event,
   and a line is only left out for one that agrees with it in every column but the time and the notes.

## Other rules

### Seeding
- The minimum holds for every heat. If filling the first leaves the second too small, that's filled
  the same way, from the slowest of the heats after it, and so on. When the minimum is impossible,
  the event's smallest heat is as large as it can be.
- An event with fewer heats than are to be circle seeded has all of its heats circle seeded.
- Lanes go 4 5 3 6 2 7 1 8 in eight lanes, and 3 4 2 5 1 in five. They're numbered from 1, even in a
  ten-lane pool.
- Swimmers with no time are tied with each other, so the draw orders them too.
- A tie depends only on the draw number, the event and the tied swimmers' names and teams.
- A limit of N seeds the N fastest as if nobody else had entered. The alternates are in rank order.

### Spelling
- Names, teams, events, details, column titles and `order` are compared without regard to case,
  spacing or invisible characters. Accents and punctuation count, and so does where one word ends and
  the next begins, so "50 Free" and "50Free" are two events. Turkish ı and İ don't match I and i.
- In those comparisons, in the order of events and in the draw, U+2018, U+2019, U+02BC, U+00B4, U+0060,
  U+02BB, U+2032, U+1FFD and U+1FEF count as the plain apostrophe, and U+2010 to U+2014 and U+2212 as
  the plain hyphen. `ŉ` (U+0149) is a letter of its own, which matches neither `ʼn` nor `'n`.
- Names and teams print as typed, on the sheet and in messages, but with their spaces tidied.
- Without an events file, an event is printed with the spelling that sorts first among its kept lines,
  which puts capitals before small letters, and plain marks before the others. Events that differ only
  by leading zeros are in the order of those titles, taking the marks as plain, so "01 Free" is before
  "1 Free".

### Both files
- Either may be `-`, but not both, and both are read by the same CSV rules.
- Both are read before either is checked, so an unreadable one gives exit code 2 even if the other is
  bad. So does `--min-heat` above `--lanes`, even if every listed event overrides them.
- A file with nothing below its header is refused. After a bad header, a misplaced quote, a lone CR
  outside quotes or text that isn't UTF-8, later problems aren't looked for.
- Every row has to have as many cells as the header. Rows whose cells are all blank are skipped, even
  if one of those cells has a line break.
- The quote marks that can't be all of an event, a name or a team are `"`, `“`, `”`, `〃` and the
  apostrophes. Spaces and invisible characters among them make no difference. Other ditto marks, such
  as `„`, `″` and `»`, pass.
- A control character inside an event, a name, a team, a time or a setting is refused. That includes
  the invisible marks that change the direction of text. Other invisible characters are ignored, so a
  time or a setting with nothing else in it is blank.

### The entries
- A time that could be a slip for another is refused: `28:50`, `102.45` and `1:2.45`. So are
  thousandths, a decimal comma and a course letter, as in `28.50Y`. `0.00` is refused as too fast.
- With `--keep-fastest`, any time beats no time. Of lines that tie, the one whose spelling sorts first
  is kept: by name, then team, then event. Of lines that are spelled alike, the first is kept.
- A detail column needn't have a title, and a blank detail differs from any other. Each line is
  compared with the swimmer's first in that event, and one that disagrees is a bad entry. Its message
  names the column by its number, from 1, and by its title if it has one.
- A line that can't be read, such as one with a bad time, is a bad entry even if it's a repeat, and
  doesn't count as a swimmer's first line.
- Alternates can look alike, but lines that are left out can't.
- For look-alikes, accents are ignored as a search box ignores them. So ø, ł, ı and æ match o, l, i
  and ae, and wide letters match plain ones, but й doesn't match и, and the vowel signs of Hindi or
  Thai count. Accents in an event's title count, and the detail columns don't.

### The events file
- Each event is printed with this file's spelling, and a line of its settings. One that nobody entered
  says `No entries.`
- A missing column is blank. `order` is `slowest first` if it's blank, a `limit` is from 1 up, and
  `notes` are ignored. A minimum above the lanes is refused even if one of the two is the command's.
- A column with no title is refused like any other unknown one, and only `notes` may be there twice.
- Its numbers are read as the options' are: `+6` and `06` are 6, and `6.0` or one above
  9,223,372,036,854,775,807 is refused.
- Each bad row is listed with its first problem. An event that's listed again is reported even if its
  first row has a bad setting.

### Messages
- Left-out lines are reported first, and then look-alikes, each in line order. Both come before the
  sheet is written, so they're all reported even if it's cut short, and neither is if a file is
  refused. Warnings about the minimum come last.
- A look-alike doesn't change the exit code. Nor does a message that can't be written, unless it's the
  report of a left-out line.
