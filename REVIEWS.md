# Reviews

## 2027-01-06, at 025ae74

**No bug was found.**

### What was tried

All of it was on the built program.

- 6,000 random meets against a model written for this review: 1 to 10 lanes, circles, minimums,
  ties, namesakes, mixed spellings, events files, limits, fastest first and `--keep-fastest`, in every
  separator and column order. The heats, lanes, alternates, reports and exit codes all agreed.
- 10,000 files damaged with stray quotes, line breaks, separators and bad bytes. None panicked, and
  each that was accepted had as many swimmers and reports as lines. In 3,000 draws, a three-way tie
  fell evenly.
- The edges of times and options, odd Unicode, a header pasted twice, files cut short, a link, the
  sheet piped back in, one file as both inputs, and closed or full streams.
- 500,000 lines: all tied, all one swimmer, all bad, in one heat, and each in its own event. Also
  500,000 columns, and very long cells. Each took under 3 seconds.

### For the owner to decide

Each of these exits with 0, and could hurt an organizer. None is counted as a bug, since it follows a
written rule or could fairly be wanted. They were run with `--lanes 4 --draw 1 --min-heat 1`, under
the header `event,name,team,time` unless another is given.

1. **A team column with another title is ignored without a word.** Under `event,name,club,time`,
   with `--keep-fastest`, `50 Free,Ann Lee,Eels,30.00` and `50 Free,Ann Lee,Otters,29.00` become one
   swimmer, and the Eels' Ann has no lane. She's reported as left out, but just as any resent entry
   is. Should there be a warning when a file has no `team` column?
2. **With `--keep-fastest`, a slip replaces a good time.** `800 Free,Ann,Eels,9:50.00`, resent as
   `9.48`, is seeded first at 9.48. So is a last line that's cut short: `10:05.00` cut to `10` is
   10.00. The reports give no times, so these look like any other. Should they give both times?
3. **A resent line that differs a little gets a second lane, with no report.** `50 Free,Ann,Eels,30.00`
   and `50 Free,Ann,,29.00` are two swimmers, even with `--keep-fastest`. So is a line pasted with its
   columns in another order, `50 Free,Eels,Ann,29.00`. Should a blank team be refused when a namesake
   in that event has one?
4. **A left-out line goes unreported if standard error can't be written.** With `--keep-fastest` and
   `2>/dev/full` or `2>&-`, the sheet prints, and nothing on it says that lines were left out. Rule 1
   in NOTES.md makes no exception for that. Should it give exit code 4, or should the sheet count them?
5. **A decimal comma passes if the row is also a cell short.** Under `event,name,team,time,notes`,
   `50 Free,Ann,Eels,28,50` is read as 28.00 with a note of 50, and ranks ahead of 28.10. Should a
   time have to have a decimal point? A spreadsheet does save 28.00 as `28`.
6. **Some marks that look like an apostrophe still split an event.** Without an events file,
   `Women´s Free` (U+00B4), `Womenʻs Free` (U+02BB) and ``Women`s Free`` are each seeded apart from
   `Women's Free`. The first is a common slip on European keyboards. Should they count as `'` too?
   That would redraw the ties that involve them.

## 2027-01-06, at f818046

**No bug was found.** This review looked where the one above didn't, whose questions are still open.

### What was tried

Most of it was on the program from `stet release`, which README.md tells users to run.

- Every event of 1 to 10 lanes and up to six full heats, with each minimum and a circle of 0 to 5.
  All 14,190 agreed with a model that deals and then moves swimmers one at a time, as SPEC.md words
  it. The program from `stet build` printed the same sheet.
- Every Unicode character in a name, on the sheet and in the reports. The matching of 157,000 case
  and accent variants, against Python's. Every time of up to seven characters from `0169:.`, and the
  order of 12,500 titles.
- Slow and non-blocking pipes, named pipes, a terminal, signals while reading, a file size limit, and
  a named pipe replaced while it was read. Odd file names, and empty, repeated or extra arguments.
- Byte-order marks, mixed line endings, line numbers after blank rows, files pasted together, names
  that look like the sheet's own words, and the largest settings in an events file.
- 400,000 names that aren't ASCII, 400,000 accents on one letter, 20,000 long titles and 2,000,000
  blank rows. Each took under 5 seconds.

### For the owner to decide

As above, each of these exits with 0 and isn't counted as a bug, and the options and the header are
the same. The numbers go on from that list.

7. **A swimmer who's resent with another spelling can push a rival out of a limit.** With
   `--keep-fastest` and a limit of 2, `50 Free,Zoë Lee,Eels,30.00`, `50 Free,Bo,Eels,31.00` and
   `50 Free,Zoe Lee,Eels,29.00` give Zoë both lanes, and Bo is an alternate. Nothing is reported.
   Accents count, as NOTES.md says. Should names that differ only by accents get a warning?
8. **With `--keep-fastest`, lines that an ignored column tells apart are merged.** Under
   `event,name,surname,team,time`, `50 Free,Ann,Lee,Eels,30.00` and `50 Free,Ann,Park,Eels,29.00`
   are one swimmer, and Ann Lee has no lane. With a `course` column, `55.00,SCY` replaces
   `1:02.00,LCM`. The reports read like any other. Should they say when ignored cells differ?
9. **Some ditto marks still become an event or a team.** `50 Free,Ann,Eels,30.00` and then
   `„,Bo,Eels,29.00` put Bo alone in an event called `„` (U+201E), the German opening quote. `″`
   (U+2033) and `»` do the same. An events file catches it in an event, but not in a team. Without
   one, a minimum above 1 warns only of a small event. Should these be refused, as `"` is?
10. **A time that's been rounded to tenths is taken as exact.** `01:02.4`, as a spreadsheet's
    `mm:ss.0` format shows 1:02.43, is read as 1:02.40 and ranks ahead of 1:02.41. With
    `--keep-fastest`, it also replaces that swimmer's own `1:02.43`. Should a time with minutes have
    to have two decimals?
11. **Renumbering an event can change who makes its limit.** With a limit of 1, and Ann and Bo of the
    Eels both on 30.00, Ann swims in `3 Free` and Bo in `4 Free`. README.md says that this can
    redraw a tie. So adding an event to a numbered meet can take away a lane that was published. Is
    that acceptable, given that an events file sets the order without numbers?
12. **A line that's commented out is still seeded.** Without an events file, `#50 Free,Cy,Eels,29.00`
    puts Cy in an event called `#50 Free`. Should README.md say that a scratch has to be deleted?

Two slips in an events file pass, but neither changed a swimmer's heat or lane:

- If the only columns are `event` and `notes`, a header that's pasted twice adds an event called
  `event`, with `No entries.`
- A header of just `event` and a tab is read as one column, so its untitled second column isn't
  refused, as it is after `event;`. A row of a tab and `2` then adds an event called `2`.
