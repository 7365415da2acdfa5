# Reviews

## 2027-01-06, at 025ae74

**No bug was found.**

### What was tried

All of it was on the built program.

- 6,000 random meets against a model written for this review: 1 to 10 lanes, circles, minimums,
  ties, namesakes, mixed spellings, events files, limits, fastest first and `--keep-fastest`, in every
  separator and column order. The heats, lanes, alternates, reports and exit codes all agreed.
- 10,000 files damaged with stray quotes, line breaks, separators and bad bytes. None panicked, and
  each that was accepted had as many swimmers and reports as lines. In 3,000 draws, a three-way tie
  fell evenly.
- The edges of times and options, odd Unicode, a header pasted twice, files cut short, a link, the
  sheet piped back in, one file as both inputs, and closed or full streams.
- 500,000 lines: all tied, all one swimmer, all bad, in one heat, and each in its own event. Also
  500,000 columns, and very long cells. Each took under 3 seconds.

### For the owner to decide

Each of these exits with 0, and could hurt an organizer. None is counted as a bug, since it follows a
written rule or could fairly be wanted. They were run with `--lanes 4 --draw 1 --min-heat 1`, under
the header `event,name,team,time` unless another is given.

1. **A team column with another title is ignored without a word.** Under `event,name,club,time`,
   with `--keep-fastest`, `50 Free,Ann Lee,Eels,30.00` and `50 Free,Ann Lee,Otters,29.00` become one
   swimmer, and the Eels' Ann has no lane. She's reported as left out, but just as any resent entry
   is. Should there be a warning when a file has no `team` column?
2. **With `--keep-fastest`, a slip replaces a good time.** `800 Free,Ann,Eels,9:50.00`, resent as
   `9.48`, is seeded first at 9.48. So is a last line that's cut short: `10:05.00` cut to `10` is
   10.00. The reports give no times, so these look like any other. Should they give both times?
3. **A resent line that differs a little gets a second lane, with no report.** `50 Free,Ann,Eels,30.00`
   and `50 Free,Ann,,29.00` are two swimmers, even with `--keep-fastest`. So is a line pasted with its
   columns in another order, `50 Free,Eels,Ann,29.00`. Should a blank team be refused when a namesake
   in that event has one?
4. **A left-out line goes unreported if standard error can't be written.** With `--keep-fastest` and
   `2>/dev/full` or `2>&-`, the sheet prints, and nothing on it says that lines were left out. Rule 1
   in NOTES.md makes no exception for that. Should it give exit code 4, or should the sheet count them?
5. **A decimal comma passes if the row is also a cell short.** Under `event,name,team,time,notes`,
   `50 Free,Ann,Eels,28,50` is read as 28.00 with a note of 50, and ranks ahead of 28.10. Should a
   time have to have a decimal point? A spreadsheet does save 28.00 as `28`.
6. **Some marks that look like an apostrophe still split an event.** Without an events file,
   `Women´s Free` (U+00B4), `Womenʻs Free` (U+02BB) and ``Women`s Free`` are each seeded apart from
   `Women's Free`. The first is a common slip on European keyboards. Should they count as `'` too?
   That would redraw the ties that involve them.
