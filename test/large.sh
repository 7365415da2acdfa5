#!/bin/sh
# Runs the built program, $PROGRAM, on far more entries than any meet has, most of them tied.
# Each check is a function, which runs in an empty folder of its own.
set -eu

# Prints 200,000 entries. Half are in one event, and the rest in a thousand others.
entries() {
  awk 'BEGIN {
    for (i = 0; i < 200000; i++) {
      event = i % 2 ? 1001 : int(i / 2) % 1000 + 1
      time = i % 7 ? sprintf("%d.%02d", 25 + i % 30, i % 97) : "NT"
      printf "Event %d,swimmer%d,team%d,%s\n", event, i, i % 40, time
    }
  }'
}

# The same swimmers, in capitals and with no time.
resent_entries() { entries | awk -F, '{ print $1 "," toupper($2) "," $3 ",NT" }'; }

entries_sent_three_times() { resent_entries; entries; resent_entries; }

# Prints 50,000 rows of an events file. Nobody has entered most of them.
events() {
  awk 'BEGIN {
    for (i = 1; i <= 50000; i++) {
      printf "Event %d,%d,%s,%s\n", i, 6 + i % 5, i % 3 ? "" : "fastest first", i % 2 ? 60 : ""
    }
  }'
}

with_header() { echo "$1"; cat; }

run_heats() { "$PROGRAM" - --lanes 8 --draw 2027 "$@"; }

seed() { with_header event,name,team,time | run_heats "$@"; }

# Read back as entries, the sheet in this file has exactly the rows that went in.
expect_every_entry() {
  awk '/^Event / { event = $0 } $3 ~ /^swimmer/ { print event "," $3 "," $4 "," $5 }' "$1" |
    sort > printed
  entries | sort | cmp - printed
}

# Prints the lines of the sheet in this file, with its events in a fixed order.
by_event() { awk '/^Event / { event = $0 } NF { print event ": " $0 }' "$1" | sort -s -t: -k1,1; }

every_entry_is_seeded_alike_in_any_order() {
  entries | seed > sheet
  expect_every_entry sheet

  entries | sort -r | seed > reordered
  cmp sheet reordered
}

listed_events_are_seeded_alike_in_any_order() {
  events | with_header event,lanes,order,limit > events.csv
  entries | seed --events events.csv > sheet
  expect_every_entry sheet

  # The odd events have a limit of 60: 500 of them for 100 swimmers, and one for 100,000.
  test "$(grep -c '^ *Alt ' sheet)" = $((500 * 40 + 99940))
  test "$(grep -c '^No entries' sheet)" = $((50000 - 1001))

  events | sort -r | with_header event,lanes,order,limit > reordered.csv
  entries | sort -r | seed --events reordered.csv > reordered
  by_event sheet > expected
  by_event reordered | cmp - expected
}

# The lines in capitals are left out, unless the real line has no time either. Then the first wins.
the_fastest_line_is_kept_and_the_others_reported() {
  entries_sent_three_times | seed --keep-fastest > sheet 2> reported
  entries | sed '/,NT$/s/swimmer/SWIMMER/' | seed > expected
  cmp expected sheet

  entries | awk -F, '{ name[NR] = $2; kept[NR] = $4 == "NT" ? NR : NR + 200000 } END {
    for (at = 1; at <= 600000; at++) {
      i = (at - 1) % 200000 + 1
      if (at == kept[i]) continue
      shown = at > 200000 && at <= 400000 ? name[i] : toupper(name[i])
      printf "heats: line %d: left out %s, since line %d is kept\n", at + 1, shown, kept[i] + 1
    }
  }' | cmp - reported
}

# Each line has a course, on which only the very last disagrees with its swimmer's first.
one_line_that_disagrees_stops_the_sheet() {
  code=0
  entries_sent_three_times | sed 's/$/,LCM/; $s/LCM$/SCY/' |
    with_header event,name,team,time,course |
    run_heats --keep-fastest > sheet 2> reported || code=$?
  test "$code" = 1
  test ! -s sheet
  cmp - reported <<END
heats: line 600001: SWIMMER199999 is already entered in Event 1001, on line 200001, but column 5 (course) differs
heats: no sheet was printed
END
}

# One name is on 200,000 teams, then on each of them again with an accent, and last on no team.
each_look_alike_gets_one_warning() {
  awk 'BEGIN {
    for (i = 0; i < 200000; i++) printf "Event 1,Zoe,team%d,NT\n", i
    for (i = 0; i < 200000; i++) printf "Event 1,Zoë,team%d,NT\n", i
    print "Event 1,Zoe,,NT"
  }' | seed > sheet 2> reported
  test "$(grep -c ' NT$' sheet)" = 400001

  awk 'BEGIN {
    for (i = 2; i < 200002; i++) {
      printf "heats: line %d: Zoë may be the swimmer on line %d\n", i + 200000, i
    }
    print "heats: line 400002: Zoe may be the swimmer on line 2"
  }' | cmp - reported
}

# If a check fails, its name is the last that was printed.
check() {
  echo "checking $1"
  mkdir "$1"
  (cd "$1"; "$1")
}

check every_entry_is_seeded_alike_in_any_order
check listed_events_are_seeded_alike_in_any_order
check the_fastest_line_is_kept_and_the_others_reported
check one_line_that_disagrees_stops_the_sheet
check each_look_alike_gets_one_warning
