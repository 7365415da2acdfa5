#!/bin/sh
# Runs the built program, $PROGRAM, on far more entries than any meet has, most of them tied.
set -eu

# Half are in one event, and the rest in a thousand others.
awk 'BEGIN {
  for (i = 0; i < 200000; i++) {
    event = i % 2 ? 1001 : int(i / 2) % 1000 + 1
    time = i % 7 ? sprintf("%d.%02d", 25 + i % 30, i % 97) : "NT"
    printf "Event %d,swimmer%d,team%d,%s\n", event, i, i % 40, time
  }
}' > rows

seed() { { echo event,name,team,time; cat; } | "$PROGRAM" - --lanes 8 --draw 2027 "$@"; }

seed < rows > sheet
sort -r rows | seed > reordered
cmp sheet reordered

# Read back as entries, the sheet has exactly the rows that went in.
expect_every_row() {
  awk '/^Event / { event = $0 } $3 ~ /^swimmer/ { print event "," $3 "," $4 "," $5 }' "$1" |
    sort > printed
  sort rows | cmp - printed
}

expect_every_row sheet

# The same entries with an events file, most of whose 50,000 events nobody entered.
awk 'BEGIN {
  for (i = 1; i <= 50000; i++) {
    printf "Event %d,%d,%s,%s\n", i, 6 + i % 5, i % 3 ? "" : "fastest first", i % 2 ? 60 : ""
  }
}' > events

{ echo event,lanes,order,limit; cat events; } > events.csv
seed --events events.csv < rows > listed
expect_every_row listed

# The odd events have 60 lanes each: 500 of them for 100 swimmers, and one for 100,000.
test "$(grep -c '^ *Alt ' listed)" = $((500 * 40 + 99940))
test "$(grep -c '^No entries' listed)" = $((50000 - 1001))

# With both files in another order, each event has the same lines.
by_event() { awk '/^Event / { event = $0 } NF { print event ": " $0 }' | sort -s -t: -k1,1; }

{ echo event,lanes,order,limit; sort -r events; } > events.csv
sort -r rows | seed --events events.csv > relisted
by_event < listed > first
by_event < relisted | cmp - first

# Every swimmer is sent three times, in capitals and with no time on either side of the real line.
# Those in capitals are left out, unless the real line has no time either, and then the first wins.
awk -F, '{ print $1 "," toupper($2) "," $3 ",NT" }' rows > resent
sed '/,NT$/s/swimmer/SWIMMER/' rows | seed > expected
cat resent rows resent | seed --keep-fastest > fastest 2> reported
cmp expected fastest

awk -F, '{ name[NR] = $2; kept[NR] = $4 == "NT" ? NR : NR + 200000 } END {
  for (at = 1; at <= 600000; at++) {
    i = (at - 1) % 200000 + 1
    if (at == kept[i]) continue
    shown = at > 200000 && at <= 400000 ? name[i] : toupper(name[i])
    printf "heats: line %d: left out %s, since line %d is kept\n", at + 1, shown, kept[i] + 1
  }
}' rows | cmp - reported

# The same lines with a course, on which only the very last disagrees with its swimmer's first.
code=0
{ echo event,name,team,time,course; cat resent rows resent | sed 's/$/,LCM/; $s/LCM$/SCY/'; } |
  "$PROGRAM" - --lanes 8 --draw 2027 --keep-fastest > no_sheet 2> reported || code=$?
test "$code" = 1
test ! -s no_sheet
cmp - reported <<END
heats: line 600001: SWIMMER199999 is already entered in Event 1001, on line 200001, but column 5 (course) differs
heats: no sheet was printed
END

# One name is on 200,000 teams, then on each of them again with an accent, and last on no team.
awk 'BEGIN {
  for (i = 0; i < 200000; i++) printf "Event 1,Zoe,team%d,NT\n", i
  for (i = 0; i < 200000; i++) printf "Event 1,Zoë,team%d,NT\n", i
  print "Event 1,Zoe,,NT"
}' | seed > alike 2> reported
test "$(grep -c ' NT$' alike)" = 400001

awk 'BEGIN {
  for (i = 2; i < 200002; i++) printf "heats: line %d: Zoë may be the swimmer on line %d\n", i + 200000, i
  print "heats: line 400002: Zoe may be the swimmer on line 2"
}' | cmp - reported
