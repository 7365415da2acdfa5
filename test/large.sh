#!/bin/sh
# Runs the built program, $PROGRAM, on far more entries than any meet has, most of them tied.
set -eu

# Half are in one event, and the rest in a thousand others.
awk 'BEGIN {
  for (i = 0; i < 200000; i++) {
    event = i % 2 ? 1001 : int(i / 2) % 1000 + 1
    time = i % 7 ? sprintf("%d.%02d", 25 + i % 30, i % 97) : "NT"
    printf "Event %d,swimmer%d,team%d,%s\n", event, i, i % 40, time
  }
}' > rows

seed() { { echo event,name,team,time; cat; } | "$PROGRAM" - --lanes 8 --draw 2027; }

seed < rows > sheet
sort -r rows | seed > reordered
cmp sheet reordered

# Read back as entries, the sheet has exactly the rows that went in.
awk '/^Event / { event = $0 } $3 ~ /^swimmer/ { print event "," $3 "," $4 "," $5 }' sheet |
  sort > printed
sort rows | cmp - printed
