#!/bin/sh
# Tests the output and exit codes of the built program, $PROGRAM. It runs in an empty folder.
set -eu

# Runs a command, saves what it prints in the files out and err, and checks its exit code.
expect_exit() {
  expected_code=$1
  shift
  code=0
  "$@" > out 2> err || code=$?
  if [ "$code" != "$expected_code" ]; then
    echo "$*: expected exit code $expected_code, but got $code: $(cat err)"
    exit 1
  fi
}

expect_text() {
  grep -qF -- "$2" "$1" || { echo "expected '$2' in $1, but got: $(cat "$1")"; exit 1; }
}

printf 'event,name,team,time\n50 Free,Ann,Eels,NT\n50 Free,Bo,Eels,31.00\n' > entries.csv
expect_exit 0 "$PROGRAM" entries.csv --lanes 6 --draw 1 --min-heat 2
expect_text out '1     3  Bo    Eels  31.00'
expect_text out '1     4  Ann   Eels     NT'

expect_exit 3 "$PROGRAM" - --lanes 6 --draw 1 < entries.csv
expect_text err 'a minimum heat size of 3 is impossible'

{ cat entries.csv; echo '50 Free,Bo,Eels,30.00'; } > resent.csv
expect_exit 0 "$PROGRAM" --keep-fastest resent.csv --lanes 6 --draw 1 --min-heat 2
expect_text out '1     3  Bo    Eels  30.00'
expect_text err 'heats: line 3: left out Bo, since line 4 is kept'

expect_exit 2 "$PROGRAM" resent.csv --lanes 6 --draw 1 --keep-fastest=no
expect_text err "doesn't take a value"

if [ -w /dev/full ]; then
  expect_exit 4 sh -c '"$PROGRAM" entries.csv --lanes 6 --draw 1 > /dev/full'
  expect_text err 'the sheet is incomplete'

  expect_exit 4 sh -c '"$PROGRAM" resent.csv --lanes 6 --draw 1 --keep-fastest > /dev/full'
  expect_text err 'line 3: left out Bo'

  # A report that's lost stops the sheet, but any other message that's lost changes nothing.
  for lost in '2> /dev/full' '2>&-'; do
    expect_exit 4 sh -c '"$PROGRAM" resent.csv --lanes 6 --draw 1 --keep-fastest '"$lost"
    test ! -s out

    expect_exit 3 sh -c '"$PROGRAM" entries.csv --lanes 6 --draw 1 --keep-fastest '"$lost"
    expect_text out 'HEAT SHEET'
    expect_exit 1 sh -c '"$PROGRAM" resent.csv --lanes 6 --draw 1 '"$lost"
  done
fi

expect_exit 2 "$PROGRAM" missing --lanes 6 --draw 1
expect_text err 'no such file or folder'

expect_exit 0 "$PROGRAM" --help
expect_text out usage
expect_text out --keep-fastest
