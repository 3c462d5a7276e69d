#!/bin/sh
# Tests the output and exit codes of the built program, $PROGRAM. It runs in an empty folder.
set -eu

# Runs a command, saves what it prints in the files out and err, and checks its exit code.
expect_exit() {
  expected_code=$1
  shift
  code=0
  "$@" > out 2> err || code=$?
  if [ "$code" != "$expected_code" ]; then
    echo "$*: expected exit code $expected_code, but got $code: $(cat err)"
    exit 1
  fi
}

expect_text() {
  grep -qF -- "$2" "$1" || { echo "expected '$2' in $1, but got: $(cat "$1")"; exit 1; }
}

printf '%s\n' departure_flights arrival_flights departure_airline arrival_airline \
  departure_terminal arrival_terminal dates > order.txt
cat > table.csv <<END
name,arrival_terminal,arrival_airline,arrival_flights,departure_terminal,departure_airline,departure_flights,first_date,last_date,minutes
standard,,,,,,,,,60
shuttle,5,BA,1300-1499,,,,,,45
END

expect_exit 0 "$PROGRAM" lookup table.csv order.txt 2027-03-01 BA-1400@5 BA-117@5
expect_text out 'old: 60 min (standard)'
expect_text out 'new: 45 min (shuttle)'

expect_exit 2 "$PROGRAM" lookup missing order.txt 2027-03-01 BA-1400@5 BA-117@5
expect_text err 'no such file or folder'

# A report that didn't fit on the disk mustn't pass for a whole one.
if [ -c /dev/full ]; then
  expect_exit 3 sh -c '"$PROGRAM" journeys table.csv order.txt > /dev/full'
  expect_text err 'mct: the output is incomplete'
fi

expect_exit 3 sh -c '"$PROGRAM" journeys table.csv order.txt >&-'
expect_text err 'mct: the output is incomplete'

expect_exit 0 "$PROGRAM" --help
expect_text out usage
