#!/bin/sh
# Runs the built program, $PROGRAM, on voyages far larger than any real one.
set -eu

# Writes a voyage of $1 passages, each after a stay of up to $2 weeks, and with $3 dates, if given.
voyage() {
  echo 'start 2027-01-04'
  for number in $(seq "$1"); do
    echo "passage Leg $number"
    echo "stay 0 to $2 weeks"
    echo 'sail 12 days'
    echo 'scores 1 2 3 4 5 6 7 8 9 10 5 0'
    echo 'avoid Nov 15 to Mar: cyclones'
    seq -f 'arrive by 9999-12-31: booking %g' "${3:-0}"
  done
}

expect_departures() {
  found=$(grep -o "class='departure'" chart.svg | wc -l)
  [ "$found" -eq "$1" ] || { echo "expected $1 departures, but got $found"; exit 1; }
}

voyage 100 104 | "$PROGRAM" -o chart.svg
expect_departures 100

# These stays could last until the calendar's final century.
voyage 10 41500 | "$PROGRAM" -o chart.svg
expect_departures 10

voyage 100 104 100 | "$PROGRAM" -o chart.svg
expect_departures 100

voyage 10 41500 20 > plan
"$PROGRAM" plan --list | grep -q '^Total score .* without the dates)$'

# Every week of those centuries is too late for this date.
echo 'leave by 2027-01-01' >> plan
"$PROGRAM" plan --list -o list 2> err || [ $? -eq 1 ]
grep -q '^No itinerary: passage 10 misses its dates' list

# A huge file that is no voyage is replaced without being read whole. This one takes no disk space.
truncate -s 2G chart.svg
voyage 1 20 | timeout 5 "$PROGRAM" -o chart.svg
expect_departures 1
