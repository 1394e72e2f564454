#!/bin/sh
# Runs a large city's day through the built program, $PROGRAM, and then a day on which all the rooms
# fight over one trip. It runs in an empty folder.
set -eu

check_day() {
  "$PROGRAM" generate "$@" > day
  "$PROGRAM" run day > report
  grep -qF 'OK: no order was applied early or twice.' report
  grep -qF 'OK: every node had every order' report
}

# Every row of the table of trips has to count all the buses.
check_agreement() {
  rows=$(grep -c '^trip' report)
  agreed=$(grep -c "^trip[0-9]* *$1 of $1 " report)
  [ "$rows" = "$agreed" ] || { echo "the buses agree on only $agreed of $rows trips"; exit 1; }
}

check_day --rooms 8 --buses 1000 --trips 2000 --orders 5000 --hours 24
check_agreement 1000

check_day --rooms 3 --buses 20 --trips 1 --orders 10000
check_agreement 20
grep -q ' beats ' report
