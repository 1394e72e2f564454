#!/bin/sh
# Checks that the built program, $PROGRAM, gets through a long outage in time that's in line with
# the number of orders. It runs in an empty folder.
set -eu

# Over ten hours, each of two rooms cancels 50,000 trips of its own, so nothing clashes.
awk 'BEGIN {
  for (n = 0; n < 50000; n++) {
    at = sprintf("%02d:%02d:%02d", 1 + n / 5000, n / 100 % 50, n % 100 / 2)
    print at, "north cancel n" n
    print at, "south cancel s" n
  }
}' > orders

# Plays the orders along with these events. That takes a second or two, or minutes if each order
# is compared with all the others.
check_day() {
  printf '%s\n' 'rooms north south' 'buses bus12' "$@" | cat - orders > day
  timeout 30 "$PROGRAM" run day > report || { echo "exit code $? with: $*"; exit 1; }
  grep -qF 'OK: every node had every order' report
}

check_day '00:00 south out-of-range' '12:00 south in-range'
