#!/bin/sh
# Checks that the built program, $PROGRAM, gets through any long outage in time that's in line with
# the number of orders. It runs in an empty folder.
set -eu

# Over ten hours, each of two rooms cancels 50,000 trips of its own, so nothing clashes.
awk 'BEGIN {
  for (n = 0; n < 50000; n++) {
    at = sprintf("%02d:%02d:%02d", 1 + n / 5000, n / 100 % 50, n % 100 / 2)
    print at, "north cancel n" n
    print at, "south cancel s" n
  }
}' > orders

# Plays the orders along with these events. That takes a second or two, or minutes if each order
# is compared with all the others.
check_day() {
  printf '%s\n' 'rooms north south' 'buses bus12' "$@" | cat - orders > day
  timeout 30 "$PROGRAM" run day > report || { echo "exit code $? with: $*"; exit 1; }
  grep -qF 'OK: every node had every order' report
}

# Each kind of trouble, for a room and for a bus.
for node in south bus12; do
  check_day "00:00 $node out-of-range" "12:00 $node in-range"
  check_day "02:00 $node crash" "10:00 $node restart"
  check_day "02:00 $node crash-on-save" "10:00 $node restart"
  check_day "00:00 $node cut north" "12:00 $node mend north"
  check_day "00:00 $node slow north by 6h" "12:00 $node mend north"
done
