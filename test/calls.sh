#!/bin/sh
# Checks that the built program, $PROGRAM, gets through very many calls, and one very long one. It
# runs in an empty folder.
set -eu

# Plays 100,000 orders with the bus out of range throughout, so it only has what it's phoned. The
# argument is the awk code that prints order number n, whose time is `at`, and any call about it.
check_day() {
  printf '%s\n' 'rooms north south' 'buses bus12' '00:00 bus12 out-of-range' > day
  awk 'BEGIN {
    for (n = 1; n <= 100000; n++) {
      at = sprintf("%02d:%02d:%02d", 1 + n / 5000, n / 100 % 50, n % 100 / 2)
      '"$1"'
    }
  }' >> day
  echo '23:00 north phone bus12 t100000' >> day
  timeout 30 "$PROGRAM" run day > report || { echo "exit code $? with: $1"; exit 1; }
  grep -qF 'OK: every node had every order' report
}

# The last call brings them all.
check_day 'print at, "north cancel t" n'

# Each is phoned at once, for many trips and for one.
check_day 'print at, "north cancel t" n; print at, "north phone bus12 t" n'
check_day 'print at, "north cancel 7A"; print at, "north phone bus12 7A"'

# The bus is far behind, and each call brings one order, or none.
check_day 'print at, "north cancel t" n; print "22:00 north phone bus12 t" n'
check_day 'print at, "north cancel t" n; print at, "north phone bus12 t1"'

# The last call's own order comes early, but each lift that it brings depends on one more detour,
# whose lift comes later still.
check_day 'print at, "north detour d" n " via Quay"
  print at, n == 1 ? "north cancel t100000" : "north lift d" n - 1'

# The call brings one order for another trip, which all the rest end.
check_day 'print at, n == 2 ? "north cancel t100000" : "north cancel 9B"'
