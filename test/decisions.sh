#!/bin/sh
# Checks that the built program, $PROGRAM, finds the one open clash among very many for one trip,
# without searching the orders for each. It runs in an empty folder.
set -eu

# Both rooms hear the trip's first 100,000 orders. Then each gives 400 more while out of touch, and
# only the clash between the last of each is left open.
printf '%s\n' 'rooms north south' 'buses bus12' '22:00 south out-of-range' '24:00 south in-range' > day
awk 'BEGIN {
  for (n = 0; n < 100000; n++) {
    printf "%02d:%02d:%02d north cancel 7A\n", 1 + n / 5000, n / 100 % 50, n % 100 / 2
  }

  for (n = 0; n < 400; n++) {
    print "23:00 north detour 7A via Quay"
    print "23:00 south lift-detour 7A"
  }
}' >> day

timeout 30 "$PROGRAM" run day > report || { echo "exit code $?"; exit 1; }
[ "$(grep -c ' closed ' report)" = 159999 ]
grep -q ' open  *north#100400 .* beats south#400 ' report
