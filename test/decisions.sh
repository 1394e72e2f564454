#!/bin/sh
# Checks that the built program, $PROGRAM, finds the one open clash among very many for one trip,
# without searching the orders for each. It runs in an empty folder.
set -eu

# Each of south's lifts loses to north's detour, and closes the clash of the lift before it.
printf '%s\n' 'rooms north south' 'buses bus12' '00:00 south out-of-range' \
  '00:01 north detour 7A via Quay' '22:00 south in-range' > day
awk 'BEGIN {
  for (n = 0; n < 100000; n++) {
    printf "%02d:%02d:%02d south lift-detour 7A\n", 1 + n / 5000, n / 100 % 50, n % 100 / 2
  }
}' >> day

timeout 30 "$PROGRAM" run day > report
[ "$(grep -c ' closed ' report)" = 99999 ]
grep -q ' open .* beats south#100000 ' report
