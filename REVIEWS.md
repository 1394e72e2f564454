# Reviews

## 2027-01-06, at 524a53a
**No bug found.**

### What was tried
- 6,000 random scripts, checked by a separate program for the rules in README.md and NOTES.md: the
  order of applying, calls, catching up, what trips follow, clashes and their status, and the count
  of orders. They had up to 5 rooms, every kind of event, many events at one moment, no delay or
  long ones, up to 80% loss and 100% repeats. All agreed, over 35,295 calls and 93,101 clashes.
- The 22 given cases, bad calls, a byte-order mark, CR LF, non-Latin names, `#` in a road, extreme
  seeds, times and delays, a script from a link or a pipe, and a full disk.
- Large runs: 1,000 buses with 5,000 orders, 50,000 buses, 100 rooms, 50,000 calls, a million
  clashes, and 2,000 orders at once. The worst was the 1,000-bus day with `delay 1s to 5m`, which
  took 22 seconds and 2.6 GB.

### For the owner to decide
Each of these was seen, and could hurt a user. None breaks a rule as the project now states it.

1. **Short, regular outages can keep a bus behind for hours, with no restart.** Here the radio loses
   nothing by chance, south is running, and the bus is in range for 50 seconds of every minute. It
   gets the 08:00 cancellation at 12:00:52, once the outages stop, and the run passes. With each
   outage ten seconds earlier, it gets it at 08:00:52. The limit that was accepted is much like
   this, but only speaks of a bus that keeps restarting. Does it cover this too? In bash:

       { printf 'rooms north south\nbuses bus12\nloss 0%%\nrepeat 0%%\ndelay 1s to 1s\n'
         printf '08:00 north crash\n08:00 bus12 out-of-range\n08:00 south cancel 7A\n'
         for t in {08..11}:{00..59}; do
           echo "$t:45 bus12 out-of-range"; echo "$t:55 bus12 in-range"
         done
       } | tmp/main run -

2. **A call can start another trip's detour that was lifted long before.** This bears on the open
   question in NOTES.md. In the script below, the call about 7A brings the detour for 9B, but not its
   lift. So the bus follows that detour from 09:00 until 17:00:40, though the room that phoned had
   lifted it at 08:02. NOTES.md only says that a bus may follow such a detour "for a moment".

       rooms north south
       buses bus12
       07:00 bus12 out-of-range
       08:00 north detour 9B via Quay
       08:01 north cancel 7A
       08:02 north lift 9B
       09:00 north phone bus12 7A
       17:00 bus12 in-range

3. **Catching up over a slow link brings only 32 orders for each round trip.** Take one room, no
   loss, `slow bus12 by 40m`, and a bus that's back in range at 09:00. If it missed 33 orders, it has
   32 at 10:20 and the last at 11:40, after some 160 answers to its polls. If it missed 500, it has
   them at 30:20. README.md called it proved that N answered polls bring N orders, but the proof
   only covers polls that are each sent after the replies to the one before.

4. **Two trips can look the same.** After `cancel 7A`, a `lift 7A` that ends in a no-break space, as
   pasted text may, is taken for another trip. The cancellation stands, and the summary has two rows
   that both read `7A  1 of 1`, with no warning.

5. **Two limits that are already settled behave as described,** and both runs pass. A bus that's out
   of range for one second at each restart, every 30 seconds, stayed behind for four hours. Two
   buses that could each reach only one side of a clash ended on different orders.
