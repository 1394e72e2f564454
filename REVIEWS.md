# Reviews

## 2027-01-06, at 524a53a
**No bug found.**

### What was tried
- 6,000 random scripts, checked by a separate program for the rules in README.md and NOTES.md: the
  order of applying, calls, catching up, what trips follow, clashes and their status, and the count
  of orders. They had up to 5 rooms, every kind of event, many events at one moment, no delay or
  long ones, up to 80% loss and 100% repeats. All agreed, over 35,295 calls and 93,101 clashes.
- The 22 given cases, bad calls, a byte-order mark, CR LF, non-Latin names, `#` in a road, extreme
  seeds, times and delays, a script from a link or a pipe, and a full disk.
- Large runs: 1,000 buses with 5,000 orders, 50,000 buses, 100 rooms, 50,000 calls, a million
  clashes, and 2,000 orders at once. The worst was the 1,000-bus day with `delay 1s to 5m`, which
  took 22 seconds and 2.6 GB.

### For the owner to decide
Each of these was seen, and could hurt a user. None breaks a rule as the project now states it.

1. **Short, regular outages can keep a bus behind for hours, with no restart.** Here the radio loses
   nothing by chance, south is running, and the bus is in range for 50 seconds of every minute. It
   gets the 08:00 cancellation at 12:00:52, once the outages stop, and the run passes. With each
   outage ten seconds earlier, it gets it at 08:00:52. The limit that was accepted is much like
   this, but only speaks of a bus that keeps restarting. Does it cover this too? In bash:

       { printf 'rooms north south\nbuses bus12\nloss 0%%\nrepeat 0%%\ndelay 1s to 1s\n'
         printf '08:00 north crash\n08:00 bus12 out-of-range\n08:00 south cancel 7A\n'
         for t in {08..11}:{00..59}; do
           echo "$t:45 bus12 out-of-range"; echo "$t:55 bus12 in-range"
         done
       } | tmp/main run -

2. **A call can start another trip's detour that was lifted long before.** This bears on the open
   question in NOTES.md. In the script below, the call about 7A brings the detour for 9B, but not its
   lift. So the bus follows that detour from 09:00 until 17:00:40, though the room that phoned had
   lifted it at 08:02. NOTES.md only says that a bus may follow such a detour "for a moment".

       rooms north south
       buses bus12
       07:00 bus12 out-of-range
       08:00 north detour 9B via Quay
       08:01 north cancel 7A
       08:02 north lift 9B
       09:00 north phone bus12 7A
       17:00 bus12 in-range

3. **Catching up over a slow link brings only 32 orders for each round trip.** Take one room, no
   loss, `slow bus12 by 40m`, and a bus that's back in range at 09:00. If it missed 33 orders, it has
   32 at 10:20 and the last at 11:40, after some 160 answers to its polls. If it missed 500, it has
   them at 30:20. README.md called it proved that N answered polls bring N orders, but the proof
   only covers polls that are each sent after the replies to the one before.

4. **Two trips can look the same.** After `cancel 7A`, a `lift 7A` that ends in a no-break space, as
   pasted text may, is taken for another trip. The cancellation stands, and the summary has two rows
   that both read `7A  1 of 1`, with no warning.

5. **Two limits that are already settled behave as described,** and both runs pass. A bus that's out
   of range for one second at each restart, every 30 seconds, stayed behind for four hours. Two
   buses that could each reach only one side of a clash ended on different orders.

## 2027-01-06, at 9e22527
**No bug found.** This looked where the review above didn't, and didn't check what's called proved.

### What was tried
- 2,000 generated days against builds from before the last two tickets. `generate` and runs without
  calls print just what they did before calls came. Arrival times and radio counts are as they were
  before pairs came, and a city day takes as long.
- The same days run again, with their lines shuffled, with `--seed`, with each call made twice, and
  with calls about an unknown trip. Nothing changed that shouldn't have.
- Other line endings, invisible and wide characters, odd times and delays, names that are keywords,
  a script twice over, a run piped into a run, a folder, closed input and output, and bad options.
- The 1,000-bus day with 24,000 reboots, 20,000 calls, every bus down for 23 hours, 90% loss, 100%
  repeats, long delays, and a last order six days later. A room with many clashes, rebooted 960
  times. All passed, in under 25 seconds but for item 5.

### For the owner to decide
Each of these was seen, and each run passes. Unless it says otherwise, a script begins with
`rooms north` and `buses bus12`.

1. **A line that ends in a lone CR can swallow the next order, with no warning.** With
   `08:00 north detour 7A via Quay\r08:05 north lift 7A`, one order is issued, and the bus follows
   `detour 7A via Quay 08:05 north lift 7A`. With `# fire\r08:05 north cancel 7A`, none is. A form
   feed does the same, and so does U+2028 in a comment. It isn't listed as a bug since README.md
   doesn't say what ends a line, and it takes mixed endings: a script with only CRs was refused.

2. **A crash during a call can start a detour that the same call lifts.** With `seed 2`, the bus saves
   the detour and not the lift. It follows that detour from its restart until 17:00:24, and would
   have been right without the call. The ticket allows a crash here, but as in item 2 above, this is
   far longer than NOTES.md's "for a moment".

       07:00 bus12 out-of-range
       08:00 north detour 7A via Quay
       08:01 north lift 7A
       08:59 bus12 crash-on-save
       09:00 north phone bus12 7A
       09:01 bus12 restart
       17:00 bus12 in-range

3. **The summary doesn't name an order that was saved in a crash and never sent.** Take
   `08:00 north detour 7A via Quay`, `08:10 north crash-on-save` and `08:11 north cancel 7A`. With
   `seed 1` the cancellation is lost, and named. With `seed 2` it's kept, but north stays down, so
   the bus is no better off. The summary only says that it "has 1 of 2 orders". An order like that
   also turns a clash `closed`, though no running node has it.

4. **A room catches up from a bus by only 32 orders for each turn of the bus's polls,** even on a
   perfect radio. Here bus12 alone has r1's 1,000 orders, and r2 and bus14 have them at 11:08:29.
   If r1 doesn't crash, they have them at 09:01:31. In bash:

       { printf 'rooms r1 r2 r3 r4 r5 r6 r7 r8\nbuses bus12 bus14\n'
         printf 'loss 0%%\nrepeat 0%%\ndelay 1s to 1s\n'
         printf '07:00 r%s crash\n' {2..8}
         printf '08:00 r1 cancel t%s\n' {1..1000}
         printf '07:00 bus14 out-of-range\n09:00 bus14 in-range\n09:00 r2 restart\n09:00 r1 crash\n'
       } | tmp/main run -

5. **Long delays take about ten times the memory that README.md gives.** Add `delay 1s to 40m` to
   `generate --rooms 8 --buses 1000 --trips 2000 --orders 5000 --hours 24`, and it takes 52 seconds
   and 7 GB, without `--timeline`. With `delay 1s to 2h`, it takes 72 seconds and 8 GB.

6. **Two ways to write a script that means something else.** After `23:50 north cancel N1`, the line
   `00:10 north lift N1` happens first, so the trip stays canceled. It has to be `24:10`, which
   README.md only hints at. And `slow` on a link that's `cut` mends the cut, so orders get through.

7. **NOTES.md says a little too much of a crash:** that the timeline says how many orders a node was
   sent and didn't save. A bus that's holding an early order when it gets a plain `crash` forgets it
   with no count. It does fetch the order again.
