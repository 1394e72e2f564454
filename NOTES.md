# Notes

## Open questions
None.

## Rules that must always hold
1. No bus applies an order before every order that its room had issued or applied beforehand.
2. No bus applies an order twice, whatever is repeated. No restart makes a bus or a room apply an
   order early or twice.
3. An ended order never comes back, through any late message or restart, or because the order that
   ended it is ended too.
4. After an outage or a restart, a bus catches up on everything that it missed. However often a
   node restarts or comes back in range, it catches up from any running room whose answers get
   through to it.
5. Buses that have the same orders follow the same detour and short turn, or the same cancellation,
   for each trip, however those arrived.
6. Every clash is listed in the summary, and reported by each running room that has both orders.
   Nothing else is reported as one.
7. Every order in a script is counted exactly once, as issued, skipped or lost, and each lost one is
   named.
8. Giving or lifting a short turn alone never ends a detour, nor the reverse. Neither `lift-detour`
   nor `lift-short-turn` ends a cancellation.
9. After a call between a running room and a bus that stays running, the bus has applied every order
   that the room has for that trip.
10. A phoned order survives a restart, and isn't applied again when the radio brings it.
11. If a bus stays running through a call, no order that it applied in that call still stands if the
    room has one that ends it.
12. No stray line ending hides an order.

## Other rules
### Orders
- Every bus applies every order, for all trips, since an order can depend on one for another trip.
- Orders are kept for the whole run, and never expire.
- A lift with nothing to end is still issued.
- Each clashing pair is reported by itself, so its winner needn't be what the trip follows. Buses
  report no clashes.
- A clash's status counts even an order that only its own room has, but not a lost or skipped one.
  The timeline doesn't give the status.

### Crashes and outages
- A node that's down skips the script's orders, calls and crashes. A room that's only out of range
  still gives orders.
- Restarting a running node reboots it, and calls off a `crash-on-save`.
- An order whose room crashes while saving it is either kept, and spreads once the room restarts, or
  lost. A lost order was never issued, takes no number and doesn't fail the run. The timeline names
  it where it's lost, and the summary lists lost orders as they happened.
- A crash also costs a node the orders that it was sent and hadn't saved. Those can be fetched
  again, so they aren't listed or counted as lost. Only `crash-on-save` puts a count in the
  timeline, of the orders that its save left out. Held orders are forgotten with no count, as in a
  plain `crash`.
- The polls at a restart, a reboot or a return to range are counted and lost like any other. The
  polls every 30 seconds keep their times, and give up no turn to them. None are sent at the start
  of a run, or by `in-range` if the node is down or already in range.

### Calls
- A call isn't an order, so it takes no number, and isn't counted as issued, skipped or lost.
- A call goes one way. The room doesn't read out orders that it's only holding, and gets none from
  the bus, which may later hand the phoned orders to other rooms by radio.
- If a call releases a held order for its trip, that order is read out too, so it's also shown and
  counted as an ignored repeat. A held order for another trip isn't, even if it ends one that the
  call brings.
- A call doesn't bring what ends an order that the bus had applied before it, unless that's needed
  for another reason. So a bus that crashes in a call may keep another trip's detour without its
  lift, until the radio or a call about that trip brings it.

### Scripts and runs
- A comment begins at its `#`, so an invisible character before that makes a bad script.
- Events with the same time happen as written.
- After its last event, a run goes on until every running node has the same orders as each running
  room that it can reach. It fails if a day, plus three times the longest delay, goes by with no
  order applied. A node that's left down or cut off isn't a failure, and nor is a clash of which no
  room has both sides.

### The summary
- Buses share a row when it shows the same for them, even if their orders differ.
- `No bus has` names even an ended order, and lists them as they were issued. A bus that's down
  counts by what it saved, and holding an order doesn't count.
- The `Orders` line leaves out the count of skipped or of lost orders if there are none.
