# Notes

## Open questions
- **Should a restart's polls be sent again if they're lost?** They're sent once, and the turns every
  30 seconds still begin again at a restart. So a bus that restarts every 30 seconds, and is out of
  range at the moment of each restart, still only gets a poll through to one room. If that room is
  down, the bus stays behind until a restart's poll gets through or the restarts stop. The
  alternative is to save whose turn it is, which would change the turns.

## Rules that must always hold
1. No bus applies an order before every order that its room had issued or applied beforehand.
2. No bus applies an order twice, whatever is repeated. No restart makes a bus or a room apply an
   order early or twice.
3. An order that was lifted or replaced never comes back.
4. After an outage or a restart, a bus catches up on everything that it missed. However often a
   node restarts, it catches up from any running room whose answers get through to it.
5. Buses that have the same orders follow the same one for each trip, however those arrived.
6. Every clash is listed in the summary, and reported by each running room that has both orders.
   Nothing else is reported as one.
7. Every order in a script is counted exactly once, as issued, skipped or lost, and each lost one is
   named.

## Other rules
- Every bus applies every order, for all trips, since an order can depend on one for another trip.
- A bus that's catching up applies the orders that it missed one after another, so it may follow a
  detour for a moment, until the lift that comes after it arrives.
- Buses don't pass orders to each other, so while no room is within reach, a bus stays as it is. If
  two rooms clash and then stay down, buses that heard different sides follow different orders, and
  the run passes, with those buses listed as behind.
- For now, a trip follows one order, so it can't have a detour and a short turn at once. A room's
  new order replaces all that the room knew of for that trip, and any two different orders from
  rooms that were unaware of each other clash.
- Of two clashing orders, the one that runs less of the trip wins, as README.md ranks them. A lift
  ends only the orders that its room knew of, so it loses to a detour that another room gave
  meanwhile, even by the same road.
- Only rooms report clashes, once they have both orders, and buses warn nobody. If a run ends before
  any room has both, the summary lists the clash as reported by "no room yet", and the run passes.
- Orders that say exactly the same don't clash. Two detours by different roads do.
- Each clashing pair is reported once by each room, even if a later order has replaced one of them.
  So the winner of a pair needn't be what the trip follows now.
- An order whose room crashes while saving it is either kept, and reaches everyone after the room
  restarts, or lost. A lost order was never issued, takes no number and doesn't fail the run.
- The timeline names a lost order where it's lost. The summary lists them as they happened, in a
  section just above the totals, and counts them last, unless there are none.
- Orders that a node was sent, and didn't save before it crashed, can be fetched again. The timeline
  says how many there were, and they aren't listed or counted as lost.
- A room that's down skips the script's orders and crashes. One that's only out of range still
  gives orders. Restarting a running node reboots it, and calls off a `crash-on-save`.
- The polls at a restart are counted and lost like any other. A reboot sends them too, but the start
  of a run doesn't. They take no turn from the polls every 30 seconds, whose times a restart doesn't
  move, and whose turns it begins again.
- A script's events may be in any order. Those with the same time happen as written.
- After its last event, a run goes on until every running node has the same orders as each running
  room that it can reach. A node that's left down or cut off is listed, and isn't a failure. The run
  fails if a day, plus three times the longest delay, goes by with no order applied.
- Orders are kept for the whole run, and never expire.
