# Notes

## Open questions
- **Which of two clashing orders should win?** The spec leaves it to us. The one that runs less of
  the trip wins: a cancellation, then a short turn, then a detour, then a lift. The thinking is that
  a room which stops a bus may know of a danger that the other doesn't. So a lift only ends the
  orders that its room knew of, and loses to a detour that another room gave meanwhile.
- **Can a trip have a detour and a short turn at once?** We assume not. A trip follows one order,
  so a room's new order replaces all that the room knew of for that trip, and any two different
  orders from rooms that were unaware of each other clash.

## Rules that must always hold
1. No bus applies an order before every order that its room had issued or applied beforehand.
2. No bus applies an order twice, whatever is repeated and however often it restarts.
3. An order that was lifted or replaced never comes back.
4. After an outage or a restart, a bus catches up on everything that it missed.
5. Buses that have the same orders follow the same one for each trip, however those arrived.
6. Every clash is reported, and nothing else is reported as one.
