// Whole runs that show catching up after a restart.
import server/scenarios
import /src/main { expect_timeline }

test "a bus that keeps restarting catches up from the room that's running" with scenarios {
  expect_timeline(
    """
      rooms north south
      buses bus12
      08:00:00 bus12 out-of-range
      08:00:01 south cancel 7A
      08:00:02 north crash
      08:00:05 bus12 in-range
      08:00:10 bus12 restart
      08:00:40 bus12 restart
      08:01:10 bus12 restart
      08:01:40 bus12 restart
      """,
    """
      08:00:00 bus12 * out-of-range
      08:00:01 south issues south#1 (cancel 7A)
      08:00:02 north applies south#1 (cancel 7A)
      08:00:02 north * crash
      08:00:05 bus12 * in-range
      08:00:07 bus12 applies south#1 (cancel 7A)
      08:00:10 bus12 * restart
      08:00:40 bus12 * restart
      08:01:10 bus12 * restart
      08:01:40 bus12 * restart

      Trip  Buses   Following
      7A    1 of 1  south#1 (cancel 7A)

      north is down, and has 1 of 1 order.

      Orders: 1 issued.
      Radio: 20 sent, 0 repeated, 1 lost.
      Arrivals: 0 held as early, 0 ignored as repeats.
      OK: no order was applied early or twice.
      OK: every node had every order by 08:00:07.
      """,
  )
}

test "a restart polls the rooms in the order listed, and its polls can be lost" with scenarios {
  expect_timeline(
    """
      rooms north south east
      buses bus12
      08:00:00 bus12 crash
      08:00:00 north cut east
      08:00:00 south crash
      08:00:01 north cancel 7A
      08:00:02 east detour 9B via Quay
      08:00:05 bus12 out-of-range
      08:00:06 bus12 restart
      08:00:07 bus12 in-range
      08:00:08 bus12 restart
      """,
    """
      08:00:00 bus12 * crash
      08:00:00 north * cut east
      08:00:00 south * crash
      08:00:01 north issues north#1 (cancel 7A)
      08:00:02 east issues east#1 (detour 9B via Quay)
      08:00:05 bus12 * out-of-range
      08:00:06 bus12 * restart
      08:00:07 bus12 * in-range
      08:00:08 bus12 * restart
      08:00:09 bus12 applies north#1 (cancel 7A)
      08:00:09 bus12 applies east#1 (detour 9B via Quay)
      08:00:10 east applies north#1 (cancel 7A)
      08:00:10 bus12 ignores north#1, which it already has
      08:00:10 bus12 ignores east#1, which it already has
      08:00:11 north applies east#1 (detour 9B via Quay)
      08:00:11 east ignores north#1, which it already has

      Trip  Buses   Following
      7A    1 of 1  north#1 (cancel 7A)
      9B    1 of 1  east#1 (detour 9B via Quay)

      south is down, and has 0 of 2 orders.

      Orders: 2 issued.
      Radio: 26 sent, 0 repeated, 7 lost.
      Arrivals: 0 held as early, 3 ignored as repeats.
      OK: no order was applied early or twice.
      OK: every node had all the orders within its reach by 08:00:11.
      """,
  )
}

test "a room that loses an order that it was sent fetches it at its restart" with scenarios {
  expect_timeline(
    """
      rooms north south
      buses bus12
      seed 1
      08:00 south crash-on-save
      08:01 north cancel 7A
      08:02:10 south restart
      """,
    """
      08:00:00 south * crash-on-save
      08:01:00 north issues north#1 (cancel 7A)
      08:01:01 south crashes while saving, and loses 1 order
      08:01:01 bus12 applies north#1 (cancel 7A)
      08:02:10 south * restart
      08:02:12 south applies north#1 (cancel 7A)
      08:02:12 south ignores north#1, which it already has

      Trip  Buses   Following
      7A    1 of 1  north#1 (cancel 7A)

      Orders: 1 issued.
      Radio: 19 sent, 0 repeated, 0 lost.
      Arrivals: 0 held as early, 1 ignored as repeats.
      OK: no order was applied early or twice.
      OK: every node had every order by 08:02:12.
      """,
  )
}
