// Whole runs that show the orders that a crash skips, loses or keeps.
import server/scenarios
import /src/main { expect_summary, expect_timeline, run_events, with_tool }

test "an order for a room that's down is counted as skipped" with scenarios {
  with_tool(() => {
    result = run_events("08:00 north crash\n08:01 north cancel 7A")
    expect result.stdout.contains("Orders: 0 issued, 1 skipped as the room was down.\n")
  })
}

test "an order that its room loses in a crash is named and counted" with scenarios {
  expect_timeline(
    """
      rooms north
      buses bus12
      seed 1
      08:00 north crash-on-save
      08:01 north cancel 7A
      08:05 north restart
      """,
    """
      08:00:00 north * crash-on-save
      08:01:00 north crashes while saving, and never issues: cancel 7A
      08:05:00 north * restart

      north lost an order in a crash at 08:01:00: cancel 7A

      Orders: 0 issued, 1 lost in a crash.
      Radio: 10 sent, 0 repeated, 0 lost.
      Arrivals: 0 held as early, 0 ignored as repeats.
      OK: no order was applied early or twice.
      """,
  )
}

test "lost orders are listed as they happened, and take no number" with scenarios {
  expect_summary(
    """
      rooms north south
      buses bus12
      seed 4
      08:00 north detour 7A via Mill Street
      08:01 north crash-on-save
      08:01 south crash-on-save
      08:02 south lift 7A
      08:03 north short-turn 9B at Town Hall
      08:04 north cancel 31C
      08:05 south restart
      08:06 south lift 7A
      """,
    """
      Trip  Buses   Following
      7A    1 of 1  south#1 (lift 7A)

      north is down, and has 1 of 2 orders.

      south lost an order in a crash at 08:02:00: lift 7A
      north lost an order in a crash at 08:03:00: short-turn 9B at Town Hall

      Orders: 2 issued, 1 skipped as the room was down, 2 lost in a crash.
      Radio: 31 sent, 0 repeated, 0 lost.
      Arrivals: 0 held as early, 0 ignored as repeats.
      OK: no order was applied early or twice.
      OK: every node had all the orders within its reach by 08:06:01.
      """,
  )
}

test "an order that was saved before the crash isn't lost" with scenarios {
  expect_timeline(
    """
      rooms north
      buses bus12
      seed 2
      08:00 north crash-on-save
      08:01 north cancel 7A
      08:05 north restart
      """,
    """
      08:00:00 north * crash-on-save
      08:01:00 north issues north#1 (cancel 7A)
      08:01:00 north crashes while saving, and loses 0 orders
      08:05:00 north * restart
      08:05:17 bus12 applies north#1 (cancel 7A)

      Trip  Buses   Following
      7A    1 of 1  north#1 (cancel 7A)

      Orders: 1 issued.
      Radio: 12 sent, 0 repeated, 0 lost.
      Arrivals: 0 held as early, 0 ignored as repeats.
      OK: no order was applied early or twice.
      OK: every node had every order by 08:05:17.
      """,
  )
}

test "an order that was saved in a crash and never sent is named" with scenarios {
  expect_timeline(
    """
      rooms north
      buses bus12
      seed 2
      08:00 north detour 7A via Quay
      08:10 north crash-on-save
      08:11 north cancel 7A
      """,
    """
      08:00:00 north issues north#1 (detour 7A via Quay)
      08:00:01 bus12 applies north#1 (detour 7A via Quay)
      08:10:00 north * crash-on-save
      08:11:00 north issues north#2 (cancel 7A)
      08:11:00 north crashes while saving, and loses 0 orders

      Trip  Buses   Following
      7A    1 of 1  north#1 (detour 7A via Quay)

      north is down, and has 2 of 2 orders.
      bus12 is running, and has 1 of 2 orders.

      No bus has north#2 (cancel 7A).

      Orders: 2 issued.
      Radio: 23 sent, 0 repeated, 0 lost.
      Arrivals: 0 held as early, 0 ignored as repeats.
      OK: no order was applied early or twice.
      OK: every node had all the orders within its reach by 08:11:00.
      """,
  )
}

test "a plain crash forgets a held order with no count, and the bus fetches it again"
    with scenarios {
  expect_timeline(
    """
      rooms north
      buses bus12
      08:00:00 north cut bus12
      08:00:01 north detour 7A via Quay
      08:00:02 north mend bus12
      08:00:02 north lift 7A
      08:00:03 bus12 crash
      08:01:00 bus12 restart
      """,
    """
      08:00:00 north * cut bus12
      08:00:01 north issues north#1 (detour 7A via Quay)
      08:00:02 north * mend bus12
      08:00:02 north issues north#2 (lift 7A)
      08:00:03 bus12 holds north#2, which came early
      08:00:03 bus12 * crash
      08:01:00 bus12 * restart
      08:01:02 bus12 applies north#1 (detour 7A via Quay)
      08:01:02 bus12 applies north#2 (lift 7A)

      Trip  Buses   Following
      7A    1 of 1  north#2 (lift 7A)

      Orders: 2 issued.
      Radio: 7 sent, 0 repeated, 1 lost.
      Arrivals: 1 held as early, 0 ignored as repeats.
      OK: no order was applied early or twice.
      OK: every node had every order by 08:01:02.
      """,
  )
}
