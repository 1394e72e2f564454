// Whole runs that show what a trip follows as orders are given and lifted.
import server/scenarios
import /src/main { expect_output, expect_summary, expect_timeline }

test "the timeline of a lift that overtakes its detour" with scenarios {
  expect_output(
    "run late --timeline",
    "",
    """
      08:00:00 north * slow bus12 by 40m0s
      08:00:00 north issues north#1 (detour 7A via Mill Street)
      08:00:01 south applies north#1 (detour 7A via Mill Street)
      08:00:05 south issues south#1 (lift 7A)
      08:00:06 north applies south#1 (lift 7A)
      08:00:06 bus12 holds south#1, which came early
      08:00:08 bus12 ignores south#1, which it already has
      08:00:08 bus12 applies north#1 (detour 7A via Mill Street)
      08:00:08 bus12 applies south#1 (lift 7A)
      08:40:01 bus12 ignores north#1, which it already has

      Trip  Buses   Following
      7A    1 of 1  south#1 (lift 7A)

      Orders: 2 issued.
      Radio: 247 sent, 0 repeated, 0 lost.
      Arrivals: 1 held as early, 2 ignored as repeats.
      OK: no order was applied early or twice.
      OK: every node had every order by 08:00:08.
      """,
  )
}

test "a detour and a short turn stand together, and are lifted separately" with scenarios {
  expect_summary(
    """
      rooms north south
      buses bus12
      08:00 north detour 7A via Mill Street
      08:01 south short-turn 7A at Town Hall
      08:02 north short-turn 9B at Town Hall
      08:03 north detour 9B via Mill Street
      08:04 south detour 9B via Quay
      08:05 north detour 31C via Quay
      08:06 north short-turn 31C at Town Hall
      08:07 south lift-short-turn 31C
      08:08 north detour 40 via Quay
      08:09 north short-turn 40 at Town Hall
      08:10 south lift 40
      08:11 south lift-detour 55
      """,
    """
      Trip  Buses   Following
      31C   1 of 1  north#4 (detour 31C via Quay)
      40    1 of 1  south#4 (lift 40)
      55    1 of 1  south#5 (lift-detour 55)
      7A    1 of 1  north#1 (detour 7A via Mill Street) and south#1 (short-turn 7A at Town Hall)
      9B    1 of 1  south#2 (detour 9B via Quay) and north#2 (short-turn 9B at Town Hall)

      Orders: 12 issued.
      Radio: 98 sent, 0 repeated, 0 lost.
      Arrivals: 0 held as early, 5 ignored as repeats.
      OK: no order was applied early or twice.
      OK: every node had every order by 08:11:01.
      """,
  )
}

test "a detour that was lifted from a pair stays lifted, through a late message and a restart"
    with scenarios {
  expect_timeline(
    """
      rooms north south
      buses bus12 bus14
      08:00:00 north slow bus12 by 40m
      08:00:00 north detour 7A via Mill Street
      08:00:04 south short-turn 7A at Town Hall
      08:00:05 bus14 out-of-range
      08:00:05 south lift-detour 7A
      08:01:00 bus12 restart
      """,
    """
      08:00:00 north * slow bus12 by 40m0s
      08:00:00 north issues north#1 (detour 7A via Mill Street)
      08:00:01 south applies north#1 (detour 7A via Mill Street)
      08:00:01 bus14 applies north#1 (detour 7A via Mill Street)
      08:00:04 south issues south#1 (short-turn 7A at Town Hall)
      08:00:05 north applies south#1 (short-turn 7A at Town Hall)
      08:00:05 bus12 holds south#1, which came early
      08:00:05 bus14 applies south#1 (short-turn 7A at Town Hall)
      08:00:05 bus14 * out-of-range
      08:00:05 south issues south#2 (lift-detour 7A)
      08:00:06 north applies south#2 (lift-detour 7A)
      08:00:06 bus12 holds south#2, which came early
      08:00:07 bus12 ignores south#1, which it already has
      08:00:07 bus12 ignores south#2, which it already has
      08:00:07 bus12 applies north#1 (detour 7A via Mill Street)
      08:00:07 bus12 applies south#1 (short-turn 7A at Town Hall)
      08:00:07 bus12 applies south#2 (lift-detour 7A)
      08:00:08 bus12 ignores north#1, which it already has
      08:00:08 bus12 ignores south#1, which it already has
      08:00:08 bus12 ignores south#2, which it already has
      08:01:00 bus12 * restart
      08:40:01 bus12 ignores north#1, which it already has

      Trip  Buses   Following
      7A    1 of 2  south#1 (short-turn 7A at Town Hall)
      7A    1 of 2  north#1 (detour 7A via Mill Street) and south#1 (short-turn 7A at Town Hall)

      bus14 is out of range, and has 2 of 3 orders.

      Orders: 3 issued.
      Radio: 339 sent, 0 repeated, 82 lost.
      Arrivals: 2 held as early, 6 ignored as repeats.
      OK: no order was applied early or twice.
      OK: every node had all the orders within its reach by 08:00:07.
      """,
  )
}

test "lifting a detour or a short turn ends no cancellation, and an ended order stays ended"
    with scenarios {
  expect_summary(
    """
      rooms north
      buses bus12
      08:00 north detour 7A via Mill Street
      08:01 north cancel 7A
      08:02 north lift-detour 7A
      08:03 north lift-short-turn 7A
      08:04 north detour 9B via Mill Street
      08:05 north cancel 9B
      08:06 north short-turn 9B at Town Hall
      08:07 north cancel 31C
      08:08 north detour 31C via Quay
      08:09 north lift-detour 31C
      """,
    """
      Trip  Buses   Following
      31C   1 of 1  north#10 (lift-detour 31C)
      7A    1 of 1  north#2 (cancel 7A)
      9B    1 of 1  north#7 (short-turn 9B at Town Hall)

      Orders: 10 issued.
      Radio: 29 sent, 0 repeated, 0 lost.
      Arrivals: 0 held as early, 0 ignored as repeats.
      OK: no order was applied early or twice.
      OK: every node had every order by 08:09:01.
      """,
  )
}
