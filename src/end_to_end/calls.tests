// Whole runs that show phone calls from rooms to buses.
import server/scenarios
import /src/main { expect_timeline }

test "a call reaches one bus that's out of range, and leaves out later orders for other trips"
    with scenarios {
  expect_timeline(
    """
      rooms north
      buses bus12 bus14
      08:00 bus12 out-of-range
      08:00 bus14 out-of-range
      08:01 north cancel 7A
      08:02 north detour 9B via Quay
      08:05 north phone bus12 7A
      """,
    """
      08:00:00 bus12 * out-of-range
      08:00:00 bus14 * out-of-range
      08:01:00 north issues north#1 (cancel 7A)
      08:02:00 north issues north#2 (detour 9B via Quay)
      08:05:00 north * phone bus12 7A
      08:05:00 bus12 applies north#1 (cancel 7A)

      Trip  Buses   Following
      7A    1 of 2  north#1 (cancel 7A)
      7A    1 of 2  no order yet
      9B    2 of 2  no order yet

      bus12 is out of range, and has 1 of 2 orders.
      bus14 is out of range, and has 0 of 2 orders.

      No bus has north#2 (detour 9B via Quay).

      Orders: 2 issued.
      Radio: 24 sent, 0 repeated, 24 lost.
      Arrivals: 0 held as early, 0 ignored as repeats.
      OK: no order was applied early or twice.
      OK: every node had all the orders within its reach by 08:05:00.
      """,
  )
}

test "a call gets through a cut link, and brings other rooms' orders" with scenarios {
  expect_timeline(
    """
      rooms north south
      buses bus12
      08:00:00 north detour 7A via Mill Street
      08:00:05 bus12 out-of-range
      08:01:05 south short-turn 7A at Town Hall
      08:02:05 north lift-detour 7A
      08:03:00 south out-of-range
      08:03:00 south cut bus12
      08:04:00 south phone bus12 7A
      """,
    """
      08:00:00 north issues north#1 (detour 7A via Mill Street)
      08:00:01 south applies north#1 (detour 7A via Mill Street)
      08:00:01 bus12 applies north#1 (detour 7A via Mill Street)
      08:00:05 bus12 * out-of-range
      08:01:05 south issues south#1 (short-turn 7A at Town Hall)
      08:01:06 north applies south#1 (short-turn 7A at Town Hall)
      08:02:05 north issues north#2 (lift-detour 7A)
      08:02:06 south applies north#2 (lift-detour 7A)
      08:03:00 south * out-of-range
      08:03:00 south * cut bus12
      08:04:00 south * phone bus12 7A
      08:04:00 bus12 applies south#1 (short-turn 7A at Town Hall)
      08:04:00 bus12 applies north#2 (lift-detour 7A)

      Trip  Buses   Following
      7A    1 of 1  south#1 (short-turn 7A at Town Hall)

      Orders: 3 issued.
      Radio: 30 sent, 0 repeated, 14 lost.
      Arrivals: 0 held as early, 0 ignored as repeats.
      OK: no order was applied early or twice.
      OK: every node had every order by 08:04:00.
      """,
  )
}

test "a phoned order survives a restart, and is ignored when the radio brings it" with scenarios {
  expect_timeline(
    """
      rooms north
      buses bus12
      08:00 north slow bus12 by 10m
      08:00 north cancel 7A
      08:01 north phone bus12 7A
      08:02 bus12 restart
      08:03 north phone bus12 7A
      08:03 north phone bus12 55
      """,
    """
      08:00:00 north * slow bus12 by 10m0s
      08:00:00 north issues north#1 (cancel 7A)
      08:01:00 north * phone bus12 7A
      08:01:00 bus12 applies north#1 (cancel 7A)
      08:02:00 bus12 * restart
      08:03:00 north * phone bus12 7A
      08:03:00 north * phone bus12 55
      08:10:01 bus12 ignores north#1, which it already has
      08:20:17 bus12 ignores north#1, which it already has
      08:20:47 bus12 ignores north#1, which it already has

      Trip  Buses   Following
      7A    1 of 1  north#1 (cancel 7A)

      Orders: 1 issued.
      Radio: 46 sent, 0 repeated, 0 lost.
      Arrivals: 0 held as early, 3 ignored as repeats.
      OK: no order was applied early or twice.
      OK: every node had every order by 08:01:00.
      """,
  )
}

test "a call releases a held order" with scenarios {
  expect_timeline(
    """
      rooms north south
      buses bus12
      08:00:00 north cut bus12
      08:00:00 north cancel 7A
      08:00:04 south detour 9B via Quay
      08:00:06 bus12 out-of-range
      08:01:00 north phone bus12 7A
      """,
    """
      08:00:00 north * cut bus12
      08:00:00 north issues north#1 (cancel 7A)
      08:00:01 south applies north#1 (cancel 7A)
      08:00:04 south issues south#1 (detour 9B via Quay)
      08:00:05 north applies south#1 (detour 9B via Quay)
      08:00:05 bus12 holds south#1, which came early
      08:00:06 bus12 * out-of-range
      08:01:00 north * phone bus12 7A
      08:01:00 bus12 applies north#1 (cancel 7A)
      08:01:00 bus12 applies south#1 (detour 9B via Quay)

      Trip  Buses   Following
      7A    1 of 1  north#1 (cancel 7A)
      9B    1 of 1  south#1 (detour 9B via Quay)

      Orders: 2 issued.
      Radio: 12 sent, 0 repeated, 4 lost.
      Arrivals: 1 held as early, 0 ignored as repeats.
      OK: no order was applied early or twice.
      OK: every node had every order by 08:01:00.
      """,
  )
}

test "a call that brings another trip's detour brings its lift too" with scenarios {
  expect_timeline(
    """
      rooms north south
      buses bus12
      07:00 bus12 out-of-range
      08:00 north detour 9B via Quay
      08:01 north cancel 7A
      08:02 north lift 9B
      09:00 north phone bus12 7A
      17:00 bus12 in-range
      """,
    """
      07:00:00 bus12 * out-of-range
      08:00:00 north issues north#1 (detour 9B via Quay)
      08:00:01 south applies north#1 (detour 9B via Quay)
      08:01:00 north issues north#2 (cancel 7A)
      08:01:01 south applies north#2 (cancel 7A)
      08:02:00 north issues north#3 (lift 9B)
      08:02:01 south applies north#3 (lift 9B)
      09:00:00 north * phone bus12 7A
      09:00:00 bus12 applies north#1 (detour 9B via Quay)
      09:00:00 bus12 applies north#2 (cancel 7A)
      09:00:00 bus12 applies north#3 (lift 9B)
      17:00:00 bus12 * in-range

      Trip  Buses   Following
      7A    1 of 1  north#2 (cancel 7A)
      9B    1 of 1  north#3 (lift 9B)

      Orders: 3 issued.
      Radio: 3,608 sent, 0 repeated, 1,203 lost.
      Arrivals: 0 held as early, 0 ignored as repeats.
      OK: no order was applied early or twice.
      OK: every node had every order by 09:00:00.
      """,
  )
}

test "a call brings what ends a held order that it releases, and so on" with scenarios {
  expect_timeline(
    """
      rooms north
      buses bus12
      08:00:00 bus12 out-of-range
      08:00:01 north cancel 7A
      08:00:02 bus12 in-range
      08:00:02 north detour 9B via Quay
      08:00:03 bus12 out-of-range
      08:01:00 north short-turn 31 at Town Hall
      08:02:00 north lift 9B
      08:03:00 north lift-short-turn 31
      08:04:00 north detour 31 via Mill Street
      08:05:00 north phone bus12 7A
      """,
    """
      08:00:00 bus12 * out-of-range
      08:00:01 north issues north#1 (cancel 7A)
      08:00:02 bus12 * in-range
      08:00:02 north issues north#2 (detour 9B via Quay)
      08:00:03 bus12 holds north#2, which came early
      08:00:03 bus12 * out-of-range
      08:01:00 north issues north#3 (short-turn 31 at Town Hall)
      08:02:00 north issues north#4 (lift 9B)
      08:03:00 north issues north#5 (lift-short-turn 31)
      08:04:00 north issues north#6 (detour 31 via Mill Street)
      08:05:00 north * phone bus12 7A
      08:05:00 bus12 applies north#1 (cancel 7A)
      08:05:00 bus12 applies north#2 (detour 9B via Quay)
      08:05:00 bus12 applies north#3 (short-turn 31 at Town Hall)
      08:05:00 bus12 applies north#4 (lift 9B)
      08:05:00 bus12 applies north#5 (lift-short-turn 31)

      Trip  Buses   Following
      31    1 of 1  north#5 (lift-short-turn 31)
      7A    1 of 1  north#1 (cancel 7A)
      9B    1 of 1  north#4 (lift 9B)

      bus12 is out of range, and has 5 of 6 orders.

      No bus has north#6 (detour 31 via Mill Street).

      Orders: 6 issued.
      Radio: 20 sent, 0 repeated, 17 lost.
      Arrivals: 1 held as early, 0 ignored as repeats.
      OK: no order was applied early or twice.
      OK: every node had all the orders within its reach by 08:05:00.
      """,
  )
}

test "a call to a bus that's down comes to nothing, and a room that's down skips it"
    with scenarios {
  expect_timeline(
    """
      rooms north
      buses bus12
      08:00 bus12 out-of-range
      08:01 north cancel 7A
      08:02 bus12 crash
      08:03 north phone bus12 7A
      08:04 bus12 restart
      08:05 north crash
      08:06 north phone bus12 7A
      """,
    """
      08:00:00 bus12 * out-of-range
      08:01:00 north issues north#1 (cancel 7A)
      08:02:00 bus12 * crash
      08:03:00 north * phone bus12 7A
      08:04:00 bus12 * restart
      08:05:00 north * crash
      08:06:00 north is down, so this is skipped: phone bus12 7A

      Trip  Buses   Following
      7A    1 of 1  no order yet

      north is down, and has 1 of 1 order.
      bus12 is out of range, and has 0 of 1 order.

      No bus has north#1 (cancel 7A).

      Orders: 1 issued.
      Radio: 10 sent, 0 repeated, 10 lost.
      Arrivals: 0 held as early, 0 ignored as repeats.
      OK: no order was applied early or twice.
      OK: every node had all the orders within its reach by 08:01:00.
      """,
  )
}

test "a bus hands a phoned order on to another room by radio" with scenarios {
  expect_timeline(
    """
      rooms north south
      buses bus12
      08:00 north out-of-range
      08:01 north cancel 7A
      08:02 south detour 7A via Quay
      08:03 north phone bus12 7A
      08:03 north crash
      """,
    """
      08:00:00 north * out-of-range
      08:01:00 north issues north#1 (cancel 7A)
      08:02:00 south issues south#1 (detour 7A via Quay)
      08:02:01 bus12 applies south#1 (detour 7A via Quay)
      08:03:00 north * phone bus12 7A
      08:03:00 bus12 applies north#1 (cancel 7A)
      08:03:00 north * crash
      08:03:53 south applies north#1 (cancel 7A)
      08:03:53 south reports a clash: north#1 (cancel 7A) beats south#1 (detour 7A via Quay)

      Trip  Buses   Following
      7A    1 of 1  north#1 (cancel 7A)

      Clash at  Reported by  Status  Orders
      08:03:53  south        open    north#1 (cancel 7A) beats south#1 (detour 7A via Quay)

      north is down, and has 1 of 2 orders.

      Orders: 2 issued.
      Radio: 28 sent, 0 repeated, 21 lost.
      Arrivals: 0 held as early, 0 ignored as repeats.
      OK: no order was applied early or twice.
      OK: every node had all the orders within its reach by 08:03:53.
      """,
  )
}
