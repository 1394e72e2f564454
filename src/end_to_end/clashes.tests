// Whole runs that show how clashes are reported, and which are still open.
import server/scenarios { run_command }
import /src/main { expect_summary, expect_timeline, run_events, with_tool }

test "a clash is listed, and every bus follows its winner" with scenarios {
  with_tool(() => {
    result = run_command("run clash --timeline")
    expect result.exit_code == 0
    expect result.stdout.count("reports a clash: north#1") == 2
    expect result.stdout.contains(
      "7A    3 of 3  north#1 (detour 7A via Mill Street) and south#2 (short-turn 7A at Town Hall)\n"
    )
    expect result.stdout.contains(
      "north, south  open    north#1 (detour 7A via Mill Street) beats south#1 (detour 7A via Quay)\n"
    )
  })
}

test "a clash is listed even if neither room hears the other's order" with scenarios {
  silenced = each("crash", "out-of-range")
  with_tool(() => {
    result = run_events("""
      08:00 north cancel 7A
      08:00 south detour 7A via Mill Street
      08:00 north {silenced}
      08:00 south {silenced}
      """)
    expect result.exit_code == 0
    expect result.stdout.starts_with("""
      Trip  Buses   Following
      7A    2 of 2  north#1 (cancel 7A)

      Clash at  Reported by  Status  Orders
      -         no room yet  open    north#1 (cancel 7A) beats south#1 (detour 7A via Mill Street)

      """)
  })
}

test "orders don't clash unless one's kind can end the other's" with scenarios {
  expect_summary(
    """
      rooms north south
      buses bus12
      09:00 south out-of-range
      09:01 north detour 7A via Mill Street
      09:02 south short-turn 7A at Town Hall
      09:03 north lift-detour 9B
      09:04 south cancel 9B
      09:05 north lift-short-turn 31C
      09:06 south lift 31C
      09:07 north lift-short-turn 40
      09:08 south detour 40 via Quay
      09:10 south in-range
      """,
    """
      Trip  Buses   Following
      31C   1 of 1  north#3 (lift-short-turn 31C)
      40    1 of 1  south#4 (detour 40 via Quay)
      7A    1 of 1  north#1 (detour 7A via Mill Street) and south#1 (short-turn 7A at Town Hall)
      9B    1 of 1  south#2 (cancel 9B)

      Orders: 8 issued.
      Radio: 85 sent, 0 repeated, 62 lost.
      Arrivals: 0 held as early, 8 ignored as repeats.
      OK: no order was applied early or twice.
      OK: every node had every order by 09:10:22.
      """,
  )
}

test "a new short turn closes the clash of short turns, and leaves that of detours open"
    with scenarios {
  expect_timeline(
    """
      rooms north south
      buses bus12
      09:00 south out-of-range
      09:01 north detour 7A via Mill Street
      09:02 north short-turn 7A at Town Hall
      09:03 south detour 7A via Quay
      09:04 south short-turn 7A at the hospital
      09:05 south in-range
      09:10 south short-turn 7A at the hospital
      """,
    """
      09:00:00 south * out-of-range
      09:01:00 north issues north#1 (detour 7A via Mill Street)
      09:01:01 bus12 applies north#1 (detour 7A via Mill Street)
      09:02:00 north issues north#2 (short-turn 7A at Town Hall)
      09:02:01 bus12 applies north#2 (short-turn 7A at Town Hall)
      09:03:00 south issues south#1 (detour 7A via Quay)
      09:04:00 south issues south#2 (short-turn 7A at the hospital)
      09:05:00 south * in-range
      09:05:02 south applies north#1 (detour 7A via Mill Street)
      09:05:02 south applies north#2 (short-turn 7A at Town Hall)
      09:05:02 south reports a clash: north#1 (detour 7A via Mill Street) beats south#1 (detour 7A via Quay)
      09:05:02 south reports a clash: north#2 (short-turn 7A at Town Hall) beats south#2 (short-turn 7A at the hospital)
      09:05:02 north applies south#1 (detour 7A via Quay)
      09:05:02 north applies south#2 (short-turn 7A at the hospital)
      09:05:02 north reports a clash: north#1 (detour 7A via Mill Street) beats south#1 (detour 7A via Quay)
      09:05:02 north reports a clash: north#2 (short-turn 7A at Town Hall) beats south#2 (short-turn 7A at the hospital)
      09:05:03 north ignores south#1, which it already has
      09:05:03 north ignores south#2, which it already has
      09:05:03 south ignores north#1, which it already has
      09:05:03 south ignores north#2, which it already has
      09:05:22 bus12 applies south#1 (detour 7A via Quay)
      09:05:22 bus12 applies south#2 (short-turn 7A at the hospital)
      09:10:00 south issues south#3 (short-turn 7A at the hospital)
      09:10:01 north applies south#3 (short-turn 7A at the hospital)
      09:10:01 bus12 applies south#3 (short-turn 7A at the hospital)
      09:10:02 north ignores south#3, which it already has

      Trip  Buses   Following
      7A    1 of 1  north#1 (detour 7A via Mill Street) and south#3 (short-turn 7A at the hospital)

      Clash at  Reported by   Status  Orders
      09:05:02  south, north  open    north#1 (detour 7A via Mill Street) beats south#1 (detour 7A via Quay)
      09:05:02  south, north  closed  north#2 (short-turn 7A at Town Hall) beats south#2 (short-turn 7A at the hospital)

      Orders: 5 issued.
      Radio: 80 sent, 0 repeated, 31 lost.
      Arrivals: 0 held as early, 5 ignored as repeats.
      OK: no order was applied early or twice.
      OK: every node had every order by 09:10:01.
      """,
  )
}

test "a clash is closed by ending its winner, and the loser then takes effect" with scenarios {
  expect_summary(
    """
      rooms north south
      buses bus12
      09:00 south out-of-range
      09:01 north cancel 7A
      09:02 south detour 7A via Quay
      09:03 north lift 9B
      09:04 south detour 9B via Quay
      09:05 south short-turn 9B at Town Hall
      09:06 south in-range
      09:10 north short-turn 7A at Town Hall
      09:11 north lift-short-turn 9B
      """,
    """
      Trip  Buses   Following
      7A    1 of 1  south#1 (detour 7A via Quay) and north#3 (short-turn 7A at Town Hall)
      9B    1 of 1  south#2 (detour 9B via Quay)

      Clash at  Reported by   Status  Orders
      09:06:02  south, north  closed  north#1 (cancel 7A) beats south#1 (detour 7A via Quay)
      09:06:02  south, north  open    south#2 (detour 9B via Quay) beats north#2 (lift 9B)
      09:06:02  south, north  closed  south#3 (short-turn 9B at Town Hall) beats north#2 (lift 9B)

      Orders: 7 issued.
      Radio: 89 sent, 0 repeated, 38 lost.
      Arrivals: 0 held as early, 5 ignored as repeats.
      OK: no order was applied early or twice.
      OK: every node had every order by 09:11:01.
      """,
  )
}

test "a clash that no room has reported has a status too" with scenarios {
  expect_summary(
    """
      rooms north south
      buses bus12
      09:00 north cut south
      09:00 south cut bus12
      09:01 north detour 7A via Mill Street
      09:02 south lift-detour 7A
      09:03 south detour 7A via Mill Street
      09:04 north detour 9B via Quay
      09:05 south lift-detour 9B
      09:06 south short-turn 9B at Town Hall
      """,
    """
      Trip  Buses   Following
      7A    1 of 1  north#1 (detour 7A via Mill Street)
      9B    1 of 1  north#2 (detour 9B via Quay)

      Clash at  Reported by  Status  Orders
      -         no room yet  closed  north#1 (detour 7A via Mill Street) beats south#1 (lift-detour 7A)
      -         no room yet  open    north#2 (detour 9B via Quay) beats south#3 (lift-detour 9B)

      north is running, and has 2 of 6 orders.
      south is running, and has 4 of 6 orders.
      bus12 is running, and has 2 of 6 orders.

      No bus has south#1 (lift-detour 7A).
      No bus has south#2 (detour 7A via Mill Street).
      No bus has south#3 (lift-detour 9B).
      No bus has south#4 (short-turn 9B at Town Hall).

      Orders: 6 issued.
      Radio: 48 sent, 0 repeated, 40 lost.
      Arrivals: 0 held as early, 0 ignored as repeats.
      OK: no order was applied early or twice.
      OK: every node had all the orders within its reach by 09:06:00.
      """,
  )
}

test "three rooms' orders clash in pairs, but not two that agree or are for 7A and 7a"
    with scenarios {
  expect_summary(
    """
      rooms north south east
      buses bus12
      08:00 east detour 7A via Quay
      08:00 south detour 7A via Mill Street
      08:00 north detour 7A via Quay
      08:01 south cancel 7a
      """,
    """
      Trip  Buses   Following
      7A    1 of 1  north#1 (detour 7A via Quay)
      7a    1 of 1  south#2 (cancel 7a)

      Clash at  Reported by         Status  Orders
      08:00:01  south, north, east  open    south#1 (detour 7A via Mill Street) beats east#1 (detour 7A via Quay)
      08:00:01  north, south, east  open    north#1 (detour 7A via Quay) beats south#1 (detour 7A via Mill Street)

      Orders: 4 issued.
      Radio: 26 sent, 0 repeated, 0 lost.
      Arrivals: 0 held as early, 3 ignored as repeats.
      OK: no order was applied early or twice.
      OK: every node had every order by 08:01:01.
      """,
  )
}
