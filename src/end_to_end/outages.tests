// Whole runs that show catching up after trouble with the radio.
import server/scenarios { CommandResult, run_command }
import /src/main { expect_summary, expect_timeline, run_events, run_perfectly, with_tool }

test "a bus catches up from another room after an outage and a crash" with scenarios {
  with_tool(() => {
    result = run_command("run outage --timeline")
    expect result.exit_code == 0
    expect result.stdout.contains("bus12 crashes while saving")
    expect result.stdout.contains("7A    2 of 2  south#1 (lift 7A)\n")
    expect result.stdout.contains("north is down, and has 4 of 4 orders.\n")
  })
}

test "a bus with short, regular outages catches up as soon as it's back" with scenarios {
  var script = """
    rooms north south
    buses bus12
    08:00 north crash
    08:00 bus12 out-of-range
    08:00 south cancel 7A

    """
  for minute in 0..10 {
    script.add("08:0{minute}:45 bus12 out-of-range\n08:0{minute}:55 bus12 in-range\n")
  }

  expected = """
    Trip  Buses   Following
    7A    1 of 1  south#1 (cancel 7A)

    north is down, and has 0 of 1 order.

    Orders: 1 issued.
    Radio: 63 sent, 0 repeated, 12 lost.
    Arrivals: 0 held as early, 0 ignored as repeats.
    OK: no order was applied early or twice.
    OK: every node had all the orders within its reach by 08:00:57.

    """
  with_tool(() => {
    expect run_perfectly(script) == CommandResult { stdout: expected }
  })
}

test "`in-range` sends nothing if the node is down or already in range" with scenarios {
  expect_timeline(
    """
      rooms north south east
      buses bus12 bus14
      08:00:00 south out-of-range
      08:00:00 bus14 out-of-range
      08:00:01 north cancel 7A
      08:00:03 bus14 crash
      08:00:40 bus14 in-range
      08:00:41 bus12 in-range
      08:00:44 south in-range
      08:01:00 bus12 crash
      08:01:01 east detour 9B via Quay
      08:01:04 north lift 7A
      """,
    """
      08:00:00 south * out-of-range
      08:00:00 bus14 * out-of-range
      08:00:01 north issues north#1 (cancel 7A)
      08:00:02 east applies north#1 (cancel 7A)
      08:00:02 bus12 applies north#1 (cancel 7A)
      08:00:03 bus14 * crash
      08:00:40 bus14 * in-range
      08:00:41 bus12 * in-range
      08:00:44 south * in-range
      08:00:46 south applies north#1 (cancel 7A)
      08:00:46 south ignores north#1, which it already has
      08:01:00 bus12 * crash
      08:01:01 east issues east#1 (detour 9B via Quay)
      08:01:02 north applies east#1 (detour 9B via Quay)
      08:01:02 south applies east#1 (detour 9B via Quay)
      08:01:04 north issues north#2 (lift 7A)
      08:01:05 south applies north#2 (lift 7A)
      08:01:05 east applies north#2 (lift 7A)

      bus12 is down, and has 1 of 3 orders.
      bus14 is down, and has 0 of 3 orders.

      No bus has east#1 (detour 9B via Quay).
      No bus has north#2 (lift 7A).

      Orders: 3 issued.
      Radio: 28 sent, 0 repeated, 6 lost.
      Arrivals: 0 held as early, 1 ignored as repeats.
      OK: no order was applied early or twice.
      OK: every node had all the orders within its reach by 08:01:05.
      """,
  )
}

test "a bus that's left out of range is listed as behind, which is no failure" with scenarios {
  with_tool(() => {
    result = run_events("08:00 bus14 out-of-range\n08:01 north cancel 7A")
    expect result.exit_code == 0
    expect result.stdout.contains("7A    1 of 2  north#1 (cancel 7A)\n7A    1 of 2  no order yet\n")
    expect result.stdout.contains("bus14 is out of range, and has 0 of 1 order.\n")
    expect result.stdout.ends_with(
      "OK: every node had all the orders within its reach by 08:01:01.\n"
    )
  })
}

test "a run in which a bus can't catch up fails" with scenarios {
  with_tool(() => {
    result = run_events("loss 100%\n08:00 north cancel 7A")
    expect result.exit_code == 1
    expect result.stdout.contains("bus12 is running, and has 0 of 1 order.\n")
    expect result.stdout.ends_with(
      "FAILED: some nodes were still behind after a day with no progress.\n"
    )
  })
}

test "`slow` on a cut link ends the cut" with scenarios {
  expect_timeline(
    """
      rooms north
      buses bus12
      08:00 north cut bus12
      08:01 north cancel 7A
      08:05 bus12 slow north by 1m
      """,
    """
      08:00:00 north * cut bus12
      08:01:00 north issues north#1 (cancel 7A)
      08:05:00 bus12 * slow north by 1m0s
      08:07:17 bus12 applies north#1 (cancel 7A)
      08:07:47 bus12 ignores north#1, which it already has
      08:08:17 bus12 ignores north#1, which it already has
      08:08:47 bus12 ignores north#1, which it already has
      08:09:17 bus12 ignores north#1, which it already has

      Trip  Buses   Following
      7A    1 of 1  north#1 (cancel 7A)

      Orders: 1 issued.
      Radio: 25 sent, 0 repeated, 11 lost.
      Arrivals: 0 held as early, 4 ignored as repeats.
      OK: no order was applied early or twice.
      OK: every node had every order by 08:07:17.
      """,
  )
}

test "a bus that missed 33 orders needs two round trips, however slow its link is" with scenarios {
  var script = """
    rooms north
    buses bus12
    08:00 bus12 out-of-range
    09:00 north slow bus12 by 40m
    09:00 bus12 in-range

    """
  for n in 1..=33 {
    script.add("08:{n.zero_pad(2)} north detour 7A via Gate #{n}\n")
  }

  expect_summary(script, """
    Trip  Buses   Following
    7A    1 of 1  north#33 (detour 7A via Gate #33)

    Orders: 33 issued.
    Radio: 957 sent, 0 repeated, 153 lost.
    Arrivals: 0 held as early, 5,280 ignored as repeats.
    OK: no order was applied early or twice.
    OK: every node had every order by 11:40:04.
    """)
}

test "a failed run still prints its whole summary" with scenarios {
  script = "rooms north\nbuses bus12\nloss 100%\nrepeat 0%\n08:00 north cancel 7A\n"
  summary = """
    Trip  Buses   Following
    7A    1 of 1  no order yet

    bus12 is running, and has 0 of 1 order.

    No bus has north#1 (cancel 7A).

    Orders: 1 issued.
    Radio: 2,882 sent, 0 repeated, 2,882 lost.
    Arrivals: 0 held as early, 0 ignored as repeats.
    OK: no order was applied early or twice.
    FAILED: some nodes were still behind after a day with no progress.

    """
  with_tool(() => {
    expect run_command("run -", input: script) == CommandResult { exit_code: 1, stdout: summary }
  })
}
