// These tests run the real main on a simulated machine.
import server/scenarios { CommandResult, run_command }

const late_detour: [u8] = embed "../examples/late-detour.txt"
const clash: [u8] = embed "../examples/clash.txt"
const outage: [u8] = embed "../examples/outage.txt"

fn with_tool(scene: fn()) {
  scenarios.run(main, autostart: false, () => {
    scenarios.write_file("late", late_detour)
    scenarios.write_file("clash", clash)
    scenarios.write_file("outage", outage)
    scene()
  })
}

const perfect_radio = "loss 0%\nrepeat 0%\ndelay 1s to 1s\n"

fn run_perfectly(script: Str) -> CommandResult {
  run_command("run -", input: perfect_radio + script)
}

// Runs these events on two rooms and two buses.
fn run_events(events: Str) -> CommandResult {
  run_perfectly("rooms north south\nbuses bus12 bus14\n" + events)
}

// The command exits with 0, and prints just these lines.
fn expect_output(arguments: Str, input: Str, lines: Str) {
  with_tool(() => {
    expect run_command(arguments, input) == CommandResult { stdout: "{lines}\n" }
  })
}

// The script passes over a perfect radio, and these lines are its summary.
fn expect_summary(script: Str, lines: Str) { expect_output("run -", perfect_radio + script, lines) }

// The same, but the lines are its timeline and then its summary.
fn expect_timeline(script: Str, lines: Str) {
  expect_output("run - --timeline", perfect_radio + script, lines)
}

test "the timeline of a lift that overtakes its detour" with scenarios {
  expect_output(
    "run late --timeline",
    "",
    """
      08:00:00 north * slow bus12 by 40m0s
      08:00:00 north issues north#1 (detour 7A via Mill Street)
      08:00:01 south applies north#1 (detour 7A via Mill Street)
      08:00:05 south issues south#1 (lift 7A)
      08:00:06 north applies south#1 (lift 7A)
      08:00:06 bus12 holds south#1, which came early
      08:00:08 bus12 ignores south#1, which it already has
      08:00:08 bus12 applies north#1 (detour 7A via Mill Street)
      08:00:08 bus12 applies south#1 (lift 7A)
      08:40:01 bus12 ignores north#1, which it already has

      Trip  Buses   Following
      7A    1 of 1  south#1 (lift 7A)

      Orders: 2 issued.
      Radio: 247 sent, 0 repeated, 0 lost.
      Arrivals: 1 held as early, 2 ignored as repeats.
      OK: no order was applied early or twice.
      OK: every node had every order by 08:00:08.
      """,
  )
}

test "a clash is listed, and every bus follows its winner" with scenarios {
  with_tool(() => {
    result = run_command("run clash --timeline")
    expect result.exit_code == 0
    expect result.stdout.count("reports a clash: north#1") == 2
    expect result.stdout.contains(
      "7A    3 of 3  north#1 (detour 7A via Mill Street) and south#2 (short-turn 7A at Town Hall)\n"
    )
    expect result.stdout.contains(
      "north, south  open    north#1 (detour 7A via Mill Street) beats south#1 (detour 7A via Quay)\n"
    )
  })
}

test "a clash is listed even if neither room hears the other's order" with scenarios {
  silenced = each("crash", "out-of-range")
  with_tool(() => {
    result = run_events("""
      08:00 north cancel 7A
      08:00 south detour 7A via Mill Street
      08:00 north {silenced}
      08:00 south {silenced}
      """)
    expect result.exit_code == 0
    expect result.stdout.starts_with("""
      Trip  Buses   Following
      7A    2 of 2  north#1 (cancel 7A)

      Clash at  Reported by  Status  Orders
      -         no room yet  open    north#1 (cancel 7A) beats south#1 (detour 7A via Mill Street)

      """)
  })
}

test "a bus catches up from another room after an outage and a crash" with scenarios {
  with_tool(() => {
    result = run_command("run outage --timeline")
    expect result.exit_code == 0
    expect result.stdout.contains("bus12 crashes while saving")
    expect result.stdout.contains("7A    2 of 2  south#1 (lift 7A)\n")
    expect result.stdout.contains("north is down, and has 4 of 4 orders.\n")
  })
}

test "a run depends only on its script and its seed" with scenarios {
  with_tool(() => {
    first = run_command("run outage --timeline")
    expect run_command("run outage --timeline --seed 1") == first
    expect run_command("run outage --timeline --seed 2") != first
  })
}

test "a bus that's left out of range is listed as behind, which is no failure" with scenarios {
  with_tool(() => {
    result = run_events("08:00 bus14 out-of-range\n08:01 north cancel 7A")
    expect result.exit_code == 0
    expect result.stdout.contains("7A    1 of 2  north#1 (cancel 7A)\n7A    1 of 2  no order yet\n")
    expect result.stdout.contains("bus14 is out of range, and has 0 of 1 order.\n")
    expect result.stdout.ends_with(
      "OK: every node had all the orders within its reach by 08:01:01.\n"
    )
  })
}

test "an order for a room that's down is counted as skipped" with scenarios {
  with_tool(() => {
    result = run_events("08:00 north crash\n08:01 north cancel 7A")
    expect result.stdout.contains("Orders: 0 issued, 1 skipped as the room was down.\n")
  })
}

test "an order that its room loses in a crash is named and counted" with scenarios {
  expect_timeline(
    """
      rooms north
      buses bus12
      seed 1
      08:00 north crash-on-save
      08:01 north cancel 7A
      08:05 north restart
      """,
    """
      08:00:00 north * crash-on-save
      08:01:00 north crashes while saving, and never issues: cancel 7A
      08:05:00 north * restart

      north lost an order in a crash at 08:01:00: cancel 7A

      Orders: 0 issued, 1 lost in a crash.
      Radio: 10 sent, 0 repeated, 0 lost.
      Arrivals: 0 held as early, 0 ignored as repeats.
      OK: no order was applied early or twice.
      """,
  )
}

test "lost orders are listed as they happened, and take no number" with scenarios {
  expect_summary(
    """
      rooms north south
      buses bus12
      seed 4
      08:00 north detour 7A via Mill Street
      08:01 north crash-on-save
      08:01 south crash-on-save
      08:02 south lift 7A
      08:03 north short-turn 9B at Town Hall
      08:04 north cancel 31C
      08:05 south restart
      08:06 south lift 7A
      """,
    """
      Trip  Buses   Following
      7A    1 of 1  south#1 (lift 7A)

      north is down, and has 1 of 2 orders.

      south lost an order in a crash at 08:02:00: lift 7A
      north lost an order in a crash at 08:03:00: short-turn 9B at Town Hall

      Orders: 2 issued, 1 skipped as the room was down, 2 lost in a crash.
      Radio: 31 sent, 0 repeated, 0 lost.
      Arrivals: 0 held as early, 0 ignored as repeats.
      OK: no order was applied early or twice.
      OK: every node had all the orders within its reach by 08:06:01.
      """,
  )
}

test "an order that was saved before the crash isn't lost" with scenarios {
  expect_timeline(
    """
      rooms north
      buses bus12
      seed 2
      08:00 north crash-on-save
      08:01 north cancel 7A
      08:05 north restart
      """,
    """
      08:00:00 north * crash-on-save
      08:01:00 north issues north#1 (cancel 7A)
      08:01:00 north crashes while saving, and loses 0 orders
      08:05:00 north * restart
      08:05:17 bus12 applies north#1 (cancel 7A)

      Trip  Buses   Following
      7A    1 of 1  north#1 (cancel 7A)

      Orders: 1 issued.
      Radio: 12 sent, 0 repeated, 0 lost.
      Arrivals: 0 held as early, 0 ignored as repeats.
      OK: no order was applied early or twice.
      OK: every node had every order by 08:05:17.
      """,
  )
}

test "an order that was saved in a crash and never sent is named" with scenarios {
  expect_timeline(
    """
      rooms north
      buses bus12
      seed 2
      08:00 north detour 7A via Quay
      08:10 north crash-on-save
      08:11 north cancel 7A
      """,
    """
      08:00:00 north issues north#1 (detour 7A via Quay)
      08:00:01 bus12 applies north#1 (detour 7A via Quay)
      08:10:00 north * crash-on-save
      08:11:00 north issues north#2 (cancel 7A)
      08:11:00 north crashes while saving, and loses 0 orders

      Trip  Buses   Following
      7A    1 of 1  north#1 (detour 7A via Quay)

      north is down, and has 2 of 2 orders.
      bus12 is running, and has 1 of 2 orders.

      No bus has north#2 (cancel 7A).

      Orders: 2 issued.
      Radio: 23 sent, 0 repeated, 0 lost.
      Arrivals: 0 held as early, 0 ignored as repeats.
      OK: no order was applied early or twice.
      OK: every node had all the orders within its reach by 08:11:00.
      """,
  )
}

test "a bus that keeps restarting catches up from the room that's running" with scenarios {
  expect_timeline(
    """
      rooms north south
      buses bus12
      08:00:00 bus12 out-of-range
      08:00:01 south cancel 7A
      08:00:02 north crash
      08:00:05 bus12 in-range
      08:00:10 bus12 restart
      08:00:40 bus12 restart
      08:01:10 bus12 restart
      08:01:40 bus12 restart
      """,
    """
      08:00:00 bus12 * out-of-range
      08:00:01 south issues south#1 (cancel 7A)
      08:00:02 north applies south#1 (cancel 7A)
      08:00:02 north * crash
      08:00:05 bus12 * in-range
      08:00:07 bus12 applies south#1 (cancel 7A)
      08:00:10 bus12 * restart
      08:00:40 bus12 * restart
      08:01:10 bus12 * restart
      08:01:40 bus12 * restart

      Trip  Buses   Following
      7A    1 of 1  south#1 (cancel 7A)

      north is down, and has 1 of 1 order.

      Orders: 1 issued.
      Radio: 20 sent, 0 repeated, 1 lost.
      Arrivals: 0 held as early, 0 ignored as repeats.
      OK: no order was applied early or twice.
      OK: every node had every order by 08:00:07.
      """,
  )
}

test "a restart polls the rooms in the order listed, and its polls can be lost" with scenarios {
  expect_timeline(
    """
      rooms north south east
      buses bus12
      08:00:00 bus12 crash
      08:00:00 north cut east
      08:00:00 south crash
      08:00:01 north cancel 7A
      08:00:02 east detour 9B via Quay
      08:00:05 bus12 out-of-range
      08:00:06 bus12 restart
      08:00:07 bus12 in-range
      08:00:08 bus12 restart
      """,
    """
      08:00:00 bus12 * crash
      08:00:00 north * cut east
      08:00:00 south * crash
      08:00:01 north issues north#1 (cancel 7A)
      08:00:02 east issues east#1 (detour 9B via Quay)
      08:00:05 bus12 * out-of-range
      08:00:06 bus12 * restart
      08:00:07 bus12 * in-range
      08:00:08 bus12 * restart
      08:00:09 bus12 applies north#1 (cancel 7A)
      08:00:09 bus12 applies east#1 (detour 9B via Quay)
      08:00:10 east applies north#1 (cancel 7A)
      08:00:10 bus12 ignores north#1, which it already has
      08:00:10 bus12 ignores east#1, which it already has
      08:00:11 north applies east#1 (detour 9B via Quay)
      08:00:11 east ignores north#1, which it already has

      Trip  Buses   Following
      7A    1 of 1  north#1 (cancel 7A)
      9B    1 of 1  east#1 (detour 9B via Quay)

      south is down, and has 0 of 2 orders.

      Orders: 2 issued.
      Radio: 26 sent, 0 repeated, 7 lost.
      Arrivals: 0 held as early, 3 ignored as repeats.
      OK: no order was applied early or twice.
      OK: every node had all the orders within its reach by 08:00:11.
      """,
  )
}

test "a bus with short, regular outages catches up as soon as it's back" with scenarios {
  var script = """
    rooms north south
    buses bus12
    08:00 north crash
    08:00 bus12 out-of-range
    08:00 south cancel 7A

    """
  for minute in 0..10 {
    script.add("08:0{minute}:45 bus12 out-of-range\n08:0{minute}:55 bus12 in-range\n")
  }

  expected = """
    Trip  Buses   Following
    7A    1 of 1  south#1 (cancel 7A)

    north is down, and has 0 of 1 order.

    Orders: 1 issued.
    Radio: 63 sent, 0 repeated, 12 lost.
    Arrivals: 0 held as early, 0 ignored as repeats.
    OK: no order was applied early or twice.
    OK: every node had all the orders within its reach by 08:00:57.

    """
  with_tool(() => {
    expect run_perfectly(script) == CommandResult { stdout: expected }
  })
}

test "`in-range` sends nothing if the node is down or already in range" with scenarios {
  expect_timeline(
    """
      rooms north south east
      buses bus12 bus14
      08:00:00 south out-of-range
      08:00:00 bus14 out-of-range
      08:00:01 north cancel 7A
      08:00:03 bus14 crash
      08:00:40 bus14 in-range
      08:00:41 bus12 in-range
      08:00:44 south in-range
      08:01:00 bus12 crash
      08:01:01 east detour 9B via Quay
      08:01:04 north lift 7A
      """,
    """
      08:00:00 south * out-of-range
      08:00:00 bus14 * out-of-range
      08:00:01 north issues north#1 (cancel 7A)
      08:00:02 east applies north#1 (cancel 7A)
      08:00:02 bus12 applies north#1 (cancel 7A)
      08:00:03 bus14 * crash
      08:00:40 bus14 * in-range
      08:00:41 bus12 * in-range
      08:00:44 south * in-range
      08:00:46 south applies north#1 (cancel 7A)
      08:00:46 south ignores north#1, which it already has
      08:01:00 bus12 * crash
      08:01:01 east issues east#1 (detour 9B via Quay)
      08:01:02 north applies east#1 (detour 9B via Quay)
      08:01:02 south applies east#1 (detour 9B via Quay)
      08:01:04 north issues north#2 (lift 7A)
      08:01:05 south applies north#2 (lift 7A)
      08:01:05 east applies north#2 (lift 7A)

      bus12 is down, and has 1 of 3 orders.
      bus14 is down, and has 0 of 3 orders.

      No bus has east#1 (detour 9B via Quay).
      No bus has north#2 (lift 7A).

      Orders: 3 issued.
      Radio: 28 sent, 0 repeated, 6 lost.
      Arrivals: 0 held as early, 1 ignored as repeats.
      OK: no order was applied early or twice.
      OK: every node had all the orders within its reach by 08:01:05.
      """,
  )
}

test "a room that loses an order that it was sent fetches it at its restart" with scenarios {
  expect_timeline(
    """
      rooms north south
      buses bus12
      seed 1
      08:00 south crash-on-save
      08:01 north cancel 7A
      08:02:10 south restart
      """,
    """
      08:00:00 south * crash-on-save
      08:01:00 north issues north#1 (cancel 7A)
      08:01:01 south crashes while saving, and loses 1 order
      08:01:01 bus12 applies north#1 (cancel 7A)
      08:02:10 south * restart
      08:02:12 south applies north#1 (cancel 7A)
      08:02:12 south ignores north#1, which it already has

      Trip  Buses   Following
      7A    1 of 1  north#1 (cancel 7A)

      Orders: 1 issued.
      Radio: 19 sent, 0 repeated, 0 lost.
      Arrivals: 0 held as early, 1 ignored as repeats.
      OK: no order was applied early or twice.
      OK: every node had every order by 08:02:12.
      """,
  )
}

test "a detour and a short turn stand together, and are lifted separately" with scenarios {
  expect_summary(
    """
      rooms north south
      buses bus12
      08:00 north detour 7A via Mill Street
      08:01 south short-turn 7A at Town Hall
      08:02 north short-turn 9B at Town Hall
      08:03 north detour 9B via Mill Street
      08:04 south detour 9B via Quay
      08:05 north detour 31C via Quay
      08:06 north short-turn 31C at Town Hall
      08:07 south lift-short-turn 31C
      08:08 north detour 40 via Quay
      08:09 north short-turn 40 at Town Hall
      08:10 south lift 40
      08:11 south lift-detour 55
      """,
    """
      Trip  Buses   Following
      31C   1 of 1  north#4 (detour 31C via Quay)
      40    1 of 1  south#4 (lift 40)
      55    1 of 1  south#5 (lift-detour 55)
      7A    1 of 1  north#1 (detour 7A via Mill Street) and south#1 (short-turn 7A at Town Hall)
      9B    1 of 1  south#2 (detour 9B via Quay) and north#2 (short-turn 9B at Town Hall)

      Orders: 12 issued.
      Radio: 98 sent, 0 repeated, 0 lost.
      Arrivals: 0 held as early, 5 ignored as repeats.
      OK: no order was applied early or twice.
      OK: every node had every order by 08:11:01.
      """,
  )
}

test "a detour that was lifted from a pair stays lifted, through a late message and a restart"
    with scenarios {
  expect_timeline(
    """
      rooms north south
      buses bus12 bus14
      08:00:00 north slow bus12 by 40m
      08:00:00 north detour 7A via Mill Street
      08:00:04 south short-turn 7A at Town Hall
      08:00:05 bus14 out-of-range
      08:00:05 south lift-detour 7A
      08:01:00 bus12 restart
      """,
    """
      08:00:00 north * slow bus12 by 40m0s
      08:00:00 north issues north#1 (detour 7A via Mill Street)
      08:00:01 south applies north#1 (detour 7A via Mill Street)
      08:00:01 bus14 applies north#1 (detour 7A via Mill Street)
      08:00:04 south issues south#1 (short-turn 7A at Town Hall)
      08:00:05 north applies south#1 (short-turn 7A at Town Hall)
      08:00:05 bus12 holds south#1, which came early
      08:00:05 bus14 applies south#1 (short-turn 7A at Town Hall)
      08:00:05 bus14 * out-of-range
      08:00:05 south issues south#2 (lift-detour 7A)
      08:00:06 north applies south#2 (lift-detour 7A)
      08:00:06 bus12 holds south#2, which came early
      08:00:07 bus12 ignores south#1, which it already has
      08:00:07 bus12 ignores south#2, which it already has
      08:00:07 bus12 applies north#1 (detour 7A via Mill Street)
      08:00:07 bus12 applies south#1 (short-turn 7A at Town Hall)
      08:00:07 bus12 applies south#2 (lift-detour 7A)
      08:00:08 bus12 ignores north#1, which it already has
      08:00:08 bus12 ignores south#1, which it already has
      08:00:08 bus12 ignores south#2, which it already has
      08:01:00 bus12 * restart
      08:40:01 bus12 ignores north#1, which it already has

      Trip  Buses   Following
      7A    1 of 2  south#1 (short-turn 7A at Town Hall)
      7A    1 of 2  north#1 (detour 7A via Mill Street) and south#1 (short-turn 7A at Town Hall)

      bus14 is out of range, and has 2 of 3 orders.

      Orders: 3 issued.
      Radio: 339 sent, 0 repeated, 82 lost.
      Arrivals: 2 held as early, 6 ignored as repeats.
      OK: no order was applied early or twice.
      OK: every node had all the orders within its reach by 08:00:07.
      """,
  )
}

test "neither new lift ends a cancellation, and an ended order stays ended" with scenarios {
  expect_summary(
    """
      rooms north
      buses bus12
      08:00 north detour 7A via Mill Street
      08:01 north cancel 7A
      08:02 north lift-detour 7A
      08:03 north lift-short-turn 7A
      08:04 north detour 9B via Mill Street
      08:05 north cancel 9B
      08:06 north short-turn 9B at Town Hall
      08:07 north cancel 31C
      08:08 north detour 31C via Quay
      08:09 north lift-detour 31C
      """,
    """
      Trip  Buses   Following
      31C   1 of 1  north#10 (lift-detour 31C)
      7A    1 of 1  north#2 (cancel 7A)
      9B    1 of 1  north#7 (short-turn 9B at Town Hall)

      Orders: 10 issued.
      Radio: 29 sent, 0 repeated, 0 lost.
      Arrivals: 0 held as early, 0 ignored as repeats.
      OK: no order was applied early or twice.
      OK: every node had every order by 08:09:01.
      """,
  )
}

test "orders don't clash unless one's kind can end the other's" with scenarios {
  expect_summary(
    """
      rooms north south
      buses bus12
      09:00 south out-of-range
      09:01 north detour 7A via Mill Street
      09:02 south short-turn 7A at Town Hall
      09:03 north lift-detour 9B
      09:04 south cancel 9B
      09:05 north lift-short-turn 31C
      09:06 south lift 31C
      09:07 north lift-short-turn 40
      09:08 south detour 40 via Quay
      09:10 south in-range
      """,
    """
      Trip  Buses   Following
      31C   1 of 1  north#3 (lift-short-turn 31C)
      40    1 of 1  south#4 (detour 40 via Quay)
      7A    1 of 1  north#1 (detour 7A via Mill Street) and south#1 (short-turn 7A at Town Hall)
      9B    1 of 1  south#2 (cancel 9B)

      Orders: 8 issued.
      Radio: 85 sent, 0 repeated, 62 lost.
      Arrivals: 0 held as early, 8 ignored as repeats.
      OK: no order was applied early or twice.
      OK: every node had every order by 09:10:22.
      """,
  )
}

test "a new short turn closes the clash of short turns, and leaves that of detours open"
    with scenarios {
  expect_timeline(
    """
      rooms north south
      buses bus12
      09:00 south out-of-range
      09:01 north detour 7A via Mill Street
      09:02 north short-turn 7A at Town Hall
      09:03 south detour 7A via Quay
      09:04 south short-turn 7A at the hospital
      09:05 south in-range
      09:10 south short-turn 7A at the hospital
      """,
    """
      09:00:00 south * out-of-range
      09:01:00 north issues north#1 (detour 7A via Mill Street)
      09:01:01 bus12 applies north#1 (detour 7A via Mill Street)
      09:02:00 north issues north#2 (short-turn 7A at Town Hall)
      09:02:01 bus12 applies north#2 (short-turn 7A at Town Hall)
      09:03:00 south issues south#1 (detour 7A via Quay)
      09:04:00 south issues south#2 (short-turn 7A at the hospital)
      09:05:00 south * in-range
      09:05:02 south applies north#1 (detour 7A via Mill Street)
      09:05:02 south applies north#2 (short-turn 7A at Town Hall)
      09:05:02 south reports a clash: north#1 (detour 7A via Mill Street) beats south#1 (detour 7A via Quay)
      09:05:02 south reports a clash: north#2 (short-turn 7A at Town Hall) beats south#2 (short-turn 7A at the hospital)
      09:05:02 north applies south#1 (detour 7A via Quay)
      09:05:02 north applies south#2 (short-turn 7A at the hospital)
      09:05:02 north reports a clash: north#1 (detour 7A via Mill Street) beats south#1 (detour 7A via Quay)
      09:05:02 north reports a clash: north#2 (short-turn 7A at Town Hall) beats south#2 (short-turn 7A at the hospital)
      09:05:03 north ignores south#1, which it already has
      09:05:03 north ignores south#2, which it already has
      09:05:03 south ignores north#1, which it already has
      09:05:03 south ignores north#2, which it already has
      09:05:22 bus12 applies south#1 (detour 7A via Quay)
      09:05:22 bus12 applies south#2 (short-turn 7A at the hospital)
      09:10:00 south issues south#3 (short-turn 7A at the hospital)
      09:10:01 north applies south#3 (short-turn 7A at the hospital)
      09:10:01 bus12 applies south#3 (short-turn 7A at the hospital)
      09:10:02 north ignores south#3, which it already has

      Trip  Buses   Following
      7A    1 of 1  north#1 (detour 7A via Mill Street) and south#3 (short-turn 7A at the hospital)

      Clash at  Reported by   Status  Orders
      09:05:02  south, north  open    north#1 (detour 7A via Mill Street) beats south#1 (detour 7A via Quay)
      09:05:02  south, north  closed  north#2 (short-turn 7A at Town Hall) beats south#2 (short-turn 7A at the hospital)

      Orders: 5 issued.
      Radio: 80 sent, 0 repeated, 31 lost.
      Arrivals: 0 held as early, 5 ignored as repeats.
      OK: no order was applied early or twice.
      OK: every node had every order by 09:10:01.
      """,
  )
}

test "a clash is closed by ending its winner, and the loser then takes effect" with scenarios {
  expect_summary(
    """
      rooms north south
      buses bus12
      09:00 south out-of-range
      09:01 north cancel 7A
      09:02 south detour 7A via Quay
      09:03 north lift 9B
      09:04 south detour 9B via Quay
      09:05 south short-turn 9B at Town Hall
      09:06 south in-range
      09:10 north short-turn 7A at Town Hall
      09:11 north lift-short-turn 9B
      """,
    """
      Trip  Buses   Following
      7A    1 of 1  south#1 (detour 7A via Quay) and north#3 (short-turn 7A at Town Hall)
      9B    1 of 1  south#2 (detour 9B via Quay)

      Clash at  Reported by   Status  Orders
      09:06:02  south, north  closed  north#1 (cancel 7A) beats south#1 (detour 7A via Quay)
      09:06:02  south, north  open    south#2 (detour 9B via Quay) beats north#2 (lift 9B)
      09:06:02  south, north  closed  south#3 (short-turn 9B at Town Hall) beats north#2 (lift 9B)

      Orders: 7 issued.
      Radio: 89 sent, 0 repeated, 38 lost.
      Arrivals: 0 held as early, 5 ignored as repeats.
      OK: no order was applied early or twice.
      OK: every node had every order by 09:11:01.
      """,
  )
}

test "a clash that no room has reported has a status too" with scenarios {
  expect_summary(
    """
      rooms north south
      buses bus12
      09:00 north cut south
      09:00 south cut bus12
      09:01 north detour 7A via Mill Street
      09:02 south lift-detour 7A
      09:03 south detour 7A via Mill Street
      09:04 north detour 9B via Quay
      09:05 south lift-detour 9B
      09:06 south short-turn 9B at Town Hall
      """,
    """
      Trip  Buses   Following
      7A    1 of 1  north#1 (detour 7A via Mill Street)
      9B    1 of 1  north#2 (detour 9B via Quay)

      Clash at  Reported by  Status  Orders
      -         no room yet  closed  north#1 (detour 7A via Mill Street) beats south#1 (lift-detour 7A)
      -         no room yet  open    north#2 (detour 9B via Quay) beats south#3 (lift-detour 9B)

      north is running, and has 2 of 6 orders.
      south is running, and has 4 of 6 orders.
      bus12 is running, and has 2 of 6 orders.

      No bus has south#1 (lift-detour 7A).
      No bus has south#2 (detour 7A via Mill Street).
      No bus has south#3 (lift-detour 9B).
      No bus has south#4 (short-turn 9B at Town Hall).

      Orders: 6 issued.
      Radio: 48 sent, 0 repeated, 40 lost.
      Arrivals: 0 held as early, 0 ignored as repeats.
      OK: no order was applied early or twice.
      OK: every node had all the orders within its reach by 09:06:00.
      """,
  )
}

test "a call reaches one bus that's out of range, and leaves out later orders for other trips"
    with scenarios {
  expect_timeline(
    """
      rooms north
      buses bus12 bus14
      08:00 bus12 out-of-range
      08:00 bus14 out-of-range
      08:01 north cancel 7A
      08:02 north detour 9B via Quay
      08:05 north phone bus12 7A
      """,
    """
      08:00:00 bus12 * out-of-range
      08:00:00 bus14 * out-of-range
      08:01:00 north issues north#1 (cancel 7A)
      08:02:00 north issues north#2 (detour 9B via Quay)
      08:05:00 north * phone bus12 7A
      08:05:00 bus12 applies north#1 (cancel 7A)

      Trip  Buses   Following
      7A    1 of 2  north#1 (cancel 7A)
      7A    1 of 2  no order yet
      9B    2 of 2  no order yet

      bus12 is out of range, and has 1 of 2 orders.
      bus14 is out of range, and has 0 of 2 orders.

      No bus has north#2 (detour 9B via Quay).

      Orders: 2 issued.
      Radio: 24 sent, 0 repeated, 24 lost.
      Arrivals: 0 held as early, 0 ignored as repeats.
      OK: no order was applied early or twice.
      OK: every node had all the orders within its reach by 08:05:00.
      """,
  )
}

test "a call gets through a cut link, and brings other rooms' orders" with scenarios {
  expect_timeline(
    """
      rooms north south
      buses bus12
      08:00:00 north detour 7A via Mill Street
      08:00:05 bus12 out-of-range
      08:01:05 south short-turn 7A at Town Hall
      08:02:05 north lift-detour 7A
      08:03:00 south out-of-range
      08:03:00 south cut bus12
      08:04:00 south phone bus12 7A
      """,
    """
      08:00:00 north issues north#1 (detour 7A via Mill Street)
      08:00:01 south applies north#1 (detour 7A via Mill Street)
      08:00:01 bus12 applies north#1 (detour 7A via Mill Street)
      08:00:05 bus12 * out-of-range
      08:01:05 south issues south#1 (short-turn 7A at Town Hall)
      08:01:06 north applies south#1 (short-turn 7A at Town Hall)
      08:02:05 north issues north#2 (lift-detour 7A)
      08:02:06 south applies north#2 (lift-detour 7A)
      08:03:00 south * out-of-range
      08:03:00 south * cut bus12
      08:04:00 south * phone bus12 7A
      08:04:00 bus12 applies south#1 (short-turn 7A at Town Hall)
      08:04:00 bus12 applies north#2 (lift-detour 7A)

      Trip  Buses   Following
      7A    1 of 1  south#1 (short-turn 7A at Town Hall)

      Orders: 3 issued.
      Radio: 30 sent, 0 repeated, 14 lost.
      Arrivals: 0 held as early, 0 ignored as repeats.
      OK: no order was applied early or twice.
      OK: every node had every order by 08:04:00.
      """,
  )
}

test "a phoned order survives a restart, and is ignored when the radio brings it" with scenarios {
  expect_timeline(
    """
      rooms north
      buses bus12
      08:00 north slow bus12 by 10m
      08:00 north cancel 7A
      08:01 north phone bus12 7A
      08:02 bus12 restart
      08:03 north phone bus12 7A
      08:03 north phone bus12 55
      """,
    """
      08:00:00 north * slow bus12 by 10m0s
      08:00:00 north issues north#1 (cancel 7A)
      08:01:00 north * phone bus12 7A
      08:01:00 bus12 applies north#1 (cancel 7A)
      08:02:00 bus12 * restart
      08:03:00 north * phone bus12 7A
      08:03:00 north * phone bus12 55
      08:10:01 bus12 ignores north#1, which it already has
      08:20:17 bus12 ignores north#1, which it already has
      08:20:47 bus12 ignores north#1, which it already has

      Trip  Buses   Following
      7A    1 of 1  north#1 (cancel 7A)

      Orders: 1 issued.
      Radio: 46 sent, 0 repeated, 0 lost.
      Arrivals: 0 held as early, 3 ignored as repeats.
      OK: no order was applied early or twice.
      OK: every node had every order by 08:01:00.
      """,
  )
}

test "a call releases a held order" with scenarios {
  expect_timeline(
    """
      rooms north south
      buses bus12
      08:00:00 north cut bus12
      08:00:00 north cancel 7A
      08:00:04 south detour 9B via Quay
      08:00:06 bus12 out-of-range
      08:01:00 north phone bus12 7A
      """,
    """
      08:00:00 north * cut bus12
      08:00:00 north issues north#1 (cancel 7A)
      08:00:01 south applies north#1 (cancel 7A)
      08:00:04 south issues south#1 (detour 9B via Quay)
      08:00:05 north applies south#1 (detour 9B via Quay)
      08:00:05 bus12 holds south#1, which came early
      08:00:06 bus12 * out-of-range
      08:01:00 north * phone bus12 7A
      08:01:00 bus12 applies north#1 (cancel 7A)
      08:01:00 bus12 applies south#1 (detour 9B via Quay)

      Trip  Buses   Following
      7A    1 of 1  north#1 (cancel 7A)
      9B    1 of 1  south#1 (detour 9B via Quay)

      Orders: 2 issued.
      Radio: 12 sent, 0 repeated, 4 lost.
      Arrivals: 1 held as early, 0 ignored as repeats.
      OK: no order was applied early or twice.
      OK: every node had every order by 08:01:00.
      """,
  )
}

test "a call that brings another trip's detour brings its lift too" with scenarios {
  expect_timeline(
    """
      rooms north south
      buses bus12
      07:00 bus12 out-of-range
      08:00 north detour 9B via Quay
      08:01 north cancel 7A
      08:02 north lift 9B
      09:00 north phone bus12 7A
      17:00 bus12 in-range
      """,
    """
      07:00:00 bus12 * out-of-range
      08:00:00 north issues north#1 (detour 9B via Quay)
      08:00:01 south applies north#1 (detour 9B via Quay)
      08:01:00 north issues north#2 (cancel 7A)
      08:01:01 south applies north#2 (cancel 7A)
      08:02:00 north issues north#3 (lift 9B)
      08:02:01 south applies north#3 (lift 9B)
      09:00:00 north * phone bus12 7A
      09:00:00 bus12 applies north#1 (detour 9B via Quay)
      09:00:00 bus12 applies north#2 (cancel 7A)
      09:00:00 bus12 applies north#3 (lift 9B)
      17:00:00 bus12 * in-range

      Trip  Buses   Following
      7A    1 of 1  north#2 (cancel 7A)
      9B    1 of 1  north#3 (lift 9B)

      Orders: 3 issued.
      Radio: 3,608 sent, 0 repeated, 1,203 lost.
      Arrivals: 0 held as early, 0 ignored as repeats.
      OK: no order was applied early or twice.
      OK: every node had every order by 09:00:00.
      """,
  )
}

test "a call brings what ends a held order that it releases, and so on" with scenarios {
  expect_timeline(
    """
      rooms north
      buses bus12
      08:00:00 bus12 out-of-range
      08:00:01 north cancel 7A
      08:00:02 bus12 in-range
      08:00:02 north detour 9B via Quay
      08:00:03 bus12 out-of-range
      08:01:00 north short-turn 31 at Town Hall
      08:02:00 north lift 9B
      08:03:00 north lift-short-turn 31
      08:04:00 north detour 31 via Mill Street
      08:05:00 north phone bus12 7A
      """,
    """
      08:00:00 bus12 * out-of-range
      08:00:01 north issues north#1 (cancel 7A)
      08:00:02 bus12 * in-range
      08:00:02 north issues north#2 (detour 9B via Quay)
      08:00:03 bus12 holds north#2, which came early
      08:00:03 bus12 * out-of-range
      08:01:00 north issues north#3 (short-turn 31 at Town Hall)
      08:02:00 north issues north#4 (lift 9B)
      08:03:00 north issues north#5 (lift-short-turn 31)
      08:04:00 north issues north#6 (detour 31 via Mill Street)
      08:05:00 north * phone bus12 7A
      08:05:00 bus12 applies north#1 (cancel 7A)
      08:05:00 bus12 applies north#2 (detour 9B via Quay)
      08:05:00 bus12 applies north#3 (short-turn 31 at Town Hall)
      08:05:00 bus12 applies north#4 (lift 9B)
      08:05:00 bus12 applies north#5 (lift-short-turn 31)

      Trip  Buses   Following
      31    1 of 1  north#5 (lift-short-turn 31)
      7A    1 of 1  north#1 (cancel 7A)
      9B    1 of 1  north#4 (lift 9B)

      bus12 is out of range, and has 5 of 6 orders.

      No bus has north#6 (detour 31 via Mill Street).

      Orders: 6 issued.
      Radio: 20 sent, 0 repeated, 17 lost.
      Arrivals: 1 held as early, 0 ignored as repeats.
      OK: no order was applied early or twice.
      OK: every node had all the orders within its reach by 08:05:00.
      """,
  )
}

test "a call to a bus that's down comes to nothing, and a room that's down skips it"
    with scenarios {
  expect_timeline(
    """
      rooms north
      buses bus12
      08:00 bus12 out-of-range
      08:01 north cancel 7A
      08:02 bus12 crash
      08:03 north phone bus12 7A
      08:04 bus12 restart
      08:05 north crash
      08:06 north phone bus12 7A
      """,
    """
      08:00:00 bus12 * out-of-range
      08:01:00 north issues north#1 (cancel 7A)
      08:02:00 bus12 * crash
      08:03:00 north * phone bus12 7A
      08:04:00 bus12 * restart
      08:05:00 north * crash
      08:06:00 north is down, so this is skipped: phone bus12 7A

      Trip  Buses   Following
      7A    1 of 1  no order yet

      north is down, and has 1 of 1 order.
      bus12 is out of range, and has 0 of 1 order.

      No bus has north#1 (cancel 7A).

      Orders: 1 issued.
      Radio: 10 sent, 0 repeated, 10 lost.
      Arrivals: 0 held as early, 0 ignored as repeats.
      OK: no order was applied early or twice.
      OK: every node had all the orders within its reach by 08:01:00.
      """,
  )
}

test "a bus hands a phoned order on to another room by radio" with scenarios {
  expect_timeline(
    """
      rooms north south
      buses bus12
      08:00 north out-of-range
      08:01 north cancel 7A
      08:02 south detour 7A via Quay
      08:03 north phone bus12 7A
      08:03 north crash
      """,
    """
      08:00:00 north * out-of-range
      08:01:00 north issues north#1 (cancel 7A)
      08:02:00 south issues south#1 (detour 7A via Quay)
      08:02:01 bus12 applies south#1 (detour 7A via Quay)
      08:03:00 north * phone bus12 7A
      08:03:00 bus12 applies north#1 (cancel 7A)
      08:03:00 north * crash
      08:03:53 south applies north#1 (cancel 7A)
      08:03:53 south reports a clash: north#1 (cancel 7A) beats south#1 (detour 7A via Quay)

      Trip  Buses   Following
      7A    1 of 1  north#1 (cancel 7A)

      Clash at  Reported by  Status  Orders
      08:03:53  south        open    north#1 (cancel 7A) beats south#1 (detour 7A via Quay)

      north is down, and has 1 of 2 orders.

      Orders: 2 issued.
      Radio: 28 sent, 0 repeated, 21 lost.
      Arrivals: 0 held as early, 0 ignored as repeats.
      OK: no order was applied early or twice.
      OK: every node had all the orders within its reach by 08:03:53.
      """,
  )
}

test "a call from a bus or to a room is a bad script" with scenarios {
  start = "rooms north south\nbuses bus12 bus14\n08:00 north cancel 7A\n"
  with_tool(() => {
    expect run_command("run -", input: start + "08:05 bus14 phone bus12 7A\n") == CommandResult {
      exit_code: 2,
      stderr: "dispatch: line 4: `bus14` is a bus, and only rooms make calls\n",
    }

    expect run_command("run -", input: start + "08:05 north phone south 7A\n") == CommandResult {
      exit_code: 2,
      stderr: "dispatch: line 4: `south` is a room, and only buses take calls\n",
    }
  })
}

test "a run in which a bus can't catch up fails" with scenarios {
  with_tool(() => {
    result = run_events("loss 100%\n08:00 north cancel 7A")
    expect result.exit_code == 1
    expect result.stdout.contains("bus12 is running, and has 0 of 1 order.\n")
    expect result.stdout.ends_with(
      "FAILED: some nodes were still behind after a day with no progress.\n"
    )
  })
}

test "bad input exits with 2, and says why" with scenarios {
  with_tool(() => {
    expect run_events("08:00 east crash") == CommandResult {
      exit_code: 2,
      stderr: "dispatch: line 6: there's no room or bus named `east`\n",
    }

    expect run_perfectly("rooms north south\nbuses bus12\n08:00 bus12 lift-detour 7A")
      == CommandResult {
        exit_code: 2,
        stderr: "dispatch: line 6: `bus12` is a bus, and only rooms give orders\n",
      }

    expect run_command("run x")
      == CommandResult { exit_code: 2, stderr: "dispatch: \"x\": no such file or folder\n" }
    scenarios.write_file("binary", [u8(255)])
    expect run_command("run binary")
      == CommandResult { exit_code: 2, stderr: "dispatch: the script isn't UTF-8\n" }
    expect run_command("run -", input: "rooms north").stderr
      == "dispatch: a script needs a `rooms` line and a `buses` line\n"
    expect run_command("").exit_code == 2
  })
}

test "a lone CR makes a bad script, after an order or a comment" with scenarios {
  first = each("08:00 north detour 7A via Quay", "# fire")
  script = "rooms north\nbuses bus12\n{first}\r08:05 north lift 7A\n"
  with_tool(() => {
    expect run_command("run -", input: script) == CommandResult {
      exit_code: 2,
      stderr: "dispatch: line 3: U+000D is a stray line ending, as only LF or CR LF ends a line\n",
    }
  })
}

test "a pasted lift that ends in a no-break space lifts its trip" with scenarios {
  script = "\u{feff}rooms north\r\nbuses bus12\r\nloss 0%\r\nrepeat 0%\r\ndelay 1s to 1s\r\n"
    + "08:00 north cancel 7A\r\n08:05 north lift 7A\u{a0}\r\n"
    + "08:06\tnorth detour 9B via Mill\u{3000}Street\r\n"
  expect_output("run -", script, """
    Trip  Buses   Following
    7A    1 of 1  north#2 (lift 7A)
    9B    1 of 1  north#3 (detour 9B via Mill Street)

    Orders: 3 issued.
    Radio: 16 sent, 0 repeated, 0 lost.
    Arrivals: 0 held as early, 0 ignored as repeats.
    OK: no order was applied early or twice.
    OK: every node had every order by 08:06:01.
    """)
}

test "a lift that ends in a zero-width space makes a bad script" with scenarios {
  script = "rooms north\nbuses bus12\n08:00 north cancel 7A\n08:05 north lift 7A\u{200b}\n"
  with_tool(() => {
    expect run_command("run -", input: script) == CommandResult {
      exit_code: 2,
      stderr: "dispatch: line 4: U+200B is invisible, so only a comment may have it\n",
    }
  })
}

test "a generated script can be run" with scenarios {
  with_tool(() => {
    day = run_command("generate --rooms 2 --buses 3 --orders 10 --hours 2").stdout
    expect day.starts_with("rooms room1 room2\nbuses bus1 bus2 bus3\n")
    result = run_command("run -", input: day)
    expect result.exit_code == 0
    expect result.stdout.contains("OK: every node had every order by")
    expect run_command("generate --rooms 0").exit_code == 2
  })
}
