// Whole runs that show how a script is read, and how a bad one is refused.
import server/scenarios { CommandResult, run_command }
import /src/main { expect_output, expect_timeline, run_events, run_perfectly, with_tool }

fn expect_bad_script(script: Str, complaint: Str) {
  with_tool(() => {
    expect run_command("run -", input: script)
      == CommandResult { exit_code: 2, stderr: "dispatch: {complaint}\n" }
  })
}

test "bad input exits with 2, and says why" with scenarios {
  with_tool(() => {
    expect run_events("08:00 east crash") == CommandResult {
      exit_code: 2,
      stderr: "dispatch: line 6: there's no room or bus named `east`\n",
    }

    expect run_perfectly("rooms north south\nbuses bus12\n08:00 bus12 lift-detour 7A")
      == CommandResult {
        exit_code: 2,
        stderr: "dispatch: line 6: `bus12` is a bus, and only rooms give orders\n",
      }

    expect run_command("run x")
      == CommandResult { exit_code: 2, stderr: "dispatch: \"x\": no such file or folder\n" }
    scenarios.write_file("binary", [u8(255)])
    expect run_command("run binary")
      == CommandResult { exit_code: 2, stderr: "dispatch: the script isn't UTF-8\n" }
    expect run_command("run -", input: "rooms north").stderr
      == "dispatch: a script needs a `rooms` line and a `buses` line\n"
    expect run_command("").exit_code == 2
  })
}

test "a mistake's line number counts comments and blank lines" with scenarios {
  expect_bad_script(
    "rooms north\nbuses bus12\n# A fire on the bridge.\n\n08:00 north detour 7A via Quay # until noon\n",
    "line 5: `#` begins a comment, which needs a line of its own",
  )
}

test "a call from a bus or to a room is a bad script" with scenarios {
  start = "rooms north south\nbuses bus12 bus14\n08:00 north cancel 7A\n"
  expect_bad_script(
    start + "08:05 bus14 phone bus12 7A\n",
    "line 4: `bus14` is a bus, and only rooms make calls",
  )
  expect_bad_script(
    start + "08:05 north phone south 7A\n",
    "line 4: `south` is a room, and only buses take calls",
  )
}

test "a lone CR makes a bad script, after an order or a comment" with scenarios {
  first = each("08:00 north detour 7A via Quay", "# fire")
  expect_bad_script(
    "rooms north\nbuses bus12\n{first}\r08:05 north lift 7A\n",
    "line 3: U+000D is a stray line ending, as only LF or CR LF ends a line",
  )
}

test "a lift that ends in a zero-width space makes a bad script" with scenarios {
  expect_bad_script(
    "rooms north\nbuses bus12\n08:00 north cancel 7A\n08:05 north lift 7A\u{200b}\n",
    "line 4: U+200B is invisible, so only a comment may have it",
  )
}

test "a pasted lift that ends in a no-break space lifts its trip" with scenarios {
  script = "\u{feff}rooms north\r\nbuses bus12\r\nloss 0%\r\nrepeat 0%\r\ndelay 1s to 1s\r\n"
    + "08:00 north cancel 7A\r\n08:05 north lift 7A\u{a0}\r\n"
    + "08:06\tnorth detour 9B via Mill\u{3000}Street\r\n"
  expect_output("run -", script, """
    Trip  Buses   Following
    7A    1 of 1  north#2 (lift 7A)
    9B    1 of 1  north#3 (detour 9B via Mill Street)

    Orders: 3 issued.
    Radio: 16 sent, 0 repeated, 0 lost.
    Arrivals: 0 held as early, 0 ignored as repeats.
    OK: no order was applied early or twice.
    OK: every node had every order by 08:06:01.
    """)
}

test "a time after midnight is written as 24:10, since 00:10 comes first" with scenarios {
  expect_timeline(
    """
      # The night service.
      rooms north
      buses bus12

      23:50 north cancel N1
      23:51 north cancel N2
      24:10 north lift N1
      00:10 north lift N2
      """,
    """
      00:10:00 north issues north#1 (lift N2)
      00:10:01 bus12 applies north#1 (lift N2)
      23:50:00 north issues north#2 (cancel N1)
      23:50:01 bus12 applies north#2 (cancel N1)
      23:51:00 north issues north#3 (cancel N2)
      23:51:01 bus12 applies north#3 (cancel N2)
      24:10:00 north issues north#4 (lift N1)
      24:10:01 bus12 applies north#4 (lift N1)

      Trip  Buses   Following
      N1    1 of 1  north#4 (lift N1)
      N2    1 of 1  north#3 (cancel N2)

      Orders: 4 issued.
      Radio: 2,885 sent, 0 repeated, 0 lost.
      Arrivals: 0 held as early, 0 ignored as repeats.
      OK: no order was applied early or twice.
      OK: every node had every order by 24:10:01.
      """,
  )
}
