// Helpers that run the real main on a simulated machine, and the tests of its commands and options.
// The tests of what happens in a run are in end_to_end/, by subject.
import server/scenarios { CommandResult, run_command }

const late_detour: [u8] = embed "../examples/late-detour.txt"
const clash: [u8] = embed "../examples/clash.txt"
const outage: [u8] = embed "../examples/outage.txt"
const readme: [u8] = embed "../README.md"

// The machine has the examples as its files `late`, `clash` and `outage`.
pub fn with_tool(scene: fn()) {
  scenarios.run(main, autostart: false, () => {
    scenarios.write_file("late", late_detour)
    scenarios.write_file("clash", clash)
    scenarios.write_file("outage", outage)
    scene()
  })
}

const perfect_radio = "loss 0%\nrepeat 0%\ndelay 1s to 1s\n"

pub fn run_perfectly(script: Str) -> CommandResult {
  run_command("run -", input: perfect_radio + script)
}

// Runs these events on two rooms and two buses.
pub fn run_events(events: Str) -> CommandResult {
  run_perfectly("rooms north south\nbuses bus12 bus14\n" + events)
}

// The command exits with 0, and prints just these lines.
pub fn expect_output(arguments: Str, input: Str, lines: Str) {
  with_tool(() => {
    expect run_command(arguments, input) == CommandResult { stdout: "{lines}\n" }
  })
}

// The script passes over a perfect radio, and these lines are its summary.
pub fn expect_summary(script: Str, lines: Str) {
  expect_output("run -", perfect_radio + script, lines)
}

// The same, but the lines are its timeline and then its summary.
pub fn expect_timeline(script: Str, lines: Str) {
  expect_output("run - --timeline", perfect_radio + script, lines)
}

// README.md has these lines as an indented block, after a colon.
fn expect_in_readme(lines: Str) {
  block = lines.lines().map(line => if line.is_empty() { "\n" } else { "    {line}\n" }).join("")
  expect readme.contains(":\n\n{block}\n")
}

test "the examples in README.md run as shown" with scenarios {
  with_tool(() => {
    expect_in_readme(clash.utf8_lossy())
    expect_in_readme(run_command("run clash").stdout)
    expect_in_readme(run_command("run late --timeline").stdout.cut_text("\n\n").0)
  })
}

test "a run depends only on its script and its seed" with scenarios {
  with_tool(() => {
    first = run_command("run outage --timeline")
    expect run_command("run outage --timeline --seed 1") == first
    expect run_command("run outage --timeline --seed 2") != first
  })
}

test "a generated script can be run" with scenarios {
  with_tool(() => {
    day = run_command("generate --rooms 2 --buses 3 --orders 10 --hours 2").stdout
    expect day.starts_with("rooms room1 room2\nbuses bus1 bus2 bus3\n")
    result = run_command("run -", input: day)
    expect result.exit_code == 0
    expect result.stdout.contains("OK: every node had every order by")
    expect run_command("generate --rooms 0").exit_code == 2
  })
}

test "`--seed` takes the place of the script's seed" with scenarios {
  // With seed 1, this order would be lost.
  expect_output(
    "run - --timeline --seed 2",
    """
      rooms north
      buses bus12
      loss 0%
      repeat 0%
      delay 1s to 1s
      seed 1
      08:00 north crash-on-save
      08:01 north detour 7A via Quay
      08:03 north restart
      """,
    """
      08:00:00 north * crash-on-save
      08:01:00 north issues north#1 (detour 7A via Quay)
      08:01:00 north crashes while saving, and loses 0 orders
      08:03:00 north * restart
      08:03:17 bus12 applies north#1 (detour 7A via Quay)

      Trip  Buses   Following
      7A    1 of 1  north#1 (detour 7A via Quay)

      Orders: 1 issued.
      Radio: 8 sent, 0 repeated, 0 lost.
      Arrivals: 0 held as early, 0 ignored as repeats.
      OK: no order was applied early or twice.
      OK: every node had every order by 08:03:17.
      """,
  )
}
