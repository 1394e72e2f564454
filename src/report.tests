test "a breach fails the run, and is named" {
  scenario = script.parse("rooms north\nbuses bus12\n08:00 north cancel 7A")
  played = cluster.play(scenario)
  (first, second) = (OrderId { room: 0, number: 1 }, OrderId { room: 0, number: 2 })
  breaches: List<Breach> = [
    :too_early(1, second, first),
    :twice(1, first),
    :never_issued(1, second),
    :disagrees(1, 0, "7A"),
    :unreported(0, (first, second)),
    :reported_twice(0, (first, second)),
    :false_report(1, (first, second)),
  ]
  findings = Findings { breaches, is_caught_up: true }
  report = Report { ..Report(scenario, played), findings }
  expect not report.passed()
  expect report.verdict().lines()[..breaches.size] == [
    "FAILED: bus12 applied north#2 before north#1.",
    "FAILED: bus12 applied north#1 twice.",
    "FAILED: bus12 applied north#2, which its room has no record of.",
    "FAILED: bus12 has the same orders as north, but follows another for 7A.",
    "FAILED: north didn't report the clash of north#1 and north#2.",
    "FAILED: north reported the clash of north#1 and north#2 twice.",
    "FAILED: bus12 wrongly reported a clash of north#1 and north#2.",
  ]
  expect not report.verdict().contains("OK: no order")
}

test "a run fails if a bus is behind that the script left in range, whatever the cluster says" {
  text = "rooms north\nbuses bus12\n08:00 bus12 out-of-range\n08:01 north cancel 7A\n"
  stopped_early = cluster.play(script.parse(text))
  expect stopped_early.is_caught_up()
  scenario = script.parse(text + "09:00 bus12 in-range")
  report = Report(scenario, stopped_early)
  expect not report.passed()
  expect report.verdict().contains("FAILED: some nodes were still behind")
}

test "there's no table of trips if no bus is running" {
  scenario = script.parse("rooms north\nbuses bus12\n08:00 bus12 crash\n08:01 north cancel 7A")
  played = cluster.play(scenario)
  expect Report(scenario, played).summary().starts_with("bus12 is down, and has 0 of 1 order.\n")
}
