test "a breach fails the run, and is named" {
  scenario = script.parse("rooms north\nbuses bus12\n08:00 north cancel 7A")
  played = cluster.play(scenario)
  (first, second) = (OrderId { room: 0, number: 1 }, OrderId { room: 0, number: 2 })
  breaches: List<Breach> = [
    :too_early(1, second, first),
    :twice(1, first),
    :never_issued(1, second),
  ]
  report = Report { ..Report(scenario, played), breaches }
  expect not report.passed()
  expect report.verdict().lines()[..3] == [
    "FAILED: bus12 applied north#2 before north#1.",
    "FAILED: bus12 applied north#1 twice.",
    "FAILED: bus12 applied north#2, which its room has no record of.",
  ]
  expect not report.verdict().contains("OK: no order")
}

test "there's no table of trips if no bus is running" {
  scenario = script.parse("rooms north\nbuses bus12\n08:00 bus12 crash\n08:01 north cancel 7A")
  played = cluster.play(scenario)
  expect Report(scenario, played).summary().starts_with("bus12 is down, and has 0 of 1 order.\n")
}
