import ./cluster
import ./model/runs { expect_rules_hold }

type Few = Int where 1 <= it <= 4

test "a generated day reads back from its script" (
  rooms: Few,
  buses: Few,
  hours: Hours,
  seed: Int,
) {
  day = scenario(City { rooms, buses, orders: 30, hours, seed })
  expect script.parse(script.write(day)) == day
}

test "every rule holds through a generated day" (rooms: Few, buses: Few, trips: Few, seed: Int) {
  expect_rules_hold(scenario(City { rooms, buses, trips, orders: 40, hours: 3, seed }))
}

test "every rule holds through a busy day, whose backlogs take several messages" {
  expect_rules_hold(scenario(City { buses: 6, orders: 300, hours: 8, seed: each(1..=3) }))
}

test "the default day has every kind of trouble" {
  timeline = cluster.play(scenario(City {})).timeline
  expect timeline.any(entry => entry.what is :held(_))
  expect timeline.any(entry => entry.what is :ignored(_))
  expect timeline.any(entry => entry.what is :reported(_))
  expect timeline.any(entry => entry.what is :crashed_on_save(_))
}

test "the default day has every kind of order" {
  word = each("detour", "short-turn", "cancel", "lift", "lift-detour", "lift-short-turn")
  expect script.write(scenario(City {})).contains(" {word} trip")
}
