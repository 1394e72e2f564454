// Plays generated scenarios, and compares each whole run with the model.
import random
import /src/audit
import /src/cluster { Cluster }
import /src/generate { City }
import /src/node { NodeId }
import /src/radio { Conditions }
import /src/scenario { Change, Event, Scenario }
import /src/script
import ./model { Model }
import ./moves { Moves, Room, Weather, scenario_of }
import ./replay { replay }
import ./summary { expect_summary_agrees }

// Checks every rule that holds even if some nodes are left down or cut off.
pub fn expect_safe(scenario: Scenario, cluster: Cluster, model: Model) {
  expect cluster.timeline.map(entry => entry.at).is_sorted()
  last_applied = cluster.timeline.last_where(entry => entry.what is :issued(_) | :applied(_))
  if last_applied is some(entry) { expect cluster.last_progress == entry.at }

  findings = audit.check(scenario, audit.endings(cluster))
  expect findings.breaches == [] and findings.is_caught_up
  trips = Set.of(model.given.values().map(given => given.trip))
  for id, machine in cluster.machines {
    expect Set.of(machine.disk.map(order => order.id)) == model.applied[id]
    expect (machine.node is none) == model.down.has(id)
    expect model.clashes(id).has_all(model.reported[id])
    node = machine.node else continue
    expect node.applied() == machine.disk[..]
    for trip in trips {
      expect node.board.in_force(trip).map(order => order.id) == model.follows(id, trip)
    }

    expect model.reported[id] == if id < scenario.rooms.size { model.clashes(id) } else { Set() }
  }

  expect_summary_agrees(scenario, cluster, model)
}

// Plays a scenario that ends with every node running and in reach, and checks every rule.
pub fn expect_rules_hold(scenario: Scenario) {
  cluster = cluster.play(scenario)
  model = replay(cluster)
  expect_safe(scenario, cluster, model)
  expect cluster.is_caught_up()
  for applied in model.applied { expect applied == Set.of(model.given.keys()) }
}

// Whether the script leaves two nodes able to reach each other. The last word on each thing counts.
fn ends_connected(scenario: Scenario, a: NodeId, b: NodeId) -> Bool {
  is_out_of_range = [a, b].any(node => {
    last = scenario.events.last_where(event => {
      event.node == node and event.change is :out_of_range | :in_range
    })

    last?.change == :out_of_range
  })

  last_link = scenario.events.last_where(event => {
    event.change is :link(to, _) and ((event.node, to) == (a, b) or (event.node, to) == (b, a))
  })

  not is_out_of_range and last_link?.change is not some(:link(_, :cut))
}

// Every running node has what each running room within its reach has. This doesn't ask the cluster
// or its radio, since a run that stopped too soon would think that it had caught up.
fn expect_caught_up(scenario: Scenario, model: Model) {
  for room in 0..scenario.rooms.size {
    for node, applied in model.applied {
      are_running = not model.down.has(room) and not model.down.has(node)
      if are_running and ends_connected(scenario, room, node) {
        expect applied == model.applied[room]
      }
    }
  }
}

test "whatever goes wrong, each node does as the model says" (
  moves: Moves,
  weather: Weather,
  seed: Int,
) {
  scenario = scenario_of(moves, weather, seed)
  cluster = cluster.play(scenario)
  model = replay(cluster)
  expect_safe(scenario, cluster, model)
  expect_caught_up(scenario, model)
  expect cluster.is_caught_up()
}

test "once all is mended, every node has every order" (moves: Moves, weather: Weather, seed: Int) {
  var scenario = scenario_of(moves, weather, seed)
  at = scenario.events.last()?.at else 0s
  for node in 0..5 {
    scenario.events.push(Event { at, node, change: :restart })
    scenario.events.push(Event { at, node, change: :in_range })
    for room in 0..3 {
      scenario.events.push(Event { at, node, change: :link(room, :clear) })
    }
  }

  expect_rules_hold(scenario)
}

// The moves above seldom leave a bus holding orders, or far behind, just as it's phoned.
test "every rule holds through a busy day of calls" (rooms: Room, seed: Int) {
  // With more trips, a call more often stops short of the room's newest orders.
  trips = each(3, 15)
  city = City { rooms: rooms + 1, buses: 2, trips, orders: 60, hours: 1, seed }
  var day = generate.scenario(city), rng = random.new(seed)
  day.conditions = Conditions { loss: 60, max_delay: 5m }
  for _ in 0..40 {
    change: Change = :phone(city.rooms + rng.below(2), "trip{rng.between(1, trips)}")
    day.events.push(Event { at: rng.below(3600) * 1s, node: rng.below(city.rooms), change })
  }

  day.events.sort_by(event => event.at)
  expect script.parse(script.write(day)) == day
  expect_rules_hold(day)
}
