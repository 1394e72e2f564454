// Tests that a node catches up as soon as it restarts or comes back in range.
import /src/cluster
import /src/node { NodeId }
import /src/order { Instruction }
import /src/radio { Conditions }
import /src/scenario { Change, Event, Scenario }
import ./replay { replay }
import ./runs { expect_safe }

// How a room stands toward a node that keeps coming back. The largest backlog takes three messages.
type Standing = in_reach | down | cut_off
type Backlog = Int where 0 <= it <= 70
type Rooms = List<(Standing, Backlog)> where 1 <= it.size <= 5
type Seconds = Int where 1 <= it <= 60

// Each room gives its orders while one node is out of range. Then `comeback` befalls that node, and
// it has to get the orders of each room in reach as soon as it's `back`.
fn expect_prompt_catch_up(
  rooms: Rooms,
  node: NodeId,
  back: Duration,
  comeback: [(Duration, Change)],
) {
  bus = rooms.size
  var events = List<Event>()
  for away in Set.of([node, bus]) {
    events.push(Event { at: 0s, node: away, change: :out_of_range })
  }

  // The rooms can't hear each other, so each order has to be fetched from its own.
  for room, (standing, backlog) in rooms {
    var story = List<Change>()
    for other in 0..bus {
      if other != room and other != node and room != node { story.push(:link(other, :cut)) }
    }

    story.grow_by(backlog, :issue(Instruction { trip: "first", action: :cancel }))
    if room != node and standing is :down { story.push(:crash) }
    if room != node and standing is :cut_off { story.push(:link(node, :cut)) }
    for change in story { events.push(Event { at: 0s, node: room, change }) }
  }

  for (at, change) in comeback { events.push(Event { at, node, change }) }
  scenario = Scenario {
    rooms: List.filled_by(rooms.size, room => "room{room}"),
    buses: ["bus"],
    conditions: Conditions { loss: 0, min_delay: 1s, max_delay: 1s },
    events,
  }

  cluster = cluster.play(scenario)
  model = replay(cluster)
  expect_safe(scenario, cluster, model)

  // Three polls and their answers take six seconds.
  fetched = cluster.timeline.filter_map(entry => match entry.what {
    :applied(order) if entry.node == node and entry.at <= back + 6s => order.id
    else => none
  })

  within_reach = model.given.keys().filter(id => id.room != node and rooms[id.room].0 is :in_reach)
  expect Set.of(fetched) == Set.of(within_reach)
}

test "however often a node restarts, it gets the orders of each room in reach at once" (
  rooms: Rooms,
  pick: Size,
  wait: Seconds,
  period: Seconds,
  was_down: Bool,
) {
  node = pick % (rooms.size + 1)
  back = 1m + wait * 1s
  var comeback = List<(Duration, Change)>()
  if was_down { comeback.push((1s, :crash)) }

  // Its links are cut as it comes in range, so that only a restart's polls get through.
  links = List.filled_by(rooms.size, room => room).filter(room => rooms[room].0 is :in_reach)
  for room in links { comeback.push((back, :link(room, :cut))) }
  comeback.push((back, :in_range))
  for room in links { comeback.push((back, :link(room, :clear))) }
  for n in 0..20 { comeback.push((back + n * period * 1s, :restart)) }
  expect_prompt_catch_up(rooms, node, back, comeback)
}

test "however its outages fall, a node gets the orders of each room in reach once it's back" (
  rooms: Rooms,
  pick: Size,
  wait: Seconds,
  outage: Seconds,
) {
  back = 1m + wait * 1s
  var comeback = List<(Duration, Change)>()
  for n in 0..20 {
    at = back + n * (6s + outage * 1s)
    comeback.push((at, :in_range))
    comeback.push((at + 6s, :out_of_range))
  }

  expect_prompt_catch_up(rooms, pick % (rooms.size + 1), back, comeback)
}
