// Checks a finished run against the rules. It works out what each order depends on from what its
// room had really applied, and not from vector clocks, so it doesn't share the nodes' mistakes.
import ./board { Board }
import ./cluster { Cluster }
import ./node { NodeId }
import ./order { OrderId, RoomId, SharedOrder }
import ./scenario { Scenario }

// How a run left one node.
pub data Ending {
  history: [SharedOrder],  // the orders that took effect, oldest first
  board: read Board?,      // This is none if the node is down.
}

pub data Findings { breaches: List<Breach>, is_caught_up: Bool }

pub type Breach =
  | too_early(node: NodeId, order: OrderId, missing: OrderId)
  | twice(node: NodeId, order: OrderId)
  | never_issued(node: NodeId, order: OrderId)          // Its room has no record of it.
  | disagrees(node: NodeId, other: NodeId, trip: Text)  // They have the same orders.

pub fn endings(cluster: Cluster) -> List<Ending> {
  cluster.machines.map(machine => Ending { history: machine.disk[..], board: machine.node?.board })
}

pub fn check(scenario: Scenario, endings: [Ending]) -> Findings {
  var breaches = find_breaches(endings.map(ending => ending.history))

  // The other rules only make sense if every order took effect once, and in its turn.
  if breaches.is_empty() { breaches = find_disagreements(endings, scenario.rooms.size) }
  Findings { breaches, is_caught_up: is_caught_up(scenario, endings) }
}

// `histories` has the orders that took effect at each node, oldest first. Returns each node's first
// breach, since the rest are likely to follow from it.
pub fn find_breaches(histories: [[SharedOrder]]) -> List<Breach> {
  var issued_at = Map<OrderId, Size>()
  for node, history in histories {
    for at, order in history {
      if order.id.room == node { _ = issued_at.get_or_insert(order.id, at) }
    }
  }

  var breaches = List<Breach>()
  for node in 0..histories.size {
    if first_breach(node, histories, issued_at) is some(breach) { breaches.push(breach) }
  }

  breaches
}

// `issued_at` says where each order is in its own room's history.
fn first_breach(
  node: NodeId,
  histories: [[SharedOrder]],
  issued_at: Map<OrderId, Size>,
) -> Breach? {
  var applied = Set<OrderId>()

  // How much of each room's history this node is already known to have.
  var checked = Map<NodeId, Size>()
  for order in histories[node] {
    if applied.has(order.id) { return :twice(node, order.id) }
    at = issued_at.get(order.id) else return :never_issued(node, order.id)
    room_history = histories[order.id.room]
    if room_history[at] != order { return :never_issued(node, order.id) }

    edit known = checked.get_or_insert(order.id.room, 0)
    while known < at {
      needed = room_history[known].id
      if not applied.has(needed) { return :too_early(node, order.id, needed) }
      known += 1
    }

    applied.add(order.id)
  }

  none
}

// How many orders a history has from each room. Unless an order was applied early or twice, nodes
// with the same tally have the same orders.
fn tally(history: [SharedOrder], room_count: Size) -> List<Size> {
  var counts = List.filled(room_count, Size(0))
  for order in history { counts[order.id.room] += 1 }
  counts
}

// Compares each running node with the first that has the same orders, on every trip that they name.
fn find_disagreements(endings: [Ending], room_count: Size) -> List<Breach> {
  var groups = Map<List<Size>, List<NodeId>>()
  for node, ending in endings {
    if ending.board is none { continue }
    groups.get_or_insert(tally(ending.history, room_count), []).push(node)
  }

  var breaches = List<Breach>()
  for _, nodes in groups {
    first = endings[nodes[0]]
    trips = Set.of(first.history.map(order => order.trip)).keys()
    choices = trips.map(trip => first.follows(trip))
    for node in nodes[1..] {
      for at, trip in trips {
        if endings[node].follows(trip) == choices[at] { continue }
        breaches.push(:disagrees(node, nodes[0], trip))
        break
      }
    }
  }

  breaches
}

fn Ending.follows(self, trip: Str) -> OrderId? { @board?.in_force(trip)?.id }

// Whether every running node has the same orders as each running room that it can reach. This goes
// by the script, and doesn't ask the cluster, which would say yes of a run that it stopped too
// soon.
fn is_caught_up(scenario: Scenario, endings: [Ending]) -> Bool {
  var out_of_range = Set<NodeId>(), is_cut = Map<(NodeId, NodeId), Bool>()
  for event in scenario.events {
    match event.change {
      :out_of_range => out_of_range.add(event.node)
      :in_range => _ = out_of_range.swap_remove(event.node)
      :link(to, link) => {
        is_cut[(event.node, to)] = link is :cut
        is_cut[(to, event.node)] = link is :cut
      }
      :issue(_) | :crash | :crash_on_save | :restart => {}
    }
  }

  var on_air = List<(NodeId, List<Size>)>()
  for node, ending in endings {
    if ending.board is none or out_of_range.has(node) { continue }
    on_air.push((node, tally(ending.history, scenario.rooms.size)))
  }

  for (room, rooms_orders) in on_air {
    if room >= scenario.rooms.size { break }
    for (node, orders) in on_air {
      if orders != rooms_orders and is_cut.get((room, node)) != true { return false }
    }
  }

  true
}
