// Checks a finished run against the rules. It works out what each order depends on from what its
// room had really applied, and not from vector clocks, so it doesn't share the nodes' mistakes.
import ./board { Board }
import ./cluster { Cluster }
import ./node { NodeId }
import ./order { Action, OrderId, RoomId, SharedOrder }
import ./scenario { Scenario }

// How a run left one node.
pub data Ending {
  history: [SharedOrder],     // the orders that took effect, oldest first
  board: read Board?,         // This is none if the node is down.
  reported: List<Pair> = [],  // the clashes that the timeline has it reporting
}

// Two orders, with the one whose room is listed first on the left.
pub type Pair = (OrderId, OrderId)

pub data Findings {
  breaches: List<Breach>,
  is_caught_up: Bool,
  clashes: List<Pair> = [],  // among all the orders that were given, whoever has heard them
}

pub type Breach =
  | too_early(node: NodeId, order: OrderId, missing: OrderId)
  | twice(node: NodeId, order: OrderId)
  | never_issued(node: NodeId, order: OrderId)          // Its room has no record of it.
  | disagrees(node: NodeId, other: NodeId, trip: Text)  // They have the same orders.
  | unreported(room: RoomId, Pair)
  | reported_twice(node: NodeId, Pair)
  | false_report(node: NodeId, Pair)  // They don't clash, or it isn't a room that has both.

pub fn endings(cluster: Cluster) -> List<Ending> {
  var ends = cluster.machines.map(machine => Ending {
    history: machine.disk[..],
    board: machine.node?.board,
  })

  for entry in cluster.timeline {
    :reported(clash) = entry.what else continue
    (a, b) = (clash.winner.id, clash.loser.id)
    ends[entry.node].reported.push(if a.room <= b.room { (a, b) } else { (b, a) })
  }

  ends
}

pub fn check(scenario: Scenario, endings: [Ending]) -> Findings {
  var breaches = find_breaches(endings.map(ending => ending.history)), clashes = List<Pair>()

  // The other rules only make sense if every order took effect once, and in its turn.
  if breaches.is_empty() {
    room_count = scenario.rooms.size
    rooms = endings[..room_count].map(ending => RoomHistory(ending.history))
    clashes = find_clashes(rooms)
    breaches = find_disagreements(endings, room_count) + find_misreports(endings, rooms, clashes)
  }

  Findings { breaches, is_caught_up: is_caught_up(scenario, endings), clashes }
}

// `histories` has the orders that took effect at each node, oldest first. Returns each node's first
// breach, since the rest are likely to follow from it.
pub fn find_breaches(histories: [[SharedOrder]]) -> List<Breach> {
  var issued_at = Map<OrderId, Size>()
  for node, history in histories {
    for at, order in history {
      if order.id.room == node { _ = issued_at.get_or_insert(order.id, at) }
    }
  }

  var breaches = List<Breach>()
  for node in 0..histories.size {
    if first_breach(node, histories, issued_at) is some(breach) { breaches.push(breach) }
  }

  breaches
}

// `issued_at` says where each order is in its own room's history.
fn first_breach(
  node: NodeId,
  histories: [[SharedOrder]],
  issued_at: Map<OrderId, Size>,
) -> Breach? {
  var applied = Set<OrderId>()

  // How much of each room's history this node is already known to have.
  var checked = Map<NodeId, Size>()
  for order in histories[node] {
    if applied.has(order.id) { return :twice(node, order.id) }
    at = issued_at.get(order.id) else return :never_issued(node, order.id)
    room_history = histories[order.id.room]
    if room_history[at] != order { return :never_issued(node, order.id) }

    edit known = checked.get_or_insert(order.id.room, 0)
    while known < at {
      needed = room_history[known].id
      if not applied.has(needed) { return :too_early(node, order.id, needed) }
      known += 1
    }

    applied.add(order.id)
  }

  none
}

// How many orders a history has from each room. Unless an order was applied early or twice, nodes
// with the same tally have the same orders.
fn tally(history: [SharedOrder], room_count: Size) -> List<Size> {
  var counts = List.filled(room_count, Size(0))
  for order in history { counts[order.id.room] += 1 }
  counts
}

// Compares each running node with the first that has the same orders, on every trip that they name.
fn find_disagreements(endings: [Ending], room_count: Size) -> List<Breach> {
  var groups = Map<List<Size>, List<NodeId>>()
  for node, ending in endings {
    if ending.board is none { continue }
    groups.get_or_insert(tally(ending.history, room_count), []).push(node)
  }

  var breaches = List<Breach>()
  for _, nodes in groups {
    first = endings[nodes[0]]
    trips = Set.of(first.history.map(order => order.trip)).keys()
    choices = trips.map(trip => first.follows(trip))
    for node in nodes[1..] {
      for at, trip in trips {
        if endings[node].follows(trip) == choices[at] { continue }
        breaches.push(:disagrees(node, nodes[0], trip))
        break
      }
    }
  }

  breaches
}

fn Ending.follows(self, trip: Str) -> List<OrderId> {
  board = @board else return []
  board.in_force(trip).map(order => order.id)
}

// Returns each node's first mistake in reporting clashes.
fn find_misreports(endings: [Ending], rooms: [RoomHistory], clashes: [Pair]) -> List<Breach> {
  var breaches = List<Breach>()
  for node, ending in endings {
    due = if node < rooms.size { clashes.filter(pair => rooms[node].has_both(pair)) } else { [] }
    if first_misreport(node, ending, due) is some(breach) { breaches.push(breach) }
  }

  breaches
}

fn first_misreport(node: NodeId, ending: Ending, due: [Pair]) -> Breach? {
  var was_reported = Map.of(due, pair => (pair, false))
  for pair in ending.reported {
    edit is_repeat = was_reported.get(pair) else return :false_report(node, pair)
    if is_repeat { return :reported_twice(node, pair) }
    is_repeat = true
  }

  // A room that crashed while saving reports the rest when it restarts.
  if ending.board is none { return none }
  for pair, is_done in was_reported {
    if not is_done { return :unreported(node, pair) }
  }

  none
}

type RoomHistory { orders: [SharedOrder], positions: Map<OrderId, Size> }

fn RoomHistory.new(orders: [SharedOrder]) -> RoomHistory {
  var positions = Map<OrderId, Size>()
  for at, order in orders { positions[order.id] = at }
  RoomHistory { orders, positions }
}

fn RoomHistory.has_both(self, pair: Pair) -> Bool {
  @positions.has(pair.0) and @positions.has(pair.1)
}

// Whether this room had `other` when it gave its own order.
fn RoomHistory.knew_of(self, other: OrderId, own: OrderId) -> Bool {
  @positions.get(other) is some(at) and at < @positions[own]
}

// Every two orders that are at odds over one trip, and whose rooms were unaware of each other.
fn find_clashes(rooms: [RoomHistory]) -> List<Pair> {
  var given = Map<Text, Map<RoomId, List<SharedOrder>>>()  // by trip, and then by room
  for room, history in rooms {
    for order in history.orders {
      if order.id.room != room { continue }
      given.get_or_insert(order.trip, Map()).get_or_insert(room, []).push(order)
    }
  }

  var clashes = List<Pair>()
  for _, by_room in given {
    for a, ours in by_room {
      for b, theirs in by_room {
        if a < b {
          clashes.append(clashes_between(rooms[a], ours, rooms[b], theirs))
        }
      }
    }
  }

  clashes
}

// Two rooms' clashes over one trip. The other room's orders begin with those that ours knew of, and
// end with those that knew of ours, so only the ones between need comparing.
fn clashes_between(
  us: RoomHistory,
  ours: [SharedOrder],
  them: RoomHistory,
  theirs: [SharedOrder],
) -> List<Pair> {
  var clashes = List<Pair>()
  for order in ours {
    for other in theirs[theirs.partition_point(other => us.knew_of(other.id, order.id))..] {
      if them.knew_of(order.id, other.id) { break }
      if are_at_odds(order.action, other.action) { clashes.push((order.id, other.id)) }
    }
  }

  clashes
}

// Whether two orders differ, and either one's kind can end the other's. This doesn't use the nodes'
// table, so that it would notice a slip there.
fn are_at_odds(a: Action, b: Action) -> Bool { a != b and (is_ended_by(a, b) or is_ended_by(b, a)) }

table is_ended_by(earlier: Action, later: Action) -> Bool {
  :detour(_)     | :detour(_) or :cancel or :lift or :lift_detour => true
  :short_turn(_) | :short_turn(_) or :cancel or :lift or :lift_short_turn => true
  :cancel        | :detour(_) or :short_turn(_) or :cancel or :lift => true
  _              | _ => false
}

// Whether every running node has the same orders as each running room that it can reach. This goes
// by the script, and doesn't ask the cluster, which would say yes of a run that it stopped too
// soon.
fn is_caught_up(scenario: Scenario, endings: [Ending]) -> Bool {
  var out_of_range = Set<NodeId>(), is_cut = Map<(NodeId, NodeId), Bool>()
  for event in scenario.events {
    match event.change {
      :out_of_range => out_of_range.add(event.node)
      :in_range => _ = out_of_range.swap_remove(event.node)
      :link(to, link) => {
        is_cut[(event.node, to)] = link is :cut
        is_cut[(to, event.node)] = link is :cut
      }
      :issue(_) | :phone(_, _) | :crash | :crash_on_save | :restart => {}
    }
  }

  var on_air = List<(NodeId, List<Size>)>()
  for node, ending in endings {
    if ending.board is none or out_of_range.has(node) { continue }
    on_air.push((node, tally(ending.history, scenario.rooms.size)))
  }

  for (room, rooms_orders) in on_air {
    if room >= scenario.rooms.size { break }
    for (node, orders) in on_air {
      if orders != rooms_orders and is_cut.get((room, node)) != true { return false }
    }
  }

  true
}
