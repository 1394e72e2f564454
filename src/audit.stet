// Checks a finished run against the rules. It works out what each order depends on from what its
// room had really applied, and not from vector clocks, so it doesn't share the nodes' mistakes.
import ./node { NodeId }
import ./order { OrderId, SharedOrder }

pub type Breach =
  | too_early(node: NodeId, order: OrderId, missing: OrderId)
  | twice(node: NodeId, order: OrderId)
  | never_issued(node: NodeId, order: OrderId)  // Its room has no record of it.

// `histories` has the orders that took effect at each node, oldest first. Returns each node's first
// breach, since the rest are likely to follow from it.
pub fn find_breaches(histories: [[SharedOrder]]) -> List<Breach> {
  var issued_at = Map<OrderId, Size>()
  for node, history in histories {
    for at, order in history {
      if order.id.room == node { _ = issued_at.get_or_insert(order.id, at) }
    }
  }

  var breaches = List<Breach>()
  for node in 0..histories.size {
    if first_breach(node, histories, issued_at) is some(breach) { breaches.push(breach) }
  }

  breaches
}

// `issued_at` says where each order is in its own room's history.
fn first_breach(
  node: NodeId,
  histories: [[SharedOrder]],
  issued_at: Map<OrderId, Size>,
) -> Breach? {
  var applied = Set<OrderId>()

  // How much of each room's history this node is already known to have.
  var checked = Map<NodeId, Size>()
  for order in histories[node] {
    if applied.has(order.id) { return :twice(node, order.id) }
    at = issued_at.get(order.id) else return :never_issued(node, order.id)
    room_history = histories[order.id.room]
    if room_history[at] != order { return :never_issued(node, order.id) }

    edit known = checked.get_or_insert(order.id.room, 0)
    while known < at {
      needed = room_history[known].id
      if not applied.has(needed) { return :too_early(node, order.id, needed) }
      known += 1
    }

    applied.add(order.id)
  }

  none
}
