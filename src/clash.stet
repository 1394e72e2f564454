// Finds the orders that rooms gave for one trip while unaware of each other.
import ./ledger { Ledger }
import ./order { Order, SharedOrder }

// The winner is the one that takes the tie-break. A later order may have replaced either.
pub data Clash { winner: SharedOrder, loser: SharedOrder }

// The orders disagree about one trip, and neither room knew of the other's.
pub spec fn is_clash(a: Order, b: Order) -> Bool {
  a.trip == b.trip and a.action != b.action and not a.depends_on(b) and not b.depends_on(a)
}

// The clashes between one order and each of some others, in the others' order.
pub spec fn clashes_with(order: SharedOrder, others: [SharedOrder]) -> [Clash] {
  others.filter(other => is_clash(order, other)).map(other => between(order, other))
}

// The clashes among some orders, as they come to light when the orders are applied one by one.
pub spec fn clashes_among(orders: [SharedOrder]) -> [Clash] {
  newest = orders.last() else return []
  earlier = orders[..orders.size - 1]
  clashes_among(earlier) + clashes_with(newest, earlier)
}

// The clashes between an order that's about to be applied and those that already have been. That
// includes orders that were since replaced, so every room finds the same clashes in the end.
pub fn find(ledger: Ledger, order: SharedOrder) -> List<Clash> {
  proved require ledger.is_ready(order)
  claim result == clashes_with(order, ledger.orders)
  claim result.all_distinct(clash => clash)
  claim every clash in result {
    is_clash(clash.winner, clash.loser)
      and clash.winner.outranks(clash.loser)
      and ((clash.winner == order and ledger.orders.has(clash.loser))
        or (clash.loser == order and ledger.orders.has(clash.winner)))
  }

  claim every other in ledger.orders {
    if is_clash(order, other) { result.has(between(order, other)) }
  }

  // Nothing in the ledger depends on a new order, so only the other direction needs looking at.
  unknown = ledger.unseen_by(order.after, ledger.orders.size + 1)
  rivals = unknown.filter(other => other.trip == order.trip and other.action != order.action)
  proof rivals_are_the_clashes(order, ledger.orders)
  proof no_clash_repeats(order, ledger.orders)
  rivals.map(other => between(order, other))
}

pub fn between(a: SharedOrder, b: SharedOrder) -> Clash {
  if a.outranks(b) { Clash { winner: a, loser: b } } else { Clash { winner: b, loser: a } }
}

proof fn rivals_are_the_clashes(order: SharedOrder, others: [SharedOrder]) {
  require every other in others { not other.depends_on(order) }
  claim others
      .filter(other => not order.after.has(other.id))
      .filter(other => other.trip == order.trip and other.action != order.action)
    == others.filter(other => is_clash(order, other))

  if others.size > 0 { rivals_are_the_clashes(order, others[..others.size - 1]) }
}

proof fn no_clash_repeats(order: SharedOrder, others: [SharedOrder]) {
  require others.all_distinct(other => other.id), every other in others { other.id != order.id }
  claim clashes_with(order, others).all_distinct(clash => clash)

  last = others.last() else return
  earlier = others[..others.size - 1]
  no_clash_repeats(order, earlier)
  prove clashes_with(order, others)
    == clashes_with(order, earlier)
      + if is_clash(order, last) { [between(order, last)] } else { [] }
}

pub proof fn later_orders_only_add_clashes(start: [SharedOrder], whole: [SharedOrder]) {
  require start.is_prefix_of(whole)
  claim clashes_among(start).is_prefix_of(clashes_among(whole))

  if start.size < whole.size {
    later_orders_only_add_clashes(start, whole[..whole.size - 1])
  }
}
