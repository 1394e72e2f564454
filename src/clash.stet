// Finds the orders that rooms gave for one trip while unaware of each other.
import ./ledger { Ledger }
import ./order { Order, SharedOrder }

// The winner is the one that takes the tie-break. A later order may have replaced either.
pub data Clash { winner: SharedOrder, loser: SharedOrder }

// The orders disagree about one trip, and neither room knew of the other's.
pub spec fn is_clash(a: Order, b: Order) -> Bool {
  a.trip == b.trip and a.action != b.action and not a.depends_on(b) and not b.depends_on(a)
}

// The clashes between an order that's about to be applied and those that already have been. That
// includes orders that were since replaced, so every room finds the same clashes in the end.
pub fn find(ledger: Ledger, order: SharedOrder) -> List<Clash> {
  proved require ledger.is_ready(order)
  claim every clash in result {
    is_clash(clash.winner, clash.loser)
      and clash.winner.outranks(clash.loser)
      and ((clash.winner == order and ledger.orders.has(clash.loser))
        or (clash.loser == order and ledger.orders.has(clash.winner)))
  }

  claim every other in ledger.orders {
    if is_clash(order, other) { result.has(between(order, other)) }
  }

  // Nothing in the ledger depends on a new order, so only the other direction needs looking at.
  unknown = ledger.unseen_by(order.after, ledger.orders.size + 1)
  rivals = unknown.filter(other => other.trip == order.trip and other.action != order.action)
  rivals.map(other => between(order, other))
}

pub fn between(a: SharedOrder, b: SharedOrder) -> Clash {
  if a.outranks(b) { Clash { winner: a, loser: b } } else { Clash { winner: b, loser: a } }
}
