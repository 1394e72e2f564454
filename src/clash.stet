// Finds the orders that rooms gave for one trip while unaware of each other.
import ./ledger { Ledger }
import ./order { Order, SharedOrder, can_end }

// The winner is the one that takes the tie-break. A later order may have ended either.
pub data Clash { winner: SharedOrder, loser: SharedOrder }

// The orders disagree about one trip, either one's kind can end the other's, and neither room knew
// of the other's.
pub spec fn is_clash(a: Order, b: Order) -> Bool {
  a.trip == b.trip
    and a.action != b.action
    and (can_end(a.action, b.kind()) or can_end(b.action, a.kind()))
    and not a.depends_on(b)
    and not b.depends_on(a)
}

// The clashes between one order and each of some others, in the others' order.
pub spec fn clashes_with(order: SharedOrder, others: [SharedOrder]) -> [Clash] {
  others.filter(other => is_clash(order, other)).map(other => between(order, other))
}

// The clashes among some orders, as they come to light when the orders are applied one by one.
pub spec fn clashes_among(orders: [SharedOrder]) -> [Clash] {
  newest = orders.last() else return []
  earlier = orders[..orders.size - 1]
  clashes_among(earlier) + clashes_with(newest, earlier)
}

pub spec fn for_trip(orders: [SharedOrder], trip: Str) -> [SharedOrder] {
  orders.filter(order => order.trip == trip)
}

// The clashes between an order that's about to be applied and those that already have been. That
// includes orders that were since ended, so every room finds the same clashes in the end.
pub fn find(ledger: Ledger, order: SharedOrder, same_trip: [SharedOrder]) -> List<Clash> {
  proved require ledger.is_ready(order), same_trip == for_trip(ledger.orders, order.trip)
  claim result == clashes_with(order, ledger.orders)
  claim result.all_distinct(clash => clash)
  claim every clash in result {
    is_clash(clash.winner, clash.loser)
      and clash.winner.outranks(clash.loser)
      and ((clash.winner == order and ledger.orders.has(clash.loser))
        or (clash.loser == order and ledger.orders.has(clash.winner)))
  }

  claim every other in ledger.orders {
    if is_clash(order, other) { result.has(between(order, other)) }
  }

  // Its room knew of all but the ledger's last few orders, so of all but as many for this trip.
  known = ledger.first_unseen_by(order.after)
  recent = same_trip.last_items(ledger.orders.size - known)

  // Nothing in the ledger depends on a new order, so only the other direction needs looking at.
  rivals = recent.filter(other => is_rival(order, other))
  proof rivals_are_recent(order, ledger.orders, known)
  proof rivals_are_the_clashes(order, ledger.orders)
  proof no_clash_repeats(order, ledger.orders)
  rivals.map(other => between(order, other))
}

fn is_rival(order: Order, other: Order) -> Bool {
  not order.depends_on(other)
    and other.action != order.action
    and (can_end(order.action, other.kind()) or can_end(other.action, order.kind()))
}

pub fn between(a: SharedOrder, b: SharedOrder) -> Clash {
  if a.outranks(b) { Clash { winner: a, loser: b } } else { Clash { winner: b, loser: a } }
}

proof fn rivals_are_recent(order: SharedOrder, others: [SharedOrder], known: Size) {
  require known <= others.size, every other in others[..known] { order.depends_on(other) }

  spec same_trip = for_trip(others, order.trip)
  spec skipped = max(same_trip.size - (others.size - known), 0)
  claim same_trip[skipped..].filter(other => is_rival(order, other))
    == same_trip.filter(other => is_rival(order, other))

  filter_join(others[..known], others[known..], other => other.trip == order.trip)
  filter_none(same_trip[..skipped], other => is_rival(order, other))
}

proof fn rivals_are_the_clashes(order: SharedOrder, others: [SharedOrder]) {
  require every other in others { not other.depends_on(order) }
  claim for_trip(others, order.trip).filter(other => is_rival(order, other))
    == others.filter(other => is_clash(order, other))

  if others.size > 0 { rivals_are_the_clashes(order, others[..others.size - 1]) }
}

proof fn no_clash_repeats(order: SharedOrder, others: [SharedOrder]) {
  require others.all_distinct(other => other.id), every other in others { other.id != order.id }
  claim clashes_with(order, others).all_distinct(clash => clash)

  last = others.last() else return
  earlier = others[..others.size - 1]
  no_clash_repeats(order, earlier)
  prove clashes_with(order, others)
    == clashes_with(order, earlier)
      + if is_clash(order, last) { [between(order, last)] } else { [] }
}

pub proof fn later_orders_only_add_clashes(start: [SharedOrder], whole: [SharedOrder]) {
  require start.is_prefix_of(whole)
  claim clashes_among(start).is_prefix_of(clashes_among(whole))

  if start.size < whole.size {
    later_orders_only_add_clashes(start, whole[..whole.size - 1])
  }
}

// A lift loses every clash, so two lifts never clash.
pub proof fn a_lift_never_wins(a: SharedOrder, b: SharedOrder) {
  require is_clash(a, b)
  claim between(a, b).winner.action is :detour(_) | :short_turn(_) | :cancel
}
