// Which orders each trip follows, given those that a node has applied.
import ./ledger { Ledger }
import ./order { Kind, Order, SharedOrder, can_end }

// Whether a room that knew of `order` has given one for the same trip that can end it.
pub spec fn is_ended(order: Order, orders: [SharedOrder]) -> Bool {
  any later in orders {
    later.trip == order.trip and later.depends_on(order) and can_end(later.action, order.kind())
  }
}

// Whether an order still counts. Nothing ends a lift, but it only counts while it's a last word on
// its trip.
spec fn is_current(order: Order, orders: [SharedOrder]) -> Bool {
  if order.kind() is :lift {
    not any later in orders { later.trip == order.trip and later.depends_on(order) }
  } else {
    not is_ended(order, orders)
  }
}

pub type Board {
  pub readonly ledger: Ledger,
  // For each trip, the orders that stand and the last lifts. There are several of one kind only if
  // their rooms were unaware of each other.
  current: Map<Text, List<SharedOrder>> = Map(),
}
  claim every trip, orders in @current {
    orders.size > 0 and every order in orders {
      order.trip == trip and @ledger.orders.has(order) and is_current(order, @ledger.orders)
    }
  }

  claim every order in @ledger.orders {
    @current.has(order.trip)
      and (not is_current(order, @ledger.orders) or @current[order.trip].has(order))
  }

pub fn Board.new(room_count: Size) -> Board {
  claim result.ledger.orders.is_empty() and result.ledger.room_count() == room_count

  Board { ledger: Ledger(room_count) }
}

pub fn Board.apply(edit self, order: SharedOrder) {
  proved require @ledger.is_ready(order)
  claim @ledger.orders == old @ledger.orders + [order]
  claim @ledger.room_count() == (old @ledger).room_count()

  @ledger.append(order)
  edit current = @current.get_or_insert(order.trip, [])
  current.retain(earlier => not displaces(order, earlier))
  current.push(order)
}

fn displaces(order: Order, earlier: Order) -> Bool {
  order.depends_on(earlier) and (earlier.kind() is :lift or can_end(order.action, earlier.kind()))
}

// What a trip follows: a cancellation alone, or else its detour and its short turn, where it has
// them, or else its last lift.
pub fn Board.in_force(self, trip: Str) -> List<SharedOrder> {
  claim result.is_empty() == every order in @ledger.orders { order.trip != trip }
  claim result.size <= 1
    or (result.size == 2 and result[0].kind() is :detour and result[1].kind() is :short_turn)

  // An ended order never comes back.
  claim every chosen in result {
    chosen.trip == trip and @ledger.orders.has(chosen) and is_current(chosen, @ledger.orders)
  }

  // Any other order only gives way to a cancellation, or to the winner among its own kind. A lift
  // gives way to anything that stands.
  claim every order in @ledger.orders {
    if order.trip == trip and is_current(order, @ledger.orders) and not result.has(order) {
      any chosen in result {
        chosen.outranks(order)
          and (chosen.kind() == order.kind() or chosen.kind() is :cancel or order.kind() is :lift)
      }
    }
  }

  current = @current.get(trip) else return []
  if best_of(current, :cancel) is some(cancel) { return [cancel] }
  match (best_of(current, :detour), best_of(current, :short_turn)) {
    (some(detour), some(short_turn)) => [detour, short_turn]
    (some(only), none) | (none, some(only)) => [only]
    (none, none) => [best_of(current, :lift) else panic("a trip's newest order is current")]
  }
}

// Of the orders of one kind, the one that wins the tie-break.
fn best_of(orders: [SharedOrder], kind: Kind) -> SharedOrder? {
  claim (result is none) == every order in orders { order.kind() != kind }
  claim if result is some(best) {
    orders.has(best)
      and best.kind() == kind
      and every order in orders { order.kind() != kind or not order.outranks(best) }
  }

  var best = try orders.first_where(order => order.kind() == kind)
  for at, order in orders {
    invariant every earlier in orders[..at] { earlier.kind() != kind or not earlier.outranks(best) }

    if order.kind() == kind and order.outranks(best) { best = order }
  }

  best
}

// Two nodes that have the same orders follow the same ones, whichever way round they arrived.
pub proof fn same_orders_same_choice(a: Board, b: Board, trip: Str) {
  require every order in a.ledger.orders { b.ledger.orders.has(order) }
  require every order in b.ledger.orders { a.ledger.orders.has(order) }
  claim a.in_force(trip) == b.in_force(trip)

  the_other_follows_it_too(a, b, trip)
  the_other_follows_it_too(b, a, trip)
}

proof fn the_other_follows_it_too(a: Board, b: Board, trip: Str) {
  require every order in a.ledger.orders { b.ledger.orders.has(order) }
  require every order in b.ledger.orders { a.ledger.orders.has(order) }
  claim every chosen in a.in_force(trip) { b.in_force(trip).has(chosen) }

  prove every chosen in a.in_force(trip) { is_current(chosen, b.ledger.orders) }
  prove every chosen in b.in_force(trip) { is_current(chosen, a.ledger.orders) }
}

// No bus runs a trip that a room has canceled, until a room that knew of that ends it.
pub proof fn a_canceled_trip_stays_canceled(board: Board, order: SharedOrder) {
  require board.ledger.orders.has(order) and order.action is :cancel
  require not is_ended(order, board.ledger.orders)
  claim board.in_force(order.trip) is [chosen] and chosen.action is :cancel
}

// Whatever a node goes on to apply, no trip follows an order that had been ended. A restart applies
// the same orders again, so this covers that too.
pub proof fn an_ended_order_never_comes_back(before: Board, after: Board, order: SharedOrder) {
  require every applied in before.ledger.orders { after.ledger.orders.has(applied) }
  require is_ended(order, before.ledger.orders)
  claim not after.in_force(order.trip).has(order)
}

// Giving or lifting a short turn never sends a diverted bus down the blocked road.
pub proof fn a_short_turn_leaves_the_detour(
  before: Board,
  after: Board,
  order: SharedOrder,
  trip: Str,
) {
  require after.ledger.orders == before.ledger.orders + [order]
  require order.action is :short_turn(_) | :lift_short_turn
  claim every followed in before.in_force(trip) {
    if followed.action is :detour(_) { after.in_force(trip).has(followed) }
  }
}

// Giving or lifting a detour never sends a bus on past the stop where it was to turn.
pub proof fn a_detour_leaves_the_short_turn(
  before: Board,
  after: Board,
  order: SharedOrder,
  trip: Str,
) {
  require after.ledger.orders == before.ledger.orders + [order]
  require order.action is :detour(_) | :lift_detour
  claim every followed in before.in_force(trip) {
    if followed.action is :short_turn(_) { after.in_force(trip).has(followed) }
  }
}

// Lifting a detour or a short turn never puts a canceled trip back on the road.
pub proof fn a_partial_lift_leaves_the_cancellation(
  before: Board,
  after: Board,
  order: SharedOrder,
  trip: Str,
) {
  require after.ledger.orders == before.ledger.orders + [order]
  require order.action is :lift_detour | :lift_short_turn
  claim every followed in before.in_force(trip) {
    if followed.action is :cancel { after.in_force(trip) == [followed] }
  }
}
