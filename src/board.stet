// Which order each trip follows, given the orders that a node has applied.
import ./ledger { Ledger }
import ./order { Order, SharedOrder }

// Whether a room that knew of `order` has given another for the same trip.
pub spec fn is_replaced(order: Order, orders: [SharedOrder]) -> Bool {
  any later in orders { later.trip == order.trip and later.depends_on(order) }
}

pub type Board {
  pub readonly ledger: Ledger,
  // For each trip, the orders that nothing has replaced. There's more than one only if their rooms
  // were unaware of each other.
  standing: Map<Text, List<SharedOrder>> = Map(),
}
  claim every trip, orders in @standing {
    orders.size > 0 and every order in orders {
      order.trip == trip and @ledger.orders.has(order) and not is_replaced(order, @ledger.orders)
    }
  }

  claim every order in @ledger.orders {
    @standing.has(order.trip)
      and (is_replaced(order, @ledger.orders) or @standing[order.trip].has(order))
  }

pub fn Board.new(room_count: Size) -> Board {
  claim result.ledger.orders.is_empty() and result.ledger.room_count() == room_count

  Board { ledger: Ledger(room_count) }
}

pub fn Board.apply(edit self, order: SharedOrder) {
  proved require @ledger.is_ready(order)
  claim @ledger.orders == old @ledger.orders + [order]
  claim @ledger.room_count() == (old @ledger).room_count()

  @ledger.append(order)
  edit standing = @standing.get_or_insert(order.trip, [])
  standing.retain(earlier => not order.depends_on(earlier))
  standing.push(order)
}

// The order that a trip follows, or none if it has had no orders.
pub fn Board.in_force(self, trip: Str) -> SharedOrder? {
  claim (result is none) == every order in @ledger.orders { order.trip != trip }

  // An order that was lifted or replaced never comes back.
  claim if result is some(chosen) {
    chosen.trip == trip and @ledger.orders.has(chosen) and not is_replaced(chosen, @ledger.orders)
  }

  // Of the rest, it's the one that wins the tie-break.
  claim if result is some(chosen) {
    every order in @ledger.orders {
      if order.trip == trip and not is_replaced(order, @ledger.orders) {
        not order.outranks(chosen)
      }
    }
  }

  standing = try @standing.get(trip)
  var best = standing[0]
  for at, order in standing {
    invariant standing.has(best) and every earlier in standing[..at] { not earlier.outranks(best) }

    if order.outranks(best) { best = order }
  }

  best
}

// Two nodes that have the same orders follow the same one, whichever way round they arrived.
pub proof fn same_orders_same_choice(a: Board, b: Board, trip: Str) {
  require every order in a.ledger.orders { b.ledger.orders.has(order) }
  require every order in b.ledger.orders { a.ledger.orders.has(order) }
  claim a.in_force(trip) == b.in_force(trip)
}

// No bus runs a trip that a room has canceled, until a room that knew of that gives another order.
pub proof fn a_canceled_trip_stays_canceled(board: Board, order: SharedOrder) {
  require board.ledger.orders.has(order) and order.action is :cancel
  require not is_replaced(order, board.ledger.orders)
  claim board.in_force(order.trip) is some(chosen) and chosen.action is :cancel
}
