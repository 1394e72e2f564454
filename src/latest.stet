// A room's index of each trip's latest orders, so that a call needn't search a trip's whole
// history.
import ./order { Kind, Order, SharedOrder, can_end }

// Whether a bus that has `later` has `earlier` too, and `later` ends all that `earlier` does.
pub fn stands_in_for(later: Order, earlier: Order) -> Bool {
  later.id.room == earlier.id.room
    and later.id.number >= earlier.id.number
    and later.after.has_all(earlier.after)
    and Kind.all.all(kind => can_end(later.action, kind) or not can_end(earlier.action, kind))
}

pub type Latest {
  pub readonly added: ProofOnly<List<SharedOrder>> = proof_only([]),
  // A trip has at most one order here for each room and sort of action.
  stand_ins: Map<Text, List<SharedOrder>> = Map(),
}
  claim every trip, orders in @stand_ins {
    every order in orders { order.trip == trip and @added.has(order) }
  }

  claim every order in @added {
    @stand_ins.has(order.trip)
      and any later in @stand_ins[order.trip] { stands_in_for(later, order) }
  }

pub fn Latest.new() -> Latest {
  claim result.added.is_empty()

  Latest {}
}

pub fn Latest.add(edit self, order: SharedOrder) {
  claim @added == old @added + [order]

  edit orders = @stand_ins.get_or_insert(order.trip, [])
  orders.retain(earlier => not stands_in_for(order, earlier))
  orders.push(order)
  @added = proof_only(@added + [order])
}

// A few of a trip's orders, which stand in for all the rest.
pub fn Latest.for_trip(self, trip: Str) -> [SharedOrder] {
  claim every order in result { order.trip == trip and @added.has(order) }
  claim every order in @added {
    if order.trip == trip {
      any later in result { stands_in_for(later, order) }
    }
  }

  orders = @stand_ins.get(trip) else return []
  orders
}
