// Works out what a room reads out when it phones a bus about one trip.
import ./latest { Latest }
import ./ledger { Ledger, can_follow }
import ./order { Order, OrderId, SharedOrder, VectorClock }

// What a bus tells the room as it picks up.
pub data Heard { applied: VectorClock, held: read Map<OrderId, SharedOrder> }

// Whether the bus is holding this order, and could apply it once it had `clock`.
pub fn Heard.releases(self, id: OrderId, clock: VectorClock) -> Bool {
  @held.get(id) is some(order) and clock.has_all(order.after)
}

// Whether the bus would release nothing more once it had `clock`.
pub spec fn Heard.stops_at(self, clock: VectorClock, room_count: Int) -> Bool {
  every id: OrderId {
    is_next = id.room < room_count and id.number == clock.count(id.room) + 1
    if is_next { not @releases(id, clock) }
  }
}

// What a room tells a bus by phone. It isn't a Message, so it can't go by radio.
pub data Call {
  trip: Text,
  orders: List<SharedOrder>,
  goal: ProofOnly<VectorClock>,  // all that the bus will have applied afterward
}

// Whether a bus that has applied `clock` could apply all of the call's orders in turn.
pub spec fn Call.suits(self, room_count: Int, clock: VectorClock) -> Bool {
  can_follow(@orders, clock) and every order in @orders { order.id.room < room_count }
}

// Whether the call's goal allows for all that this bus has, is read out and would release.
pub spec fn Call.foresees(self, room_count: Int, bus: Heard) -> Bool {
  @goal.has_all(bus.applied)
    and bus.stops_at(@goal, room_count)
    and every order in @orders { @goal.has(order.id) }
}

// Whether `clock` has all that an order depends on, and each of `others` that ends it.
pub spec fn provides_for(clock: VectorClock, order: Order, others: [SharedOrder]) -> Bool {
  clock.has_all(order.after) and every later in others {
    if later.ends(order) { clock.has(later.id) }
  }
}

// Whether a call may stop once the bus has applied `goal`. `ledger` is the room's.
pub spec fn is_enough(goal: VectorClock, ledger: Ledger, trip: Str, bus: Heard) -> Bool {
  goal.has_all(bus.applied)
    and (every order in ledger.orders {
      if order.trip == trip { goal.has(order.id) }
    })
    and bus.stops_at(goal, ledger.room_count())
    and every order in ledger.orders {
      is_new = goal.has(order.id) and not bus.applied.has(order.id)
      if is_new { provides_for(goal, order, ledger.orders) }
    }
}

// Whether `goal` is enough, and has nothing that a call could do without.
pub spec fn is_least_goal(goal: VectorClock, ledger: Ledger, trip: Str, bus: Heard) -> Bool {
  is_enough(goal, ledger, trip, bus) and every other: VectorClock {
    if is_enough(other, ledger, trip, bus) { other.has_all(goal) }
  }
}

pub fn Call.new(ledger: Ledger, latest: Latest, trip: Str, bus: Heard) -> Call {
  proved require latest.added == ledger.orders
  claim result.trip == trip and result.suits(ledger.room_count(), bus.applied)
  claim is_least_goal(result.goal, ledger, trip, bus)
  claim result.orders
    == ledger.orders.filter(order => result.goal.has(order.id) and not bus.applied.has(order.id))

  goal = find_goal(ledger, latest, trip, bus)
  Call { trip, orders: ledger.between(bus.applied, goal), goal: proof_only(goal) }
}

// Adds one order at a time to what the bus has: one that's wanted, or else a held one that those so
// far would release. Each makes what it depends on, and what ends it, wanted too.
fn find_goal(ledger: Ledger, latest: Latest, trip: Str, bus: Heard) -> VectorClock {
  proved require latest.added == ledger.orders
  claim is_least_goal(result, ledger, trip, bus)

  spec rooms = ledger.clock()
  var goal = bus.applied, wanted = VectorClock { counts: [] }
  for order in latest.for_trip(trip) { wanted.add(order.id) }
  while next_due(goal, wanted, bus, ledger.room_count()) is some(id) {
    invariant goal.has_all(bus.applied) and rooms.has_all(wanted)
    invariant every order in ledger.orders {
      if order.trip == trip { wanted.has(order.id) }
    }

    invariant every order in ledger.orders {
      if goal.has(order.id) and not bus.applied.has(order.id) {
        provides_for(wanted, order, ledger.orders)
      }
    }

    invariant every other: VectorClock {
      if is_enough(other, ledger, trip, bus) { other.has_all(goal) and other.has_all(wanted) }
    }

    prove every other: VectorClock {
      if is_enough(other, ledger, trip, bus) { other.has(id) }
    } by {
      no_call_can_do_without(id, goal, wanted, other, ledger, trip, bus)
    }

    goal.add(id)

    // If the room lacks a held order, it has nothing that ends it.
    order = ledger.get(id) else continue
    prove provides_for(rooms, order, ledger.orders)
    want_for(order, latest, edit wanted)
  }

  prove goal.has_all(wanted)
  goal
}

// Adds what an order depends on, and what ends it.
fn want_for(order: Order, latest: Latest, edit wanted: VectorClock) {
  claim wanted.has_all(old wanted) and provides_for(wanted, order, latest.added)
  claim every other: VectorClock {
    if other.has_all(old wanted) and provides_for(other, order, latest.added) {
      other.has_all(wanted)
    }
  }

  wanted.add_all(order.after)
  candidates = latest.for_trip(order.trip)
  for at, later in candidates {
    invariant every seen in candidates[..at] {
      if seen.ends(order) { wanted.has(seen.id) }
    }

    if later.ends(order) { wanted.add(later.id) }
  }
}

fn next_due(goal: VectorClock, wanted: VectorClock, bus: Heard, room_count: Size) -> OrderId? {
  claim if result is some(id) {
    id.room < room_count and id == goal.next(id.room) and (wanted.has(id) or bus.releases(id, goal))
  }

  claim if result is none {
    every id: OrderId {
      if id.room < room_count {
        (goal.has(id) or not wanted.has(id))
          and not (id.number == goal.count(id.room) + 1 and bus.releases(id, goal))
      }
    }
  }

  for room in 0..room_count {
    next = goal.next(room)
    if wanted.has(next) or bus.releases(next, goal) { return next }
  }

  none
}

proof fn no_call_can_do_without(
  id: OrderId,
  goal: VectorClock,
  wanted: VectorClock,
  other: VectorClock,
  ledger: Ledger,
  trip: Str,
  bus: Heard,
) {
  require id.room < ledger.room_count() and id.number == goal.count(id.room) + 1
  require wanted.has(id) or bus.releases(id, goal)
  claim if is_enough(other, ledger, trip, bus) and other.has_all(goal) and other.has_all(wanted) {
    other.has(id)
  }

  if id.number > 1 {
    prove goal.has(OrderId { room: id.room, number: id.number - 1 })
  }
}
