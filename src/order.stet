// Dispatch orders, and the vector clocks that say which orders they depend on.

// A room's position in the cluster's list of rooms.
pub type RoomId = Size

// Each room numbers its own orders from 1, with no gaps.
pub data OrderId { room: RoomId, number: Size } where number >= 1

// A set of orders, given as how many it has from each room. That's enough, since every node applies
// a room's orders in the order that they were issued.
pub data VectorClock { counts: List<Size> }

pub fn VectorClock.count(self, room: RoomId) -> Size {
  if room < @counts.size { @counts[room] } else { 0 }
}

pub fn VectorClock.has(self, id: OrderId) -> Bool { id.number <= @count(id.room) }

pub fn VectorClock.has_all(self, other: VectorClock) -> Bool {
  claim result == every id: OrderId {
    if other.has(id) { @has(id) }
  }

  for room, count in other.counts {
    if count > @count(room) {
      spec missing = OrderId { room, number: count }
      prove other.has(missing) and not @has(missing)
      return false
    }
  }

  true
}

// The first of a room's orders that this lacks.
pub fn VectorClock.next(self, room: RoomId) -> OrderId {
  OrderId { room, number: @count(room) + 1 }
}

// Adds an order, and so all that its room issued before it.
pub fn VectorClock.add(edit self, id: OrderId) {
  claim every other: OrderId {
    @has(other) == ((old self).has(other) or (other.room == id.room and other.number <= id.number))
  }

  @counts.grow_to(id.room + 1, 0)
  @counts[id.room] = max(@counts[id.room], id.number)
}

pub fn VectorClock.add_all(edit self, other: VectorClock) {
  claim every id: OrderId { @has(id) == ((old self).has(id) or other.has(id)) }

  @counts.grow_to(other.counts.size, 0)
  for room, count in other.counts { @counts[room] = max(@counts[room], count) }
}

pub type Action =
  | detour(via: Text)
  | short_turn(at: Text)
  | cancel
  | lift  // The trip runs as timetabled again.
  | lift_detour
  | lift_short_turn

// The three lifts differ only in what they end, so they're one kind here.
pub type Kind = detour | short_turn | cancel | lift

pub fn Action.kind(self) -> Kind {
  match self {
    :detour(_) => :detour
    :short_turn(_) => :short_turn
    :cancel => :cancel
    :lift | :lift_detour | :lift_short_turn => :lift
  }
}

// An order ends those of these kinds, for its trip, that its room had issued or applied beforehand.
pub table can_end(action: Action, earlier: Kind) -> Bool {
  :detour(_)       | :detour or :cancel                => true
  :short_turn(_)   | :short_turn or :cancel            => true
  :cancel or :lift | :detour or :short_turn or :cancel => true
  :lift_detour     | :detour                           => true
  :lift_short_turn | :short_turn                       => true
  _                | _                                 => false
}

// What a controller asks for, before the room numbers it.
pub data Instruction { trip: Text, action: Action }

// `after` is all that the room had issued or applied beforehand.
pub data Order { id: OrderId, after: VectorClock, trip: Text, action: Action }
  where id.number == after.count(id.room) + 1

// Orders never change, so all the nodes and messages of a simulation share one copy of each.
pub type SharedOrder = Frozen<Order>

pub fn Order.kind(self) -> Kind { @action.kind() }

pub fn Order.depends_on(self, other: Order) -> Bool { @after.has(other.id) }

pub fn Order.ends(self, other: Order) -> Bool {
  @trip == other.trip and @depends_on(other) and can_end(@action, other.kind())
}

// A cancellation wins any clash, and a lift loses any. A detour and a short turn never clash with
// each other, so neither ranks higher.
pub table rank(kind: Kind) -> Int {
  :lift                  => 0
  :detour or :short_turn => 1
  :cancel                => 2
}

// The tie-break. It reads nothing but the two orders, so every node decides alike. Between orders
// of one rank, the room that's listed first wins.
pub fn Order.outranks(self, other: Order) -> Bool {
  ours = rank(@kind())
  theirs = rank(other.kind())
  if ours != theirs { return ours > theirs }
  if @id.room != other.id.room { return @id.room < other.id.room }
  @id.number > other.id.number
}
