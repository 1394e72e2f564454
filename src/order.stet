// Dispatch orders, and the vector clocks that say which orders they depend on.

// A room's position in the cluster's list of rooms.
pub type RoomId = Size

// Each room numbers its own orders from 1, with no gaps.
pub data OrderId { room: RoomId, number: Size } where number >= 1

// A set of orders, given as how many it has from each room. That's enough, since every node applies
// a room's orders in the order that they were issued.
pub data VectorClock { counts: List<Size> }

pub fn VectorClock.count(self, room: RoomId) -> Size {
  if room < @counts.size { @counts[room] } else { 0 }
}

pub fn VectorClock.has(self, id: OrderId) -> Bool { id.number <= @count(id.room) }

pub type Action =
  | detour(via: Text)
  | short_turn(at: Text)
  | cancel
  | lift  // The trip runs as timetabled again.

// What a controller asks for, before the room numbers it.
pub data Instruction { trip: Text, action: Action }

// `after` is all that the room had issued or applied beforehand.
pub data Order { id: OrderId, after: VectorClock, trip: Text, action: Action }
  where id.number == after.count(id.room) + 1

// Orders never change, so all the nodes and messages of a simulation share one copy of each.
pub type SharedOrder = Frozen<Order>

pub fn Order.depends_on(self, other: Order) -> Bool { @after.has(other.id) }

// When rooms clash, the order that runs less of the trip wins.
pub table severity(action: Action) -> Int {
  :lift          => 0
  :detour(_)     => 1
  :short_turn(_) => 2
  :cancel        => 3
}

// The tie-break. It reads nothing but the two orders, so every node decides alike. Between equally
// severe orders, the room that's listed first wins.
pub fn Order.outranks(self, other: Order) -> Bool {
  ours = severity(@action)
  theirs = severity(other.action)
  if ours != theirs { return ours > theirs }
  if @id.room != other.id.room { return @id.room < other.id.room }
  @id.number > other.id.number
}
