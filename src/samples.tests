// Helpers for writing orders out by hand in tests.
import ./order { Action, Order, OrderId, RoomId, SharedOrder, VectorClock }

// The order that `room` would issue once it had applied `after[r]` orders from each room r.
pub fn order_from(
  room: RoomId,
  after: [Size],
  action: Action = :cancel,
  trip: Str = "7A",
) -> SharedOrder {
  id = OrderId { room, number: after[room] + 1 }
  Frozen.of(Order { id, after: VectorClock { counts: copy after }, trip, action })
}
