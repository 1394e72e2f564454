// The orders that one node has applied, oldest first. Only this module can add to a ledger, so its
// claims hold for every node, whatever the radio delivers.
import ./order { Instruction, Order, OrderId, RoomId, SharedOrder, VectorClock }

pub type Ledger {
  pub readonly orders: List<SharedOrder> = [],
  // For each room, where its first, second and later orders are in `orders`.
  positions: List<List<Size>>,
}
  // Every order comes after all those that it depends on.
  claim every at, order in @orders {
    every id: OrderId {
      if order.after.has(id) {
        any earlier in 0..at { @orders[earlier].id == id }
      }
    }
  }

  // No order is applied twice.
  claim every at, order in @orders {
    every earlier in 0..at { @orders[earlier].id != order.id }
  }

  // `positions` lists every order, and nothing else.
  claim every room, row in @positions {
    every index, at in row {
      at < @orders.size and @orders[at].id.room == room and @orders[at].id.number == index + 1
    }
  }
  claim every at, order in @orders {
    order.id.room < @positions.size
      and order.id.number <= @positions[order.id.room].size
      and @positions[order.id.room][order.id.number - 1] == at
  }

  // Each room's orders are in the order that it numbered them.
  claim every row in @positions {
    every later, at in row {
      every earlier in 0..later { row[earlier] < at }
    }
  }

// Whether a node could have applied these orders in turn. Each is new, comes from one of the rooms,
// and follows all that it depends on.
pub spec fn is_history(orders: [SharedOrder], room_count: Int) -> Bool {
  orders.all_distinct(order => order.id) and every at, order in orders {
    order.id.room < room_count and every id: OrderId {
      if order.after.has(id) {
        any earlier in 0..at { orders[earlier].id == id }
      }
    }
  }
}

pub proof fn a_history_can_be_cut(start: [SharedOrder], whole: [SharedOrder], room_count: Int) {
  require is_history(whole, room_count), start.is_prefix_of(whole)
  claim is_history(start, room_count)
}

// A history can only get beyond a clock by way of an order that's ready at that clock.
pub proof fn a_history_stays_within(orders: [SharedOrder], room_count: Int, clock: VectorClock) {
  require is_history(orders, room_count)
  require every order in orders {
    if order.id.number == clock.count(order.id.room) + 1 { not clock.has_all(order.after) }
  }

  claim every order in orders { clock.has(order.id) }

  last = orders.last() else return
  a_history_stays_within(orders[..orders.size - 1], room_count, clock)
  if last.id.number > 1 {
    prove clock.has(OrderId { ..last.id, number: last.id.number - 1 })
  }
}

pub fn Ledger.new(room_count: Size) -> Ledger {
  claim result.orders.is_empty() and result.room_count() == room_count

  Ledger { positions: List.filled(room_count, List<Size>()) }
}

pub fn Ledger.room_count(self) -> Size { @positions.size }

// How many of a room's orders have been applied.
pub fn Ledger.count(self, room: RoomId) -> Size {
  if room < @positions.size { @positions[room].size } else { 0 }
}

pub fn Ledger.has(self, id: OrderId) -> Bool {
  claim result == any order in @orders { order.id == id }

  id.number <= @count(id.room)
}

pub fn Ledger.get(self, id: OrderId) -> SharedOrder? {
  claim every order in @orders { (order.id == id) == (result == order) }
  claim if result is some(order) { @orders.has(order) }

  if @has(id) { @orders[@positions[id.room][id.number - 1]] } else { none }
}

pub fn Ledger.has_all(self, clock: VectorClock) -> Bool {
  claim result == every id: OrderId {
    if clock.has(id) { @has(id) }
  }

  claim result == every room, count in clock.counts { count <= @count(room) }

  for room, count in clock.counts {
    if count > @count(room) {
      spec missing = OrderId { room, number: count }
      prove clock.has(missing) and not @has(missing)
      return false
    }
  }

  true
}

pub fn Ledger.clock(self) -> VectorClock {
  claim every id: OrderId { result.has(id) == @has(id) }
  claim result.counts.size == @room_count()
  claim every room, count in result.counts { count == @count(room) }

  VectorClock { counts: @positions.map(row => row.size) }
}

// Whether two lists have the same orders, going by their ids, whichever way round they are.
pub spec fn are_same_orders(a: [SharedOrder], b: [SharedOrder]) -> Bool {
  every id: OrderId {
    (any order in a { order.id == id }) == (any order in b { order.id == id })
  }
}

pub proof fn same_clock_same_orders(a: Ledger, b: Ledger) {
  require a.room_count() == b.room_count()
  claim (a.clock() == b.clock()) == are_same_orders(a.orders, b.orders)
}

// The delivery rule: an order may be applied if it's new, and all that it depends on has been.
pub fn Ledger.is_ready(self, order: Order) -> Bool {
  order.id.room < @room_count() and not @has(order.id) and @has_all(order.after)
}

pub fn Ledger.append(edit self, order: SharedOrder) {
  proved require @is_ready(order)
  claim @orders == old @orders + [order]
  claim @room_count() == (old self).room_count()

  @positions[order.id.room].push(@orders.size)
  @orders.push(order)
}

// Makes the next order of the room that keeps this ledger.
pub fn Ledger.stamp(self, room: RoomId, instruction: Instruction) -> Order {
  require room < @room_count()

  // It depends on every order that the room has issued or applied, and on no other.
  claim every id: OrderId {
    result.after.has(id) == any order in @orders { order.id == id }
  }

  claim result.id.room == room
  claim result.trip == instruction.trip and result.action == instruction.action
  claim @is_ready(result)

  id = OrderId { room, number: @count(room) + 1 }
  Order { id, after: @clock(), trip: instruction.trip, action: instruction.action }
}

// The oldest orders here that `clock` lacks, up to `limit` of them.
pub fn Ledger.unseen_by(self, clock: VectorClock, limit: Size) -> List<SharedOrder> {
  claim result.size <= limit
  claim every order in result { @orders.has(order) and not clock.has(order.id) }

  // Only the limit leaves any out.
  claim if result.size < limit { result == @orders.filter(order => not clock.has(order.id)) }
  claim if result.size < limit {
    every order in @orders { clock.has(order.id) or result.has(order) }
  }

  // They begin with the oldest.
  claim every at, order in @orders {
    is_oldest = not clock.has(order.id)
      and every earlier in 0..at { clock.has(@orders[earlier].id) }
    if is_oldest and limit > 0 { result.size > 0 and result[0] == order }
  }

  // Whoever has that clock can apply the first of them at once.
  claim if result.size > 0 {
    every id: OrderId {
      if result[0].after.has(id) { clock.has(id) }
    }
  }

  var unseen = List<SharedOrder>()
  start = @first_unseen_by(clock)
  for at in start..@orders.size {
    invariant unseen == @orders[..at].filter(order => not clock.has(order.id))

    if unseen.size == limit { break }
    if not clock.has(@orders[at].id) { unseen.push(@orders[at]) }
  }

  unseen
}

// Whether each order depends only on those that `clock` has, and those before it in the list.
pub spec fn can_follow(orders: [SharedOrder], clock: VectorClock) -> Bool {
  every at, order in orders {
    every id: OrderId {
      if order.after.has(id) {
        clock.has(id) or any earlier in 0..at { orders[earlier].id == id }
      }
    }
  }
}

// The orders here that `goal` has and `clock` lacks, oldest first.
pub fn Ledger.between(self, clock: VectorClock, goal: VectorClock) -> List<SharedOrder> {
  claim result == @orders.filter(order => goal.has(order.id) and not clock.has(order.id))
  claim if every order in result { goal.has_all(order.after) } { can_follow(result, clock) }

  start = @first_unseen_by(clock)
  var end = start
  for room, row in @positions {
    invariant start <= end <= @orders.size
    invariant every order in @orders[end..] {
      order.id.room >= room or not goal.has(order.id) or clock.has(order.id)
    }

    count = min(goal.count(room), row.size)
    if count > clock.count(room) { end = max(end, row[count - 1] + 1) }
  }

  proof filter_none(@orders[..start], order => goal.has(order.id) and not clock.has(order.id))
  proof filter_none(@orders[end..], order => goal.has(order.id) and not clock.has(order.id))
  proof filter_join(
    @orders[..start],
    @orders[start..end],
    order => goal.has(order.id) and not clock.has(order.id),
  )
  proof filter_join(
    @orders[..end],
    @orders[end..],
    order => goal.has(order.id) and not clock.has(order.id),
  )
  @orders[start..end].filter(order => goal.has(order.id) and not clock.has(order.id))
}

// The position of the oldest order that `clock` lacks, or the end if it has them all. Most polls
// lack little or nothing, so this saves reading the whole ledger for each.
pub fn Ledger.first_unseen_by(self, clock: VectorClock) -> Size {
  claim result <= @orders.size
  claim every at in 0..result { clock.has(@orders[at].id) }
  claim result == @orders.size or not clock.has(@orders[result].id)

  var first: Size = @orders.size
  for room, row in @positions {
    if row.get(clock.count(room)) is some(at) { first = min(first, at) }
  }

  first
}
