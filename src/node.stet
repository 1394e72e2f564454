// The rules that each room and bus follows. A node has no clock, disk or radio of its own. Its host
// tells it what happened, and it answers with a Step that says what to save and what to send.
import ./board { Board }
import ./order { Instruction, OrderId, SharedOrder }

// The rooms come first, so a room's NodeId is also its RoomId. The buses follow.
pub type NodeId = Size

pub data Roster { room_count: Size, node_count: Size } where 1 <= room_count <= node_count

pub fn Roster.is_room(self, node: NodeId) -> Bool { node < @room_count }

pub type Message = orders(List<SharedOrder>)

pub data Envelope { to: NodeId, message: Message }

// The host has to save `applied`, in order, before it acts on any of it or sends anything.
// Otherwise a bus that crashed could apply an order again, and a room could reuse a number.
pub data Step {
  applied: List<SharedOrder> = [],
  held: List<SharedOrder> = [],     // These came before an order that they depend on.
  ignored: List<SharedOrder> = [],  // The node already had these.
  sends: List<Envelope> = [],
}

pub type Node {
  id: NodeId,
  roster: Roster,
  pub readonly board: Board,
  // Orders that came early. These aren't saved, so a crash loses them.
  waiting: Map<OrderId, SharedOrder> = Map(),
}
  claim @board.ledger.room_count() == @roster.room_count

// Starts or restarts a node. `saved` is all that its host has saved, which is nothing at first.
pub fn Node.start(id: NodeId, roster: Roster, saved: [SharedOrder]) -> Node {
  claim result.applied() == saved

  var node = Node { id, roster, board: Board(roster.room_count) }
  for at, order in saved {
    invariant node.applied() == saved[..at]

    if not node.board.ledger.is_ready(order) { panic("orders are saved as they were applied") }
    node.apply(order)
  }

  node
}

pub fn Node.applied(self) -> [SharedOrder] { @board.ledger.orders }

// A room gives an order, and sends it to every other node.
pub fn Node.issue(edit self, instruction: Instruction) -> Step {
  require @roster.is_room(@id)
  claim @applied() == (old self).applied() + result.applied
  claim result.applied.size == 1
  claim every earlier in (old self).applied() { result.applied[0].depends_on(earlier) }

  order = Frozen.of(@board.ledger.stamp(@id, instruction))
  @apply(order)
  var sends = List<Envelope>()
  for to in 0..@roster.node_count {
    if to != @id { sends.push(Envelope { to, message: :orders([order]) }) }
  }

  Step { applied: [order], sends }
}

pub fn Node.receive(edit self, message: Message) -> Step {
  claim @applied() == (old self).applied() + result.applied

  :orders(orders) = message
  @accept(orders)
}

// Applies the orders that are ready, along with any that were waiting for them, and holds the rest.
fn Node.accept(edit self, orders: [SharedOrder]) -> Step {
  claim @applied() == (old self).applied() + result.applied

  var step = Step {}
  for order in orders {
    invariant @applied() == (old self).applied() + step.applied

    if @board.ledger.is_ready(order) {
      step.applied.append(@apply_and_release(order))
    } else if @board.ledger.has(order.id) or @waiting.has(order.id) {
      step.ignored.push(order)
    } else {
      @waiting[order.id] = order
      step.held.push(order)
    }
  }

  step
}

// Applies an order, and then each waiting order as it becomes ready. Returns them all.
fn Node.apply_and_release(edit self, order: SharedOrder) -> List<SharedOrder> {
  proved require @board.ledger.is_ready(order)
  claim @applied() == (old self).applied() + result
  claim result.size >= 1 and result[0] == order

  @apply(order)
  var applied: List<SharedOrder> = [order]
  loop {
    invariant @applied() == (old self).applied() + applied
    invariant applied.size >= 1 and applied[0] == order

    released = @next_released() else return applied
    @apply(released)
    applied.push(released)
  }
}

// Only a room's next order can be ready, so this needn't look through all that are waiting.
fn Node.next_released(self) -> SharedOrder? {
  claim if result is some(order) { @board.ledger.is_ready(order) }

  if @waiting.is_empty() { return none }
  for room in 0..@roster.room_count {
    next = OrderId { room, number: @board.ledger.count(room) + 1 }
    if @waiting.get(next) is some(order) and @board.ledger.is_ready(order) { return order }
  }

  none
}

fn Node.apply(edit self, order: SharedOrder) {
  proved require @board.ledger.is_ready(order)
  claim @applied() == (old self).applied() + [order]

  @board.apply(order)
  _ = @waiting.swap_remove(order.id)
}
