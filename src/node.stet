// The rules that each room and bus follows. A node has no clock, disk or radio of its own. Its host
// tells it what happened, and it answers with a Step that says what to save and what to send.
part catching_up

import ./board { Board }
import ./call { Call, Heard, is_least_goal }
import ./clash { Clash, clashes_among }
import ./desk { Desk }
import ./ledger { Ledger, can_follow, is_history }
import ./order { Instruction, Order, OrderId, RoomId, SharedOrder, VectorClock }

// How often a host should call `Node.poll`.
pub const poll_interval = 30s

// A long catch-up is sent in pieces, so that losing one message doesn't lose all of it.
const orders_per_message = 32

// The rooms come first, so a room's NodeId is also its RoomId. The buses follow.
pub type NodeId = Size

pub data Roster { room_count: Size, node_count: Size } where 1 <= room_count <= node_count

pub fn Roster.is_room(self, node: NodeId) -> Bool { node < @room_count }

pub type Message =
  | orders(List<SharedOrder>)
  | poll(VectorClock)                         // "This is what I have. Did I miss anything?"
  | catch_up(List<SharedOrder>, VectorClock)  // "You missed these, and this is what I have."

pub spec fn Message.carries(self, order: SharedOrder) -> Bool {
  match self {
    :orders(orders) | :catch_up(orders, _) => orders.has(order)
    :poll(_) => false
  }
}

pub spec fn Message.only_carries(self, known: [SharedOrder]) -> Bool {
  match self {
    :orders(orders) | :catch_up(orders, _) => every order in orders { known.has(order) }
    :poll(_) => true
  }
}

pub data Envelope { to: NodeId, message: Message }

// The host has to save `applied`, in order, before it acts on any of it or sends anything.
// Otherwise a bus that crashed could apply an order again, and a room could reuse a number.
pub data Step {
  applied: List<SharedOrder> = [],
  held: List<SharedOrder> = [],     // These came before an order that they depend on.
  ignored: List<SharedOrder> = [],  // The node already had these.
  sends: List<Envelope> = [],
}

fn Step.send(edit self, to: NodeId, take message: Message) { @sends.push(Envelope { to, message }) }

pub type Node {
  pub readonly id: NodeId,
  pub readonly roster: Roster,
  pub readonly board: Board,
  desk: Desk?,
  // Orders that came early. These aren't saved, so a crash loses them.
  waiting: Map<OrderId, SharedOrder> = Map(),
  next_room_to_poll: RoomId,
}
  claim @board.ledger.room_count() == @roster.room_count
  claim @next_room_to_poll < @roster.room_count
  claim every method { @id == old @id and @roster == old @roster }

  claim every id, order in @waiting { order.id == id }

  // Each room has a desk, which knows of all that it has applied. A bus has none.
  claim (@desk is not none) == @roster.is_room(@id)
  claim if @desk is some(desk) { desk.is_in_step_with(@board.ledger) }

  // A held order is applied as soon as all that it depends on has been.
  claim every pub method {
    if (old self).holds_nothing_ready() { @holds_nothing_ready() }
  }

  // Only a crash makes a node forget an order.
  claim every method {
    every id: OrderId {
      if (old self).has_heard(id) { @has_heard(id) }
    }
  }

  // However busy a node is, no room loses its turn to be polled.
  claim every method except [poll] { @next_room_to_poll == old @next_room_to_poll }

pub spec fn Node.holds(self, order: SharedOrder) -> Bool { @waiting.get(order.id) == order }

// Whether an order with this id has been applied, or is being held.
pub spec fn Node.has_heard(self, id: OrderId) -> Bool { @board.ledger.has(id) or @waiting.has(id) }

pub spec fn Node.holds_nothing_ready(self) -> Bool {
  every _, order in @waiting { not @board.ledger.is_ready(order) }
}

// Starts or restarts a node. `saved` is all that its host has saved, which is nothing at first.
// After a restart, the host has to send `poll_every_room`.
pub fn Node.start(id: NodeId, roster: Roster, saved: [SharedOrder]) -> Node {
  proved require is_history(saved, roster.room_count)
  claim result.applied() == saved
  claim result.id == id and result.roster == roster
  claim result.waiting.is_empty() and result.holds_nothing_ready()

  // Nodes begin with different rooms, to spread their polls.
  next_room_to_poll = id % roster.room_count
  desk = if roster.is_room(id) { Desk() } else { none }
  var node = Node { id, roster, board: Board(roster.room_count), desk, next_room_to_poll }
  for at, order in saved {
    invariant node.applied() == saved[..at]

    node.apply(order)
  }

  node
}

pub fn Node.applied(self) -> [SharedOrder] { @board.ledger.orders }

// A room gives an order, and sends it to every other node.
pub fn Node.issue(edit self, instruction: Instruction) -> Step {
  require @roster.is_room(@id)
  claim @applied() == (old self).applied() + result.applied
  claim every sent in result.sends { sent.message.only_carries(@applied()) }
  claim result.applied.size >= 1 and result.applied[0].id.room == @id
  claim result.applied[0].trip == instruction.trip
    and result.applied[0].action == instruction.action

  // It depends on every order that the room had issued or applied, and on no other.
  claim every other: Order {
    result.applied[0].depends_on(other) == (old @board).ledger.has(other.id)
  }

  // Nothing else is applied, unless the room was holding it.
  claim every order in result.applied[1..] { (old self).holds(order) }
  claim every order: SharedOrder {
    if @holds(order) { (old self).holds(order) }
  }

  order = Frozen.of(@board.ledger.stamp(@id, instruction))
  var step = Step { applied: @apply_and_release(order) }
  for to in 0..@roster.node_count {
    if to != @id { step.send(to, :orders([order])) }
  }

  step
}

// Asks the next room in turn for what this node has missed. Nothing is acknowledged or resent, and
// a node can't tell that a message was lost, so it's this that makes up for every loss.
pub fn Node.poll(edit self) -> Step {
  claim @applied() == (old self).applied() and result.applied.is_empty()
  claim identical(@waiting, old @waiting)
  claim result.sends.size <= 1
  claim every sent in result.sends {
    @roster.is_room(sent.to) and sent.to != @id and sent.message == :poll(@board.ledger.clock())
  }

  // Each other room is polled, or moves up the line.
  claim every room in 0..@roster.room_count {
    room == @id
      or (result.sends.size == 1 and result.sends[0].to == room)
      or @rooms_ahead_of(room) < (old self).rooms_ahead_of(room)
  }

  if @next_room_to_poll == @id { @next_room_to_poll = (@id + 1) % @roster.room_count }
  to = @next_room_to_poll
  @next_room_to_poll = (to + 1) % @roster.room_count
  if to == @id { return Step {} }  // This is the only room.
  Step { sends: [Envelope { to, message: :poll(@board.ledger.clock()) }] }
}

// What a node sends as it restarts or comes back in range. If it only polled in turn, one that kept
// restarting would never get past the first room, and regular outages could take all of a room's
// turns.
pub fn Node.poll_every_room(self) -> List<Envelope> {
  claim result.map(sent => sent.to) == range_list(0, @roster.room_count).filter(room => room != @id)
  claim every sent in result { sent.message == :poll(@board.ledger.clock()) }
  claim every room in 0..@roster.room_count {
    room == @id or any sent in result { sent.to == room }
  }

  clock = @board.ledger.clock()
  var polls = List<Envelope>()
  for to in 0..@roster.room_count {
    if to != @id { polls.push(Envelope { to, message: :poll(clock) }) }
  }

  polls
}

// How many rooms have their turn to be polled before this one does.
spec fn Node.rooms_ahead_of(self, room: Int) -> Int {
  room - @next_room_to_poll + if room < @next_room_to_poll { @roster.room_count } else { 0 }
}

// A node only polls in reply to a message that told it something new. If it did so for repeats too,
// a radio that repeats messages would multiply them without end.
pub fn Node.receive(edit self, from: NodeId, message: Message) -> Step {
  claim terminates
  claim @applied() == (old self).applied() + result.applied
  claim every sent in result.sends { sent.message.only_carries(@applied()) }
  claim if message is :orders(orders) | :catch_up(orders, _)
      and orders.size > 0
      and (old @board).ledger.is_ready(orders[0]) {
    result.applied.size > 0 and result.applied[0] == orders[0]
  }

  // The sender of a poll or of an answer is sent the oldest orders that it lacks.
  claim if message is :poll(theirs) {
    unseen = @board.ledger.unseen_by(theirs, orders_per_message)
    if unseen.size > 0 or not @board.ledger.has_all(theirs) {
      result.sends == [Envelope { to: from, message: :catch_up(unseen, @board.ledger.clock()) }]
    }
  }

  claim if message is :catch_up(_, theirs) {
    unseen = @board.ledger.unseen_by(theirs, orders_per_message)
    if unseen.size > 0 {
      result.sends.last() == Envelope { to: from, message: :orders(unseen) }
    }
  }

  // A node makes no order up. What it applies or holds came in this message, or was already held.
  claim every order in result.applied { message.carries(order) or (old self).holds(order) }
  claim every order: SharedOrder {
    if @holds(order) { message.carries(order) or (old self).holds(order) }
  }

  // Nor does it drop one.
  claim every order: SharedOrder {
    if message.carries(order) { @has_heard(order.id) }
  }

  match message {
    :orders(orders) => {
      var step = @accept(orders)
      if not step.held.is_empty() { step.send(from, :poll(@board.ledger.clock())) }
      step
    }
    :poll(theirs) => Step { sends: @answer_poll(from, theirs) }
    :catch_up(orders, theirs) => {
      var step = @accept(orders)
      if not step.applied.is_empty() and not @board.ledger.has_all(theirs) {
        step.send(from, :poll(@board.ledger.clock()))
      }

      // A bus may be the only one that heard an order before its room went down.
      unseen = @board.ledger.unseen_by(theirs, orders_per_message)
      if not unseen.is_empty() { step.send(from, :orders(unseen)) }
      step
    }
  }
}

// Stays silent if both sides have the same orders.
fn Node.answer_poll(self, from: NodeId, theirs: VectorClock) -> List<Envelope> {
  unseen = @board.ledger.unseen_by(theirs, orders_per_message)
  if unseen.is_empty() and @board.ledger.has_all(theirs) { return [] }
  [Envelope { to: from, message: :catch_up(unseen, @board.ledger.clock()) }]
}

pub fn Node.heard(self) -> Heard { Heard { applied: @board.ledger.clock(), held: @waiting } }

// What a room reads out when it phones a bus.
pub fn Node.read_out(self, trip: Str, bus: Heard) -> Call {
  require @roster.is_room(@id)
  claim result.trip == trip and result.suits(@roster.room_count, bus.applied)
  claim result.foresees(@roster.room_count, bus)
  claim every order in result.orders { @applied().has(order) and not bus.applied.has(order.id) }
  claim every order in @applied() {
    if order.trip == trip { bus.applied.has(order.id) or result.orders.has(order) }
  }

  // It's all that the bus needs and nothing else, in the order that the room got them.
  claim is_least_goal(result.goal, @board.ledger, trip, bus)
  claim result.orders
    == @applied().filter(order => result.goal.has(order.id) and not bus.applied.has(order.id))

  desk = @desk else panic("every room has a desk")
  Call(@board.ledger, desk.latest, trip, bus)
}

// A bus takes a call's orders as it would one message's, but sends nothing.
pub fn Node.answer_call(edit self, call: Call) -> Step {
  claim @applied() == (old self).applied() + result.applied and result.sends.is_empty()
  claim every order in result.applied { call.orders.has(order) or (old self).holds(order) }
  claim every order: SharedOrder {
    if @holds(order) { call.orders.has(order) or (old self).holds(order) }
  }

  claim if call.suits(@roster.room_count, (old @board).ledger.clock()) {
    every order in call.orders { @board.ledger.has(order.id) }
  }

  claim if call.foresees(@roster.room_count, (old self).heard()) {
    every order in @applied() { call.goal.has(order.id) }
  } by {
    ledger.a_history_stays_within(@applied(), @roster.room_count, call.goal)
  }

  var step = @accept(call.orders)

  // Another trip's order needn't be read out if the bus was holding it, so it isn't a repeat.
  step.ignored.retain(order => order.trip == call.trip)
  step
}

// Applies the orders that are ready, along with any that were waiting for them, and holds the rest.
fn Node.accept(edit self, orders: [SharedOrder]) -> Step {
  claim @applied() == (old self).applied() + result.applied
  claim if orders.size > 0 and (old @board).ledger.is_ready(orders[0]) {
    result.applied.size > 0 and result.applied[0] == orders[0]
  }

  claim every order in result.applied { orders.has(order) or (old self).holds(order) }
  claim every order: SharedOrder {
    if @holds(order) { orders.has(order) or (old self).holds(order) }
  }

  claim every order in orders { @has_heard(order.id) }
  claim if (old self).holds_nothing_ready() { @holds_nothing_ready() }
  claim result.sends.is_empty()

  // None is held if they come in turn.
  claim if can_follow(orders, (old @board).ledger.clock())
      and every order in orders { @roster.is_room(order.id.room) } {
    every order in orders { @board.ledger.has(order.id) }
  }

  spec are_in_turn = can_follow(orders, @board.ledger.clock())
    and every order in orders { @roster.is_room(order.id.room) }
  var step = Step {}
  for at, order in orders {
    invariant if are_in_turn {
      every earlier in orders[..at] { @board.ledger.has(earlier.id) }
    }

    invariant if at == 0 { step.applied.is_empty() and identical(self, old self) }

    if @board.ledger.is_ready(order) {
      step.applied.append(@apply_and_release(order))
    } else if @board.ledger.has(order.id) or @waiting.has(order.id) {
      step.ignored.push(order)
    } else {
      @waiting[order.id] = order
      step.held.push(order)
    }
  }

  step
}

// Applies an order, and then each waiting order as it becomes ready. Returns them all.
fn Node.apply_and_release(edit self, order: SharedOrder) -> List<SharedOrder> {
  proved require @board.ledger.is_ready(order)
  claim @applied() == (old self).applied() + result
  claim result.size >= 1 and result[0] == order
  claim every released in result[1..] { (old self).holds(released) }
  claim every held: SharedOrder {
    if @holds(held) { (old self).holds(held) }
  }

  claim @holds_nothing_ready()

  @apply(order)
  var applied: List<SharedOrder> = [order]
  loop {
    decreases @waiting.size

    released = @next_released() else return applied
    @apply(released)
    applied.push(released)
  }
}

// Only a room's next order can be ready, so this needn't look through all that are waiting.
fn Node.next_released(self) -> SharedOrder? {
  claim if result is some(order) { @board.ledger.is_ready(order) and @holds(order) }
  claim if result is none { @holds_nothing_ready() }

  if @waiting.is_empty() { return none }
  for room in 0..@roster.room_count {
    next = OrderId { room, number: @board.ledger.count(room) + 1 }
    if @waiting.get(next) is some(order) and @board.ledger.is_ready(order) { return order }
  }

  none
}

fn Node.apply(edit self, order: SharedOrder) {
  proved require @board.ledger.is_ready(order)
  claim @applied() == (old self).applied() + [order]
  claim if (old self).holds(order) { @waiting.size < old @waiting.size }
  claim every held: SharedOrder {
    if @holds(held) { (old self).holds(held) }
  }

  if edit @desk is some(desk) { desk.add(order, @board.ledger) }
  @board.apply(order)
  _ = @waiting.swap_remove(order.id)
}

pub spec fn clashes_to_report(is_room: Bool, orders: [SharedOrder]) -> [Clash] {
  if is_room { clashes_among(orders) } else { [] }
}

// What a room reports to its controllers, oldest first. A bus reports nothing.
pub fn Node.clashes(self) -> [Clash] {
  claim result == clashes_to_report(@roster.is_room(@id), @applied())
  claim result.all_distinct(found => found)

  desk = @desk else return []
  desk.clashes
}

// A room that restarts finds the clashes that it had before, in the same order.
pub proof fn a_restart_finds_the_same_clashes(node: Node) {
  claim if Node.start(node.id, node.roster, node.applied()) returns restarted {
    restarted.clashes() == node.clashes()
  }
}
