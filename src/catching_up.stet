// Proofs that polling brings two nodes up to date. Each function passes messages between real
// nodes, and is only here to be proved.
part of node

// From any state, a node that polls as many times as there are rooms has polled each other room.
// This returns its poll of one of them.
pub fn poll_in_turn(edit node: Node, room: RoomId) -> Message? {
  require node.roster.is_room(room) and room != node.id
  claim result == Message.poll(node.board.ledger.clock())
  claim carries_on(old node, node) and node.applied() == (old node).applied()

  room_count = node.roster.room_count
  for turn in 0..room_count {
    invariant node.rooms_ahead_of(room) < room_count - turn

    if node.poll().sends is [sent] and sent.to == room { return sent.message }
  }

  none
}

// A node that restarts polls each other room, whoever's turn it was. This returns its poll of one.
pub fn poll_at_restart(edit node: Node, room: RoomId) -> Message? {
  require node.roster.is_room(room) and room != node.id
  claim result == Message.poll(node.board.ledger.clock())
  claim carries_on(old node, node) and node.applied() == (old node).applied()

  restart(edit node)
  node.poll_every_room().first_where(sent => sent.to == room)?.message
}

pub type Interruption = message(Message) | restart

// Whatever else happens to the two nodes during one poll, ahead of each of its own three messages.
pub data Chatter {
  before_poll: List<Interruption> = [],
  before_answer: List<Interruption> = [],
  before_hand_back: List<Interruption> = [],
}

// A round of polls in which the one to the room gets through, and all that went wrong before it.
pub data Round {
  node_restarts: Bool = false,
  room_restarts: Bool = false,
  lost_polls: Size = 0,
  is_at_restart: Bool = false,  // The poll is sent by a restart, so it needn't wait for its turn.
  chatter: Chatter = Chatter {},
}

// A node that keeps polling gets every order that a room has, and hands the room every order that
// it lacks. Neither takes more rounds that get through than there are orders missing.
pub fn polling_brings_every_order(edit node: Node, edit room: Node, rounds: [Round]) {
  require node.roster == room.roster and room.roster.is_room(room.id) and node.id != room.id
  claim if rounds.size >= missing((old room).applied(), (old node).board.ledger) {
    every order in (old room).applied() { node.board.ledger.has(order.id) }
  }

  claim if rounds.size >= missing((old node).applied(), (old room).board.ledger) {
    every order in (old node).applied() { room.board.ledger.has(order.id) }
  }

  spec rooms_orders = room.applied()
  spec nodes_orders = node.applied()
  spec to_fetch = missing(rooms_orders, node.board.ledger)
  spec to_hand_back = missing(nodes_orders, room.board.ledger)
  for done, round in rounds {
    invariant carries_on(old node, node) and carries_on(old room, room)
    invariant missing(rooms_orders, node.board.ledger) <= max(to_fetch - done, 0)
    invariant missing(nodes_orders, room.board.ledger) <= max(to_hand_back - done, 0)

    spec node_before = node
    spec room_before = room
    play_round(edit node, edit room, round)
    proof fewer_are_missing(rooms_orders, node_before.board.ledger, node.board.ledger)
    proof fewer_are_missing(nodes_orders, room_before.board.ledger, room.board.ledger)
  }
}

// How many of these orders a ledger lacks.
pub spec fn missing(orders: [SharedOrder], ledger: Ledger) -> Int {
  orders.count(order => not ledger.has(order.id))
}

// It's the same node, and it has lost no order.
spec fn carries_on(before: Node, after: Node) -> Bool {
  after.id == before.id
    and after.roster == before.roster
    and before.applied().is_prefix_of(after.applied())
}

// A ledger has gained the oldest of these orders that it lacked.
spec fn gains_the_oldest(orders: [SharedOrder], before: Ledger, after: Ledger) -> Bool {
  every at, order in orders {
    if every earlier in 0..at { before.has(orders[earlier].id) } { after.has(order.id) }
  }
}

proof fn fewer_are_missing(orders: [SharedOrder], before: Ledger, after: Ledger) {
  require before.orders.is_prefix_of(after.orders), gains_the_oldest(orders, before, after)
  claim missing(orders, after) <= max(missing(orders, before) - 1, 0)

  if orders.size > 0 { fewer_are_missing(orders[..orders.size - 1], before, after) }
}

fn play_round(edit node: Node, edit room: Node, round: Round) {
  proved require node.roster == room.roster and room.roster.is_room(room.id) and node.id != room.id
  claim carries_on(old node, node) and carries_on(old room, room)
  claim gains_the_oldest((old room).applied(), (old node).board.ledger, node.board.ledger)
  claim gains_the_oldest((old node).applied(), (old room).board.ledger, room.board.ledger)

  if round.node_restarts { restart(edit node) }
  if round.room_restarts { restart(edit room) }
  for _ in 0..round.lost_polls { _ = node.poll() }
  sent = if round.is_at_restart {
    poll_at_restart(edit node, room.id)
  } else {
    poll_in_turn(edit node, room.id)
  }

  poll = sent else return
  exchange(edit node, edit room, poll, round.chatter)
}

// Delivers a poll, its answer, and the orders that the answer asks for. Other replies are lost.
fn exchange(edit node: Node, edit room: Node, poll: Message, chatter: Chatter) {
  proved require node.roster == room.roster and poll == :poll(node.board.ledger.clock())
  claim carries_on(old node, node) and carries_on(old room, room)
  claim gains_the_oldest((old room).applied(), (old node).board.ledger, node.board.ledger)
  claim gains_the_oldest((old node).applied(), (old room).board.ledger, room.board.ledger)

  interrupt(edit room, chatter.before_poll)
  [answer] = room.receive(node.id, poll).sends else return
  if answer.to != node.id { return }

  replies = deliver(edit node, room.id, answer.message, chatter.before_answer)
  prove gains_the_oldest((old room).applied(), (old node).board.ledger, node.board.ledger)

  // The oldest order that the room lacked has reached it meanwhile, or is the first handed back.
  spec unseen = node.board.ledger.unseen_by(room.board.ledger.clock(), orders_per_message)
  prove every at, order in (old node).applied() {
    if every earlier in 0..at {
      (old room).board.ledger.has((old node).applied()[earlier].id)
    } {
      room.board.ledger.has(order.id)
        or (unseen.first() == order and room.board.ledger.is_ready(order))
    }
  }

  hand_back = replies.last() else return
  if hand_back.to != room.id { return }

  _ = deliver(edit room, node.id, hand_back.message, chatter.before_hand_back)
}

// Gives a node a message after some interruptions, and returns its replies.
fn deliver(
  edit node: Node,
  from: NodeId,
  message: Message,
  before: [Interruption],
) -> List<Envelope> {
  claim carries_on(old node, node)
  claim if message is :orders(orders) | :catch_up(orders, _)
      and orders.size > 0
      and (old node).board.ledger.is_ready(orders[0]) {
    node.board.ledger.has(orders[0].id)
  }

  claim if message is :catch_up(_, theirs) {
    unseen = node.board.ledger.unseen_by(theirs, orders_per_message)
    if unseen.size > 0 {
      result.last() == Envelope { to: from, message: :orders(unseen) }
    }
  }

  spec at_first = node.board.ledger
  interrupt(edit node, before)
  prove every id: OrderId {
    if at_first.has(id) { node.board.ledger.has(id) }
  }

  node.receive(from, message).sends
}

// Who sent a message only decides where the replies go, and these are lost.
fn interrupt(edit node: Node, interruptions: [Interruption]) {
  claim carries_on(old node, node)

  for interruption in interruptions {
    match interruption {
      :message(message) => _ = node.receive(0, message)
      :restart => restart(edit node)
    }
  }
}

fn restart(edit node: Node) {
  claim carries_on(old node, node) and node.applied() == (old node).applied()

  node = Node.start(node.id, node.roster, node.applied())
}
