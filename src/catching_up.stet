// Proofs that polling brings two nodes up to date. Each function passes messages between real
// nodes, and is only here to be proved.
part of node

// From any state, a node that polls as many times as there are rooms has polled each other room.
// This returns its poll of one of them.
pub fn poll_in_turn(edit node: Node, room: RoomId) -> Message? {
  require node.roster.is_room(room) and room != node.id
  claim result == Message.poll(node.board.ledger.clock())
  claim carries_on(old node, node) and node.applied() == (old node).applied()

  room_count = node.roster.room_count
  for turn in 0..room_count {
    invariant node.rooms_ahead_of(room) < room_count - turn

    if node.poll().sends is [sent] and sent.to == room { return sent.message }
  }

  none
}

// Whenever a poll and its answer get through, a node that lacked any of the other's orders applies
// at least one more.
pub fn an_answered_poll_brings_progress(take asker: Node, take asked: Node) -> Bool {
  require asker.roster == asked.roster
  claim result

  is_behind = asked.applied().any(order => not asker.board.ledger.has(order.id))
  if not is_behind { return true }
  [answer] = asked.receive(asker.id, :poll(asker.board.ledger.clock())).sends else return false
  prove answer.message is :catch_up(orders, _) and asker.board.ledger.is_ready(orders[0])
  answer.to == asker.id and not asker.receive(asked.id, answer.message).applied.is_empty()
}

// Any other messages that reach the two nodes during one poll, ahead of each of its own three.
pub data Chatter {
  before_poll: List<Message> = [],
  before_answer: List<Message> = [],
  before_hand_back: List<Message> = [],
}

// A round of polls in which the one to the room gets through, and all that went wrong before it.
pub data Round {
  node_restarts: Bool = false,
  room_restarts: Bool = false,
  lost_polls: Size = 0,
  chatter: Chatter = Chatter {},
}

// A node that keeps polling gets every order that a room has, and hands the room every order that
// it lacks. Neither takes more rounds that get through than there are orders missing.
pub fn polling_brings_every_order(edit node: Node, edit room: Node, rounds: [Round]) {
  require node.roster == room.roster and room.roster.is_room(room.id) and node.id != room.id
  claim if rounds.size >= missing((old room).applied(), (old node).board.ledger) {
    every order in (old room).applied() { node.board.ledger.has(order.id) }
  }

  claim if rounds.size >= missing((old node).applied(), (old room).board.ledger) {
    every order in (old node).applied() { room.board.ledger.has(order.id) }
  }

  spec rooms_orders = room.applied()
  spec nodes_orders = node.applied()
  spec to_fetch = missing(rooms_orders, node.board.ledger)
  spec to_hand_back = missing(nodes_orders, room.board.ledger)
  for done, round in rounds {
    invariant carries_on(old node, node) and carries_on(old room, room)
    invariant missing(rooms_orders, node.board.ledger) <= max(to_fetch - done, 0)
    invariant missing(nodes_orders, room.board.ledger) <= max(to_hand_back - done, 0)

    spec node_before = node
    spec room_before = room
    play_round(edit node, edit room, round)
    proof fewer_are_missing(rooms_orders, node_before.board.ledger, node.board.ledger)
    proof fewer_are_missing(nodes_orders, room_before.board.ledger, room.board.ledger)
  }
}

// How many of these orders a ledger lacks.
pub spec fn missing(orders: [SharedOrder], ledger: Ledger) -> Int {
  orders.count(order => not ledger.has(order.id))
}

// It's the same node, and it has lost no order.
spec fn carries_on(before: Node, after: Node) -> Bool {
  after.id == before.id
    and after.roster == before.roster
    and before.applied().is_prefix_of(after.applied())
}

// A ledger has gained the oldest of these orders that it lacked.
spec fn gains_the_oldest(orders: [SharedOrder], before: Ledger, after: Ledger) -> Bool {
  every at, order in orders {
    if every earlier in 0..at { before.has(orders[earlier].id) } { after.has(order.id) }
  }
}

proof fn fewer_are_missing(orders: [SharedOrder], before: Ledger, after: Ledger) {
  require before.orders.is_prefix_of(after.orders), gains_the_oldest(orders, before, after)
  claim missing(orders, after) <= max(missing(orders, before) - 1, 0)

  if orders.size > 0 { fewer_are_missing(orders[..orders.size - 1], before, after) }
}

fn play_round(edit node: Node, edit room: Node, round: Round) {
  proved require node.roster == room.roster and room.roster.is_room(room.id) and node.id != room.id
  claim carries_on(old node, node) and carries_on(old room, room)
  claim gains_the_oldest((old room).applied(), (old node).board.ledger, node.board.ledger)
  claim gains_the_oldest((old node).applied(), (old room).board.ledger, room.board.ledger)

  if round.node_restarts { node = Node.start(node.id, node.roster, node.applied()) }
  if round.room_restarts { room = Node.start(room.id, room.roster, room.applied()) }
  for _ in 0..round.lost_polls { _ = node.poll() }
  poll = poll_in_turn(edit node, room.id) else return
  exchange(edit node, edit room, poll, round.chatter)
}

// Delivers a poll, its answer, and the orders that the answer asks for. Other replies are lost.
fn exchange(edit node: Node, edit room: Node, poll: Message, chatter: Chatter) {
  proved require node.roster == room.roster and poll == :poll(node.board.ledger.clock())
  claim carries_on(old node, node) and carries_on(old room, room)
  claim gains_the_oldest((old room).applied(), (old node).board.ledger, node.board.ledger)
  claim gains_the_oldest((old node).applied(), (old room).board.ledger, room.board.ledger)

  hear(edit room, chatter.before_poll)
  [answer] = room.receive(node.id, poll).sends else return
  if answer.to != node.id { return }

  hear(edit node, chatter.before_answer)
  replies = node.receive(room.id, answer.message).sends
  hand_back = replies.last() else return
  if hand_back.to != room.id { return }

  hear(edit room, chatter.before_hand_back)
  _ = room.receive(node.id, hand_back.message)
}

// Who sent a message only decides where the replies go, and these are lost.
fn hear(edit node: Node, messages: [Message]) {
  claim carries_on(old node, node)

  for message in messages { _ = node.receive(0, message) }
}
