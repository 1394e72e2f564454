import ./samples { order_from }

const roster = Roster { room_count: 2, node_count: 4 }
const north = 0
const south = 1
const bus = 2

fn detour() -> SharedOrder { order_from(north, [0, 0], :detour("Mill Street")) }

fn lift() -> SharedOrder { order_from(south, [1, 0], :lift) }

test "a room applies its own order, and sends it to everyone else" {
  var room = Node.start(north, roster, [])
  step = room.issue(Instruction { trip: "7A", action: :detour("Mill Street") })
  expect step.applied == [detour()]
  expect step.sends.map(envelope => envelope.to) == [1, 2, 3]
  expect step.sends.all(envelope => envelope.message == :orders([detour()]))
}

test "a lift that overtakes its detour waits for it, and the detour stays lifted" {
  var node = Node.start(bus, roster, [])
  early = node.receive(north, :orders([lift()]))
  expect early.applied == [] and early.held == [lift()]
  expect node.board.in_force("7A") == []
  expect node.receive(north, :orders([detour()])).applied == [detour(), lift()]
  expect node.board.in_force("7A") == [lift()]
}

test "a chain of orders that arrives backward is released in one step" {
  chain = [detour(), lift(), order_from(north, [1, 1]), order_from(north, [2, 1])]
  var node = Node.start(bus, roster, [])
  expect node.receive(north, :orders(chain.reversed())).applied == chain[..]
  expect node.waiting.is_empty()
}

test "a held order is released by an order that the room gives, as by one that it hears" {
  var room = Node.start(north, roster, [])
  _ = room.receive(south, :orders([lift()]))
  step = room.issue(Instruction { trip: "7A", action: :detour("Mill Street") })
  expect step.applied == [detour(), lift()]
}

test "a repeat is ignored, whether the order was applied or is waiting" {
  var node = Node.start(bus, roster, [])
  _ = node.receive(north, :orders([lift()]))
  expect node.receive(north, :orders([lift()])) == Step { ignored: [lift()] }
  _ = node.receive(north, :orders([detour()]))
  expect node.receive(north, :orders([detour(), lift()])) == Step { ignored: [detour(), lift()] }
}

test "a restarted bus follows what it had saved, and applies none of it again" {
  var node = Node.start(bus, roster, [detour(), lift()])
  expect node.board.in_force("7A") == [lift()]
  expect node.receive(north, :orders([detour()])) == Step { ignored: [detour()] }
}

test "a restarted room goes on numbering its orders where it left off" {
  var room = Node.start(north, roster, [detour(), lift()])
  step = room.issue(Instruction { trip: "7A", action: :cancel })
  expect step.applied == [order_from(north, [1, 1])]
}

// North's first `count` orders.
fn backlog(count: Size) -> List<SharedOrder> {
  List.filled_by(count, n => order_from(north, [n, 0]))
}

// Passes a poll and all the replies that follow it between two nodes. Returns how many there were.
fn converse(edit asker: Node, edit asked: Node) -> Int {
  var to_asked: List<Message> = [:poll(asker.board.ledger.clock())], messages = 0
  while to_asked.pop() is some(message) {
    messages += 1
    for reply in asked.receive(asker.id, message).sends {
      messages += 1
      to_asked.append(asker.receive(asked.id, reply.message).sends.map(sent => sent.message))
    }
  }

  messages
}

fn polled_rooms(id: NodeId, room_count: Size) -> List<NodeId> {
  var node = Node.start(id, Roster { room_count, node_count: 9 }, []), rooms = List<NodeId>()
  for _ in 0..4 { rooms.append(node.poll().sends.map(envelope => envelope.to)) }
  rooms
}

test "a node polls every other room in turn" {
  expect polled_rooms(4, 3) == [1, 2, 0, 1]
  expect polled_rooms(1, 3) == [2, 0, 2, 0]
  expect polled_rooms(1, 1) == [0, 0, 0, 0]
  expect polled_rooms(0, 1) == []
}

test "a restart polls every other room as listed, with what the node had saved" {
  message: Message = :poll(VectorClock { counts: [1, 0] })
  (to_north, to_south) = (Envelope { to: north, message }, Envelope { to: south, message })
  expect Node.start(bus, roster, [detour()]).poll_every_room() == [to_north, to_south]
  expect Node.start(north, roster, [detour()]).poll_every_room() == [to_south]
  expect Node.start(south, roster, [detour()]).poll_every_room() == [to_north]
}

test "a poll from a bus that's up to date gets no answer" {
  var room = Node.start(north, roster, [detour()]), node = Node.start(bus, roster, [detour()])
  expect converse(edit node, edit room) == 1
}

test "one poll fetches a long backlog, a piece at a time" {
  var room = Node.start(north, roster, backlog(100)), node = Node.start(bus, roster, backlog(3))
  expect converse(edit node, edit room) == 8
  expect node.applied() == backlog(100)[..]
}

test "a room passes on the orders of other rooms" {
  var room = Node.start(south, roster, [detour(), lift()]), node = Node.start(bus, roster, [])
  _ = converse(edit node, edit room)
  expect node.applied() == [detour(), lift()]
}

test "a bus hands a room the orders that it lacks" {
  var room = Node.start(south, roster, []), node = Node.start(bus, roster, [detour()])
  _ = converse(edit node, edit room)
  expect room.applied() == [detour()]
}

// The proof only covers calls that return, so this shows that they do.
test "a bus and a room that each lack many orders end up with all, through restarts and chatter" {
  souths = List.filled_by(70, n => order_from(south, [0, n], trip: "9"))
  var room = Node.start(south, roster, souths), node = Node.start(bus, roster, backlog(70))
  var late: List<Interruption> = [:message(:orders([order_from(north, [69, 0])]))]
  if each(false, true) { late.push(:restart) }
  round = Round {
    node_restarts: each(false, true),
    room_restarts: each(false, true),
    lost_polls: each(0, 1),
    is_at_restart: each(false, true),
    chatter: Chatter { before_poll: late, before_answer: late, before_hand_back: late },
  }

  polling_brings_every_order(edit node, edit room, [round, round, round])
  expect node.applied() == (backlog(70) + souths)[..]
  expect room.applied() == (souths + backlog(70))[..]
}

test "an early order prompts a poll of its sender" {
  var node = Node.start(bus, roster, [])
  poll = Envelope { to: south, message: :poll(VectorClock { counts: [0, 0] }) }
  expect node.receive(south, :orders([lift()])).sends == [poll]
}

test "a repeated piece of a catch-up prompts no second poll" {
  var node = Node.start(bus, roster, [])
  piece: Message = :catch_up(backlog(32), VectorClock { counts: [100, 0] })
  expect node.receive(north, piece).sends.size == 1
  expect node.receive(north, piece).sends == []
}

// What a third room reports once these orders have reached it.
fn reported(orders: [SharedOrder]) -> List<Clash> {
  var room = Node.start(2, Roster { room_count: 3, node_count: 3 }, [])
  _ = room.receive(north, :orders(copy orders))
  room.clashes()
}

test "a clash is reported once, whichever order arrives first" {
  cancel = order_from(south, [0, 0], :cancel)
  clash = Clash { winner: cancel, loser: detour() }
  expect reported([detour(), cancel, detour()]) == [clash]
  expect reported([cancel, detour(), cancel]) == [clash]
}

test "orders don't clash if they agree, are for different trips, or one room knew of the other's" {
  expect reported([detour(), order_from(south, [0, 0], :detour("Mill Street"))]) == []
  expect reported([detour(), order_from(south, [0, 0], trip: "9")]) == []
  expect reported([detour(), lift()]) == []
}

test "a detour doesn't clash with a short turn" {
  short_turn = order_from(south, [0, 0], :short_turn("Town Hall"))
  expect reported([detour(), short_turn]) == [] and reported([short_turn, detour()]) == []
}

test "a clash is reported even if one side was lifted before the other arrived" {
  own_lift = order_from(north, [1, 0], :lift)
  cancel = order_from(south, [0, 0], :cancel)
  expect reported([detour(), own_lift, cancel]).map(clash => clash.loser) == [detour(), own_lift]
}

test "a room that crashed before it could report a clash does so when it restarts" {
  cancel = order_from(south, [0, 0], :cancel)
  room = Node.start(north, roster, [detour(), cancel])
  expect room.clashes() == [Clash { winner: cancel, loser: detour() }]
}

// What the bus does when north, which has applied these orders, phones it about 7A.
fn phone(edit node: Node, norths: [SharedOrder]) -> Step {
  node.answer_call(Node.start(north, roster, norths).read_out("7A", node.heard()))
}

test "a call brings the trip's orders that the bus lacks, in the order that the room got them" {
  souths = order_from(south, [0, 0])
  cancel = order_from(north, [1, 1])
  var node = Node.start(bus, roster, [])
  expect phone(edit node, [souths, detour()]) == Step { applied: [souths, detour()] }
  expect phone(edit node, [souths, detour(), cancel]) == Step { applied: [cancel] }
  expect phone(edit node, [souths, detour(), cancel]) == Step {}
}

test "a call about a trip that the room has no orders for brings nothing" {
  var node = Node.start(bus, roster, [])
  expect phone(edit node, [order_from(north, [0, 0], trip: "9")]) == Step {}
}

test "a call leaves out another trip's order unless one in it depends on that, or is ended by it" {
  needed = order_from(south, [0, 0], trip: "9")
  unrelated = order_from(north, [0, 0], trip: "9")
  cancel = order_from(south, [0, 1])
  later = order_from(north, [1, 2], :lift_detour, "9")
  var node = Node.start(bus, roster, [])
  expect phone(edit node, [needed, unrelated, cancel, later]) == Step { applied: [needed, cancel] }
}

test "a call brings every order that ends one of its own, from each room" {
  orders: List<SharedOrder> = [
    order_from(north, [0, 0], :detour("Quay"), "9"),
    order_from(north, [1, 0]),
    order_from(south, [1, 0], :lift_detour, "9"),
    order_from(north, [2, 0], :cancel, "9"),
    order_from(south, [1, 1], :lift, "9"),
  ]
  var node = Node.start(bus, roster, [])
  expect phone(edit node, orders) == Step { applied: orders }
}

test "a call doesn't bring what ends an order that the bus had already applied" {
  earlier = order_from(north, [0, 0], :detour("Quay"), "9")
  cancel = order_from(north, [1, 0])
  var node = Node.start(bus, roster, [earlier])
  expect phone(edit node, [earlier, cancel, order_from(north, [2, 0], :lift, "9")])
    == Step { applied: [cancel] }
}

test "a call doesn't bring what ends an order that stays held" {
  gap = order_from(north, [1, 0], trip: "31")
  held = order_from(north, [2, 0], trip: "9")
  var node = Node.start(bus, roster, [])
  _ = node.receive(north, :orders([held]))
  expect phone(edit node, [detour(), gap, held, order_from(north, [3, 0], :lift, "9")])
    == Step { applied: [detour()] }
}

test "a call releases a held order that the room doesn't have" {
  var node = Node.start(bus, roster, [])
  _ = node.receive(south, :orders([lift()]))
  expect phone(edit node, [detour()]) == Step { applied: [detour(), lift()] }
}

test "a call isn't limited to the size of a radio message" {
  var node = Node.start(bus, roster, [])
  expect phone(edit node, backlog(100)) == Step { applied: backlog(100) }
}

test "a held order that a call releases is only a repeat if it's for the call's trip" {
  trip = each("7A", "9")
  held = order_from(north, [1, 0], trip: trip)
  orders: List<SharedOrder> = [detour(), held, order_from(north, [2, 0])]
  var node = Node.start(bus, roster, [])
  _ = node.receive(north, :orders([held]))
  expect phone(edit node, orders)
    == Step { applied: orders, ignored: if trip == "7A" { [held] } else { [] } }
}

test "a room doesn't read out an order that it's only holding" {
  var room = Node.start(north, roster, [])
  _ = room.receive(south, :orders([lift()]))
  node = Node.start(bus, roster, [])
  expect room.read_out("7A", node.heard()).orders == []
}
