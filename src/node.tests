import ./samples { order_from }

const roster = Roster { room_count: 2, node_count: 4 }
const north = 0
const south = 1
const bus = 2

fn detour() -> SharedOrder { order_from(north, [0, 0], :detour("Mill Street")) }

fn lift() -> SharedOrder { order_from(south, [1, 0], :lift) }

test "a room applies its own order, and sends it to everyone else" {
  var room = Node.start(north, roster, [])
  step = room.issue(Instruction { trip: "7A", action: :detour("Mill Street") })
  expect step.applied == [detour()]
  expect step.sends.map(envelope => envelope.to) == [1, 2, 3]
  expect step.sends.all(envelope => envelope.message == :orders([detour()]))
}

test "a lift that overtakes its detour waits for it, and the detour stays lifted" {
  var node = Node.start(bus, roster, [])
  early = node.receive(:orders([lift()]))
  expect early.applied == [] and early.held == [lift()]
  expect node.board.in_force("7A") is none
  expect node.receive(:orders([detour()])).applied == [detour(), lift()]
  expect node.board.in_force("7A") == lift()
}

test "a chain of orders that arrives backward is released in one step" {
  chain = [detour(), lift(), order_from(north, [1, 1]), order_from(north, [2, 1])]
  var node = Node.start(bus, roster, [])
  expect node.receive(:orders(chain.reversed())).applied == chain[..]
  expect node.waiting.is_empty()
}

test "a repeat is ignored, whether the order was applied or is waiting" {
  var node = Node.start(bus, roster, [])
  _ = node.receive(:orders([lift()]))
  expect node.receive(:orders([lift()])) == Step { ignored: [lift()] }
  _ = node.receive(:orders([detour()]))
  expect node.receive(:orders([detour(), lift()])) == Step { ignored: [detour(), lift()] }
}

test "a restarted bus follows what it had saved, and applies none of it again" {
  var node = Node.start(bus, roster, [detour(), lift()])
  expect node.board.in_force("7A") == lift()
  expect node.receive(:orders([detour()])) == Step { ignored: [detour()] }
}

test "a restarted room goes on numbering its orders where it left off" {
  var room = Node.start(north, roster, [detour(), lift()])
  step = room.issue(Instruction { trip: "7A", action: :cancel })
  expect step.applied == [order_from(north, [1, 1])]
}
