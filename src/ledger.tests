import ./samples { order_from }

test "an order waits for its own room's earlier orders" {
  var ledger = Ledger(2)
  expect not ledger.is_ready(order_from(0, [1, 0]))
  ledger.append(order_from(0, [0, 0]))
  expect ledger.is_ready(order_from(0, [1, 0]))
}

test "an order waits for the other rooms' orders that its room had applied" {
  var ledger = Ledger(2)
  expect not ledger.is_ready(order_from(1, [1, 0]))
  ledger.append(order_from(0, [0, 0]))
  expect ledger.is_ready(order_from(1, [1, 0]))
}

test "an order doesn't wait for those that its room was unaware of" {
  var ledger = Ledger(2)
  expect ledger.is_ready(order_from(1, [0, 0]))
  ledger.append(order_from(0, [0, 0]))
  expect ledger.is_ready(order_from(1, [0, 0]))
}

test "an order that was applied is never ready again" {
  var ledger = Ledger(2)
  ledger.append(order_from(0, [0, 0]))
  expect not ledger.is_ready(order_from(0, [0, 0]))
}

test "an order from a room outside the cluster is never ready" {
  expect not Ledger(2).is_ready(order_from(2, [0, 0, 0]))
}

test "a new order depends on all that its room has issued or applied" {
  var ledger = Ledger(3)
  ledger.append(order_from(0, [0, 0, 0]))
  ledger.append(order_from(1, [0, 0, 0]))
  ledger.append(order_from(0, [1, 0, 0]))
  order = ledger.stamp(1, Instruction { trip: "9", action: :lift })
  expect order.id == OrderId { room: 1, number: 2 }
  expect order.after.counts == [2, 1, 0]
}
