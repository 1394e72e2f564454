import ./order { Action }
import ./samples { order_from }

// What trip 7A does once two rooms' orders have been applied in this order.
fn action_after(orders: [SharedOrder]) -> Action? {
  var board = Board(2)
  for order in orders { board.apply(order) }
  board.in_force("7A")?.action
}

// Checks that `winner` is followed whichever of two concurrent orders arrives first.
fn expect_winner(winner: SharedOrder, loser: SharedOrder) {
  expect action_after([winner, loser]) == winner.action
  expect action_after([loser, winner]) == winner.action
}

test "a trip with no orders of its own follows none" {
  expect action_after([]) is none
  expect action_after([order_from(0, [0, 0], trip: "9")]) is none
}

test "a later order replaces one that its room knew of, however severe that was" {
  cancel = order_from(0, [0, 0], :cancel)
  expect action_after([cancel, order_from(0, [1, 0], :lift)]) == :lift
  expect action_after([cancel, order_from(1, [1, 0], :lift)]) == :lift
}

test "an order for another trip replaces nothing" {
  other_trip = order_from(0, [1, 0], :lift, trip: "9")
  expect action_after([order_from(0, [0, 0], :cancel), other_trip]) == :cancel
}

test "of two clashing orders, the one that runs less of the trip wins" {
  rising: List<Action> = [:lift, :detour("Mill Street"), :short_turn("Town Hall"), :cancel]
  severe = each(1..4)
  mild = each(0..3)
  if mild < severe {
    expect_winner(order_from(0, [0, 0], rising[severe]), order_from(1, [0, 0], rising[mild]))
    expect_winner(order_from(1, [0, 0], rising[severe]), order_from(0, [0, 0], rising[mild]))
  }
}

test "between equally severe orders, the first room wins" {
  expect_winner(order_from(0, [0, 0], :detour("Quay")), order_from(1, [0, 0], :detour("Abbey")))
}

test "a lift only ends the orders that its room knew of" {
  cancel = order_from(0, [0, 0], :cancel)
  lift = order_from(0, [1, 0], :lift)
  detour = order_from(1, [0, 0], :detour("Quay"))
  expect action_after([cancel, lift, detour]) == :detour("Quay")
  expect action_after([cancel, detour, lift]) == :detour("Quay")
  expect action_after([detour, cancel, lift]) == :detour("Quay")
}

test "a room that knows of both sides of a clash can settle it" {
  clash = [order_from(0, [0, 0], :cancel), order_from(1, [0, 0], :detour("Quay"))]
  expect action_after(clash + [order_from(1, [1, 1], :lift)]) == :lift
}
