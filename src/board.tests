import ./order { Action }
import ./samples { order_from }

const quay: Action = :detour("Quay")
const abbey: Action = :detour("Abbey")
const town_hall: Action = :short_turn("Town Hall")
const hospital: Action = :short_turn("the hospital")

// What trip 7A does once two rooms' orders have been applied in this order.
fn actions_after(orders: [SharedOrder]) -> List<Action> {
  var board = Board(2)
  for order in orders { board.apply(order) }
  board.in_force("7A").map(order => order.action)
}

// Checks that `winner` is followed whichever of two concurrent orders arrives first.
fn expect_winner(winner: SharedOrder, loser: SharedOrder) {
  expect actions_after([winner, loser]) == [winner.action]
  expect actions_after([loser, winner]) == [winner.action]
}

test "a trip with no orders of its own follows none" {
  expect actions_after([]) == []
  expect actions_after([order_from(0, [0, 0], trip: "9")]) == []
}

test "a later order ends one that its room knew of, even one that would beat it in a clash" {
  cancel = order_from(0, [0, 0], :cancel)
  expect actions_after([cancel, order_from(0, [1, 0], :lift)]) == [:lift]
  expect actions_after([cancel, order_from(1, [1, 0], :lift)]) == [:lift]
}

test "an order for another trip replaces nothing" {
  other_trip = order_from(0, [1, 0], :lift, trip: "9")
  expect actions_after([order_from(0, [0, 0], :cancel), other_trip]) == [:cancel]
}

test "a cancellation wins any clash and a lift loses any, whichever room gave it" {
  clashes: List<(Action, Action)> = [
    (:cancel, quay),
    (:cancel, town_hall),
    (:cancel, :lift),
    (quay, :lift),
    (town_hall, :lift),
  ]

  (winner, loser) = each(clashes)
  expect_winner(order_from(0, [0, 0], winner), order_from(1, [0, 0], loser))
  expect_winner(order_from(1, [0, 0], winner), order_from(0, [0, 0], loser))
}

test "between orders of one kind, the first room wins" {
  expect_winner(order_from(0, [0, 0], quay), order_from(1, [0, 0], abbey))
}

test "a lift only ends the orders that its room knew of" {
  cancel = order_from(0, [0, 0], :cancel)
  lift = order_from(0, [1, 0], :lift)
  detour = order_from(1, [0, 0], quay)
  expect actions_after([cancel, lift, detour]) == [quay]
  expect actions_after([cancel, detour, lift]) == [quay]
  expect actions_after([detour, cancel, lift]) == [quay]
}

test "a room that knows of both sides of a clash can settle it" {
  clash = [order_from(0, [0, 0], :cancel), order_from(1, [0, 0], quay)]
  expect actions_after(clash + [order_from(1, [1, 1], :lift)]) == [:lift]
}

// What trip 7A does once one room has given these orders in turn.
fn actions_after_giving(actions: [Action]) -> List<Action> {
  actions_after(List.filled_by(actions.size, n => order_from(0, [n, 0], actions[n])))
}

test "a detour and a short turn stand together, whether or not either room knew of the other's" {
  (first, second) = each((quay, town_hall), (town_hall, quay))
  (ours, theirs) = (order_from(0, [0, 0], first), order_from(1, [0, 0], second))
  expect actions_after([ours, theirs]) == [quay, town_hall]
  expect actions_after([theirs, ours]) == [quay, town_hall]
  expect actions_after([ours, order_from(1, [1, 0], second)]) == [quay, town_hall]
}

test "each order ends only its own part of a pair" {
  expect actions_after_giving([quay, town_hall, abbey]) == [abbey, town_hall]
  expect actions_after_giving([quay, town_hall, hospital]) == [quay, hospital]
  expect actions_after_giving([quay, town_hall, :cancel]) == [:cancel]
  expect actions_after_giving([quay, town_hall, :lift]) == [:lift]
  expect actions_after_giving([quay, town_hall, :lift_detour]) == [town_hall]
  expect actions_after_giving([quay, town_hall, :lift_short_turn]) == [quay]
}

test "an order stays ended once the order that ended it is ended too" {
  expect actions_after_giving([quay, :cancel, town_hall]) == [town_hall]
  expect actions_after_giving([town_hall, :cancel, quay]) == [quay]
  expect actions_after_giving([:cancel, quay, :lift_detour]) == [:lift_detour]
}

test "the loser of a clash takes effect if the winner alone is ended" {
  clash = [order_from(0, [0, 0], :cancel), order_from(1, [0, 0], quay)]
  expect actions_after(clash + [order_from(0, [1, each(0, 1)], town_hall)]) == [quay, town_hall]
}

test "lifting a detour or a short turn leaves a trip canceled" {
  expect actions_after_giving([quay, :cancel, :lift_detour, :lift_short_turn]) == [:cancel]
}

test "with nothing standing, the last lift is one that no order depends on, from the first room" {
  (ours, theirs) = (order_from(0, [0, 0], :lift_short_turn), order_from(1, [0, 0], :lift))
  expect_winner(ours, theirs)
  expect actions_after([ours, theirs, order_from(1, [1, 1], :lift_detour)]) == [:lift_detour]
}
