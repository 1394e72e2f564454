import ./order { Action }
import ./samples { order_from }

const quay: Action = :detour("Quay")
const abbey: Action = :detour("Abbey")
const town_hall: Action = :short_turn("Town Hall")

table Heard | after: [Size; 3] {
  neither   | [0, 0, 0]
  winner    | [1, 0, 0]
  loser     | [0, 1, 0]
  both      | [1, 1, 0]
}

// The status of two rooms' clash over 7A, once a third room has given another order.
fn status_after(
  winner: Action,
  loser: Action,
  heard: Heard,
  later: Action,
  trip: Str = "7A",
) -> Status {
  clash = Clash { winner: order_from(0, [0, 0, 0], winner), loser: order_from(1, [0, 0, 0], loser) }
  Decisions([clash.winner, clash.loser, order_from(2, heard.after, later, trip)]).status(clash)
}

test "ending either order closes a clash" {
  heard = each(Heard.winner, Heard.loser, Heard.both)
  expect status_after(quay, abbey, heard, each(quay, :cancel, :lift, :lift_detour)) is :closed
  expect status_after(quay, abbey, heard, each(town_hall, :lift_short_turn)) is :open
}

test "an order closes nothing if it's for another trip, or its room knew of neither side" {
  loser = each(abbey, :lift)
  expect status_after(quay, loser, :both, :cancel, trip: "9") is :open
  expect status_after(quay, loser, :neither, :cancel) is :open
}

test "an order that can only end one side has to depend on that side" {
  expect status_after(:cancel, quay, :winner, town_hall) is :closed
  expect status_after(:cancel, quay, :loser, town_hall) is :open
  expect status_after(:cancel, quay, :loser, :lift_detour) is :closed
  expect status_after(:cancel, quay, :winner, :lift_detour) is :open
}

test "an order that follows a losing lift closes the clash if it can end the winner" {
  lift = each(Action.lift, Action.lift_detour)
  expect status_after(quay, lift, :loser, each(quay, :cancel, :lift, :lift_detour)) is :closed
  expect status_after(quay, lift, :loser, each(town_hall, :lift_short_turn)) is :open
}
