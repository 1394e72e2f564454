import ./samples { order_from }
import ./script

fn detour() -> SharedOrder { order_from(0, [0, 0], :detour("Mill Street")) }

// Its clock wrongly leaves out the detour, which the audit has to see through.
fn lift() -> SharedOrder { order_from(1, [0, 0], :lift) }

// Room 1 applied the detour before it gave the lift. Node 2 is a bus with this history.
fn breaches(bus: [SharedOrder]) -> List<Breach> {
  rooms = [detour(), lift()]
  find_breaches([rooms[..1], rooms[..], bus])
}

test "a bus may have any prefix of the orders" {
  expect breaches([]) == []
  expect breaches([detour()]) == []
  expect breaches([detour(), lift()]) == []
}

test "orders from rooms that were unaware of each other may come either way round" {
  one_way = [detour(), lift()]
  other_way = [lift(), detour()]
  expect find_breaches([one_way[..], other_way[..], one_way[..], other_way[..]]) == []
}

test "an order before one that its room had applied is a breach" {
  expect breaches([lift(), detour()]) == [:too_early(2, lift().id, detour().id)]
  expect breaches([lift()]) == [:too_early(2, lift().id, detour().id)]
}

test "an order applied twice is a breach" {
  expect breaches([detour(), lift(), detour()]) == [:twice(2, detour().id)]
}

test "an order that its room forgot, or whose number it reused, is a breach" {
  forgotten = order_from(0, [1, 0])
  expect breaches([detour(), forgotten]) == [:never_issued(2, forgotten.id)]
  expect breaches([order_from(0, [0, 0], :cancel)]) == [:never_issued(2, detour().id)]
}

fn city(events: Str = "") -> Scenario { script.parse("rooms north south\nbuses bus12\n{events}") }

// Whether the nodes count as caught up after these events, if only `behind` lacks the detour.
fn is_excused(behind: NodeId, events: Str) -> Bool {
  (board, orders) = (Board(2), [detour()])
  ends = List.filled_by(3, node => Ending { history: orders[..Int(node != behind)], board })
  is_caught_up(city(events), ends)
}

test is_excused {
  2, ""                         => false
  2, "08:00 bus12 out-of-range" => true
  2, "08:00 bus12 out-of-range\n09:00 bus12 in-range" => false
  2, "08:00 north out-of-range" => false
  2, "08:00 north out-of-range\n08:00 south out-of-range" => true
  2, "08:00 bus12 cut north"    => false
  2, "08:00 bus12 cut north\n08:00 south cut bus12" => true
  2, "08:00 bus12 cut north\n08:00 south cut bus12\n09:00 north mend bus12" => false
  2, "08:00 bus12 cut north\n08:00 bus12 slow south by 9h" => false
  1, "08:00 south cut north"    => false
  1, "08:00 south cut north\n08:00 south cut bus12" => true
}

test "a node that's down needn't have caught up" {
  (board, orders) = (Board(2), [detour()])
  ahead = Ending { history: orders[..], board }
  expect is_caught_up(city(), [ahead, ahead, Ending { history: [], board: none }])
}

test "having as many orders as a room isn't having the same ones" {
  (board, orders) = (Board(2), [detour(), lift()])
  (north, south) = (Ending { history: orders[..1], board }, Ending { history: orders[1..], board })
  expect not is_caught_up(city(), [north, south, north])
}

fn board_with(orders: [SharedOrder]) -> Board {
  var board = Board(2)
  for order in orders { board.apply(order) }
  board
}

test "nodes that have the same orders must follow the same one, whichever way round they came" {
  (cancel, own_lift) = (order_from(0, [0, 0], trip: "9"), order_from(1, [0, 1], :lift))
  road = order_from(1, [0, 0], :detour("Quay"))
  (one_way, other_way) = ([cancel, road, own_lift], [road, own_lift, cancel])
  (right, stale, blank) = (board_with(one_way), board_with([cancel, road]), board_with([cancel]))
  north = Ending { history: one_way[..], board: right }
  south = Ending { history: other_way[..], board: right }
  expect check(city(), [north, south, south]).breaches == []
  expect check(city(), [north, south, Ending { ..south, board: stale }]).breaches
    == [:disagrees(2, 0, "7A")]
  expect check(city(), [north, south, Ending { ..south, board: blank }]).breaches
    == [:disagrees(2, 0, "7A")]

  // A bus that's behind or down may differ.
  expect check(city(), [north, south, Ending { history: one_way[..2], board: stale }]).breaches
    == []
  expect check(city(), [north, south, Ending { ..south, board: none }]).breaches == []
}

test "nodes that have the same orders must agree on both the detour and the short turn" {
  pair = [detour(), order_from(0, [1, 0], :short_turn("Town Hall"))]
  orders = pair[..] + [order_from(0, [2, 0], each(:detour("Quay"), :short_turn("the hospital")))]
  (board, stale) = (board_with(orders), board_with(pair))
  right = Ending { history: orders[..], board }
  expect check(city(), [right, right, right]).breaches == []
  expect check(city(), [right, right, Ending { ..right, board: stale }]).breaches
    == [:disagrees(2, 0, "7A")]
}

// Audits a run in which each room gave an order unaware of the other's. North reported them once.
fn misreports(souths_order: SharedOrder, south: [Pair], bus: [Pair] = []) -> List<Breach> {
  (one_way, other_way) = ([detour(), souths_order], [souths_order, detour()])
  board = board_with(one_way)
  check(city(), [
    Ending { history: one_way[..], board, reported: [clash()] },
    Ending { history: other_way[..], board, reported: copy south },
    Ending { history: one_way[..], board, reported: copy bus },
  ]).breaches
}

fn clash() -> Pair { (detour().id, lift().id) }

test "each room has to report a clash once, and a bus never" {
  expect misreports(lift(), [clash()]) == []
  expect misreports(lift(), []) == [:unreported(1, clash())]
  expect misreports(lift(), [clash(), clash()]) == [:reported_twice(1, clash())]
  expect misreports(lift(), [clash()], [clash()]) == [:false_report(2, clash())]
}

test "it's a breach to report orders that agree, or are for different trips" {
  harmless = each(order_from(1, [0, 0], :detour("Mill Street")), order_from(1, [0, 0], trip: "9"))
  expect misreports(harmless, []) == [:false_report(0, clash())]
}

test "it's a breach to report orders of which neither can end the other" {
  harmless = order_from(1, [0, 0], each(:short_turn("Town Hall"), :lift_short_turn))
  expect misreports(harmless, []) == [:false_report(0, clash())]
}

test "it's a breach to report an order that its room knew of, whatever the clocks say" {
  orders = [detour(), lift()]
  board = board_with(orders)
  quiet = Ending { history: orders[..], board }
  expect check(city(), [quiet, quiet, quiet]).breaches == []
  expect check(city(), [Ending { ..quiet, reported: [clash()] }, quiet, quiet]).breaches
    == [:false_report(0, clash())]
}

test "a room owes no report while it's down, or lacks one of the orders" {
  orders = [detour(), lift()]
  board = board_with([lift()])
  down = Ending { history: orders[..], board: none }
  unaware = Ending { history: orders[1..], board }
  expect check(city(), [down, unaware, unaware]).breaches == []
  expect check(city(), [down, Ending { ..unaware, reported: [clash()] }, unaware]).breaches
    == [:false_report(1, clash())]
}
