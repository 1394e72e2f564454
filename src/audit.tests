import ./samples { order_from }

fn detour() -> SharedOrder { order_from(0, [0, 0], :detour("Mill Street")) }

// Its clock wrongly leaves out the detour, which the audit has to see through.
fn lift() -> SharedOrder { order_from(1, [0, 0], :lift) }

// Room 1 applied the detour before it gave the lift. Node 2 is a bus with this history.
fn breaches(bus: [SharedOrder]) -> List<Breach> {
  rooms = [detour(), lift()]
  find_breaches([rooms[..1], rooms[..], bus])
}

test "a bus may have any prefix of the orders" {
  expect breaches([]) == []
  expect breaches([detour()]) == []
  expect breaches([detour(), lift()]) == []
}

test "orders from rooms that were unaware of each other may come either way round" {
  one_way = [detour(), lift()]
  other_way = [lift(), detour()]
  expect find_breaches([one_way[..], other_way[..], one_way[..], other_way[..]]) == []
}

test "an order before one that its room had applied is a breach" {
  expect breaches([lift(), detour()]) == [:too_early(2, lift().id, detour().id)]
  expect breaches([lift()]) == [:too_early(2, lift().id, detour().id)]
}

test "an order applied twice is a breach" {
  expect breaches([detour(), lift(), detour()]) == [:twice(2, detour().id)]
}

test "an order that its room forgot, or whose number it reused, is a breach" {
  forgotten = order_from(0, [1, 0])
  expect breaches([detour(), forgotten]) == [:never_issued(2, forgotten.id)]
  expect breaches([order_from(0, [0, 0], :cancel)]) == [:never_issued(2, detour().id)]
}
