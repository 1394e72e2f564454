import ./order { VectorClock }

const perfect = Conditions { loss: 0, repeat: 0, min_delay: 1s, max_delay: 1s }

fn packet(from: NodeId, to: NodeId) -> Packet { Packet { from, to, message: :orders([]) } }

// Lands everything in flight, and returns each arrival's time and receiver.
fn arrivals(edit radio: Radio) -> List<(Duration, NodeId)> {
  var arrived = List<(Duration, NodeId)>()
  while radio.next_due() is some(due) {
    if radio.land() is some(landed) { arrived.push((due, landed.to)) }
  }

  arrived
}

test "a perfect radio delivers each message once, in order" {
  var radio = Radio(perfect, random.new(1))
  for to in 1..=3 { radio.send(5s, packet(0, to)) }
  expect arrivals(edit radio) == [(6s, 1), (6s, 2), (6s, 3)]
  expect radio.traffic == Traffic { sent: 3 }
}

test "a bad radio loses, repeats and reorders messages at the rates that it was given" {
  conditions = Conditions { loss: 30, repeat: 10, min_delay: 2s, max_delay: 9s }
  var radio = Radio(conditions, random.new(1))
  for to in 1..=10_000 { radio.send(0s, packet(0, to)) }
  arrived = arrivals(edit radio)
  expect 900 < radio.traffic.repeated < 1100
  expect 3100 < radio.traffic.lost < 3500
  expect arrived.size == 10_000 + radio.traffic.repeated - radio.traffic.lost
  expect arrived.all(((due, _)) => 2s <= due <= 9s)
  expect arrived.map(((due, _)) => due).is_sorted()
  expect not arrived.map(((_, to)) => to).is_sorted()
}

test "a node that's out of range neither hears nor is heard, until it's back" {
  var radio = Radio(perfect, random.new(1))
  radio.send(0s, packet(0, 1))
  radio.send(0s, packet(1, 2))  // This one is already on its way.
  radio.set_in_range(1, false)
  radio.send(0s, packet(0, 1))
  radio.send(0s, packet(1, 0))
  expect arrivals(edit radio) == [(1s, 2)]
  radio.set_in_range(1, true)
  radio.send(9s, packet(0, 1))
  expect arrivals(edit radio) == [(10s, 1)]
}

test "a link is cut or slowed in both directions, and no other is" {
  var radio = Radio(perfect, random.new(1))
  radio.send(0s, packet(0, 1))
  radio.set_link(1, 0, :cut)
  radio.set_link(0, 2, :slow(1m))
  for (from, to) in [(0, 1), (1, 0), (0, 2), (2, 0), (0, 3)] { radio.send(0s, packet(from, to)) }
  expect arrivals(edit radio) == [(1s, 3), (61s, 2), (61s, 0)]
}

test "an answer with no orders is more than a poll" {
  var radio = Radio(perfect, random.new(1))
  clock = VectorClock { counts: [0] }
  radio.send(0s, Packet { from: 1, to: 0, message: :poll(clock) })
  expect not radio.is_carrying_more_than_polls()
  radio.send(0s, Packet { from: 0, to: 1, message: :catch_up([], clock) })
  expect radio.is_carrying_more_than_polls()
}
