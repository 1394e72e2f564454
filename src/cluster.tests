import ./order { Action }
import ./script

const north = 0
const south = 1
const bus12 = 2
const bus14 = 3

// Plays these events on two rooms and two buses, and checks that they catch up.
fn played(events: Str, seed: Int) -> Cluster {
  cluster = play(script.parse("rooms north south\nbuses bus12 bus14\nseed {seed}\n{events}"))
  expect cluster.is_caught_up()
  cluster
}

// The orders that took effect at a node, as (room, number).
fn Cluster.history(self, node: NodeId) -> List<(Int, Int)> {
  @timeline.filter_map(entry => match entry.what {
    :issued(order) | :applied(order) if entry.node == node => (order.id.room, order.id.number)
    else => none
  })
}

fn Cluster.follows(self, id: NodeId) -> List<Action> {
  node = @machines[id].node else return []
  node.board.in_force("7A").map(order => order.action)
}

fn Cluster.reports(self, room: NodeId) -> Int {
  @timeline.count(entry => entry.node == room and entry.what is :reported(_))
}

test "a lifted detour doesn't come back when its message arrives late" (seed: Int) {
  loss = each(0, 10)
  cluster = played(
    """
      loss {loss}%
      08:00 north slow bus12 by 40m
      08:00 bus12 cut south
      08:00 north detour 7A via Mill Street
      08:20 bus12 mend south
      08:20 south lift 7A
      """,
    seed,
  )
  expect cluster.history(bus12) == [(north, 1), (south, 1)]
  expect cluster.follows(bus12) == [:lift]

  // A lossy radio may drop the late message altogether.
  is_ignored = cluster.timeline.any(entry => entry.at > 8h + 40m and entry.what is :ignored(_))
  expect is_ignored or loss > 0
}

test "a bus that was out of range for hours catches up within minutes" (seed: Int) {
  var events = "06:00 bus12 out-of-range\n13:00 bus12 in-range\n"
  for n in 0..100 {
    events.add("{7 + n / 20}:{(n % 20).zero_pad(2)} north cancel trip{n}\n")
  }

  cluster = played(events, seed)
  expect cluster.history(bus12) == List.filled_by(100, n => (north, n + 1))
  expect 13h < cluster.last_progress < 13h + 20m
}

test "a restarted bus fetches what it missed, and applies nothing twice" (seed: Int) {
  cluster = played(
    """
      08:00 north detour 7A via Mill Street
      08:30 bus12 crash
      09:00 south lift 7A
      10:00 bus12 restart
      """,
    seed,
  )
  expect cluster.history(bus12) == [(north, 1), (south, 1)]
}

test "an answer still counts if the bus has restarted many times since it asked" {
  var events = """
    loss 0%
    delay 1s to 1s
    07:00 north crash
    07:00 bus12 out-of-range
    07:01 south cancel 7A
    08:00 bus12 slow south by 5m
    08:00 bus12 in-range

    """
  for minute in 0..60 { events.add("08:{minute.zero_pad(2)} bus12 restart\n") }
  cluster = played(events, 1)
  expect cluster.history(bus12) == [(south, 1)]
  expect cluster.last_progress == 8h + 10m + 2s
}

test "a bus that crashes partway through saving a catch-up gets the rest later" (seed: Int) {
  cluster = played(
    """
      08:00 bus12 out-of-range
      08:01 north cancel 7A
      08:02 north lift 7A
      08:03 north cancel 7A
      09:00 bus12 crash-on-save
      09:00 bus12 in-range
      10:00 bus12 restart
      """,
    seed,
  )
  expect cluster.timeline.any(entry => entry.what is :crashed_on_save(_))
  expect cluster.history(bus12) == [(north, 1), (north, 2), (north, 3)]
}

test "an order whose room crashed while saving it reaches everyone or no one" (seed: Int) {
  cluster = played("08:00 north crash-on-save\n08:00 north cancel 7A\n09:00 north restart", seed)
  was_saved = cluster.timeline.any(entry => entry.what is :crashed_on_save(0))
  for id in 0..4 {
    expect cluster.history(id).size == if was_saved { 1 } else { 0 }
  }
}

test "an order that only one bus heard reaches everyone, though its room never returns" (
  seed: Int,
) {
  cluster = played(
    """
      08:00 north cut south
      08:00 north cut bus14
      08:00 bus12 cut south
      08:00 north cancel 7A
      09:00 north crash
      09:00 bus12 mend south
      """,
    seed,
  )
  expect cluster.follows(bus14) == [:cancel]
}

test "after a clash every bus follows one order, and each room reports it once" (seed: Int) {
  cluster = played(
    """
      08:00 north lift 7A
      08:00 south short-turn 7A at Town Hall
      09:00 south restart
      """,
    seed,
  )
  for id in 0..4 { expect cluster.follows(id) == [:short_turn("Town Hall")] }
  expect cluster.reports(north) == 1 and cluster.reports(south) == 1
}

test "a detour and a short turn that are given at once both stand, through restarts" (seed: Int) {
  cluster = played(
    """
      08:00 north detour 7A via Mill Street
      08:00 south short-turn 7A at Town Hall
      09:00 south restart
      09:00 bus12 restart
      """,
    seed,
  )
  for id in 0..4 {
    expect cluster.follows(id) == [:detour("Mill Street"), :short_turn("Town Hall")]
  }

  expect cluster.reports(north) == 0 and cluster.reports(south) == 0
}

test "a phoned cancellation is applied at once, with what it depends on and what ends that" (
  seed: Int,
) {
  cluster = played(
    """
      08:00 bus12 out-of-range
      08:01 south detour 9B via Quay
      09:00 north cancel 7A
      09:01 north cancel 9B
      09:02 north cancel 31
      09:05 north phone bus12 7A
      """,
    seed,
  )
  expect cluster.history(bus12) == [(south, 1), (north, 1), (north, 2)]
  expect cluster.follows(bus12) == [:cancel]
}

test "a bus that crashes while saving a call gets the rest from the next" (drawn: Int) {
  seed = each(drawn, 129)  // With 129, the radio brings bus14 an order just after the call.
  events = """
    08:00 bus12 out-of-range
    08:01 north detour 7A via Quay
    08:02 north detour 9B via Quay
    08:03 north cancel 7A
    08:04 bus12 crash-on-save
    08:04 north phone bus12 55
    08:05 north phone bus12 7A
    """
  crashed = played(events, seed)
  crash = crashed.timeline.last_where(entry => entry.node == bus12) else panic("it has events")
  expect crash.at == 8h + 5m
  expect crash.what == :crashed_on_save(3 - crashed.history(bus12).size)

  again = played(events + "\n08:06 bus12 restart\n08:07 north phone bus12 7A", seed)
  expect again.history(bus12) == [(north, 1), (north, 2), (north, 3)]
}

test "a room that's down gives no orders" {
  cluster = played("08:00 north crash\n08:01 north cancel 7A\n08:02 north restart", 1)
  expect cluster.timeline[1].what is :skipped(_)
  expect cluster.history(north) == []
}

test "a radio that repeats every message doesn't flood itself" {
  var events = "repeat 100%\nloss 0%\n08:00 bus12 out-of-range\n08:05 bus12 in-range\n"
  for n in 0..500 { events.add("08:00 north cancel trip{n}\n") }
  expect played(events, 1).radio.traffic.sent < 20_000
}

test "a run waits for messages that take days" {
  cluster = played("delay 30h to 40h\nloss 50%\n08:00 north cancel 7A", 1)
  expect cluster.follows(bus12) == [:cancel]
}

test "a run gives up on a radio that loses everything" {
  cluster = play(script.parse("rooms north\nbuses bus12\nloss 100%\n08:00 north cancel 7A"))
  expect not cluster.is_caught_up()
}

test "a bus whose first polls are lost reaches the one room that's left, within 30 seconds a room" {
  rooms = ["a", "b", "c", "d"]
  (left, bus) = (each(0..4), each(0..3))
  var text = "rooms a b c d\nbuses bus0 bus1 bus2\nloss 0%\ndelay 0s to 0s\n"
  text.add("08:00 bus{bus} out-of-range\n08:00 {rooms[left]} cancel 7A\n08:10 bus{bus} in-range\n")
  text.add("08:05 bus{bus} cut {rooms[left]}\n08:10 bus{bus} mend {rooms[left]}\n")
  for room, name in rooms {
    if room != left { text.add("08:05 {name} crash\n") }
  }

  cluster = play(script.parse(text))
  expect cluster.history(4 + bus) == [(left, 1)]
  expect 8h + 10m <= cluster.last_progress < 8h + 12m
}

test "only a real return to range sends polls, and `mend` sends none" {
  (events, polls) = each(
    ("08:00 bus12 out-of-range\n08:00 bus12 in-range", 2),
    ("08:00 south out-of-range\n08:00 south in-range\n08:00 south in-range", 1),
    ("08:00 bus12 out-of-range\n08:00 bus12 crash\n08:00 bus12 in-range", 0),
    ("08:00 bus12 cut north\n08:00 bus12 mend north", 0),
  )
  expect played(events, 1).radio.traffic.sent == polls
}

test "a clash that only the buses have heard is reported once a room is back" {
  events = """
    loss 0%
    delay 1s to 1s
    08:00:00 north cancel 7A
    08:00:00 south detour 7A via Mill Street
    08:00:00 north crash
    08:00:00 south crash
    """
  unheard = played(events, 1)
  expect unheard.follows(bus12) == [:cancel] and unheard.follows(bus14) == [:cancel]
  expect unheard.reports(north) == 0 and unheard.reports(south) == 0
  expect played(events + "\n12:00 south restart", 1).reports(south) == 1
}
