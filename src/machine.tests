import ./samples { order_from }

const roster = Roster { room_count: 2, node_count: 3 }
const north = 0
const south = 1

fn souths(orders: [SharedOrder]) -> Input { :message(south, :orders(copy orders)) }

test "a room reports each clash once, however much of a save its crash keeps" (seed: Int) {
  var luck = random.new(seed), room = Machine(north, roster)
  cancel = Instruction { trip: "7A", action: :cancel }
  own = room.handle(:instruction(cancel), edit luck).step.applied[0]
  rivals = List.filled_by(3, n => order_from(south, [0, n], :detour("road {n}")))
  var reported = room.handle(souths(rivals[..1]), edit luck).clashes

  room.crash_on_next_save()
  crashed = room.handle(souths(rivals), edit luck)
  saved = crashed.step.applied.size
  expect crashed
    == Outcome { step: Step { applied: copy rivals[1..][..saved] }, loss: :received(2 - saved) }
  expect room.node is none

  reported.append(room.handle(:restart, edit luck).clashes)
  expect reported.size == 1 + saved
  reported.append(room.handle(souths(rivals), edit luck).clashes)
  expect room.handle(:restart, edit luck).clashes == []
  expect reported == rivals.map(loser => Clash { winner: own, loser })
  expect room.disk == [own] + rivals
}

test "a machine that's down does nothing" {
  var luck = random.new(1), room = Machine(north, roster)
  room.crash()
  expect room.handle(:poll_timer, edit luck) == Outcome {}
  expect room.handle(souths([order_from(south, [0, 0])]), edit luck) == Outcome {}
}

test "a restart calls off a crash on save" {
  var luck = random.new(1), room = Machine(north, roster)
  room.crash_on_next_save()
  _ = room.handle(:restart, edit luck)
  expect room.handle(souths([order_from(south, [0, 0])]), edit luck).loss is none
}
