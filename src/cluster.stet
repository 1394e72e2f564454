// Plays a scenario. This is the nodes' host: it gives each a machine, a timer and the radio.
import random
import ./board { is_ended }
import ./call { provides_for }
import ./ledger { are_same_orders }
import ./machine { Input, Machine, Outcome }
import ./node { NodeId, Roster, poll_interval }
import ./radio { Packet, Radio }
import ./scenario { Change, Event, Scenario }
import ./timeline { Entry, Happening }

// After the last event, a run gives up if no node applies an order for this long, beyond the time
// that messages take.
pub const patience = 24h

pub type Cluster {
  roster: Roster,
  pub readonly machines: List<Machine>,
  pub readonly radio: Radio,
  pub readonly timeline: List<Entry> = [],
  crash_rng: random.Rng,
  now: Duration,
  pub readonly last_progress: Duration,  // when an order was last applied
  // The nodes take turns to poll, evenly spread over each round.
  round_start: Duration,
  next_poller: NodeId = 0,
}
  claim @machines.size == @roster.node_count
  claim every id, machine in @machines { machine.id == id and machine.roster == @roster }

  // Nothing that a machine has saved is ever lost.
  claim every method {
    @machines.size == old @machines.size
      and every id, machine in old @machines { machine.disk.is_prefix_of(@machines[id].disk) }
  }

// Plays every event, and then runs on until the nodes have caught up or it's plain that they won't.
// The same scenario always gives the same run.
pub fn play(scenario: Scenario) -> Cluster {
  claim result.is_caught_up() or result.now > result.last_progress + 24h
  claim never uses Machine.handle except [Cluster.drive]
  claim never uses Radio.send except [Cluster.send]
  claim never uses Machine.new except [Cluster.new]

  var cluster = Cluster(scenario)
  for event in scenario.events {
    cluster.run_until(event.at)
    cluster.perform(event)
  }

  cluster.settle()
  cluster
}

fn Cluster.new(scenario: Scenario) -> Cluster {
  roster = scenario.roster()
  start = scenario.events.first()?.at else 0s
  Cluster {
    roster,
    machines: List.filled_by(roster.node_count, id => Machine(id, roster)),
    radio: Radio(scenario.conditions, random.stream(scenario.seed, 0)),
    crash_rng: random.stream(scenario.seed, 1),
    now: start,
    last_progress: start,
    round_start: start,
  }
}

// Whether every running node has the same orders as each running room that it can reach.
pub fn Cluster.is_caught_up(self) -> Bool {
  claim result == every room in 0..@roster.room_count {
    every id in 0..@machines.size { not @are_out_of_step(room, id) }
  }

  for room in 0..@roster.room_count {
    invariant every earlier in 0..room {
      every id in 0..@machines.size { not @are_out_of_step(earlier, id) }
    }

    room_node = @machines[room].node else continue
    clock = room_node.board.ledger.clock()
    for id, machine in @machines {
      invariant every earlier in 0..id { not @are_out_of_step(room, earlier) }

      node = machine.node else continue
      proof ledger.same_clock_same_orders(room_node.board.ledger, node.board.ledger)
      if @radio.connects(room, id) and node.board.ledger.clock() != clock { return false }
    }
  }

  true
}

// Two machines are running and can reach each other, but have saved different orders.
pub spec fn Cluster.are_out_of_step(self, a: NodeId, b: NodeId) -> Bool {
  @machines[a].node is not none
    and @machines[b].node is not none
    and @radio.connects(a, b)
    and not are_same_orders(@machines[a].disk, @machines[b].disk)
}

fn Cluster.settle(edit self) {
  claim @is_caught_up() or @now > @last_progress + patience

  last_event = @now
  while not @is_caught_up() or @radio.is_carrying_more_than_polls() {
    // A poll, its answer and a hand-back make three messages.
    if @now > max(last_event, @last_progress) + patience + @radio.longest_delay * 3 { return }
    @run_until(@now + poll_interval)
  }
}

fn Cluster.run_until(edit self, end: Duration) {
  loop {
    next_poll = @round_start + poll_interval * @next_poller / @roster.node_count
    if @radio.next_due() is some(due) and due <= min(next_poll, end) {
      @deliver(due)
    } else if next_poll < end {
      @now = next_poll
      @poll()
    } else {
      break
    }
  }

  @now = end
}

fn Cluster.poll(edit self) {
  id = @next_poller
  @next_poller = (id + 1) % @roster.node_count
  if @next_poller == 0 { @round_start += poll_interval }
  @drive(id, :poll_timer)
}

fn Cluster.deliver(edit self, due: Duration) {
  @now = due
  Packet { from, to, message } = @radio.land() else return
  @drive(to, :message(from, message))
}

fn Cluster.perform(edit self, event: Event) {
  Event { node: id, change, .. } = event
  if @machines[id].node is none and change is :issue(_) | :phone(_, _) | :crash | :crash_on_save {
    @record(id, :skipped(Frozen.of(change)))
    return
  }

  // An event is recorded first, so that it comes ahead of what it causes, such as the orders that a
  // call brings. An order is only recorded once it's known to be issued or lost.
  if change is not :issue(_) { @record(id, :changed(Frozen.of(change))) }
  match change {
    :issue(instruction) => @drive(id, :instruction(instruction))
    :phone(bus, trip) => @phone(id, bus, trip)
    :crash => @machines[id].crash()
    :crash_on_save => @machines[id].crash_on_next_save()
    :restart => @drive(id, :restart)
    :out_of_range => @radio.set_in_range(id, false)
    :in_range => @bring_in_range(id)
    :link(to, link) => @radio.set_link(id, to, link)
  }
}

fn Cluster.bring_in_range(edit self, id: NodeId) {
  if @radio.is_in_range(id) { return }
  @radio.set_in_range(id, true)
  @drive(id, :back_in_range)
}

// A call takes no time, and doesn't use the radio.
fn Cluster.phone(edit self, room: NodeId, bus: NodeId, trip: Str) {
  claim identical(@radio, old @radio) and @now == old @now

  // A bus that stays running has saved every order that the room has for the trip.
  claim if @machines[room].node is not none and @machines[bus].node is not none {
    every order in @machines[room].disk {
      if order.trip == trip { @machines[bus].has_saved(order.id) }
    }
  }

  // It isn't left with an order from the call, and without one that the room has to end it.
  claim if @machines[room].node is not none and @machines[bus].node is not none {
    every order in @machines[room].disk {
      is_new = @machines[bus].has_saved(order.id) and not (old @machines)[bus].has_saved(order.id)
      every later in @machines[room].disk {
        if is_new and is_ended(order, [later]) { @machines[bus].has_saved(later.id) }
      }
    }
  }

  caller = @machines[room].node else return
  driver = @machines[bus].node else return
  call = caller.read_out(trip, driver.heard())
  spec goal = call.goal
  prove every order in @machines[room].disk {
    if goal.has(order.id) and not @machines[bus].has_saved(order.id) {
      provides_for(goal, order, @machines[room].disk)
    }
  }

  @drive(bus, :call(call))
  prove every order in @machines[bus].disk { goal.has(order.id) }
  prove if @machines[bus].node is not none {
    every order in @machines[room].disk {
      if goal.has(order.id) { @machines[bus].has_saved(order.id) }
    }
  }
}

// Gives a machine something to do.
fn Cluster.drive(edit self, id: NodeId, input: Input) {
  // Each order that a machine saves counts as progress, and nothing else does.
  claim @last_progress
    == if @machines[id].disk.size > old @machines[id].disk.size { @now } else { old @last_progress }

  @publish(id, @machines[id].handle(input, edit @crash_rng))
}

// Records what a machine did, and sends its messages.
fn Cluster.publish(edit self, id: NodeId, take outcome: Outcome) {
  proved require id < @machines.size
    and every sent in outcome.step.sends { sent.message.only_carries(@machines[id].disk) }

  Outcome { step, clashes, loss } = take outcome
  for order in step.ignored { @record(id, :ignored(order)) }
  for order in step.held { @record(id, :held(order)) }
  for order in step.applied {
    @record(id, if order.id.room == id { :issued(order) } else { :applied(order) })
    @last_progress = @now
  }

  for clash in clashes { @record(id, :reported(clash)) }
  match loss {
    some(:own_order(instruction)) => @record(id, :lost(Frozen.of(instruction)))
    some(:received(count)) => @record(id, :crashed_on_save(count))
    none => {}
  }

  for envelope in take step.sends {
    @send(Packet { from: id, to: envelope.to, message: envelope.message })
  }
}

// No order goes on the air until its sender has saved it.
fn Cluster.send(edit self, take packet: Packet) {
  proved require packet.from < @machines.size
    and packet.message.only_carries(@machines[packet.from].disk)

  @radio.send(@now, packet)
}

fn Cluster.record(edit self, node: NodeId, take what: Happening) {
  @timeline.push(Entry { at: @now, node, what })
}
