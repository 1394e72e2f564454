// Plays a scenario. This is the nodes' host: it gives each a disk, a timer and the radio.
import random
import ./node { Node, NodeId, Roster, Step, poll_interval }
import ./order { SharedOrder }
import ./radio { Packet, Radio }
import ./scenario { Change, Event, Scenario }
import ./timeline { Entry, Happening }

// After the last event, a run gives up if no node applies an order for this long, beyond the time
// that messages take.
pub const patience = 24h

pub type Machine {
  pub readonly node: Node?,                   // This is none while the machine is down.
  pub readonly disk: List<SharedOrder> = [],  // Only this survives a crash.
  will_crash_on_save: Bool = false,
  clashes_recorded: Size = 0,  // how many of the node's are in the timeline
}

pub type Cluster {
  roster: Roster,
  pub readonly machines: List<Machine>,
  pub readonly radio: Radio,
  pub readonly timeline: List<Entry> = [],
  crash_rng: random.Rng,
  now: Duration,
  pub readonly last_progress: Duration,  // when an order was last applied
  // The nodes take turns to poll, evenly spread over each round.
  round_start: Duration,
  next_poller: NodeId = 0,
}

// Plays every event, and then runs on until the nodes have caught up or it's plain that they won't.
// The same scenario always gives the same run.
pub fn play(scenario: Scenario) -> Cluster {
  var cluster = Cluster(scenario)
  for event in scenario.events {
    cluster.run_until(event.at)
    cluster.perform(event)
  }

  cluster.settle()
  cluster
}

fn Cluster.new(scenario: Scenario) -> Cluster {
  roster = scenario.roster()
  start = scenario.events.first()?.at else 0s
  Cluster {
    roster,
    machines: List.filled_by(roster.node_count, id => Machine { node: Node.start(id, roster, []) }),
    radio: Radio(scenario.conditions, random.stream(scenario.seed, 0)),
    crash_rng: random.stream(scenario.seed, 1),
    now: start,
    last_progress: start,
    round_start: start,
  }
}

// Whether every running node has the same orders as each running room that it can reach.
pub fn Cluster.is_caught_up(self) -> Bool {
  for room in 0..@roster.room_count {
    room_node = @machines[room].node else continue
    clock = room_node.board.ledger.clock()
    for id, machine in @machines {
      node = machine.node else continue
      if @radio.connects(room, id) and node.board.ledger.clock() != clock { return false }
    }
  }

  true
}

fn Cluster.settle(edit self) {
  last_event = @now
  while not @is_caught_up() or @radio.is_carrying_orders() {
    // A poll, its answer and a hand-back make three messages.
    if @now > max(last_event, @last_progress) + patience + @radio.longest_delay * 3 { return }
    @run_until(@now + poll_interval)
  }
}

fn Cluster.run_until(edit self, end: Duration) {
  loop {
    next_poll = @round_start + poll_interval * @next_poller / @roster.node_count
    if @radio.next_due() is some(due) and due <= min(next_poll, end) {
      @deliver(due)
    } else if next_poll < end {
      @now = next_poll
      @poll()
    } else {
      break
    }
  }

  @now = end
}

fn Cluster.poll(edit self) {
  id = @next_poller
  @next_poller = (id + 1) % @roster.node_count
  if @next_poller == 0 { @round_start += poll_interval }
  edit node = @machines[id].node else return
  @carry_out(id, node.poll())
}

fn Cluster.deliver(edit self, due: Duration) {
  @now = due
  packet = @radio.land() else return
  edit node = @machines[packet.to].node else return
  @carry_out(packet.to, node.receive(packet.from, packet.message))
}

fn Cluster.perform(edit self, event: Event) {
  id = event.node
  edit machine = @machines[id]
  if machine.node is none and event.change is :issue(_) | :crash | :crash_on_save {
    @record(id, :refused(Frozen.of(event.change)))
    return
  }

  match event.change {
    :issue(instruction) => {
      edit node = machine.node else panic("a room that's down was refused above")
      @carry_out(id, node.issue(instruction))
      return
    }
    :crash => machine.crash()
    :crash_on_save => machine.will_crash_on_save = true
    :restart => {
      machine.crash()
      machine.node = Node.start(id, @roster, machine.disk)
    }
    :out_of_range => @radio.set_in_range(id, false)
    :in_range => @radio.set_in_range(id, true)
    :link(to, link) => @radio.set_link(id, to, link)
  }

  @record(id, :changed(Frozen.of(event.change)))
  @record_clashes(id)
}

fn Machine.crash(edit self) {
  @node = none
  @will_crash_on_save = false
}

// Saves first, and only then sends. An order takes effect at the moment that it's saved.
fn Cluster.carry_out(edit self, id: NodeId, take step: Step) {
  if @machines[id].will_crash_on_save and not step.applied.is_empty() {
    // Anything from none of the orders to all of them reaches the disk, and nothing is sent.
    saved = @crash_rng.between(0, step.applied.size)
    @save(id, step.applied[..saved])
    @machines[id].crash()
    @record(id, :crashed_on_save(step.applied.size - saved))
    return
  }

  for order in step.ignored { @record(id, :ignored(order)) }
  for order in step.held { @record(id, :held(order)) }
  @save(id, step.applied)
  @record_clashes(id)
  for envelope in take step.sends {
    @radio.send(@now, Packet { from: id, to: envelope.to, message: envelope.message })
  }
}

fn Cluster.save(edit self, id: NodeId, orders: [SharedOrder]) {
  for order in orders {
    @machines[id].disk.push(order)
    @record(id, if order.id.room == id { :issued(order) } else { :applied(order) })
    @last_progress = @now
  }
}

// A restarted room finds its old clashes again, in the same order, so only later ones are news.
fn Cluster.record_clashes(edit self, id: NodeId) {
  edit machine = @machines[id]
  node = machine.node else return
  for clash in node.clashes[machine.clashes_recorded..] {
    @timeline.push(Entry { at: @now, node: id, what: :reported(clash) })
  }

  machine.clashes_recorded = node.clashes.size
}

fn Cluster.record(edit self, node: NodeId, take what: Happening) {
  @timeline.push(Entry { at: @now, node, what })
}
